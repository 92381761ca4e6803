// The priority queue that carries dated demand forward. A post says that a part is needed so many
// times over for each one in a schedule. The list's queue can't carry that, since it has no room
// for a date beside a part number.
//
// Posts wait in a heap until the memory is full, and are then written as a run, in order of part.
// There each has its own copy of its schedule, so that the run can be read from front to back.
import ../common/demand { Part, Positive }
import ../common/spilling { largest_tier }
import ./plan_budget { PlanBudget }
import ./spool { Spool, SpoolWriter }

// In a run, this comes before the schedule.
data Header { part: Part, each: Positive, schedule_bytes: Int }

const header_bytes = 20

data Post { header: Header, schedule_start: Int }

// `next` has been read, and its schedule hasn't.
type Run { spool: Spool, tier: Int, next: Header }

pub type PlanQueue {
  folder: Path,
  budget: PlanBudget,
  posts: Heap<Post> = Heap(),
  schedules: List<u8> = [],  // of those posts, and of some that have been taken
  runs: Heap<Run> = Heap(),
  buffer: List<u8> = [],
}

pub fn PlanQueue.new(folder: Path, budget: PlanBudget) -> PlanQueue { PlanQueue { folder, budget } }

// Posts that come one after another with the same schedule share it in memory.
pub fn PlanQueue.post(edit self, part: Part, each: Positive, schedule: [u8]) {
  if @posts.size >= @budget.max_posts { @spill() }
  if not @schedules.ends_with(schedule) {
    if @schedules.size + schedule.size > @budget.schedule_bytes { @spill() }
    @schedules.extend(schedule)
  }

  header = Header { part, each, schedule_bytes: schedule.size }
  @posts.push(Post { header, schedule_start: @schedules.size - schedule.size }, is_post_before)
}

// Returns the lowest part that has any post.
pub fn PlanQueue.lowest(self) -> Part? {
  in_memory = @posts.peek()?.header.part else return @runs.peek()?.next.part
  min(in_memory, @runs.peek()?.next.part else in_memory)
}

// Takes every post for the part, and passes on its schedule and how many are needed for each.
pub fn PlanQueue.deliver(edit self, part: Part, add: fn([u8], Positive)) {
  while @posts.peek()?.header.part == part and @posts.pop(is_post_before) is some(post) {
    add(post.schedule_in(@schedules), post.header.each)
  }

  while @runs.peek()?.next.part == part {
    header = take_first(edit @runs, edit @buffer)
    add(@buffer[..header.schedule_bytes], header.each)
  }
}

fn PlanQueue.spill(edit self) {
  var writer = SpoolWriter.new(@folder, @budget.piece_bytes)
  while @posts.pop(is_post_before) is some(post) {
    write(edit writer, post.header, post.schedule_in(@schedules))
  }

  @schedules.clear()
  @add_run(writer.finish(), tier: 0)
  if @runs.size >= @budget.max_runs { @merge() }
}

fn PlanQueue.merge(edit self) {
  (tier, is_shared) = largest_tier(@runs.unordered().map(run => run.tier))
  var merged = Heap<Run>(), runs = replace(edit @runs, Heap()).into_list()
  for run in take runs {
    edit heap = if run.tier == tier or not is_shared { merged } else { @runs }
    heap.push(run, is_run_before)
  }

  var writer = SpoolWriter.new(@folder, @budget.piece_bytes)
  while not merged.is_empty() {
    header = take_first(edit merged, edit @buffer)
    write(edit writer, header, @buffer[..header.schedule_bytes])
  }

  @add_run(writer.finish(), tier: tier + 1)
}

fn PlanQueue.add_run(edit self, take spool: Spool, tier: Int) {
  @buffer.clear()
  next = read_header(edit spool, edit @buffer) else return
  @runs.push(Run { spool, tier, next }, is_run_before)
}

// Takes the runs' lowest post, and leaves its schedule at the start of `buffer`.
fn take_first(edit runs: Heap<Run>, edit buffer: List<u8>) -> Header {
  var run = runs.pop(is_run_before) else panic("there are no runs")
  taken = run.next
  buffer.clear()
  run.spool.read(taken.schedule_bytes, edit buffer)
  run.next = read_header(edit run.spool, edit buffer) else return taken
  runs.push(run, is_run_before)
  taken
}

fn write(edit writer: SpoolWriter, header: Header, schedule: [u8]) {
  var bytes = [u8(0); header_bytes]
  bytes.store_le64(0, u64(header.part))
  bytes.store_le64(8, u64(header.each))
  bytes.store_le32(16, u32(header.schedule_bytes))
  writer.add(bytes)
  writer.add(schedule)
}

// Returns none at the end of the run. The header's bytes are added to `buffer`.
fn read_header(edit spool: Spool, edit buffer: List<u8>) -> Header? {
  if spool.unread == 0 { return none }
  spool.read(header_bytes, edit buffer)
  bytes = buffer[buffer.size - header_bytes..]
  Header {
    part: Int(bytes.load_le64(0)),
    each: Int(bytes.load_le64(8)),
    schedule_bytes: bytes.load_le32(16),
  }
}

fn Post.schedule_in(self, schedules: [u8]) -> [u8] {
  schedules[@schedule_start..@schedule_start + @header.schedule_bytes]
}

fn is_post_before(a: Post, b: Post) -> Bool { a.header.part < b.header.part }

fn is_run_before(a: Run, b: Run) -> Bool { a.next.part < b.next.part }
