// What the workers share, under one lock: the input files, the queue's intake, and so the jobs that
// are waiting. A job takes what it needs off the board and brings it back, so the lock is mostly
// held just for a moment.
import io
import tasks
import ../common/checksum { Checksum }
import ../common/demand { Demand, Part }
import ../common/mistakes { Input }
import ../common/source { Source, Sources }
import ./buckets { Block }
import ./budget { Budget }
import ./feed { Feed }
import ./intake { Delivery, Intake, Load, Loan, Parcel }
import ./ledger { Batches }
import ./page { Page }
import ./radix_heap { RadixHeap }
import ./runs { Run }

pub type Job = read(Source, Page) | push(Loan, Parcel) | spill(List<RadixHeap>) | close(Run) | stop

pub locked port Shared = Board

pub port type Board {
  workers: Int,
  feeds: List<Feed>,  // by input
  intake: Intake,
  outboxes: List<List<Demand>>,
  changed: tasks.Notify,
  finished_runs: List<Run> = [],
  from_pages: Checksum = Checksum.new(),  // of the demand that has been pushed from links
  changes: Int = 0,
  has_sleepers: Bool = false,
  spiller: Int = 0,  // the worker that's writing a run, or else 0
  is_stopped: Bool = false,
  list: Batches? = none,
}

// `changed` is woken at every change that could give a worker something to do.
pub fn Board.new(take sources: Sources, budget: Budget, changed: tasks.Notify) -> Board {
  Sources { parts, bill, orders } = take sources
  feeds: List<Feed> = [
    Feed.new(parts, budget.workers + 1),
    Feed.new(bill, 4 * budget.workers),
    Feed.new(orders, budget.workers),
  ]

  Board {
    workers: budget.workers,
    feeds,
    intake: Intake.new(budget),
    outboxes: List.filled(budget.workers, []),
    changed,
  }
}

// Worker 0 is the sweep, which takes a job when it has to wait, perhaps for a page of `awaited`. It
// only reads, unless the others might all be waiting for streams. Each of those pushes the pages
// that it parsed while they're in its cache, and another's only if it has nothing else to do.
pub fn Board.take_job(edit self, worker: Size, awaited: Input?) -> Job? {
  if @finished_runs.pop() is some(run) { return :close(run) }
  if @is_stopped { return :stop }
  only_reads = worker == 0 and @workers > 1 and not @feeds.any(feed => feed.is_stream)
  input = @input_to_read(worker, awaited)
  if not only_reads {
    if @intake.start_spill() is some(heaps) {
      @spiller = worker
      return :spill(heaps)
    }

    suitable = [worker, 0, @spiller]
    pushed = @intake.start_push(worker, parcel => {
      input is none or not (parcel.load is :links(page) and not suitable.has(page.reader))
    })

    if take pushed is some((loan, parcel)) { return :push(loan, parcel) }
  }

  (source, page) = @feeds[Int(try input)].start_read()
  :read(source, page)
}

// The sweep never reads ahead in a stream, whose writer might be waiting for it to read another.
fn Board.input_to_read(self, worker: Int, awaited: Input?) -> Input? {
  if awaited is some(input) and @feeds[Int(input)].can_read() {
    if @feeds[Int(input)].lead() == 0 or not @feeds[Int(input)].is_stream { return input }
  }

  @feeds.first_where(feed => feed.can_read() and not (worker == 0 and feed.is_stream))?.input
}

pub fn Board.return_source(edit self, take source: Source) {
  @feeds[Int(source.input)].return_source(source)
  @announce()
}

// Takes an input away from the workers. If one is reading it, they're woken when it's back.
pub fn Board.take_source(edit self, input: Input) -> Source? {
  @has_sleepers = true
  @feeds[Int(input)].take_source()
}

pub fn Board.end_read(edit self, take page: Page) {
  @feeds[Int(page.input)].add(page)
  @announce()
}

pub fn Board.take_page(edit self, input: Input) -> Page? { @feeds[Int(input)].take_next() }

pub fn Board.recycle_page(edit self, take page: Page) {
  @feeds[Int(page.input)].recycle(page)
  @announce()
}

// Returns an empty list for the sweep's next demand. It's none while they're all in parcels.
pub fn Board.take_outbox(edit self) -> List<Demand>? { @outboxes.pop() }

// Returns the runs that have been written since the sweep last took any.
pub fn Board.post(edit self, take parcel: Parcel) -> List<Run> {
  @intake.add(parcel)
  @announce()
  @intake.take_runs()
}

pub fn Board.take_blocks(edit self) -> List<Block> { @intake.take_blocks() }

pub fn Board.end_push(edit self, take loan: Loan, take used: Load, from_page: Checksum) {
  @from_pages = @from_pages.plus(from_page)
  @intake.end_push(loan)
  match take used {
    :demands(emptied) => @outboxes.push(emptied)
    :links(page) => @feeds[Int(page.input)].recycle(page)
  }

  @announce()
}

pub fn Board.pages_checksum(self) -> Checksum { @from_pages }

pub fn Board.take_spill_blocks(edit self) -> List<Block> { @intake.take_spill_blocks() }

pub fn Board.release_spilled(edit self, take blocks: List<Block>) {
  @intake.release_spilled(blocks)
  @announce()
}

pub fn Board.end_spill(edit self, take emptied: List<RadixHeap>, take run: Run) {
  @spiller = 0

  // allow(slow-guard): it looks at one or two heaps, once for each run
  @intake.end_spill(emptied, run)
  @announce()
}

pub fn Board.fail_spill(edit self, take error: io.Error) {
  @intake.fail_spill(error)
  @announce()
}

pub fn Board.spill_failure(self) -> io.Error? { @intake.failure }

pub fn Board.request(edit self, limit: Part) {
  @intake.request(limit)
  @announce()
}

pub fn Board.take_delivery(edit self) -> Delivery? { @intake.take_delivery() }

// Closing a run takes a while, as the system frees its pages, so that's a job too.
pub fn Board.end_delivery(edit self, take emptied: List<Block>, take finished: List<Run>) {
  @intake.recycle(emptied)
  @finished_runs.append(finished)
  @announce()
}

// Sends the workers home. The sweep leaves its list here if it succeeded.
pub fn Board.stop(edit self, take list: Batches?) {
  (@is_stopped, @list) = (true, list)
  @announce()
}

pub fn Board.take_list(edit self) -> Batches? { @list.take() }

pub fn Board.change_count(self) -> Int { @changes }

// Returns false if the board has changed since `seen`. Otherwise the next change wakes the workers.
pub fn Board.lie_down(edit self, seen: Int) -> Bool {
  if @changes == seen { @has_sleepers = true }
  @changes == seen
}

fn Board.announce(edit self) {
  @changes += 1
  if replace(edit @has_sleepers, false) { @changed.wake_all() }
}
