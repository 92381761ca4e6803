// The priority queue that carries demand forward to the parts that the sweep hasn't reached.
//
// New demand goes to a heap in memory, which is written out as a sorted run whenever it's full. A
// run comes back through the same heap, one block at a time, just before the sweep could need it.
import ./budget { Budget }
import ./demand { Demand, Part }
import ./radix_heap { RadixHeap }
import ./runs { Run, RunWriter }
import ./totals { Totals }

// A run's tier is the number of merges that went into it, one after another.
type TieredRun { run: Run, tier: Int }

pub type Queue {
  folder: Path,
  budget: Budget,
  memory: RadixHeap = RadixHeap.new(),
  runs: Heap<TieredRun> = Heap(),
  buffer: List<u8> = [],
}

// The runs are kept in `folder`.
pub fn Queue.new(folder: Path, budget: Budget) -> Queue { Queue { folder, budget } }

pub inline fn Queue.post(edit self, demand: Demand) {
  if @memory.size >= @budget.max_entries { @spill() }
  @memory.push(demand)
}

// Moves all the demand for the span that has just been opened to its totals.
pub fn Queue.deliver(edit self, edit totals: Totals) {
  claim totals.last_collected == old totals.last_collected

  while @pop_through(totals.end) is some(demand) { totals.add(demand) }
}

// Removes the lowest part and returns all of its demand, unless that part is above `limit`.
inline fn Queue.pop_through(edit self, limit: Part) -> Demand? {
  while @runs.peek()?.run.floor is some(floor) and floor <= limit {
    // Below every run's floor, memory has all the demand. Returning that before reading more keeps
    // about one block of each run in memory, even if the limit is far ahead.
    if floor > 0 and @memory.pop_through(floor - 1) is some(demand) { return demand }
    @read_block()
  }

  @memory.pop_through(limit)
}

fn Queue.read_block(edit self) {
  var first = @runs.pop(has_lower_floor) else panic("there's no run to read")
  first.run.read_block(edit @buffer, demand => @memory.push(demand))
  if not first.run.is_finished() { @runs.push(first, has_lower_floor) }
}

// Moves the demand in memory to a new run. Whenever a tier has `fan_in` runs, they're merged into
// one of the next tier, so the open files and the rewrites of an entry both grow only as a
// logarithm.
fn Queue.spill(edit self) {
  var set_aside = replace(edit @runs, Heap()).into_list(), tier = 0
  loop {
    set_aside.push(TieredRun { run: @drain_to_run(), tier })
    if set_aside.count(each => each.tier == tier) < @budget.fan_in { break }
    while set_aside.find_where(each => each.tier == tier) is some(index) {
      @runs.push(set_aside.swap_remove(index), has_lower_floor)
    }

    tier += 1
  }

  @runs = Heap.of(set_aside, has_lower_floor)
}

// Merges all that's in memory and in `runs` into one run.
fn Queue.drain_to_run(edit self) -> Run {
  var writer = RunWriter.new(@folder, @budget.block_size)
  while not @runs.is_empty() and @pop_through(Int.max_value()) is some(demand) {
    writer.add(demand)
  }

  @memory.drain(demand => writer.add(demand))
  writer.finish()
}

fn has_lower_floor(a: TieredRun, b: TieredRun) -> Bool { a.run.floor < b.run.floor }
