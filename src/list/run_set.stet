// The runs that still have demand, which are read back side by side as the sweep advances.
import ../common/demand { Demand }
import ../common/spilling { largest_tier }
import ./budget { Budget }
import ./radix_heap { RadixHeap }
import ./runs { Run, RunWriter, max_far_blocks }
import ./totals { Totals, has_only_added }
import ./windows { window_end, window_start }

// A merge gathers each window's demand from all its runs, unless it takes more blocks than this.
const merge_blocks = 64

type TieredRun { run: Run, tier: Int }

pub type RunSet {
  folder: Path,
  budget: Budget,
  runs: List<TieredRun> = [],
  finished: List<Run> = [],
  buffer: List<u8> = [],
}

// Merged runs are kept in `folder`.
pub fn RunSet.new(folder: Path, budget: Budget) -> RunSet { RunSet { folder, budget } }

// When too many runs are open, the largest tier is merged into one run of the next. Demand is
// rewritten about once for each power of `max_runs` in the number of runs.
pub fn RunSet.add(edit self, take run: Run) {
  @runs.push(TieredRun { run, tier: 0 })
  if @runs.size < @budget.max_runs { return }

  (tier, is_shared) = largest_tier(@runs.map(each => each.tier))
  var merged = List<Run>()
  while @runs.find_where(each => each.tier == tier or not is_shared) is some(index) {
    merged.push(@runs.swap_remove(index).run)
  }

  @runs.push(TieredRun { run: @merge(merged), tier: tier + 1 })
}

// Whether every run has been read past `limit`, going by the floor of its next segment.
pub spec fn RunSet.are_beyond(self, limit: Int) -> Bool {
  every each in @runs { each.run.is_finished() or each.run.floor() > limit }
}

// Adds the demand for the span that has just been opened to its totals. A sparse segment may reach
// beyond the span, and the rest of its demand is passed to `post_again`.
pub simd fn RunSet.deliver(edit self, edit totals: Totals, edit post_again: List<Demand>) {
  claim has_only_added(old totals, totals)
  claim if succeeds { @are_beyond(totals.end) }

  for edit each in @runs {
    while not each.run.is_finished() and each.run.floor() <= totals.end {
      segment = each.run.read(edit @buffer)
      if segment.window() is some(window) {
        totals.add_entries(window, segment.count(), index => segment.entry(@buffer, index))
        continue
      }

      for index in 0..segment.count() {
        found = segment.demand(@buffer, index)
        if found.part <= totals.end { totals.add(found) } else { post_again.push(found) }
      }
    }
  }

  for index in reverse 0..@runs.size {
    if @runs[index].run.is_finished() { @finished.push(@runs.swap_remove(index).run) }
  }
}

// Returns the runs that have been read to the end, and are still to be closed.
pub fn RunSet.take_finished(edit self) -> List<Run> { @finished.take() }

// The segments are read in order of floor, and pass through a heap, which gives up a window once no
// run has more for it.
fn RunSet.merge(edit self, take runs: List<Run>) -> Run {
  var waiting = Heap.of(runs, has_lower_floor), heap = RadixHeap.new(@budget.block_size)
  var writer = RunWriter.new(@folder, waiting.peek()?.floor() else 0)
  while waiting.pop(has_lower_floor) is some(first) {
    var run = first
    is_full = heap.block_count() > merge_blocks
    limit = if is_full { window_end(run.floor()) } else { window_start(run.floor()) - 1 }
    write_through(edit heap, limit, edit writer)
    segment = run.read(edit @buffer)
    for index in 0..segment.count() { heap.push(segment.demand(@buffer, index)) }
    if not run.is_finished() { waiting.push(run, has_lower_floor) }
  }

  write_through(edit heap, Int.max_value(), edit writer)
  writer.finish()
}

// Moves the heap's demand into the run, as far as the window that ends at `limit`.
fn write_through(edit heap: RadixHeap, limit: Int, edit writer: RunWriter) {
  while heap.pop_through(limit, max_far_blocks, () => []) is some(bucket) {
    heap.spare_blocks.append(writer.add(bucket, heap.block_size()))
  }
}

fn has_lower_floor(a: Run, b: Run) -> Bool { a.floor() < b.floor() }
