// The priority queue that carries demand forward to the parts that the sweep hasn't reached.
//
// New demand goes to a heap in memory. When that's full, the demand that's needed last is written
// out as a sorted run.
import ./budget { Budget }
import ./demand { Demand }
import ./links { Links }
import ./radix_heap { Bucket, RadixHeap, fetch, for_each_far_demand }
import ./run_set { RunSet }
import ./runs { RunWriter }
import ./totals { Totals }

pub type Queue { folder: Path, budget: Budget, memory: RadixHeap, spilled: RadixHeap, runs: RunSet }

// The runs are kept in `folder`.
pub fn Queue.new(folder: Path, budget: Budget) -> Queue {
  Queue {
    folder,
    budget,
    memory: RadixHeap.new(budget.block_size),
    spilled: RadixHeap.new(budget.block_size),
    runs: RunSet.new(folder, budget),
  }
}

pub inline fn Queue.post(edit self, demand: Demand) {
  if @memory.block_count >= @budget.full_blocks { @spill() }
  @memory.push(demand)
}

pub fn Queue.post_links(edit self, edit links: Links) {
  if @memory.block_count >= @budget.full_blocks { @spill() }
  push_links(edit links, edit @memory)
}

simd fn push_links(edit links: Links, edit heap: RadixHeap) {
  links.post_before(links.groups, demand => heap.push(demand))
}

// Moves all the demand for the span that has just been opened to its totals.
pub fn Queue.deliver(edit self, edit totals: Totals) {
  claim totals.last_collected == old totals.last_collected

  while @memory.pop_through(totals.end, max_far_blocks: Int.max_value()) is some(bucket) {
    add_bucket(bucket, edit totals)
    @memory.spare_blocks.append(take bucket.blocks)
  }

  var beyond = List<Demand>()
  @runs.deliver(edit totals, edit beyond)
  for demand in beyond { @post(demand) }
}

fn add_bucket(bucket: Bucket, edit totals: Totals) {
  claim totals.last_collected == old totals.last_collected

  for index, block in bucket.blocks {
    if bucket.blocks.get(index + 1) is some(next) { fetch(next) }
    if bucket.is_near {
      totals.add_entries(bucket.floor, block.size, at => block[at])
    } else {
      for_each_far_demand(block, demand => totals.add(demand))
    }
  }
}

fn Queue.spill(edit self) {
  @memory.move_last(@budget.kept_blocks, edit @spilled)
  var writer = RunWriter.new(@folder, @spilled.floor() else 0)
  writer.drain(edit @spilled, Int.max_value())
  @runs.add(writer.finish())
  @memory.spare_blocks.append(@spilled.spare_blocks.take())
}
