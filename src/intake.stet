// The half of the queue that's in memory, which workers share. Parcels of demand wait here until a
// worker borrows the heap to push them. When the heap is nearly full, the demand that's needed last
// is split off for another worker to write as a run, while pushing goes on.
import io
import ./budget { Budget }
import ./demand { Demand, Part }
import ./page { Page }
import ./radix_heap { Block, Bucket, RadixHeap }
import ./runs { Run }

// No part in a parcel is below its floor.
pub data Parcel { floor: Part, load: Load }
pub type Load = demands(List<Demand>) | links(Page)

// All the demand for a span that isn't in the runs that the sweep had already.
pub data Delivery { buckets: List<Bucket>, runs: List<Run> }

pub type Intake {
  pub readonly failure: io.Error? = none,  // of a spill
  budget: Budget,
  heap: RadixHeap?,  // none while a worker has it
  parcels: Deque<Parcel> = Deque(),
  spare_blocks: List<Block> = [],
  spilled: RadixHeap?,        // what has been split off, or none while a worker has that
  spill_floor: Part? = none,  // these two are of that demand, until it's in a run
  spill_blocks: Int = 0,
  runs: List<Run> = [],     // those that the sweep hasn't taken yet
  requested: Part? = none,  // the end of the span that the sweep is waiting for
  delivered: List<Bucket>? = none,
}

pub fn Intake.new(budget: Budget) -> Intake {
  Intake {
    budget,
    heap: RadixHeap.new(budget.block_size),
    spilled: RadixHeap.new(budget.block_size),
  }
}

pub fn Intake.backlog(self) -> Int { @parcels.size }

pub fn Intake.add(edit self, take parcel: Parcel) { @parcels.push_back(parcel) }

pub fn Intake.recycle(edit self, take blocks: List<Block>) { @spare_blocks.append(blocks) }

pub fn Intake.take_runs(edit self) -> List<Run> { @runs.take() }

// Asks for all the demand up to `limit`. No more may be added for those parts.
pub fn Intake.request(edit self, limit: Part) {
  @requested = limit
  @settle()
}

pub fn Intake.take_delivery(edit self) -> Delivery? {
  Delivery { buckets: try @delivered.take(), runs: @take_runs() }
}

// Lends the heap, with a parcel to push, unless that has to wait for a spill to make room.
pub fn Intake.start_push(edit self) -> (RadixHeap, Parcel)? {
  in_use = (try @heap?.block_count) + @spill_blocks
  if @parcels.is_empty() or (@spill_floor is not none and in_use >= @budget.max_blocks) {
    return none
  }

  var heap = try @heap.take()
  heap.spare_blocks.append(@spare_blocks.take())
  (heap, try @parcels.pop_front())
}

pub fn Intake.end_push(edit self, take heap: RadixHeap) {
  @heap = heap
  @settle()
}

// Lends the demand that's to be written as a run.
pub fn Intake.start_spill(edit self) -> RadixHeap? {
  if @spill_floor is none { none } else { @spilled.take() }
}

pub fn Intake.end_spill(edit self, take emptied: RadixHeap, take run: Run) {
  @recycle(emptied.spare_blocks.take())
  @runs.push(run)
  (@spilled, @spill_floor, @spill_blocks) = (emptied, none, 0)
  @settle()
}

// The spilled demand is lost, so its floor stays, and nothing from there on is ever delivered.
pub fn Intake.fail_spill(edit self, take error: io.Error) { @failure = error }

// Does what's due whenever the heap is here. A request is met once no demand for it is on its way.
fn Intake.settle(edit self) {
  edit heap = @heap else return
  if @requested is some(limit)
      and @parcels.all(parcel => parcel.floor > limit)
      and not (@spill_floor is some(floor) and floor <= limit) {
    var buckets = List<Bucket>()
    while heap.pop_through(limit, max_far_blocks: Int.max_value()) is some(bucket) {
      buckets.push(bucket)
    }

    (@requested, @delivered) = (none, buckets)
  }

  if heap.block_count < @budget.full_blocks or @spill_floor is not none { return }
  edit spilled = @spilled else panic("a spill didn't end")
  heap.move_last(@budget.kept_blocks, edit spilled)
  (@spill_floor, @spill_blocks) = (spilled.floor(), spilled.block_count)
}
