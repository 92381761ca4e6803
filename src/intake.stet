// The half of the queue that's in memory, which workers share. Parcels of demand wait here until a
// worker borrows a heap to push them. Pushing is limited by how fast one core can reach memory, so
// there are several heaps, and a part's demand may be in any of them. When they're nearly full, the
// demand that's needed last is split off to be written as a run, while pushing goes on.
import io
import ./buckets { Block }
import ./budget { Budget }
import ./checksum { Checksum }
import ./demand { Demand, Entry, Part, total_for }
import ./page { Page }
import ./radix_heap { Bucket, RadixHeap, block_batch, new_blocks }
import ./runs { Run }

// No part in a parcel is below its floor.
pub data Parcel { floor: Part, load: Load }
pub type Load = demands(List<Demand>) | links(Page)

// How much of `part` the load is for.
pub spec fn Load.total(self, part: Int) -> Int {
  match self {
    :demands(demands) => total_for(demands, part)
    :links(page) => page.links.waiting(page.links.groups, part)
  }
}

// Moves the demand to a heap, and returns its checksum if it was in links. `entries` is scratch
// space.
pub fn Load.push_to(
  edit self,
  edit heap: RadixHeap,
  edit entries: List<Entry>,
  more_blocks: fn() -> List<Block>,
) -> Checksum {
  claim every part: Part {
    heap.held(part) == (old heap).held(part) + (old self).total(part)
  }

  match edit self {
    :demands(demands) => {
      heap.push_all(demands, more_blocks)
      demands.clear()
      Checksum.new()
    }
    :links(page) => page.links.push_to(edit heap, edit entries, more_blocks)
  }
}

// A heap that has been lent, and where it goes back to.
pub data Loan { place: Int, heap: RadixHeap }

// All the demand for a span that isn't in the runs that the sweep had already.
pub data Delivery { buckets: List<Bucket>, runs: List<Run> }

pub type Intake {
  pub readonly failure: io.Error? = none,  // of a spill
  budget: Budget,
  parcels: List<Parcel> = [],
  heaps: List<RadixHeap?>,  // none while a worker has it
  block_counts: List<Int>,  // as each heap was last seen
  spare_blocks: List<Block> = [],
  spilled: List<RadixHeap>,   // what has been split off each, or nothing while a worker has that
  spill_floor: Part? = none,  // these two are of that demand, until it's in a run
  spill_blocks: Size = 0,
  runs: List<Run> = [],     // those that the sweep hasn't taken yet
  requested: Part? = none,  // the end of the span that the sweep is waiting for
  delivered: List<Bucket>? = none,
}

pub fn Intake.new(budget: Budget) -> Intake {
  Intake {
    budget,
    heaps: List.filled_by(budget.heaps, _ => some(RadixHeap.new(budget.block_size))),
    block_counts: List.filled(budget.heaps, 0),
    spilled: List.filled_by(budget.heaps, _ => RadixHeap.new(budget.block_size)),
  }
}

pub fn Intake.add(edit self, take parcel: Parcel) { @parcels.push(parcel) }

// Blocks are never freed, since each core would keep its own store of free memory. New ones are
// only made when there are none to spare.
pub fn Intake.recycle(edit self, take blocks: List<Block>) { @spare_blocks.append(blocks) }

pub fn Intake.take_blocks(edit self) -> List<Block> { take_batch(edit @spare_blocks) }

fn take_batch(edit spare: List<Block>) -> List<Block> {
  if spare.is_empty() { new_blocks() } else { spare.split_off(max(spare.size - block_batch, 0)) }
}

pub fn Intake.take_runs(edit self) -> List<Run> { @runs.take() }

// Asks for all the demand up to `limit`. No more may be added for those parts.
pub fn Intake.request(edit self, limit: Part) {
  @requested = limit
  @settle()
}

pub fn Intake.take_delivery(edit self) -> Delivery? {
  Delivery { buckets: try @delivered.take(), runs: @take_runs() }
}

// Lends a heap, with a parcel that `suits` or that the sweep is waiting for. It's the heap at
// `place` if that's here. Nothing is lent while a spill has to make room, or the heaps are being
// called in.
pub fn Intake.start_push(edit self, place: Size, suits: fn(Parcel) -> Bool) -> (Loan, Parcel)? {
  index = try @parcels.find_where(parcel => suits(parcel) or @is_requested(parcel.floor))
  is_full = @spill_floor is not none and @block_counts.sum() + @spill_blocks >= @budget.max_blocks
  if is_full or @can_deliver() or @can_spill() { return none }

  usual = place % @heaps.size
  found = if @heaps[usual] is not none {
    usual
  } else {
    try @heaps.find_where(heap => heap is not none)
  }

  (Loan { place: found, heap: try @heaps[found].take() }, @parcels.remove(index))
}

pub fn Intake.end_push(edit self, take loan: Loan) {
  @block_counts[loan.place] = loan.heap.block_count()
  @heaps[loan.place] = take loan.heap
  @settle()
}

// Lends the demand that's to be written as a run.
pub fn Intake.start_spill(edit self) -> List<RadixHeap>? {
  if @spill_floor is none or @spilled.is_empty() { none } else { @spilled.take() }
}

// Sorting far demand takes more blocks than were split off. They count as the spill's, or releasing
// them would seem to make room that isn't there.
pub fn Intake.take_spill_blocks(edit self) -> List<Block> {
  blocks = @take_blocks()
  @spill_blocks += blocks.size
  blocks
}

// Pushing can use a spill's blocks as soon as they're written.
pub fn Intake.release_spilled(edit self, take blocks: List<Block>) {
  @spill_blocks -= blocks.size
  @recycle(blocks)
}

pub fn Intake.end_spill(edit self, take emptied: List<RadixHeap>, take run: Run) {
  @runs.push(run)
  (@spilled, @spill_floor, @spill_blocks) = (emptied, none, 0)
  @settle()
}

// The spilled demand is lost, so its floor stays, and nothing from there on is ever delivered.
pub fn Intake.fail_spill(edit self, take error: io.Error) { @failure = error }

fn Intake.is_requested(self, floor: Part?) -> Bool {
  @requested is some(limit) and floor is some(lowest) and lowest <= limit
}

// A request can be met once no demand for it is in a parcel or on its way to a run.
fn Intake.can_deliver(self) -> Bool {
  @requested is not none
    and not @is_requested(@spill_floor)
    and not @parcels.any(parcel => @is_requested(parcel.floor))
}

fn Intake.can_spill(self) -> Bool {
  @spill_floor is none and @block_counts.sum() >= @budget.full_blocks
}

// Delivers and spills, if those are due and all the heaps are here.
fn Intake.settle(edit self) {
  if @heaps.any(heap => heap is none) { return }
  if @can_deliver() and @requested.take() is some(limit) {
    var buckets = List<Bucket>(), spare = @spare_blocks.take()
    @edit_heaps((_, edit heap) => {
      while heap.pop_through(limit, Int.max_value(), () => take_batch(edit spare)) is some(bucket) {
        buckets.push(bucket)
      }

      spare.append(heap.spare_blocks.split_off(min(block_batch, heap.spare_blocks.size)))
    })

    (@delivered, @spare_blocks) = (buckets, spare)
  }

  if @can_spill() {
    var spilled = @spilled.take()
    kept = @budget.kept_blocks / @heaps.size
    @edit_heaps((place, edit heap) => heap.move_last(kept, edit spilled[place]))
    @spill_floor = radix_heap.floor_of_all(spilled)
    @spill_blocks = spilled.sum(heap => heap.block_count())
    @spilled = spilled
  }
}

fn Intake.edit_heaps(edit self, change: fn(Int, edit RadixHeap)) {
  for place in 0..@heaps.size {
    edit heap = @heaps[place] else panic("a heap is still lent")
    change(place, edit heap)
    @block_counts[place] = heap.block_count()
  }
}
