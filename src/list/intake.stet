// The half of the queue that's in memory, which workers share. Parcels of demand wait here until a
// worker borrows a heap to push them. Pushing is limited by how fast one core can reach memory, so
// there are several heaps, and a part's demand may be in any of them. When they're nearly full, the
// demand that's needed last is split off to be written as a run, while pushing goes on.
import io
import ../common/checksum { Checksum }
import ../common/demand { Demand, Part, total_for }
import ./buckets { Block }
import ./budget { Budget }
import ./page { Page }
import ./radix_heap { Bucket, RadixHeap, block_batch, held_by, new_blocks }
import ./runs { Run }
import ./windows { Entry }

pub type Parcel { floor: Part, pub readonly load: Load }
  claim every part: Part { part >= @floor or @load.total(part) == 0 }

pub type Load = demands(List<Demand>) | links(Page)

// How much of `part` the load is for.
pub spec fn Load.total(self, part: Int) -> Int {
  match self {
    :demands(demands) => total_for(demands, part)
    :links(page) => page.links.waiting(page.links.groups, part)
  }
}

pub fn Parcel.of_demands(take demands: List<Demand>) -> Parcel {
  Parcel {
    floor: demands.min_by(demand => demand.part)?.part else Int.max_value(),
    load: :demands(demands),
  }
}

pub fn Parcel.of_page(take page: Page) -> Parcel {
  Parcel { floor: page.links.lowest_component, load: :links(page) }
}

pub fn Parcel.into_load(take self) -> Load { take @load }

// Moves the demand to a heap, and returns its checksum if it was in links. `entries` is scratch
// space.
pub fn Load.push_to(
  edit self,
  edit heap: RadixHeap,
  edit entries: List<Entry>,
  more_blocks: fn() -> List<Block>,
) -> Checksum {
  claim every part: Part {
    heap.held(part) == (old heap).held(part) + (old self).total(part)
  }

  match edit self {
    :demands(demands) => {
      heap.push_all(demands, more_blocks)
      demands.clear()
      Checksum.new()
    }
    :links(page) => page.links.push_to(edit heap, edit entries, more_blocks)
  }
}

// A heap that has been lent, and where it goes back to.
pub data Loan { place: Int, heap: RadixHeap }

// All the demand for a span that isn't in the runs that the sweep had already.
pub data Delivery { buckets: List<Bucket>, runs: List<Run> }

pub type Intake {
  pub readonly failure: io.Error? = none,  // of a spill
  budget: Budget,
  parcels: List<Parcel> = [],
  heaps: List<RadixHeap?>,  // none while a worker has it
  block_counts: List<Int>,  // as each heap was last seen
  spare_blocks: List<Block> = [],
  spilled: List<RadixHeap>,   // what has been split off each, or nothing while a worker has that
  spill_floor: Part? = none,  // these two are of that demand, until it's in a run
  spill_blocks: Size = 0,
  runs: List<Run> = [],     // those that the sweep hasn't taken yet
  requested: Part? = none,  // the end of the span that the sweep is waiting for
  delivered: List<Bucket>? = none,
}
  claim is_above(@spilled, @spill_floor)

// How much of `part` is here, and isn't lent or in a run. Each method claims what it does to this.
pub spec fn Intake.held(self, part: Int) -> Int {
  in_parcels(@parcels, part)
    + in_heaps(@heaps, part)
    + held_by(@spilled, part)
    + (if @delivered is some(buckets) { in_buckets(buckets, part) } else { 0 })
}

spec fn in_parcels(parcels: [Parcel], part: Int) -> Int {
  parcels.sum(parcel => parcel.load.total(part))
}

spec fn in_heaps(heaps: [RadixHeap?], part: Int) -> Int {
  heaps.sum(heap => heap?.held(part) else 0)
}

pub spec fn in_buckets(buckets: [Bucket], part: Int) -> Int {
  buckets.sum(bucket => bucket.total(part))
}

// Whether the heaps have no part that's below the floor, or none at all if there's no floor.
spec fn is_above(heaps: [RadixHeap], floor: Part?) -> Bool {
  every heap in heaps {
    every part: Part {
      heap.held(part) == 0 or (floor is some(lowest) and lowest <= part)
    }
  }
}

// Whether all the demand up to `limit` has been delivered or is in a run. None is in a parcel or a
// heap, lent with a heap, or on its way to a run.
spec fn Intake.has_given_up(self, limit: Int) -> Bool {
  (@spill_floor is none or @spill_floor is some(floor) and floor > limit)
    and (every parcel in @parcels {
      every part: Part { part > limit or parcel.load.total(part) == 0 }
    })
    and every place in @heaps { place is some(heap) and is_beyond(heap, limit) }
}

spec fn is_beyond(heap: RadixHeap, limit: Int) -> Bool {
  every part: Part { part > limit or heap.held(part) == 0 }
}

pub fn Intake.new(budget: Budget) -> Intake {
  claim every part: Part { result.held(part) == 0 }

  Intake {
    budget,
    heaps: List.filled_by(budget.heaps, _ => some(RadixHeap.new(budget.block_size))),
    block_counts: List.filled(budget.heaps, 0),
    spilled: List.filled_by(budget.heaps, _ => RadixHeap.new(budget.block_size)),
  }
}

pub fn Intake.add(edit self, take parcel: Parcel) {
  claim every part: Part {
    @held(part) == (old self).held(part) + (old parcel).load.total(part)
  }

  @parcels.push(parcel)
}

// Blocks are never freed, since each core would keep its own store of free memory. New ones are
// only made when there are none to spare.
pub fn Intake.recycle(edit self, take blocks: List<Block>) { @spare_blocks.append(blocks) }

pub fn Intake.take_blocks(edit self) -> List<Block> { take_batch(edit @spare_blocks) }

fn take_batch(edit spare: List<Block>) -> List<Block> {
  if spare.is_empty() { new_blocks() } else { spare.split_off(max(spare.size - block_batch, 0)) }
}

pub fn Intake.take_runs(edit self) -> List<Run> { @runs.take() }

// Asks for all the demand up to `limit`. No more may be added for those parts.
pub fn Intake.request(edit self, limit: Part) {
  claim every part: Part { @held(part) == (old self).held(part) }

  @requested = limit
  @settle()
}

pub fn Intake.take_delivery(edit self) -> Delivery? {
  claim every part: Part {
    @held(part) + (if result is some(delivery) { in_buckets(delivery.buckets, part) } else { 0 })
      == (old self).held(part)
  }

  claim if result is some(delivery) { @runs.size == 0 and delivery.runs.size == old @runs.size }

  Delivery { buckets: try @delivered.take(), runs: @take_runs() }
}

// Lends a heap, with a parcel that `suits` or that the sweep is waiting for. It's the heap at
// `place` if that's here. Nothing is lent while a spill has to make room, or the heaps are being
// called in.
pub fn Intake.start_push(edit self, place: Size, suits: fn(Parcel) -> Bool) -> (Loan, Parcel)? {
  claim every part: Part {
    @held(part)
        + (if result is some((loan, parcel)) {
          loan.heap.held(part) + parcel.load.total(part)
        } else {
          0
        })
      == (old self).held(part)
  }

  index = try @parcels.find_where(parcel => suits(parcel) or @is_requested(parcel.floor))
  is_full = @spill_floor is not none and @block_counts.sum() + @spill_blocks >= @budget.max_blocks
  if is_full or @can_deliver() or @can_spill() { return none }

  usual = place % @heaps.size
  found = if @heaps[usual] is not none {
    usual
  } else {
    try @heaps.find_where(heap => heap is not none)
  }

  (Loan { place: found, heap: try @heaps[found].take() }, @parcels.remove(index))
}

pub fn Intake.end_push(edit self, take loan: Loan) {
  require @heaps[loan.place] is none
  claim every part: Part {
    @held(part) == (old self).held(part) + (old loan).heap.held(part)
  }

  @block_counts[loan.place] = loan.heap.block_count()
  @heaps[loan.place] = take loan.heap
  @settle()
}

// Lends the demand that's to be written as a run.
pub fn Intake.start_spill(edit self) -> List<RadixHeap>? {
  claim every part: Part {
    @held(part) + (if result is some(heaps) { held_by(heaps, part) } else { 0 })
      == (old self).held(part)
  }

  claim if result is some(heaps) { is_above(heaps, @spill_floor) }

  if @spill_floor is none or @spilled.is_empty() { none } else { @spilled.take() }
}

// Sorting far demand takes more blocks than were split off. They count as the spill's, or releasing
// them would seem to make room that isn't there.
pub fn Intake.take_spill_blocks(edit self) -> List<Block> {
  blocks = @take_blocks()
  @spill_blocks += blocks.size
  blocks
}

// Pushing can use a spill's blocks as soon as they're written.
pub fn Intake.release_spilled(edit self, take blocks: List<Block>) {
  @spill_blocks -= blocks.size
  @recycle(blocks)
}

pub fn Intake.end_spill(edit self, take emptied: List<RadixHeap>, take run: Run) {
  require @spilled.is_empty() and radix_heap.floor_of_all(emptied) is none
  claim @runs.size == old @runs.size + 1
  claim every part: Part { @held(part) == (old self).held(part) }

  @runs.push(run)
  (@spilled, @spill_floor, @spill_blocks) = (emptied, none, 0)
  @settle()
}

// The spilled demand is lost, so its floor stays, and nothing from there on is ever delivered.
pub fn Intake.fail_spill(edit self, take error: io.Error) { @failure = error }

fn Intake.is_requested(self, floor: Part?) -> Bool {
  @requested is some(limit) and floor is some(lowest) and lowest <= limit
}

// A request can be met once no demand for it is in a parcel or on its way to a run.
fn Intake.can_deliver(self) -> Bool {
  @requested is not none
    and not @is_requested(@spill_floor)
    and not @parcels.any(parcel => @is_requested(parcel.floor))
}

fn Intake.can_spill(self) -> Bool {
  @spill_floor is none and @block_counts.sum() >= @budget.full_blocks
}

// Delivers and spills, if those are due and all the heaps are here.
fn Intake.settle(edit self) {
  claim every part: Part { @held(part) == (old self).held(part) }

  if @heaps.any(heap => heap is none) { return }
  if @can_deliver() and @requested.take() is some(limit) { @deliver(limit) }
  if @can_spill() { @split_off_spill() }
}

// This is the only place where a request is met.
fn Intake.deliver(edit self, limit: Part) {
  require @delivered is none
  proved require @spill_floor is none or @spill_floor is some(floor) and floor > limit
  proved require every parcel in @parcels { parcel.floor > limit }
  claim @has_given_up(limit)
  claim every part: Part { @held(part) == (old self).held(part) }

  var buckets = List<Bucket>(), spare = @spare_blocks.take()
  for place in 0..@heaps.size {
    edit heap = @heaps[place] else panic("a heap is still lent")
    pop_all(edit heap, limit, edit buckets, edit spare)
    @block_counts[place] = heap.block_count()
  }

  (@delivered, @spare_blocks) = (buckets, spare)
}

fn pop_all(edit heap: RadixHeap, limit: Part, edit buckets: List<Bucket>, edit spare: List<Block>) {
  claim is_beyond(heap, limit)
  claim every part: Part {
    heap.held(part) + in_buckets(buckets, part)
      == (old heap).held(part) + in_buckets(old buckets, part)
  }

  while heap.pop_through(limit, Int.max_value(), () => take_batch(edit spare)) is some(bucket) {
    buckets.push(bucket)
  }

  spare.append(heap.spare_blocks.split_off(min(block_batch, heap.spare_blocks.size)))
}

fn Intake.split_off_spill(edit self) {
  claim every part: Part { @held(part) == (old self).held(part) }

  var spilled = @spilled.take()
  kept = @budget.kept_blocks / @heaps.size
  for place in 0..@heaps.size {
    invariant every part: Part {
      in_heaps(@heaps, part) + held_by(spilled, part)
        == in_heaps(old @heaps, part) + held_by(old @spilled, part)
    }

    edit heap = @heaps[place] else panic("a heap is still lent")
    heap.move_last(kept, edit spilled[place])
    @block_counts[place] = heap.block_count()
  }

  @spill_floor = radix_heap.floor_of_all(spilled)
  @spill_blocks = spilled.sum(heap => heap.block_count())
  @spilled = spilled
}
