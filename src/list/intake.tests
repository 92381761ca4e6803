import random
import system { FakeDisk }
import ./windows { window_size }

with Fs, Disk, FileInfo, FileControl = FakeDisk.new()

// An intake whose pushers never fall behind, which is when it takes the most memory.
locked port Busy = BusyIntake { fill, take_spill_blocks, release_spilled, blocks_made }
type BusyIntake { intake: Intake, rng: random.Rng = random.new(1) }

// Pushes demand for far parts for as long as that's allowed, and returns any that's to be spilled.
fn BusyIntake.fill(edit self) -> List<RadixHeap>? {
  loop {
    if @intake.parcels.is_empty() { @intake.add(Parcel.of_demands([])) }
    var (loan, _) = @intake.start_push(0, _ => true) else return @intake.start_spill()
    part = (2048 + @rng.below(100 * 2048)) * window_size
    loan.heap.push_supplied(Demand { part, quantity: 1 }, () => @intake.take_blocks())
    @intake.end_push(loan)
  }
}

fn BusyIntake.take_spill_blocks(edit self) -> List<Block> { @intake.take_spill_blocks() }

fn BusyIntake.release_spilled(edit self, take blocks: List<Block>) {
  @intake.release_spilled(blocks)
  if @intake.spill_blocks > 0 { _ = @fill() }
}

fn BusyIntake.blocks_made(self) -> Int {
  @intake.spare_blocks.size
    + @intake.heaps.sum(heap => (heap?.block_count() else 0) + (heap?.spare_blocks.size else 0))
}

test "pushing during a spill only takes the room that the spill has given up" {
  budget = Budget { block_size: 8, full_blocks: 4000, kept_blocks: 0, max_blocks: 4000 }
  with Busy = BusyIntake { intake: Intake.new(budget) } {
    var spilled = Busy.fill() else panic("nothing was spilled")
    _ = runs.write(
      edit spilled,
      "/tmp",
      () => Busy.take_spill_blocks(),
      blocks => Busy.release_spilled(blocks),
    )

    expect budget.max_blocks <= Busy.blocks_made() <= budget.max_blocks + 4 * block_batch
  }
}
