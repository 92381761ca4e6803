// How the queue divides the memory that it's given.
import ./demand { Positive }
import ./runs { BlockSize }

pub const min_memory_bytes = 1 << 20
const demand_bytes = 16

pub type FanIn = Int where it >= 2

pub data Budget {
  max_entries: Positive,  // the queue spills when it has this many in memory
  block_size: BlockSize,
  fan_in: FanIn = 64,  // the number of runs that are merged at once
}

// Three quarters is for new demand. The rest is for one decoded block of each run, which can take
// five times its size on disk. That's room for three full tiers of runs, which hold 200,000 times
// as much as memory does.
pub fn Budget.of(memory_bytes: Int) -> Budget {
  require memory_bytes >= min_memory_bytes

  Budget {
    max_entries: memory_bytes / 4 * 3 / demand_bytes,
    block_size: min(memory_bytes / 4096, 32 * 1024),
  }
}
