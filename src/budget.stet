// How the queue divides the memory that it's given.
import ./radix_heap { BlockSize }

pub const min_memory_bytes = 1 << 20

// A longer run would leave memory idle, and a shorter one would mean more runs.
const max_spill_bytes = 24 << 20

pub type RunCount = Int where it >= 2

pub data Budget {
  block_size: BlockSize,
  full_blocks: Size,         // the queue spills when it has this many in memory,
  kept_blocks: Size,         // until it has no more than this many
  max_runs: RunCount = 192,  // runs are merged when this many are open
} where kept_blocks < full_blocks

// Three quarters is for new demand. The rest is for what comes back early from runs, and for
// sorting. Blocks are small enough that a part-filled one for each bucket doesn't take much.
pub fn Budget.of(memory_bytes: Int) -> Budget {
  require memory_bytes >= min_memory_bytes

  block_size = 1 << ((memory_bytes >> 16).clamp(32, 512).bit_width() - 1)
  block_bytes = 8 * block_size + 32
  full_blocks = min(memory_bytes, 1 << 56) / 4 * 3 / block_bytes
  Budget {
    block_size,
    full_blocks,
    kept_blocks: max(full_blocks - max_spill_bytes / block_bytes, 0),
  }
}
