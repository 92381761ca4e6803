// How the list's sweep divides the memory and the cores that it's given.
import ../common/mistakes { Input }
import ../common/spilling { RunCount, max_open_runs, min_memory_bytes }
import ./buckets { BlockSize }

// A longer run would leave memory idle, and a shorter one would mean more runs.
const usual_spill_bytes = 24 << 20

// Reading and sweeping each take one core at a time, so more would only take memory.
pub const max_workers = 4
const max_heaps = 2

pub type WorkerCount = Int where 1 <= it <= max_workers

pub data Budget {
  block_size: BlockSize,
  full_blocks: Size,                   // the queue spills when it has this many in memory,
  kept_blocks: Size,                   // until it has no more than this many,
  max_blocks: Size,                    // and meanwhile it takes more only up to this many
  max_runs: RunCount = max_open_runs,  // runs are merged when this many are open
  parcel_size: Size = 1,               // of a list of demand
  bill_page_bytes: Size = 64 << 10,
  other_page_bytes: Size = 64 << 10,  // those lines are shorter, and take more room once parsed
  workers: WorkerCount = 1,
  heaps: WorkerCount = 1,
  spins: Size = 0,  // how often an idle worker looks for a change before it sleeps
} where kept_blocks < full_blocks

// Up to three quarters is for new demand. The rest is for what comes back early from runs, and
// for sorting. Blocks are small enough that a part-filled one for each bucket doesn't take much.
pub fn Budget.of(memory_bytes: Int, cores: Int) -> Budget {
  require memory_bytes >= min_memory_bytes, cores >= 1

  workers = min(cores, max_workers)
  heaps = min(workers - 1, memory_bytes >> 22).clamp(1, max_heaps)
  block_size = 1 << (((memory_bytes / heaps) >> 16).clamp(32, 256).bit_width() - 1)
  block_bytes = 8 * block_size + 32
  block_memory = (memory_bytes - (6 << 20)).clamp(memory_bytes / 8 * 5, memory_bytes / 4 * 3)
  max_blocks = min(block_memory, 1 << 56) / block_bytes
  spill_blocks = (usual_spill_bytes / block_bytes).clamp(max_blocks / 4, max_blocks * 4 / 5)
  full_blocks = max_blocks - spill_blocks / 4
  Budget {
    block_size,
    full_blocks,
    kept_blocks: full_blocks - spill_blocks,
    max_blocks,
    workers,
    heaps,
    parcel_size: min(memory_bytes >> 11, 4096),
    bill_page_bytes: (memory_bytes >> 6).clamp(128 << 10, 256 << 10),
    spins: 40,
  }
}

pub fn Budget.page_bytes(self, input: Input) -> Size {
  if input is :bill { @bill_page_bytes } else { @other_page_bytes }
}
