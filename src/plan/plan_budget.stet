// How the plan divides the memory that it's given.
import ../common/spilling { RunCount, max_open_runs }
import ./spool { PieceSize }

// A plan's queue spills when it has `max_posts` in memory, or their schedules would take more than
// `schedule_bytes`. The rest is in the fixed allowance.
pub data PlanBudget {
  max_posts: Int,
  schedule_bytes: Int,
  max_runs: RunCount = max_open_runs,
  piece_bytes: PieceSize = 16 << 10,  // of each run
  pile_bytes: PieceSize = 64 << 10,   // the piece of each pile that --by-date deals
  page_bytes: Size = 64 << 10,
}

// A post is four numbers.
const post_bytes = 32

pub fn PlanBudget.of(memory_bytes: Int) -> PlanBudget {
  PlanBudget { max_posts: memory_bytes / 2 / post_bytes, schedule_bytes: memory_bytes / 2 }
}
