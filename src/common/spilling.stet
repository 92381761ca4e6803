// What the list's queue and the plan's both keep to when they spill. Each writes sorted runs to the
// disk, and merges some when too many are open. A run's tier is the number of merges that went into
// it, one after another.

// The least that --memory may be.
pub const min_memory_bytes = 1 << 20

pub const max_open_runs = 224

pub type RunCount = Int where it >= 2

// Returns the tier with the most runs, and whether it has several. If not, all the runs are merged.
pub fn largest_tier(tiers: [Int]) -> (Int, Bool) {
  tier = tiers.max_by(one => tiers.count(other => other == one)) else panic("there are no runs")
  (tier, tiers.count(other => other == tier) > 1)
}
