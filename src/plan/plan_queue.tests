import random
import system { FakeDisk }

with Fs, Disk, FileInfo, FileControl = FakeDisk.new()

type Few = Int where 1 <= it <= 12

// Takes the lowest part's posts from the queue and from a plain list, and compares them.
fn compare_lowest(edit queue: PlanQueue, edit plain: List<(Int, Int, List<u8>)>) {
  expect queue.lowest() == plain.map(post => post.0).min()
  part = queue.lowest() else return
  var found = List<(Int, Int, List<u8>)>()
  queue.deliver(part, (schedule, each) => found.push((part, each, copy schedule)))
  expect found.sorted() == plain.filter(post => post.0 == part).sorted()
  plain.retain(post => post.0 != part)
}

test "the queue agrees with a plain list, and keeps to its budget" (
  seed: u64,
  max_posts: Few,
  longest: Few,
  runs: Few,
  piece_words: Few,
) {
  budget = PlanBudget {
    max_posts,
    schedule_bytes: 12,
    max_runs: 1 + runs,
    piece_bytes: 8 * piece_words,
  }

  var rng = random.new(seed), queue = PlanQueue.new("/tmp", budget)
  var plain = List<(Int, Int, List<u8>)>(), schedule: List<u8> = [0]
  for _ in 0..100 {
    if rng.below(8) == 0 { compare_lowest(edit queue, edit plain) }
    if rng.below(2) == 0 {
      schedule = List.filled_by(1 + rng.below(longest), _ => u8(rng.below(2)))
    }

    (part, each) = (Int.max_value() / 29 * rng.below(30), 1 + rng.below(Int.max_value()))
    queue.post(part, each, schedule)
    plain.push((part, each, schedule))
    expect queue.posts.size <= max_posts and queue.schedules.size <= budget.schedule_bytes
    expect queue.runs.size < budget.max_runs and Disk.open_count() <= queue.runs.size
  }

  while not plain.is_empty() { compare_lowest(edit queue, edit plain) }
  expect queue.lowest() is none and Disk.open_count() == 0
}

test "an assembly's rows share its schedule, so they needn't spill for its size" {
  var queue = PlanQueue.new("/tmp", PlanBudget { max_posts: 1000, schedule_bytes: 1000 })
  schedule = List.filled(1000, u8(7))
  for part in 0..1000 { queue.post(part, 1, schedule) }
  expect queue.runs.is_empty()
}
