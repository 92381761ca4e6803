import io
import system { FakeDisk }
import ./budget { RunCount }
import ./demand { window_size }
import ./plain_queue { Distance, PlainQueue }

with Fs, Disk, FileInfo, FileControl = FakeDisk.new()

type Step = post(Distance, u8) | collect(Distance)
type FewBlocks = Int where 1 <= it <= 6
type FewRuns = RunCount where it <= 5

// Opens a span for the first of `parts`, which rise, and returns the totals of those that it
// covers.
fn Queue.collect(edit self, edit totals: Totals, parts: [Int]) -> Map<Int, i128> {
  totals.open(parts)
  @deliver(edit totals)
  var found = Map<Int, i128>()
  for part in parts.filter(part => part <= totals.end) {
    needed = totals.collect(part)
    if needed > 0 { found[part] = needed }
  }

  found
}

test "the queue agrees with a plain one, however often it spills and merges" (
  steps: List<Step>,
  full_blocks: FewBlocks,
  keeps_some: Bool,
  max_runs: FewRuns,
) {
  kept_blocks = if keeps_some { full_blocks / 2 } else { 0 }
  var queue = Queue.new("/tmp", Budget { block_size: 2, full_blocks, kept_blocks, max_runs })
  var totals = Totals.new(), plain = PlainQueue {}
  for step in steps {
    next = totals.end.checked_add(1) else break
    match step {
      :post(distance, quantity) => {
        added = Demand { part: distance.after(next), quantity: Int(quantity) + 1 }
        queue.post(added)
        plain.push(added)
      }
      :collect(distance) => {
        last = distance.after(next)
        parts = plain.totals.keys().filter(part => part < last).sorted() + [last]
        covered = parts.first_items(1 + distance.multiple * 9)
        all_in_window =
          plain.totals.keys().filter(part => part / window_size == covered[0] / window_size)
        found = queue.collect(edit totals, Set.of(covered + all_in_window).keys().sorted())
        expect found == plain.pop_through(totals.end)
      }
    }
  }

  while not plain.totals.is_empty() {
    found = queue.collect(edit totals, plain.totals.keys().sorted())
    expect found == plain.pop_through(totals.end)
  }

  totals.open_rest()
  queue.deliver(edit totals)
  totals.close()
  expect Disk.open_count() == 0
}

// Returns a queue with one of each of `count` parts, spread evenly over runs of 100.
fn filled_queue(count: Int) -> Queue {
  var queue = Queue.new("/tmp", Budget { block_size: 4, full_blocks: 100, kept_blocks: 0 })
  for i in 0..count {
    queue.post(Demand { part: i * 101 % count * window_size, quantity: 1 })
  }

  queue
}

test "only a block or so of each run comes back into memory at once" {
  var queue = filled_queue(2000), totals = Totals.new()
  queue.spill()
  expect Disk.open_count() == 20
  for index in 0..300 {
    part = index * window_size
    expect queue.collect(edit totals, [part]) == Map.of_pairs([(part, i128(1))])
    expect queue.memory.block_count <= 20 * 3
  }
}

test "merging keeps few files open, and rewrites demand only a few times" {
  var queue =
    Queue.new("/tmp", Budget { block_size: 2, full_blocks: 1, kept_blocks: 0, max_runs: 12 })
  parts = List.filled_by(257, i => i * window_size)
  for i in 0..=256 {
    queue.post(Demand { part: parts[i * 101 % 257], quantity: 1 })
    expect Disk.open_count() < 12
  }

  // A run of one takes 34 bytes, and in a longer one each takes at most 12.
  expect Disk.write_at.calls.sum(call => call.args.data.size) <= 256 * (34 + 4 * 12)
  var totals = Totals.new()
  expect queue.collect(edit totals, parts + [1 << 40]) == Map.of(parts, part => (part, i128(1)))
}

test "a full disk is reported" {
  Fs.free_bytes = 5000
  expect filled_queue(2000) fails io.Error { reason: :full, .. }
}
