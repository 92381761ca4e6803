import io
import system { FakeDisk }
import ./plain_queue { Distance, PlainQueue }
import ./runs { BlockSize, max_entry_bytes }

with Fs, Disk, FileInfo, FileControl = FakeDisk.new()

type Step = post(Distance, u8) | collect(Distance)
type FewEntries = Int where 1 <= it <= 6
type SmallFanIn = Int where 2 <= it <= 5
type SmallBlock = BlockSize where it <= 30

test "the queue agrees with a plain one, however often it spills and merges" (
  steps: List<Step>,
  max_entries: FewEntries,
  block_size: SmallBlock,
  fan_in: SmallFanIn,
) {
  var queue = Queue.new("/tmp", Budget { max_entries, block_size, fan_in }), plain = PlainQueue {}
  var next = 0
  for step in steps {
    match step {
      :post(distance, quantity) => {
        demand = Demand { part: distance.after(next), quantity: Int(quantity) + 1 }
        queue.post(demand)
        plain.push(demand)
      }
      :collect(distance) => {
        // It stops early at a part that has demand.
        due = plain.pop_through(distance.after(next))
        expect queue.pop_through(distance.after(next)) == due
        next = (due?.part else distance.after(next)).checked_add(1) else break
      }
    }
  }

  while plain.pop_through(Int.max_value()) is some(due) {
    expect queue.pop_through(due.part) == due
  }

  expect queue.pop_through(Int.max_value()) is none
  expect Disk.open_count() == 0
}

// Returns a queue with one of each part below `parts`, spread evenly over runs of 100 entries.
fn filled_queue(parts: Int) -> Queue {
  var queue = Queue.new("/tmp", Budget { max_entries: 100, block_size: 20 })
  for i in 0..parts { queue.post(Demand { part: i * 101 % parts, quantity: 1 }) }
  queue
}

test "only a block or so of each run comes back into memory at once" {
  var queue = filled_queue(2000)
  queue.spill()
  expect queue.runs.size == 20
  for part in 0..2000 {
    expect queue.pop_through(Int.max_value()) == Demand { part, quantity: 1 }
    expect queue.memory.size <= 20 * 3
  }
}

test "merging keeps few files open, and rewrites an entry once for each tier" {
  var queue = Queue.new("/tmp", Budget { max_entries: 1, block_size: max_entry_bytes, fan_in: 4 })
  for i in 0..=256 {
    queue.post(Demand { part: i * 101 % 257, quantity: 1 })
    expect Disk.open_count() <= 4 * 3
  }

  // Each block holds one entry, and 256 runs of one have become one run of tier 4.
  expect Disk.write_at.calls.sum(call => call.args.data.size) == 256 * 5 * max_entry_bytes
  for part in 0..=256 {
    expect queue.pop_through(part) == Demand { part, quantity: 1 }
  }
}

test "a full disk is reported" {
  Fs.free_bytes = 5000
  expect filled_queue(2000) fails io.Error { reason: :full, .. }
}
