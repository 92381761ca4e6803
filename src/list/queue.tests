import io
import system { FakeDisk }
import tasks
import ../common/spilling { RunCount }
import ./board { Board }
import ./plain_queue { Distance, PlainQueue }
import ./windows { window_size }

with Fs, Disk, FileInfo, FileControl = FakeDisk.new()

type Step = post(Distance, u8) | collect(Distance)
type FewBlocks = Int where 1 <= it <= 6
type FewRuns = RunCount where it <= 5

// A queue with one worker, which does all the jobs as it waits.
type Bench { queue: Queue, worker: Worker, totals: Totals = Totals.new() }

fn Bench.new(budget: Budget) -> Bench {
  Bench {
    queue: Queue.new("/tmp", budget),
    worker: Worker.new(0, budget, "/tmp", tasks.Notify.new()),
  }
}

fn new_board(budget: Budget) -> Board { board.board_without_input(budget, tasks.Notify.new()) }

fn spilling_at(full_blocks: Size, block_size: Int = 2) -> Budget {
  Budget { block_size, full_blocks, kept_blocks: 0, max_blocks: full_blocks }
}

// Each demand has a parcel of its own, so the heap can spill after any.
fn Bench.post(edit self, added: Demand) {
  @queue.post(added)
  @queue.send(edit @worker)
}

// Opens a span for the first of `parts`, which rise, and returns the totals of those that it
// covers.
fn Bench.collect(edit self, parts: [Int]) -> Map<Int, i128> {
  @totals.open(parts)
  @queue.deliver(edit @totals, edit @worker)
  var found = Map<Int, i128>()
  for part in parts.filter(part => part <= @totals.end) {
    needed = @totals.collect(part)
    if needed > 0 { found[part] = needed }
  }

  found
}

test "the queue agrees with a plain one, however often it spills and merges" (
  steps: List<Step>,
  full_blocks: FewBlocks,
  keeps_some: Bool,
  max_runs: FewRuns,
) {
  kept_blocks = if keeps_some { full_blocks / 2 } else { 0 }
  budget = Budget { ..spilling_at(full_blocks), kept_blocks, max_runs }
  with Shared = new_board(budget) {
    var bench = Bench.new(budget), plain = PlainQueue {}
    for step in steps {
      next = bench.totals.end.checked_add(1) else break
      match step {
        :post(distance, quantity) => {
          added = Demand { part: distance.after(next), quantity: Int(quantity) + 1 }
          bench.post(added)
          plain.push(added)
        }
        :collect(distance) => {
          // The parts are those that have demand, up to the end of some window.
          last = distance.after(next)
          due = plain.totals.keys().filter(part => part / window_size <= last / window_size)
          expect bench.collect(Set.of(due + [last]).keys().sorted())
            == plain.pop_through(bench.totals.end)
        }
      }
    }

    while not plain.totals.is_empty() {
      expect bench.collect(plain.totals.keys().sorted()) == plain.pop_through(bench.totals.end)
    }

    bench.totals.open_rest()
    bench.queue.deliver(edit bench.totals, edit bench.worker)
    bench.totals.close()
    Shared.stop(none)
    bench.worker.help()
    expect Disk.open_count() == 0
  }
}

// Posts one for each of `count` windows after the first, in an order that spreads them over the
// runs.
fn Bench.fill(edit self, count: Int) {
  for i in 0..count {
    @post(Demand { part: (1 + i * 101 % count) * window_size, quantity: 1 })
  }
}

test "only a block or so of each run comes back into memory at once" {
  budget = spilling_at(100, block_size: 4)
  with Shared = new_board(budget) {
    var bench = Bench.new(budget)
    bench.fill(2000)
    for index in 1..300 {
      part = index * window_size
      expect bench.collect([part]) == Map.of_pairs([(part, i128(1))])
      expect bench.queue.outbox.size <= 20 * 3
    }

    expect Disk.open_count() == 20
  }
}

test "merging keeps few files open, and rewrites demand only a few times" {
  budget = Budget { ..spilling_at(1), max_runs: 12 }
  parts = List.filled_by(257, i => i * window_size)
  with Shared = new_board(budget) {
    var bench = Bench.new(budget)
    for i in 0..=256 {
      bench.post(Demand { part: parts[i * 101 % 257], quantity: 1 })
      expect Disk.open_count() < 12
    }

    expect bench.collect(parts + [1 << 40]) == Map.of(parts, part => (part, i128(1)))
  }

  // A run of one takes 50 bytes, and in a longer one each takes at most 16.
  expect Disk.write_at.calls.sum(call => call.args.data.size) <= 256 * (50 + 4 * 16)
}

test "a full disk is reported" {
  Fs.free_bytes = 5000
  budget = spilling_at(100, block_size: 4)
  with Shared = new_board(budget) {
    var bench = Bench.new(budget)
    expect bench.fill(2000) fails io.Error { reason: :full, .. }
  }
}
