import clock { FakeRandom }
import io
import system { FakeDisk }
import ../common/demand { Positive }
import ../common/seals { Damaged }
import ../testing/damage { Damage, damage }
import ./plain_queue { Distance, PlainQueue }
import ./windows { window_size }

// Generated random numbers often repeat, and would give two files the same key.
with Fs, Disk, FileInfo, FileControl = FakeDisk.new(), Random = FakeRandom.new()

fn write_run(demands: [Demand], block_size: BlockSize, heap_count: Int = 1) -> Run {
  var heaps = List.filled_by(heap_count, _ => RadixHeap.new(block_size))
  for index, added in demands { heaps[index % heap_count].push(added) }
  write(edit heaps, "/tmp", () => [], _ => {})
}

// Returns each part's total, and checks that the run is sorted by window.
fn read_run(take run: Run) -> Map<Int, i128> {
  var found = PlainQueue {}, buffer = List<u8>(), highest = 0
  while not run.is_finished() {
    floor = window_start(run.floor())
    expect floor >= window_start(highest)
    segment = run.read(edit buffer)
    for index in 0..segment.count() {
      one = segment.demand(buffer, index)
      expect one.part >= floor
      highest = max(highest, one.part)
      found.push(one)
    }
  }

  found.totals
}

fn totals_of(demands: [Demand]) -> Map<Int, i128> {
  var plain = PlainQueue {}
  for added in demands { plain.push(added) }
  plain.totals
}

test "a run reads back as it was written" (demands: List<Demand>, block_bits: u8) {
  expect read_run(write_run(demands, 2 << (block_bits % 6))) == totals_of(demands)
}

test "several heaps make one run" (demands: List<(Distance, Positive)>, block_bits: u8) {
  spread = demands.map(((distance, quantity)) => Demand { part: distance.after(0), quantity })
  expect read_run(write_run(spread, 2 << (block_bits % 6), heap_count: 3)) == totals_of(spread)
}

test "numbers of every width read back" {
  edges =
    List.filled_by(63, bits => 1 << bits) + List.filled_by(63, bits => Int.max_value() >> bits)
  for edge in edges {
    dense = List.filled_by(40, part => Demand { part, quantity: edge })
    sparse = [Demand { part: 0, quantity: edge }, Demand { part: edge, quantity: 1 }]
    expect read_run(write_run(dense, 32)) == totals_of(dense)
    expect read_run(write_run(sparse, 32)) == totals_of(sparse)
  }
}

test "a run that takes several writes reads back" {
  spacing = each(1, window_size)
  demands = List.filled_by(write_bytes / 2, i => Demand { part: i * spacing, quantity: i * i + 1 })
  expect read_run(write_run(demands, each(32, 1024))) == totals_of(demands)
}

test "a run's file has no name, and is closed once it's read" {
  run = write_run([Demand { part: 1, quantity: 1 }], 64)
  expect io.list_names("/tmp") == [] and Disk.open_count() == 1
  _ = read_run(run)
  expect Disk.open_count() == 0
}

test "a run that's cut short is an error, and not less demand" {
  run = write_run([Demand { part: 1, quantity: 1 }], 64)
  run.file.resize(run.size - 1)
  expect read_run(run) fails io.Error { reason: :changed, .. }
}

test "a run is refused even if its damage leaves the checksum of demand as it was" {
  run = write_run(List.filled_by(40, part => Demand { part, quantity: 5 }), 64)

  // Each entry takes three bytes. One's part goes up by 2, and the next one's goes down by 2.
  (bytes, at) = (run.file.read_all(), header_bytes + seal_bytes + 20 * 3)
  run.file.write_at(at, [bytes[at] + 2])
  run.file.write_at(at + 3, [bytes[at + 3] - 2])
  expect read_run(run) fails Damaged(_)
}

// Checks each demand as it's read back, and returns how many there were.
fn count_right_demands(take run: Run, demands: [Demand]) -> Int {
  var buffer = List<u8>(), count = 0
  while not run.is_finished() {
    segment = run.read(edit buffer)
    for index in 0..segment.count() { expect demands.has(segment.demand(buffer, index)) }
    count += segment.count()
  }

  count
}

// Half of them go in dense segments, and half in sparse ones.
fn mixed_demands(quantity: Positive) -> List<Demand> {
  List.filled_by(80, i => Demand { part: if i < 40 { i } else { i * window_size }, quantity })
}

test "a run that's damaged in any way is refused, before any wrong demand" (
  kind: Damage,
  seed: u64,
) {
  demands = mixed_demands(5)
  (run, earlier) = (write_run(demands, 4), write_run(mixed_demands(6), 4))
  if not damage(run.file, kind, seed, earlier.file) {
    expect count_right_demands(run, demands) == demands.size
  } else if kind is :cut_short {
    expect count_right_demands(run, demands) fails io.Error { reason: :changed, .. }
  } else {
    expect count_right_demands(run, demands) fails Damaged(_)
  }
}

test "a change to any byte of a run is refused" {
  demands = mixed_demands(5)
  for at in 0..write_run(demands, 4).size {
    run = write_run(demands, 4)
    run.file.write_at(at, [run.file.read_all()[at] ^ 0x80])
    expect count_right_demands(run, demands) fails Damaged(_)
  }
}
