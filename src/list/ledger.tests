import clock { FakeRandom }
import system { FakeDisk }
import ../testing/damage { Damage, damage }

// Generated random numbers often repeat, and would give two files the same key.
with Fs, Disk, FileInfo, FileControl = FakeDisk.new(), Random = FakeRandom.new()

// These are wide enough for three batches to need a file.
fn wide_requirements(stock: Quantity) -> List<Requirement> {
  List.filled_by(3 * batch_rows, row => Requirement {
    part: row << 48,
    needed: Int.max_value() - row,
    stock,
    ordered: Int.max_value() - row - stock,
    is_assembly: false,
  })
}

fn batches_of(requirements: [Requirement]) -> Batches {
  var kept = Ledger.new(:purchases, "/tmp")
  for requirement in requirements {
    _ = kept.make_room()
    kept.add(requirement)
  }

  kept.finish()
}

fn Batches.on_disk(self) -> read io.File { @file else panic("the list is in memory") }

// Checks each row that's read back, and returns how many there were.
fn count_right_rows(take batches: Batches, requirements: [Requirement]) -> Int {
  var count = 0
  while batches.next() is some(batch) {
    for row in 0..batch.rows { expect batch.requirement(row) == requirements[count + row] }
    count += batch.rows
  }

  count
}

test "a list that's damaged in any way is refused, before any wrong row" (kind: Damage, seed: u64) {
  requirements = wide_requirements(stock: 1)
  (batches, earlier) = (batches_of(requirements), batches_of(wide_requirements(stock: 2)))
  if damage(batches.on_disk(), kind, seed, earlier.on_disk()) {
    expect count_right_rows(batches, requirements) fails Damaged(_)
  } else {
    expect count_right_rows(batches, requirements) == requirements.size
  }
}

test "a change to any byte where two batches meet is refused" {
  requirements = wide_requirements(stock: 1)
  batches = batches_of(requirements)
  at = batches.size / 3 + each(-16..32)
  byte = batches.on_disk().read_all()[at]
  batches.on_disk().write_at(at, [byte ^ each(0x01, 0x80)])
  expect count_right_rows(batches, requirements) fails Damaged(_)
}

test "batches that have changed places are refused" {
  requirements = wide_requirements(stock: 1)
  batches = batches_of(requirements)
  (bytes, size) = (batches.on_disk().read_all(), batches.size / 3)
  batches.on_disk().write_at(size, bytes[2 * size..] + bytes[size..2 * size])
  expect count_right_rows(batches, requirements) fails Damaged(_)
}
