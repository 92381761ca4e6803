import io
import system { FakeDisk }

with Fs, Disk, FileInfo, FileControl = FakeDisk.new()

type SmallBlock = Int where max_entry_bytes <= it <= 64

fn write_run(demands: [Demand], block_size: BlockSize) -> Run {
  var writer = RunWriter.new("/tmp", block_size)
  for demand in demands { writer.add(demand) }
  writer.finish()
}

fn read_run(take run: Run) -> List<Demand> {
  var found = List<Demand>(), buffer = List<u8>()
  while not run.is_finished() {
    floor = run.floor
    run.read_block(edit buffer, demand => {
      expect demand.part >= floor
      found.push(demand)
    })
  }

  found
}

test "a run reads back as it was written" (demands: List<Demand>, block_size: SmallBlock) {
  sorted = demands.sorted_by(demand => demand.part)
  expect read_run(write_run(sorted, block_size)) == sorted
}

test "numbers of every width read back" {
  edges =
    List.filled_by(63, bits => 1 << bits) + List.filled_by(63, bits => Int.max_value() >> bits)
  for gap in edges {
    demands = edges.map(quantity => Demand { part: gap, quantity })
    expect read_run(write_run(demands, 40)) == demands
  }
}

test "a run that takes several writes reads back" {
  demands = List.filled_by(write_bytes / 2, i => Demand { part: i * i, quantity: i + 1 })
  expect read_run(write_run(demands, each(1000, write_bytes))) == demands
}

test "a run's file has no name, and is closed once it's read" {
  run = write_run([Demand { part: 1, quantity: 1 }], 64)
  expect io.list_names("/tmp") == [] and Disk.open_count() == 1
  _ = read_run(run)
  expect Disk.open_count() == 0
}

test "a run that's cut short is an error, and not less demand" {
  run = write_run([Demand { part: 1, quantity: 1 }], 64)
  run.file.resize(63)
  expect read_run(run) fails io.Error { reason: :changed, .. }
}
