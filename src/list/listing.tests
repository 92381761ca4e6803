import io
import system { FakeDisk }
import ./ledger { Ledger, Requirement }

with Fs, Disk, FileInfo, FileControl = FakeDisk.new()

fn listed(requirements: [Requirement], contents: Contents) -> List<u8> {
  var kept = Ledger.new(contents, "/tmp"), text = List<u8>()
  for requirement in requirements {
    _ = kept.make_room()
    kept.add(requirement)
  }

  var batches = kept.finish()
  while batches.next() is some(batch) { text.append(lines(batch, contents)) }
  text
}

fn plain_listed(requirements: [Requirement], contents: Contents) -> List<u8> {
  var text = ""
  for one in requirements {
    (buy, make) = if one.is_assembly { (0, one.ordered) } else { (one.ordered, 0) }
    start = "{one.part},{one.needed},{one.stock},{buy}"
    match contents {
      :purchases => if buy > 0 { text.add("{start}\n") }
      :every_need => if one.needed > 0 { text.add("{start},{make}\n") }
    }
  }

  text.into_bytes()
}

test "the list is what plain formatting gives" (unsorted: List<Requirement>, contents: Contents) {
  requirements = unsorted.sorted_by(one => one.part)
  expect listed(requirements, contents) == plain_listed(requirements, contents)
}

test "every group of four digits and every length is right, through the file too" {
  edges = List.filled_by(19, digits => 10.pow(digits)).flat_map(power => [power - 1, power])
  numbers = (List.filled_by(20_000, n => n * 10_001) + edges + [Int.max_value()]).sorted()
  requirements = numbers.map(number => Requirement {
    part: number,
    needed: Int.max_value() - number,
    stock: Int.max_value(),
    ordered: number + Int(number == 0),
    is_assembly: false,
  })

  contents = each(Contents.all)
  expect listed(requirements, contents) == plain_listed(requirements, contents)
  expect Disk.write_at.calls.size > 1 and io.list_names("/tmp") == []
}
