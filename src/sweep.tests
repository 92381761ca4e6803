import io
import system { FakeDisk }
import ./mistakes { Input }

with Fs, Disk, FileInfo, FileControl = FakeDisk.new()

// The rows are separated by spaces.
fn open_rows<columns>(input: Input, text: Str) -> Rows<columns> {
  Fs.files[input.name] = concat([input.header, "\n", text.replace(" ", "\n")])
  rows.open<columns>(input, io.reader("./{input.name}"))
}

// Returns each part that's needed, and how many of it are ordered. It's tried with and without
// runs.
fn expand(parts: Str, bill: Str, orders: Str) -> List<(Int, Int)> {
  var inputs = Inputs {
    parts: open_rows<3>(:parts, parts),
    bill: open_rows<3>(:bill, bill),
    orders: open_rows<2>(:orders, orders),
  }

  var found = List<(Int, Int)>()
  budget = Budget { max_entries: each(1, 100), block_size: 20 }
  run(
    edit inputs,
    "/tmp",
    budget,
    requirement => found.push((requirement.part, requirement.ordered)),
  )
  found
}

test "stock is subtracted once from a part that's used at several levels" {
  expect expand("0,0,1 1,0,1 2,10,1", "0,1,1 0,2,6 1,2,6", "0,1 2,6") == [(0, 1), (1, 1), (2, 8)]
}

test "components are needed for whole lots of an assembly, and not for its stock" {
  expect expand("1,3,5 2,0,1", "1,2,2", "1,4") == [(1, 5), (2, 10)]
  expect expand("1,3,5 2,0,1", "1,2,2", "1,3") == [(1, 0)]
}

test "repeated rows add up, and zeros need nothing" {
  expect expand("1,0,1 2,0,1 3,0,1", "1,2,2 1,3,0 1,2,3", "1,1 3,0 1,1") == [(1, 2), (2, 10)]
  expect expand("", "", "") == []
}

test "a component ahead of its assembly is reported, whether or not it's needed" {
  orders = each("", "2,1")
  expect expand("1,0,1 2,0,1", "1,2,1 2,1,1", orders) fails BadLine {
    input: :bill,
    line: 3,
    problem: :component_ahead(1, 2),
  }

  expect expand("1,0,1 2,0,1", "2,2,1", orders) fails BadLine {
    input: :bill,
    line: 2,
    problem: :component_ahead(2, 2),
  }
}

test "parts must rise, and have a lot size" {
  expect expand("2,0,1 1,0,1", "", "") fails BadLine {
    line: 3,
    problem: :part_out_of_order(1, 2),
    ..,
  }

  expect expand("2,0,1 2,0,1", "", "") fails BadLine {
    line: 3,
    problem: :part_out_of_order(2, 2),
    ..,
  }

  expect expand("2,0,0", "", "") fails BadLine { input: :parts, line: 2, problem: :empty_lot }
}

test "no row of the bill is passed over" {
  bill = each("2,9,1 1,9,1", "2,9,1 3,9,1", "2,9,1 10,11,1")
  expect expand("1,0,1 2,0,1 9,0,1", bill, "") fails BadLine {
    input: :bill,
    line: 3,
    problem: :misplaced_assembly(_),
  }
}

test "demand for a part that isn't listed is reported" {
  expect expand("1,0,1 3,0,1", "", "0,1") fails BadTotal.unknown_part(0)
  expect expand("1,0,1 3,0,1", "1,2,1", "1,1") fails BadTotal.unknown_part(2)
  expect expand("1,0,1 3,0,1", "1,4,1", "1,1") fails BadTotal.unknown_part(4)
}

test "quantities are exact up to the largest, and refused beyond it" {
  largest = Int.max_value()
  expect expand("{largest},0,1", "", "{largest},{largest}") == [(largest, largest)]
  expect expand("1,0,1", "", "1,{largest} 1,1") fails BadTotal.too_large(1)
  expect expand("1,0,2", "", "1,{largest}") fails BadTotal.too_large(1)
  expect expand("1,0,1 2,0,1", "1,2,2", "1,{largest}") fails BadTotal.too_large(2)
}
