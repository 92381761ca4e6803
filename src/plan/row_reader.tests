import system { FakeDisk }

with Fs, Disk, FileInfo, FileControl = FakeDisk.new()

const header = "part,quantity,due\n"

// Returns each row of a file of orders as its line, part, quantity and day.
fn read_orders(text: [u8]) -> List<(Int, Int, Int, Int)> {
  Fs.files["orders"] = copy text
  var orders = RowReader.new(source.open(:orders, "orders", :plan), each(7, 4096), parse_order)
  var found = List<(Int, Int, Int, Int)>()
  while orders.peek() is some(row) {
    expect orders.peek() == row and orders.next() == row
    found.push((orders.mistake(:bad_fields).line, row.part, row.quantity, row.due))
  }

  found
}

test "dated orders are read with their line numbers" {
  text = "\u{feff}{header}7,2,2000-01-01\n\n003,0,2099-12-31\n".replace("\n", each("\n", "\r\n"))
  expect read_orders(text) == [(2, 7, 2, 0), (4, 3, 0, 36_524)]
}

test "the plan's header is required" {
  expect read_orders(each("", "part,quantity\n")) fails BadLine { line: 1, problem: :no_header, .. }
}

test "an order has two whole numbers and a date, even if it needs nothing" {
  line = each(
    "7",
    "7,2",
    "7,2,",
    "7,2027-03-15",
    "7,2,1,2027-03-15",
    "7,2,2027-03-15,",
    "7,0,2027-02-29",
  )
  expect read_orders("{header}{line}\n") fails BadLine { line: 2, problem: :bad_fields, .. }
}

test "a part has four whole numbers" {
  largest = Int.max_value()
  expect parse_part("1,2,3,{largest}") == PartRow { part: 1, stock: 2, lot: 3, lead: largest }
  expect parse_part(each("1,2,3", "1,2,3,-1", "1,2,3,9223372036854775808", "1,2,3,4,5")) is none
}

test "a dated line may be as long as the limit and no longer" {
  longest = "7,2,2000-01-02".pad_start(max_line_bytes, '0')
  expect read_orders("{header}{longest}\r\n") == [(2, 7, 2, 1)]
  expect read_orders("{header}0{longest}\n") fails BadLine { line: 2, problem: :too_long, .. }
}

test "dated orders that are cut at any byte are refused, unless that's at the end of a line" {
  whole = "{header}7,25,2000-01-02\n\n80,1,2000-01-03\n".replace("\n", each("\n", "\r\n"))
  text = whole.bytes[..each(header.size - 1..=whole.size)]
  last = text.count(byte => byte == '\n') + 1
  if text.ends_with("\n") {
    expect read_orders(text) == [(2, 7, 25, 1), (4, 80, 1, 2)].filter(row => row.0 < last)
  } else {
    expect read_orders(text) fails BadLine { line, problem: :no_line_break, .. } and line == last
  }
}
