import system { FakeDisk }
import tasks
import ../common/fields { Number }
import ../common/mistakes { max_line_bytes }
import ../common/source { Sources }
import ./board { Board, Shared }
import ./budget { Budget }

with Fs, Disk, FileInfo, FileControl = FakeDisk.new()

const usual_page_bytes = Budget.of(1 << 20, cores: 1).page_bytes(:orders)

// Returns each row of a file of orders as its line, part and quantity.
fn read_orders(text: [u8]) -> List<(Int, Int, Int)> {
  Fs.files["orders"] = copy text
  Fs.files["parts"] = copy Input.parts.header.bytes
  Fs.files["bill"] = copy Input.bill.header.bytes
  sources = Sources {
    parts: source.open(:parts, "parts"),
    bill: source.open(:bill, "bill"),
    orders: source.open(:orders, "orders"),
  }

  (budget, changed) = (Budget.of(1 << 20, cores: 1), tasks.Notify.new())
  var worker = Worker.new(0, budget, "/tmp", changed), orders = Cursor.new(:orders)
  var found = List<(Int, Int, Int)>()
  with Shared = Board.new(sources, budget, changed) {
    while orders.has_more(edit worker, used => Shared.recycle_page(used)) {
      (row, columns) = (orders.position, orders.page.rows.columns)
      found.push((orders.mistake(row, :bad_fields).line, columns[0][row], columns[1][row]))
      orders.position += 1
    }
  }

  found
}

test "rows are read with their line numbers" {
  expect read_orders("part,quantity\n7,2\n\n003,0\n") == [(2, 7, 2), (4, 3, 0)]
  expect read_orders("part,quantity\n") == []
  expect read_orders("part,quantity\n9223372036854775807,1\n") == [(2, Int.max_value(), 1)]
}

test "a spreadsheet's byte-order mark and line endings are accepted" {
  expect read_orders("\u{feff}part,quantity\r\n7,2\r\n\r\n") == [(2, 7, 2)]
  expect read_orders("part,quantity\r\n") == []
}

test "the header is required" {
  endless = "x".repeat(2 * max_line_bytes)
  text: Text = each("", "7,2\n", "part,stock,lot\n", "part,quantity,due\n", endless)
  expect read_orders(text) fails BadLine { line: 1, problem: :no_header, .. }
}

test "anything but whole numbers is refused" {
  line = each(
    "7",
    "7,",
    ",2",
    "7,2,",
    "7,2,1",
    "7,-2",
    "+7,2",
    "7, 2",
    "7,2.5",
    "7;2",
    "7,2\r3",
    " ",
    "7,9223372036854775808",
    "7,18446744073709551617",
    "7:,2",
    "7/,2",
  )
  after = each("", "\n", "\n1,1".repeat(40))
  expect read_orders("part,quantity\n1000000000,1000000000\n{line}{after}") fails BadLine {
    line: 3,
    problem,
    ..,
  } and problem == if after.is_empty() { :no_line_break } else { :bad_fields }
}

test "a file that's cut at any byte is refused, unless that's at the end of a line" {
  header = each("part,quantity", "\u{feff}part,quantity")
  whole = "{header}\n7,25\n\n80,1\n".replace("\n", each("\n", "\r\n"))
  for size in 0..=whole.size {
    text = whole.bytes[..size]
    last = text.count(byte => byte == '\n') + 1
    if size < header.size {
      expect read_orders(text) fails BadLine { line: 1, problem: :no_header, .. }
    } else if text.ends_with("\n") {
      expect read_orders(text) == [(2, 7, 25), (4, 80, 1)].filter(row => row.0 < last)
    } else {
      expect read_orders(text) fails BadLine { line, problem: :no_line_break, .. } and line == last
    }
  }
}

test "a cut-off line is refused wherever it lies in a page, and is too long if a whole one is" {
  blanks = usual_page_bytes - each(0, 1, max_line_bytes, max_line_bytes + 1, max_line_bytes + 2)
  size = each(1, max_line_bytes, max_line_bytes + 1)
  text = "part,quantity\n" + "\n".repeat(blanks) + "0".repeat(size) + each("", "\r")
  expect read_orders(text) fails BadLine { line, problem, .. }
    and line == blanks + 2
    and problem == if size > max_line_bytes { :too_long } else { :no_line_break }
}

test "a line may be as long as the limit and no longer" {
  longest = "0".repeat(max_line_bytes - 3) + "7,2"
  expect read_orders("part,quantity\n{longest}\r\n") == [(2, 7, 2)]

  extra = "0".repeat(each(1, 3 * usual_page_bytes))
  expect read_orders("part,quantity\n{extra}{longest}\n") fails BadLine {
    line: 2,
    problem: :too_long,
    ..,
  }
}

test "a file of many pages is read whole, and its lines are counted" {
  var text = "part,quantity\n" + "\n".repeat(3 * usual_page_bytes)
  var expected = List<(Int, Int, Int)>()
  for part in 0..usual_page_bytes / 4 {
    text.add("{part},{part * part}\n")
    expected.push((3 * usual_page_bytes + part + 2, part, part * part))
  }

  expect read_orders(text) == expected
  expect read_orders("{text}oops\n") fails BadLine { line, .. } and line == text.count("\n") + 1
}

test "any numbers read back as they were written" (orders: List<(Number, Number, Bool)>) {
  var text = "part,quantity\n", expected = List<(Int, Int, Int)>()
  for index, (part, quantity, has_return) in orders {
    text.add(if has_return { "{part},{quantity}\r\n" } else { "{part},{quantity}\n" })
    expected.push((index + 2, part, quantity))
  }

  expect read_orders(text) == expected
}
