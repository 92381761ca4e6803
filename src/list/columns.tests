import ../common/source { Lines }

// The margins are full of what looks like more lines, which mustn't leak in.
fn parsed(text: [u8]) -> (List<List<Int>>, Bool) {
  filler = "12,345,6\n".repeat(margin)
  var found = Table.new()
  bytes = concat([filler.last_bytes(margin), text, filler.first_bytes(margin)])
  found.parse<3>(Lines { bytes, end: margin + text.size })
  rows = List.filled_by(found.size, row => found.columns.map(column => Int(column[row])))
  (rows, found.stopped_by is none)
}

// Returns the rows before the first bad line, and whether there is no such line.
fn plain_parse(text: [u8]) -> (List<List<Int>>, Bool) {
  var rows = List<List<Int>>()
  for line in text.lines() {
    if line.is_empty() { continue }
    numbers = line.split(',').filter_map(field => field.parse_digits(10))
    if numbers.size != 3 or line.split(',').count() != 3 { return (rows, false) }
    rows.push(numbers)
  }

  (rows, true)
}

fn some_digits(seed: Int, width: Int) -> Text {
  (seed * 7_919_000_123_456_789 % 1_000_000_000_000_000_000).zero_pad(18)[..width]
}

test "lines of the same layout are read, whatever their widths" {
  for first in 1..=18 {
    for second in [1, 2, 7, 8, 9, 16] {
      ending = if first % 2 == second % 2 { "\n" } else { "\r\n" }
      lines = List.filled_by(35, row => {
        [
          some_digits(row + 200, first),
          some_digits(row + 400, second),
          some_digits(row + 600, first),
        ].join(",")
      })

      text = lines.join(ending) + ending
      expect parsed(text) == plain_parse(text) and parsed(text).0.size == 35
    }
  }
}

test "a change to any byte of even or uneven lines is noticed" {
  valid = each("12,345,6\n".repeat(33), "1,234567890,12\r\n12,3,456\n".repeat(6))
  for position in 0..valid.size - 1 {
    for byte in concat(["\n\r,/09:", [0, 0xb0]]) {
      var text = copy valid.bytes
      text[position] = byte
      expect parsed(text) == plain_parse(text)
    }
  }
}

test "a long stretch may change its layout anywhere" (before: u8, after: u8) {
  text = "12,345,6\n".repeat(2 * Int(before)) + "123,45,6\n".repeat(2 * Int(after))
  expect parsed(text) == plain_parse(text)
}

type Width = Int where 1 <= it <= 17

test "lines of any widths are read" (rows: List<(Width, Width, Width, Bool)>, is_short: Bool) {
  var text = ""
  for index, (first, second, third, has_return) in rows {
    widths = [first, second, third].map(width => if is_short { 1 + width % 8 } else { width })
    text.add(widths.map(width => some_digits(index % 500 + width, width)).join(","))
    text.add(if has_return { "\r\n" } else { "\n" })
  }

  expect parsed(text.repeat(9)) == plain_parse(text.repeat(9))
}

test "a number can't make up for one that another line lacks" {
  expect parsed("1,2,3\n4,5\n6,7,8,9\n") == ([[1, 2, 3]], false)
}
