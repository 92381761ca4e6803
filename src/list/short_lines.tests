// The line is put between others, which mustn't leak into it.
fn parse_line(line: [u8]) -> ([Number; 3], Int)? {
  before = "9".repeat(max_digits) + "\n"
  var numbers: [Number; 3] = [0; 3]
  next = try parse(concat([before, line, "8,8,8\n".repeat(11)]), before.size, edit numbers)
  (numbers, next - before.size)
}

test "numbers of every length that's allowed take the fast path" {
  for first in 1..=max_digits {
    for second in 1..=max_digits {
      fields = [
        "9876543210123456"[..first],
        "0099999999999999"[..second],
        "9999999999999999"[..first],
      ]
      for ending in ["\n", "\r\n"] {
        line = fields.join(",") + ending
        (numbers, size) = parse_line(line) else panic("{line} was left to the plain parser")
        expect size == line.size
        for column in 0..3 { expect fields[column].to_int() == numbers[column] }
      }
    }
  }
}

// The plain way to read the first line of a text.
fn plain_parse(text: [u8]) -> ([Number; 3], Int)? {
  line = text.cut('\n').0
  [a, b, c] = (line.strip_suffix("\r") else line).split(',').list() else return none
  ([try a.parse_digits(10), try b.parse_digits(10), try c.parse_digits(10)], line.size + 1)
}

test "with any one byte changed, a line is read as the plain way reads it, or left alone" {
  for valid in ["12,345,6\n", "1234567890123456,0,123456789\r\n"] {
    for position in 0..valid.size {
      for byte in 0..256 {
        var line = copy valid.bytes
        line[position] = u8(byte)
        if parse_line(line) is some(parsed) {
          expect plain_parse(concat([line, "8,8,8\n"])) == parsed
        }
      }
    }
  }
}
