// What a line of numbers means, for the claims of the fast parsers.
import ../common/fields { Number }

// Where the digits that start at `at` end.
pub spec fn digits_end(text: [u8], at: Int) -> Int {
  decreases text.size - at
  claim result >= at

  if text.get(at) is some('0'..='9') { digits_end(text, at + 1) } else { at }
}

// Where a field of the line at `line` starts.
pub spec fn field_start(text: [u8], line: Int, column: Int) -> Int {
  if column <= 0 { line } else { digits_end(text, field_start(text, line, column - 1)) + 1 }
}

// Whether the text from `line` to `next` is just these numbers, with commas between them and a line
// break at the end.
pub spec fn is_line(text: [u8], line: Int, next: Int, numbers: [Int]) -> Bool {
  is_line_break(text, field_start(text, line, numbers.size) - 1, next)
    and every column, number in numbers {
      has_field(text, line, column, number, has_comma: column < numbers.size - 1)
    }
}

pub spec fn has_field(text: [u8], line: Int, column: Int, number: Int, has_comma: Bool) -> Bool {
  opaque

  start = field_start(text, line, column)
  end = digits_end(text, start)
  0 <= start < end <= text.size
    and value_of_digits(text[start..end], 10) == number
    and (not has_comma or text.get(end) == ',')
}

pub spec fn is_line_break(text: [u8], at: Int, next: Int) -> Bool {
  text.get(next - 1) == '\n' and (next == at + 1 or (next == at + 2 and text.get(at) == '\r'))
}

pub spec fn are_digits(text: [u8], start: Int, end: Int) -> Bool {
  every at in start..end { text.get(at) is some('0'..='9') }
}

pub proof fn digits_end_at(text: [u8], start: Int, end: Int) {
  require start <= end and are_digits(text, start, end) and text.get(end) is not some('0'..='9')
  decreases end - start
  claim digits_end(text, start) == end

  if start < end { digits_end_at(text, start + 1, end) }
}

// A digit of the number that starts at `start`, as if zeros came before it.
pub spec fn digit_at(text: [u8], start: Int, at: Int) -> Int {
  if at >= start and text.get(at) is some(byte) { byte - '0' } else { 0 }
}

// The value of its eight digits before `end`.
pub spec fn eight_before(text: [u8], start: Int, end: Int) -> Int {
  four_before(text, start, end - 4) * 10_000 + four_before(text, start, end)
}

spec fn four_before(text: [u8], start: Int, end: Int) -> Int {
  digit_at(text, start, end - 4) * 1000
    + digit_at(text, start, end - 3) * 100
    + digit_at(text, start, end - 2) * 10
    + digit_at(text, start, end - 1)
}

pub proof fn value_by_eights(text: [u8], start: Int, end: Int) {
  require 0 <= start <= end <= text.size and end - start <= 16 and are_digits(text, start, end)
  decreases end - start
  claim value_of_digits(text[start..end], 10)
    == eight_before(text, start, end - 8) * 100_000_000 + eight_before(text, start, end)

  if start < end { value_by_eights(text, start, end - 1) }
}

// The value of a word that has a digit in each byte, with the first in the lowest.
pub spec fn word_digits(word: u64) -> Int {
  Int(byte_of(word, 0)) * 10_000_000
    + Int(byte_of(word, 1)) * 1_000_000
    + Int(byte_of(word, 2)) * 100_000
    + Int(byte_of(word, 3)) * 10_000
    + Int(byte_of(word, 4)) * 1000
    + Int(byte_of(word, 5)) * 100
    + Int(byte_of(word, 6)) * 10
    + Int(byte_of(word, 7))
}

pub spec fn has_digits(word: u64) -> Bool {
  every k in 0..8 { byte_of(word, k) <= 9 }
}

// Whether the text from `line` to `next` is a line that has just the numbers in a row of the
// columns.
pub spec fn is_row(
  text: [u8],
  line: Int,
  next: Int,
  columns: [List<Number>],
  width: Int,
  row: Int,
) -> Bool {
  is_line_break(text, field_start(text, line, width) - 1, next) and every column in 0..width {
    columns.get(column)?.get(row) is some(number)
      and has_field(text, line, column, number, has_comma: column < width - 1)
  }
}

// Whether the first `count` rows have been kept.
pub spec fn has_same_rows(before: [List<Number>], after: [List<Number>], count: Int) -> Bool {
  before.size == after.size and every column, numbers in before {
    every row in 0..min(count, numbers.size) { after[column].get(row) == numbers.get(row) }
  }
}

// Where a line starts, if all before it have `width` numbers.
pub spec fn line_start(text: [u8], width: Int, line: Int) -> Int {
  if line <= 0 { return 0 }
  end = field_start(text, line_start(text, width, line - 1), width) - 1
  end + if text.get(end) == '\r' { 2 } else { 1 }
}

// Whether the first `size` bytes are lines that have just the numbers in the rows from `first` to
// `end`.
pub spec fn are_rows(
  text: [u8],
  size: Int,
  columns: [List<Number>],
  width: Int,
  first: Int,
  end: Int,
) -> Bool {
  first <= end and line_start(text, width, end - first) == size and every line in 0..end - first {
    is_row(
      text,
      line_start(text, width, line),
      line_start(text, width, line + 1),
      columns,
      width,
      first + line,
    )
  }
}

// Lines of the same length start at multiples of it.
pub proof fn lines_are_even(
  text: [u8],
  stride: Int,
  columns: [List<Number>],
  width: Int,
  first: Int,
  count: Int,
) {
  require count >= 0 and every line in 0..count {
    is_row(text, line * stride, (line + 1) * stride, columns, width, first + line)
  }

  decreases count
  claim line_start(text, width, count) == count * stride
  claim are_rows(text, count * stride, columns, width, first, first + count)

  if count > 0 {
    lines_are_even(text, stride, columns, width, first, count - 1)
    prove is_row(text, (count - 1) * stride, count * stride, columns, width, first + count - 1)
  }
}
