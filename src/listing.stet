// Writes the purchase list and the plan as CSV.
import ./days { Day }
import ./demand { Part }
import ./digits { eight_digits }
import ./ledger { Batch, Contents }
import ./lots { Quantity }
import ./netting { Step }
import ./spool { SpoolWriter }

// Five numbers of 19 digits with their separators, and a word that's stored past the last.
const max_line_bytes = 5 * 20 + 8
const usual_line_bytes = 32

// A date and its separator.
const date_bytes = 11

const zeros: u64 = 0x3030_3030_3030_3030

const four_digits: List<u32> = List.filled_by(10_000, n => {
  u32((n / 1000) | ((n / 100 % 10) << 8) | ((n / 10 % 10) << 16) | ((n % 10) << 24))
})

pub simd fn lines(batch: Batch, contents: Contents) -> List<u8> {
  var text = List.filled(batch.rows * usual_line_bytes, u8(0)), size = 0
  for row in 0..batch.rows {
    if size + max_line_bytes > text.size { text.grow_by(text.size / 2 + max_line_bytes, 0) }
    edit line = text[size..size + max_line_bytes]
    requirement = batch.requirement(row)
    var at = put_field(edit line, 0, requirement.part)
    at = put_field(edit line, at, requirement.needed)
    at = put_field(edit line, at, requirement.stock)
    if contents is :purchases {
      at = put_field(edit line, at, requirement.ordered)
    } else {
      made = requirement.ordered * Int(requirement.is_assembly)
      at = put_field(edit line, at, requirement.ordered - made)
      at = put_field(edit line, at, made)
    }

    line[at - 1] = '\n'
    size += at
  }

  text.truncate(size)
  text
}

// Adds a line for each of a part's steps that the plan is to have.
pub fn add_steps(
  edit text: SpoolWriter,
  part: Part,
  steps: [Step],
  is_assembly: Bool,
  contents: Contents,
) {
  var line = [u8(0); max_line_bytes + 2 * date_bytes]
  start = put_field(edit line, 0, part)
  for step in steps {
    bought = if is_assembly { 0 } else { step.ordered }
    if contents is :purchases and bought == 0 { continue }
    var at = put_date(edit line, start, step.due)
    at = put_field(edit line, at, step.needed)
    at = put_field(edit line, at, step.stock)
    at = put_field(edit line, at, bought)
    if contents is :every_need { at = put_field(edit line, at, step.ordered - bought) }
    at = if step.order_by is some(day) { put_date(edit line, at, day) } else { at + 1 }
    line[at - 1] = '\n'
    text.add(line[..at])
  }
}

// Stores a date and a comma, and returns where they end.
inline fn put_date(edit line: [u8], at: Int, day: Day) -> Int {
  date = days.date_of(day)
  line.store_le32(at, four_digits[date.year] | u32.wrap(zeros))
  line.store_le16(at + 5, u16(four_digits[date.month] >> 16) | u16.wrap(zeros))
  line.store_le16(at + 8, u16(four_digits[date.day] >> 16) | u16.wrap(zeros))
  (line[at + 4], line[at + 7], line[at + 10]) = ('-', '-', ',')
  at + date_bytes
}

// Stores a number and a comma, and returns where they end.
inline fn put_field(edit line: [u8], start: Int, number: Quantity) -> Int {
  var at = start
  if number < eight_digits {
    at = put_leading(edit line, at, number)
  } else {
    high = number / eight_digits
    if high < eight_digits {
      at = put_leading(edit line, at, high)
    } else {
      at = put_leading(edit line, at, high / eight_digits)
      at = put_eight(edit line, at, high % eight_digits)
    }

    at = put_eight(edit line, at, number % eight_digits)
  }

  line[at] = ','
  at + 1
}

inline fn put_eight(edit line: [u8], at: Int, number: Int) -> Int {
  line.store_le64(at, digits_of(number) | zeros)
  at + 8
}

// Leaves out leading zeros, but never the last digit.
inline fn put_leading(edit line: [u8], at: Int, number: Int) -> Int {
  digits = digits_of(number)
  skipped = (digits | (1 << 56)).trailing_zeros() / 8
  line.store_le64(at, (digits | zeros) >> (8 * skipped))
  at + 8 - skipped
}

// Returns a number's eight digits in a word, with the first in its lowest byte.
inline fn digits_of(number: Int) -> u64 {
  require 0 <= number < eight_digits

  u64(four_digits[number / 10_000]) | (u64(four_digits[number % 10_000]) << 32)
}
