// Writes the purchase list as CSV.
import ./digits { eight_digits }
import ./ledger { Batch, Contents }
import ./lots { Quantity }

// Five numbers of 19 digits with their separators, and a word that's stored past the last.
const max_line_bytes = 5 * 20 + 8
const usual_line_bytes = 32

const zeros: u64 = 0x3030_3030_3030_3030

const four_digits: List<u32> = List.filled_by(10_000, n => {
  u32((n / 1000) | ((n / 100 % 10) << 8) | ((n / 10 % 10) << 16) | ((n % 10) << 24))
})

pub simd fn lines(batch: Batch, contents: Contents) -> List<u8> {
  var text = List.filled(batch.rows * usual_line_bytes, u8(0)), size = 0
  for row in 0..batch.rows {
    if size + max_line_bytes > text.size { text.grow_by(text.size / 2 + max_line_bytes, 0) }
    edit line = text[size..size + max_line_bytes]
    requirement = batch.requirement(row)
    var at = put_field(edit line, 0, requirement.part)
    at = put_field(edit line, at, requirement.needed)
    at = put_field(edit line, at, requirement.stock)
    if contents is :purchases {
      at = put_field(edit line, at, requirement.ordered)
    } else {
      made = requirement.ordered * Int(requirement.is_assembly)
      at = put_field(edit line, at, requirement.ordered - made)
      at = put_field(edit line, at, made)
    }

    line[at - 1] = '\n'
    size += at
  }

  text.truncate(size)
  text
}

// Stores a number and a comma, and returns where they end.
inline fn put_field(edit line: [u8], start: Int, number: Quantity) -> Int {
  var at = start
  if number < eight_digits {
    at = put_leading(edit line, at, number)
  } else {
    high = number / eight_digits
    if high < eight_digits {
      at = put_leading(edit line, at, high)
    } else {
      at = put_leading(edit line, at, high / eight_digits)
      at = put_eight(edit line, at, high % eight_digits)
    }

    at = put_eight(edit line, at, number % eight_digits)
  }

  line[at] = ','
  at + 1
}

inline fn put_eight(edit line: [u8], at: Int, number: Int) -> Int {
  line.store_le64(at, digits_of(number) | zeros)
  at + 8
}

// Leaves out leading zeros, but never the last digit.
inline fn put_leading(edit line: [u8], at: Int, number: Int) -> Int {
  digits = digits_of(number)
  skipped = (digits | (1 << 56)).trailing_zeros() / 8
  line.store_le64(at, (digits | zeros) >> (8 * skipped))
  at + 8 - skipped
}

// Returns a number's eight digits in a word, with the first in its lowest byte.
inline fn digits_of(number: Int) -> u64 {
  require 0 <= number < eight_digits

  u64(four_digits[number / 10_000]) | (u64(four_digits[number % 10_000]) << 32)
}
