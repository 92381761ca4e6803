// Reads and writes the fields of a line of CSV.
import ./days { Day, date_bytes }

pub type Number = Int where it >= 0

pub const eight_digits = 100_000_000

// A printed line has up to five numbers of 19 digits with their separators, and a word is stored
// past the last. A line of the plan needs room for two dates as well.
pub const printed_line_room = 5 * 20 + 8

// A date and its separator.
pub const date_field_bytes = date_bytes + 1

const zeros: u64 = 0x3030_3030_3030_3030

const four_digits: List<u32> = List.filled_by(10_000, n => {
  u32((n / 1000) | ((n / 100 % 10) << 8) | ((n / 10 % 10) << 16) | ((n % 10) << 24))
})

pub fn parse_numbers<width>(line: [u8]) -> [Number; width]? {
  var numbers: [Number; width] = [0; width], count = 0
  for field in line.split(',') {
    if count == width { return none }
    numbers[count] = try field.parse_digits(10)
    count += 1
  }

  if count == width { numbers } else { none }
}

// Stores a date and a comma, and returns where they end.
pub inline fn put_date(edit line: [u8], at: Int, day: Day) -> Int {
  date = days.date_of(day)
  line.store_le32(at, four_digits[date.year] | u32.wrap(zeros))
  line.store_le16(at + 5, u16(four_digits[date.month] >> 16) | u16.wrap(zeros))
  line.store_le16(at + 8, u16(four_digits[date.day] >> 16) | u16.wrap(zeros))
  (line[at + 4], line[at + 7], line[at + 10]) = ('-', '-', ',')
  at + date_field_bytes
}

// Stores a number and a comma, and returns where they end.
pub inline fn put_field(edit line: [u8], start: Int, number: Number) -> Int {
  var at = start
  if number < eight_digits {
    at = put_leading(edit line, at, number)
  } else {
    high = number / eight_digits
    if high < eight_digits {
      at = put_leading(edit line, at, high)
    } else {
      at = put_leading(edit line, at, high / eight_digits)
      at = put_eight(edit line, at, high % eight_digits)
    }

    at = put_eight(edit line, at, number % eight_digits)
  }

  line[at] = ','
  at + 1
}

inline fn put_eight(edit line: [u8], at: Int, number: Int) -> Int {
  line.store_le64(at, digits_of(number) | zeros)
  at + 8
}

// Leaves out leading zeros, but never the last digit.
inline fn put_leading(edit line: [u8], at: Int, number: Int) -> Int {
  digits = digits_of(number)
  skipped = (digits | (1 << 56)).trailing_zeros() / 8
  line.store_le64(at, (digits | zeros) >> (8 * skipped))
  at + 8 - skipped
}

// Returns a number's eight digits in a word, with the first in its lowest byte.
inline fn digits_of(number: Int) -> u64 {
  require 0 <= number < eight_digits

  u64(four_digits[number / 10_000]) | (u64(four_digits[number % 10_000]) << 32)
}
