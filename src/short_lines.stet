// A fast path for one line of CSV, where a whole stretch can't be taken at once. One vector
// comparison finds where all its numbers end, and each is converted eight digits at a time. Any
// other line is left to the plain parser.
import ./digits { Number }

const window_bytes = 64
const max_digits = 16

// Reads the line that starts at `at` into `numbers`, and returns the start of the next. It returns
// none for a line that's wrong, blank or near either end of the text, or that has a long number.
pub inline fn parse<columns>(text: [u8], at: Int, edit numbers: [Number; columns]) -> Int? {
  if at < max_digits or at > text.size - window_bytes { return none }

  // A number is loaded from its end, so the view starts before the line does.
  view = text[at - max_digits..at + window_bytes]
  var ends = non_digits(view[max_digits..]), start = 0
  for column in 0..columns {
    end = ends.trailing_zeros()
    ends &= ends -% 1
    if not (1 <= end - start <= max_digits and end < window_bytes - 1) { return none }
    if column < columns - 1 and view[max_digits + end] != ',' { return none }
    numbers[column] = last_digits(view[end..end + max_digits], end - start)
    start = end + 1
  }

  ending = view[max_digits + start - 1..]
  if ending[0] == '\n' { return at + start }
  if ending[0] == '\r' and ending[1] == '\n' { at + start + 1 } else { none }
}

// Returns a bit for each byte of the window that isn't a digit.
inline fn non_digits(window: [u8]) -> u64 {
  require window.size == window_bytes

  var found: u64 = 0
  for k in 0..window_bytes {
    found |= if window[k] -% '0' > 9 { u64(1) << k } else { 0 }
  }

  found
}

// Returns the number that's written in the last `count` bytes.
inline fn last_digits(bytes: [u8], count: Int) -> Number {
  require bytes.size == max_digits, 1 <= count <= max_digits

  if count <= 8 { return word_value(bytes.load_le64(8), count) }
  word_value(bytes.load_le64(0), count - 8) * 100_000_000 + word_value(bytes.load_le64(8), 8)
}

// Converts the digits in a word's `count` highest bytes, by joining neighbors into pairs, fours and
// then eights. What the multiplications carry out of the word isn't wanted.
inline fn word_value(word: u64, count: Int) -> Number {
  require 1 <= count <= 8

  digits = word & (u64(0x0f0f_0f0f_0f0f_0f0f) <<% (64 - 8 * count))
  pairs = ((digits *% (1 + (10 << 8))) >> 8) & 0x00ff_00ff_00ff_00ff
  fours = ((pairs *% (1 + (100 << 16))) >> 16) & 0x0000_ffff_0000_ffff
  Int((fours *% (1 + (10_000 << 32))) >> 32)
}
