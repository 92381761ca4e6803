// A fast path for one line of CSV, where a whole stretch can't be taken at once. One vector
// comparison finds where all its numbers end, and each is converted eight digits at a time. Any
// other line is left to the plain parser.
import ../common/fields { Number }
import ./bits { clearing_lowest_bit }
import ./syntax {
  are_digits, digit_at, digits_end_at, eight_before, field_start, has_digits, is_line,
  value_by_eights, word_digits,
}

const window_bytes = 64
const max_digits = 16

// Reads the line that starts at `at` into `numbers`, and returns the start of the next. It returns
// none for a line that's wrong, blank or near either end of the text, or that has a long number.
pub inline fn parse<columns>(text: [u8], at: Int, edit numbers: [Number; columns]) -> Int? {
  proved require columns > 0
  claim if result is some(next) { is_line(text, at, next, numbers) }

  if at < max_digits or at > text.size - window_bytes { return none }

  // A number is loaded from its end, so the view starts before the line does.
  view = text[at - max_digits..at + window_bytes]
  var ends = non_digits(view[max_digits..]), start = 0
  for column in 0..columns {
    invariant 0 <= start < window_bytes and field_start(text, at, column) == at + start
    invariant every k in 0..64 {
      has_bit(ends, k) == (k >= start and not text[at + k].is_digit())
    }

    proof clearing_lowest_bit(ends)
    end = ends.trailing_zeros()
    ends &= ends -% 1
    if not (1 <= end - start <= max_digits and end < window_bytes - 1) { return none }
    if column < columns - 1 and view[max_digits + end] != ',' { return none }
    proof digits_end_at(text, at + start, at + end)
    numbers[column] = last_digits(view[end..end + max_digits], end - start)
    start = end + 1
  }

  ending = view[max_digits + start - 1..]
  if ending[0] == '\n' { return at + start }
  if ending[0] == '\r' and ending[1] == '\n' { at + start + 1 } else { none }
}

// Returns a bit for each byte of the window that isn't a digit.
inline fn non_digits(window: [u8]) -> u64 {
  require window.size == window_bytes
  claim every k in 0..64 { has_bit(result, k) == not window[k].is_digit() }

  var found: u64 = 0
  for k in 0..window_bytes {
    found |= if window[k] -% '0' > 9 { u64(1) << k } else { 0 }
  }

  found
}

// Returns the number that's written in the last `count` bytes.
inline fn last_digits(bytes: [u8], count: Int) -> Number {
  require bytes.size == max_digits, 1 <= count <= max_digits
  proved require are_digits(bytes, max_digits - count, max_digits)
  claim result == value_of_digits(bytes[max_digits - count..], 10)

  proof value_by_eights(bytes, max_digits - count, max_digits)
  if count <= 8 { return word_value(bytes, 8, count) }
  word_value(bytes, 0, count - 8) * 100_000_000 + word_value(bytes, 8, 8)
}

// Converts the last `count` bytes of the word at `at`.
inline fn word_value(bytes: [u8], at: Int, count: Int) -> Number {
  require 1 <= count <= 8
  proved require are_digits(bytes, at + 8 - count, at + 8)
  claim result == eight_before(bytes, at + 8 - count, at + 8)

  word = bytes.load_le64(at)
  proof loaded_word_has_bytes(bytes, at)
  kept = word & (u64(0x0f0f_0f0f_0f0f_0f0f) <<% (64 - 8 * count))
  prove every k in 0..8 {
    byte_of(kept, k) == if k >= 8 - count { byte_of(word, k) % 16 } else { 0 }
  } by bits

  prove every k in 0..8 { byte_of(kept, k) == digit_at(bytes, at + 8 - count, at + k) }
  join_digits(kept)
}

// Joins neighbors into pairs, fours and then eights. What the multiplications carry out of the word
// isn't wanted.
inline fn join_digits(word: u64) -> Number {
  claim if has_digits(word) { result == word_digits(word) }

  pairs = ((word *% (1 + (10 << 8))) >> 8) & 0x00ff_00ff_00ff_00ff
  fours = ((pairs *% (1 + (100 << 16))) >> 16) & 0x0000_ffff_0000_ffff
  Int((fours *% (1 + (10_000 << 32))) >> 32)
}
