// A fast path for a stretch of lines whose numbers vary in width. Vector comparisons find where all
// the numbers end, and then a whole column is converted from those places.
import masks
import ./digits { Number, eight_digits, lanes }

pub const max_bytes = 1024
pub const max_digits = 16

// Every place is below this, even one that's stored past the last.
const place_limit = 2 * max_bytes
type Place = u16 where it < place_limit

// A view of the text starts before the stretch, so that a number can be loaded from its end.
pub const view_bytes = max_digits + place_limit

// Where each number ends, from the start of the stretch. There's room to store 64 past the last.
pub type Ends { places: [Place; max_bytes / 2 + 64] = [0; max_bytes / 2 + 64] }

pub fn Ends.new() -> Ends { Ends {} }

// Finds the ends of the numbers in the first `size` bytes of `text`, which are whole lines. Returns
// the number of lines and whether a number may have over eight digits, or none unless each has just
// `width` numbers, of at most 16 digits.
pub simd fn Ends.find<width>(edit self, text: [u8], size: Int) -> (Int, Bool)? {
  require 0 < size <= max_bytes

  var count = 0, lines = 0, wrong = u64(0), last_digit = u64(0), last_return = u64(0)
  for at in 0..size by 64 {
    block = text[at..at + 64]
    inside = u64.max_value() >> max(at + 64 - size, 0)
    numerals = masks.bitmask_x64(k => block[k] -% '0' <= 9)
    commas = masks.bitmask_x64(k => block[k] == ',')
    returns = masks.bitmask_x64(k => block[k] == '\r')
    breaks = masks.bitmask_x64(k => block[k] == '\n')
    (after_digit, after_return) = ((numerals <<% 1) | last_digit, (returns <<% 1) | last_return)
    (last_digit, last_return) = (numerals >> 63, returns >> 63)

    // A line break ends no number if a CR has. Any other byte that isn't a digit has to.
    var ends = ~(numerals | after_return) & inside
    wrong |= (ends & ~((commas | returns | breaks) & after_digit))
      | (after_return & ~breaks & inside)
    if wrong != 0 { return none }
    lines += (breaks & inside).count_ones()

    // They're stored a fixed number at a time, even past the last, which saves a branch on each.
    edit places = @places[count..count + 64]
    found = ends.count_ones()
    for step in 0..2 {
      for k in 0..16 {
        places[16 * step + k] = Place(at + ends.trailing_zeros())
        ends &= ends -% 1
      }

      if ends == 0 { break }
    }

    count += found
  }

  if count != lines * width { return none }
  places = @places[..count]
  var longest = places[0] + 1, commas_at_ends = 0
  for index in 1..count { longest = max(longest, places[index] -% places[index - 1]) }
  for line in 0..lines {
    commas_at_ends += Int(text[places[line * width + width - 1]] == ',')
  }

  if commas_at_ends > 0 or longest - 1 > max_digits { return none }
  (lines, longest - 1 > 8)
}

// Fills `numbers` with a column of the lines that were found. `view` starts 16 bytes before those.
// Its size is a multiple of `lanes`, and what it gets beyond the last line means nothing.
pub simd fn Ends.convert<width>(
  self,
  view: [u8],
  column: Int,
  is_long: Bool,
  edit numbers: [Number],
) {
  require 0 <= column < width, view.size >= view_bytes

  for group in 0..numbers.size / lanes {
    places = @places[group * lanes * width + column..][..(lanes - 1) * width + 1]
    var words = [u64(0); lanes]
    for k in 0..lanes { words[k] = view.load_le64(8 + Int(places[k * width])) }
    (kept, is_whole) = last_digits(words)
    var found = digits.values(kept)
    if is_long {
      for k in 0..lanes { words[k] = view.load_le64(Int(places[k * width])) }
      for k in 0..lanes { words[k] &= is_whole[k] }
      high = digits.values(last_digits(words).0)
      for k in 0..lanes { found[k] += high[k] * eight_digits }
    }

    edit stored = numbers.chunk(group, lanes)
    for k in 0..lanes { stored[k] = found[k] }
  }
}

// Returns the values of the digits after each word's last separator, and a mask of ones for a word
// that has none. Of the bytes that were allowed, only digits have the bit 0x10.
inline fn last_digits(words: [u64; lanes]) -> ([u64; lanes], [u64; lanes]) {
  var kept = [u64(0); lanes], is_whole = [u64(0); lanes]
  for k in 0..lanes {
    var before = ~words[k] & 0x1010_1010_1010_1010
    before |= before >> 8
    before |= before >> 16
    before |= before >> 32
    kept[k] = words[k] & 0x0f0f_0f0f_0f0f_0f0f & ~(before -% (before >> 4))
    is_whole[k] = if before == 0 { u64.max_value() } else { 0 }
  }

  (kept, is_whole)
}
