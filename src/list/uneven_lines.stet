// A fast path for a stretch of lines whose numbers vary in width. Vector comparisons find where all
// the numbers end, and then a whole column is converted from those places.
part proofs/uneven_lines

import masks
import ../common/fields { Number, eight_digits }
import ./bits { below, clearing_lowest_bit, counting_ones, has_listed, is_left }
import ./digits { lanes }
import ./syntax {
  are_digits, eight_before, field_start, has_digits, has_field, is_line_break, line_start,
  value_by_eights, word_digits,
}

pub const max_bytes = 1024
pub const max_digits = 16

// Every place is below this, even one that's stored past the last.
const place_limit = 2 * max_bytes
type Place = u16 where it < place_limit

// A view of the text starts before the stretch, so that a number can be loaded from its end.
pub const view_bytes = max_digits + place_limit

// Where each number ends, from the start of the stretch. There's room to store 64 past the last.
pub type Ends { places: [Place; max_bytes / 2 + 64] = [0; max_bytes / 2 + 64] }

pub fn Ends.new() -> Ends { Ends {} }

pub spec fn Ends.place(self, index: Int) -> Int { @places.get(index) else 0 }

// Where a number starts, which is after the separator that ends the one before it.
pub spec fn Ends.start(self, text: [u8], index: Int) -> Int {
  if index <= 0 { return 0 }
  @place(index - 1) + if text.get(@place(index - 1)) == '\r' { 2 } else { 1 }
}

// Whether these are the ends of `lines` lines of `width` numbers, of at most `digits` digits each.
pub spec fn Ends.are_of_lines(self, text: [u8], lines: Int, width: Int, digits: Int) -> Bool {
  width > 0 and every index in 0..lines * width {
    @has_number(text, index)
      and @place(index) - @start(text, index) <= digits
      and (text.get(@place(index)) == ',') == (index % width < width - 1)
  }
}

pub spec fn Ends.has_number(self, text: [u8], index: Int) -> Bool {
  (start, end) = (@start(text, index), @place(index))
  start < end
    and are_digits(text, start, end)
    and (text.get(end) == ',' or is_line_break(text, end, @start(text, index + 1)))
}

// Finds the ends of the numbers in the first `size` bytes of `text`, which are whole lines. Returns
// the number of lines and whether a number may have over eight digits, or none unless each has just
// `width` numbers, of at most 16 digits.
pub simd fn Ends.find<width>(edit self, text: [u8], size: Int) -> (Int, Bool)? {
  require 0 < size <= max_bytes, 0 < width <= 3, text[size - 1] == '\n'
  claim if result is some((lines, is_long)) {
    lines >= 0
      and @start(text, lines * width) == size
      and @are_of_lines(text, lines, width, if is_long { max_digits } else { 8 })
  }

  (count, lines) = try @find_places(text, size)
  if count != lines * width { return none }
  proof numbers_are_between(self, text, size, count, count)

  places = @places[..count]
  var longest = places[0] + 1, commas_at_ends = 0
  for index in 1..count {
    invariant every done in 0..min(index, count) { @place(done) - @start(text, done) < longest }

    longest = max(longest, places[index] -% places[index - 1])
  }

  for line in 0..lines {
    invariant commas_at_ends >= 0
      and (commas_at_ends > 0
        or every done in 0..line { text.get(@place(done * width + width - 1)) != ',' })

    commas_at_ends += Int(text[places[line * width + width - 1]] == ',')
  }

  if commas_at_ends > 0 or longest - 1 > max_digits { return none }
  prove every index in 0..count {
    (text.get(@place(index)) == ',') == (index % width < width - 1)
  } by {
    breaks_are_at_ends(self, text, width, lines, 0, index)
    breaks_are_at_ends(self, text, width, lines, index + 1, count)
  }

  (lines, longest - 1 > 8)
}

// Returns the number of ends and of line breaks, or none if a byte is out of place.
inline fn Ends.find_places(edit self, text: [u8], size: Int) -> (Int, Int)? {
  proved require 0 < size <= max_bytes
  claim if result is some((count, lines)) {
    @are_found(text, size, count) and lines == breaks_before(text, size)
  }

  var count = 0, lines = 0, last_digit = u64(0), last_return = u64(0)
  for step in 0..size.ceil_div(64) {
    invariant @are_found(text, min(64 * step, size), count)
      and lines == breaks_before(text, min(64 * step, size))
    invariant last_digit == Int(is_digit_at(text, 64 * step - 1))
      and last_return == Int(text.get(64 * step - 1) == '\r')

    at = 64 * step
    block = text[at..at + 64]
    inside = u64.max_value() >> max(at + 64 - size, 0)
    numerals = masks.bitmask_x64(k => block[k] -% '0' <= 9)
    commas = masks.bitmask_x64(k => block[k] == ',')
    returns = masks.bitmask_x64(k => block[k] == '\r')
    breaks = masks.bitmask_x64(k => block[k] == '\n')
    (after_digit, after_return) = (shift_in(numerals, last_digit), shift_in(returns, last_return))
    (last_digit, last_return) = (numerals >> 63, returns >> 63)
    prove every k in 0..64 { has_bit(inside, k) == (at + k < size) }
    prove every k in 0..64 {
      has_bit(numerals, k) == is_digit_at(text, at + k)
        and has_bit(after_digit, k) == is_digit_at(text, at + k - 1)
    }

    separators = commas | returns | breaks
    ends = try ends_among(numerals, separators, breaks, after_digit, after_return, inside)
    prove every k in 0..64 {
      has_bit(separators, k) == (text.get(at + k) is some(',' | '\r' | '\n'))
    }

    prove every k in 0..64 { has_bit(ends, k) == (at + k < size and is_end(text, at + k)) }

    proof counting_breaks(text, size, at, breaks & inside, 64)
    lines += (breaks & inside).count_ones()

    spec before = self
    found = list_ends(ends, at, edit @places[count..count + 64])
    proof more_are_found(before, self, text, at, min(at + 64, size), count, ends, found)
    count += found
  }

  (count, lines)
}

inline fn shift_in(mask: u64, carried: u64) -> u64 {
  claim if carried <= 1 {
    every k in 0..64 {
      has_bit(result, k) == if k == 0 { carried == 1 } else { has_bit(mask, k - 1) }
    }
  } by bits

  (mask <<% 1) | carried
}

// A line break ends no number if a CR has. Any other byte that isn't a digit has to.
inline fn ends_among(
  numerals: u64,
  separators: u64,
  breaks: u64,
  after_digit: u64,
  after_return: u64,
  inside: u64,
) -> u64? {
  claim if result is some(ends) {
    every k in 0..64 {
      has_bit(ends, k)
          == (has_bit(inside, k) and not has_bit(numerals, k) and not has_bit(after_return, k))
        and (not has_bit(ends, k) or (has_bit(separators, k) and has_bit(after_digit, k)))
        and (not (has_bit(inside, k) and has_bit(after_return, k)) or has_bit(breaks, k))
    }
  }

  ends = ~(numerals | after_return) & inside
  wrong = (ends & ~(separators & after_digit)) | (after_return & ~breaks & inside)
  if wrong == 0 { ends } else { none }
}

// They're stored a fixed number at a time, even past the last, which saves a branch on each. No two
// are neighbors, so there are at most 32.
inline fn list_ends(ends: u64, at: Int, edit places: [Place]) -> Int {
  require places.size == 64
  proved require every k in 0..63 { not (has_bit(ends, k) and has_bit(ends, k + 1)) }
  claim 0 <= result <= 32 and has_listed(ends, at, places, result, 64)

  prove every k in 0..=32 { below(ends, 2 * k).count_ones() <= k } by {
    if k > 0 {
      counting_ones(ends, 2 * k - 2)
      counting_ones(ends, 2 * k - 1)
    }
  }

  var left = ends
  for step in 0..2 {
    invariant is_left(ends, left, at, places, 16 * step)

    for k in 0..16 {
      invariant is_left(ends, left, at, places, 16 * step + k)

      proof clearing_lowest_bit(left)
      places[16 * step + k] = Place(at + left.trailing_zeros())
      left &= left -% 1
    }

    if left == 0 { break }
  }

  proof clearing_lowest_bit(left)
  ends.count_ones()
}

// Fills `numbers` with a column of the lines that were found. `view` starts 16 bytes before those.
// Its size is a multiple of `lanes`, and what it gets beyond the last line means nothing.
pub simd fn Ends.convert<width>(
  self,
  view: [u8],
  column: Int,
  is_long: Bool,
  edit numbers: [Number],
) {
  require 0 <= column < width, view.size >= view_bytes
  claim every line in 0..numbers.size / lanes * lanes {
    has_value(view, max_digits + @place(line * width + column), is_long, numbers[line])
  }

  for group in 0..numbers.size / lanes {
    places = @places[group * lanes * width + column..][..(lanes - 1) * width + 1]

    found = numbers_before<width>(view, places, is_long)
    edit stored = numbers.chunk(group, lanes)
    for k in 0..lanes { stored[k] = found[k] }
  }
}

// Whether `number` is the value of the digits before `end`, if those are few enough and come after
// a separator.
pub spec fn has_value(view: [u8], end: Int, is_long: Bool, number: Int) -> Bool {
  opaque

  every start in max(end - if is_long { max_digits } else { 8 }, 0)..end {
    not is_after_separator(view, start, end) or number == value_of_digits(view[start..end], 10)
  }
}

spec fn is_after_separator(view: [u8], start: Int, end: Int) -> Bool {
  0 < start < end <= view.size and view[start - 1] is ',' | '\n' and are_digits(view, start, end)
}

// Converts the number that ends at every `width`th place.
inline fn numbers_before<width>(view: [u8], places: [Place], is_long: Bool) -> [Int; lanes] {
  proved require width > 0 and places.size > (lanes - 1) * width
  claim every k in 0..lanes {
    has_value(view, max_digits + places[k * width], is_long, result[k])
  }

  var words = [u64(0); lanes]
  for k in 0..lanes { words[k] = view.load_le64(8 + Int(places[k * width])) }
  prove every k in 0..lanes { words[k] == view.load_le64(8 + Int(places[k * width])) }

  var found = last_values(words)
  if not is_long {
    prove every k in 0..lanes {
      has_value(view, max_digits + places[k * width], false, found[k])
    } by {
      short_value(view, max_digits + places[k * width], found[k])
    }

    return found
  }

  var higher = [u64(0); lanes]
  for k in 0..lanes { higher[k] = view.load_le64(Int(places[k * width])) }
  for k in 0..lanes { higher[k] &= whole_mask(words[k]) }

  high = last_values(higher)

  spec low = found
  for k in 0..lanes { found[k] += high[k] * eight_digits }
  prove every k in 0..lanes {
    has_value(view, max_digits + places[k * width], true, found[k])
  } by {
    long_value(view, max_digits + places[k * width], high[k], low[k])
  }

  found
}

inline fn last_values(words: [u64; lanes]) -> [Int; lanes] {
  claim every k in 0..lanes { is_value_of(last_digits(words[k]), result[k]) }

  var kept = [u64(0); lanes]
  for k in 0..lanes { kept[k] = last_digits(words[k]) }
  digits.values(kept)
}

// Returns the values of the digits after a word's last separator.
inline fn last_digits(word: u64) -> u64 {
  before = through_separator(word)
  word & 0x0f0f_0f0f_0f0f_0f0f & ~(before -% (before >> 4))
}

// Returns a mask of ones for a word that has no separator.
inline fn whole_mask(word: u64) -> u64 {
  if through_separator(word) == 0 { u64.max_value() } else { 0 }
}

// Marks the bytes up to the last separator. Of the bytes that were allowed, only digits have the
// bit 0x10.
inline fn through_separator(word: u64) -> u64 {
  var before = ~word & 0x1010_1010_1010_1010
  before |= before >> 8
  before |= before >> 16
  before | (before >> 32)
}
