// A fast path for a stretch of lines whose numbers all have the same widths as the first line's, of
// at most eight digits. No line has to be searched then. One vector holds two lines, which are
// checked against their layout, and shuffled so that each number has a word of its own.
import masks
import ../common/fields { Number }
import ./digits { lanes }
import ./syntax {
  are_digits, digit_at, digits_end_at, field_start, has_digits, has_field, has_same_rows,
  is_line_break, is_row, value_by_eights, word_digits,
}

const vector_bytes = 64

// For each byte of two lines, the lowest value that it may have and how much higher it may be. For
// each byte of the words, where it's picked from.
pub type Layout {
  pub readonly stride: Int,  // the length of a line
  lowest: [u8; vector_bytes],
  range: [u8; vector_bytes],
  picks: [u8; vector_bytes],
  starts: ProofOnly<List<Int>>,  // of each field, and then one past the last one's end
} where 0 < stride <= vector_bytes / 2

// Whether it only lets through two lines of `width` numbers, and picks each one's digits.
pub spec fn Layout.is_for(self, width: Int) -> Bool {
  1 <= width <= 3
    and @starts.size == width + 1
    and @starts[0] == 0
    and 0 < @starts[width] <= @stride
    and every line in 0..2 {
      (every column in 0..width {
        has_column(
          @lowest,
          @range,
          @picks,
          line,
          line * @stride,
          column,
          @starts[column],
          @starts[column + 1] - 1,
        )
      })
        and (every column in 1..width { @lowest.get(line * @stride + @starts[column] - 1) == ',' })
        and is_line_break(@lowest, line * @stride + @starts[width] - 1, (line + 1) * @stride)
        and @range.get((line + 1) * @stride - 1) == 0
    }
}

spec fn has_column(
  lowest: [u8],
  range: [u8],
  picks: [u8],
  line: Int,
  offset: Int,
  column: Int,
  start: Int,
  end: Int,
) -> Bool {
  0 <= start < end <= start + 8
    and range.get(offset + end) == 0
    and (every at in offset + start..offset + end { lowest.get(at) == '0' and range.get(at) == 9 })
    and every k in 0..8 {
      picks.get(16 * column + 8 * line + k) is some(pick)
        and pick == offset + if end - 8 + k < start { end } else { end - 8 + k }
    }
}

// Returns the layout of a line, unless it's wrong or too wide.
pub inline fn Layout.of<width>(text: [u8], stride: Int) -> Layout? {
  require 1 <= width <= 3
  claim if result is some(layout) { layout.is_for(width) and layout.stride == stride }

  if stride > vector_bytes / 2 { return none }
  var lowest = [u8(0); vector_bytes], range = [u8(255); vector_bytes], picks = [u8(0); vector_bytes]
  var start = 0, column = 0
  spec var starts: [Int] = [0]
  for at in 0..stride {
    invariant 0 <= column <= width
      and starts.size == column + 1
      and starts[0] == 0
      and starts[column] == start
    invariant every begun in starts { 0 <= begun <= start <= at }
    invariant column == width or are_digits(text, start, at)
    invariant every done in 1..=column {
      text.get(starts[done] - 1) is some(byte)
        and not byte.is_digit()
        and (byte == ',' or done == width)
    }

    invariant every line in 0..2 {
      every seen in 0..at {
        text.get(seen) is some(byte)
          and lowest[line * stride + seen] == (if byte.is_digit() { '0' } else { byte })
          and range[line * stride + seen] == if byte.is_digit() { 9 } else { 0 }
      }
    }

    invariant every line in 0..2 {
      every done in 0..column {
        has_column(
          lowest,
          range,
          picks,
          line,
          line * stride,
          done,
          starts[done],
          starts[done + 1] - 1,
        )
      }
    }

    is_digit = text[at].is_digit()
    for line in 0..2 {
      lowest[line * stride + at] = if is_digit { '0' } else { text[at] }
      range[line * stride + at] = if is_digit { 9 } else { 0 }
    }

    if is_digit or column == width { continue }
    if not (1 <= at - start <= 8) or (column < width - 1 and text[at] != ',') { return none }

    // A separator is 0 once its lowest value is subtracted, so it serves for leading zeros.
    for line in 0..2 {
      for k in 0..8 {
        picks[16 * column + 8 * line + k] =
          u8(line * stride + if at - 8 + k < start { at } else { at - 8 + k })
      }
    }

    (start, column) = (at + 1, column + 1)
    spec starts = starts + [start]
  }

  if column < width or text[stride - 1] != '\n' { return none }
  if start < stride and (start < stride - 1 or text[start - 1] != '\r') { return none }
  Layout { stride, lowest, range, picks, starts: proof_only(starts) }
}

// A byte of the two lines at `at`, less the lowest value that it may have.
spec fn Layout.value(self, text: [u8], at: Int, k: Int) -> u8 {
  (text.get(at + k) else 0) -% (@lowest.get(k) else 0)
}

spec fn Layout.lets_through(self, text: [u8], at: Int) -> Bool {
  0 <= at <= text.size - vector_bytes
    and every k in 0..vector_bytes { @value(text, at, k) <= @range[k] }
}

spec fn Layout.has_picked(self, text: [u8], at: Int, index: Int, word: u64) -> Bool {
  every k in 0..8 {
    @picks.get(8 * index + k) is some(pick)
      and byte_of(word, k) == @value(text, at, pick % vector_bytes)
  }
}

// A line that's let through has its fields where the layout's are.
proof fn fields_are_in_place(
  layout: Layout,
  width: Int,
  text: [u8],
  at: Int,
  line: Int,
  column: Int,
) {
  require layout.is_for(width)
    and layout.lets_through(text, at)
    and 0 <= line < 2
    and 0 <= column <= width
  decreases column

  spec first = at + line * layout.stride
  claim field_start(text, first, column) == first + layout.starts[column]
  claim if column > 0 {
    are_digits(text, first + layout.starts[column - 1], first + layout.starts[column] - 1)
  }

  claim if 0 < column < width { text.get(first + layout.starts[column] - 1) == ',' }
  claim is_line_break(text, first + layout.starts[width] - 1, first + layout.stride)

  if column > 0 {
    fields_are_in_place(layout, width, text, at, line, column - 1)
    digits_end_at(text, first + layout.starts[column - 1], first + layout.starts[column] - 1)
  }
}

proof fn word_is_field(
  layout: Layout,
  width: Int,
  text: [u8],
  at: Int,
  line: Int,
  column: Int,
  word: u64,
) {
  require layout.is_for(width)
    and layout.lets_through(text, at)
    and 0 <= line < 2
    and 0 <= column < width
  require layout.has_picked(text, at, 2 * column + line, word)

  spec first = at + line * layout.stride
  claim has_digits(word) and has_field(text, first, column, word_digits(word), column < width - 1)

  spec start = first + layout.starts[column]
  spec end = first + layout.starts[column + 1] - 1
  fields_are_in_place(layout, width, text, at, line, column)
  fields_are_in_place(layout, width, text, at, line, column + 1)
  prove every k in 0..8 { byte_of(word, k) == digit_at(text, start, end - 8 + k) }
  value_by_eights(text, start, end)
}

// Converts up to `groups` times `lanes` lines into the columns from `first_row`, and returns how
// many it did. It stops at a group with a line that's laid out differently.
pub inline fn Layout.convert<width>(
  self,
  text: [u8],
  groups: Int,
  edit columns: [List<Number>; 3],
  first_row: Int,
) -> Int {
  proved require @is_for(width) and groups >= 0
  claim result >= 0 and @has_rows(text, result, columns, width, first_row)
  claim has_same_rows(old columns, columns, first_row)

  stride = @stride
  for group in 0..groups {
    spec at = group * lanes * stride
    view = text[group * lanes * stride..][..(lanes - 2) * stride + vector_bytes]
    var excess = [u8(0); vector_bytes], pairs = [[u64(0); lanes]; lanes / 2]
    for pair in 0..lanes / 2 {
      invariant every done in 0..pair {
        (every k in 0..vector_bytes {
          excess[k] != 0 or @value(text, at + 2 * done * stride, k) <= @range[k]
        })
          and every index in 0..lanes {
            @has_picked(text, at + 2 * done * stride, index, pairs[done][index])
          }
      }

      pairs[pair] = @pick(
        view[2 * pair * stride..][..vector_bytes],
        edit excess,
        proof_only(text),
        proof_only(at + 2 * pair * stride),
      )
    }

    if masks.bitmask_x64(k => excess[k] != 0) != 0 { return group * lanes }
    prove every pair in 0..lanes / 2 { @lets_through(text, at + 2 * pair * stride) }
    spec before = columns
    for column in 0..width {
      invariant has_same_rows(before, columns, first_row + group * lanes)
      invariant every done in 0..column {
        every k in 0..lanes {
          columns[done].get(first_row + group * lanes + k) is some(number)
            and has_field(text, at + k * stride, done, number, done < width - 1)
        }
      }

      var words = [u64(0); lanes]
      for k in 0..lanes { words[k] = pairs[k / 2][2 * column + k % 2] }
      prove every k in 0..lanes {
        has_digits(words[k])
          and has_field(text, at + k * stride, column, word_digits(words[k]), column < width - 1)
      } by {
        word_is_field(self, width, text, at + 2 * (k / 2) * stride, k % 2, column, words[k])
      }

      found = digits.values(words)

      edit stored = columns[column][first_row + group * lanes..][..lanes]
      for k in 0..lanes { stored[k] = found[k] }
    }

    prove every k in 0..lanes {
      is_row(
        text,
        at + k * stride,
        at + (k + 1) * stride,
        columns,
        width,
        first_row + group * lanes + k,
      )
    } by {
      fields_are_in_place(self, width, text, at + 2 * (k / 2) * stride, k % 2, width)
    }
  }

  groups * lanes
}

// Returns a word for each number of the two lines in `pair`, and marks their wrong bytes in
// `excess`. The last two parameters say where the pair is, for the claims.
inline fn Layout.pick(
  self,
  pair: [u8],
  edit excess: [u8; vector_bytes],
  text: ProofOnly<List<u8>>,
  at: ProofOnly<Int>,
) -> [u64; lanes] {
  proved require pair.size == vector_bytes and every k, byte in pair { text.get(at + k) == byte }
  claim every k in 0..vector_bytes {
    excess[k] != 0 or ((old excess)[k] == 0 and @value(text, at, k) <= @range[k])
  }

  claim every index, word in result { @has_picked(text, at, index, word) }

  var values = [u8(0); vector_bytes], picked = [u8(0); vector_bytes], words = [u64(0); lanes]
  for k in 0..vector_bytes { values[k] = pair[k] -% @lowest[k] }
  for k in 0..vector_bytes { excess[k] |= values[k].saturating_sub(@range[k]) }
  for k in 0..vector_bytes { picked[k] = values[Int(@picks[k] & (vector_bytes - 1))] }
  for k in 0..lanes { words[k] = picked.load_le64(8 * k) }
  prove every index in 0..lanes {
    every k in 0..8 { byte_of(words[index], k) == picked[8 * index + k] }
  } by {
    loaded_word_has_bytes(picked, 8 * index)
  }

  words
}

// Whether the columns have the numbers of the first `count` lines, from `first_row`.
pub spec fn Layout.has_rows(
  self,
  text: [u8],
  count: Int,
  columns: [List<Number>],
  width: Int,
  first_row: Int,
) -> Bool {
  every line in 0..count {
    is_row(text, line * @stride, (line + 1) * @stride, columns, width, first_row + line)
  }
}
