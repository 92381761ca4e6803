// A fast path for a stretch of lines whose numbers all have the same widths as the first line's, of
// at most eight digits. No line has to be searched then. One vector holds two lines, which are
// checked against their layout, and shuffled so that each number has a word of its own.
import masks
import ./digits { Number, lanes }

const vector_bytes = 64

// For each byte of two lines, the lowest value that it may have and how much higher it may be. For
// each byte of the words, where it's picked from.
pub type Layout {
  pub readonly stride: Int,  // the length of a line
  lowest: [u8; vector_bytes],
  range: [u8; vector_bytes],
  picks: [u8; vector_bytes],
} where 0 < stride <= vector_bytes / 2

// Returns the layout of a line that's known to be right, unless it's too wide.
pub inline fn Layout.of<width>(text: [u8], stride: Int) -> Layout? {
  if stride > vector_bytes / 2 { return none }
  var lowest = [u8(0); vector_bytes], range = [u8(255); vector_bytes], picks = [u8(0); vector_bytes]
  var start = 0, column = 0
  for at in 0..stride {
    is_digit = text[at].is_digit()
    for line in 0..2 {
      lowest[line * stride + at] = if is_digit { '0' } else { text[at] }
      range[line * stride + at] = if is_digit { 9 } else { 0 }
    }

    if is_digit or column == width { continue }
    if at - start > 8 { return none }

    // A separator is 0 once its lowest value is subtracted, so it serves for leading zeros.
    for line in 0..2 {
      for k in 0..8 {
        picks[16 * column + 8 * line + k] =
          u8(line * stride + if at - 8 + k < start { at } else { at - 8 + k })
      }
    }

    (start, column) = (at + 1, column + 1)
  }

  Layout { stride, lowest, range, picks }
}

// Converts up to `groups` times `lanes` lines into the columns from `first_row`, and returns how
// many it did. It stops at a group with a line that's laid out differently.
pub inline fn Layout.convert<width>(
  self,
  text: [u8],
  groups: Int,
  edit columns: [List<Number>; 3],
  first_row: Int,
) -> Int {
  (stride, lowest, range, picks) = (@stride, @lowest, @range, @picks)
  for group in 0..groups {
    view = text[group * lanes * stride..][..(lanes - 2) * stride + vector_bytes]
    var excess = [u8(0); vector_bytes], pairs = [[u64(0); lanes]; lanes / 2]
    for pair in 0..lanes / 2 {
      var values = [u8(0); vector_bytes], picked = [u8(0); vector_bytes]
      for k in 0..vector_bytes { values[k] = view[2 * pair * stride + k] -% lowest[k] }
      for k in 0..vector_bytes { excess[k] |= values[k].saturating_sub(range[k]) }
      for k in 0..vector_bytes { picked[k] = values[Int(picks[k] & (vector_bytes - 1))] }
      for k in 0..lanes { pairs[pair][k] = picked.load_le64(8 * k) }
    }

    if masks.bitmask_x64(k => excess[k] != 0) != 0 { return group * lanes }
    for column in 0..width {
      var words = [u64(0); lanes]
      for k in 0..lanes { words[k] = pairs[k / 2][2 * column + k % 2] }
      found = digits.values(words)
      edit stored = columns[column][first_row + group * lanes..][..lanes]
      for k in 0..lanes { stored[k] = found[k] }
    }
  }

  groups * lanes
}
