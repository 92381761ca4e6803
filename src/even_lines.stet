// A fast path for a stretch of lines whose numbers all have the same widths as the first line's.
// No line has to be searched then, so a whole column is converted with vectors.
import masks

pub const lanes = 8

// Returns how many lines from `at` to `end` are laid out like the first, which is `stride` long.
// It's a multiple of `lanes`.
pub inline fn count(bytes: [u8], at: Int, stride: Int, end: Int) -> Int {
  var matched = at + stride
  while matched < end {
    view = bytes[matched..matched + 64]
    above = bytes[matched - stride..matched - stride + 64]
    different = masks.bitmask_x64(k => shape(view[k]) != shape(above[k]))
    if different != 0 {
      matched += different.trailing_zeros()
      break
    }

    matched += 64
  }

  (min(matched, end) - at) / (stride * lanes) * lanes
}

// It's the same for all digits, and different for any two other bytes.
inline fn shape(byte: u8) -> u8 { max(byte -% '0', 9) }

// Fills `column` with the numbers of `width` digits that end at `end`, `end + stride` and so on.
pub inline fn convert(bytes: [u8], end: Int, width: Int, stride: Int, edit column: [Int]) {
  require 1 <= width <= 16, 0 < stride <= 64

  for group in 0..column.size / lanes {
    start = end + group * lanes * stride
    view = bytes[start - 16..start + (lanes - 1) * stride]
    edit numbers = column.chunk(group, lanes)
    if width == 1 {
      for k in 0..lanes { numbers[k] = view[15 + k * stride] & 15 }
    } else if width <= 8 {
      low = word_values(view[8..], stride, width)
      for k in 0..lanes { numbers[k] = low[k] }
    } else {
      (high, low) = (word_values(view, stride, width - 8), word_values(view[8..], stride, 8))
      for k in 0..lanes { numbers[k] = high[k] * 100_000_000 + low[k] }
    }
  }
}

// Converts the last `width` bytes of a word in each line, by joining neighboring digits into pairs,
// fours and then eights.
inline fn word_values(view: [u8], stride: Int, width: Int) -> [Int; lanes] {
  require 1 <= width <= 8, 0 < stride <= 64, (lanes - 1) * stride + 8 <= view.size

  mask = u64(0x0f0f_0f0f_0f0f_0f0f) <<% (64 - 8 * width)
  var words = [u64(0); lanes], digits = [u8(0); 8 * lanes]
  var pairs = [i16(0); 4 * lanes], fours = [i32(0); 2 * lanes], eights = [0; lanes]
  for k in 0..lanes { words[k] = view.load_le64(k * stride) & mask }
  for k in 0..8 * lanes { digits[k] = u8.wrap(words[k / 8] >> (k % 8 * 8)) }
  for k in 0..4 * lanes { pairs[k] = i16(digits[2 * k]) * 10 + i16(digits[2 * k + 1]) }
  for k in 0..2 * lanes { fours[k] = i32(pairs[2 * k]) * 100 + i32(pairs[2 * k + 1]) }
  for k in 0..lanes { eights[k] = Int(fours[2 * k]) * 10_000 + fours[2 * k + 1] }
  eights
}
