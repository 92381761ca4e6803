// Converts eight numbers at once, with vectors.
import ./syntax { has_digits, word_digits }

pub const lanes = 8

// Each word has the values of eight digits, with the first in its lowest byte. Neighbors are joined
// into pairs, fours and then eights. What a pair's multiplication carries out isn't wanted.
pub inline fn values(words: [u64; lanes]) -> [Int; lanes] {
  claim every k in 0..lanes {
    if has_digits(words[k]) { result[k] == word_digits(words[k]) }
  }

  var pairs = [i16(0); 4 * lanes], fours = [i32(0); 2 * lanes], eights = [0; lanes]
  for k in 0..4 * lanes {
    pairs[k] = i16((u16.wrap(words[k / 4] >> (k % 4 * 16)) *% (1 + (10 << 8))) >> 8)
  }

  for k in 0..2 * lanes { fours[k] = i32(pairs[2 * k]) * 100 + i32(pairs[2 * k + 1]) }
  for k in 0..lanes { eights[k] = Int(fours[2 * k]) * 10_000 + fours[2 * k + 1] }
  eights
}
