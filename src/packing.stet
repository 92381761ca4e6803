// Stores a list of words in as few bytes each as the largest of them needs, lowest byte first. With
// one width for all, each takes one load or store, and no branch.

pub type Width = Int where 1 <= it <= 8

// A word's load or store covers this many bytes, whatever its width.
pub const reach = 8

// Returns a word that has every bit that any of them has.
pub simd fn union(words: [u64]) -> u64 {
  var bits = u64(0)
  for word in words { bits |= word }
  bits
}

pub fn width_of(bits: u64) -> Width { max((bits.bit_width() + 7) / 8, 1) }

// Stores the words from `at`, and returns where they end. It may overwrite `reach` bytes more.
pub fn store(words: [u64], width: Width, edit bytes: [u8], at: Int) -> Int {
  end = at + words.size * width
  edit room = bytes[at..end + reach]
  for index, word in words { room.store_le64(index * width, word) }
  end
}

pub inline fn load(bytes: [u8], width: Width, index: Int) -> u64 {
  bytes.load_le64(index * width) & (u64.max_value() >> (64 - 8 * width))
}
