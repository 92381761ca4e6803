// Stores a list of words in as few bytes each as the largest of them needs, lowest byte first. With
// one width for all, each takes one load or store, and no branch.

pub type Width = Int where 1 <= it <= 8

// A word's load or store covers this many bytes, whatever its width.
pub const reach = 8

pub spec fn fits(word: u64, width: Width) -> Bool { word <= u64.max_value() >> (64 - 8 * width) }

// Whether the words are stored from `at`.
pub spec fn has_words(bytes: [u8], at: Int, width: Width, words: [u64]) -> Bool {
  every index, word in words { has_word(bytes, at + index * width, width, word) }
}

pub spec fn has_word(bytes: [u8], at: Int, width: Width, word: u64) -> Bool {
  fits(word, width) and every k in 0..width { bytes.get(at + k) == byte_of(word, k) }
}

// Returns a word that has every bit that any of them has.
pub simd fn union(words: [u64]) -> u64 {
  claim every word in words { word <= result }

  var bits = u64(0)
  for word in words { bits |= word }

  bits
}

pub fn width_of(bits: u64) -> Width {
  claim fits(bits, result)

  max((bits.bit_width() + 7) / 8, 1)
}

// Stores the words from `at`, and returns where they end. It may overwrite `reach` bytes more.
pub fn store(words: [u64], width: Width, edit bytes: [u8], at: Int) -> Int {
  proved require every word in words { fits(word, width) }
  claim result == at + words.size * width and has_words(bytes, at, width, words)
  claim 0 <= at and result + reach <= bytes.size and bytes[..at] == (old bytes)[..at]

  end = at + words.size * width
  edit room = bytes[at..end + reach]
  for index, word in words {
    invariant has_words(room, 0, width, words[..index])

    room.store_le64(index * width, word)
  }

  end
}

pub inline fn load(bytes: [u8], width: Width, index: Int) -> u64 {
  claim every word: u64 {
    if has_word(bytes, index * width, width, word) { result == word }
  }

  bytes.load_le64(index * width) & (u64.max_value() >> (64 - 8 * width))
}
