// A set of numbers below 4,096, whose lowest and highest are found in two steps.

pub type Index = Int where 0 <= it < 4096

pub type IndexSet { used_words: u64 = 0, words: [u64; 64] = [0; 64] }
  claim every word in 0..64 { has_bit(@used_words, word) == (@words[word] != 0) }

pub spec fn IndexSet.has(self, index: Int) -> Bool {
  0 <= index < 4096 and has_bit(@words[index / 64], index % 64)
}

pub fn IndexSet.new() -> IndexSet {
  claim every index: Int { not result.has(index) }

  IndexSet {}
}

pub inline fn IndexSet.is_empty(self) -> Bool {
  claim if result {
    every index: Int { not @has(index) }
  }

  @used_words == 0
}

pub inline fn IndexSet.add(edit self, index: Index) {
  claim every other: Int { @has(other) == (other == index or (old self).has(other)) }

  @words[index >> 6] |= u64(1) << (index & 63)
  @used_words |= u64(1) << (index >> 6)
}

pub inline fn IndexSet.remove(edit self, index: Index) {
  claim every other: Int { @has(other) == (other != index and (old self).has(other)) }

  @words[index >> 6] &= ~(u64(1) << (index & 63))
  @used_words &= ~(u64(Int(@words[index >> 6] == 0)) << (index >> 6))
}

pub inline fn IndexSet.first(self) -> Index {
  claim @has(result) and every earlier in 0..result { not @has(earlier) }

  word = @used_words.trailing_zeros()
  word * 64 + @words[word].trailing_zeros()
}

pub inline fn IndexSet.last(self) -> Index {
  claim @has(result) and every later in result + 1..4096 { not @has(later) }

  word = @used_words.bit_width() - 1
  word * 64 + @words[word].bit_width() - 1
}
