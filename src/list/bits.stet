// Lists the bits that are set in a word, lowest first.

// Stores `offset` plus the position of each bit that's set, and returns how many there are. A fixed
// number are stored whether or not there are as many, which saves a branch on each.
pub inline fn list_bits(bits: u64, offset: Int, edit places: [u32]) -> Int {
  require places.size == 64
  claim 0 <= result <= 64 and has_listed(bits, offset, places, result, 64)

  var left = bits
  found = bits.count_ones()
  for step in 0..found.ceil_div(16) {
    invariant is_left(bits, left, offset, places, 16 * step)

    for k in 0..16 {
      invariant is_left(bits, left, offset, places, 16 * step + k)

      proof clearing_lowest_bit(left)
      places[16 * step + k] = u32(offset + left.trailing_zeros())
      left &= left -% 1
    }
  }

  proof clearing_lowest_bit(left)
  found
}

// Whether the first `done` bits have been listed, and `left` has the rest.
pub spec fn is_left(bits: u64, left: u64, offset: Int, places: [Int], done: Int) -> Bool {
  left.count_ones() == max(bits.count_ones() - done, 0)
    and (every k in 0..64 {
      has_bit(left, k) == (has_bit(bits, k) and k >= left.trailing_zeros())
    })
    and has_listed(bits, offset, places, min(done, bits.count_ones()), left.trailing_zeros())
}

// Whether the first `count` places are those of the bits that are set below `end`, in order.
pub spec fn has_listed(bits: u64, offset: Int, places: [Int], count: Int, end: Int) -> Bool {
  0 <= count <= places.size
    and (every index in 0..count {
      0 <= places[index] - offset < end and has_bit(bits, places[index] - offset)
    })
    and (every later in 0..count {
      every earlier in 0..later { places[earlier] < places[later] }
    })
    and every index in 0..=count {
      from = if index == 0 { 0 } else { places[index - 1] - offset + 1 }
      to = if index == count { end } else { places[index] - offset }
      every k in from..to { not has_bit(bits, k) }
    }
}

pub proof fn clearing_lowest_bit(bits: u64) {
  claim (bits == 0) == (bits.count_ones() == 0)
    and (bits == 0) == (bits.trailing_zeros() == 64) by bits
  claim if bits != 0 { (bits & (bits -% 1)).count_ones() == bits.count_ones() - 1 }

  claim if bits != 0 {
    has_bit(bits, bits.trailing_zeros())
      and (bits & (bits -% 1)).trailing_zeros() > bits.trailing_zeros()
  } by bits

  claim every k in 0..64 {
    has_bit(bits & (bits -% 1), k) == (has_bit(bits, k) and k > bits.trailing_zeros())
  } by bits

  claim every k in 0..64 { not has_bit(bits, k) or k >= bits.trailing_zeros() } by bits
  claim every k in 0..64 {
    not has_bit(bits & (bits -% 1), k) or k >= (bits & (bits -% 1)).trailing_zeros()
  } by bits
}

// A word's ones can be counted from the lowest up.
pub proof fn counting_ones(bits: u64, k: Int) {
  require 0 <= k < 64
  claim below(bits, k + 1).count_ones() == below(bits, k).count_ones() + Int(has_bit(bits, k))
}

pub spec fn below(bits: u64, k: Int) -> u64 {
  if k >= 64 { bits } else if k <= 0 { 0 } else { bits & ((u64(1) << k) - 1) }
}
