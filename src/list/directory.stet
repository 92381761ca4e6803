// Finds a part's position among parts whose numbers rise. Their range is cut into equal pieces, so
// that only the parts in one piece are searched, which is usually one or none.
import ../common/demand { Part }

pub type Directory {
  pub readonly parts: List<Int> = [],
  starts: List<u32> = [],  // for each piece, the position of its first part or else the next one
  first: Int = 0,
  shift: Shift = 0,
}
  claim is_rising(@parts)
  claim every position, part in @parts {
    piece = piece_of(part, @first, @shift)
    0 <= piece < @starts.size - 1 and @starts[piece] <= position < @starts[piece + 1]
  }

type Shift = Int where 0 <= it < 64

pub spec fn is_rising(parts: [Int]) -> Bool {
  every later in 0..parts.size {
    every earlier in 0..later { parts[earlier] < parts[later] }
  }
}

spec fn piece_of(part: Int, first: Int, shift: Shift) -> Int { (part - first) >> shift }

pub fn Directory.new() -> Directory {
  claim result.parts.size == 0

  Directory {}
}

pub fn Directory.fill(edit self, parts: [Int]) {
  proved require is_rising(parts)
  claim @parts == parts

  @parts.clear()
  @starts.clear()
  if parts.is_empty() { return }

  @parts.extend(parts)
  @first = parts[0]
  range = parts[parts.size - 1] - @first
  @shift = max(range.bit_width() - (4 * parts.size).bit_width(), 0)
  @starts.grow_to((range >> @shift) + 2, 0)
  find_starts(parts, @first, @shift, edit @starts)
}

// Counts the parts that come before each piece.
fn find_starts(parts: [Int], first: Int, shift: Shift, edit starts: [u32]) {
  proved require is_rising(parts) and every start in starts { start == 0 }
  proved require every part in parts { part >= first }
  claim every position, part in parts {
    piece = piece_of(part, first, shift)
    0 <= piece < starts.size - 1 and starts[piece] <= position < starts[piece + 1]
  }

  spec pieces = parts.map(part => piece_of(part, first, shift))
  for position, part in parts {
    invariant every done in 0..position { 0 <= pieces[done] < starts.size - 1 }

    // Each piece's parts are counted in the place after its own.
    invariant every piece in 0..starts.size {
      starts[piece] == pieces[..position].count(other => other == piece - 1)
    }

    starts[((part - first) >> shift) + 1] += 1
  }

  for piece in 1..starts.size {
    invariant every done in 0..min(piece, starts.size) {
      starts[done] == pieces.count(other => other < done)
    }

    invariant every later in piece..starts.size {
      starts[later] == pieces.count(other => other == later - 1)
    }

    starts[piece] += starts[piece - 1]
  }

  prove every position in 0..parts.size {
    pieces.count(other => other < pieces[position]) <= position
      and position < pieces.count(other => other < pieces[position] + 1)
  } by {
    position_is_in_its_piece(pieces, position)
  }
}

proof fn position_is_in_its_piece(pieces: [Int], position: Int) {
  require 0 <= position < pieces.size
  require every earlier in 0..position { pieces[earlier] <= pieces[position] }
  require every later in position..pieces.size { pieces[position] <= pieces[later] }
  claim pieces.count(other => other < pieces[position]) <= position
  claim position < pieces.count(other => other < pieces[position] + 1)
}

pub inline fn Directory.find(self, part: Part) -> Int? {
  claim if result is some(position) { 0 <= position < @parts.size and @parts[position] == part }
  claim if result is none {
    every listed in @parts { listed != part }
  }

  piece = (part - @first) >> @shift
  if not (0 <= piece < @starts.size - 1) { return none }
  start: Int = @starts[piece]
  if @parts[start] == part { return start }
  found = start + @parts[start..@starts[piece + 1]].partition_point(listed => listed < part)
  if @parts.get(found) == part { found } else { none }
}
