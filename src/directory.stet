// Finds a part's position among parts whose numbers rise. Their range is cut into equal pieces, so
// that only the parts in one piece are searched, which is usually one or none.
import ./demand { Part }

pub type Directory {
  parts: List<Int> = [],
  starts: List<u32> = [],  // for each piece, the position of its first part or else the next one
  first: Int = 0,
  shift: Shift = 0,
}

type Shift = Int where 0 <= it < 64

pub fn Directory.new() -> Directory { Directory {} }

pub fn Directory.fill(edit self, parts: [Int]) {
  @parts.clear()
  @starts.clear()
  if parts.is_empty() { return }

  @parts.extend(parts)
  @first = parts[0]
  range = parts[parts.size - 1] - @first
  @shift = max(range.bit_width() - (4 * parts.size).bit_width(), 0)
  @starts.grow_to((range >> @shift) + 2, 0)
  for part in parts { @starts[((part - @first) >> @shift) + 1] += 1 }
  for piece in 1..@starts.size { @starts[piece] += @starts[piece - 1] }
}

pub inline fn Directory.find(self, part: Part) -> Int? {
  piece = (part - @first) >> @shift
  if not (0 <= piece < @starts.size - 1) { return none }
  start: Int = @starts[piece]
  if @parts[start] == part { return start }
  found = start + @parts[start..@starts[piece + 1]].partition_point(listed => listed < part)
  if @parts.get(found) == part { found } else { none }
}
