// The rows of a page of the bill, in the form that the sweep and the queue need.
//
// The sweep only looks at groups, which are the rows of one assembly, and fills in how many of each
// are ordered. The rows themselves are packed as links of one word, which go on to the queue.
import masks
import ./columns { Table }
import ./demand { Demand, Part }
import ./lots { Quantity }

// A link's low half has the distance from the page's first assembly to the component. Above that is
// a bit that marks the first row of a group, and then the quantity.
const distance_bits = 32
const quantity_shift = distance_bits + 1

pub type Links {
  pub readonly groups: Size = 0,
  pub readonly assemblies: List<Int> = [],  // these three have an item for each group
  pub readonly starts: List<u32> = [],      // its first row, and at the end the number of rows
  pub orders: List<Int> = [],

  // A page isn't packed if a row doesn't fit in a link, or its component isn't after its assembly.
  pub readonly is_packed: Bool = false,
  pub readonly lowest_component: Part = 0,
  pub readonly max_order: Quantity = 0,  // no row's demand overflows, up to an order of this many
  words: List<u64> = [],
  first_unposted: Size = 0,  // a group
}

pub fn Links.new() -> Links { Links {} }

// Replaces the links with those of the bill's `rows`.
pub fn Links.read(edit self, rows: Table) {
  assemblies = rows.columns[0][..rows.size]
  (@groups, @first_unposted, @is_packed) = (0, 0, false)
  if assemblies.is_empty() { return }
  @find_groups(assemblies)
  @orders.grow_to(@groups, 0)
  @pack(assemblies, rows.columns[1][..rows.size], rows.columns[2][..rows.size])
}

simd fn Links.find_groups(edit self, assemblies: [Int]) {
  @make_room(66)
  @starts[0] = 0
  var count = 1, row = 1
  while row < assemblies.size {
    @make_room(count + 65)
    edit starts = @starts[count..count + 64]
    var changes = changes_from(assemblies[row - 1..])
    found = changes.count_ones()

    // A fixed number are stored whether or not there are as many, which saves a branch on each.
    for step in 0..found.ceil_div(16) {
      for k in 0..16 {
        starts[16 * step + k] = u32(row + changes.trailing_zeros())
        changes &= changes -% 1
      }
    }

    count += found
    row += 64
  }

  @groups = count
  @starts[count] = u32(assemblies.size)
  @assemblies.grow_to(count, 0)
  starts = @starts[..count]
  edit named = @assemblies[..count]
  for group, start in starts { named[group] = assemblies[start] }
}

inline fn Links.make_room(edit self, count: Int) {
  if @starts.size < count { @starts.grow_to(count, 0) }
}

// Returns a bit for each of the next 64 numbers that differs from the one before it.
inline fn changes_from(numbers: [Int]) -> u64 {
  if numbers.size > 64 { return masks.bitmask_x64(k => numbers[k + 1] != numbers[k]) }
  var changes = u64(0)
  for k in 0..numbers.size - 1 { changes |= u64(Int(numbers[k + 1] != numbers[k])) << k }
  changes
}

// What a row that doesn't fit leaves in its link is never used.
simd fn Links.pack(edit self, assemblies: [Int], components: [Int], quantities: [Int]) {
  require 0 < assemblies.size,
    components.size == assemblies.size,
    quantities.size == assemblies.size

  @words.grow_to(assemblies.size, 0)
  edit words = @words[..assemblies.size]
  base = assemblies[0]
  var lowest = components[0], ahead = components[0] -% base -% 1
  var distances = components[0] -% base, most = quantities[0]
  words[0] = link(distances, true, most)
  for row in 1..words.size {
    distance = components[row] -% base
    words[row] = link(distance, assemblies[row] != assemblies[row - 1], quantities[row])
    lowest = min(lowest, components[row])
    ahead |= components[row] -% assemblies[row] -% 1
    distances |= distance
    most |= quantities[row]
  }

  @is_packed = ahead >= 0 and distances >> distance_bits == 0 and most >> (64 - quantity_shift) == 0
  @lowest_component = lowest
  @max_order = Int.max_value() / max(most, 1)
}

inline fn link(distance: Int, is_first: Bool, quantity: Int) -> u64 {
  first = if is_first { u64(1) << distance_bits } else { 0 }
  u64.wrap(distance) | first | (u64.wrap(quantity) <<% quantity_shift)
}

pub inline fn Links.rows_of(self, group: Int) -> (Int, Int) { (@starts[group], @starts[group + 1]) }

// These two are for a packed page.
pub inline fn Links.component(self, row: Int) -> Part {
  @assemblies[0] + Int(u32.wrap(@words[row]))
}

pub inline fn Links.quantity(self, row: Int) -> Quantity { Int(@words[row] >> quantity_shift) }

// Marks a row's demand as posted already.
pub inline fn Links.cancel(edit self, row: Int) { @words[row] &= (1 << quantity_shift) - 1 }

// Calls `post` with the demand of the groups before `end` that haven't been posted. Their orders
// have to be filled in, and to have been checked for overflow.
pub inline fn Links.post_before<E>(edit self, end: Size, post: fn(Demand) fails E) {
  (base, orders) = (@assemblies[0], @orders[..end])
  var group = @first_unposted - 1
  for word in @words[Int(@starts[@first_unposted])..Int(@starts[end])] {
    group += Int((word >> distance_bits) & 1)
    quantity = orders[group] * Int(word >> quantity_shift)
    if quantity > 0 { post(Demand { part: base + Int(u32.wrap(word)), quantity }) }
  }

  @first_unposted = end
}
