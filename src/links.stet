// The rows of a page of the bill, in the form that the sweep and the queue need.
//
// The sweep only looks at groups, which are the rows of one assembly, and fills in how many of each
// are ordered. The rows themselves are packed as links of 32-bit numbers, which go on to the heap.
import masks
import ./buffers { fit }
import ./columns { Table }
import ./demand { Demand, Entry, Part, max_entry_quantity, window_bits, window_size, window_start }
import ./lots { Quantity }
import ./radix_heap { Block, RadixHeap }

const lanes = 8

// An order is copied to this many rows at a time, which covers most groups without a loop.
const spread_rows = 16

pub type Links {
  pub readonly groups: Size = 0,
  pub readonly assemblies: List<Int> = [],  // these three have an item for each group
  pub readonly starts: List<u32> = [],      // its first row, and at the end the number of rows
  pub orders: List<Int> = [],

  // A page isn't packed if a row doesn't fit in a link, or its component isn't after its assembly.
  pub readonly is_packed: Bool = false,
  pub readonly lowest_component: Part = 0,
  pub readonly most_each: Quantity = 1,  // no row's quantity is larger
  base: Part = 0,                        // the start of the first assembly's window
  distances: List<u32> = [],             // from the base to each row's component
  quantities: List<u32> = [],
  first_unposted: Size = 0,  // a group
}

pub fn Links.new() -> Links { Links {} }

// Replaces the links with those of the bill's `rows`.
pub fn Links.read(edit self, rows: Table) {
  assemblies = rows.columns[0][..rows.size]
  (@groups, @first_unposted, @is_packed) = (0, 0, false)
  if assemblies.is_empty() { return }
  @find_groups(assemblies)
  fit(edit @orders, @groups, 0)
  if rows.size < lanes { return }
  @pack(assemblies, rows.columns[1][..rows.size], rows.columns[2][..rows.size])
}

simd fn Links.find_groups(edit self, assemblies: [Int]) {
  @make_room(66)
  @starts[0] = 0
  var count = 1, row = 1
  while row < assemblies.size {
    @make_room(count + 65)
    edit starts = @starts[count..count + 64]
    var changes = changes_from(assemblies[row - 1..])
    found = changes.count_ones()

    // A fixed number are stored whether or not there are as many, which saves a branch on each.
    for step in 0..found.ceil_div(16) {
      for k in 0..16 {
        starts[16 * step + k] = u32(row + changes.trailing_zeros())
        changes &= changes -% 1
      }
    }

    count += found
    row += 64
  }

  @groups = count
  @starts[count] = u32(assemblies.size)
  fit(edit @assemblies, count, 0)
  starts = @starts[..count]
  edit named = @assemblies[..count]
  for group, start in starts { named[group] = assemblies[start] }
}

inline fn Links.make_room(edit self, count: Int) {
  if @starts.size < count { @starts.grow_to(count, 0) }
}

// Returns a bit for each of the next 64 numbers that differs from the one before it.
inline fn changes_from(numbers: [Int]) -> u64 {
  if numbers.size > 64 { return masks.bitmask_x64(k => numbers[k + 1] != numbers[k]) }
  var changes = u64(0)
  for k in 0..numbers.size - 1 { changes |= u64(Int(numbers[k + 1] != numbers[k])) << k }
  changes
}

// What a row that doesn't fit leaves in its link is never used.
simd fn Links.pack(edit self, assemblies: [Int], components: [Int], quantities: [Int]) {
  require assemblies.size >= lanes
  require components.size == assemblies.size, quantities.size == assemblies.size

  size = assemblies.size
  fit(edit @distances, size, 0)
  fit(edit @quantities, size, 0)
  edit distances = @distances[..size]
  edit counts = @quantities[..size]
  base = window_start(assemblies[0])
  var lowest = [Int.max_value(); lanes], ahead = [0; lanes], spread = [0; lanes], most = [1; lanes]
  for step in 0..size.ceil_div(lanes) {
    // The last step may go over some rows again.
    row = min(step * lanes, size - lanes)
    var distance = [0; lanes]
    for k in 0..lanes { distance[k] = components[row + k] -% base }
    for k in 0..lanes { distances[row + k] = u32.wrap(distance[k]) }
    for k in 0..lanes { counts[row + k] = u32.wrap(quantities[row + k]) }
    for k in 0..lanes { lowest[k] = min(lowest[k], distance[k]) }
    for k in 0..lanes { ahead[k] |= components[row + k] +% ~assemblies[row + k] }
    for k in 0..lanes { spread[k] |= distance[k] }
    for k in 0..lanes { most[k] |= quantities[row + k] }
  }

  // A sign bit in `ahead` or `spread` is a component that's too low.
  @is_packed = ahead.all(bits => bits >= 0)
    and spread.all(bits => bits >> 32 == 0)
    and most.all(bits => bits >> 32 == 0)
  if not @is_packed { return }
  (@base, @lowest_component, @most_each) = (base, base + (lowest.min() else 0), most.max() else 1)
}

pub inline fn Links.rows_of(self, group: Int) -> (Int, Int) { (@starts[group], @starts[group + 1]) }

// These two are for a packed page.
pub inline fn Links.component(self, row: Int) -> Part { @base + @distances[row] }

pub inline fn Links.quantity(self, row: Int) -> Quantity { @quantities[row] }

// Marks a row's demand as posted already.
pub inline fn Links.cancel(edit self, row: Int) { @quantities[row] = 0 }

// Calls `post` with the demand of the groups before `end` that haven't been posted. Their orders
// have to be filled in, and to have been checked for overflow.
pub inline fn Links.post_before(edit self, end: Size, post: fn(Demand)) {
  for group in @first_unposted..end {
    (first, last) = @rows_of(group)
    for row in first..last {
      quantity = @orders[group] * @quantity(row)
      if quantity > 0 { post(Demand { part: @component(row), quantity }) }
    }
  }

  @first_unposted = end
}

// Pushes all the demand that hasn't been posted. `entries` is scratch space.
pub fn Links.push_to(
  edit self,
  edit heap: RadixHeap,
  edit entries: List<Entry>,
  more_blocks: fn() -> List<Block>,
) {
  if @spread_orders(edit entries) > u64(max_entry_quantity / @most_each) {
    return @post_before(@groups, demand => heap.push_supplied(demand, more_blocks))
  }

  (first, end): (Int, Int) = (@starts[@first_unposted], @starts[@groups])
  distances = @distances[first..end]
  make_entries(distances, @quantities[first..end], edit entries[first..end])
  heap.push_entries(@base, distances, entries[first..end], more_blocks)
}

// Copies each group's order to its rows, and returns a number that none of them is above.
simd fn Links.spread_orders(self, edit rows: List<u64>) -> u64 {
  fit(edit rows, @starts[@groups] + spread_rows, 0)
  (starts, orders) = (@starts[..=@groups], @orders[..@groups])
  var most = u64(0)
  for group in @first_unposted..orders.size {
    (order, end) = (u64(orders[group]), starts[group + 1])
    most |= order
    var row: Int = starts[group]
    loop {
      edit covered = rows[row..row + spread_rows]
      for k in 0..spread_rows { covered[k] = order }
      row += spread_rows
      if row >= end { break }
    }
  }

  most
}

// Turns each row's order into its entry. The caller has checked that the products fit.
simd fn make_entries(distances: [u32], quantities: [u32], edit entries: [Entry]) {
  require distances.size == entries.size, quantities.size == entries.size

  whole = entries.size / lanes * lanes
  for row in 0..whole by lanes {
    var made = [u64(0); lanes]
    for k in 0..lanes {
      made[k] = entry_of(entries[row + k], distances[row + k], quantities[row + k])
    }

    for k in 0..lanes { entries[row + k] = made[k] }
  }

  for row in whole..entries.size {
    entries[row] = entry_of(entries[row], distances[row], quantities[row])
  }
}

inline fn entry_of(order: u64, distance: u32, quantity: u32) -> Entry {
  ((order *% quantity) <<% window_bits) | (u64(distance) & (window_size - 1))
}
