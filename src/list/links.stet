// The rows of a page of the bill, in the form that the sweep and the queue need.
//
// The sweep only looks at groups, which are the rows of one assembly, and fills in how many of each
// are ordered. The rows themselves are packed as links of 32-bit numbers, which go on to the heap.
import masks
import ../common/checksum { Checksum, term }
import ../common/demand { Demand, Part, total_for }
import ../common/fields { Number }
import ../common/lots { Quantity }
import ./bits { list_bits }
import ./buckets { Block }
import ./buffers { fit }
import ./columns { Table }
import ./radix_heap { RadixHeap, in_entries }
import ./windows {
  Entry, entry_quantity, entry_slot, max_entry_quantity, window_bits, window_size, window_start,
}

const lanes = 8

// An order is copied to this many rows at a time, which covers most groups without a loop.
const spread_rows = 16

pub type Links {
  pub readonly groups: Size = 0,
  pub readonly assemblies: List<Int> = [],    // these four have an item for each group
  pub readonly starts: List<u32> = [],        // its first row, and at the end the number of rows
  pub readonly is_all_zero: List<Bool> = [],  // whether every row was read with a quantity of 0
  pub orders: List<Quantity> = [],

  // A page isn't packed if a row doesn't fit in a link, or its component isn't after its assembly.
  pub readonly is_packed: Bool = false,
  pub readonly lowest_component: Part = 0,
  pub readonly most_each: Quantity = 1,  // no row's quantity is larger
  base: Part = 0,                        // the start of the first assembly's window
  distances: List<u32> = [],             // from the base to each row's component
  quantities: List<u32> = [],
  pub readonly first_unposted: Size = 0,  // a group
}
  claim @groups <= @assemblies.size and (@groups == 0 or are_starts(@starts, @groups))
  claim @base % window_size == 0
  claim if @is_packed {
    @groups > 0 and @starts[@groups] <= min(@distances.size, @quantities.size)
  }
  claim if @is_packed {
    every row in 0..Int(@starts[@groups]) {
      @lowest_component <= @base + @distances[row] <= Int.max_value()
        and @quantities[row] <= @most_each
    }
  }

  // No component of a packed page is ahead of its assembly.
  claim if @is_packed {
    every group in 0..@groups {
      every row in Int(@starts[group])..Int(@starts[group + 1]) {
        @base + @distances[row] > @assemblies[group]
      }
    }
  }

// Whether `starts` begins with those of `count` groups of rows, and then has the last one's end.
spec fn are_starts(starts: [u32], count: Int) -> Bool {
  0 <= count < starts.size and starts[0] == 0 and every later in 0..=count {
    every earlier in 0..later { starts[earlier] < starts[later] }
  }
}

// Whether the groups cover just these rows, and each has its rows' assembly.
pub spec fn Links.has_groups_of(self, assemblies: [Number]) -> Bool {
  if @groups == 0 { return assemblies.size == 0 }
  @starts[@groups] == assemblies.size and every group in 0..@groups {
    every row in Int(@starts[group])..Int(@starts[group + 1]) {
      assemblies.get(row) == @assemblies[group]
    }
  }
}

// Whether the links have just these components and quantities.
pub spec fn Links.has_rows_of(self, components: [Number], quantities: [Number]) -> Bool {
  components.size <= min(min(@distances.size, @quantities.size), quantities.size)
    and every row in 0..components.size {
      @base + @distances[row] == components[row] and @quantities[row] == quantities[row]
    }
}

// Whether the groups that are marked as all zero are just those with no quantity above 0.
spec fn Links.marks_zero_groups(self, quantities: [Number]) -> Bool {
  every group in 0..@groups {
    @is_all_zero.get(group)
      == every row in @start_of(group)..@start_of(group + 1) { quantities.get(row) == 0 }
  }
}

pub fn Links.new() -> Links { Links {} }

// Replaces the links with those of the bill's `rows`.
pub fn Links.read(edit self, rows: Table) {
  claim rows.size <= rows.columns[0].size and @has_groups_of(rows.columns[0][..rows.size])
  claim if @is_packed {
    rows.size <= min(rows.columns[1].size, rows.columns[2].size)
      and @has_rows_of(rows.columns[1][..rows.size], rows.columns[2][..rows.size])
  }

  claim @marks_zero_groups(rows.columns[2])
  claim @first_unposted == 0

  assemblies = rows.columns[0][..rows.size]
  (@groups, @first_unposted, @is_packed) = (0, 0, false)
  if assemblies.is_empty() { return }
  @find_groups(assemblies)
  @find_zero_groups(rows.columns[2][..rows.size])
  fit(edit @orders, @groups, 0)
  if rows.size < lanes { return }
  @pack(assemblies, rows.columns[1][..rows.size], rows.columns[2][..rows.size])
}

simd fn Links.find_groups(edit self, assemblies: [Number]) {
  proved require assemblies.size > 0 and @groups == 0 and not @is_packed
  claim @has_groups_of(assemblies) and not @is_packed and @first_unposted == old @first_unposted

  make_room(edit @starts, 66)
  @starts[0] = 0
  var count = 1, row = 1
  while row < assemblies.size {
    invariant count >= 1
      and row >= 1
      and are_starts(@starts, count - 1)
      and @starts[count - 1] < min(row, assemblies.size)
    invariant every group in 0..count - 1 {
      is_alike(assemblies, @starts[group], @starts[group + 1])
    }

    invariant is_alike(assemblies, @starts[count - 1], min(row, assemblies.size))

    make_room(edit @starts, count + 65)
    count += list_bits(changes_from(assemblies[row - 1..]), row, edit @starts[count..count + 64])
    row += 64
  }

  @groups = count
  @starts[count] = u32(assemblies.size)
  fit(edit @assemblies, count, 0)
  starts = @starts[..count]
  edit named = @assemblies[..count]
  for group, start in starts { named[group] = assemblies[start] }
}

spec fn is_alike(numbers: [Number], first: Int, end: Int) -> Bool {
  every row in first..end { numbers.get(row) == numbers.get(first) }
}

inline fn make_room(edit starts: List<u32>, count: Int) {
  if starts.size < count { starts.grow_to(count, 0) }
}

// Returns a bit for each of the next 64 numbers that differs from the one before it.
inline fn changes_from(numbers: [Number]) -> u64 {
  claim every k in 0..64 {
    has_bit(result, k) == (k + 1 < numbers.size and numbers[k + 1] != numbers[k])
  }

  if numbers.size > 64 { return masks.bitmask_x64(k => numbers[k + 1] != numbers[k]) }
  var changes = u64(0)
  for k in 0..numbers.size - 1 { changes |= u64(Int(numbers[k + 1] != numbers[k])) << k }

  changes
}

fn Links.find_zero_groups(edit self, quantities: [Number]) {
  fit(edit @is_all_zero, @groups, false)
  starts = @starts[..=@groups]
  edit found = @is_all_zero[..@groups]
  for group in 0..found.size {
    // The first row nearly always settles it.
    found[group] = quantities[starts[group]] == 0
      and quantities[starts[group]..starts[group + 1]].all(quantity => quantity == 0)
  }
}

// What a row that doesn't fit leaves in its link is never used.
simd fn Links.pack(edit self, assemblies: [Number], components: [Number], quantities: [Number]) {
  require assemblies.size >= lanes
  require components.size == assemblies.size, quantities.size == assemblies.size
  proved require @has_groups_of(assemblies) and not @is_packed
  claim @has_groups_of(assemblies) and @first_unposted == old @first_unposted
  claim if @is_packed { @has_rows_of(components, quantities) }

  size = assemblies.size
  fit(edit @distances, size, 0)
  fit(edit @quantities, size, 0)
  edit distances = @distances[..size]
  edit counts = @quantities[..size]
  base = window_start(assemblies[0])
  var lowest = [Int.max_value(); lanes], ahead = [0; lanes], spread = [0; lanes], most = [1; lanes]
  for step in 0..size.ceil_div(lanes) {
    invariant every done in 0..min(step * lanes, size) {
      distances[done] == u32.wrap(components[done] - base)
        and counts[done] == u32.wrap(quantities[done])
    }

    invariant every done in 0..min(step * lanes, size) {
      k = lane_of(done, size)
      lowest[k] <= components[done] - base
        and most[k] >= quantities[done]
        and (ahead[k] < 0 or components[done] > assemblies[done])
        and (spread[k] < 0 or 0 <= components[done] - base <= spread[k])
    }

    invariant every k in 0..lanes { most[k] >= 1 }

    // The last step may go over some rows again.
    row = min(step * lanes, size - lanes)
    var distance = [0; lanes]
    for k in 0..lanes { distance[k] = components[row + k] -% base }
    for k in 0..lanes { distances[row + k] = u32.wrap(distance[k]) }
    for k in 0..lanes { counts[row + k] = u32.wrap(quantities[row + k]) }
    for k in 0..lanes { lowest[k] = min(lowest[k], distance[k]) }
    for k in 0..lanes { ahead[k] |= components[row + k] +% ~assemblies[row + k] }
    for k in 0..lanes { spread[k] |= distance[k] }
    for k in 0..lanes { most[k] |= quantities[row + k] }
  }

  // A sign bit in `ahead` or `spread` is a component that's too low.
  @is_packed = ahead.all(bits => bits >= 0)
    and spread.all(bits => bits >> 32 == 0)
    and most.all(bits => bits >> 32 == 0)
  if not @is_packed { return }
  (@base, @lowest_component, @most_each) = (base, base + (lowest.min() else 0), most.max() else 1)
}

// The lane in which `pack` first takes a row.
spec fn lane_of(row: Int, size: Int) -> Int {
  claim 0 <= result < lanes

  if row < size / lanes * lanes { row.floor_mod(lanes) } else { (row - size).floor_mod(lanes) }
}

pub inline fn Links.rows_of(self, group: Int) -> (Int, Int) { (@starts[group], @starts[group + 1]) }

// These two are for a packed page.
pub inline fn Links.component(self, row: Int) -> Part { @base + @distances[row] }

pub inline fn Links.quantity(self, row: Int) -> Quantity { @quantities[row] }

// The same, for claims. They have a value for every row.
pub spec fn Links.component_at(self, row: Int) -> Int { @base + (@distances.get(row) else 0) }

pub spec fn Links.quantity_at(self, row: Int) -> Int { @quantities.get(row) else 0 }

pub spec fn Links.start_of(self, group: Int) -> Int { @starts.get(group) else 0 }

pub spec fn Links.order_of(self, group: Int) -> Int { @orders.get(group) else 0 }

// How much of `part` the links from `first` to `end` need, when `order` of their assembly are made.
pub spec fn Links.needs(self, first: Int, end: Int, order: Int, part: Int) -> Int {
  range_list(first, end)
    .sum(row => if @component_at(row) == part { order * @quantity_at(row) } else { 0 })
}

// The demand for `part` that's waiting in the groups before `end`.
pub spec fn Links.waiting(self, end: Int, part: Int) -> Int {
  if not @is_packed { return 0 }
  range_list(@first_unposted, end)
    .sum(group => @needs(@start_of(group), @start_of(group + 1), @order_of(group), part))
}

// Whether all the demand that's waiting in the groups before `end` is for parts beyond `limit`, and
// each row's fits in a Quantity.
pub spec fn Links.waits_beyond(self, end: Int, limit: Int) -> Bool {
  if not (@first_unposted <= end <= @groups) { return false }
  not @is_packed or every group in @first_unposted..end {
    @rows_wait_beyond(@start_of(group), @start_of(group + 1), @order_of(group), limit)
  }
}

pub spec fn Links.rows_wait_beyond(self, first: Int, end: Int, order: Int, limit: Int) -> Bool {
  every row in first..end {
    quantity = order * @quantity_at(row)
    quantity == 0 or (quantity <= Int.max_value() and @component_at(row) > limit)
  }
}

// Whether the two differ at most in the orders from `group` on, and in the quantities of that
// group's rows before `row`.
pub spec fn Links.agrees_with(self, other: Links, group: Int, row: Int) -> Bool {
  @groups == other.groups
    and @first_unposted == other.first_unposted
    and @is_packed == other.is_packed
    and @assemblies == other.assemblies
    and @starts == other.starts
    and @is_all_zero == other.is_all_zero
    and @base == other.base
    and @distances == other.distances
    and @lowest_component == other.lowest_component
    and @most_each == other.most_each
    and (every earlier in 0..group { @order_of(earlier) == other.order_of(earlier) })
    and @quantities.size == other.quantities.size
    and every at, quantity in @quantities {
      quantity == other.quantities[at] or @start_of(group) <= at < row
    }
}

// Work on a group leaves the demand of those before it alone.
pub proof fn earlier_groups_are_kept(before: Links, after: Links, group: Int, row: Int) {
  require after.agrees_with(before, group, row) and 0 <= group <= before.groups
  claim every part: Part { after.waiting(group, part) == before.waiting(group, part) } by {
    prove every earlier in 0..group {
      after.needs(
        after.start_of(earlier),
        after.start_of(earlier + 1),
        after.order_of(earlier),
        part,
      )
        == before.needs(
          before.start_of(earlier),
          before.start_of(earlier + 1),
          before.order_of(earlier),
          part,
        )
    }
  }

  claim every limit: Int {
    after.waits_beyond(group, limit) == before.waits_beyond(group, limit)
  }
}

// Marks a row's demand as posted already.
pub inline fn Links.cancel(edit self, row: Int) {
  claim identical(self, Links { ..old self, quantities: (old @quantities).with_item_at(row, 0) })

  @quantities[row] = 0
}

// Adds the demand of the groups before `end` that haven't been posted to `demands`. Their orders
// have to be filled in, and to have been checked for overflow.
pub fn Links.post_before(edit self, end: Size, edit demands: List<Demand>) {
  require @is_packed and @first_unposted <= end <= @groups
  claim identical(self, Links { ..old self, first_unposted: end })
  claim (old demands).is_prefix_of(demands)
  claim every part: Part {
    total_for(demands, part) == total_for(old demands, part) + (old self).waiting(end, part)
  }

  for group in @first_unposted..end {
    (first, last) = @rows_of(group)
    for row in first..last {
      invariant every part: Part {
        total_for(demands, part)
          == total_for(old demands, part)
            + @waiting(group, part)
            + @needs(first, row, @order_of(group), part)
      }

      quantity = @orders[group] * @quantity(row)
      if quantity > 0 { demands.push(Demand { part: @component(row), quantity }) }
    }
  }

  @first_unposted = end
}

// Pushes all the demand that hasn't been posted, and returns its checksum. `entries` is scratch
// space.
pub fn Links.push_to(
  edit self,
  edit heap: RadixHeap,
  edit entries: List<Entry>,
  more_blocks: fn() -> List<Block>,
) -> Checksum {
  require @is_packed and @first_unposted <= @groups
  claim every part: Part {
    heap.held(part) == (old heap).held(part) + (old self).waiting(@groups, part)
  }

  made = @make_entries(edit entries) else {
    var demands = List<Demand>()
    @post_before(@groups, edit demands)
    heap.push_all(demands, more_blocks)
    return checksum.of_demands(demands)
  }

  (first, end): (Int, Int) = (@starts[@first_unposted], @starts[@groups])
  heap.push_entries(@base, @distances[first..end], entries[first..end], more_blocks)
  prove every part: Part {
    in_entries(@base, @distances[first..end], entries[first..end], end - first, part)
      == @waiting(@groups, part)
  } by {
    entries_add_up(self, entries, @groups, part)
  }

  made
}

// Whether each row that hasn't been posted has an entry for its component, with its exact demand.
spec fn Links.has_entries(self, entries: [Entry]) -> Bool {
  @start_of(@groups) <= entries.size and every group in @first_unposted..@groups {
    every row in @start_of(group)..@start_of(group + 1) {
      entries.get(row) is some(packed)
        and entry_quantity(packed) == @order_of(group) * @quantity_at(row)
        and entry_slot(packed) == @component_at(row) % window_size
    }
  }
}

proof fn entries_add_up(links: Links, entries: [Entry], group: Int, part: Part) {
  require links.is_packed
    and links.first_unposted <= group <= links.groups
    and links.has_entries(entries)
  decreases group

  spec first = links.start_of(links.first_unposted)
  spec end = links.start_of(links.groups)
  claim in_entries(
    links.base,
    links.distances[first..end],
    entries[first..end],
    links.start_of(group) - first,
    part,
  ) == links.waiting(group, part)

  if group > links.first_unposted {
    entries_add_up(links, entries, group - 1, part)
    spec start = links.start_of(group - 1)
    prove every row in start..=links.start_of(group) {
      in_entries(links.base, links.distances[first..end], entries[first..end], row - first, part)
        == links.waiting(group - 1, part) + links.needs(start, row, links.order_of(group - 1), part)
    }
  }
}

// Gives each row that hasn't been posted an entry, and returns their checksum. It's none if one
// might be too large for that.
fn Links.make_entries(self, edit entries: List<Entry>) -> Checksum? {
  proved require @is_packed and @first_unposted <= @groups
  claim if result is not none { @has_entries(entries) }

  most = @spread_orders(edit entries)
  if most > u64(max_entry_quantity / @most_each) { return none }
  (first, end): (Int, Int) = (@starts[@first_unposted], @starts[@groups])
  made = multiply(@base, @distances[first..end], @quantities[first..end], edit entries[first..end])

  // The largest order times the largest quantity fits, so no product has wrapped.
  prove every group in @first_unposted..@groups {
    every row in @start_of(group)..@start_of(group + 1) {
      @order_of(group) * @quantity_at(row) <= max_entry_quantity
    }
  }

  made
}

// Copies each group's order to its rows, and returns a number that none of them is above.
simd fn Links.spread_orders(self, edit rows: List<u64>) -> u64 {
  proved require @groups > 0
  claim @start_of(@groups) <= rows.size
  claim every group in @first_unposted..@groups {
    @is_spread(group, rows) and @order_of(group) <= result
  }

  fit(edit rows, @starts[@groups] + spread_rows, 0)
  (starts, orders) = (@starts[..=@groups], @orders[..@groups])
  var most = u64(0)
  for group in @first_unposted..orders.size {
    invariant every done in @first_unposted..group {
      @is_spread(done, rows) and @order_of(done) <= most
    }

    (order, end) = (u64(orders[group]), starts[group + 1])
    most |= order
    var row: Int = starts[group]
    loop {
      invariant every done in @first_unposted..group { @is_spread(done, rows) }
      invariant every earlier in Int(starts[group])..row { rows.get(earlier) == order }

      edit covered = rows[row..row + spread_rows]
      for k in 0..spread_rows { covered[k] = order }
      row += spread_rows
      if row >= end { break }
    }
  }

  most
}

spec fn Links.is_spread(self, group: Int, rows: [u64]) -> Bool {
  every row in @start_of(group)..@start_of(group + 1) {
    rows.get(row) is some(order) and order == @order_of(group)
  }
}

// Turns each row's order into its entry. The caller has checked that the products fit.
simd fn multiply(
  base: Part,
  distances: [u32],
  quantities: [u32],
  edit entries: [Entry],
) -> Checksum {
  require distances.size == entries.size, quantities.size == entries.size
  claim are_multiplied(distances, quantities, old entries, entries, entries.size)

  whole = entries.size / lanes * lanes
  var sums = [u64(0); lanes]
  for step in 0..whole / lanes {
    invariant are_multiplied(distances, quantities, old entries, entries, step * lanes)

    row = step * lanes
    var made = [u64(0); lanes]
    for k in 0..lanes {
      made[k] = entry_of(entries[row + k], distances[row + k], quantities[row + k])
    }

    for k in 0..lanes { entries[row + k] = made[k] }
    for k in 0..lanes {
      sums[k] = sums[k] +% term(u64(base) +% distances[row + k], made[k] >> window_bits)
    }
  }

  for row in whole..entries.size {
    entries[row] = entry_of(entries[row], distances[row], quantities[row])
    sums[0] = sums[0] +% term(u64(base) +% distances[row], entries[row] >> window_bits)
  }

  checksum.of_sums(sums)
}

// Whether just the first `count` orders have been turned into entries.
spec fn are_multiplied(
  distances: [u32],
  quantities: [u32],
  orders: [u64],
  entries: [Entry],
  count: Int,
) -> Bool {
  distances.size == orders.size
    and quantities.size == orders.size
    and entries.size == orders.size
    and every row, order in orders {
      entries[row]
        == if row < count { entry_of(order, distances[row], quantities[row]) } else { order }
    }
}

inline fn entry_of(order: u64, distance: u32, quantity: u32) -> Entry {
  claim if order * quantity <= max_entry_quantity {
    result == order * quantity * window_size + distance % window_size
  }

  ((order *% quantity) <<% window_bits) | (u64(distance) & (window_size - 1))
}
