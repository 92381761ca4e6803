// The total demand for each part of the span that the sweep is in.
//
// Where part numbers are close together, a span is one window, and a part's number is its place in
// the table. Elsewhere it's as many whole windows as there are parts at hand for, and a part is
// looked up among those.
//
// The totals remember the last part that was collected. Callers have to prove that they only
// collect beyond that, so no part is processed twice.
import ./demand {
  Demand, Entry, Part, is_scaled, quantity_of, slot_of, unpack, window_end, window_size,
  window_start,
}
import ./directory { Directory }
import ./lots { Quantity }
import ./mistakes { BadTotal }

// With fewer parts than this, a window isn't worth a span of its own.
const dense_parts = 512

pub type Totals {
  pub readonly last_collected: Int = -1,
  pub readonly end: Int = -1,           // the span's last part number
  window: Part? = none,                 // the span's first part number, if it's one window
  listed: Directory = Directory.new(),  // otherwise its parts
  position: Size = 0,                   // of the next of those to be collected
  sums: List<Quantity> = List.filled(window_size, 0),
  lowest_overflow: Part? = none,
  lowest_unknown: Part? = none,  // of the parts that have demand but no place in the table
}

pub fn Totals.new() -> Totals { Totals {} }

// Starts the span of the first of `parts`, which is beyond the current one. The rest are those that
// come next in the list of parts.
pub fn Totals.open(edit self, parts: [Int]) {
  claim @last_collected == old @last_collected

  @close()
  first = window_start(parts[0])
  if not (parts.get(dense_parts) is some(later) and window_start(later) == first) {
    var rising = 1
    while rising < min(parts.size, window_size) and parts[rising - 1] < parts[rising] {
      rising += 1
    }

    // The last window is left out, since it may have more parts.
    next = window_start(parts[rising - 1])
    if next > first {
      @listed.fill(parts[..parts[..rising].partition_point(part => part < next)])
      @end = next - 1
      return
    }
  }

  (@window, @end) = (first, window_end(first))
}

// Starts a span that has no parts, and covers all the numbers that are left.
pub fn Totals.open_rest(edit self) {
  claim @last_collected == old @last_collected

  @close()
  @end = Int.max_value()
}

// Fails if the span has demand that wasn't collected.
pub fn Totals.close(edit self) {
  claim @last_collected == old @last_collected

  @check_through(@end)
  (@window, @position) = (none, 0)
  @listed.fill([])
}

// Fails if the sweep has passed over a part that has demand. `collect` leaves that to be found
// later, so call this before reporting any other mistake.
pub fn Totals.check_passed(self) { @check_through(@last_collected) }

fn Totals.check_through(self, limit: Int) {
  if @lowest_unknown is some(part) and part <= limit { fail BadTotal.unknown_part(part) }
  if @window is some(start) and limit >= start {
    if first_nonzero(@sums[..=limit - start]) is some(slot) {
      fail BadTotal.unknown_part(start + slot)
    }
  }
}

simd fn first_nonzero(sums: [Quantity]) -> Int? {
  var any = 0
  for sum in sums { any |= sum }
  if any == 0 { none } else { sums.find_where(sum => sum != 0) }
}

// Removes and returns all the demand for the span's next part.
pub fn Totals.collect(edit self, part: Part) -> Quantity {
  proved require part > @last_collected
  claim @last_collected == part

  slot = if @window is some(start) { part - start } else { @position }
  (@last_collected, @position) = (part, @position + 1)
  needed = replace(edit @sums[slot], 0)
  if @lowest_overflow == part { fail BadTotal.too_large(part) }
  needed
}

// Offers the demand for each of the span's next `parts` to `accept`, with the part's index, and
// collects it if that returns true. It stops at a part that isn't accepted, that's out of order or
// above `limit`, or for which `collect` would fail. Returns how many it collected.
pub inline fn Totals.collect_while(
  edit self,
  parts: [Int],
  limit: Int,
  accept: fn(Int, Part, Quantity) -> Bool,
) -> Int {
  // Each part that it collects is after all that were collected before.
  claim 0 <= result <= parts.size
  claim @last_collected == if result == 0 { old @last_collected } else { parts[result - 1] }
  claim every index in 0..result {
    parts[index] > if index == 0 { old @last_collected } else { parts[index - 1] }
  }

  last = min(min(limit, @end), if @lowest_overflow is some(part) { part - 1 } else { limit })
  edit sums = @sums[..window_size]
  position = @position
  count = if @window is none {
    collect_rising(
      parts,
      edit @last_collected,
      last,
      edit sums,
      (index, _) => position + index,
      accept,
    )
  } else {
    collect_rising(
      parts,
      edit @last_collected,
      last,
      edit sums,
      (_, part) => part % window_size,
      accept,
    )
  }

  @position += count
  count
}

inline fn collect_rising(
  parts: [Int],
  edit last_collected: Int,
  limit: Int,
  edit sums: [Quantity],
  slot_for: fn(Int, Part) -> Int,
  accept: fn(Int, Part, Quantity) -> Bool,
) -> Int {
  claim 0 <= result <= parts.size
  claim last_collected == if result == 0 { old last_collected } else { parts[result - 1] }
  claim every index in 0..result {
    parts[index] > if index == 0 { old last_collected } else { parts[index - 1] }
  }

  for index, part in parts {
    if part <= last_collected or part > limit { return index }
    slot = slot_for(index, part)
    if not accept(index, part, sums[slot]) { return index }
    (sums[slot], last_collected) = (0, part)
  }

  parts.size
}

// Adds demand for a part that isn't beyond the span.
pub inline fn Totals.add(edit self, demand: Demand) {
  claim @last_collected == old @last_collected

  slot = @slot(demand.part) else {
    @lowest_unknown = min(@lowest_unknown else demand.part, demand.part)
    return
  }

  if not add_to(edit @sums[slot], demand.quantity) { @note_overflow(demand.part) }
}

// Adds `count` entries for a window that isn't beyond the span.
pub inline fn Totals.add_entries(edit self, window: Part, count: Int, entry_at: fn(Int) -> Entry) {
  claim @last_collected == old @last_collected

  done = if @window == window { add_small(edit @sums[..window_size], count, entry_at) } else { 0 }
  for index in done..count { @add(unpack(window, entry_at(index))) }
}

// Stops at an entry that's scaled or would overflow, and returns how many it added.
simd fn add_small(edit sums: [Quantity], count: Int, entry_at: fn(Int) -> Entry) -> Int {
  require sums.size == window_size

  for index in 0..count {
    packed = entry_at(index)
    if packed >= is_scaled or not add_to(edit sums[slot_of(packed)], quantity_of(packed)) {
      return index
    }
  }

  count
}

// Returns false if the sum wouldn't fit.
inline fn add_to(edit sum: Quantity, quantity: Quantity) -> Bool {
  sum = sum.checked_add(quantity) else return false
  true
}

fn Totals.note_overflow(edit self, part: Part) {
  claim @last_collected == old @last_collected

  @lowest_overflow = min(@lowest_overflow else part, part)
}

inline fn Totals.slot(self, part: Part) -> Int? {
  if @window is some(start) {
    return if part >= start { part - start } else { none }
  }

  @listed.find(part)
}
