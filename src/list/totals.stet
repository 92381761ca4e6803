// The total demand for each part of the span that the sweep is in.
//
// Where part numbers are close together, a span is one window, and a part's number is its place in
// the table. Elsewhere it's as many whole windows as there are parts at hand for, and a part is
// looked up among those.
//
// The totals remember the last part that was collected. Callers have to prove that they only
// collect beyond that, so no part is processed twice. For the claims, they also remember all the
// demand that has been added, and every part that has been collected.
import ../common/demand { Demand, Part }
import ../common/lots { Quantity }
import ../common/mistakes { BadPart }
import ./directory { Directory, is_rising }
import ./windows {
  Entry, entry_quantity, entry_slot, is_scaled, quantity_of, slot_of, unpack, window_end,
  window_size, window_start,
}

// With fewer parts than this, a window isn't worth a span of its own.
const dense_parts = 512

pub type Totals {
  pub readonly last_collected: Int = -1,
  pub readonly end: Int = -1,           // the span's last part number
  window: Part? = none,                 // the span's first part number, if it's one window
  listed: Directory = Directory.new(),  // otherwise its parts
  position: Size = 0,                   // of the next of those to be collected
  sums: List<Quantity> = List.filled(window_size, 0),
  lowest_overflow: Part? = none,
  lowest_unknown: Part? = none,  // of the parts that have demand but no place in the table
  pub readonly added: ProofOnly<List<Addition>> = proof_only([]),
  pub readonly collected: ProofOnly<List<Int>> = proof_only([]),
}
  claim is_rising(@collected) and every part in @collected { part <= @last_collected }
  claim @sums.size == window_size
  claim if @window is some(start) { start % window_size == 0 and @end == start + window_size - 1 }
  claim if @window is none {
    every slot in @listed.parts.size..window_size { @sums[slot] == 0 }
  }

  // Until a part is collected, the table has just what was added for it, or else a mistake is
  // noted.
  claim every part: Part {
    if not @collected.has(part) { is_kept(self, part, sum_for(@added, part)) }
  }

  // The table never has more than was added, so an overflow is only noted for a total that's too
  // large.
  claim every part: Part { held_for(self, part) <= sum_for(@added, part) }
  claim if @lowest_overflow is some(part) { sum_for(@added, part) > Int.max_value() }
  claim if @lowest_unknown is some(part) { part <= @end }

// Demand as the claims see it, where its sums have no limit.
pub spec data Addition { part: Int, quantity: Int }

pub spec fn sum_for(added: [Addition], part: Int) -> Int {
  added.sum(addition => if addition.part == part { addition.quantity } else { 0 })
}

// Whether the table accounts for a total of this much for the part.
spec fn is_kept(totals: Totals, part: Int, total: Int) -> Bool {
  slot = place_of(totals.window, totals.listed.parts, part)
    else return total == 0 or is_within(totals.lowest_unknown, part)
  sum = totals.sums.get(slot) else return false
  sum == total or (sum < total and is_within(totals.lowest_overflow, part))
}

spec fn held_for(totals: Totals, part: Int) -> Int {
  slot = place_of(totals.window, totals.listed.parts, part) else return 0
  totals.sums.get(slot) else 0
}

spec fn place_of(window: Part?, listed: [Int], part: Int) -> Int? {
  start = window else return listed.find(part)
  if start <= part < start + window_size { part - start } else { none }
}

spec fn is_within(lowest: Part?, limit: Int) -> Bool { lowest is some(part) and part <= limit }

// Whether nothing has been added or collected in between.
pub spec fn has_same_history(before: Totals, after: Totals) -> Bool {
  after.last_collected == before.last_collected
    and after.added == before.added
    and after.collected == before.collected
}

pub fn Totals.new() -> Totals {
  claim result.last_collected == -1 and result.end == -1 and result.collected.size == 0

  Totals {}
}

// Starts the span of the first of `parts`, which is beyond the current one. The rest are those that
// come next in the list of parts.
pub fn Totals.open(edit self, parts: [Int]) {
  claim has_same_history(old self, self)
  claim if succeeds { @end >= parts[0] } else { @end == old @end }
  claim if fails BadPart.too_large(named) { sum_for(@added, named) > Int.max_value() }

  @close()
  first = window_start(parts[0])
  if not (parts.get(dense_parts) is some(later) and window_start(later) == first) {
    var rising = 1
    while rising < min(parts.size, window_size) and parts[rising - 1] < parts[rising] {
      rising += 1
    }

    // The last window is left out, since it may have more parts.
    next = window_start(parts[rising - 1])
    if next > first {
      @listed.fill(parts[..parts[..rising].partition_point(part => part < next)])
      @end = next - 1
      return
    }
  }

  (@window, @end) = (first, window_end(first))
}

// Starts a span that has no parts, and covers all the numbers that are left.
pub fn Totals.open_rest(edit self) {
  claim has_same_history(old self, self)
  claim @end == if succeeds { Int.max_value() } else { old @end }
  claim if fails BadPart.too_large(named) { sum_for(@added, named) > Int.max_value() }

  @close()
  @end = Int.max_value()
}

// Fails if the span has demand that wasn't collected.
pub fn Totals.close(edit self) {
  claim has_same_history(old self, self) and @end == old @end
  claim if fails BadPart.too_large(named) { sum_for(@added, named) > Int.max_value() }
  claim if succeeds {
    every part: Part { @collected.has(part) or sum_for(@added, part) == 0 }
  }

  claim if succeeds {
    @window is none and @listed.parts.size == 0 and @lowest_unknown is none
  }

  @check_through(@end)

  // Demand that came too late would otherwise be left for a part of the next span.
  if first_nonzero(@sums[..@listed.parts.size]) is not none { panic("demand wasn't collected") }
  if @lowest_overflow is some(part) { fail BadPart.too_large(part) }
  (@window, @position) = (none, 0)
  @listed.fill([])
}

// Fails if the sweep has passed over a part that has demand. `collect` leaves that to be found
// later, so call this before reporting any other mistake.
pub fn Totals.check_passed(self) { @check_through(@last_collected) }

fn Totals.check_through(self, limit: Int) {
  claim if succeeds { not is_within(@lowest_unknown, limit) }
  claim if succeeds and @window is some(start) {
    every slot in 0..min(limit - start + 1, window_size) { @sums[slot] == 0 }
  }

  if @lowest_unknown is some(part) and part <= limit { fail BadPart.unknown_part(part) }
  if @window is some(start) and limit >= start {
    if first_nonzero(@sums[..=limit - start]) is some(slot) {
      fail BadPart.unknown_part(start + slot)
    }
  }
}

simd fn first_nonzero(sums: [Quantity]) -> Int? {
  claim if result is none {
    every sum in sums { sum == 0 }
  }

  var any = 0
  for sum in sums { any |= sum }

  if any == 0 { none } else { sums.find_where(sum => sum != 0) }
}

// Removes and returns all the demand for the span's next part.
pub fn Totals.collect(edit self, part: Part) -> Quantity {
  require part <= @end
  proved require part > @last_collected
  claim @last_collected == part and @collected == old @collected + [part]
  claim @added == old @added and @end == old @end and part <= @end
  claim if succeeds { result == sum_for(@added, part) }

  // It only fails for a total that wouldn't fit: this part's, or that of one that was passed over.
  claim if fails BadPart.too_large(named) {
    named <= part and sum_for(@added, named) > Int.max_value()
  }

  slot = slot_in(@window, @listed, part) else panic("the part isn't in the span")
  (@last_collected, @position) = (part, slot + 1)
  @collected = proof_only(@collected + [part])
  needed = replace(edit @sums[slot], 0)
  if @lowest_overflow is some(lowest) and lowest <= part { fail BadPart.too_large(lowest) }
  needed
}

// Offers the demand for each of the span's next `parts` to `accept`, with the part's index, and
// collects it if that returns true. It stops at a part that isn't accepted, that's out of order or
// above `limit`, or for which `collect` would fail. Returns how many it collected.
pub inline fn Totals.collect_while(
  edit self,
  parts: [Int],
  limit: Int,
  accept: fn(Int, Part, Quantity) -> Bool,
) -> Int {
  // Each part that it collects is after all that were collected before.
  claim 0 <= result <= parts.size
  claim @last_collected == if result == 0 { old @last_collected } else { parts[result - 1] }
  claim every index in 0..result {
    parts[index] > if index == 0 { old @last_collected } else { parts[index - 1] }
  }

  claim @collected == old @collected + parts[..result]
  claim @added == old @added and @end == old @end
  claim every index in 0..result { parts[index] <= min(limit, @end) }

  last = min(min(limit, @end), if @lowest_overflow is some(part) { part - 1 } else { limit })
  edit sums = @sums[..window_size]
  (position, listed) = (@position, @listed.parts[..])
  count = if @window is some(start) {
    collect_rising(
      parts,
      edit @last_collected,
      last,
      edit sums,
      (_, part) => if part >= start { part % window_size } else { none },
      accept,
    )
  } else {
    collect_rising(
      parts,
      edit @last_collected,
      last,
      edit sums,
      (index, part) => if listed.get(position + index) == part { position + index } else { none },
      accept,
    )
  }

  @position += count
  @collected = proof_only(@collected + parts[..count])
  count
}

inline fn collect_rising(
  parts: [Int],
  edit last_collected: Int,
  limit: Int,
  edit sums: [Quantity],
  slot_for: fn(Int, Part) -> Int?,
  accept: fn(Int, Part, Quantity) -> Bool,
) -> Int {
  // No two parts have the same slot.
  proved require every later in 0..parts.size {
    every earlier in 0..later {
      if 0 <= parts[earlier] < parts[later] <= limit
          and slot_for(earlier, parts[earlier]) is some(slot) {
        slot_for(later, parts[later]) != slot
      }
    }
  }

  claim 0 <= result <= parts.size
  claim last_collected == if result == 0 { old last_collected } else { parts[result - 1] }
  claim every index in 0..result {
    parts[index] > if index == 0 { old last_collected } else { parts[index - 1] }
  }

  for index, part in parts {
    // The sums that are still to be offered are as they were.
    invariant last_collected >= old last_collected
    invariant every later in index..parts.size {
      if max(last_collected, -1) < parts[later] <= limit
          and slot_for(later, parts[later]) is some(ahead) {
        sums.get(ahead) == (old sums).get(ahead)
      }
    }

    if part <= last_collected or part > limit { return index }
    slot = slot_for(index, part) else return index
    if not accept(index, part, sums[slot]) { return index }
    (sums[slot], last_collected) = (0, part)
  }

  parts.size
}

// Adds demand for a part that isn't beyond the span.
pub inline fn Totals.add(edit self, demand: Demand) {
  claim @added == old @added + [Addition { part: demand.part, quantity: demand.quantity }]
  claim has_only_added(old self, self)

  @added = proof_only(@added + [Addition { part: demand.part, quantity: demand.quantity }])
  slot = slot_in(@window, @listed, demand.part) else {
    if demand.part > @end { panic("demand came before its span") }
    return lower(edit @lowest_unknown, demand.part)
  }

  if not add_to(edit @sums[slot], demand.quantity) { lower(edit @lowest_overflow, demand.part) }
}

// Whether it's the same span, and nothing has been collected in between.
pub spec fn has_only_added(before: Totals, after: Totals) -> Bool {
  after.last_collected == before.last_collected
    and after.collected == before.collected
    and after.end == before.end
}

// Adds `count` entries for a window that isn't beyond the span.
pub inline fn Totals.add_entries(edit self, window: Part, count: Size, entry_at: fn(Int) -> Entry) {
  require window % window_size == 0
  claim has_only_added(old self, self)
  claim @added.size == old @added.size + count and (old @added).is_prefix_of(@added)
  claim every index in 0..count {
    @added[old @added.size + index] == addition_of(window, entry_at(index))
  }

  spec first = @added.size
  done = if @window == window {
    add_small(edit @sums[..window_size], count, entry_at, edit @added, proof_only(window))
  } else {
    0
  }

  for index in done..count {
    invariant every earlier in 0..index {
      @added[first + earlier] == addition_of(window, entry_at(earlier))
    }

    @add(unpack(window, entry_at(index)))
  }
}

pub spec fn addition_of(window: Int, packed: Entry) -> Addition {
  Addition { part: window + entry_slot(packed), quantity: entry_quantity(packed) }
}

// Stops at an entry that's scaled or would overflow, and returns how many it added. The last two
// parameters are only for the claims.
simd fn add_small(
  edit sums: [Quantity],
  count: Size,
  entry_at: fn(Int) -> Entry,
  edit added: ProofOnly<List<Addition>>,
  window: ProofOnly<Int>,
) -> Int {
  require sums.size == window_size
  claim 0 <= result <= count
  claim added.size == old added.size + result and (old added).is_prefix_of(added)
  claim every index in 0..result {
    added[old added.size + index] == addition_of(window, entry_at(index))
  }

  claim every part: Int {
    has_grown(old sums, sums, part - window, sum_for(added, part) - sum_for(old added, part))
  }

  for index in 0..count {
    invariant added.size == old added.size + index and (old added).is_prefix_of(added)

    packed = entry_at(index)
    if packed >= is_scaled or not add_to(edit sums[slot_of(packed)], quantity_of(packed)) {
      return index
    }

    added = proof_only(added + [addition_of(window, packed)])
  }

  count
}

spec fn has_grown(before: [Quantity], after: [Quantity], slot: Int, amount: Int) -> Bool {
  amount >= 0 and amount == (after.get(slot) else 0) - (before.get(slot) else 0)
}

// Returns false if the sum wouldn't fit.
inline fn add_to(edit sum: Quantity, quantity: Quantity) -> Bool {
  claim result == (old sum + quantity <= Int.max_value())
  claim sum == if result { old sum + quantity } else { old sum }

  sum = sum.checked_add(quantity) else return false
  true
}

fn lower(edit lowest: Part?, part: Part) { lowest = min(lowest else part, part) }

inline fn slot_in(window: Part?, listed: Directory, part: Part) -> Int? {
  claim result == place_of(window, listed.parts, part)

  start = window else return listed.find(part)
  if 0 <= part - start < window_size { part - start } else { none }
}
