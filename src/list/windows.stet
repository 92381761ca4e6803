// How the list groups part numbers, and packs their demand.
import ../common/demand { Demand, Part }
import ../common/lots { Quantity }

// Part numbers are divided into windows. The demand for a window is added up in a table that fits
// in the processor's cache, so the queue only has to put windows in order.
pub const window_bits = 16
pub const window_size = 1 << window_bits

pub inline fn window_start(part: Part) -> Part {
  claim result == part - part % window_size

  part & ~(window_size - 1)
}

pub inline fn window_end(part: Part) -> Part {
  claim result == part - part % window_size + window_size - 1

  part | (window_size - 1)
}

// Where the window is known, demand takes one word. Its low bits are the part's slot in the window,
// and the quantity is above those. A quantity that's too large for that takes two entries, and the
// top bit marks the one that counts in units of `window_size`.
pub type Entry = u64

pub const max_entry_quantity = Int.max_value() >> window_bits
pub const is_scaled = u64(1) << 63

// What an entry means, in plain arithmetic.
pub spec fn entry_slot(packed: Entry) -> Int { Int(packed) % window_size }

pub spec fn entry_quantity(packed: Entry) -> Int {
  if packed < is_scaled { return Int(packed) / window_size }
  (Int(packed) - Int(is_scaled)) / window_size * window_size
}

// How much the entries have for one slot of their window, in all.
pub spec fn total_at(entries: [Entry], slot: Int) -> Int {
  claim result >= 0

  entries.sum(packed => if entry_slot(packed) == slot { entry_quantity(packed) } else { 0 })
}

pub inline fn entry(part: Part, quantity: Int) -> Entry {
  require 0 <= quantity <= max_entry_quantity
  claim result == quantity * window_size + part % window_size

  u64((quantity << window_bits) | (part & (window_size - 1)))
}

inline fn scaled_entry(part: Part, units: Int) -> Entry {
  claim entry_slot(result) == part % window_size and entry_quantity(result) == units * window_size

  entry(part, units) | is_scaled
}

pub inline fn for_each_entry(demand: Demand, visit: fn(Entry)) {
  if demand.quantity <= max_entry_quantity { return visit(entry(demand.part, demand.quantity)) }
  (units, rest) = (demand.quantity / window_size, demand.quantity % window_size)
  visit(scaled_entry(demand.part, units))
  if rest > 0 { visit(entry(demand.part, rest)) }
}

// This is here for its claim: the entries for any demand add up to just that, and none is empty.
pub fn entries_of(demand: Demand) -> List<Entry> {
  claim every packed in result {
    entry_slot(packed) == demand.part % window_size and entry_quantity(packed) > 0
  }

  claim result.sum(packed => entry_quantity(packed)) == demand.quantity

  var entries = List<Entry>()
  for_each_entry(demand, packed => entries.push(packed))
  entries
}

pub inline fn slot_of(packed: Entry) -> Int {
  claim result == entry_slot(packed)

  Int(packed & (window_size - 1))
}

pub inline fn quantity_of(packed: Entry) -> Quantity {
  claim result == entry_quantity(packed)

  if packed < is_scaled { return Int(packed >> window_bits) }
  Int(packed & ~is_scaled) & ~(window_size - 1)
}

pub inline fn unpack(window: Part, packed: Entry) -> Demand {
  claim if window % window_size == 0 { result.part == window + entry_slot(packed) }
  claim result.quantity == entry_quantity(packed)

  Demand { part: window | slot_of(packed), quantity: quantity_of(packed) }
}
