// A slow and obvious queue of demand, for the tests of the fast ones.
import ./demand { Demand, Part }

pub type PlainQueue { pub totals: Map<Int, Int> = Map() }

pub fn PlainQueue.push(edit self, demand: Demand) {
  @totals.get_or_insert(demand.part, 0) += demand.quantity
}

pub fn PlainQueue.pop_through(edit self, limit: Part) -> Demand? {
  part = try @totals.keys().min()
  if part > limit { return none }
  Demand { part, quantity: try @totals.swap_remove(part) }
}

// A distance between parts. It's of any magnitude, but has few values, so parts often coincide.
pub data Distance { multiple: Multiple, shift: Shift }
pub type Multiple = Int where 0 <= it <= 3
pub type Shift = Int where 0 <= it <= 61

pub fn Distance.after(self, part: Part) -> Part { part.saturating_add(@multiple << @shift) }
