// How much of a part to order, once all the demand for it is known.

must not panic

pub type Quantity = Int where it >= 0
pub type LotSize = Int where it >= 1

// Whether `ordered` is whole lots that cover the shortage, and one lot fewer wouldn't.
pub spec fn is_smallest_order(ordered: Int, needed: Int, stock: Int, lot: Int) -> Bool {
  lot >= 1
    and ordered >= 0
    and ordered % lot == 0
    and stock + ordered >= needed
    and (ordered == 0 or stock + ordered - lot < needed)
}

// There's only one such order. So orders for several dates that add up to it match the list's.
pub proof fn smallest_order_is_unique(one: Int, other: Int, needed: Int, stock: Int, lot: Int) {
  require is_smallest_order(one, needed, stock, lot), is_smallest_order(other, needed, stock, lot)
  claim one == other
}

// Returns how many to buy or make, or none if that's more than a Quantity can hold.
pub fn order_quantity(needed: Quantity, stock: Quantity, lot: LotSize) -> Quantity? {
  // The order is whole lots, it covers the shortage, and no smaller number of lots would.
  claim if result is some(ordered) { ordered % lot == 0 and stock + ordered >= needed }
  claim if result is some(ordered) {
    every count: Quantity {
      if stock + count * lot >= needed { ordered <= count * lot }
    }
  }

  claim if result is some(ordered) { is_smallest_order(ordered, needed, stock, lot) }

  // Nothing is bought that stock could supply, and a whole lot is never left over.
  claim if stock >= needed { result == 0 }
  claim if result is some(ordered) and ordered > 0 { stock + ordered - needed < lot }

  // It's only refused if the most lots that a Quantity can hold would be too few.
  claim (result is none) == (stock + Int.max_value() / lot * lot < needed)

  if stock >= needed { return 0 }
  try ((needed - stock - 1) / lot + 1).checked_mul(lot)
}
