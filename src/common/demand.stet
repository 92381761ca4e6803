// The message that the sweep sends forward to a part that it hasn't reached yet.

pub type Part = Int where it >= 0
pub type Positive = Int where it >= 1
pub data Demand { part: Part, quantity: Positive }

pub spec fn Demand.amount_of(self, part: Int) -> Int {
  if part == @part { @quantity } else { 0 }
}

// How much of `part` the demands are for, in all.
pub spec fn total_for(demands: [Demand], part: Int) -> Int {
  claim result >= 0

  demands.sum(demand => demand.amount_of(part))
}
