// The message that the sweep sends forward to a part that it hasn't reached yet.
import ./mistakes { BadTotal }

pub type Part = Int where it >= 0
pub type Positive = Int where it >= 1
pub data Demand { part: Part, quantity: Positive }

// Adds to the quantity that's wanted of a part. A total never wraps around.
pub inline fn add_up(part: Part, total: Int, more: Positive) -> Positive {
  require total >= 0
  claim fails == (total + more > Int.max_value())
  claim if succeeds { result == total + more }

  total.checked_add(more) else fail BadTotal.too_large(part)
}
