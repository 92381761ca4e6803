// The message that the sweep sends forward to a part that it hasn't reached yet.
import ./mistakes { BadTotal }

pub type Part = Int where it >= 0
pub type Positive = Int where it >= 1
pub data Demand { part: Part, quantity: Positive }

// Part numbers are divided into windows. The demand for a window is added up in a table that fits
// in the processor's cache, so the queue only has to put windows in order.
pub const window_bits = 16
pub const window_size = 1 << window_bits

pub inline fn window_start(part: Part) -> Part { part & ~(window_size - 1) }

pub inline fn window_end(part: Part) -> Part { part | (window_size - 1) }

// Adds to the quantity that's wanted of a part. A total never wraps around.
pub inline fn add_up(part: Part, total: Int, more: Positive) -> Positive {
  require total >= 0
  claim fails == (total + more > Int.max_value())
  claim if succeeds { result == total + more }

  total.checked_add(more) else fail BadTotal.too_large(part)
}
