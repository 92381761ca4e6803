// The sweep: one pass over the parts and the bill, which are both in order of part number.
import ./budget { Budget }
import ./demand { Demand, Part }
import ./lots { LotSize, Quantity, order_quantity }
import ./mistakes { BadLine, BadTotal }
import ./queue { Queue }
import ./rows { Row, Rows }

pub data Inputs { parts: Rows<3>, bill: Rows<3>, orders: Rows<2> }

// What the orders require of one part. `ordered` is how many to make if it's an assembly, and
// otherwise how many to buy.
pub data Requirement {
  part: Part,
  needed: Quantity,
  stock: Quantity,
  ordered: Quantity,
  is_assembly: Bool,
}

// Calls `emit` for each part that's needed, in order. If it fails, what was emitted may be wrong.
pub fn run<E>(edit inputs: Inputs, temp: Path, budget: Budget, emit: fn(Requirement) fails E) {
  var queue = Queue.new(temp, budget)
  post_orders(edit inputs.orders, edit queue)

  while inputs.parts.next() is some(row) {
    [part, stock, lot_size] = row.numbers
    previous = queue.last_collected
    if part <= previous {
      fail BadLine { input: :parts, line: row.line, problem: :part_out_of_order(part, previous) }
    }

    lot = LotSize.of(lot_size)
      else fail BadLine { input: :parts, line: row.line, problem: :empty_lot }
    needed = queue.collect(part)
    ordered = order_quantity(needed, stock, lot) else fail BadTotal.too_large(part)
    is_assembly = post_components(edit inputs.bill, part, ordered, edit queue)
    if needed > 0 {
      emit(Requirement { part, needed, stock, ordered, is_assembly })
    }
  }

  if inputs.bill.peek() is some(row) { fail misplaced_assembly(row) }
  queue.finish()
}

// Orders may come in any order, since the queue sorts them.
fn post_orders(edit orders: Rows<2>, edit queue: Queue) {
  proved require queue.last_collected == -1

  while orders.next() is some(row) {
    [part, quantity] = row.numbers
    if quantity > 0 { queue.post(Demand { part, quantity }) }
  }
}

// Reads a part's rows of the bill, and posts what it takes to make `ordered` of it. Returns whether
// it has any rows.
fn post_components(edit bill: Rows<3>, part: Part, ordered: Quantity, edit queue: Queue) -> Bool {
  proved require queue.last_collected == part

  var is_assembly = false
  while bill.peek() is some(row) and row.numbers[0] <= part {
    if row.numbers[0] < part { fail misplaced_assembly(row) }
    if component_demand(row, ordered) is some(demand) { queue.post(demand) }
    bill.advance()
    is_assembly = true
  }

  is_assembly
}

// Returns the demand that one row of the bill creates, when `ordered` of its assembly are made.
inline fn component_demand(row: Row<3>, ordered: Quantity) -> Demand? {
  // A component that isn't after its assembly is reported, even if none of it is needed.
  claim (fails BadLine(_)) == (row.numbers[1] <= row.numbers[0])
  claim if fails BadTotal(_) { ordered * row.numbers[2] > Int.max_value() }
  claim if succeeds { (result?.quantity else 0) == ordered * row.numbers[2] }
  claim if succeeds and result is some(demand) { demand.part == row.numbers[1] }

  [_, component, per_assembly] = row.numbers
  if component_ahead(row) is some(mistake) { fail mistake }
  quantity = ordered.checked_mul(per_assembly) else fail BadTotal.too_large(component)
  if quantity > 0 { Demand { part: component, quantity } } else { none }
}

// Reads on through the bill to the next component that's ahead of its assembly. A sweep that stops
// at one leaves its row unread.
pub fn next_component_ahead(edit bill: Rows<3>) -> BadLine? {
  while bill.next() is some(row) {
    if component_ahead(row) is some(mistake) { return mistake }
  }

  none
}

inline fn component_ahead(row: Row<3>) -> BadLine? {
  [assembly, component, _] = row.numbers
  if component > assembly { return none }
  BadLine { input: :bill, line: row.line, problem: :component_ahead(component, assembly) }
}

fn misplaced_assembly(row: Row<3>) -> BadLine {
  BadLine { input: :bill, line: row.line, problem: :misplaced_assembly(row.numbers[0]) }
}
