// The sweep: one pass over the parts and the bill, which are both in order of part number.
import ./budget { Budget }
import ./demand { Demand, Part }
import ./ledger { Ledger, Requirement }
import ./lots { LotSize, Quantity, order_quantity }
import ./mistakes { BadLine, BadTotal }
import ./queue { Queue }
import ./rows { Row, Rows }
import ./totals { Totals }

pub data Inputs { parts: Rows<3>, bill: Rows<3>, orders: Rows<2> }

// Adds each part's requirement to the ledger, in order. If it fails, those may be wrong.
pub fn run(edit inputs: Inputs, temp: Path, budget: Budget, edit ledger: Ledger) {
  var queue = Queue.new(temp, budget), totals = Totals.new()
  post_orders(edit inputs.orders, edit queue)
  visit_parts(edit inputs, edit queue, edit totals, edit ledger) catch failure {
    totals.check_passed()
    fail failure
  }

  totals.open_rest()
  queue.deliver(edit totals)
  totals.close()
}

fn visit_parts(edit inputs: Inputs, edit queue: Queue, edit totals: Totals, edit ledger: Ledger) {
  while inputs.parts.peek() is some(row) {
    [part, stock, lot_size] = row.numbers
    previous = totals.last_collected
    if part <= previous {
      fail BadLine { input: :parts, line: row.line, problem: :part_out_of_order(part, previous) }
    }

    lot = LotSize.of(lot_size)
      else fail BadLine { input: :parts, line: row.line, problem: :empty_lot }
    if part > totals.end {
      totals.open(inputs.parts.upcoming())
      queue.deliver(edit totals)
    }

    inputs.parts.advance()
    needed = totals.collect(part)
    ordered = order_quantity(needed, stock, lot) else fail BadTotal.too_large(part)
    is_assembly = post_components(edit inputs.bill, part, ordered, edit queue, edit totals)
    _ = ledger.make_room()
    ledger.add(Requirement { part, needed, stock, ordered, is_assembly })
  }

  if inputs.bill.peek() is some(row) { fail misplaced_assembly(row) }
}

// Orders may come in any order, since the queue sorts them.
fn post_orders(edit orders: Rows<2>, edit queue: Queue) {
  while orders.next() is some(row) {
    [part, quantity] = row.numbers
    if quantity > 0 { queue.post(Demand { part, quantity }) }
  }
}

// Reads a part's rows of the bill, and posts what it takes to make `ordered` of it. Returns whether
// it has any rows.
fn post_components(
  edit bill: Rows<3>,
  part: Part,
  ordered: Quantity,
  edit queue: Queue,
  edit totals: Totals,
) -> Bool {
  proved require totals.last_collected == part

  var is_assembly = false
  while bill.peek() is some(row) and row.numbers[0] <= part {
    if row.numbers[0] < part { fail misplaced_assembly(row) }
    if component_demand(row, ordered) is some(demand) { post(demand, edit queue, edit totals) }
    bill.advance()
    is_assembly = true
  }

  is_assembly
}

inline fn post(demand: Demand, edit queue: Queue, edit totals: Totals) {
  proved require demand.part > totals.last_collected
  claim totals.last_collected == old totals.last_collected

  if demand.part <= totals.end { totals.add(demand) } else { queue.post(demand) }
}

// Returns the demand that one row of the bill creates, when `ordered` of its assembly are made.
inline fn component_demand(row: Row<3>, ordered: Quantity) -> Demand? {
  // A component that isn't after its assembly is reported, even if none of it is needed.
  claim (fails BadLine(_)) == (row.numbers[1] <= row.numbers[0])
  claim if fails BadTotal(_) { ordered * row.numbers[2] > Int.max_value() }
  claim if succeeds { (result?.quantity else 0) == ordered * row.numbers[2] }
  claim if succeeds and result is some(demand) { demand.part == row.numbers[1] }

  [_, component, per_assembly] = row.numbers
  if component_ahead(row) is some(mistake) { fail mistake }
  quantity = ordered.checked_mul(per_assembly) else fail BadTotal.too_large(component)
  if quantity > 0 { Demand { part: component, quantity } } else { none }
}

// Reads on through the bill to the next component that's ahead of its assembly. A sweep that stops
// at one leaves its row unread.
pub fn next_component_ahead(edit bill: Rows<3>) -> BadLine? {
  while bill.next() is some(row) {
    if component_ahead(row) is some(mistake) { return mistake }
  }

  none
}

inline fn component_ahead(row: Row<3>) -> BadLine? {
  [assembly, component, _] = row.numbers
  if component > assembly { return none }
  BadLine { input: :bill, line: row.line, problem: :component_ahead(component, assembly) }
}

fn misplaced_assembly(row: Row<3>) -> BadLine {
  BadLine { input: :bill, line: row.line, problem: :misplaced_assembly(row.numbers[0]) }
}
