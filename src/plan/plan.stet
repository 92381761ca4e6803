// The sweep with dates. Like the list's, it's one pass over the parts and the bill, and it finds
// mistakes in the same order. It takes one core.
import ../common/checksum { Checksum }
import ../common/components { FoundAhead, component_demand, is_ahead, report_all_ahead }
import ../common/demand { Part }
import ../common/lots { LotSize }
import ../common/mistakes { BadLine, BadPart }
import ../common/output { Contents, buffer_bytes }
import ../common/source { Sources }
import ./calendar { Calendar }
import ./netting { Item, Step }
import ./plan_budget { PlanBudget }
import ./plan_lines
import ./plan_queue { PlanQueue }
import ./row_reader { BillRow, OrderRow, PartRow, RowReader, parse_bill, parse_order, parse_part }
import ./schedule { Dated }
import ./spool { Spool, SpoolWriter }

type Planner {
  queue: PlanQueue,
  contents: Contents,
  text: SpoolWriter,
  calendar: Calendar = Calendar.new(),
  last_visited: Int = -1,
  posted: Checksum = Checksum.new(),
  collected: Checksum = Checksum.new(),
}

// Returns the lines that the plan is to have. Every component that's ahead of its assembly is
// passed to `report`.
pub fn run(
  take sources: Sources,
  contents: Contents,
  temp: Path,
  budget: PlanBudget,
  report: fn(BadLine),
) -> Spool {
  var planner = Planner {
    queue: PlanQueue.new(temp, budget),
    contents,
    text: SpoolWriter.new(temp, buffer_bytes),
  }

  planner.post_orders(RowReader.new(take sources.orders, budget.page_bytes, parse_order))
  var parts = RowReader.new(take sources.parts, budget.page_bytes, parse_part)
  var bill = RowReader.new(take sources.bill, budget.page_bytes, parse_bill)
  planner.visit_parts(edit parts, edit bill) catch FoundAhead(_) {
    report_all_ahead(
      edit parts,
      (edit rest) => rest.discard(),
      () => search_bill(edit bill, report),
    )
  }

  planner.finish()
}

fn Planner.post_orders(edit self, take orders: RowReader<OrderRow>) {
  while orders.next() is some(order) {
    if order.quantity == 0 { continue }
    dates = [Dated { day: order.due, quantity: 1 }]
    @queue.post(order.part, order.quantity, schedule.pack(dates))
    @posted.add_dated(order.part, order.quantity, checksum_of(dates))
  }
}

fn Planner.visit_parts(edit self, edit parts: RowReader<PartRow>, edit bill: RowReader<BillRow>) {
  while parts.next() is some(PartRow { part, stock, lot, lead }) {
    if part <= @last_visited { fail parts.mistake(:part_out_of_order(part, @last_visited)) }
    lot_size = LotSize.of(lot) else fail parts.mistake(:empty_lot)
    @visit(Item { part, stock, lot: lot_size, lead }, edit bill)
  }

  if bill.peek() is some(row) { fail bill.mistake(:misplaced_assembly(row.assembly)) }
}

fn Planner.visit(edit self, item: Item, edit bill: RowReader<BillRow>) {
  // No part is visited twice.
  proved require item.part > @last_visited
  claim if succeeds { @last_visited == item.part }

  // Its lines and its components' demand both come from the steps that were worked out for it.
  claim if succeeds { plan_lines.add_steps returned _ }
  claim before plan_lines.add_steps(_, part, listed, _, _) {
    part == item.part and last netting.steps_for(item, _) returned listed
  }

  claim before Planner.post_components(_, assembly, made, _) {
    assembly == item.part and last netting.steps_for(item, _) returned made
  }

  // It only counts as made if its components have been posted.
  claim before plan_lines.add_steps(_, _, _, is_made, _) {
    is_made == (Planner.post_components returned _)
  }

  if @queue.lowest() is some(lowest) and lowest < item.part { fail BadPart.unknown_part(lowest) }
  @last_visited = item.part
  @queue.deliver(item.part, (packed, each) => @calendar.add(packed, each))
  steps = netting.steps_for(item, @calendar.take_needs())

  var needed = Checksum.new()
  for step in steps { needed.add(step.due, step.needed) }
  @collected.add_dated(item.part, 1, needed)

  is_assembly = bill.peek() is some(row) and row.assembly <= item.part
  if is_assembly { @post_components(item.part, steps, edit bill) }
  plan_lines.add_steps(edit @text, item.part, steps, is_assembly, @contents)
}

// Passes the assembly's rows of the bill. Its components are needed on the dates that it's begun.
fn Planner.post_components(
  edit self,
  assembly: Part,
  steps: [Step],
  edit bill: RowReader<BillRow>,
) {
  claim @last_visited == old @last_visited
  claim before PlanQueue.post(_, component, _, _) { component > assembly }

  // If any of it is to be made, some component is needed for it.
  claim if succeeds and steps.any(step => step.order_by is not none) { PlanQueue.post returned _ }

  starts = steps.filter_map(step => Dated { day: try step.order_by, quantity: step.ordered })
  packed = if starts.is_empty() { [] } else { schedule.pack(starts) }
  (largest, dates) = (starts.max_by(start => start.quantity)?.quantity else 0, checksum_of(starts))
  var has_component = false
  while bill.peek() is some(row) and row.assembly <= assembly {
    if row.assembly < assembly { fail bill.mistake(:misplaced_assembly(row.assembly)) }

    // If the largest order's demand fits, so does every date's.
    if component_demand(assembly, row.component, row.quantity, largest) is not none {
      @queue.post(row.component, row.quantity, packed)
      @posted.add_dated(row.component, row.quantity, dates)
      has_component = true
    }

    _ = bill.next()
  }

  if not starts.is_empty() and not has_component { fail BadPart.made_from_nothing(assembly) }
}

fn Planner.finish(take self) -> Spool {
  if @queue.lowest() is some(part) { fail BadPart.unknown_part(part) }
  if @collected != @posted { panic("the demand that was collected isn't what was posted") }
  @text.finish()
}

fn checksum_of(dates: [Dated]) -> Checksum {
  var found = Checksum.new()
  for dated in dates { found.add(dated.day, dated.quantity) }
  found
}

// Reports each component that's ahead, from the row that stopped the sweep.
fn search_bill(edit bill: RowReader<BillRow>, report: fn(BadLine)) {
  while bill.next() is some(BillRow { assembly, component, .. }) {
    if is_ahead(component, assembly) { report(bill.mistake(:component_ahead(component, assembly))) }
  }
}
