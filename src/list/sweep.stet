// The sweep: one pass over the parts and the bill, which are both in order of part number.
import cores
import tasks
import ../common/checksum { Checksum }
import ../common/components { FoundAhead, component_demand, is_ahead, report_all_ahead }
import ../common/demand { Demand, Part }
import ../common/lots { LotSize, Quantity, order_quantity }
import ../common/mistakes { BadLine, BadPart }
import ../common/output { Contents }
import ../common/source { Sources }
import ./board { Board, Shared }
import ./budget { Budget }
import ./cursor { Cursor }
import ./ledger { Batches, Ledger, Requirement }
import ./links { earlier_groups_are_kept }
import ./queue { Queue }
import ./totals { Totals, has_only_added, sum_for }
import ./usual_parts
import ./visits { has_visited, is_too_large, lists_collected }
import ./workers { Worker }

type Sweep {
  worker: Worker,
  queue: Queue,
  totals: Totals = Totals.new(),
  unqueued: Checksum = Checksum.new(),  // of the demand that has gone straight to the totals
}
  // The open span's demand has been asked for, so the queue takes no more for a part that's passed.
  claim @totals.last_collected <= @totals.end and @queue.delivered() == @totals.end

// Grows by just what the sweep posts for `part`, whether that goes to its total or to the queue.
spec fn Sweep.posted(self, part: Int) -> Int { sum_for(@totals.added, part) + @queue.posted(part) }

// Returns the requirements that the list is to have, in order. Every component that's ahead of its
// assembly is passed to `report`.
pub fn run(
  take sources: Sources,
  contents: Contents,
  temp: Path,
  budget: Budget,
  report: concurrent fn(BadLine),
) -> Batches {
  changed = tasks.Notify.new()
  with Shared = Board.new(sources, budget, changed) {
    cores.each(budget.workers, index => {
      var worker = Worker.new(index, budget, temp, changed)
      if index > 0 { return worker.help() }
      var sweep = Sweep { worker, queue: Queue.new(temp, budget) }, bill = Cursor.new(:bill)
      list = sweep.make_list(edit bill, Ledger.new(contents, temp)) catch FoundAhead(_) {
        sweep.report_ahead(edit bill, report)
      }

      Shared.stop(list)
      sweep.worker.help()
    })

    Shared.take_list() else panic("the sweep left no list")
  }
}

fn Sweep.make_list(edit self, edit bill: Cursor, take ledger: Ledger) -> Batches {
  proved require @totals.end == -1 and lists_collected(ledger, @totals)
  proved require bill.waits_beyond(@totals.end)

  // The list is made from one requirement for each part that has any demand, in rising order.
  claim if succeeds {
    last Ledger.finish(finished) returned _ and lists_collected(finished, @totals)
  }

  claim if succeeds {
    every part: Part {
      @totals.collected.has(part) or sum_for(@totals.added, part) == 0
    }
  }

  // Nothing is refused as too large unless it is. `visit_part` claims that of the parts it visits.
  claim if fails BadPart.too_large(named) {
    Sweep.visit_parts failed BadPart.too_large(_) or sum_for(@totals.added, named) > Int.max_value()
  }

  @post_orders()
  @visit_parts(edit bill, edit ledger) catch failure {
    @totals.check_passed()
    fail failure
  }

  @totals.open_rest()
  @queue.deliver(edit @totals, edit @worker)
  @totals.close()
  if ledger.needed != @unqueued.plus(@queue.posted_checksum()) {
    panic("the demand that was collected isn't what was posted")
  }

  ledger.finish()
}

// Orders may come in any order, since the queue sorts them.
fn Sweep.post_orders(edit self) {
  proved require @totals.end == -1
  claim identical(@totals, old @totals)

  var orders = Cursor.new(:orders)
  while orders.has_more(edit @worker, page => Shared.recycle_page(page)) {
    rows = orders.page.rows
    for row in 0..rows.size {
      (part, quantity) = (rows.columns[0][row], rows.columns[1][row])
      if quantity > 0 { @queue.post(Demand { part, quantity }) }
      @queue.send_if_full(edit @worker)
    }

    orders.position = orders.page.rows.size
  }
}

fn Sweep.visit_parts(edit self, edit bill: Cursor, edit ledger: Ledger) {
  proved require bill.waits_beyond(@totals.end) and lists_collected(ledger, @totals)
  claim if succeeds { lists_collected(ledger, @totals) }

  // The whole bill has been passed, and none of its demand is still waiting.
  claim if succeeds {
    bill.is_over and every part: Part { bill.waiting(part) == 0 }
  }

  // Only `visit_part` may find a need or an order too large.
  claim if fails BadPart.too_large(_) { Sweep.visit_part failed BadPart.too_large(_) }

  var parts = Cursor.new(:parts)
  while parts.has_more(edit @worker, page => Shared.recycle_page(page)) {
    // Between parts, what's waiting in the bill is all for later spans, and the list is up to date.
    invariant bill.waits_beyond(@totals.end) and lists_collected(ledger, @totals)

    start = parts.position
    usual_parts.visit(edit parts, edit bill, edit @totals, edit ledger)
    if parts.position == start {
      @visit_part(edit parts, edit bill, edit ledger)
    } else if not bill.is_over and bill.assembly() < @totals.last_collected {
      fail misplaced_assembly(bill)
    }
  }

  if @has_group(edit bill) { fail misplaced_assembly(bill) }
}

// This is the plain way to visit a part, which decides about any that the fast path leaves.
fn Sweep.visit_part(edit self, edit parts: Cursor, edit bill: Cursor, edit ledger: Ledger) {
  require parts.position < parts.page.rows.size
  proved require bill.waits_beyond(@totals.end)
  claim if succeeds {
    bill.waits_beyond(@totals.end) and parts.position == old parts.position + 1
  }

  claim if succeeds {
    has_visited(parts.page.rows, old parts.position, parts.position, @totals, old ledger, ledger)
  }

  claim if succeeds and lists_collected(old ledger, old @totals) {
    lists_collected(ledger, @totals)
  }

  // The part is an assembly if it has any groups, and they're given the order that's in the list.
  claim if succeeds and ledger.given.last() is some(listed) {
    listed.is_assembly == (Sweep.post_group called)
      and every Sweep.post_group(_, _, assembly, order) returned _ {
        assembly == listed.part and order == listed.ordered
      }
  }

  // A part that's short is bought, or else some component is needed for it.
  claim if succeeds and ledger.given.last() is some(listed) and listed.needed > listed.stock {
    listed.ordered > 0 and (not listed.is_assembly or Sweep.post_group returned true)
  }

  // A need or an order is only refused if it wouldn't fit.
  claim if fails BadPart.too_large(named) { is_too_large(named, parts, bill, @totals) }

  (row, columns) = (parts.position, parts.page.rows.columns)
  (part, stock, previous) = (columns[0][row], columns[1][row], @totals.last_collected)
  if part <= previous { fail parts.mistake(row, :part_out_of_order(part, previous)) }
  lot = LotSize.of(columns[2][row]) else fail parts.mistake(row, :empty_lot)
  if part > @totals.end { @open_span(columns[0][row..parts.page.rows.size], edit bill) }

  needed = @totals.collect(part)
  ordered = order_quantity(needed, stock, lot) else fail BadPart.too_large(part)
  var is_assembly = false, has_component = false
  while @has_group(edit bill) and bill.assembly() <= part {
    invariant has_component == (Sweep.post_group returned true)

    if bill.assembly() < part { fail misplaced_assembly(bill) }
    if @post_group(edit bill, part, ordered) { has_component = true }
    is_assembly = true
  }

  if is_assembly and ordered > 0 and not has_component { fail BadPart.made_from_nothing(part) }

  _ = ledger.make_room()
  ledger.add(Requirement { part, needed, stock, ordered, is_assembly })
  parts.position += 1
}

fn Sweep.open_span(edit self, parts: [Int], edit bill: Cursor) {
  proved require bill.waits_beyond(@totals.end) and parts.size > 0 and parts[0] > @totals.end
  claim @totals.last_collected == old @totals.last_collected
    and @totals.collected == old @totals.collected
  claim if succeeds { bill.waits_beyond(@totals.end) }
  claim if fails BadPart.too_large(named) { sum_for(@totals.added, named) > Int.max_value() }
  claim every part: Part {
    @queue.posted(part) + bill.waiting(part)
      == (old self).queue.posted(part) + (old bill).waiting(part)
  }

  @totals.open(parts)

  // The links that have been passed may have demand for the span, and can't wait for their page.
  edit links = bill.page.links
  if links.is_packed and links.lowest_component <= @totals.end {
    @queue.post_links(edit links, bill.position)
  }

  @queue.deliver(edit @totals, edit @worker)
}

// Returns false at the end of the bill. A packed page's demand is posted as the sweep leaves it.
inline fn Sweep.has_group(edit self, edit bill: Cursor) -> Bool {
  proved require bill.waits_beyond(@totals.end)
  claim identical(@totals, old @totals)
  claim if succeeds and not result { bill.is_over and bill.page.links.groups == 0 }
  claim if succeeds {
    bill.waits_beyond(@totals.end) and result == (bill.position < bill.page.links.groups)
  }

  claim every part: Part {
    @queue.posted(part) + bill.waiting(part)
      == (old self).queue.posted(part) + (old bill).waiting(part)
  }

  bill.has_more(edit @worker, page => @queue.post_page(page))
}

// Posts what it takes to make `ordered` of the part, and moves on to the bill's next group. Where
// it's safe, the demand is left in its links. Returns whether there was any demand.
simd fn Sweep.post_group(edit self, edit bill: Cursor, part: Part, ordered: Quantity) -> Bool {
  proved require bill.waits_beyond(@totals.end) and bill.position < bill.page.links.groups
  proved require @totals.last_collected == part and bill.assembly() == part
  claim has_only_added(old @totals, @totals)
  claim sum_for(@totals.added, part) == sum_for(old @totals.added, part)
  claim if succeeds {
    bill.position == old bill.position + 1 and bill.waits_beyond(@totals.end)
  }

  // A group only gets past if no component is ahead of its assembly. Then each component's demand
  // is posted or left waiting, exactly once.
  claim if succeeds { (old bill).page.is_in_order(old bill.position) }
  claim if fails FoundAhead(_) { not (old bill).page.is_in_order(old bill.position) }
  claim if fails BadPart.too_large(named) {
    bill.page.links.assemblies.get(bill.position) == part and bill.needs_too_many(ordered, named)
  }

  claim if succeeds {
    every component: Part {
      @posted(component) + bill.waiting(component)
        == (old self).posted(component)
          + (old bill).waiting(component)
          + (old bill).needs(ordered, component)
    }
  }

  claim if succeeds { result == (ordered > 0 and (old bill).has_row_above_zero()) }

  spec before = bill.page
  (first, end) = bill.page.links.rows_of(bill.position)
  var has_demand = false
  for row in first..end {
    invariant sum_for(@totals.added, part) == sum_for(old @totals.added, part)
    invariant has_demand
      == (ordered > 0 and any done in first..row { before.quantity_at(done) > 0 })
    invariant bill.page.links.agrees_with(before.links, bill.position, row)
    invariant if before.links.is_packed {
      bill.page.links.rows_wait_beyond(first, row, ordered, @totals.end)
    }

    invariant every component: Part {
      @posted(component)
          + (if before.links.is_packed {
            bill.page.links.needs(first, row, ordered, component)
          } else {
            0
          })
        == (old self).posted(component) + before.needs(first, row, ordered, component)
    }

    spec links = bill.page.links
    (component, per_assembly) = bill.page.link(row)
    prove component == before.component_at(row) and per_assembly == before.quantity_at(row)
    demand = component_demand(part, component, per_assembly, ordered) else continue
    has_demand = true
    if not bill.page.links.is_packed {
      @post(demand)
    } else if demand.part <= @totals.end {
      @post(demand)
      bill.page.links.cancel(row)
      prove every other: Part {
        bill.page.links.needs(first, row, ordered, other) == links.needs(first, row, ordered, other)
      }
    }
  }

  spec finished = bill.page.links
  bill.page.links.orders[bill.position] = ordered
  prove every other: Part {
    bill.page.links.needs(first, end, ordered, other) == finished.needs(first, end, ordered, other)
  }

  proof earlier_groups_are_kept(before.links, bill.page.links, bill.position, end)
  bill.position += 1
  @queue.send_if_full(edit @worker)
  has_demand
}

inline fn Sweep.post(edit self, demand: Demand) {
  proved require demand.part > @totals.last_collected
  claim has_only_added(old @totals, @totals)
  claim every part: Part {
    @posted(part) == (old self).posted(part) + demand.amount_of(part)
  }

  if demand.part > @totals.end { return @queue.post(demand) }
  @totals.add(demand)
  @unqueued.add(demand.part, demand.quantity)
}

fn Sweep.report_ahead(edit self, edit bill: Cursor, report: concurrent fn(BadLine)) -> never {
  // The parts are on the board, whose signal says when no worker is reading them.
  var changed = copy @worker.changed
  report_all_ahead(
    edit changed,
    (edit signal) => workers.discard(:parts, signal),
    () => @search_bill(edit bill, report),
  )
}

// Reports each component that's ahead, from the group that stopped the sweep.
fn Sweep.search_bill(edit self, edit bill: Cursor, report: concurrent fn(BadLine)) {
  while bill.has_more(edit @worker, page => Shared.recycle_page(page)) {
    (first, end) = bill.page.links.rows_of(bill.position)
    for row in first..end {
      (assembly, component) = (bill.assembly(), bill.page.link(row).0)
      if is_ahead(component, assembly) {
        report(bill.mistake(row, :component_ahead(component, assembly)))
      }
    }

    bill.position += 1
  }
}

fn misplaced_assembly(bill: Cursor) -> BadLine {
  bill.mistake(bill.page.links.starts[bill.position], :misplaced_assembly(bill.assembly()))
}
