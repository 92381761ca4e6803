// The sweep's fast path. It visits parts that are in the open span and have no mistakes, and whose
// rows of the bill only need an order filled in. It stops before any other.
import ../common/demand { Part }
import ../common/lots { LotSize, Quantity, order_quantity }
import ./cursor { Cursor }
import ./ledger { Ledger, Requirement }
import ./links { earlier_groups_are_kept }
import ./totals { Totals }
import ./visits { has_passed_groups, has_visited, lists_collected, new_assemblies }

pub fn visit(edit parts: Cursor, edit bill: Cursor, edit totals: Totals, edit ledger: Ledger) {
  proved require bill.waits_beyond(totals.end)
  claim totals.end == old totals.end
    and totals.last_collected <= max(old totals.last_collected, totals.end)
  claim bill.waits_beyond(totals.end)
  claim has_visited(parts.page.rows, old parts.position, parts.position, totals, old ledger, ledger)
  claim totals.added == old totals.added
  claim if lists_collected(old ledger, old totals) { lists_collected(ledger, totals) }
  claim has_passed_groups(bill, old bill.position, new_assemblies(old ledger, ledger))
  claim bill.page.links.agrees_with((old bill).page.links, old bill.position, 0)

  room = ledger.make_room()
  if bill.is_over {
    visit_components(edit parts, edit totals, edit ledger, room)
  } else if bill.position < bill.page.size() {
    visit_with_bill(edit parts, edit bill, edit totals, edit ledger, room)
  }
}

simd fn visit_components(edit parts: Cursor, edit totals: Totals, edit ledger: Ledger, room: Int) {
  claim has_visited(parts.page.rows, old parts.position, parts.position, totals, old ledger, ledger)
  claim totals.added == old totals.added
  claim if lists_collected(old ledger, old totals) { lists_collected(ledger, totals) }
  claim new_assemblies(old ledger, ledger).size == 0

  visit_through(Int.max_value(), room, edit parts, edit totals, edit ledger, (_, _) => {
    invariant every at in old ledger.given.size..ledger.given.size {
      not ledger.given[at].is_assembly
    }

    false
  })
}

simd fn visit_with_bill(
  edit parts: Cursor,
  edit bill: Cursor,
  edit totals: Totals,
  edit ledger: Ledger,
  room: Int,
) {
  proved require bill.waits_beyond(totals.end) and bill.position < bill.page.links.groups
  claim totals.end == old totals.end
    and totals.last_collected <= max(old totals.last_collected, totals.end)
  claim bill.waits_beyond(totals.end)
  claim has_visited(parts.page.rows, old parts.position, parts.position, totals, old ledger, ledger)
  claim totals.added == old totals.added
  claim if lists_collected(old ledger, old totals) { lists_collected(ledger, totals) }
  claim has_passed_groups(bill, old bill.position, new_assemblies(old ledger, ledger))
  claim bill.page.links.agrees_with((old bill).page.links, old bill.position, 0)

  edit links = bill.page.links
  edit orders = links.orders[..links.groups]
  (assemblies, max_order) = (links.assemblies[..links.groups], Int.max_value() / links.most_each)
  is_all_zero = links.is_all_zero[..links.groups]

  // The page's last group is always left, since it may go on in the next page.
  var group: Int = bill.position
  can_wait = links.is_packed and links.lowest_component > totals.end
  limit = assemblies[if can_wait { assemblies.size - 1 } else { group }] - 1
  visit_through(limit, room, edit parts, edit totals, edit ledger, (part, ordered) => {
    invariant old bill.position <= group < assemblies.size
      and (can_wait or group == old bill.position)
    invariant every earlier in 0..old bill.position {
      orders[earlier] == (old bill).page.links.order_of(earlier)
    }

    invariant every passed in old bill.position..group { orders[passed] <= max_order }
    invariant new_assemblies(old ledger, ledger).size == group - old bill.position
    invariant every index, made in new_assemblies(old ledger, ledger) {
      assemblies[old bill.position + index] == made.part
        and orders[old bill.position + index] == made.ordered
        and (made.ordered == 0 or not is_all_zero[old bill.position + index])
    }

    if assemblies[group] < part or ordered > max_order { return none }
    if is_all_zero[group] and assemblies[group] == part and ordered > 0 { return none }

    // Which parts are assemblies is hard to predict, so the order is stored anyway.
    is_assembly = assemblies[group] == part
    orders[group] = ordered
    group += Int(is_assembly)
    is_assembly
  })

  bill.position = group
  proof earlier_groups_are_kept((old bill).page.links, bill.page.links, old bill.position, 0)
}

// Visits at most `room` parts, up to `limit`. `take_rows` returns whether a part is an assembly, or
// none to stop before it.
inline fn visit_through(
  limit: Int,
  room: Int,
  edit parts: Cursor,
  edit totals: Totals,
  edit ledger: Ledger,
  take_rows: fn(Part, Quantity) -> Bool?,
) {
  spec rows = parts.page.rows
  spec totals_before = totals
  spec ledger_before = ledger
  (start, columns) = (parts.position, parts.page.rows.columns)
  end = min(start + room, parts.page.rows.size)
  (stocks, lot_sizes) = (columns[1][start..end], columns[2][start..end])
  parts.position += totals.collect_while(columns[0][start..end], limit, (row, part, needed) => {
    invariant has_visited(rows, start, start + row, totals_before, ledger_before, ledger)

    stock = stocks[row]
    lot = LotSize.of(lot_sizes[row]) else return false
    ordered = order_quantity(needed, stock, lot) else return false
    is_assembly = take_rows(part, ordered) else return false
    ledger.add(Requirement { part, needed, stock, ordered, is_assembly })
    true
  })
}
