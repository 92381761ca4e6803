// What it means to visit parts. The sweep's fast path and its plain one both claim this.
import ../common/lots { Quantity, is_smallest_order }
import ./columns { Table }
import ./cursor { Cursor }
import ./ledger { Ledger, Requirement }
import ./totals { Totals, sum_for }

// Whether the requirement has the part and the stock in a row of the list of parts, all the demand
// that has been added for that part, and the right order for its lot size.
pub spec fn is_requirement_at(
  parts: Table,
  row: Int,
  totals: Totals,
  requirement: Requirement,
) -> Bool {
  columns = parts.columns
  lot = columns[2].get(row) else return false
  columns[0].get(row) == requirement.part
    and columns[1].get(row) == requirement.stock
    and requirement.needed == sum_for(totals.added, requirement.part)
    and is_smallest_order(requirement.ordered, requirement.needed, requirement.stock, lot)
}

// Whether more than the largest number of `named` is called for, with the sweep at these places: by
// the demand that has been added for it, by its own order, or by a row of the bill for this part.
pub spec fn is_too_large(named: Int, parts: Cursor, bill: Cursor, totals: Totals) -> Bool {
  if sum_for(totals.added, named) > Int.max_value() { return true }
  (row, columns) = (parts.position, parts.page.rows.columns)
  part = columns[0].get(row) else return false
  stock = columns[1].get(row) else return false
  lot = columns[2].get(row) else return false
  needed = sum_for(totals.added, part)
  (named == part and lot >= 1 and stock + Int.max_value() / lot * lot < needed)
    or (bill.page.links.assemblies.get(bill.position) == part and any ordered: Quantity {
      is_smallest_order(ordered, needed, stock, lot) and bill.needs_too_many(ordered, named)
    })
}

// Whether the ledger has been given the requirement of each row from `first` to `end`, in
// order, and nothing else.
pub spec fn has_visited(
  parts: Table,
  first: Int,
  end: Int,
  totals: Totals,
  before: Ledger,
  after: Ledger,
) -> Bool {
  before.given.is_prefix_of(after.given)
    and after.given.size == before.given.size + end - first
    and every at in before.given.size..after.given.size {
      is_requirement_at(parts, first + at - before.given.size, totals, after.given[at])
    }
}

// The assemblies among the requirements that a ledger has been given since it was `before`.
pub spec fn new_assemblies(before: Ledger, after: Ledger) -> [Requirement] {
  after.given[min(before.given.size, after.given.size)..].filter(
    requirement => requirement.is_assembly
  )
}

// Whether the bill has moved from `first` past a group for each of these assemblies. None of its
// components is ahead of it, and their demand is waiting with its order filled in. If any of it is
// ordered, it has a row above 0.
pub spec fn has_passed_groups(bill: Cursor, first: Int, assemblies: [Requirement]) -> Bool {
  links = bill.page.links
  bill.position == first + assemblies.size and every index, assembly in assemblies {
    links.is_packed
      and bill.page.is_in_order(first + index)
      and links.assemblies.get(first + index) == assembly.part
      and links.order_of(first + index) == assembly.ordered
      and (assembly.ordered == 0 or links.is_all_zero.get(first + index) == false)
  }
}

// Whether the ledger has been given a requirement for each part that has been collected, in order.
pub spec fn lists_collected(ledger: Ledger, totals: Totals) -> Bool {
  ledger.given.size == totals.collected.size
    and every at, requirement in ledger.given { requirement.part == totals.collected[at] }
}
