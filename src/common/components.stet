// What a row of the bill means to either sweep, and what both do about a component that's ahead of
// its assembly.
import tasks
import ./demand { Demand, Part }
import ./lots { Quantity }
import ./mistakes { BadPart }

// Stops a sweep at the first component that's ahead. The sweep leaves that row unpassed, so that
// `report_all_ahead` begins with it.
pub data FoundAhead {}

// The failure of a run once all such components have been reported.
pub data ReportedAhead {}

// A part that's its own component counts too, so no cycle gets through.
pub inline fn is_ahead(component: Part, assembly: Part) -> Bool { component <= assembly }

// Returns the demand that one row of the bill creates, when `ordered` of its assembly are made.
pub inline fn component_demand(
  assembly: Part,
  component: Part,
  per_assembly: Quantity,
  ordered: Quantity,
) -> Demand? {
  // A component that isn't after its assembly is reported, even if none of it is needed.
  claim (fails FoundAhead(_)) == (component <= assembly)
  claim if fails BadPart(_) { ordered * per_assembly > Int.max_value() }
  claim if fails BadPart.too_large(named) { named == component }
  claim if succeeds { (result?.quantity else 0) == ordered * per_assembly }
  claim if succeeds and result is some(demand) { demand.part == component }

  if is_ahead(component, assembly) { fail FoundAhead {} }
  quantity = ordered.checked_mul(per_assembly) else fail BadPart.too_large(component)
  if quantity > 0 { Demand { part: component, quantity } } else { none }
}

// Ends a run that has found a component that's ahead. `search_bill` reads on and reports each one,
// so that mending a giant bill doesn't take a run for each. Meanwhile `discard` throws the parts
// away, since one writer that feeds both pipes may not send more of the bill until they're read.
pub fn report_all_ahead<T, E>(
  edit parts: T,
  discard: concurrent fn(edit T),
  search_bill: fn() fails E,
) -> never {
  tasks.cancel_when_with(edit parts, search_bill, (edit rest) => {
    discard(edit rest)

    // Whichever task ends first cancels the other. So if this one returned when the parts ran out,
    // it would cut the search short, and later components would go unreported.
    _ = tasks.sleep(forever)
  })

  fail ReportedAhead {}
}
