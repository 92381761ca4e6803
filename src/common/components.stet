// What a row of the bill means to either sweep.
import ./demand { Demand, Part }
import ./lots { Quantity }
import ./mistakes { BadTotal, Problem }

// The failure of a sweep that has reported components that are ahead of their assemblies.
pub data ComponentsAhead {}

// Returns the demand that one row of the bill creates, when `ordered` of its assembly are made.
pub inline fn component_demand(
  assembly: Part,
  component: Part,
  per_assembly: Quantity,
  ordered: Quantity,
) -> Demand? {
  // A component that isn't after its assembly is reported, even if none of it is needed.
  claim (fails Problem(_)) == (component <= assembly)
  claim if fails BadTotal(_) { ordered * per_assembly > Int.max_value() }
  claim if fails BadTotal.too_large(named) { named == component }
  claim if succeeds { (result?.quantity else 0) == ordered * per_assembly }
  claim if succeeds and result is some(demand) { demand.part == component }

  if component <= assembly { fail Problem.component_ahead(component, assembly) }
  quantity = ordered.checked_mul(per_assembly) else fail BadTotal.too_large(component)
  if quantity > 0 { Demand { part: component, quantity } } else { none }
}
