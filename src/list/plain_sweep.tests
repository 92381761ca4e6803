// A slow and obvious sweep, with all its input in memory. The fast sweep has to give the same list,
// or find the same mistake.
import ../common/mistakes { BadLine, BadPart }
import ../testing/plain_lines { lines_of, mistakes_after }
import ../testing/test_inputs { Files }
import ./ledger { Requirement }

pub type Outcome = listed(List<Requirement>) | bad_lines(List<BadLine>) | bad_part(BadPart)

pub fn plain_outcome(files: Files) -> Outcome {
  requirements = plain_sweep(files) catch failure {
    return match failure {
      BadLine(bad) => :bad_lines([bad] + mistakes_after(bad, files))
      BadPart(bad) => :bad_part(bad)
    }
  }

  :listed(requirements)
}

fn plain_sweep(files: Files) -> List<Requirement> {
  var wanted = Map<Int, i128>(), found = List<Requirement>(), previous = -1
  for order in lines_of(:orders, files.orders) {
    numbers = order.numbers()
    want(edit wanted, numbers[0], numbers[1])
  }

  var bill = lines_of(:bill, files.bill).reversed()
  for line in lines_of(:parts, files.parts) {
    [part, stock, lot] = line.numbers() else panic("a part has three numbers")
    if part <= previous { fail line.mistake(:part_out_of_order(part, previous)) }
    if lot == 0 { fail line.mistake(:empty_lot) }
    if wanted.keys().min() is some(lowest) and lowest < part { fail BadPart.unknown_part(lowest) }
    previous = part

    needed = Int.of(wanted.swap_remove(part) else 0) else fail BadPart.too_large(part)
    lots = (i128(max(needed - stock, 0)) + lot - 1) / lot
    ordered = Int.of(lots * lot) else fail BadPart.too_large(part)
    var quantities = List<Int>()
    while bill.last() is some(row) and row.numbers()[0] <= part {
      [assembly, component, each] = row.numbers() else panic("a row has three numbers")
      if assembly < part { fail row.mistake(:misplaced_assembly(assembly)) }
      if component <= part { fail row.mistake(:component_ahead(component, part)) }
      quantity = Int.of(i128(ordered) * each) else fail BadPart.too_large(component)
      want(edit wanted, component, quantity)
      quantities.push(each)
      bill.pop()
    }

    is_assembly = not quantities.is_empty()
    if needed > stock and quantities.max() == 0 { fail BadPart.made_from_nothing(part) }
    if needed > 0 {
      found.push(Requirement { part, needed, stock, ordered, is_assembly })
    }
  }

  if bill.last() is some(row) { fail row.mistake(:misplaced_assembly(row.numbers()[0])) }
  if wanted.keys().min() is some(lowest) { fail BadPart.unknown_part(lowest) }
  found
}

fn want(edit wanted: Map<Int, i128>, part: Int, quantity: Int) {
  if quantity > 0 { wanted.get_or_insert(part, 0) += quantity }
}
