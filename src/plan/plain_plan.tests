// A slow and obvious plan, with all its input in memory. The real one has to give the same lines,
// or find the same mistake.
import time { Date }
import ../common/mistakes { BadLine, BadPart }
import ../testing/plain_lines { Line, lines_of, mistakes_after }
import ../testing/test_inputs { Files }

// The lines are those of --all.
pub type PlanOutcome = planned(Text) | bad_lines(List<BadLine>) | bad_part(BadPart)

const earliest = Date { year: 2000, month: 1, day: 1 }

pub fn plain_plan_outcome(files: Files) -> PlanOutcome {
  text = plain_plan(files) catch failure {
    return match failure {
      BadLine(bad) => :bad_lines([bad] + mistakes_after(bad, files))
      BadPart(bad) => :bad_part(bad)
    }
  }

  :planned(text)
}

data Want { part: Int, due: Date, quantity: Int }
data Order { order_by: Date, quantity: Int }

fn plain_plan(files: Files) -> Text {
  var wanted = lines_of(:orders, files.orders).map(order_in), text = "", previous = -1
  var bill = lines_of(:bill, files.bill).reversed()
  for line in lines_of(:parts, files.parts) {
    [part, stock, lot, lead] = line.fields(4).map(field => line.whole(field)) else panic("no part")
    if part <= previous { fail line.mistake(:part_out_of_order(part, previous)) }
    if lot == 0 { fail line.mistake(:empty_lot) }
    wanted.retain(want => want.quantity > 0)
    if wanted.map(want => want.part).min() is some(lowest) and lowest < part {
      fail BadPart.unknown_part(lowest)
    }

    previous = part
    var needs = Map<Text, i128>(), on_hand = i128(stock)
    for want in wanted.filter(want => want.part == part) {
      needs.get_or_insert("{want.due}", 0) += want.quantity
    }

    wanted.retain(want => want.part != part)
    var orders = List<Order>(), dates = List<(Text, Int, Text)>()
    for due, needed in Map.of_pairs(needs.map((due, needed) => (copy due, needed)).sorted()) {
      ordered = (max(needed - on_hand, 0) + lot - 1) / lot * lot
      if max(needed, ordered) > Int.max_value() { fail BadPart.too_large(part) }
      var placed = ""
      if ordered > 0 {
        order_by = Date.parse(due)?.plus_days(-lead) else fail BadPart.too_early(part)
        if order_by.is_before(earliest) { fail BadPart.too_early(part) }
        orders.push(Order { order_by, quantity: Int(ordered) })
        placed = "{order_by}"
      }

      dates.push(("{part},{due},{needed},{on_hand}", Int(ordered), placed))
      on_hand += ordered - needed
    }

    var quantities = List<Int>()
    while bill.last() is some(row) and row.numbers()[0] <= part {
      [assembly, component, each] = row.numbers() else panic("a row has three numbers")
      if assembly < part { fail row.mistake(:misplaced_assembly(assembly)) }
      if component <= part { fail row.mistake(:component_ahead(component, part)) }
      for order in orders {
        quantity = Int.of(i128(order.quantity) * each) else fail BadPart.too_large(component)
        wanted.push(Want { part: component, due: order.order_by, quantity })
      }

      quantities.push(each)
      bill.pop()
    }

    is_assembly = not quantities.is_empty()
    if not orders.is_empty() and quantities.max() == 0 { fail BadPart.made_from_nothing(part) }
    for (start, ordered, placed) in dates {
      (buy, make) = if is_assembly { (0, ordered) } else { (ordered, 0) }
      text.add("{start},{buy},{make},{placed}\n")
    }
  }

  if bill.last() is some(row) { fail row.mistake(:misplaced_assembly(row.numbers()[0])) }
  if wanted.filter(want => want.quantity > 0).map(want => want.part).min() is some(lowest) {
    fail BadPart.unknown_part(lowest)
  }

  text
}

fn order_in(line: Line) -> Want {
  [part, quantity, date] = line.fields(3) else panic("an order has three fields")
  due = Date.parse(date) else fail line.mistake(:bad_fields)
  if not (2000 <= due.year <= 2099) { fail line.mistake(:bad_fields) }
  Want { part: line.whole(part), due, quantity: line.whole(quantity) }
}

// Puts a plan's lines in the order of --by-date.
pub fn plain_by_date(plan: Str) -> Text {
  lines = plan.lines().sorted_by(line => {
    fields = line.split(',').map(field => copy field)
    (part, due, order_by) =
      (fields[0].to_int() else panic("no part"), fields[1], fields[fields.size - 1])
    (order_by.is_empty(), copy order_by, part, copy due)
  })

  lines.map(line => "{line}\n").join("")
}
