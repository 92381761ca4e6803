const largest = Int.max_value()

// Takes each need's day and quantity, and returns its stock, its order and the day to place that.
fn net(
  stock: Quantity,
  lot: LotSize,
  lead: Quantity,
  needs: [(Int, i128)],
) -> List<(Int, Int, Int?)> {
  item = Item { part: 7, stock, lot, lead }
  steps = steps_for(item, needs.map(((due, quantity)) => Need { due, quantity }))
  steps.map(step => (Int(step.stock), Int(step.ordered), step.order_by.map(day => Int(day))))
}

test "what's left of a lot is on hand for the next date" {
  expect net(100, 500, 21, [(30, 720), (50, 720), (51, 160), (52, 1)])
    == [(100, 1000, 9), (380, 500, 29), (160, 0, none), (0, 500, 31)]
}

test "an order may be placed on the first date, and no earlier" {
  expect net(0, 1, 5, [(5, 1)]) == [(0, 1, 0)]
  expect net(0, 1, each(6, largest), [(5, 1)]) fails BadPart.too_early(7)
}

test "a lead is never too long for a date on which nothing is ordered" {
  expect net(5, 1, largest, [(0, 5)]) == [(5, 0, none)]
  expect net(5, 1, 9, [(0, 5), (9, 1)]) == [(5, 0, none), (0, 1, 0)]
}

test "the limit is on each date's need and order, and not on their sum" {
  expect net(0, 1, 0, [(1, largest), (2, largest)]) == [(0, largest, 1), (0, largest, 2)]
  expect net(largest, largest, 0, [(1, 1), (2, largest), (3, largest)])
    == [(largest, 0, none), (largest - 1, largest, 2), (largest - 1, largest, 3)]
  expect net(largest, 1, 0, [(1, i128(largest) + 1)]) fails BadPart.too_large(7)
  expect net(0, 2, 0, [(1, largest)]) fails BadPart.too_large(7)
}

test "of two mistakes, the earlier date's is reported" {
  expect net(0, 2, 5, [(1, 1), (9, i128(largest) + 1)]) fails BadPart.too_early(7)
  expect net(0, 2, 5, [(1, largest), (2, 1)]) fails BadPart.too_large(7)
}
