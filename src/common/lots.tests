test "a shortage is rounded up to whole lots" {
  expect order_quantity(needed: 10, stock: 10, lot: 4) == 0
  expect order_quantity(needed: 11, stock: 10, lot: 4) == 4
  expect order_quantity(needed: 14, stock: 10, lot: 4) == 4
  expect order_quantity(needed: 15, stock: 10, lot: 4) == 8
  expect order_quantity(needed: 0, stock: 0, lot: 4) == 0
}

test "the largest orders are exact, or else refused" {
  largest = Int.max_value()
  expect order_quantity(needed: largest, stock: 0, lot: 1) == largest
  expect order_quantity(needed: 1, stock: 0, lot: largest) == largest
  expect order_quantity(needed: largest, stock: 1, lot: 2) == largest - 1
  expect order_quantity(needed: largest, stock: 0, lot: 2) is none
}
