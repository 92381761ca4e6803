import ./demand { Positive }

test "a checksum changes if any one demand is lost or repeated" (
  others: List<Demand>,
  one: Demand,
) {
  expect of_demands(others + [one]) != of_demands(others)
  expect of_demands(others + [one, one]) != of_demands(others + [one])
}

test "a checksum doesn't depend on how demand is split up" (part: Part, a: Positive, b: Positive) {
  if a.checked_add(b) is some(quantity) {
    halves = [a, b].map(half => of_demands([Demand { part, quantity: half }]))
    expect halves[0].plus(halves[1]) == of_demands([Demand { part, quantity }])
  }
}

test "a checksum changes if demand goes to the wrong part" (part: u32, other: u32, few: u16) {
  (right, wrong) =
    (Demand { part, quantity: 1 + Int(few) }, Demand { part: other, quantity: 1 + Int(few) })
  expect (of_demands([right]) == of_demands([wrong])) == (part == other)
}
