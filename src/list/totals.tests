import sim
import tasks

fn opened(parts: [Int]) -> Totals {
  var totals = Totals.new()
  totals.open(parts)
  totals
}

test "a span is one window, unless its parts are far apart" {
  expect opened([5]).end == window_size - 1
  expect opened(List.filled_by(4 * dense_parts, i => i * 100)).end == window_size - 1
  expect opened([5, 1 << 30, 1 << 40, (1 << 40) + 1]).end == (1 << 40) - 1
  expect opened([5, 1 << 30, 7, 1 << 40]).end == (1 << 30) - 1
}

// The first has a place for every number, and the second only for its parts.
fn either_span() -> Totals {
  opened([window_size + 2, window_size + 4, each(window_size + 9, 1 << 40)])
}

test "a part's demand is added up, and an overflow waits until the part is collected" {
  var totals = either_span()
  for _ in 0..2 {
    totals.add(Demand { part: window_size + 4, quantity: Int.max_value() })
    totals.add(Demand { part: window_size + 2, quantity: 3 })
  }

  expect totals.collect(window_size + 2) == 6
  expect totals.collect(window_size + 4) fails BadPart.too_large(part) and part == window_size + 4
}

test "demand for an unknown part is a mistake once the sweep has passed it" {
  var totals = either_span()
  unknown = each(1, window_size + 1, window_size + 3, window_size + 5)
  totals.add(Demand { part: unknown, quantity: 1 })
  totals.add(Demand { part: window_size + 6, quantity: 1 })
  for part in [window_size + 2, window_size + 4] {
    expect totals.collect(part) == 0
    if unknown > part {
      totals.check_passed()
    } else {
      expect totals.check_passed() fails BadPart.unknown_part(named) and named == unknown
    }
  }

  expect totals.close() fails BadPart.unknown_part(named) and named == unknown
}

test "demand that comes after its part was collected is never left for another part" {
  sim.allow_panics(1)
  expect tasks.isolated(() => {
    var totals = opened([5, 1 << 30, 1 << 40])
    _ = totals.collect(5)
    totals.add(Demand { part: 5, quantity: 1 })
    totals.close()
  }) fails tasks.StopReport(_)
}

test "an overflow of a part that isn't listed stops the next one from being collected" {
  var totals = opened([2, 4])
  for _ in 0..2 { totals.add(Demand { part: 3, quantity: Int.max_value() }) }
  expect totals.collect(2) == 0
  expect totals.collect(4) fails BadPart.too_large(3)
  expect totals.check_passed() fails BadPart.unknown_part(3)
}
