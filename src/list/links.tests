import ../common/source { Lines, margin }
import ./plain_queue { PlainQueue }

// Sixteen rows of two assemblies, of which the one at `odd_row` has the given numbers.
fn read_links(odd_row: Int, component: Int, quantity: Int) -> Links {
  lines = List.filled_by(16, row => {
    assembly = 100 + row / 9
    if row == odd_row {
      "{assembly},{component},{quantity}\n"
    } else {
      "{assembly},{200 + row},2\n"
    }
  })

  text = concat(["\n".repeat(margin), lines.join(""), "\n".repeat(margin)])
  var rows = Table.new(), found = Links.new()
  rows.parse<3>(Lines { bytes: text, end: text.size - margin })
  found.read(rows)
  found
}

test "a page is packed only if every row fits, and its component is after its assembly" {
  for row in 0..16 {
    assembly = 100 + row / 9
    for component in [
      0,
      assembly - 1,
      assembly,
      assembly + 1,
      (1 << 32) - 1,
      1 << 32,
      Int.max_value(),
    ] {
      for quantity in [0, (1 << 32) - 1, 1 << 32, Int.max_value()] {
        found = read_links(row, component, quantity)
        expect found.assemblies[..found.groups] == [100, 101] and found.rows_of(1) == (9, 16)
        expect found.is_packed == (assembly < component < 1 << 32 and quantity < 1 << 32)
        if not found.is_packed { continue }
        expect found.component(row) == component and found.quantity(row) == quantity
        expect found.lowest_component <= component and found.most_each >= quantity
      }
    }
  }
}

test "a row's demand is exact on both sides of what an entry can hold" {
  quantity = each(3, (1 << 31) - 1)
  most = max_entry_quantity / quantity
  for order in [0, 1, most - 1, most, most + 1, Int.max_value() / quantity] {
    var found = read_links(12, 1 << 30, quantity), heap = RadixHeap.new(2), entries = List<Entry>()
    (found.orders[0], found.orders[1]) = (5, order)
    pushed_sum = found.push_to(edit heap, edit entries, () => [])

    var pushed = PlainQueue {}, expected = PlainQueue {}, expected_sum = Checksum.new()
    while heap.pop_through(Int.max_value(), 9, () => []) is some(bucket) {
      pushed.push_bucket(bucket)
    }

    for row in 0..16 {
      wanted = found.quantity(row) * if row < 9 { 5 } else { order }
      expected_sum.add(found.component(row), wanted)
      if wanted > 0 {
        expected.push(Demand { part: found.component(row), quantity: wanted })
      }
    }

    expect pushed.totals == expected.totals and pushed_sum == expected_sum
  }
}
