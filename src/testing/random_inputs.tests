// Draws input files, on which the list and the plan are compared with their plain models.
import random
import time { Date }
import ./test_inputs { Files }

const earliest = Date { year: 2000, month: 1, day: 1 }

// Returns files for a factory of `size` parts, which vary in all that a fast path could depend on:
// the gaps between part numbers, the distance to components, the size of quantities and the layout
// of lines. About half of them have mistakes.
pub fn random_files(seed: u64, size: Int) -> Files {
  var rng = random.new(seed), numbers = List<Int>()
  var next = pick(edit rng, [0, 10_000_000, (1 << 27) - 70_000, 1 << 40, 1 << 62])
  gap = pick(edit rng, [1, 5, 300, 20_000, 1 << 22, 1 << 45])
  leap = pick(edit rng, [0, 1 << 17, 1 << 28, 1 << 50])
  level = 1 + size / (2 + rng.below(3))
  for index in 0..size {
    numbers.push(next)
    next += 1 + rng.below(gap) + if (index + 1) % level == 0 { leap } else { 0 }
  }

  most_each = pick(edit rng, [4, 9, 30, 3000, 1 << 33])
  most_ordered = pick(edit rng, [20, 20, 1 << 20, 1 << 46, Int.max_value()])
  near_in_100 = pick(edit rng, [0, 0, 1, 5])
  var parts = List<List<Int>>(), bill = List<List<Int>>(), orders = List<List<Int>>()
  for index, part in numbers {
    parts.push([part, rng.below(2) * rng.below(40), 1 + rng.below(12)])
    if rng.below(3) == 0 {
      orders.push([numbers[rng.below(size)], rng.below(most_ordered)])
    }

    next_level = (index / level + 1) * level
    if next_level >= size or rng.below(4) == 0 { continue }

    // One row is above 0, or most factories would be refused before their other mistakes.
    rows = rng.below(7)
    positive = rng.below(max(rows, 1))
    for row in 0..rows {
      is_near = rng.below(100) < near_in_100
      component = if is_near { index + 1 } else { next_level + rng.below(size - next_level) }
      quantity = if is_near { 1 } else { max(rng.below(most_each), Int(row == positive)) }
      bill.push([part, numbers[component], quantity])
    }
  }

  Files {
    parts: text_of(edit rng, parts),
    bill: text_of(edit rng, bill),
    orders: text_of(edit rng, orders),
  }
}

// Returns files with no bad line, in which few or most of the bill's rows have a quantity of 0, and
// few or most parts are short. Each level has its own window, so parts can take the fast path.
pub fn files_with_zero_rows(seed: u64, size: Int) -> Files {
  var rng = random.new(seed), files = Files { parts: "", bill: "", orders: "" }
  (zero_in_100, short_in_100) = (pick(edit rng, [3, 20, 80]), pick(edit rng, [3, 20, 100]))
  (levels, width) = (3, 10 + size / 3)
  for level in 0..levels {
    for part in (level << 17)..(level << 17) + width {
      stock = if rng.below(100) < short_in_100 { rng.below(4) } else { 1 << 40 }
      files.parts.add("{part},{stock},{1 + rng.below(3)}\n")
      for _ in 0..rng.below(3) { files.orders.add("{part},{rng.below(4)}\n") }
      if level + 1 == levels { continue }
      for _ in 0..rng.below(5) {
        quantity = if rng.below(100) < zero_in_100 { 0 } else { 1 + rng.below(3) }
        files.bill.add("{part},{((level + 1) << 17) + rng.below(width)},{quantity}\n")
      }
    }
  }

  files
}

pub fn pick(edit rng: random.Rng, choices: [Int]) -> Int { choices[rng.below(choices.size)] }

fn text_of(edit rng: random.Rng, rows: [List<Int>]) -> Text {
  var lines = rows.map(row => row.map(number => "{number}").join(","))
  if not rows.is_empty() and rng.below(4) == 0 {
    at = rng.below(rows.size)
    var row = copy rows[at]
    column = rng.below(row.size)
    row[column] = pick(edit rng, [0, row[0], row[column] + 1, row[column] / 2])
    match rng.below(6) {
      0 => { _ = lines.remove(at) }
      1 => lines.swap(at, rng.below(rows.size))
      2 => lines[at].add(if rng.below(2) == 0 { "x" } else { "0".repeat(1100) })
      else => lines[at] = row.map(number => "{number}").join(",")
    }
  }

  for _ in 0..pick(edit rng, [0, 0, 1, 9]) { lines.insert(rng.below(lines.size + 1), "") }
  ending = if rng.below(4) == 0 { "\r\n" } else { "\n" }
  lines.map(line => line + ending).join("")
}

// Adds leads and due dates to the files of a list. The dates may be on a few days or spread over
// many years, and some are too near the first for their leads.
pub fn with_dates(files: Files, seed: u64) -> Files {
  var rng = random.new(seed)
  (first, spread) = (pick(edit rng, [3, 60, 9000, 9000, 30_000]), pick(edit rng, [1, 4, 40, 6526]))
  longest_lead = pick(edit rng, [1, 3, 3, 30, 2000])
  Files {
    parts: with_column(files.parts, () => "{rng.below(longest_lead)}"),
    bill: files.bill,
    orders: with_column(files.orders, () => {
      "{earliest.plus_days(first + rng.below(spread)) else panic("there's no such date")}"
    }),
  }
}

fn with_column(text: Str, field: fn() -> Text) -> Text {
  ending = if text.contains("\r") { "\r\n" } else { "\n" }
  text.lines()
    .map(line => if line.is_empty() { "{ending}" } else { "{line},{field()}{ending}" })
    .join("")
}
