// A slow and obvious sweep, with all its input in memory, and a generator of inputs for it. The
// fast sweep has to give the same list, or find the same mistake.
import random
import ./ledger { Requirement }
import ./mistakes { BadLine, BadTotal, Input }

// The text of each file, after its header.
pub data Files { parts: Text, bill: Text, orders: Text }

pub type Outcome = listed(List<Requirement>) | bad_lines(List<BadLine>) | bad_total(BadTotal)

pub fn plain_outcome(files: Files) -> Outcome {
  requirements = plain_sweep(files) catch failure {
    return match failure {
      BadLine(bad) => :bad_lines([bad] + mistakes_after(bad, files))
      BadTotal(bad) => :bad_total(bad)
    }
  }

  :listed(requirements)
}

// After a component that's ahead of its assembly, the rest of the bill is searched for more.
pub fn mistakes_after(first: BadLine, files: Files) -> List<BadLine> {
  var found = List<BadLine>()
  if first.problem is not :component_ahead(_, _) { return found }
  for row in lines_of(:bill, files.bill).filter(row => row.number > first.line) {
    numbers = row.numbers() catch bad { return found + [bad] }
    if numbers[1] <= numbers[0] {
      found.push(row.mistake(:component_ahead(numbers[1], numbers[0])))
    }
  }

  found
}

fn plain_sweep(files: Files) -> List<Requirement> {
  var wanted = Map<Int, i128>(), found = List<Requirement>(), previous = -1
  for order in lines_of(:orders, files.orders) {
    numbers = order.numbers()
    want(edit wanted, numbers[0], numbers[1])
  }

  var bill = lines_of(:bill, files.bill).reversed()
  for line in lines_of(:parts, files.parts) {
    [part, stock, lot] = line.numbers() else panic("a part has three numbers")
    if part <= previous { fail line.mistake(:part_out_of_order(part, previous)) }
    if lot == 0 { fail line.mistake(:empty_lot) }
    if wanted.keys().min() is some(lowest) and lowest < part { fail BadTotal.unknown_part(lowest) }
    previous = part

    needed = Int.of(wanted.swap_remove(part) else 0) else fail BadTotal.too_large(part)
    lots = (i128(max(needed - stock, 0)) + lot - 1) / lot
    ordered = Int.of(lots * lot) else fail BadTotal.too_large(part)
    var quantities = List<Int>()
    while bill.last() is some(row) and row.numbers()[0] <= part {
      [assembly, component, each] = row.numbers() else panic("a row has three numbers")
      if assembly < part { fail row.mistake(:misplaced_assembly(assembly)) }
      if component <= part { fail row.mistake(:component_ahead(component, part)) }
      quantity = Int.of(i128(ordered) * each) else fail BadTotal.too_large(component)
      want(edit wanted, component, quantity)
      quantities.push(each)
      bill.pop()
    }

    is_assembly = not quantities.is_empty()
    if needed > stock and quantities.max() == 0 { fail BadTotal.made_from_nothing(part) }
    if needed > 0 {
      found.push(Requirement { part, needed, stock, ordered, is_assembly })
    }
  }

  if bill.last() is some(row) { fail row.mistake(:misplaced_assembly(row.numbers()[0])) }
  if wanted.keys().min() is some(lowest) { fail BadTotal.unknown_part(lowest) }
  found
}

fn want(edit wanted: Map<Int, i128>, part: Int, quantity: Int) {
  if quantity > 0 { wanted.get_or_insert(part, 0) += quantity }
}

pub data Line { input: Input, number: Int, text: Text, has_break: Bool }

pub fn lines_of(input: Input, text: Str) -> List<Line> {
  var lines = List<Line>()
  pieces = text.split('\n').list()
  for index, line in pieces {
    (bare, has_break) = (line.trim_suffix("\r"), index + 1 < pieces.size)
    if line.is_empty() or (has_break and bare.is_empty()) { continue }
    lines.push(Line { input, number: index + 2, text: bare, has_break })
  }

  lines
}

pub fn Line.mistake(self, problem: mistakes.Problem) -> BadLine {
  BadLine { input: @input, line: @number, problem }
}

pub fn Line.fields(self, count: Int) -> List<Text> {
  if @text.size > 1024 { fail @mistake(:too_long) }
  if not @has_break { fail @mistake(:no_line_break) }
  if @text.count(",") + 1 != count { fail @mistake(:not_numbers) }
  @text.split(',').map(field => "{field}")
}

pub fn Line.whole(self, field: Str) -> Int {
  field.parse_digits(10) else fail @mistake(:not_numbers)
}

pub fn Line.numbers(self) -> List<Int> {
  @fields(@input.header.count(",") + 1).map(field => @whole(field))
}

// Returns files for a factory of `size` parts, which vary in all that a fast path could depend on:
// the gaps between part numbers, the distance to components, the size of quantities and the layout
// of lines. About half of them have mistakes.
pub fn random_files(seed: u64, size: Int) -> Files {
  var rng = random.new(seed), numbers = List<Int>()
  var next = pick(edit rng, [0, 10_000_000, (1 << 27) - 70_000, 1 << 40, 1 << 62])
  gap = pick(edit rng, [1, 5, 300, 20_000, 1 << 22, 1 << 45])
  leap = pick(edit rng, [0, 1 << 17, 1 << 28, 1 << 50])
  level = 1 + size / (2 + rng.below(3))
  for index in 0..size {
    numbers.push(next)
    next += 1 + rng.below(gap) + if (index + 1) % level == 0 { leap } else { 0 }
  }

  most_each = pick(edit rng, [4, 9, 30, 3000, 1 << 33])
  most_ordered = pick(edit rng, [20, 20, 1 << 20, 1 << 46, Int.max_value()])
  near_in_100 = pick(edit rng, [0, 0, 1, 5])
  var parts = List<List<Int>>(), bill = List<List<Int>>(), orders = List<List<Int>>()
  for index, part in numbers {
    parts.push([part, rng.below(2) * rng.below(40), 1 + rng.below(12)])
    if rng.below(3) == 0 {
      orders.push([numbers[rng.below(size)], rng.below(most_ordered)])
    }

    next_level = (index / level + 1) * level
    if next_level >= size or rng.below(4) == 0 { continue }

    // One row is above 0, or most factories would be refused before their other mistakes.
    rows = rng.below(7)
    positive = rng.below(max(rows, 1))
    for row in 0..rows {
      is_near = rng.below(100) < near_in_100
      component = if is_near { index + 1 } else { next_level + rng.below(size - next_level) }
      quantity = if is_near { 1 } else { max(rng.below(most_each), Int(row == positive)) }
      bill.push([part, numbers[component], quantity])
    }
  }

  Files {
    parts: text_of(edit rng, parts),
    bill: text_of(edit rng, bill),
    orders: text_of(edit rng, orders),
  }
}

// Returns files with no bad line, in which few or most of the bill's rows have a quantity of 0, and
// few or most parts are short. Each level has its own window, so parts can take the fast path.
pub fn files_with_zero_rows(seed: u64, size: Int) -> Files {
  var rng = random.new(seed), files = Files { parts: "", bill: "", orders: "" }
  (zero_in_100, short_in_100) = (pick(edit rng, [3, 20, 80]), pick(edit rng, [3, 20, 100]))
  (levels, width) = (3, 10 + size / 3)
  for level in 0..levels {
    for part in (level << 17)..(level << 17) + width {
      stock = if rng.below(100) < short_in_100 { rng.below(4) } else { 1 << 40 }
      files.parts.add("{part},{stock},{1 + rng.below(3)}\n")
      for _ in 0..rng.below(3) { files.orders.add("{part},{rng.below(4)}\n") }
      if level + 1 == levels { continue }
      for _ in 0..rng.below(5) {
        quantity = if rng.below(100) < zero_in_100 { 0 } else { 1 + rng.below(3) }
        files.bill.add("{part},{((level + 1) << 17) + rng.below(width)},{quantity}\n")
      }
    }
  }

  files
}

// The assembly and the component of each row whose quantity isn't 0.
pub fn Files.made_from(self) -> List<(Int, Int)> {
  rows = lines_of(:bill, @bill).map(line => line.numbers())
  rows.filter(row => row[2] > 0).map(row => (row[0], row[1]))
}

pub fn pick(edit rng: random.Rng, choices: [Int]) -> Int { choices[rng.below(choices.size)] }

fn text_of(edit rng: random.Rng, rows: [List<Int>]) -> Text {
  var lines = rows.map(row => row.map(number => "{number}").join(","))
  if not rows.is_empty() and rng.below(4) == 0 {
    at = rng.below(rows.size)
    var row = copy rows[at]
    column = rng.below(row.size)
    row[column] = pick(edit rng, [0, row[0], row[column] + 1, row[column] / 2])
    match rng.below(6) {
      0 => { _ = lines.remove(at) }
      1 => lines.swap(at, rng.below(rows.size))
      2 => lines[at].add(if rng.below(2) == 0 { "x" } else { "0".repeat(1100) })
      else => lines[at] = row.map(number => "{number}").join(",")
    }
  }

  for _ in 0..pick(edit rng, [0, 0, 1, 9]) { lines.insert(rng.below(lines.size + 1), "") }
  ending = if rng.below(4) == 0 { "\r\n" } else { "\n" }
  lines.map(line => line + ending).join("")
}

// Takes the offset and size of each call. One has to start a file, or go on where another stopped.
pub fn is_sequential(calls: [(Int, Int)], files: Int) -> Bool {
  var ends = List.filled(files, 0)
  for (offset, size) in calls {
    file = ends.find(offset) else return false
    ends[file] += size
  }

  true
}
