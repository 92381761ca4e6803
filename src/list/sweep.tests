import io
import random
import sim
import system { FakeDisk }
import ../common/components { ReportedAhead }
import ../common/mistakes { Input }
import ../common/seals { Damaged }
import ../common/source
import ../testing/disk_checks { expect_error_or_answer, expect_front_to_back }
import ../testing/plain_lines { rows_above_zero }
import ../testing/random_inputs { files_with_zero_rows, random_files }
import ../testing/test_inputs { Files, files_of, open_files }
import ./budget { WorkerCount }
import ./intake { Parcel }
import ./plain_sweep { Outcome, plain_outcome }

with Fs, Disk, FileInfo, FileControl = FakeDisk.new()

// What a sweep has passed to `report`.
locked port Reports = ReportLog { add, all }
type ReportLog { lines: List<BadLine> = [] }

fn ReportLog.add(edit self, bad: BadLine) { @lines.push(bad) }

fn ReportLog.all(self) -> List<BadLine> { @lines }

// Pages are tiny, so that spans are short and demand has to wait.
fn small_budget(full_blocks: Size) -> Budget {
  Budget {
    block_size: 2,
    full_blocks,
    kept_blocks: full_blocks / 3,
    max_blocks: 2 * full_blocks,
    max_runs: 4,
    parcel_size: 8,
    bill_page_bytes: 80,
    other_page_bytes: 20,
  }
}

// The failure of `swept` for components that are ahead of their assemblies.
data Reported { lines: List<BadLine> }

fn swept(take sources: Sources, budget: Budget) -> List<Requirement> {
  var batches = with Reports = ReportLog {} {
    run(sources, :every_need, "/tmp", budget, bad => Reports.add(bad)) catch failure {
      match failure {
        ReportedAhead(_) => fail Reported { lines: Reports.all() }
        BadLine(bad) if not Reports.all().is_empty() => fail Reported {
          lines: Reports.all() + [bad],
        }
        else => fail failure
      }
    }
  }

  var found = List<Requirement>()
  while batches.next() is some(batch) {
    for row in 0..batch.rows { found.push(batch.requirement(row)) }
  }

  found
}

// Returns each part that's needed, and how many of it are ordered. It's tried with and without
// runs.
fn expand(parts: Str, bill: Str, orders: Str) -> List<(Int, Int)> {
  requirements = swept(
    open_files(files_of(parts, bill, orders), :list),
    small_budget(each(1, 100)),
  ) catch Reported { lines: [only] } {
    fail only
  }

  requirements.map(requirement => (requirement.part, requirement.ordered))
}

test "stock is subtracted once from a part that's used at several levels" {
  expect expand("0,0,1 1,0,1 2,10,1", "0,1,1 0,2,6 1,2,6", "0,1 2,6") == [(0, 1), (1, 1), (2, 8)]
}

test "components are needed for whole lots of an assembly, and not for its stock" {
  expect expand("1,3,5 2,0,1", "1,2,2", "1,4") == [(1, 5), (2, 10)]
  expect expand("1,3,5 2,0,1", "1,2,2", "1,3") == [(1, 0)]
}

test "repeated rows add up, and zeros need nothing" {
  expect expand("1,0,1 2,0,1 3,0,1", "1,2,2 1,3,0 1,2,3", "1,1 3,0 1,1") == [(1, 2), (2, 10)]
  expect expand("", "", "") == []
}

test "a component ahead of its assembly is reported, whether or not it's needed" {
  orders = each("", "2,1")
  expect expand("1,0,1 2,0,1", "1,2,1 2,1,1", orders) fails BadLine {
    input: :bill,
    line: 3,
    problem: :component_ahead(1, 2),
  }

  expect expand("1,0,1 2,0,1", "2,2,1", orders) fails BadLine {
    input: :bill,
    line: 2,
    problem: :component_ahead(2, 2),
  }
}

test "parts must rise, and have a lot size" {
  expect expand("2,0,1 1,0,1", "", "") fails BadLine {
    line: 3,
    problem: :part_out_of_order(1, 2),
    ..,
  }

  expect expand("2,0,1 2,0,1", "", "") fails BadLine {
    line: 3,
    problem: :part_out_of_order(2, 2),
    ..,
  }

  expect expand("2,0,0", "", "") fails BadLine { input: :parts, line: 2, problem: :empty_lot }
}

test "no row of the bill is passed over" {
  bill = each("2,9,1 1,9,1", "2,9,1 3,9,1", "2,9,1 10,11,1")
  expect expand("1,0,1 2,0,1 9,0,1", bill, "") fails BadLine {
    input: :bill,
    line: 3,
    problem: :misplaced_assembly(_),
  }
}

test "demand for a part that isn't listed is reported" {
  expect expand("1,0,1 3,0,1", "", "0,1") fails BadPart.unknown_part(0)
  expect expand("1,0,1 3,0,1", "1,2,1", "1,1") fails BadPart.unknown_part(2)
  expect expand("1,0,1 3,0,1", "1,4,1", "1,1") fails BadPart.unknown_part(4)
}

test "quantities are exact up to the largest, and refused beyond it" {
  largest = Int.max_value()
  expect expand("{largest},0,1", "", "{largest},{largest}") == [(largest, largest)]
  expect expand("1,0,1", "", "1,{largest} 1,1") fails BadPart.too_large(1)
  expect expand("1,0,2", "", "1,{largest}") fails BadPart.too_large(1)
  expect expand("1,0,1 2,0,1", "1,2,2", "1,{largest}") fails BadPart.too_large(2)
}

test "of two mistakes, the one that the sweep reaches first is reported" {
  orders = "{1 << 40},{Int.max_value()} {1 << 40},1"
  expect expand("1,0,1 2,0,0 {1 << 40},0,1", "", orders) fails BadLine { problem: :empty_lot, .. }
  expect expand("1,0,1 3,0,1 4,0,0", "", "2,1") fails BadPart.unknown_part(2)
}

// A factory's parts are known by their positions, and `spacing` turns those into part numbers.
data Factory { parts: List<Stocked>, bill: List<Link>, orders: List<(Int, Int)>, spacing: Int }
data Stocked { stock: Int, lot: Int }
data Link { assembly: Int, component: Int, quantity: Int }

fn random_factory(seed: u64, size: Int) -> Factory {
  var rng = random.new(seed), bill = List<Link>()
  for assembly in 0..size / 2 {
    // One row is above 0, so that the assembly can be made.
    rows = rng.below(5)
    positive = rng.below(max(rows, 1))
    for row in 0..rows {
      component = assembly + 1 + rng.below(size - assembly - 1)
      bill.push(Link { assembly, component, quantity: max(rng.below(4), Int(row == positive)) })
    }
  }

  Factory {
    parts: List.filled_by(size, _ => Stocked { stock: rng.below(12), lot: 1 + rng.below(8) }),
    bill,
    orders: List.filled_by(size / 2, _ => (rng.below(size), rng.below(20))),
    spacing: 1 + rng.below(1 << rng.below(55)),
  }
}

// The model works backward from each part to its assemblies, with no queue and no division.
fn Factory.needed(self, part: Int) -> Int {
  var total = @orders.filter(order => order.0 == part).sum(order => order.1)
  for link in @bill {
    if link.component == part { total += link.quantity * @ordered(link.assembly) }
  }

  total
}

fn Factory.ordered(self, part: Int) -> Int {
  needed = @needed(part)
  var quantity = 0
  while @parts[part].stock + quantity < needed { quantity += @parts[part].lot }
  quantity
}

fn Factory.modeled(self) -> List<Requirement> {
  every_part = List.filled_by(@parts.size, part => Requirement {
    part: part * @spacing,
    needed: @needed(part),
    stock: @parts[part].stock,
    ordered: @ordered(part),
    is_assembly: @bill.any(link => link.assembly == part),
  })

  every_part.filter(requirement => requirement.needed > 0)
}

fn Factory.inputs(self) -> Sources {
  parts = List.filled_by(@parts.size, i => "{i * @spacing},{@parts[i].stock},{@parts[i].lot}")
  bill = @bill.map(link => "{link.assembly * @spacing},{link.component * @spacing},{link.quantity}")
  orders = @orders.map(((part, quantity)) => "{part * @spacing},{quantity}")
  open_files(files_of(parts.join(" "), bill.join(" "), orders.join(" ")), :list)
}

type FactorySize = Int where 1 <= it <= 40

test "the sweep agrees with the model, whatever the memory" (seed: u64, size: FactorySize) {
  factory = random_factory(seed, size)
  expected = factory.modeled()
  for full_blocks in [1, 4, 1000] {
    expect swept(factory.inputs(), small_budget(full_blocks)) == expected
  }
}

fn outcome(take sources: Sources, budget: Budget) -> Outcome {
  requirements = swept(sources, budget) catch failure {
    return match failure {
      Reported(reported) => :bad_lines(reported.lines)
      BadLine(bad) => :bad_lines([bad])
      BadPart(bad) => :bad_part(bad)
      io.Error(e) => panic("{e}")
      Damaged(_) => panic("a temporary file didn't read back")
    }
  }

  :listed(requirements)
}

test "the sweep gives the plain one's list, or finds the same mistake" (
  seed: u64,
  size: u8,
  workers: WorkerCount,
) {
  files = random_files(seed, size)
  expected = plain_outcome(files)
  for (bill_page_bytes, full_blocks) in [(60, 5), (400, 20), (10_000, 10_000)] {
    budget = Budget {
      ..small_budget(full_blocks),
      bill_page_bytes,
      other_page_bytes: bill_page_bytes / 4,
      workers,
      heaps: max(workers - 1, 1),
    }

    expect outcome(open_files(files, :list), budget) == expected
  }
}

test "in a list, each part that's short is bought, or made from a component that's needed" (
  seed: u64,
  size: FactorySize,
) {
  files = files_with_zero_rows(seed, size)
  (expected, made_from) = (plain_outcome(files), rows_above_zero(files))
  for bill_page_bytes in [30, 300, 10_000] {
    found = outcome(open_files(files, :list), Budget {
      ..small_budget(20),
      bill_page_bytes,
      other_page_bytes: bill_page_bytes,
    })

    expect found == expected
    :listed(listed) = found else continue
    needs = Map.of(listed, requirement => (requirement.part, requirement.needed))
    for short in listed.filter(requirement => requirement.needed > requirement.stock) {
      expect short.ordered > 0
      expect not short.is_assembly or made_from.any(((assembly, component)) => {
        assembly == short.part and (needs.get(component) else 0) >= short.ordered
      })
    }
  }
}

test "a file that stops partway through a line gives no list, and the plain sweep's mistake" (
  seed: u64,
  size: u8,
  input: Input,
  kept: u16,
  page_bytes: u8,
  workers: WorkerCount,
) {
  var files = random_files(seed, size)
  edit text = match input {
    :parts => files.parts
    :bill => files.bill
    :orders => files.orders
  }

  text.truncate(kept % (text.size + 1))
  is_whole = text.is_empty() or text.ends_with("\n")
  found = outcome(open_files(files, :list), Budget {
    ..small_budget(20),
    bill_page_bytes: 20 + 4 * Int(page_bytes),
    other_page_bytes: 5 + Int(page_bytes),
    workers,
  })

  expect is_whole or found is not :listed(_)
  expect found == plain_outcome(files)
}

test "workers may take their turns in any order" (
  seed: u64,
  size: FactorySize,
  workers: WorkerCount,
) {
  files = random_files(seed, size)
  found = simulate(only: [], () => outcome(open_files(files, :list), Budget {
    ..small_budget(2),
    workers,
    heaps: 2,
  }))

  expect found == plain_outcome(files)
}

// Part 2's need comes from two orders, and from a row of the bill for each of parts 0 and 1, which
// are made `made` at a time. It goes on to part 3. Where such a row has a quantity of 0, its
// assembly is made from part 4 or 5. Parts that are close together can take the fast path.
fn files_with_need(needed: i128, stock: Int, lot: Int, seed: u64) -> Files {
  var rng = random.new(seed), left = needed
  spacing = [1, 1 << 16, 1 << 40][rng.below(3)]
  (part, component) = (2 * spacing, 3 * spacing)
  var bill = List<Text>(), orders = List<Text>()
  for assembly in [0, spacing] {
    made = 1 + rng.below(1 << rng.below(63))
    most = Int(min(left, Int.max_value())) / made
    quantity = [0, most, rng.below(max(most, 1))][rng.below(3)]
    orders.push("{assembly},{made}")
    bill.push("{assembly},{part},{quantity}")
    if quantity == 0 { bill.push("{assembly},{4 * spacing + assembly},1") }
    left -= made * quantity
  }

  first = [left / 2, min(left, Int.max_value())][rng.below(2)]
  orders.append(["{part},{first}", "{part},{left - first}"])
  if rng.below(2) == 0 { bill.push("{part},{component},1") }
  files_of(
    "0,0,1 {spacing},0,1 {part},{stock},{lot} {component},0,1 {4 * spacing},0,1 {5 * spacing},0,1",
    bill.join(" "),
    orders.join(" "),
  )
}

test "a need or an order is refused just if it's beyond the largest number" (
  stock: Quantity,
  lot: LotSize,
  seed: u64,
) {
  largest = Int.max_value()
  most_covered = min(i128(stock) + largest / lot * lot, largest)
  for excess in [-1, 0, 1] {
    files = files_with_need(most_covered + excess, stock, lot, seed)
    for bill_page_bytes in [80, 10_000] {
      budget = Budget { ..small_budget(2), bill_page_bytes, other_page_bytes: bill_page_bytes / 4 }
      found = outcome(open_files(files, :list), budget)
      expect (found is :listed(_)) == (excess <= 0)
      expect found == plain_outcome(files)
    }
  }
}

// Each part has a window of its own, so that orders have to wait in the queue.
fn spread_factory(size: Int) -> Factory { Factory { ..random_factory(1, size), spacing: 1 << 20 } }

test "a disk that fails at any call gives an error, or else the right answer" {
  factory = spread_factory(32)
  expect_error_or_answer(
    factory.modeled(),
    calls: 200,
    prepare: () => factory.inputs(),
    job: (take inputs) => swept(inputs, small_budget(4)),
  )
}

test "a disk that fails while several workers take turns leaves none waiting, and no wrong list" (
  call: u8,
  workers: WorkerCount,
) {
  factory = spread_factory(32)
  budget = Budget { ..small_budget(4), workers, heaps: 2 }
  found = simulate(only: [], () => {
    inputs = factory.inputs()
    Fs.failing_calls = [Int(call) % 100]
    swept(inputs, budget)
  }) catch io.Error(_) {
    expect Disk.open_count() == 0
    return
  }

  expect found == factory.modeled()
}

test "files are read and written only from front to back" {
  _ = swept(spread_factory(80).inputs(), small_budget(2))
  expect_front_to_back(written_over: 10, input_files: 3)
}

test "there's no list if the queue gives back anything but what was posted" {
  strays: List<Demand> = each([], [Demand { part: 2, quantity: 1 }])
  sim.allow_panics(strays.size)
  _ = open_files(files_of("1,0,1 2,0,1", "1,2,3", "1,5"), :list)
  is_listed = tasks.isolated(() => {
    (budget, changed) = (small_budget(100), tasks.Notify.new())
    sources = Sources {
      parts: source.open(:parts, "parts"),
      bill: source.open(:bill, "bill"),
      orders: source.open(:orders, "orders"),
    }

    with Shared = Board.new(sources, budget, changed) {
      _ = Shared.post(Parcel.of_demands(strays))
      var sweep = Sweep {
        worker: Worker.new(0, budget, "/tmp", changed),
        queue: Queue.new("/tmp", budget),
      }

      var bill = Cursor.new(:bill)
      sweep.make_list(edit bill, Ledger.new(:purchases, "/tmp")).size > 0
    }
  }) catch tasks.StopReport(_) {
    false
  }

  expect is_listed == strays.is_empty()
}
