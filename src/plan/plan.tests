import io
import sim
import system { FakeDisk }
import tasks
import ../common/components { ReportedAhead }
import ../common/mistakes { Input }
import ../common/seals { Damaged }
import ../common/source
import ../list/budget { Budget }
import ../list/sweep
import ../testing/disk_checks { expect_error_or_answer, expect_front_to_back }
import ../testing/plain_lines { lines_of, rows_above_zero }
import ../testing/random_inputs { files_with_zero_rows, random_files, with_dates }
import ../testing/test_inputs { Files, open_files }
import ./plain_plan { PlanOutcome, plain_plan_outcome }

with Fs, Disk, FileInfo, FileControl = FakeDisk.new()

fn small_budget(max_posts: Int) -> PlanBudget {
  PlanBudget {
    max_posts,
    schedule_bytes: 20 * max_posts,
    max_runs: 4,
    piece_bytes: 50,
    page_bytes: 30,
  }
}

// It fails only if the disk does.
fn outcome(take sources: Sources, budget: PlanBudget) -> PlanOutcome {
  var reported = List<BadLine>(), text = List<u8>()
  var lines = run(sources, :every_need, "/tmp", budget, bad => reported.push(bad)) catch failure {
    return match failure {
      ReportedAhead(_) => :bad_lines(reported)
      BadLine(bad) => :bad_lines(reported + [bad])
      BadPart(bad) => :bad_part(bad)
      io.Error(e) => fail e
      Damaged(_) => panic("a temporary file didn't read back")
    }
  }

  lines.read(lines.unread, edit text)
  :planned(text.utf8_lossy())
}

type FactorySize = Int where 0 <= it <= 100

test "the plan is the plain one's, or has the same mistake, whatever the memory" (
  seed: u64,
  size: FactorySize,
) {
  files = with_dates(random_files(seed, size), seed)
  expected = plain_plan_outcome(files)
  for max_posts in [1, 7, 10_000] {
    expect outcome(open_files(files, :plan), small_budget(max_posts)) == expected
  }
}

test "a plan adds up to the list, and nothing in it is late or early" (
  seed: u64,
  size: FactorySize,
) {
  files = random_files(seed, size)
  :planned(text) = outcome(open_files(with_dates(files, seed), :plan), small_budget(7)) else return
  var batches = sweep.run(
    open_files(files, :list),
    :every_need,
    "/tmp",
    Budget.of(1 << 20, 1),
    _ => {},
  ) catch BadPart.too_large(_) {
    return
  }

  // Each line's fields are part, due, needed, stock, buy, make and order_by.
  var lines =
    text.lines().map(line => line.split(',').map(field => field.to_int() else -1)).reversed()
  lot_sizes = Map.of(lines_of(:parts, files.parts), line => (line.numbers()[0], line.numbers()[2]))
  while batches.next() is some(batch) {
    for row in 0..batch.rows {
      listed = batch.requirement(row)
      var needed = 0, bought = 0, made = 0
      while lines.last()?.first() == listed.part and lines.pop() is some(fields) {
        (needed, bought, made) = (needed + fields[2], bought + fields[4], made + fields[5])
        spare = bought + made - (needed - listed.stock)
        expect spare >= 0 and (bought + made == 0 or spare < lot_sizes[listed.part])
      }

      expect needed == listed.needed
      expect (bought, made)
        == if listed.is_assembly { (0, listed.ordered) } else { (listed.ordered, 0) }
    }
  }

  expect lines.is_empty()
}

test "in a plan, each shortage is bought, or made from a component that's needed in time" (
  seed: u64,
  size: FactorySize,
) {
  files = with_dates(files_with_zero_rows(seed, size), seed)
  found = outcome(open_files(files, :plan), small_budget(7))
  expect found == plain_plan_outcome(files)
  :planned(text) = found else return
  made_from = rows_above_zero(files)
  for line in text.lines() {
    [part, _, needed, stock, buy, _, order_by] = line.split(',').list() else panic("not a line")
    if number(needed) <= number(stock) or number(buy) > 0 { continue }
    expect made_from.any(((assembly, component)) => {
      assembly == number(part) and text.contains("\n{component},{order_by},")
    })
  }
}

fn number(field: Str) -> Int { field.to_int() else panic("{field} isn't a number") }

test "a file that stops partway through a line gives no plan, and the plain one's mistake" (
  seed: u64,
  size: FactorySize,
  input: Input,
  kept: u16,
) {
  var files = with_dates(random_files(seed, size), seed)
  edit text = match input {
    :parts => files.parts
    :bill => files.bill
    :orders => files.orders
  }

  text.truncate(kept % (text.size + 1))
  is_whole = text.is_empty() or text.ends_with("\n")
  found = outcome(open_files(files, :plan), small_budget(7))
  expect is_whole or found is not :planned(_)
  expect found == plain_plan_outcome(files)
}

test "a row of the bill is refused just if it needs too many on one date" {
  (half, excess) = (1 << 62, each(-1, 0))
  files = Files {
    parts: "1,0,1,0\n2,0,1,0\n",
    bill: "1,2,2\n",
    orders: "1,{half - 1},2027-01-01\n1,{half + excess},2027-01-02\n1,{half - 1},2027-01-03\n",
  }

  found = outcome(open_files(files, :plan), small_budget(each(1, 100)))
  expect if excess < 0 { found is :planned(_) } else { found == :bad_part(:too_large(2)) }
  expect found == plain_plan_outcome(files)
}

test "a part that's too early is reached at its place among the other mistakes" {
  (bill, last_part, expected): (Text, Text, PlanOutcome) = each(
    ("", "3,0,0,0\n", :bad_part(:too_early(2))),
    ("2,1,1\n", "", :bad_part(:too_early(2))),
    (
      "1,1,1\n",
      "",
      :bad_lines([BadLine { input: :bill, line: 2, problem: :component_ahead(1, 1) }]),
    ),
  )

  files = Files { parts: "1,0,1,0\n2,0,1,1\n{last_part}", bill, orders: "2,1,2000-01-01\n" }
  expect outcome(open_files(files, :plan), small_budget(1)) == expected
}

// Each part goes into the next two, so that runs are written and merged while others are read.
fn chain(size: Int) -> Files {
  var files = Files { parts: "", bill: "", orders: "" }
  for part in 0..size {
    files.parts.add("{part},1,2,{part % 3}\n")
    files.orders.add("{size - 1 - part},3,2027-03-{10 + part % 7}\n")
    if part + 2 < size { files.bill.add("{part},{part + 1},1\n{part},{part + 2},2\n") }
  }

  files
}

test "a disk that fails at any call gives an error, or else the right plan" {
  expected = plain_plan_outcome(chain(8))
  expect expected is :planned(_)
  expect_error_or_answer(
    expected,
    calls: 200,
    prepare: () => open_files(chain(8), :plan),
    job: (take inputs) => outcome(inputs, small_budget(3)),
  )
}

test "a plan's files are read and written only from front to back" {
  expect outcome(open_files(chain(20), :plan), small_budget(3)) is :planned(_)
  expect_front_to_back(written_over: 10, input_files: 3)
}

test "there's no plan if the queue gives back another quantity or date than was posted" {
  posted = Dated { day: 9, quantity: 5 }
  queued = each(posted, Dated { ..posted, day: 8 }, Dated { ..posted, quantity: 4 })
  sim.allow_panics(Int(queued != posted))
  _ = open_files(Files { parts: "", bill: "", orders: "" }, :plan)
  is_planned = tasks.isolated(() => {
    var planner = Planner {
      queue: PlanQueue.new("/tmp", small_budget(100)),
      contents: :purchases,
      text: SpoolWriter.new("/tmp", 1000),
    }

    planner.posted.add_dated(1, 2, checksum_of([posted]))
    planner.queue.post(1, 2, schedule.pack([queued]))
    var bill = RowReader.new(source.open(:bill, "bill", :plan), 100, parse_bill)
    planner.visit(Item { part: 1, stock: 0, lot: 1, lead: 0 }, edit bill)
    planner.finish().unread > 0
  }) catch tasks.StopReport(_) {
    false
  }

  expect is_planned == (queued == posted)
}
