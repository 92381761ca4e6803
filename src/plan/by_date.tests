import random
import system { FakeDisk }
import ../common/days { Day }
import ../common/output { buffer_bytes }
import ../common/seals { Damaged }
import ../testing/disk_checks { expect_error_or_answer, expect_front_to_back }
import ../testing/random_inputs { pick }
import ./netting { Step }
import ./plain_plan { plain_by_date }

with Fs, Disk, FileInfo, FileControl = FakeDisk.new()

fn text_of(take spools: List<Spool>) -> Text {
  var text = List<u8>()
  for edit lines in spools { lines.read(lines.unread, edit text) }
  text.utf8_lossy()
}

fn spool_of(text: Str) -> Spool {
  var writer = SpoolWriter.new("/tmp", buffer_bytes)
  for line in text.lines() { writer.add("{line}\n") }
  writer.finish()
}

fn sorted(plan: Str, piece_bytes: PieceSize) -> Text {
  text_of(sort(spool_of(plan), "/tmp", piece_bytes).spools)
}

// Each part has one line. Its number and its quantities have any number of digits.
fn plan_of(dates: [Day?]) -> Text {
  var writer = SpoolWriter.new("/tmp", buffer_bytes)
  for part, order_by in dates {
    needed = Int.max_value() >> (part % 63)
    step = Step { due: day_count - 1, needed, stock: 0, ordered: needed, order_by }
    plan_lines.add_steps(edit writer, part, [step], false, :every_need)
  }

  text_of([writer.finish()])
}

fn random_dates(seed: u64, count: Int) -> List<Day?> {
  var rng = random.new(seed)
  spread = pick(edit rng, [1, 3, 400, day_count])
  first = pick(edit rng, [0, rng.below(day_count - spread + 1), day_count - spread])
  List.filled_by(count, _ => if rng.below(5) == 0 { none } else { first + rng.below(spread) })
}

test "the lines are in the plain order, whatever the size of a piece" (seed: u64, count: u8) {
  plan = plan_of(random_dates(seed, count))
  for piece_bytes in [7, 100, 16 << 10] { expect sorted(plan, piece_bytes) == plain_by_date(plan) }
}

test "every date has its place, and a line with none comes after the last" {
  plan = plan_of([none] + List.filled_by(day_count, at => Day.of(at * 7919 % day_count)) + [none])
  expect sorted(plan, 1000) == plain_by_date(plan)
}

test "lines are only moved, even if some are the same, and no order is below a later one" (
  seed: u64,
  count: u8,
) {
  plan = plan_of(random_dates(seed, count)).repeat(2)
  found = sorted(plan, 100)
  expect found.size == plan.size and found.lines().sorted() == plan.lines().sorted()
  dates = found.lines().map(line => line.cut_last(',').1 else panic("there's one field"))
  expect dates.filter(date => not date.is_empty()).is_sorted()
}

test "a line is whole wherever a stretch ends in it" {
  plan = "1,{"0".repeat(each(1, 2) * stretch_bytes - each(0..24))},\n2,1,2027-03-15\n3,1,\n"
  expect sorted(plan, 1000) == plain_by_date(plan)
}

test "a disk that fails at any call gives an error, or else the right order" {
  plan = plan_of([4000, none, 3, 37, 3])
  expect_error_or_answer(
    plain_by_date(plan),
    calls: 100,
    prepare: () => spool_of(plan),
    job: (take lines) => text_of(sort(lines, "/tmp", 50).spools),
  )
}

test "a pile that's cut short counts as damaged" {
  Disk.read_at_yielding.answer_next(:ok(0))
  expect sort(spool_of(plan_of([3, 3])), "/tmp", 50) fails Damaged(_)
}

test "the piles are read and written only from front to back" {
  _ = sorted(plan_of(random_dates(1, 100)), 30)
  expect_front_to_back(written_over: 2, input_files: 0)
}
