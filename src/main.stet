// sweep PARTS BILL ORDERS
import cli
import cores
import io
import settings
import system
import ./common/components { ReportedAhead }
import ./common/mistakes { BadLine, BadPart, Input, Mode }
import ./common/output { Contents, buffer_bytes }
import ./common/seals { Damaged }
import ./common/source { Sources }
import ./common/spilling { min_memory_bytes }
import ./list/budget { Budget, max_workers }
import ./list/ledger { Batches }
import ./list/listing
import ./list/sweep
import ./plan/by_date
import ./plan/plan
import ./plan/plan_budget { PlanBudget }
import ./plan/plan_lines
import ./plan/spool { Spool }

// The usual exit code of a command whose reader has gone away.
const broken_pipe = 141

// The exit code of a panic, which is how any other check that fails ends the program.
const failed_check = 101

// Expands orders through a bill of materials, and prints what to buy. All the files are CSV.
data Options {
  parts: cli.File,  // part,stock,lot: in rising order, with assemblies before their components
  bill: cli.File,  // assembly,component,quantity: in order of assembly
  orders: cli.File,  // part,quantity: in any order
  all: Bool,  // list every part that's needed, with those that are made or in stock
  plan: Bool,  // say when to order, from PARTS with a lead column and ORDERS with a due column
  by_date: Bool,  // with --plan, sort the lines by order_by, earliest first
  memory: Memory = Memory { bytes: 256 << 20 },  // for the queue, which spills to disk beyond it
  temp: cli.File?,  // the folder for temporary files, in place of $TMPDIR or /tmp
} where plan or not by_date, "--by-date needs --plan"

Options is cli.Cli {
  parts as "PARTS",
  bill as "BILL",
  orders as "ORDERS",
  all as "-a --all",
  memory as "-m --memory SIZE",
  temp as "--temp FOLDER"
}

type Memory { bytes: Int } where bytes >= min_memory_bytes

Memory is Shown {
  fn text(self) -> Text {
    if @bytes % (1 << 20) == 0 { "{@bytes >> 20}M" } else { "{@bytes}" }
  }
}

Memory is FromText {
  misfit = "must be a size of at least 1M, such as 64M or 2G"

  fn read(text: Str) -> Memory? {
    bytes = try settings.SizeBase.binary.parse_size(text)
    if bytes >= min_memory_bytes { Memory { bytes } } else { none }
  }
}

fn make_list(options: Options) -> Batches {
  claim if succeeds { sweep.run returned _ }

  (temp, sources) = (options.temp_folder(), options.open_sources())

  // Starting the other cores would take longer than a small job does. The limit also holds while
  // the list is printed, since each core takes memory and open files.
  is_small = sources.parts.is_small() and sources.bill.is_small() and sources.orders.is_small()
  cores.at_most(if is_small { 1 } else { max_workers })

  budget = Budget.of(options.memory.bytes, cores.count())
  sweep.run(sources, options.contents(), temp, budget, bad => { _ = report_line(options, bad) })
}

// A damaged batch fails once those before it are printed. A panic could cut one of their lines
// short.
fn publish(take batches: Batches, contents: Contents) {
  io.write_stdout(contents.header)
  _ = cores.fold_stream(
    batches,
    Batches.next,
    :in_order,
    (),
    batch => listing.lines(batch, contents),
    (edit _, take lines) => io.write_stdout(lines),
  )
}

// Returns the plan's lines, in spools that are to be printed one after another.
fn make_plan(options: Options) -> List<Spool> {
  claim if succeeds { plan.run returned _ }
  claim if succeeds and options.by_date { by_date.sort returned _ }
  claim before by_date.sort(unsorted, _, _) { options.by_date and plan.run returned unsorted }

  cores.at_most(1)
  (temp, sources) = (options.temp_folder(), options.open_sources())
  budget = PlanBudget.of(options.memory.bytes)
  lines =
    plan.run(sources, options.contents(), temp, budget, bad => { _ = report_line(options, bad) })
  if options.by_date { by_date.sort(lines, temp, budget.pile_bytes).spools } else { [lines] }
}

fn publish_plan(take spools: List<Spool>, contents: Contents) {
  io.write_stdout(contents.plan_header)
  for lines in take spools {
    plan_lines.read_back(lines, buffer_bytes, text => io.write_stdout(text))
  }
}

// The list is held back until the sweep has succeeded, since a mistake in the last row of the bill
// can make its first line wrong.
fn run(options: Options) -> u8 {
  claim before publish(_, _) { make_list returned _ }
  claim before publish_plan(_, _) { make_plan returned _ }
  claim never uses Stdout except [publish, publish_plan]

  contents = options.contents()
  if options.plan {
    spools = make_plan(options)
    publish_plan(spools, contents) catch io.Error { reason: :closed, .. } { return broken_pipe }
  } else {
    batches = make_list(options)
    publish(batches, contents) catch io.Error { reason: :closed, .. } { return broken_pipe }
  }

  0
}

fn Options.mode(self) -> Mode {
  if @plan { :plan } else { :list }
}

fn Options.temp_folder(self) -> Path { @temp?.path() else io.temp_folder() }

fn Options.open_sources(self) -> Sources {
  Sources {
    parts: source.open(:parts, @parts.path(), @mode()),
    bill: source.open(:bill, @bill.path(), @mode()),
    orders: source.open(:orders, @orders.path(), @mode()),
  }
}

fn Options.contents(self) -> Contents {
  if @all { :every_need } else { :purchases }
}

fn Options.file(self, input: Input) -> read cli.File {
  match input {
    :parts => @parts
    :bill => @bill
    :orders => @orders
  }
}

fn report(exit_code: u8, message: Str) -> u8 {
  io.report(exit_code, "sweep: {system.unquoted_line(message)}")
}

fn report_line(options: Options, bad: BadLine) -> u8 {
  report(1, "{options.file(bad.input)}:{bad.line}: {bad.message(options.mode())}")
}

fn main() -> u8 {
  options = cli.read<Options>("sweep") catch e { return cli.report(e) }
  run(options) catch failure {
    match failure {
      BadLine(bad) => report_line(options, bad)
      BadPart(bad) => report(1, bad.message())
      ReportedAhead(_) => 1
      Damaged(_) => report(failed_check, "a temporary file was damaged, so the list can't be used")
      io.Error(e) => report(2, e.unquoted())
    }
  }
}
