// sweep PARTS BILL ORDERS
import cli
import file_changes { Spool }
import io
import settings
import system
import ./budget { Budget, min_memory_bytes }
import ./listing { Listing }
import ./mistakes { BadLine, BadTotal, Input }
import ./rows
import ./sweep { Inputs }

const list_buffer_bytes = 256 * 1024

// Expands orders through a bill of materials, and prints what to buy. All the files are CSV.
data Options {
  parts: cli.File,  // part,stock,lot: in rising order, with assemblies before their components
  bill: cli.File,  // assembly,component,quantity: in order of assembly
  orders: cli.File,  // part,quantity: in any order
  all: Bool,  // list every part that's needed, with those that are made or in stock
  memory: Memory = Memory { bytes: 256 << 20 },  // for the queue, which spills to disk beyond it
  temp: cli.File?,  // the folder for temporary files, in place of $TMPDIR or /tmp
}

Options is cli.Cli {
  parts as "PARTS",
  bill as "BILL",
  orders as "ORDERS",
  all as "-a --all",
  memory as "-m --memory SIZE",
  temp as "--temp FOLDER"
}

type Memory { bytes: Int } where bytes >= min_memory_bytes

Memory is Shown {
  fn text(self) -> Text {
    if @bytes % (1 << 20) == 0 { "{@bytes >> 20}M" } else { "{@bytes}" }
  }
}

Memory is FromText {
  misfit = "must be a size of at least 1M, such as 64M or 2G"

  fn read(text: Str) -> Memory? {
    bytes = try settings.SizeBase.binary.parse_size(text)
    if bytes >= min_memory_bytes { Memory { bytes } } else { none }
  }
}

fn open_inputs(options: Options) -> Inputs {
  Inputs {
    parts: rows.open<3>(:parts, options.parts.path()),
    bill: rows.open<3>(:bill, options.bill.path()),
    orders: rows.open<2>(:orders, options.orders.path()),
  }
}

fn make_list(edit inputs: Inputs, options: Options, temp: Path, edit spool: Spool) {
  claim if succeeds { sweep.run returned _ }

  var listing = Listing.new(if options.all { :every_need } else { :purchases })
  sweep.run(edit inputs, temp, Budget.of(options.memory.bytes), requirement => {
    listing.add(requirement)
    if listing.text.size >= list_buffer_bytes {
      spool.add(listing.text)
      listing.clear()
    }
  })

  spool.add(listing.text)
}

fn publish(edit spool: Spool) {
  var at: Size = 0
  io.with_stdout(add => while spool.next(edit at) is some(piece) { add(piece) })
}

// The list is held back until the sweep has succeeded, since a mistake in the last row of the bill
// can make its first line wrong.
fn run(options: Options) -> u8 {
  claim before publish(_) { make_list returned _ }
  claim never uses Stdout except [publish]

  temp = options.temp?.path() else io.temp_folder()
  var inputs = open_inputs(options)
  file_changes.spool_with(temp, list_buffer_bytes, (edit spool) => {
    make_list(edit inputs, options, temp, edit spool)
    publish(edit spool)
  }) catch BadLine { problem: :component_ahead(_, _), .. } {
    // They're all reported, so that mending a giant bill doesn't take a run for each.
    while sweep.next_component_ahead(edit inputs.bill) is some(bad) {
      _ = report_line(options, bad)
    }

    return 1
  }

  0
}

fn Options.file(self, input: Input) -> read cli.File {
  match input {
    :parts => @parts
    :bill => @bill
    :orders => @orders
  }
}

fn report(exit_code: u8, message: Str) -> u8 {
  io.report(exit_code, "sweep: {system.unquoted_line(message)}")
}

fn report_line(options: Options, bad: BadLine) -> u8 {
  report(1, "{options.file(bad.input)}:{bad.line}: {bad.message()}")
}

fn main() -> u8 {
  options = cli.read<Options>("sweep") catch e { return cli.report(e) }
  run(options) catch failure {
    match failure {
      BadLine(bad) => report_line(options, bad)
      BadTotal(bad) => report(1, bad.message())
      io.Error(e) => report(2, e.unquoted())
    }
  }
}
