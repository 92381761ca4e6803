// These tests run the real main on a simulated machine.
import server/scenarios { CommandResult, run_command, start_command, write_file }
import ./test_inputs { as_lines }

// Bicycles (1) and tricycles (2) are made of wheels (10), bells (11) and bolts (21). A wheel takes
// spokes (20) and more bolts.
const parts = "part,stock,lot\n1,2,1\n2,0,5\n10,4,10\n11,50,1\n20,100,500\n21,30,100\n"
const bill = """
  assembly,component,quantity
  1,10,2
  1,11,1
  1,21,6
  2,10,3
  2,21,8
  10,20,36
  10,21,2

  """
const orders = "part,quantity\n2,3\n1,12\n"
const purchases = "part,needed,stock,buy\n20,1440,100,1500\n21,180,30,200\n"

fn with_tool(scene: fn()) {
  files = [("parts", parts.bytes), ("bill", bill.bytes), ("orders", orders.bytes)]
  scenarios.run(main, autostart: false, files: files, scene)
}

fn refusal(exit_code: u8, message: Str) -> CommandResult {
  CommandResult { exit_code, stderr: "sweep: {message}\n" }
}

fn cut_short(place: Str) -> CommandResult {
  refusal(
    1,
    "{place}: the last line has no line break, so the file may be cut short; if it's whole, add one",
  )
}

test "it lists the parts that have to be bought" with scenarios {
  with_tool(() => {
    expect run_command("parts bill orders") == CommandResult { stdout: purchases }
  })
}

test "--all adds the parts that are made or in stock" with scenarios {
  everything = """
    part,needed,stock,buy,make
    1,12,2,0,10
    2,3,0,0,5
    10,35,4,0,40
    11,10,50,0,0
    20,1440,100,1500,0
    21,180,30,200,0

    """
  with_tool(() => {
    expect run_command("parts bill orders --all") == CommandResult { stdout: everything }
  })
}

test "a mistake is reported with its place, and nothing is listed" with scenarios {
  with_tool(() => {
    expect run_command("bill parts orders")
      == refusal(1, "bill:1: expected the header part,stock,lot")

    write_file("bad", "{bill}21,10,1\n")
    expect run_command("parts bad orders")
      == refusal(1, "bad:9: component 10 is listed ahead of its assembly 21")

    write_file("bad", "{orders}22,1\n")
    expect run_command("parts bill bad") == refusal(
      1,
      "part 22 is needed, but is missing from the list of parts, or out of order there",
    )

    write_file("bad", "{orders}1,many\n")
    expect run_command("parts bill bad")
      == refusal(1, "bad:4: expected part,quantity as whole numbers from 0 to 9223372036854775807")
  })
}

test "each other kind of mistake has its message, and gives no list" with scenarios {
  largest = Int.max_value()
  (file, text, message): (Text, Text, Text) = each(
    (
      "parts",
      "{parts}20,0,1\n",
      "parts:8: part 20 comes after part 21, but part numbers must rise",
    ),
    (
      "bill",
      "{bill}2,21,1\n",
      "bill:9: assembly 2 is out of order, or missing from the list of parts",
    ),
    ("orders", orders + "1".repeat(1025), "orders:4: the line is longer than 1024 bytes"),
    ("orders", "{orders}21,{largest}\n", "more than {largest} of part 21 would be needed"),
  )

  with_tool(() => {
    write_file(file, text)
    expect run_command("parts bill orders") == refusal(1, message)
  })
}

test "a last line with no line break is refused" with scenarios {
  (file, text, line): (Text, Text, Int) = each(
    ("bill", bill.trim_suffix("6\n10,21,2\n"), 7),
    ("bill", "assembly,component,quantity", 1),
    ("parts", parts.replace("\n", "\r\n").trim_suffix("\n"), 7),
    ("orders", "part,quantity\n2,3\n1,1", 3),
  )

  with_tool(() => {
    write_file(file, text)
    expect run_command("parts bill orders") == cut_short("{file}:{line}")
  })
}

test "a mistake that's reached before a cut-off line is the one that's reported" with scenarios {
  with_tool(() => {
    write_file("parts", parts.replace("1,2,1\n", "1,2,0\n"))
    write_file("bill", bill.trim_suffix("6\n10,21,2\n"))
    expect run_command("parts bill orders") == refusal(1, "parts:2: a lot size must be at least 1")
  })
}

test "a file may end with its header's line break, or with a blank line" with scenarios {
  with_tool(() => {
    write_file("bill", "assembly,component,quantity\n")
    expect run_command("parts bill orders")
      == CommandResult { stdout: "part,needed,stock,buy\n1,12,2,10\n2,3,0,5\n" }

    write_file("parts", parts.replace("\n", "\r\n"))
    write_file("bill", "{bill}\n".replace("\n", "\r\n"))
    write_file("orders", "{orders}\n")
    expect run_command("parts bill orders") == CommandResult { stdout: purchases }
  })
}

test "every component that's ahead of its assembly is reported" with scenarios {
  messages = """
    sweep: bill:3: component 1 is listed ahead of its assembly 2
    sweep: bill:5: part 10 is listed as a component of itself
    sweep: bill:6: component 11 is listed ahead of its assembly 20

    """
  with_tool(() => {
    write_file("bill", "assembly,component,quantity\n1,10,2\n2,1,1\n2,10,3\n10,10,1\n20,11,0\n")
    expect run_command("parts bill orders") == CommandResult { exit_code: 1, stderr: messages }
  })
}

const spokes_from_nothing = refusal(
  1,
  "part 20 is short, but all its rows of the bill have a quantity of 0;"
    + " correct them, or remove them to buy it",
)

test "a part that's short is refused if all its rows have a quantity of 0" with scenarios {
  with_tool(() => {
    write_file("bill", "{bill}20,21,0\n")
    expect run_command("parts bill orders") == spokes_from_nothing

    write_file("bill", "{bill}20,21,0\n21,10,1\n")
    expect run_command("parts bill orders --all") == spokes_from_nothing
  })
}

test "a mistake in rows of 0, or straight after them, is reached before their part" with scenarios {
  (row, message): (Text, Text) = each(
    ("20,10,0", "component 10 is listed ahead of its assembly 20"),
    ("10,21,1", "assembly 10 is out of order, or missing from the list of parts"),
    ("21,x,1", "expected assembly,component,quantity as whole numbers from 0 to {Int.max_value()}"),
  )

  with_tool(() => {
    write_file("bill", "{bill}20,21,0\n{row}\n")
    expect run_command("parts bill orders") == refusal(1, "bill:10: {message}")

    write_file("parts", dated_parts)
    write_file("orders", dated_orders)
    expect run_command("parts bill orders --plan") == refusal(1, "bill:10: {message}")
  })
}

test "rows of 0 are accepted for a part that isn't short, or has another row" with scenarios {
  everything = """
    part,needed,stock,buy,make
    1,12,2,0,10
    2,3,0,0,5
    10,35,4,0,40
    11,10,10,0,0
    20,1440,100,1500,0
    21,180,30,200,0

    """
  with_tool(() => {
    write_file("bill", bill.replace("10,20,36", "10,20,0") + "10,21,0\n")
    expect run_command("parts bill orders")
      == CommandResult { stdout: "part,needed,stock,buy\n21,180,30,200\n" }

    write_file("parts", parts.replace("11,50,1\n", "11,10,1\n15,0,1\n"))
    write_file("bill", "{bill}11,21,0\n15,21,0\n")
    expect run_command("parts bill orders --all") == CommandResult { stdout: everything }
  })
}

test "the largest need is listed, if its order fits" with scenarios {
  with_tool(() => {
    write_file("parts", "part,stock,lot\n1,7,10\n")
    write_file("bill", "assembly,component,quantity\n")
    write_file("orders", "part,quantity\n1,9223372036854775807\n")
    expect run_command("parts bill orders") == CommandResult {
      stdout: "part,needed,stock,buy\n1,9223372036854775807,7,9223372036854775800\n",
    }
  })
}

test "a long list is printed whole, or else not at all" with scenarios {
  var many_parts = "part,stock,lot\n", many_orders = "part,quantity\n"
  var expected = "part,needed,stock,buy\n"
  for part in (1 << 60)..(1 << 60) + 20_000 {
    many_parts.add("{part},1,1\n")
    many_orders.add("{part},{part}\n")
    expected.add("{part},{part},1,{part - 1}\n")
  }

  expect expected.size > 2 * ledger.buffer_bytes
  with_tool(() => {
    write_file("bill", "assembly,component,quantity\n")
    write_file("orders", many_orders)
    write_file("parts", many_parts)
    expect run_command("parts bill orders") == CommandResult { stdout: expected }

    write_file("parts", "{many_parts}{1 << 61},0,0\n")
    expect run_command("parts bill orders")
      == refusal(1, "parts:20002: a lot size must be at least 1")
  })
}

test "a missing file or operand exits with 2" with scenarios {
  with_tool(() => {
    expect run_command("parts x orders") == refusal(2, "x: no such file or folder")
    expect run_command("parts bill").exit_code == 2
  })
}

test "a reader that goes away ends the tool with 141" with scenarios {
  with_tool(() => {
    process = start_command("parts bill orders")
    process.close_output()
    expect process.wait_for_exit(1m) == 141
  })
}

test "more demand than fits in memory goes to the temporary folder" with scenarios {
  with_tool(() => {
    write_file("parts", "part,stock,lot\n9000,1,1\n")
    write_file("bill", "assembly,component,quantity\n")
    write_file("orders", "part,quantity\n" + "9000,1\n".repeat(100_000))
    listed = CommandResult { stdout: "part,needed,stock,buy\n9000,100000,1,99999\n" }
    expect run_command("parts bill orders --memory 1M") == listed
    expect run_command("parts bill orders --temp x") == listed
    expect run_command("parts bill orders --temp x --memory 1M")
      == refusal(2, "x: no such file or folder")
  })
}

test "the memory has to be a size, and not a tiny one" with scenarios {
  with_tool(() => {
    result = run_command("parts bill orders --memory {each("lots", "1023K", "0")}")
    expect result.exit_code == 2 and result.stderr.contains("must be a size of at least 1M")
  })
}

const dated_parts =
  "part,stock,lot,lead\n1,2,1,3\n2,0,5,2\n10,4,10,5\n11,50,1,7\n20,100,500,21\n21,30,100,10\n"

const dated_orders = "part,quantity,due\n1,8,2027-04-12\n2,3,2027-03-22\n1,4,2027-03-15\n"

fn with_dated_files(scene: fn()) {
  files = [("parts", dated_parts.bytes), ("bill", bill.bytes), ("orders", dated_orders.bytes)]
  scenarios.run(main, autostart: false, files: files, scene)
}

fn write_dated_files(part_rows: Str, bill_rows: Str, order_rows: Str) {
  write_file("parts", as_lines("part,stock,lot,lead {part_rows}"))
  write_file("bill", as_lines("assembly,component,quantity {bill_rows}"))
  write_file("orders", as_lines("part,quantity,due {order_rows}"))
}

test "--plan says when to buy" with scenarios {
  planned = """
    part,due,needed,stock,buy,order_by
    20,2027-03-15,720,100,1000,2027-02-22
    20,2027-04-04,720,380,500,2027-03-14
    21,2027-03-15,40,18,100,2027-03-05
    21,2027-04-04,40,38,100,2027-03-25

    """
  with_dated_files(() => {
    expect run_command("parts bill orders --plan") == CommandResult { stdout: planned }
  })
}

test "--plan --all has every date on which a part is needed" with scenarios {
  planned = """
    part,due,needed,stock,buy,make,order_by
    1,2027-03-15,4,2,0,2,2027-03-12
    1,2027-04-12,8,0,0,8,2027-04-09
    2,2027-03-22,3,0,0,5,2027-03-20
    10,2027-03-12,4,4,0,0,
    10,2027-03-20,15,0,0,20,2027-03-15
    10,2027-04-09,16,5,0,20,2027-04-04
    11,2027-03-12,2,50,0,0,
    11,2027-04-09,8,48,0,0,
    20,2027-03-15,720,100,1000,0,2027-02-22
    20,2027-04-04,720,380,500,0,2027-03-14
    21,2027-03-12,12,30,0,0,
    21,2027-03-15,40,18,100,0,2027-03-05
    21,2027-03-20,40,78,0,0,
    21,2027-04-04,40,38,100,0,2027-03-25
    21,2027-04-09,48,98,0,0,

    """
  with_dated_files(() => {
    expect run_command("parts bill orders --plan --all") == CommandResult { stdout: planned }
  })
}

test "needs for one date add up, from orders and assemblies, and leap days count" with scenarios {
  planned = """
    part,due,needed,stock,buy,make,order_by
    1,2028-03-02,1,0,0,1,2028-02-29
    2,2028-02-29,2,0,0,2,2028-02-29
    5,2028-02-29,10,1,10,0,2027-12-31
    5,2028-05-01,1,1,0,0,
    5,2028-06-01,1,0,10,0,2028-04-02

    """
  with_dated_files(() => {
    write_dated_files(
      "1,0,1,2 2,0,1,0 5,1,10,60",
      "1,5,3 2,5,2",
      "5,1,2028-06-01 2,2,2028-02-29 5,0,2028-01-10 1,1,2028-03-02 5,3,2028-02-29 5,1,2028-05-01",
    )

    expect run_command("parts bill orders --plan --all -m 1M") == CommandResult { stdout: planned }
  })
}

test "a plan may have the largest numbers, and the first and last dates" with scenarios {
  most = Int.max_value()
  planned = """
    part,due,needed,stock,buy,order_by
    7,2000-01-02,{most},0,{most},2000-01-01
    7,2099-12-31,{most},0,{most},2099-12-30

    """
  with_dated_files(() => {
    write_dated_files(
      "7,0,1,1 8,5,1,{most}",
      "",
      "7,{most},2099-12-31 8,5,2027-03-01 7,{most},2000-01-02",
    )
    expect run_command("parts bill orders --plan") == CommandResult { stdout: planned }
  })
}

test "the longest line of a plan is printed whole" with scenarios {
  (most, half) = (Int.max_value(), 1 << 62)
  with_dated_files(() => {
    write_dated_files("{most},{half},{most},0", "", "{most},{most},2099-12-31")
    expect run_command("parts bill orders --plan --all").stdout
      .ends_with("\n{most},2099-12-31,{most},{half},{most},0,2099-12-31\n")
  })
}

test "a part that would have to be ordered too early is reported" with scenarios {
  with_dated_files(() => {
    write_dated_files("1,0,1,5 20,0,1,5", "1,20,1", "1,1,2000-01-10")
    expect run_command("parts bill orders --plan")
      == refusal(1, "part 20 would have to be ordered before 2000-01-01")
  })
}

test "a plan refuses a part with only rows of 0, even if it's short on just its last date"
    with scenarios {
  with_dated_files(() => {
    write_file("parts", dated_parts.replace("20,100,", "20,720,"))
    write_file("bill", "{bill}20,999,0\n20,21,0\n")
    expect run_command("parts bill orders --plan") == spokes_from_nothing
    expect run_command("parts bill orders --plan --by-date") == spokes_from_nothing
  })
}

test "a mistake gives no plan, and its message names the plan's headers" with scenarios {
  most = Int.max_value()
  numbers = "as whole numbers from 0 to {most}"
  (file, text, message): (Text, Text, Text) = each(
    (
      "orders",
      "part,quantity,due\n1,4,2027-03-15\n2,0,2027-02-29\n",
      "orders:3: expected part,quantity,due {numbers}"
        + " and a date from 2000-01-01 to 2099-12-31, written YYYY-MM-DD",
    ),
    ("orders", orders, "orders:1: expected the header part,quantity,due"),
    ("parts", parts, "parts:1: expected the header part,stock,lot,lead"),
    ("parts", "{dated_parts}22,0,1\n", "parts:8: expected part,stock,lot,lead {numbers}"),
    ("bill", "{bill}21,10,1\n", "bill:9: component 10 is listed ahead of its assembly 21"),
    (
      "orders",
      "{dated_orders}21,{most},2027-03-15\n",
      "more than {most} of part 21 would be needed",
    ),
  )

  with_dated_files(() => {
    write_file(file, text)
    expect run_command("parts bill orders --plan") == refusal(1, message)
  })
}

test "a plan with no orders still reports a component that's ahead" with scenarios {
  with_dated_files(() => {
    write_file("bill", "{bill}21,10,1\n")
    write_file("orders", "part,quantity,due\n")
    expect run_command("parts bill orders --plan")
      == refusal(1, "bill:9: component 10 is listed ahead of its assembly 21")
  })
}

test "dated files are refused without --plan, and if they're cut short" with scenarios {
  with_dated_files(() => {
    expect run_command("parts bill orders")
      == refusal(1, "orders:1: expected the header part,quantity")
    write_file("parts", dated_parts.trim_suffix("0\n"))
    expect run_command("parts bill orders --plan") == cut_short("parts:7")
  })
}

test "a plan's reader that goes away ends the tool with 141" with scenarios {
  with_dated_files(() => {
    process = start_command("parts bill orders --plan")
    process.close_output()
    expect process.wait_for_exit(1m) == 141
  })
}

test "more dated demand than fits in memory goes to the temporary folder" with scenarios {
  with_dated_files(() => {
    write_dated_files("9,1,1,0", "", "9,1,2027-03-15 ".repeat(20_000))
    planned = CommandResult {
      stdout: "part,due,needed,stock,buy,order_by\n9,2027-03-15,20000,1,19999,2027-03-15\n",
    }

    expect run_command("parts bill orders --plan --memory 1M") == planned
    expect run_command("parts bill orders --plan --temp x") == planned
    expect run_command("parts bill orders --plan --temp x --memory 1M")
      == refusal(2, "x: no such file or folder")
  })
}

test "--by-date puts the earliest order first" with scenarios {
  planned = """
    part,due,needed,stock,buy,order_by
    20,2027-03-15,720,100,1000,2027-02-22
    21,2027-03-15,40,18,100,2027-03-05
    20,2027-04-04,720,380,500,2027-03-14
    21,2027-04-04,40,38,100,2027-03-25

    """
  with_dated_files(() => {
    expect run_command("parts bill orders --plan --by-date") == CommandResult { stdout: planned }
  })
}

test "--by-date --all mixes making with buying, and ends with the lines that order nothing"
    with scenarios {
  planned = """
    part,due,needed,stock,buy,make,order_by
    20,2027-03-15,720,100,1000,0,2027-02-22
    21,2027-03-15,40,18,100,0,2027-03-05
    1,2027-03-15,4,2,0,2,2027-03-12
    20,2027-04-04,720,380,500,0,2027-03-14
    10,2027-03-20,15,0,0,20,2027-03-15
    2,2027-03-22,3,0,0,5,2027-03-20
    21,2027-04-04,40,38,100,0,2027-03-25
    10,2027-04-09,16,5,0,20,2027-04-04
    1,2027-04-12,8,0,0,8,2027-04-09
    10,2027-03-12,4,4,0,0,
    11,2027-03-12,2,50,0,0,
    11,2027-04-09,8,48,0,0,
    21,2027-03-12,12,30,0,0,
    21,2027-03-20,40,78,0,0,
    21,2027-04-09,48,98,0,0,

    """
  with_dated_files(() => {
    expect run_command("parts bill orders --by-date --all --plan")
      == CommandResult { stdout: planned }
  })
}

test "--by-date sorts one day's orders by part number" with scenarios {
  planned = """
    part,due,needed,stock,buy,order_by
    200,2028-03-30,7,0,7,2027-12-31
    9,2028-01-11,6,0,6,2028-01-01
    9,2028-03-09,1,0,1,2028-02-28
    10,2028-02-28,2,0,2,2028-02-28
    100,2028-03-04,3,0,4,2028-02-28
    100,2028-03-05,2,1,4,2028-02-29

    """
  with_dated_files(() => {
    write_dated_files(
      "9,0,1,10 10,0,1,0 100,0,4,5 200,0,1,90",
      "",
      "100,3,2028-03-04 10,2,2028-02-28 9,1,2028-03-09 200,7,2028-03-30 100,2,2028-03-05"
        + " 9,6,2028-01-11",
    )

    expect run_command("parts bill orders --plan --by-date") == CommandResult { stdout: planned }
  })
}

test "--by-date sorts the largest numbers, and the first and last dates" with scenarios {
  most = Int.max_value()
  planned = """
    part,due,needed,stock,buy,make,order_by
    {most},2099-12-31,{most},0,{most},0,2000-01-01
    0,2099-12-31,3,0,3,0,2099-12-31
    0,2000-01-01,5,5,0,0,
    7,2000-01-01,1,1,0,0,

    """
  with_dated_files(() => {
    write_dated_files(
      "0,5,1,0 7,1,1,0 {most},0,1,36524",
      "",
      "0,5,2000-01-01 0,3,2099-12-31 7,1,2000-01-01 {most},{most},2099-12-31",
    )

    expect run_command("parts bill orders --plan --by-date --all")
      == CommandResult { stdout: planned }
  })
}

test "--by-date gives just the header if there's nothing to buy" with scenarios {
  with_dated_files(() => {
    write_dated_files("1,9,1,3 2,0,1,1", "1,2,4", "1,9,2027-03-15")
    expect run_command("parts bill orders --plan --by-date")
      == CommandResult { stdout: "part,due,needed,stock,buy,order_by\n" }
  })
}

test "--by-date doesn't change how a mistake is reported" with scenarios {
  (bill_rows, order_rows, message): (Text, Text, Text) = each(
    ("3,2,1", "1,9,2027-03-15", "bill:2: component 2 is listed ahead of its assembly 3"),
    ("", "1,9,2027-03-15 3,1,2000-01-01", "part 3 would have to be ordered before 2000-01-01"),
    (
      "",
      "1,9,2027-03-15 4,1,2027-03-15",
      "part 4 is needed, but is missing from the list of parts, or out of order there",
    ),
  )

  with_dated_files(() => {
    write_dated_files("1,0,1,3 2,0,1,1 3,0,1,1", bill_rows, order_rows)
    expect run_command("parts bill orders --plan") == refusal(1, message)
    expect run_command("parts bill orders --plan --by-date") == refusal(1, message)
  })
}

test "--by-date is in the help, and is a wrong option without --plan" with scenarios {
  with_tool(() => {
    expect run_command("--help").stdout.contains("--by-date")
    result = run_command("parts {each("bill", "missing")} orders --by-date")
    expect result.exit_code == 2 and result.stdout == ""
    expect result.stderr.contains("--by-date needs --plan")
  })
}

test "a sort that can't use the temporary folder gives no plan" with scenarios {
  numbers = List.filled_by(3000, part => part)
  with_dated_files(() => {
    write_dated_files(
      numbers.map(part => "{part},0,1,0").join(" "),
      "",
      numbers.map(part => "{part},1,2027-03-15").join(" "),
    )

    planned = run_command("parts bill orders --plan --temp x")
    expect planned.exit_code == 0 and run_command("parts bill orders --plan --by-date") == planned
    expect run_command("parts bill orders --plan --by-date --temp x")
      == refusal(2, "x: no such file or folder")
  })
}
