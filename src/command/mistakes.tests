// How the command reports mistakes in its input.
import server/scenarios { CommandResult, run_command, write_file }
import ../main {
  bill, dated_orders, dated_parts, orders, parts, refusal, with_dated_example, with_example,
  write_dated_files,
}

const spokes_from_nothing = refusal(
  1,
  "part 20 is short, but all its rows of the bill have a quantity of 0;"
    + " correct them, or remove them to buy it",
)

fn cut_short(place: Str) -> CommandResult {
  refusal(
    1,
    "{place}: the last line has no line break, so the file may be cut short; if it's whole, add one",
  )
}

test "a mistake is reported with its place, and nothing is listed" with scenarios {
  with_example(() => {
    expect run_command("bill parts orders")
      == refusal(1, "bill:1: expected the header part,stock,lot")

    write_file("bad", "{bill}21,10,1\n")
    expect run_command("parts bad orders")
      == refusal(1, "bad:9: component 10 is listed ahead of its assembly 21")

    write_file("bad", "{orders}22,1\n")
    expect run_command("parts bill bad") == refusal(
      1,
      "part 22 is needed, but is missing from the list of parts, or out of order there",
    )

    write_file("bad", "{orders}1,many\n")
    expect run_command("parts bill bad")
      == refusal(1, "bad:4: expected part,quantity as whole numbers from 0 to 9223372036854775807")
  })
}

test "each other kind of mistake has its message, and gives no list" with scenarios {
  largest = Int.max_value()
  (file, text, message): (Text, Text, Text) = each(
    (
      "parts",
      "{parts}20,0,1\n",
      "parts:8: part 20 comes after part 21, but part numbers must rise",
    ),
    (
      "bill",
      "{bill}2,21,1\n",
      "bill:9: assembly 2 is out of order, or missing from the list of parts",
    ),
    ("orders", orders + "1".repeat(1025), "orders:4: the line is longer than 1024 bytes"),
    ("orders", "{orders}21,{largest}\n", "more than {largest} of part 21 would be needed"),
  )

  with_example(() => {
    write_file(file, text)
    expect run_command("parts bill orders") == refusal(1, message)
  })
}

test "a blank line before the header is refused" with scenarios {
  with_example(() => {
    write_file("parts", "part,stock,lot\n1,0,1\n")
    write_file("bill", "assembly,component,quantity\n")
    write_file("orders", "\npart,quantity\n1,1\n")
    expect run_command("parts bill orders")
      == refusal(1, "orders:1: expected the header part,quantity")
  })
}

test "a needed component or an assembly that falls between two parts is reported" with scenarios {
  with_example(() => {
    write_file("parts", "part,stock,lot\n1,0,1\n3,0,1\n")
    write_file("bill", "assembly,component,quantity\n1,2,1\n1,3,1\n")
    write_file("orders", "part,quantity\n1,1\n")
    expect run_command("parts bill orders") == refusal(
      1,
      "part 2 is needed, but is missing from the list of parts, or out of order there",
    )

    write_file("parts", "part,stock,lot\n1,0,1\n9,0,1\n")
    write_file("bill", "assembly,component,quantity\n1,9,1\n5,9,1\n")
    write_file("orders", "part,quantity\n")
    expect run_command("parts bill orders")
      == refusal(1, "bill:3: assembly 5 is out of order, or missing from the list of parts")
  })
}

test "a mistake gives no plan, and its message names the plan's headers" with scenarios {
  most = Int.max_value()
  numbers = "as whole numbers from 0 to {most}"
  (file, text, message): (Text, Text, Text) = each(
    (
      "orders",
      "part,quantity,due\n1,4,2027-03-15\n2,0,2027-02-29\n",
      "orders:3: expected part,quantity,due {numbers}"
        + " and a date from 2000-01-01 to 2099-12-31, written YYYY-MM-DD",
    ),
    ("orders", orders, "orders:1: expected the header part,quantity,due"),
    ("parts", parts, "parts:1: expected the header part,stock,lot,lead"),
    ("parts", "{dated_parts}22,0,1\n", "parts:8: expected part,stock,lot,lead {numbers}"),
    ("bill", "{bill}21,10,1\n", "bill:9: component 10 is listed ahead of its assembly 21"),
    (
      "orders",
      "{dated_orders}21,{most},2027-03-15\n",
      "more than {most} of part 21 would be needed",
    ),
  )

  with_dated_example(() => {
    write_file(file, text)
    expect run_command("parts bill orders --plan") == refusal(1, message)
  })
}

test "--by-date doesn't change how a mistake is reported" with scenarios {
  (bill_rows, order_rows, message): (Text, Text, Text) = each(
    ("3,2,1", "1,9,2027-03-15", "bill:2: component 2 is listed ahead of its assembly 3"),
    ("", "1,9,2027-03-15 3,1,2000-01-01", "part 3 would have to be ordered before 2000-01-01"),
    (
      "",
      "1,9,2027-03-15 4,1,2027-03-15",
      "part 4 is needed, but is missing from the list of parts, or out of order there",
    ),
  )

  with_dated_example(() => {
    write_dated_files("1,0,1,3 2,0,1,1 3,0,1,1", bill_rows, order_rows)
    expect run_command("parts bill orders --plan") == refusal(1, message)
    expect run_command("parts bill orders --plan --by-date") == refusal(1, message)
  })
}

test "two assemblies that are begun on one date may need too many between them" with scenarios {
  half = 1 << 62
  with_dated_example(() => {
    write_dated_files(
      "1,0,1,1 2,0,1,0 3,0,1,0",
      "1,3,{half} 2,3,{half}",
      "1,1,2027-03-16 2,1,2027-03-15",
    )

    expect run_command("parts bill orders --plan")
      == refusal(1, "more than {Int.max_value()} of part 3 would be needed")
  })
}

test "a part that would have to be ordered too early is reported" with scenarios {
  with_dated_example(() => {
    write_dated_files("1,0,1,5 20,0,1,5", "1,20,1", "1,1,2000-01-10")
    expect run_command("parts bill orders --plan")
      == refusal(1, "part 20 would have to be ordered before 2000-01-01")
  })
}

test "a last line with no line break is refused" with scenarios {
  (file, text, line): (Text, Text, Int) = each(
    ("bill", bill.trim_suffix("6\n10,21,2\n"), 7),
    ("bill", "assembly,component,quantity", 1),
    ("parts", parts.replace("\n", "\r\n").trim_suffix("\n"), 7),
    ("orders", "part,quantity\n2,3\n1,1", 3),
  )

  with_example(() => {
    write_file(file, text)
    expect run_command("parts bill orders") == cut_short("{file}:{line}")
  })
}

test "a mistake that's reached before a cut-off line is the one that's reported" with scenarios {
  with_example(() => {
    write_file("parts", parts.replace("1,2,1\n", "1,2,0\n"))
    write_file("bill", bill.trim_suffix("6\n10,21,2\n"))
    expect run_command("parts bill orders") == refusal(1, "parts:2: a lot size must be at least 1")
  })
}

test "dated files are refused without --plan, and if they're cut short" with scenarios {
  with_dated_example(() => {
    expect run_command("parts bill orders")
      == refusal(1, "orders:1: expected the header part,quantity")
    write_file("parts", dated_parts.trim_suffix("0\n"))
    expect run_command("parts bill orders --plan") == cut_short("parts:7")
  })
}

test "every component that's ahead of its assembly is reported" with scenarios {
  messages = """
    sweep: bill:3: component 1 is listed ahead of its assembly 2
    sweep: bill:5: part 10 is listed as a component of itself
    sweep: bill:6: component 11 is listed ahead of its assembly 20

    """
  with_example(() => {
    write_file("bill", "assembly,component,quantity\n1,10,2\n2,1,1\n2,10,3\n10,10,1\n20,11,0\n")
    expect run_command("parts bill orders") == CommandResult { exit_code: 1, stderr: messages }
  })
}

test "the search for components that are ahead passes a blank line, and ends at an unreadable one"
    with scenarios {
  rows = "assembly,component,quantity\n1,10,2\n2,1,1\n\n2,10,3\n10,10,1\n"
  ahead = """
    sweep: bill:3: component 1 is listed ahead of its assembly 2
    sweep: bill:6: part 10 is listed as a component of itself

    """
  unreadable = "sweep: bill:7: expected assembly,component,quantity"
    + " as whole numbers from 0 to {Int.max_value()}\n"
  with_example(() => {
    write_file("parts", "part,stock,lot\n1,0,1\n2,0,1\n10,0,1\n")
    write_file("bill", rows)
    write_file("orders", "part,quantity\n1,1\n")
    expect run_command("parts bill orders") == CommandResult { exit_code: 1, stderr: ahead }

    write_dated_files("1,0,1,0 2,0,1,0 10,0,1,0", "", "1,1,2027-03-15")
    write_file("bill", "{rows}10,x,1\n")
    expect run_command("parts bill orders --plan")
      == CommandResult { exit_code: 1, stderr: ahead + unreadable }
  })
}

test "a plan with no orders still reports a component that's ahead" with scenarios {
  with_dated_example(() => {
    write_file("bill", "{bill}21,10,1\n")
    write_file("orders", "part,quantity,due\n")
    expect run_command("parts bill orders --plan")
      == refusal(1, "bill:9: component 10 is listed ahead of its assembly 21")
  })
}

test "a part that's short is refused if all its rows have a quantity of 0" with scenarios {
  with_example(() => {
    write_file("bill", "{bill}20,21,0\n")
    expect run_command("parts bill orders") == spokes_from_nothing

    write_file("bill", "{bill}20,21,0\n21,10,1\n")
    expect run_command("parts bill orders --all") == spokes_from_nothing
  })
}

test "a plan refuses a part with only rows of 0, even if it's short on just its last date"
    with scenarios {
  with_dated_example(() => {
    write_file("parts", dated_parts.replace("20,100,", "20,720,"))
    write_file("bill", "{bill}20,999,0\n20,21,0\n")
    expect run_command("parts bill orders --plan") == spokes_from_nothing
    expect run_command("parts bill orders --plan --by-date") == spokes_from_nothing
  })
}

test "a mistake in rows of 0, or straight after them, is reached before their part" with scenarios {
  (row, message): (Text, Text) = each(
    ("20,10,0", "component 10 is listed ahead of its assembly 20"),
    ("10,21,1", "assembly 10 is out of order, or missing from the list of parts"),
    ("21,x,1", "expected assembly,component,quantity as whole numbers from 0 to {Int.max_value()}"),
  )

  with_example(() => {
    write_file("bill", "{bill}20,21,0\n{row}\n")
    expect run_command("parts bill orders") == refusal(1, "bill:10: {message}")

    write_file("parts", dated_parts)
    write_file("orders", dated_orders)
    expect run_command("parts bill orders --plan") == refusal(1, "bill:10: {message}")
  })
}
