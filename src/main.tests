// These tests run the real main on a simulated machine.
import server/scenarios { CommandResult, run_command, start_command, write_file }

// Bicycles (1) and tricycles (2) are made of wheels (10), bells (11) and bolts (21). A wheel takes
// spokes (20) and more bolts.
const parts = "part,stock,lot\n1,2,1\n2,0,5\n10,4,10\n11,50,1\n20,100,500\n21,30,100\n"
const bill = """
  assembly,component,quantity
  1,10,2
  1,11,1
  1,21,6
  2,10,3
  2,21,8
  10,20,36
  10,21,2

  """
const orders = "part,quantity\n2,3\n1,12\n"
const purchases = "part,needed,stock,buy\n20,1440,100,1500\n21,180,30,200\n"

fn with_tool(scene: fn()) {
  files = [("parts", parts.bytes), ("bill", bill.bytes), ("orders", orders.bytes)]
  scenarios.run(main, autostart: false, files: files, scene)
}

fn refusal(exit_code: u8, message: Str) -> CommandResult {
  CommandResult { exit_code, stderr: "sweep: {message}\n" }
}

fn cut_short(place: Str) -> CommandResult {
  refusal(
    1,
    "{place}: the last line has no line break, so the file may be cut short; if it's whole, add one",
  )
}

test "it lists the parts that have to be bought" with scenarios {
  with_tool(() => {
    expect run_command("parts bill orders") == CommandResult { stdout: purchases }
  })
}

test "--all adds the parts that are made or in stock" with scenarios {
  everything = """
    part,needed,stock,buy,make
    1,12,2,0,10
    2,3,0,0,5
    10,35,4,0,40
    11,10,50,0,0
    20,1440,100,1500,0
    21,180,30,200,0

    """
  with_tool(() => {
    expect run_command("parts bill orders --all") == CommandResult { stdout: everything }
  })
}

test "a mistake is reported with its place, and nothing is listed" with scenarios {
  with_tool(() => {
    expect run_command("bill parts orders")
      == refusal(1, "bill:1: expected the header part,stock,lot")

    write_file("bad", "{bill}21,10,1\n")
    expect run_command("parts bad orders")
      == refusal(1, "bad:9: component 10 is listed ahead of its assembly 21")

    write_file("bad", "{orders}22,1\n")
    expect run_command("parts bill bad") == refusal(
      1,
      "part 22 is needed, but is missing from the list of parts, or out of order there",
    )

    write_file("bad", "{orders}1,many\n")
    expect run_command("parts bill bad")
      == refusal(1, "bad:4: expected part,quantity as whole numbers from 0 to 9223372036854775807")
  })
}

test "each other kind of mistake has its message, and gives no list" with scenarios {
  largest = Int.max_value()
  (file, text, message): (Text, Text, Text) = each(
    (
      "parts",
      "{parts}20,0,1\n",
      "parts:8: part 20 comes after part 21, but part numbers must rise",
    ),
    (
      "bill",
      "{bill}2,21,1\n",
      "bill:9: assembly 2 is out of order, or missing from the list of parts",
    ),
    ("orders", orders + "1".repeat(1025), "orders:4: the line is longer than 1024 bytes"),
    ("orders", "{orders}21,{largest}\n", "more than {largest} of part 21 would be needed"),
  )

  with_tool(() => {
    write_file(file, text)
    expect run_command("parts bill orders") == refusal(1, message)
  })
}

test "a last line with no line break is refused" with scenarios {
  (file, text, line): (Text, Text, Int) = each(
    ("bill", bill.trim_suffix("6\n10,21,2\n"), 7),
    ("bill", "assembly,component,quantity", 1),
    ("parts", parts.replace("\n", "\r\n").trim_suffix("\n"), 7),
    ("orders", "part,quantity\n2,3\n1,1", 3),
  )

  with_tool(() => {
    write_file(file, text)
    expect run_command("parts bill orders") == cut_short("{file}:{line}")
  })
}

test "a mistake that's reached before a cut-off line is the one that's reported" with scenarios {
  with_tool(() => {
    write_file("parts", parts.replace("1,2,1\n", "1,2,0\n"))
    write_file("bill", bill.trim_suffix("6\n10,21,2\n"))
    expect run_command("parts bill orders") == refusal(1, "parts:2: a lot size must be at least 1")
  })
}

test "a file may end with its header's line break, or with a blank line" with scenarios {
  with_tool(() => {
    write_file("bill", "assembly,component,quantity\n")
    expect run_command("parts bill orders")
      == CommandResult { stdout: "part,needed,stock,buy\n1,12,2,10\n2,3,0,5\n" }

    write_file("parts", parts.replace("\n", "\r\n"))
    write_file("bill", "{bill}\n".replace("\n", "\r\n"))
    write_file("orders", "{orders}\n")
    expect run_command("parts bill orders") == CommandResult { stdout: purchases }
  })
}

test "every component that's ahead of its assembly is reported" with scenarios {
  messages = """
    sweep: bill:3: component 1 is listed ahead of its assembly 2
    sweep: bill:5: part 10 is listed as a component of itself
    sweep: bill:6: component 11 is listed ahead of its assembly 20

    """
  with_tool(() => {
    write_file("bill", "assembly,component,quantity\n1,10,2\n2,1,1\n2,10,3\n10,10,1\n20,11,0\n")
    expect run_command("parts bill orders") == CommandResult { exit_code: 1, stderr: messages }
  })
}

test "the largest need is listed, if its order fits" with scenarios {
  with_tool(() => {
    write_file("parts", "part,stock,lot\n1,7,10\n")
    write_file("bill", "assembly,component,quantity\n")
    write_file("orders", "part,quantity\n1,9223372036854775807\n")
    expect run_command("parts bill orders") == CommandResult {
      stdout: "part,needed,stock,buy\n1,9223372036854775807,7,9223372036854775800\n",
    }
  })
}

test "a long list is printed whole, or else not at all" with scenarios {
  var many_parts = "part,stock,lot\n", many_orders = "part,quantity\n"
  var expected = "part,needed,stock,buy\n"
  for part in (1 << 60)..(1 << 60) + 20_000 {
    many_parts.add("{part},1,1\n")
    many_orders.add("{part},{part}\n")
    expected.add("{part},{part},1,{part - 1}\n")
  }

  expect expected.size > 2 * ledger.buffer_bytes
  with_tool(() => {
    write_file("bill", "assembly,component,quantity\n")
    write_file("orders", many_orders)
    write_file("parts", many_parts)
    expect run_command("parts bill orders") == CommandResult { stdout: expected }

    write_file("parts", "{many_parts}{1 << 61},0,0\n")
    expect run_command("parts bill orders")
      == refusal(1, "parts:20002: a lot size must be at least 1")
  })
}

test "a missing file or operand exits with 2" with scenarios {
  with_tool(() => {
    expect run_command("parts x orders") == refusal(2, "x: no such file or folder")
    expect run_command("parts bill").exit_code == 2
  })
}

test "a reader that goes away ends the tool with 141" with scenarios {
  with_tool(() => {
    process = start_command("parts bill orders")
    process.close_output()
    expect process.wait_for_exit(1m) == 141
  })
}

test "more demand than fits in memory goes to the temporary folder" with scenarios {
  with_tool(() => {
    write_file("parts", "part,stock,lot\n9000,1,1\n")
    write_file("bill", "assembly,component,quantity\n")
    write_file("orders", "part,quantity\n" + "9000,1\n".repeat(100_000))
    listed = CommandResult { stdout: "part,needed,stock,buy\n9000,100000,1,99999\n" }
    expect run_command("parts bill orders --memory 1M") == listed
    expect run_command("parts bill orders --temp x") == listed
    expect run_command("parts bill orders --temp x --memory 1M")
      == refusal(2, "x: no such file or folder")
  })
}

test "the memory has to be a size, and not a tiny one" with scenarios {
  with_tool(() => {
    result = run_command("parts bill orders --memory {each("lots", "1023K", "0")}")
    expect result.exit_code == 2 and result.stderr.contains("must be a size of at least 1M")
  })
}
