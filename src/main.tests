// Runs the real main on a simulated machine. This file tests the options, the exit codes and the
// temporary folder, and the files in command/ test what's printed.
import server/scenarios { CommandResult, run_command, start_command, write_file }
import ./testing/test_inputs { as_lines }

// Bicycles (1) and tricycles (2) are made of wheels (10), bells (11) and bolts (21). A wheel takes
// spokes (20) and more bolts.
pub const parts = "part,stock,lot\n1,2,1\n2,0,5\n10,4,10\n11,50,1\n20,100,500\n21,30,100\n"
pub const bill = """
  assembly,component,quantity
  1,10,2
  1,11,1
  1,21,6
  2,10,3
  2,21,8
  10,20,36
  10,21,2

  """
pub const orders = "part,quantity\n2,3\n1,12\n"

pub const dated_parts =
  "part,stock,lot,lead\n1,2,1,3\n2,0,5,2\n10,4,10,5\n11,50,1,7\n20,100,500,21\n21,30,100,10\n"

pub const dated_orders = "part,quantity,due\n1,8,2027-04-12\n2,3,2027-03-22\n1,4,2027-03-15\n"

pub fn with_example(scene: fn()) {
  files = [("parts", parts.bytes), ("bill", bill.bytes), ("orders", orders.bytes)]
  scenarios.run(main, autostart: false, files: files, scene)
}

pub fn with_dated_example(scene: fn()) {
  files = [("parts", dated_parts.bytes), ("bill", bill.bytes), ("orders", dated_orders.bytes)]
  scenarios.run(main, autostart: false, files: files, scene)
}

// The rows are separated by spaces.
pub fn write_dated_files(part_rows: Str, bill_rows: Str, order_rows: Str) {
  write_file("parts", as_lines("part,stock,lot,lead {part_rows}"))
  write_file("bill", as_lines("assembly,component,quantity {bill_rows}"))
  write_file("orders", as_lines("part,quantity,due {order_rows}"))
}

pub fn refusal(exit_code: u8, message: Str) -> CommandResult {
  CommandResult { exit_code, stderr: "sweep: {message}\n" }
}

test "a missing file or operand exits with 2" with scenarios {
  with_example(() => {
    expect run_command("parts x orders") == refusal(2, "x: no such file or folder")
    expect run_command("parts bill").exit_code == 2
  })
}

test "the memory has to be a size, and not a tiny one" with scenarios {
  with_example(() => {
    result = run_command("parts bill orders --memory {each("lots", "1023K", "0")}")
    expect result.exit_code == 2 and result.stderr.contains("must be a size of at least 1M")
  })
}

test "--by-date is in the help, and is a wrong option without --plan" with scenarios {
  with_example(() => {
    expect run_command("--help").stdout.contains("--by-date")
    result = run_command("parts {each("bill", "missing")} orders --by-date")
    expect result.exit_code == 2 and result.stdout == ""
    expect result.stderr.contains("--by-date needs --plan")
  })
}

test "a reader that goes away ends the tool with 141" with scenarios {
  with_example(() => {
    process = start_command("parts bill orders")
    process.close_output()
    expect process.wait_for_exit(1m) == 141
  })
}

test "a plan's reader that goes away ends the tool with 141" with scenarios {
  with_dated_example(() => {
    process = start_command("parts bill orders --plan")
    process.close_output()
    expect process.wait_for_exit(1m) == 141
  })
}

test "more demand than fits in memory goes to the temporary folder" with scenarios {
  with_example(() => {
    write_file("parts", "part,stock,lot\n9000,1,1\n")
    write_file("bill", "assembly,component,quantity\n")
    write_file("orders", "part,quantity\n" + "9000,1\n".repeat(100_000))
    listed = CommandResult { stdout: "part,needed,stock,buy\n9000,100000,1,99999\n" }
    expect run_command("parts bill orders --memory 1M") == listed
    expect run_command("parts bill orders --temp x") == listed
    expect run_command("parts bill orders --temp x --memory 1M")
      == refusal(2, "x: no such file or folder")
  })
}

test "more dated demand than fits in memory goes to the temporary folder" with scenarios {
  with_dated_example(() => {
    write_dated_files("9,1,1,0", "", "9,1,2027-03-15 ".repeat(20_000))
    planned = CommandResult {
      stdout: "part,due,needed,stock,buy,order_by\n9,2027-03-15,20000,1,19999,2027-03-15\n",
    }

    expect run_command("parts bill orders --plan --memory 1M") == planned
    expect run_command("parts bill orders --plan --temp x") == planned
    expect run_command("parts bill orders --plan --temp x --memory 1M")
      == refusal(2, "x: no such file or folder")
  })
}

test "a sort that can't use the temporary folder gives no plan" with scenarios {
  numbers = List.filled_by(3000, part => part)
  with_dated_example(() => {
    write_dated_files(
      numbers.map(part => "{part},0,1,0").join(" "),
      "",
      numbers.map(part => "{part},1,2027-03-15").join(" "),
    )

    planned = run_command("parts bill orders --plan --temp x")
    expect planned.exit_code == 0 and run_command("parts bill orders --plan --by-date") == planned
    expect run_command("parts bill orders --plan --by-date --temp x")
      == refusal(2, "x: no such file or folder")
  })
}
