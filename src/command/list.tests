// The purchase list that the command prints.
import server/scenarios { CommandResult, run_command, write_file }
import ../common/output
import ../main { bill, orders, parts, refusal, with_example }

const purchases = "part,needed,stock,buy\n20,1440,100,1500\n21,180,30,200\n"

test "it lists the parts that have to be bought" with scenarios {
  with_example(() => {
    expect run_command("parts bill orders") == CommandResult { stdout: purchases }
  })
}

test "--all adds the parts that are made or in stock" with scenarios {
  everything = """
    part,needed,stock,buy,make
    1,12,2,0,10
    2,3,0,0,5
    10,35,4,0,40
    11,10,50,0,0
    20,1440,100,1500,0
    21,180,30,200,0

    """
  with_example(() => {
    expect run_command("parts bill orders --all") == CommandResult { stdout: everything }
  })
}

test "a file may end with its header's line break, or with a blank line" with scenarios {
  with_example(() => {
    write_file("bill", "assembly,component,quantity\n")
    expect run_command("parts bill orders")
      == CommandResult { stdout: "part,needed,stock,buy\n1,12,2,10\n2,3,0,5\n" }

    write_file("parts", parts.replace("\n", "\r\n"))
    write_file("bill", "{bill}\n".replace("\n", "\r\n"))
    write_file("orders", "{orders}\n")
    expect run_command("parts bill orders") == CommandResult { stdout: purchases }
  })
}

test "byte-order marks, leading zeros, repeated rows and unneeded unknown parts are accepted"
    with scenarios {
  with_example(() => {
    write_file("parts", "\u{feff}part,stock,lot\n001,1,1\n2,9,1\n3,4,6\n")
    write_file("bill", "\u{feff}assembly,component,quantity\n1,3,2\n1,03,5\n2,99,1\n")
    write_file("orders", "\u{feff}part,quantity\n1,2\n2,9\n1,002\n98,0\n")
    expect run_command("parts bill orders --all")
      == CommandResult { stdout: "part,needed,stock,buy,make\n1,4,1,0,3\n2,9,9,0,0\n3,21,4,18,0\n" }
  })
}

test "rows of 0 are accepted for a part that isn't short, or has another row" with scenarios {
  everything = """
    part,needed,stock,buy,make
    1,12,2,0,10
    2,3,0,0,5
    10,35,4,0,40
    11,10,10,0,0
    20,1440,100,1500,0
    21,180,30,200,0

    """
  with_example(() => {
    write_file("bill", bill.replace("10,20,36", "10,20,0") + "10,21,0\n")
    expect run_command("parts bill orders")
      == CommandResult { stdout: "part,needed,stock,buy\n21,180,30,200\n" }

    write_file("parts", parts.replace("11,50,1\n", "11,10,1\n15,0,1\n"))
    write_file("bill", "{bill}11,21,0\n15,21,0\n")
    expect run_command("parts bill orders --all") == CommandResult { stdout: everything }
  })
}

test "the largest need is listed, if its order fits" with scenarios {
  with_example(() => {
    write_file("parts", "part,stock,lot\n1,7,10\n")
    write_file("bill", "assembly,component,quantity\n")
    write_file("orders", "part,quantity\n1,9223372036854775807\n")
    expect run_command("parts bill orders") == CommandResult {
      stdout: "part,needed,stock,buy\n1,9223372036854775807,7,9223372036854775800\n",
    }
  })
}

test "a long list is printed whole, or else not at all" with scenarios {
  var many_parts = "part,stock,lot\n", many_orders = "part,quantity\n"
  var expected = "part,needed,stock,buy\n"
  for part in (1 << 60)..(1 << 60) + 20_000 {
    many_parts.add("{part},1,1\n")
    many_orders.add("{part},{part}\n")
    expected.add("{part},{part},1,{part - 1}\n")
  }

  expect expected.size > 2 * output.buffer_bytes
  with_example(() => {
    write_file("bill", "assembly,component,quantity\n")
    write_file("orders", many_orders)
    write_file("parts", many_parts)
    expect run_command("parts bill orders") == CommandResult { stdout: expected }

    write_file("parts", "{many_parts}{1 << 61},0,0\n")
    expect run_command("parts bill orders")
      == refusal(1, "parts:20002: a lot size must be at least 1")
  })
}
