// The plan that the command prints with --plan.
import server/scenarios { CommandResult, run_command }
import ../main { with_dated_example, write_dated_files }

test "--plan says when to buy" with scenarios {
  planned = """
    part,due,needed,stock,buy,order_by
    20,2027-03-15,720,100,1000,2027-02-22
    20,2027-04-04,720,380,500,2027-03-14
    21,2027-03-15,40,18,100,2027-03-05
    21,2027-04-04,40,38,100,2027-03-25

    """
  with_dated_example(() => {
    expect run_command("parts bill orders --plan") == CommandResult { stdout: planned }
  })
}

test "--plan --all has every date on which a part is needed" with scenarios {
  planned = """
    part,due,needed,stock,buy,make,order_by
    1,2027-03-15,4,2,0,2,2027-03-12
    1,2027-04-12,8,0,0,8,2027-04-09
    2,2027-03-22,3,0,0,5,2027-03-20
    10,2027-03-12,4,4,0,0,
    10,2027-03-20,15,0,0,20,2027-03-15
    10,2027-04-09,16,5,0,20,2027-04-04
    11,2027-03-12,2,50,0,0,
    11,2027-04-09,8,48,0,0,
    20,2027-03-15,720,100,1000,0,2027-02-22
    20,2027-04-04,720,380,500,0,2027-03-14
    21,2027-03-12,12,30,0,0,
    21,2027-03-15,40,18,100,0,2027-03-05
    21,2027-03-20,40,78,0,0,
    21,2027-04-04,40,38,100,0,2027-03-25
    21,2027-04-09,48,98,0,0,

    """
  with_dated_example(() => {
    expect run_command("parts bill orders --plan --all") == CommandResult { stdout: planned }
  })
}

test "needs for one date add up, from orders and assemblies, and leap days count" with scenarios {
  planned = """
    part,due,needed,stock,buy,make,order_by
    1,2028-03-02,1,0,0,1,2028-02-29
    2,2028-02-29,2,0,0,2,2028-02-29
    5,2028-02-29,10,1,10,0,2027-12-31
    5,2028-05-01,1,1,0,0,
    5,2028-06-01,1,0,10,0,2028-04-02

    """
  with_dated_example(() => {
    write_dated_files(
      "1,0,1,2 2,0,1,0 5,1,10,60",
      "1,5,3 2,5,2",
      "5,1,2028-06-01 2,2,2028-02-29 5,0,2028-01-10 1,1,2028-03-02 5,3,2028-02-29 5,1,2028-05-01",
    )

    expect run_command("parts bill orders --plan --all -m 1M") == CommandResult { stdout: planned }
  })
}

test "a plan may have the largest numbers, and the first and last dates" with scenarios {
  most = Int.max_value()
  planned = """
    part,due,needed,stock,buy,order_by
    7,2000-01-02,{most},0,{most},2000-01-01
    7,2099-12-31,{most},0,{most},2099-12-30

    """
  with_dated_example(() => {
    write_dated_files(
      "7,0,1,1 8,5,1,{most}",
      "",
      "7,{most},2099-12-31 8,5,2027-03-01 7,{most},2000-01-02",
    )
    expect run_command("parts bill orders --plan") == CommandResult { stdout: planned }
  })
}

test "the longest line of a plan is printed whole" with scenarios {
  (most, half) = (Int.max_value(), 1 << 62)
  with_dated_example(() => {
    write_dated_files("{most},{half},{most},0", "", "{most},{most},2099-12-31")
    expect run_command("parts bill orders --plan --all").stdout
      .ends_with("\n{most},2099-12-31,{most},{half},{most},0,2099-12-31\n")
  })
}
