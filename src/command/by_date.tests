// The plan that the command prints with --by-date.
import server/scenarios { CommandResult, run_command }
import ../main { with_dated_example, write_dated_files }

test "--by-date puts the earliest order first" with scenarios {
  planned = """
    part,due,needed,stock,buy,order_by
    20,2027-03-15,720,100,1000,2027-02-22
    21,2027-03-15,40,18,100,2027-03-05
    20,2027-04-04,720,380,500,2027-03-14
    21,2027-04-04,40,38,100,2027-03-25

    """
  with_dated_example(() => {
    expect run_command("parts bill orders --plan --by-date") == CommandResult { stdout: planned }
  })
}

test "--by-date --all mixes making with buying, and ends with the lines that order nothing"
    with scenarios {
  planned = """
    part,due,needed,stock,buy,make,order_by
    20,2027-03-15,720,100,1000,0,2027-02-22
    21,2027-03-15,40,18,100,0,2027-03-05
    1,2027-03-15,4,2,0,2,2027-03-12
    20,2027-04-04,720,380,500,0,2027-03-14
    10,2027-03-20,15,0,0,20,2027-03-15
    2,2027-03-22,3,0,0,5,2027-03-20
    21,2027-04-04,40,38,100,0,2027-03-25
    10,2027-04-09,16,5,0,20,2027-04-04
    1,2027-04-12,8,0,0,8,2027-04-09
    10,2027-03-12,4,4,0,0,
    11,2027-03-12,2,50,0,0,
    11,2027-04-09,8,48,0,0,
    21,2027-03-12,12,30,0,0,
    21,2027-03-20,40,78,0,0,
    21,2027-04-09,48,98,0,0,

    """
  with_dated_example(() => {
    expect run_command("parts bill orders --by-date --all --plan")
      == CommandResult { stdout: planned }
  })
}

test "--by-date sorts one day's orders by part number" with scenarios {
  planned = """
    part,due,needed,stock,buy,order_by
    200,2028-03-30,7,0,7,2027-12-31
    9,2028-01-11,6,0,6,2028-01-01
    9,2028-03-09,1,0,1,2028-02-28
    10,2028-02-28,2,0,2,2028-02-28
    100,2028-03-04,3,0,4,2028-02-28
    100,2028-03-05,2,1,4,2028-02-29

    """
  with_dated_example(() => {
    write_dated_files(
      "9,0,1,10 10,0,1,0 100,0,4,5 200,0,1,90",
      "",
      "100,3,2028-03-04 10,2,2028-02-28 9,1,2028-03-09 200,7,2028-03-30 100,2,2028-03-05"
        + " 9,6,2028-01-11",
    )

    expect run_command("parts bill orders --plan --by-date") == CommandResult { stdout: planned }
  })
}

test "--by-date sorts the largest numbers, and the first and last dates" with scenarios {
  most = Int.max_value()
  planned = """
    part,due,needed,stock,buy,make,order_by
    {most},2099-12-31,{most},0,{most},0,2000-01-01
    0,2099-12-31,3,0,3,0,2099-12-31
    0,2000-01-01,5,5,0,0,
    7,2000-01-01,1,1,0,0,

    """
  with_dated_example(() => {
    write_dated_files(
      "0,5,1,0 7,1,1,0 {most},0,1,36524",
      "",
      "0,5,2000-01-01 0,3,2099-12-31 7,1,2000-01-01 {most},{most},2099-12-31",
    )

    expect run_command("parts bill orders --plan --by-date --all")
      == CommandResult { stdout: planned }
  })
}

test "--by-date gives just the header if there's nothing to buy" with scenarios {
  with_dated_example(() => {
    write_dated_files("1,9,1,3 2,0,1,1", "1,2,4", "1,9,2027-03-15")
    expect run_command("parts bill orders --plan --by-date")
      == CommandResult { stdout: "part,due,needed,stock,buy,order_by\n" }
  })
}
