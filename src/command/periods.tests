// How entries become periods, gaps and conflicts, and how the summary counts them.
import server/scenarios { CommandResult, run_command, write_file }
import ../main { input_of, rows_of, with_tool, write_rows }

test "equal hours make one period, however they're written and however often" with scenarios {
  input = """
    note,value,member,to,from,field,recorded
    x,40,"Lee, Al",2020-12-31,2020-01-01,hours,2020-01-05
    ,040.00,"Lee, Al",9999-12-31,2021-01-01,hours,2021-01-05

    """
  with_tool(() => {
    write_file("in.csv", input)
    expect run_command("in.csv in.csv -o out --memory 0")
      == CommandResult { stdout: "1 period, 0 gaps, 2 missing values, 0 conflicts\n" }
    expect rows_of("periods.csv") == [`"Lee, Al",2020-01-01,,,40,,`]
  })
}

test "from February 28 to March 1 there's a gap only in a leap year" with scenarios {
  with_tool(() => {
    write_rows("in.csv", [
      "bob,hours,2021-03-01,,40,2021-03-05",
      "ann,hours,2020-03-01,,40,2020-03-05",
      "ann,hours,2020-01-01,2020-02-28,40,2020-01-05",
      "bob,hours,2021-01-01,2021-02-28,40,2021-01-05",
    ])
    expect run_command("in.csv -o out")
      == CommandResult { stdout: "3 periods, 1 gap, 6 missing values, 0 conflicts\n" }
    expect rows_of("issues.csv").has("ann,2020-02-29,2020-02-29,gap,,,,,,,")
  })
}

test "a conflict gets a new row when the values that it names change, but no new period"
    with scenarios {
  with_tool(() => {
    write_rows("in.csv", [
      "ann,salary,2020-01-01,2020-12-31,9000,2021-01-05",
      "ann,salary,2020-01-01,2020-06-30,10000,2021-01-05",
      "ann,salary,2020-04-01,2020-12-31,9500,2021-01-05",
      "ann,salary,2020-10-01,2020-12-31,9000,2021-01-05T00:00:00.000001Z",
    ])
    expect run_command("in.csv -o out") == CommandResult {
      exit_code: 1,
      stdout: "2 periods, 0 gaps, 2 missing values, 3 conflicts\n",
    }

    expect rows_of("periods.csv")
      == ["ann,2020-01-01,2020-09-30,,,,salary", "ann,2020-10-01,2020-12-31,9000,,,"]
    expect rows_of("issues.csv").filter(row => row.contains(",conflict,")) == [
      "ann,2020-01-01,2020-03-31,conflict,salary,10000,in.csv,3,9000,in.csv,2",
      "ann,2020-04-01,2020-06-30,conflict,salary,10000,in.csv,3,9500,in.csv,4",
      "ann,2020-07-01,2020-09-30,conflict,salary,9000,in.csv,2,9500,in.csv,4",
    ]
  })
}

test "the summary writes a thousand with a comma" with scenarios {
  input = input_of(List.filled_by(500, member => "{member},hours,2020-01-01,,8,2020-01-05"))
  with_tool(() => {
    expect run_command("- -o out", input)
      == CommandResult { stdout: "500 periods, 0 gaps, 1,000 missing values, 0 conflicts\n" }
  })
}
