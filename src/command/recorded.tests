// How the command treats the time at which a row was recorded.
import tasks
import server/scenarios { CommandResult, main_host, run_command, start_command, write_file }
import ../main {
  ann, each_memory, input_of, refusal, result_in, rows_of, run_fix, with_tool, write_rows,
}

test "a bare date loses to the evening before in the west, or ties with it" with scenarios {
  with_tool(() => {
    write_rows("in.csv", [
      "ann,salary,2021-01-01,,50000,2021-07-05T17:30:00-07:00",
      "ann,salary,2021-07-01,,52000,2021-07-06",
      "bob,salary,2021-01-01,,50000,2021-07-05T17:00:00-07:00",
      "bob,salary,2021-07-01,,52000,2021-07-06",
    ])
    expect run_command("in.csv -o out")
      == CommandResult { exit_code: 1, stdout: "3 periods, 0 gaps, 4 missing values, 1 conflict\n" }
    expect rows_of("periods.csv") == [
      "ann,2021-01-01,,50000,,,", "bob,2021-01-01,2021-06-30,50000,,,", "bob,2021-07-01,,,,,salary",
    ]
  })
}

fn future(place: Str) -> CommandResult {
  refusal("{place}: recorded is more than 24 hours in the future, by this machine's clock")
}

test "a year that's mistyped into the future doesn't keep a leaver paid" with scenarios {
  leaver = "ann,withdraw,2022-01-01,,all,2022-01-05"
  with_tool(() => {
    write_rows("in.csv", ["ann,salary,2020-01-01,,50000,2201-01-01"])
    expect run_fix([leaver], "in.csv fix.csv") == future("in.csv:2")

    mistyped = `"ann",withdraw,2021-07-01,,salary,"2201-07-05T09:00:00.5+02:00"`
    expect run_fix([leaver, mistyped]) == future("fix.csv:3")

    input = input_of(ann + ["bob,hours,2020-01-01,,40,9999-12-31"])
    expect run_command("- -o out", input) == future("-:5")
  })
}

test "a row may be up to 24 hours ahead of when the run began, however long that takes"
    with scenarios {
  (ahead, exit_code) = each((24h, 0), (24h + 1s, 2))
  with_tool(() => {
    now = main_host().run_function(() => Clock.now())
    process = start_command("- -o out")
    _ = tasks.sleep(10s)
    process.type_text(input_of(["m,hours,2020-01-01,,8,{now + ahead}"]))
    process.close_input()
    expect process.wait_for_exit(1m) == exit_code
  })
}

test "wherever a row from the future stands, it's named and the old result stays" with scenarios {
  name = each("in.csv", "-")
  command = "payroll.csv {name} corrections.csv -o out {each_memory()}"
  with_tool(() => {
    expect run_command("payroll.csv -o out").exit_code == 0
    before = result_in("out")

    for i, row in ann {
      input = input_of(ann).replace(row, row.replace("2020-01-05", "2201-01-05"))
      write_file("in.csv", input)
      expect run_command(command, input) == future("{name}:{i + 2}")
    }

    expect result_in("out") == before
  })
}

test "a row from the future is named before a later bad one" with scenarios {
  bob: List<Text> = [
    "bob,salary,2020-01-01,,41000,2201-01-05T09:30:00Z",
    "bob,hours,2020-02-30,,40,2020-03-05",
  ]
  with_tool(() => {
    write_rows("in.csv", ann + bob)
    expect run_command("in.csv -o out {each_memory()}") == future("in.csv:5")
  })
}

test "a row from the future that has another fault is refused for that one" with scenarios {
  with_tool(() => {
    write_rows("in.csv", ["ann,hours,2020-01-02,2020-01-01,40,2201-01-05"])
    expect run_command("in.csv -o out") == refusal("in.csv:2: to is before from")
  })
}

test "an entry's days may lie in the future" with scenarios {
  with_tool(() => {
    expect run_fix(["ann,salary,2201-01-01,2201-12-31,52000,2021-01-05"])
      == CommandResult { stdout: "3 periods, 0 gaps, 0 missing values, 0 conflicts\n" }
  })
}
