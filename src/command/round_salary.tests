// What --round-salary changes, and what it leaves alone.
import server/scenarios { CommandResult, run_command }
import ../main { each_memory, result_in, rows_of, salary_rows, with_tool, write_rows }

const ann_with_fractions: List<Text> = [
  "ann,salary,2020-01-01,,50000.004,2020-01-05",
  "ann,salary,2021-01-01,,52000.125,2021-01-05",
  "ann,hours,2020-01-01,,37.125,2020-01-05",
  "ann,membership,2020-01-01,,1.005,2020-01-05",
]

// Runs the command on these files with --round-salary, and checks that sources.csv, issues.csv and
// the exit code are as they are without it.
fn run_rounded(names: Str, precision: Int) -> CommandResult {
  plain = run_command("{names} -o plain")
  rounded = run_command("{names} -o out --round-salary {precision} {each_memory()}")
  expect result_in("out")[1..] == result_in("plain")[1..] and rounded.exit_code == plain.exit_code
  rounded
}

fn shown_salaries() -> List<Text> {
  rows_of("periods.csv").map(row => "{row.split(',').list()[3]}")
}

test "salaries are rounded, and hours and memberships aren't" with scenarios {
  with_tool(() => {
    write_rows("in.csv", ann_with_fractions)
    expect run_rounded("in.csv", 2)
      == CommandResult { stdout: "2 periods, 0 gaps, 0 missing values, 0 conflicts\n" }
    expect rows_of("periods.csv")
      == ["ann,2020-01-01,2020-12-31,50000,37.125,1.005,", "ann,2021-01-01,,52000.13,37.125,1.005,"]
  })
}

test "a salary that's rounded to no places has no point" with scenarios {
  with_tool(() => {
    write_rows("in.csv", salary_rows("999.5 2.5 0.4"))
    expect run_rounded("in.csv", 0)
      == CommandResult { stdout: "3 periods, 0 gaps, 6 missing values, 0 conflicts\n" }
    expect shown_salaries() == ["1000", "3", "0"]
  })
}

test "a salary is rounded as it was entered, however long it is" with scenarios {
  with_tool(() => {
    write_rows("in.csv", salary_rows("1.005 1.0049999 48000.5 {"9".repeat(30)}.995"))
    expect run_rounded("in.csv", 2)
      == CommandResult { stdout: "4 periods, 0 gaps, 8 missing values, 0 conflicts\n" }
    expect shown_salaries() == ["1.01", "1", "48000.5", "1{"0".repeat(30)}"]
  })
}

test "a withdrawn salary stays empty, even after one that rounds to 0" with scenarios {
  (entered, shown) = each(("50000.006", "50000.01"), ("0.004", "0"))
  with_tool(() => {
    write_rows("in.csv", ann_with_fractions[2..])
    write_rows("fix.csv", [
      "ann,salary,2020-01-01,,{entered},2020-01-05",
      "ann,withdraw,2020-03-01,2020-03-31,salary,2020-06-01",
    ])
    expect run_rounded("in.csv fix.csv", 2) == CommandResult {
      stdout: "3 periods, 0 gaps, 0 missing values, 0 conflicts, 1 withdrawn value\n",
    }

    expect shown_salaries() == [shown, "", shown]
  })
}

test "salaries that disagree are in conflict, even if they round alike" with scenarios {
  rival = each("53000.375", "51000.1250000001")
  with_tool(() => {
    write_rows("in.csv", ann_with_fractions[2..])
    write_rows("fix.csv", [
      "ann,salary,2020-01-01,,50000.0000000005,2020-01-05",
      "ann,salary,2020-07-01,,51000.125,2020-08-01",
      "ann,salary,2020-07-01,,{rival},2020-08-01",
    ])
    expect run_rounded("in.csv fix.csv", 9)
      == CommandResult { exit_code: 1, stdout: "2 periods, 0 gaps, 0 missing values, 1 conflict\n" }
    expect shown_salaries() == ["50000.000000001", ""]
  })
}

test "periods whose salaries round alike are joined, but not those whose hours would"
    with scenarios {
  rows: List<Text> = [
    "ann,salary,2020-01-01,,49999.995,2020-01-05",
    "ann,salary,2021-01-01,,50000,2021-01-05",
    "ann,salary,2022-01-01,,50000.004,2022-01-05",
    "ann,salary,2023-01-01,,50000.005,2023-01-05",
    "ann,hours,2020-01-01,,37.001,2020-01-05",
    "ann,hours,2024-01-01,,37.002,2024-01-05",
    "ann,membership,2020-01-01,,1.001,2020-01-05",
    "ann,membership,2025-01-01,,1.002,2025-01-05",
  ]
  with_tool(() => {
    write_rows("in.csv", rows)
    expect run_rounded("in.csv", 2)
      == CommandResult { stdout: "4 periods, 0 gaps, 0 missing values, 0 conflicts\n" }
    expect rows_of("periods.csv") == [
      "ann,2020-01-01,2022-12-31,50000,37.001,1.001,",
      "ann,2023-01-01,2023-12-31,50000.01,37.001,1.001,",
      "ann,2024-01-01,2024-12-31,50000.01,37.002,1.001,",
      "ann,2025-01-01,,50000.01,37.002,1.002,",
    ]
  })
}

test "a --round-salary that isn't 0 to 9 is refused, and leaves the old result" with scenarios {
  option = each("=10", " 10", " 0.01", " -1", " 2.0", " two", " 99999999999999999999", "=", "")
  with_tool(() => {
    expect run_command("payroll.csv -o out").exit_code == 0
    before = result_in("out")

    write_rows("in.csv", ann_with_fractions)
    refused = run_command("in.csv -o out --round-salary{option}")
    expect refused.exit_code == 2 and refused.stdout == ""
    expect refused.stderr.lines()[0].contains("--round-salary")
    expect result_in("out") == before
  })
}
