// The examples in README.md give what it says that they do.
import server/scenarios { CommandResult, read_file, run_command, write_file }
import ../main { rows_of, with_tool }

const leavers: [u8] = embed "../../example/leavers.csv"

test "the README's example" with scenarios {
  with_tool(() => {
    expect run_command("payroll.csv corrections.csv --out out")
      == CommandResult { exit_code: 1, stdout: "4 periods, 1 gap, 2 missing values, 1 conflict\n" }
    expect read_file("out/periods.csv") == """
      member,from,to,salary,hours,membership,conflicts
      ann,2020-01-01,2021-06-30,50000,37.5,active,
      ann,2021-07-01,2021-11-30,52000,37.5,active,
      ann,2021-12-01,2021-12-31,52000,,active,hours
      ann,2022-03-01,,,,deferred,

      """
    expect read_file("out/sources.csv") == """
      member,from,to,field,value,file,line
      ann,2020-01-01,2020-12-31,salary,50000,payroll.csv,2
      ann,2021-01-01,2021-06-30,salary,50000,payroll.csv,3
      ann,2020-01-01,2021-11-30,hours,37.5,payroll.csv,4
      ann,2021-07-01,2021-12-31,salary,52000,corrections.csv,2
      ann,2020-01-01,2021-12-31,membership,active,payroll.csv,5
      ann,2022-03-01,,membership,deferred,payroll.csv,6

      """
    expect read_file("out/issues.csv") == """
      member,from,to,issue,field,value,file,line,other_value,other_file,other_line
      ann,2021-12-01,2021-12-31,conflict,hours,30,corrections.csv,3,32,corrections.csv,4
      ann,2022-01-01,2022-02-28,gap,,,,,,,
      ann,2022-03-01,,missing,salary,,,,,,
      ann,2022-03-01,,missing,hours,,,,,,

      """
  })
}

test "the README's leaver" with scenarios {
  with_tool(() => {
    write_file("leavers.csv", leavers)
    expect run_command("payroll.csv leavers.csv --out out") == CommandResult {
      stdout: "1 period, 0 gaps, 0 missing values, 0 conflicts, 3 withdrawn values\n",
    }

    expect rows_of("periods.csv") == ["ann,2020-01-01,2021-06-30,50000,37.5,active,"]
  })
}
