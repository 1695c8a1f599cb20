// An input that stops in the middle of a line never gives a result.
import server/scenarios { CommandResult, run_command, write_file }
import ../main { each_memory, header, input_of, refusal, result_in, with_tool }

fn cut_short(place: Str) -> CommandResult {
  refusal(
    "{place}: the input may have been cut short; if it's whole, it only needs a newline added at its end"
  )
}

test "a salary or a time that was cut short is refused" with scenarios {
  with_tool(() => {
    write_file(
      "cut.csv",
      """
        member,field,from,to,recorded,value
        ann,salary,2020-01-01,,2020-01-05,50000
        ann,salary,2021-01-01,,2021-01-05,52
        """,
    )
    expect run_command("cut.csv -o out") == cut_short("cut.csv:3")

    write_file(
      "cut.csv",
      """
        {header}ann,salary,2020-01-01,,51000,2020-02-05T08:00:00Z
        ann,salary,2020-01-01,,52000,2020-02-05
        """,
    )
    expect run_command("cut.csv payroll.csv -o out") == cut_short("cut.csv:3")
  })
}

test "a last line has to end in LF or CR LF, and not in CR alone" with scenarios {
  lines = [
    "member,field,from,to,recorded,value",
    "ann,salary,2020-01-01,,2020-01-05,50000",
    "ann,salary,2021-01-01,,2021-01-05,52000",
  ].join("\r\n")
  with_tool(() => {
    expect run_command("- -o out", input: "{lines}\r") == cut_short("-:3")

    write_file("whole.csv", "{lines}\r\n\r\n")
    write_file("none.csv", header)
    expect run_command("whole.csv none.csv -o out")
      == CommandResult { stdout: "2 periods, 0 gaps, 2 missing values, 0 conflicts\n" }
  })
}

test "a file whose lines end in CR alone isn't taken for an empty one" with scenarios {
  input = "\n{header.trim()},note\rm,hours,2020-01-01,,8,2020-01-01,\r"
  with_tool(() => {
    expect run_command("- -o out", input) == cut_short("-:2")
    expect run_command("- -o out", input: "{input}\n")
      == refusal("-:2: lines have to end in LF or CR LF")
  })
}

// Every kind of line, with both kinds of ending.
const untidy_lines = [
  "\u{feff}\r\n",
  "member,field,from,to,recorded,value\r\n",
  "bob,salary,2020-01-01,,2020-01-05,52000\n",
  "\n",
  "\"Lee, Al\",hours,2020-01-01,,2020-01-05,37.5\r\n",
  "zoë,membership,2020-01-01,,2020-01-05,paid up until the end of the next year\n",
]

test "wherever an input stops inside a line, that line is named and the old result stays"
    with scenarios {
  set_time_limit(120s)
  name = each("in.csv", "-")
  command = "{name} payroll.csv -o out {each_memory()}"
  with_tool(() => {
    write_file("in.csv", untidy_lines.join(""))
    expect run_command(command, input: untidy_lines.join("")).exit_code == 0
    before = result_in("out")

    for i, line in untidy_lines {
      for size in 1..line.size {
        input = concat([untidy_lines[..i].join(""), line.bytes[..size]])
        write_file("in.csv", input)
        expect run_command(command, input) == cut_short("{name}:{i + 1}")
      }
    }

    expect result_in("out") == before
  })
}

test "of a bad row and a cut, the first is named" with scenarios {
  options = "-o out {each_memory()}"
  bad = input_of(["m,hours,2020-01-02,2020-01-01,8,2020-01-01"])
  backward = refusal("-:2: to is before from")
  with_tool(() => {
    expect run_command("- {options}", input: "{bad}m,hou") == backward

    write_file("cut.csv", header.trim())
    expect run_command("- cut.csv {options}", input: bad) == backward
    expect run_command("cut.csv - {options}", input: bad) == cut_short("cut.csv:1")
  })
}
