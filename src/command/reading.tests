// Which inputs the command reads, and how it refuses the others.
import server/scenarios { CommandResult, run_command, write_file }
import ../main {
  ann, corrections, each_memory, header, input_of, refusal, rows_of, with_tool, write_rows,
}
import ../output

test "standard input is read" with scenarios {
  input = input_of(["m,hours,2020-01-01,,8,2020-01-01"])
  with_tool(() => {
    expect run_command("- -o out", input).exit_code == 0
    expect rows_of("sources.csv") == ["m,2020-01-01,,hours,8,-,2"]
  })
}

test "no entries make an empty result" with scenarios {
  with_tool(() => {
    expect run_command("- -o out", input: header)
      == CommandResult { stdout: "0 periods, 0 gaps, 0 missing values, 0 conflicts\n" }
    expect rows_of("periods.csv") == [] and rows_of("issues.csv") == []
  })
}

test "a spreadsheet's export is read, and quotes are kept where they're needed" with scenarios {
  row = `"Lee, ""Al""","membership","2020-01-01","","paid, up","2020-01-01"`
  with_tool(() => {
    write_file("a,b.csv", "\u{feff}{header.trim()}\r\n\r\n{row}\r\n")
    expect run_command("a,b.csv -o out").exit_code == 0
    expect rows_of("sources.csv") == [`"Lee, ""Al""",2020-01-01,,membership,"paid, up","a,b.csv",3`]
  })
}

test "a long file name is written whole" with scenarios {
  name = "n".repeat(each(30, 31, 200))
  with_tool(() => {
    write_rows(name, ["m,hours,2020-01-01,,8,2020-01-01"])
    expect run_command("{name} -o out").exit_code == 0
    expect rows_of("sources.csv") == ["m,2020-01-01,,hours,8,{name},2"]
  })
}

test "bad input is named, and leaves the old result" with scenarios {
  with_tool(() => {
    expect run_command("payroll.csv -o out").exit_code == 0
    before = output.file_names.map(name => rows_of(name))

    write_file(
      "bad.csv",
      "{corrections.utf8_lossy()}\nm,hours,2020-01-02,2020-01-01,8,2020-01-01\n",
    )
    expect run_command("payroll.csv bad.csv -o out {each_memory()}")
      == refusal("bad.csv:6: to is before from")
    expect run_command("- -o out", input: "")
      == refusal("-:1: the header needs each of member, field, from, to, value and recorded once")
    expect run_command("payroll.csv -o out --temp none") == refusal("none: no such file or folder")
    expect run_command("none.csv -o out") == refusal("none.csv: no such file or folder")
    expect run_command("out/periods.csv -o out")
      == refusal("out/periods.csv: the result would overwrite this input")
    expect output.file_names.map(name => rows_of(name)) == before
  })
}

test "a header that has a column twice is refused" with scenarios {
  with_tool(() => {
    write_file("in.csv", "{header.trim()},to\nann,hours,2020-01-01,,40,2020-01-05,\n")
    expect run_command("in.csv -o out") == refusal(
      "in.csv:1: the header needs each of member, field, from, to, value and recorded once"
    )
  })
}

test "a missing file is noticed before any is read" with scenarios {
  with_tool(() => {
    expect run_command("- none.csv -o out", input: "not a header")
      == refusal("none.csv: no such file or folder")
  })
}

fn invisible(place: Str, character: Str) -> CommandResult {
  refusal("{place}: a member or a membership can't begin or end with a {character}")
}

test "an invisible character doesn't make a second member, or a second membership" with scenarios {
  with_tool(() => {
    write_rows("in.csv", ann)
    write_rows("fix.csv", ["ann\u{a0},salary,2020-01-01,,52000,2020-02-05"])
    expect run_command("in.csv fix.csv -o out") == invisible("fix.csv:2", "no-break space (U+00A0)")

    write_rows("in.csv", ann + ["\"\u{feff}ann\",hours,2020-01-01,,30,2020-02-05"])
    expect run_command("in.csv -o out") == invisible("in.csv:5", "byte-order mark (U+FEFF)")

    write_rows("in.csv", ann + ["ann,membership,2021-01-01,,active\u{200b},2021-02-05"])
    expect run_command("in.csv -o out") == invisible("in.csv:5", "zero-width space (U+200B)")
  })
}

test "an invisible character is kept inside a name, and passed over in an ignored column"
    with scenarios {
  input = """
    \u{feff}member,field,from,to,value,recorded,note
    Nicolà,salary,2020-01-01,,50000,2020-01-05,checked\u{a0}
    van\u{a0}Dam,membership,2020-01-01,,paid\u{a0}up,2020-01-05,\u{200b}
    van Dam,hours,2020-01-01,,40,2020-01-05,

    """
  with_tool(() => {
    write_file("names.csv", input)
    expect run_command("names.csv -o out")
      == CommandResult { stdout: "3 periods, 0 gaps, 6 missing values, 0 conflicts\n" }
    expect rows_of("periods.csv") == [
      "Nicolà,2020-01-01,,50000,,,",
      "van Dam,2020-01-01,,,40,,",
      "van\u{a0}Dam,2020-01-01,,,,paid\u{a0}up,",
    ]
  })
}
