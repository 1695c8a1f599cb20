// These tests run the real main on a simulated machine, but let it take --memory down to one byte.
import file_details
import io
import sim
import server/scenarios {
  CommandResult, check_concurrent, main_host, power_loss, read_file, run_command, start_command,
  write_file,
}
import tasks

pub const header = "member,field,from,to,value,recorded\n"
pub const payroll: [u8] = embed "../example/payroll.csv"
pub const corrections: [u8] = embed "../example/corrections.csv"
const leavers: [u8] = embed "../example/leavers.csv"

fn main_with_any_memory() -> u8 { main_with(0) }

pub fn with_tool(scene: fn()) {
  files = [("payroll.csv", payroll), ("corrections.csv", corrections)]
  scenarios.run(main_with_any_memory, autostart: false, files: files, scene)
}

// Settings of --memory, from a run for each line and many rounds of merging, up to one run for each
// file.
pub table Allowance | size: Str {
  least             | "1"
  one_k             | "1K"
  two_k             | "2K"
  four_k            | "4K"
  eight_k           | "8K"
  sixty_four_k      | "64K"
  plenty            | "1G"
}

pub fn Allowance.option(self) -> Text { "--memory {@size}" }

pub fn each_memory() -> Text { each(Allowance.all).option() }

pub fn input_of(rows: [Text]) -> Text { "{header}{rows.join("\n")}\n" }

pub fn write_rows(name: Str, rows: [Text]) { write_file(name, input_of(rows)) }

// Gives each of the amounts, which have spaces between them, to a member of its own.
pub fn salary_rows(amounts: Str) -> List<Text> {
  words = amounts.words().list()
  List.filled_by(words.size, i => "m{i},salary,2020-01-01,2020-12-31,{words[i]},2020-01-05")
}

// Ann's entries have no end.
pub const ann: List<Text> = [
  "ann,salary,2020-01-01,,50000,2020-01-05",
  "ann,hours,2020-01-01,,40,2020-01-05",
  "ann,membership,2020-01-01,,active,2020-01-05",
]

// Runs the command on Ann's entries in ann.csv, and these rows in fix.csv.
pub fn run_fix(rows: [Text], names: Str = "ann.csv fix.csv") -> CommandResult {
  write_rows("ann.csv", ann)
  write_rows("fix.csv", rows)
  run_command("{names} -o out {each_memory()}")
}

// Runs the command on the payroll from a pipe, which stays open until `meanwhile` has returned.
pub fn run_slowly(options: Str, meanwhile: fn()) -> Int? {
  process = start_command("- {options}")
  process.type_bytes(payroll)
  _ = tasks.sleep(1s)
  meanwhile()
  process.close_input()
  process.wait_for_exit(1m)
}

pub fn on_disk(change: fn() fails io.Error) {
  main_host().run_function(() => change() catch e { panic("{e}") })
}

// Runs the command once for each of its file operations from the `first` on, and calls `interrupt`
// with the process just before that operation. Then it's run once more, to its end.
pub fn at_each_file_operation(
  command: Str,
  first: Int,
  prepare: fn(),
  interrupt: concurrent fn(Int),
  check: fn(CommandResult),
) {
  var operation = first
  loop {
    prepare()
    (outcome, interrupted) =
      sim.pause_at_file_operation(operation, 1m, () => run_command(command), interrupt)
    if interrupted is none { break }
    check(outcome)
    operation += 1
  }

  expect operation > first
}

pub fn result_in(folder: Str) -> List<Text?> {
  ["periods.csv", "sources.csv", "issues.csv"].map(name => read_file("{folder}/{name}"))
}

// The lines of a result file after its header.
pub fn rows_of(name: Str) -> List<Text> {
  text = read_file("out/{name}") else panic("{name} is missing")
  text.lines()[1..].map(line => "{line}")
}

pub fn refusal(message: Str) -> CommandResult {
  CommandResult { exit_code: 2, stderr: "lineup: {message}\n" }
}

test "the README's example" with scenarios {
  with_tool(() => {
    expect run_command("payroll.csv corrections.csv --out out")
      == CommandResult { exit_code: 1, stdout: "4 periods, 1 gap, 2 missing values, 1 conflict\n" }
    expect read_file("out/periods.csv") == """
      member,from,to,salary,hours,membership,conflicts
      ann,2020-01-01,2021-06-30,50000,37.5,active,
      ann,2021-07-01,2021-11-30,52000,37.5,active,
      ann,2021-12-01,2021-12-31,52000,,active,hours
      ann,2022-03-01,,,,deferred,

      """
    expect read_file("out/sources.csv") == """
      member,from,to,field,value,file,line
      ann,2020-01-01,2020-12-31,salary,50000,payroll.csv,2
      ann,2021-01-01,2021-06-30,salary,50000,payroll.csv,3
      ann,2020-01-01,2021-11-30,hours,37.5,payroll.csv,4
      ann,2021-07-01,2021-12-31,salary,52000,corrections.csv,2
      ann,2020-01-01,2021-12-31,membership,active,payroll.csv,5
      ann,2022-03-01,,membership,deferred,payroll.csv,6

      """
    expect read_file("out/issues.csv") == """
      member,from,to,issue,field,value,file,line,other_value,other_file,other_line
      ann,2021-12-01,2021-12-31,conflict,hours,30,corrections.csv,3,32,corrections.csv,4
      ann,2022-01-01,2022-02-28,gap,,,,,,,
      ann,2022-03-01,,missing,salary,,,,,,
      ann,2022-03-01,,missing,hours,,,,,,

      """
  })
}

test "the README's leaver" with scenarios {
  with_tool(() => {
    write_file("leavers.csv", leavers)
    expect run_command("payroll.csv leavers.csv --out out") == CommandResult {
      stdout: "1 period, 0 gaps, 0 missing values, 0 conflicts, 3 withdrawn values\n",
    }

    expect rows_of("periods.csv") == ["ann,2020-01-01,2021-06-30,50000,37.5,active,"]
  })
}

test "whatever fails, periods.csv is part of a whole result" with scenarios {
  set_time_limit(120s)
  with_tool(() => {
    expect run_command("payroll.csv -o out").exit_code == 0
    expect run_command("payroll.csv corrections.csv -o reference").exit_code == 1
    (old_result, new_result) = (result_in("out"), result_in("reference"))

    // This little memory takes several rounds of merging.
    command = "payroll.csv corrections.csv -o out {Allowance.two_k.option()}"
    outcome = simulate(() => run_command(command))
    found = result_in("out")
    expect found[0] is none or found == old_result or found == new_result
    if outcome.exit_code <= 1 {
      power_loss()
      expect outcome.exit_code == 1 and result_in("out") == new_result
    }

    expect run_command(command).exit_code == 1
    expect result_in("out") == new_result
  })
}

test "two runs into one folder act as if one ran after the other" with scenarios {
  set_time_limit(120s)
  with_tool(() => check_concurrent("payroll.csv -o out", "corrections.csv -o out"))
}

const first_salaries = "100 100 100"

// What another program may make of a file that has the first salaries.
table Rewrite | salaries: Str {
  same_size   | "200 200 200"
  longer      | "200 200 200 200"
  shorter     | "200 200"
  appended    | "100 100 100 100"
}

// The file's text before and after.
fn Rewrite.versions(self) -> List<Text> {
  [first_salaries, @salaries].map(amounts => input_of(salary_rows(amounts)))
}

// The wait gives the file a new time.
fn rewrite_input(text: Str) {
  _ = tasks.sleep(1s)
  main_host().edit_disk(disk => disk.write_file("in.csv", text))
}

test "whenever an input is rewritten, a result is that of one version of it" with scenarios {
  set_time_limit(120s)

  // With this memory, each line is a chunk of its own.
  command = "STET_CORES={each(1, 4)} in.csv -o out {Allowance.least.option()}"
  versions = each(Rewrite.all).versions()
  with_tool(() => {
    results = versions.map(text => {
      write_file("in.csv", text)
      expect run_command("in.csv -o out").exit_code == 0
      result_in("out")
    })

    var before = result_in("out")
    at_each_file_operation(
      command,
      first: 1,
      prepare: () => write_file("in.csv", versions[0]),
      interrupt: _ => rewrite_input(versions[1]),
      check: outcome => {
        if outcome.exit_code == 0 {
          expect results.has(result_in("out"))
        } else {
          expect outcome.exit_code == 2 and outcome.stderr.starts_with("lineup: in.csv: ")
          expect result_in("out") == before
        }

        before = result_in("out")
      },
    )

    expect result_in("out") == results[0]
  })
}

fn point_current_at(folder: Path) {
  on_disk(() => {
    io.remove("current")
    file_details.make_symlink(folder, "current")
  })
}

test "a link that's pointed at last month's result during a run doesn't cost that result"
    with scenarios {
  with_tool(() => {
    expect run_command("corrections.csv -o dec").exit_code == 1
    expect run_command("- -o reference", input: payroll).exit_code == 0
    december = result_in("dec")
    on_disk(() => io.make_folders("jan"))
    point_current_at("jan")

    expect run_slowly("-o current", () => point_current_at("dec")) == 0
    expect result_in("dec") == december and result_in("jan") == result_in("reference")
  })
}

// Leaves a result in each of jan and dec, with `current` pointing at jan.
fn set_up_months() {
  on_disk(() => for name in ["jan", "dec", "moved"] { io.remove_tree("./{name}") })
  for name in output.file_names {
    write_file("jan/{name}", "January")
    write_file("dec/{name}", "December")
  }

  point_current_at("jan")
}

// How the name `current` can pass from January's folder to December's, and where each is then.
table Switch | january: Str | december: Str {
  relinked   | "jan"        | "dec"
  moved      | "moved"      | "jan"
}

fn Switch.make(self) {
  match self {
    :relinked => point_current_at("dec")
    :moved => on_disk(() => {
      io.rename("jan", "moved")
      io.rename("dec", "jan")
    })
  }
}

test "whenever --out comes to name another folder, a run changes only the one that it began with"
    with scenarios {
  set_time_limit(120s)
  switch = each(Switch.all)
  with_tool(() => {
    expect run_command("payroll.csv -o reference").exit_code == 0

    set_up_months()
    (january, december) = (result_in("jan"), result_in("dec"))

    // No program could tell a switch before its first operation from one before it began.
    at_each_file_operation(
      "payroll.csv -o current",
      first: 2,
      prepare: set_up_months,
      interrupt: _ => {
        _ = tasks.sleep(1s)
        switch.make()
      },
      check: outcome => {
        expect result_in(switch.december) == december
        if outcome.exit_code == 0 {
          expect result_in(switch.january) == result_in("reference")
        } else {
          // A file for sorting is made and then unnamed by its path, and the switch came between.
          names = main_host().edit_disk(disk => disk.files.keys())
          expect names.any(name => name.starts_with("{switch.january}/tmp-"))
          expect outcome == refusal("current: no such file or folder")
          expect result_in(switch.january) == january
        }
      },
    )
  })
}

test "an --out that ends in /. names the same folder, whether or not that exists" with scenarios {
  options = "--out {each("out", "./out")}{each("", "/", "/.", "/./", "/./.", "//.")}"
  with_tool(() => {
    write_rows("ann.csv", ann)
    expect run_command("ann.csv {options}")
      == CommandResult { stdout: "1 period, 0 gaps, 0 missing values, 0 conflicts\n" }

    write_rows("leavers.csv", ["ann,withdraw,2022-01-01,,all,2022-01-05"])
    expect run_command("ann.csv leavers.csv {options} {Allowance.least.option()}")
      == CommandResult {
        stdout: "1 period, 0 gaps, 0 missing values, 0 conflicts, 3 withdrawn values\n",
      }

    expect rows_of("periods.csv") == ["ann,2020-01-01,2021-12-31,50000,40,active,"]

    write_rows("out/sources.csv", ann)
    expect run_command("out/sources.csv {options}")
      == refusal("out/sources.csv: the result would overwrite this input")
  })
}

fn make_result_private() {
  on_disk(() => for name in output.file_names { file_details.chmod("out/{name}", 0o600) })
}

// The files in `out`, hidden or not, that hold anything and that others have any access to.
fn exposed_files() -> List<Text> {
  var names = List<Text>()
  on_disk(
    () => for name in io.list_names("out") {
      file = file_details.metadata("out/{name}", follow: false) else panic("it was just listed")
      if file.size > 0 and file.mode & 0o077 != 0 { names.push(name) }
    }
  )

  names
}

test "a private result that has lost its periods.csv stays private" with scenarios {
  with_tool(() => {
    expect run_command("payroll.csv -o out").exit_code == 0
    make_result_private()
    scenarios.remove_file("out/periods.csv")
    expect run_command("payroll.csv -o out").exit_code == 0
    expect exposed_files() == []
  })
}

test "a result that's made private during a run stays private" with scenarios {
  with_tool(() => {
    expect run_command("payroll.csv -o out").exit_code == 0
    expect run_slowly("-o out", () => make_result_private()) == 0
    expect exposed_files() == []
  })
}

test "wherever a run is killed, neither it nor the next exposes a private result" with scenarios {
  set_time_limit(120s)
  has_periods = each(true, false)
  with_tool(() => {
    expect run_command("payroll.csv -o out").exit_code == 0
    make_result_private()

    at_each_file_operation(
      "payroll.csv -o out",
      first: 1,
      prepare: () => if not has_periods { scenarios.remove_file("out/periods.csv") },
      interrupt: process => sim.kill(process),
      check: _ => {
        expect exposed_files() == []
        expect run_command("payroll.csv -o out").exit_code == 0
        expect exposed_files() == []
      },
    )
  })
}

test "nor do the hidden files of a run that began before it was made private" with scenarios {
  with_tool(() => {
    expect run_command("payroll.csv -o out").exit_code == 0
    exit_code = run_slowly("-o out", () => {
      make_result_private()
      expect exposed_files() == []
    })

    expect exit_code == 0
  })
}

// Runs the command on in.csv as a standard input that can only be read in order, and rewrites the
// file once `position` bytes of it have been read. The test does what the system would.
fn run_with_stdin_rewrite(options: Str, first: Str, position: Size, second: Str) -> CommandResult {
  write_file("in.csv", first)
  process = start_command("- {options}")
  process.type_bytes(first.bytes[..position])
  rewrite_input(second)
  process.type_bytes(second.bytes[min(position, second.size)..])
  process.close_input()
  exit_code = process.wait_for_exit(1m) else panic("the input has ended")
  CommandResult { exit_code, stdout: process.stdout(), stderr: process.stderr() }
}

test "wherever a file on standard input has been read to, a rewrite stops the run" with scenarios {
  set_time_limit(120s)
  options = "-o out {each_memory()}"
  versions = each(Rewrite.all).versions()
  (first, second) = (versions[0], versions[1])
  with_tool(() => {
    write_file("in.csv", first)
    on_disk(() => file_details.make_symlink("/here/in.csv", "/dev/stdin"))
    expect run_command("- {options}", input: first).exit_code == 0
    before = result_in("out")

    for position in 0..=first.size {
      expect run_with_stdin_rewrite(options, first, position, second)
        == refusal("standard input: it has changed since it was read")
    }

    expect result_in("out") == before
  })
}
