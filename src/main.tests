// What the tests in command/ share. They run the real main on a simulated machine, but let it take
// --memory down to one byte.
import io
import sim
import tasks
import server/scenarios {
  CommandResult, main_host, read_file, run_command, start_command, write_file,
}

pub const header = "member,field,from,to,value,recorded\n"
pub const payroll: [u8] = embed "../example/payroll.csv"
pub const corrections: [u8] = embed "../example/corrections.csv"

fn main_with_any_memory() -> u8 { main_with(0) }

pub fn with_tool(scene: fn()) {
  files = [("payroll.csv", payroll), ("corrections.csv", corrections)]
  scenarios.run(main_with_any_memory, autostart: false, files: files, scene)
}

// Settings of --memory, from a run for each line and many rounds of merging, up to one run for each
// file.
pub table Allowance | size: Str {
  least             | "1"
  one_k             | "1K"
  two_k             | "2K"
  four_k            | "4K"
  eight_k           | "8K"
  sixty_four_k      | "64K"
  plenty            | "1G"
}

pub fn Allowance.option(self) -> Text { "--memory {@size}" }

pub fn each_memory() -> Text { each(Allowance.all).option() }

pub fn input_of(rows: [Text]) -> Text { "{header}{rows.join("\n")}\n" }

pub fn write_rows(name: Str, rows: [Text]) { write_file(name, input_of(rows)) }

// Gives each of the amounts, which have spaces between them, to a member of its own.
pub fn salary_rows(amounts: Str) -> List<Text> {
  words = amounts.words().list()
  List.filled_by(words.size, i => "m{i},salary,2020-01-01,2020-12-31,{words[i]},2020-01-05")
}

// Ann's entries have no end.
pub const ann: List<Text> = [
  "ann,salary,2020-01-01,,50000,2020-01-05",
  "ann,hours,2020-01-01,,40,2020-01-05",
  "ann,membership,2020-01-01,,active,2020-01-05",
]

// Runs the command on Ann's entries in ann.csv, and these rows in fix.csv.
pub fn run_fix(rows: [Text], names: Str = "ann.csv fix.csv") -> CommandResult {
  write_rows("ann.csv", ann)
  write_rows("fix.csv", rows)
  run_command("{names} -o out {each_memory()}")
}

// Runs the command on the payroll from a pipe, which stays open until `meanwhile` has returned.
pub fn run_slowly(options: Str, meanwhile: fn()) -> Int? {
  process = start_command("- {options}")
  process.type_bytes(payroll)
  _ = tasks.sleep(1s)
  meanwhile()
  process.close_input()
  process.wait_for_exit(1m)
}

pub fn on_disk(change: fn() fails io.Error) {
  main_host().run_function(() => change() catch e { panic("{e}") })
}

// Runs the command once for each of its file operations from the `first` on, and calls `interrupt`
// with the process just before that operation. Then it's run once more, to its end.
pub fn at_each_file_operation(
  command: Str,
  first: Int,
  prepare: fn(),
  interrupt: concurrent fn(Int),
  check: fn(CommandResult),
) {
  var operation = first
  loop {
    prepare()
    (outcome, interrupted) =
      sim.pause_at_file_operation(operation, 1m, () => run_command(command), interrupt)
    if interrupted is none { break }
    check(outcome)
    operation += 1
  }

  expect operation > first
}

pub fn result_in(folder: Str) -> List<Text?> {
  ["periods.csv", "sources.csv", "issues.csv"].map(name => read_file("{folder}/{name}"))
}

// The lines of a result file after its header.
pub fn rows_of(name: Str) -> List<Text> {
  text = read_file("out/{name}") else panic("{name} is missing")
  text.lines()[1..].map(line => "{line}")
}

pub fn refusal(message: Str) -> CommandResult {
  CommandResult { exit_code: 2, stderr: "lineup: {message}\n" }
}
