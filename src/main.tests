// These tests run the real main on a simulated machine, but let it take --memory down to one byte.
import file_details
import io
import random
import sim
import server/scenarios {
  CommandResult, check_concurrent, main_host, power_loss, read_file, run_command, start_command,
  write_file,
}
import tasks
import ./model

pub const header = "member,field,from,to,value,recorded\n"
pub const payroll: [u8] = embed "../example/payroll.csv"
pub const corrections: [u8] = embed "../example/corrections.csv"
const leavers: [u8] = embed "../example/leavers.csv"

fn main_with_any_memory() -> u8 { main_with(0) }

pub fn with_tool(scene: fn()) {
  files = [("payroll.csv", payroll), ("corrections.csv", corrections)]
  scenarios.run(main_with_any_memory, autostart: false, files: files, scene)
}

// Settings of --memory, from a run for each line and many rounds of merging, up to one run for each
// file.
pub table Allowance | size: Str {
  least             | "1"
  one_k             | "1K"
  two_k             | "2K"
  four_k            | "4K"
  eight_k           | "8K"
  sixty_four_k      | "64K"
  plenty            | "1G"
}

pub fn Allowance.option(self) -> Text { "--memory {@size}" }

pub fn each_memory() -> Text { each(Allowance.all).option() }

pub fn input_of(rows: [Text]) -> Text { "{header}{rows.join("\n")}\n" }

pub fn write_rows(name: Str, rows: [Text]) { write_file(name, input_of(rows)) }

// Gives each of the amounts, which have spaces between them, to a member of its own.
pub fn salary_rows(amounts: Str) -> List<Text> {
  words = amounts.words().list()
  List.filled_by(words.size, i => "m{i},salary,2020-01-01,2020-12-31,{words[i]},2020-01-05")
}

// Ann's entries have no end.
pub const ann: List<Text> = [
  "ann,salary,2020-01-01,,50000,2020-01-05",
  "ann,hours,2020-01-01,,40,2020-01-05",
  "ann,membership,2020-01-01,,active,2020-01-05",
]

// Runs the command on Ann's entries in ann.csv, and these rows in fix.csv.
pub fn run_fix(rows: [Text], names: Str = "ann.csv fix.csv") -> CommandResult {
  write_rows("ann.csv", ann)
  write_rows("fix.csv", rows)
  run_command("{names} -o out {each_memory()}")
}

// Runs the command on the payroll from a pipe, which stays open until `meanwhile` has returned.
pub fn run_slowly(options: Str, meanwhile: fn()) -> Int? {
  process = start_command("- {options}")
  process.type_bytes(payroll)
  _ = tasks.sleep(1s)
  meanwhile()
  process.close_input()
  process.wait_for_exit(1m)
}

pub fn on_disk(change: fn() fails io.Error) {
  main_host().run_function(() => change() catch e { panic("{e}") })
}

// Runs the command once for each of its file operations from the `first` on, and calls `interrupt`
// with the process just before that operation. Then it's run once more, to its end.
pub fn at_each_file_operation(
  command: Str,
  first: Int,
  prepare: fn(),
  interrupt: concurrent fn(Int),
  check: fn(CommandResult),
) {
  var operation = first
  loop {
    prepare()
    (outcome, interrupted) =
      sim.pause_at_file_operation(operation, 1m, () => run_command(command), interrupt)
    if interrupted is none { break }
    check(outcome)
    operation += 1
  }

  expect operation > first
}

pub fn result_in(folder: Str) -> List<Text?> {
  ["periods.csv", "sources.csv", "issues.csv"].map(name => read_file("{folder}/{name}"))
}

// The lines of a result file after its header.
pub fn rows_of(name: Str) -> List<Text> {
  text = read_file("out/{name}") else panic("{name} is missing")
  text.lines()[1..].map(line => "{line}")
}

pub fn refusal(message: Str) -> CommandResult {
  CommandResult { exit_code: 2, stderr: "lineup: {message}\n" }
}

test "the README's example" with scenarios {
  with_tool(() => {
    expect run_command("payroll.csv corrections.csv --out out")
      == CommandResult { exit_code: 1, stdout: "4 periods, 1 gap, 2 missing values, 1 conflict\n" }
    expect read_file("out/periods.csv") == """
      member,from,to,salary,hours,membership,conflicts
      ann,2020-01-01,2021-06-30,50000,37.5,active,
      ann,2021-07-01,2021-11-30,52000,37.5,active,
      ann,2021-12-01,2021-12-31,52000,,active,hours
      ann,2022-03-01,,,,deferred,

      """
    expect read_file("out/sources.csv") == """
      member,from,to,field,value,file,line
      ann,2020-01-01,2020-12-31,salary,50000,payroll.csv,2
      ann,2021-01-01,2021-06-30,salary,50000,payroll.csv,3
      ann,2020-01-01,2021-11-30,hours,37.5,payroll.csv,4
      ann,2021-07-01,2021-12-31,salary,52000,corrections.csv,2
      ann,2020-01-01,2021-12-31,membership,active,payroll.csv,5
      ann,2022-03-01,,membership,deferred,payroll.csv,6

      """
    expect read_file("out/issues.csv") == """
      member,from,to,issue,field,value,file,line,other_value,other_file,other_line
      ann,2021-12-01,2021-12-31,conflict,hours,30,corrections.csv,3,32,corrections.csv,4
      ann,2022-01-01,2022-02-28,gap,,,,,,,
      ann,2022-03-01,,missing,salary,,,,,,
      ann,2022-03-01,,missing,hours,,,,,,

      """
  })
}

test "the README's leaver" with scenarios {
  with_tool(() => {
    write_file("leavers.csv", leavers)
    expect run_command("payroll.csv leavers.csv --out out") == CommandResult {
      stdout: "1 period, 0 gaps, 0 missing values, 0 conflicts, 3 withdrawn values\n",
    }

    expect rows_of("periods.csv") == ["ann,2020-01-01,2021-06-30,50000,37.5,active,"]
  })
}

test "a withdrawal of all fields ends a leaver's period" with scenarios {
  with_tool(() => {
    expect run_fix(["ann,withdraw,2021-07-01,,all,2021-07-05"]) == CommandResult {
      stdout: "1 period, 0 gaps, 0 missing values, 0 conflicts, 3 withdrawn values\n",
    }

    expect rows_of("periods.csv") == ["ann,2020-01-01,2021-06-30,50000,40,active,"]
    expect rows_of("sources.csv") == [
      "ann,2020-01-01,2021-06-30,salary,50000,ann.csv,2",
      "ann,2020-01-01,2021-06-30,hours,40,ann.csv,3",
      "ann,2020-01-01,2021-06-30,membership,active,ann.csv,4",
      "ann,2021-07-01,,salary,,fix.csv,2",
      "ann,2021-07-01,,hours,,fix.csv,2",
      "ann,2021-07-01,,membership,,fix.csv,2",
    ]
    expect rows_of("issues.csv") == []
  })
}

test "a leaver can rejoin, and a field that stays withdrawn keeps its one row" with scenarios {
  fix: List<Text> = [
    "ann,salary,2022-03-01,2022-12-31,55000,2022-03-05",
    "ann,membership,2022-03-01,2022-12-31,active,2022-03-05",
    "ann,withdraw,2021-07-01,,all,2021-07-05",
  ]
  with_tool(() => {
    expect run_fix(fix, "fix.csv ann.csv") == CommandResult {
      stdout: "2 periods, 1 gap, 0 missing values, 0 conflicts, 5 withdrawn values\n",
    }

    expect rows_of("periods.csv")
      == ["ann,2020-01-01,2021-06-30,50000,40,active,", "ann,2022-03-01,2022-12-31,55000,,active,"]
    expect rows_of("sources.csv").has("ann,2021-07-01,,hours,,fix.csv,4")
    expect rows_of("issues.csv") == ["ann,2021-07-01,2022-02-28,gap,,,,,,,"]
  })
}

test "a withdrawal conflicts with an entry that's as recent, but not with its like" with scenarios {
  fix: List<Text> = [
    "ann,withdraw,2021-01-01,2021-03-31,salary,2021-07-05",
    "ann,salary,2021-03-01,2021-04-30,52000,2021-07-05T01:00:00+01:00",
    `"ann","withdraw",2021-02-01,2021-03-31,"salary",2021-07-05`,
  ]
  with_tool(() => {
    expect run_fix(fix) == CommandResult {
      exit_code: 1,
      stdout: "5 periods, 0 gaps, 0 missing values, 1 conflict, 1 withdrawn value\n",
    }

    expect rows_of("sources.csv").has("ann,2021-01-01,2021-02-28,salary,,fix.csv,2")
    expect rows_of("issues.csv")
      == ["ann,2021-03-01,2021-03-31,conflict,salary,,fix.csv,2,52000,fix.csv,3"]
  })
}

test "a period isn't split where a field goes from missing to withdrawn" with scenarios {
  fix: List<Text> = [
    "ann,salary,2020-01-01,2020-12-31,50000,2020-01-05",
    "ann,membership,2020-01-01,2020-12-31,active,2020-01-05",
    "ann,hours,2020-04-01,2020-06-30,40,2020-04-05",
    "ann,hours,2020-04-01,2020-06-30,30,2020-05-05",
    "ann,withdraw,2020-04-01,2020-06-30,hours,2020-08-01",
  ]
  with_tool(() => {
    expect run_fix(fix, "fix.csv") == CommandResult {
      stdout: "1 period, 0 gaps, 2 missing values, 0 conflicts, 1 withdrawn value\n",
    }

    expect rows_of("issues.csv") == [
      "ann,2020-01-01,2020-03-31,missing,hours,,,,,,",
      "ann,2020-07-01,2020-12-31,missing,hours,,,,,,",
    ]
  })
}

test "a withdrawal of nothing is listed, and makes no gap" with scenarios {
  fix: List<Text> = [
    "ann,withdraw,2018-01-01,2018-12-31,salary,2023-01-05",
    "ann,salary,2020-01-01,2020-12-31,50000,2020-01-05",
    "ann,withdraw,2022-01-01,2022-12-31,hours,2023-01-05",
  ]
  with_tool(() => {
    expect run_fix(fix, "fix.csv") == CommandResult {
      stdout: "1 period, 0 gaps, 2 missing values, 0 conflicts, 2 withdrawn values\n",
    }

    expect rows_of("sources.csv") == [
      "ann,2018-01-01,2018-12-31,salary,,fix.csv,2",
      "ann,2020-01-01,2020-12-31,salary,50000,fix.csv,3",
      "ann,2022-01-01,2022-12-31,hours,,fix.csv,4",
    ]
  })
}

test "an older withdrawal takes nothing, and nor does a membership of that name" with scenarios {
  fix: List<Text> = [
    "ann,withdraw,2020-06-01,,all,2020-01-04T23:59:59Z",
    "ann,membership,2022-01-01,,withdraw,2022-01-05",
  ]
  with_tool(() => {
    expect run_fix(fix)
      == CommandResult { stdout: "2 periods, 0 gaps, 0 missing values, 0 conflicts\n" }
    expect rows_of("periods.csv")
      == ["ann,2020-01-01,2021-12-31,50000,40,active,", "ann,2022-01-01,,50000,40,withdraw,"]
  })
}

test "a mistyped member is flagged, and one who is wholly withdrawn isn't" with scenarios {
  fix: List<Text> = [
    "anm,withdraw,2021-07-01,,all,2021-07-05",
    "bob,withdraw,2020-01-01,2020-01-31,salary,2021-07-05",
    "bob,withdraw,2020-03-01,2020-03-31,salary,2021-07-05",
  ]
  bob: List<Text> = [
    "bob,salary,2020-01-01,2020-01-31,30000,2020-02-01",
    "bob,salary,2020-03-01,2020-03-31,30000,2020-04-01",
  ]
  with_tool(() => {
    write_rows("bob.csv", bob)
    expect run_fix(fix, "ann.csv bob.csv fix.csv") == CommandResult {
      exit_code: 1,
      stdout: "1 period, 0 gaps, 0 missing values, 0 conflicts, 5 withdrawn values, 1 unmatched member\n",
    }

    expect rows_of("periods.csv") == ["ann,2020-01-01,,50000,40,active,"]
    expect rows_of("issues.csv") == ["anm,2021-07-01,,unmatched,,,fix.csv,2,,,"]
  })
}

test "an unmatched row spans the withdrawals, and names the first even if it lost" with scenarios {
  fix: List<Text> = [
    "zed,withdraw,2021-03-01,2021-03-31,hours,2021-07-05",
    "zed,withdraw,2021-02-01,2021-12-31,hours,2021-07-06",
    "zed,withdraw,2020-01-01,2020-01-31,salary,2021-07-05",
    "al,withdraw,2020-01-01,2020-01-01,salary,2021-07-05",
  ]
  with_tool(() => {
    expect run_fix(fix).stdout.ends_with(", 3 withdrawn values, 2 unmatched members\n")
    expect rows_of("issues.csv") == [
      "al,2020-01-01,2020-01-01,unmatched,,,fix.csv,5,,,",
      "zed,2020-01-01,2021-12-31,unmatched,,,fix.csv,2,,,",
    ]
  })
}

test "a withdrawal has to name a field" with scenarios {
  fix: List<Text> = [
    "ann,withdraw,2021-07-01,,hours,2021-07-05", "ann,withdraw,2021-07-01,,50000,2021-07-05",
  ]
  with_tool(() => {
    expect run_fix(fix)
      == refusal("fix.csv:3: a withdrawal's value has to be salary, hours, membership or all")
  })
}

// Runs the command on these files with --round-salary, and checks that sources.csv, issues.csv and
// the exit code are as they are without it.
fn run_rounded(names: Str, places: Int) -> CommandResult {
  plain = run_command("{names} -o plain")
  rounded = run_command("{names} -o out --round-salary {places} {each_memory()}")
  expect result_in("out")[1..] == result_in("plain")[1..] and rounded.exit_code == plain.exit_code
  rounded
}

const ann_with_fractions: List<Text> = [
  "ann,salary,2020-01-01,,50000.004,2020-01-05",
  "ann,salary,2021-01-01,,52000.125,2021-01-05",
  "ann,hours,2020-01-01,,37.125,2020-01-05",
  "ann,membership,2020-01-01,,1.005,2020-01-05",
]

test "salaries are rounded, and hours and memberships aren't" with scenarios {
  with_tool(() => {
    write_rows("in.csv", ann_with_fractions)
    expect run_rounded("in.csv", 2)
      == CommandResult { stdout: "2 periods, 0 gaps, 0 missing values, 0 conflicts\n" }
    expect rows_of("periods.csv")
      == ["ann,2020-01-01,2020-12-31,50000,37.125,1.005,", "ann,2021-01-01,,52000.13,37.125,1.005,"]
  })
}

fn shown_salaries() -> List<Text> {
  rows_of("periods.csv").map(row => "{row.split(',').list()[3]}")
}

test "a salary that's rounded to no places has no point" with scenarios {
  with_tool(() => {
    write_rows("in.csv", salary_rows("999.5 2.5 0.4"))
    expect run_rounded("in.csv", 0)
      == CommandResult { stdout: "3 periods, 0 gaps, 6 missing values, 0 conflicts\n" }
    expect shown_salaries() == ["1000", "3", "0"]
  })
}

test "a salary is rounded as it was entered, however long it is" with scenarios {
  with_tool(() => {
    write_rows("in.csv", salary_rows("1.005 1.0049999 48000.5 {"9".repeat(30)}.995"))
    expect run_rounded("in.csv", 2)
      == CommandResult { stdout: "4 periods, 0 gaps, 8 missing values, 0 conflicts\n" }
    expect shown_salaries() == ["1.01", "1", "48000.5", "1{"0".repeat(30)}"]
  })
}

test "a withdrawn salary stays empty, even after one that rounds to 0" with scenarios {
  (entered, shown) = each(("50000.006", "50000.01"), ("0.004", "0"))
  with_tool(() => {
    write_rows("in.csv", ann_with_fractions[2..])
    write_rows("fix.csv", [
      "ann,salary,2020-01-01,,{entered},2020-01-05",
      "ann,withdraw,2020-03-01,2020-03-31,salary,2020-06-01",
    ])
    expect run_rounded("in.csv fix.csv", 2) == CommandResult {
      stdout: "3 periods, 0 gaps, 0 missing values, 0 conflicts, 1 withdrawn value\n",
    }

    expect shown_salaries() == [shown, "", shown]
  })
}

test "salaries that disagree are in conflict, even if they round alike" with scenarios {
  rival = each("53000.375", "51000.1250000001")
  with_tool(() => {
    write_rows("in.csv", ann_with_fractions[2..])
    write_rows("fix.csv", [
      "ann,salary,2020-01-01,,50000.0000000005,2020-01-05",
      "ann,salary,2020-07-01,,51000.125,2020-08-01",
      "ann,salary,2020-07-01,,{rival},2020-08-01",
    ])
    expect run_rounded("in.csv fix.csv", 9)
      == CommandResult { exit_code: 1, stdout: "2 periods, 0 gaps, 0 missing values, 1 conflict\n" }
    expect shown_salaries() == ["50000.000000001", ""]
  })
}

test "periods whose salaries round alike are joined, but not those whose hours would"
    with scenarios {
  rows: List<Text> = [
    "ann,salary,2020-01-01,,49999.995,2020-01-05",
    "ann,salary,2021-01-01,,50000,2021-01-05",
    "ann,salary,2022-01-01,,50000.004,2022-01-05",
    "ann,salary,2023-01-01,,50000.005,2023-01-05",
    "ann,hours,2020-01-01,,37.001,2020-01-05",
    "ann,hours,2024-01-01,,37.002,2024-01-05",
    "ann,membership,2020-01-01,,1.001,2020-01-05",
    "ann,membership,2025-01-01,,1.002,2025-01-05",
  ]
  with_tool(() => {
    write_rows("in.csv", rows)
    expect run_rounded("in.csv", 2)
      == CommandResult { stdout: "4 periods, 0 gaps, 0 missing values, 0 conflicts\n" }
    expect rows_of("periods.csv") == [
      "ann,2020-01-01,2022-12-31,50000,37.001,1.001,",
      "ann,2023-01-01,2023-12-31,50000.01,37.001,1.001,",
      "ann,2024-01-01,2024-12-31,50000.01,37.002,1.001,",
      "ann,2025-01-01,,50000.01,37.002,1.002,",
    ]
  })
}

test "any other number of places is refused, and leaves the old result" with scenarios {
  option = each("=10", " 10", " 0.01", " -1", " 2.0", " two", " 99999999999999999999", "=", "")
  with_tool(() => {
    expect run_command("payroll.csv -o out").exit_code == 0
    before = result_in("out")

    write_rows("in.csv", ann_with_fractions)
    refused = run_command("in.csv -o out --round-salary{option}")
    expect refused.exit_code == 2 and refused.stdout == ""
    expect refused.stderr.lines()[0].contains("--round-salary")
    expect result_in("out") == before
  })
}

fn expect_like_model(files: [[model.Row]], memory: Allowance, places: model.Places? = none) {
  expected = model.expected(files, places)
  is_flagged = expected.issues.any(row => row.contains(",conflict,") or row.contains(",unmatched,"))
  with_tool(() => {
    var arguments = "--out out {memory.option()}"
    if places is some(count) { arguments += " --round-salary {count}" }
    for i, rows in files {
      write_file("{i}.csv", model.file_text(rows))
      arguments += " {i}.csv"
    }

    expect run_command(arguments)
      == CommandResult { exit_code: Int(is_flagged), stdout: expected.summary() }
    expect rows_of("periods.csv") == expected.periods
    expect rows_of("sources.csv") == expected.sources
    expect rows_of("issues.csv") == expected.issues
  })
}

test "the result is the model's" (
  first: List<model.Row>,
  second: List<model.Row>,
  memory: Allowance,
) with scenarios {
  expect_like_model([first, second], memory)
}

fn random_rows(count: Size, seed: u64) -> List<model.Row> {
  var rng = random.new(seed)
  List.filled_by(count, _ => model.Row {
    member: model.Member.all[rng.below(4)],
    kind: model.Kind.all[rng.below(3)],
    first: rng.below(9),
    extra_days: rng.below(4),
    value: model.Value.all[rng.below(4)],
    recorded: model.Recorded.all[rng.below(4)],
  })
}

test "so is that of crowded histories" (count: u8, seed: u64, memory: Allowance) with scenarios {
  expect_like_model([random_rows(count, seed), random_rows(30, ~seed)], memory)
}

type Eighths = Int where 1 <= it <= 8

test "and that of histories with a few withdrawals, or many" (
  count: u8,
  share: Eighths,
  seed: u64,
  memory: Allowance,
) with scenarios {
  var rng = random.new(~seed), rows = random_rows(4 + count / 2, seed)
  for edit row in rows {
    if rng.below(8) < share {
      row.action = if rng.below(3) > 0 { :withdraw } else { :withdraw_all }
    }
  }

  expect_like_model([rows[..rows.size / 2], rows[rows.size / 2..]], memory)
}

test "and that of histories whose salaries are rounded" (
  count: u8,
  places: model.Places,
  seed: u64,
  memory: Allowance,
) with scenarios {
  var rng = random.new(~seed), rows = random_rows(4 + count / 2, seed)
  for edit row in rows {
    row.value = model.Value.all[rng.below(model.Value.all.size)]
    if rng.below(2) == 0 { row.kind = :salary }
    if rng.below(8) == 0 {
      row.action = if rng.below(3) > 0 { :withdraw } else { :withdraw_all }
    }
  }

  expect_like_model([rows[..rows.size / 2], rows[rows.size / 2..]], memory, places)
}

test "whatever fails, periods.csv is part of a whole result" with scenarios {
  set_time_limit(120s)
  with_tool(() => {
    expect run_command("payroll.csv -o out").exit_code == 0
    expect run_command("payroll.csv corrections.csv -o reference").exit_code == 1
    (old_result, new_result) = (result_in("out"), result_in("reference"))

    // This little memory takes several rounds of merging.
    command = "payroll.csv corrections.csv -o out {Allowance.two_k.option()}"
    outcome = simulate(() => run_command(command))
    found = result_in("out")
    expect found[0] is none or found == old_result or found == new_result
    if outcome.exit_code <= 1 {
      power_loss()
      expect outcome.exit_code == 1 and result_in("out") == new_result
    }

    expect run_command(command).exit_code == 1
    expect result_in("out") == new_result
  })
}

test "two runs into one folder act as if one ran after the other" with scenarios {
  set_time_limit(120s)
  with_tool(() => check_concurrent("payroll.csv -o out", "corrections.csv -o out"))
}

const first_salaries = "100 100 100"

// What another program may make of a file that has the first salaries.
table Rewrite | salaries: Str {
  same_size   | "200 200 200"
  longer      | "200 200 200 200"
  shorter     | "200 200"
  appended    | "100 100 100 100"
}

// The file's text before and after.
fn Rewrite.versions(self) -> List<Text> {
  [first_salaries, @salaries].map(amounts => input_of(salary_rows(amounts)))
}

// The wait gives the file a new time.
fn rewrite_input(text: Str) {
  _ = tasks.sleep(1s)
  main_host().edit_disk(disk => disk.write_file("in.csv", text))
}

test "whenever an input is rewritten, a result is that of one version of it" with scenarios {
  set_time_limit(120s)

  // With this memory, each line is a chunk of its own.
  command = "STET_CORES={each(1, 4)} in.csv -o out {Allowance.least.option()}"
  versions = each(Rewrite.all).versions()
  with_tool(() => {
    results = versions.map(text => {
      write_file("in.csv", text)
      expect run_command("in.csv -o out").exit_code == 0
      result_in("out")
    })

    var before = result_in("out")
    at_each_file_operation(
      command,
      first: 1,
      prepare: () => write_file("in.csv", versions[0]),
      interrupt: _ => rewrite_input(versions[1]),
      check: outcome => {
        if outcome.exit_code == 0 {
          expect results.has(result_in("out"))
        } else {
          expect outcome.exit_code == 2 and outcome.stderr.starts_with("lineup: in.csv: ")
          expect result_in("out") == before
        }

        before = result_in("out")
      },
    )

    expect result_in("out") == results[0]
  })
}

fn point_current_at(folder: Path) {
  on_disk(() => {
    io.remove("current")
    file_details.make_symlink(folder, "current")
  })
}

test "a link that's pointed at last month's result during a run doesn't cost that result"
    with scenarios {
  with_tool(() => {
    expect run_command("corrections.csv -o dec").exit_code == 1
    expect run_command("- -o reference", input: payroll).exit_code == 0
    december = result_in("dec")
    on_disk(() => io.make_folders("jan"))
    point_current_at("jan")

    expect run_slowly("-o current", () => point_current_at("dec")) == 0
    expect result_in("dec") == december and result_in("jan") == result_in("reference")
  })
}

// Leaves a result in each of jan and dec, with `current` pointing at jan.
fn set_up_months() {
  on_disk(() => for name in ["jan", "dec", "moved"] { io.remove_tree("./{name}") })
  for name in output.file_names {
    write_file("jan/{name}", "January")
    write_file("dec/{name}", "December")
  }

  point_current_at("jan")
}

// How the name `current` can pass from January's folder to December's, and where each is then.
table Switch | january: Str | december: Str {
  relinked   | "jan"        | "dec"
  moved      | "moved"      | "jan"
}

fn Switch.make(self) {
  match self {
    :relinked => point_current_at("dec")
    :moved => on_disk(() => {
      io.rename("jan", "moved")
      io.rename("dec", "jan")
    })
  }
}

test "whenever --out comes to name another folder, a run changes only the one that it began with"
    with scenarios {
  set_time_limit(120s)
  switch = each(Switch.all)
  with_tool(() => {
    expect run_command("payroll.csv -o reference").exit_code == 0

    set_up_months()
    (january, december) = (result_in("jan"), result_in("dec"))

    // No program could tell a switch before its first operation from one before it began.
    at_each_file_operation(
      "payroll.csv -o current",
      first: 2,
      prepare: set_up_months,
      interrupt: _ => {
        _ = tasks.sleep(1s)
        switch.make()
      },
      check: outcome => {
        expect result_in(switch.december) == december
        if outcome.exit_code == 0 {
          expect result_in(switch.january) == result_in("reference")
        } else {
          // A file for sorting is made and then unnamed by its path, and the switch came between.
          names = main_host().edit_disk(disk => disk.files.keys())
          expect names.any(name => name.starts_with("{switch.january}/tmp-"))
          expect outcome == refusal("current: no such file or folder")
          expect result_in(switch.january) == january
        }
      },
    )
  })
}

test "an --out that ends in /. names the same folder, whether or not that exists" with scenarios {
  options = "--out {each("out", "./out")}{each("", "/", "/.", "/./", "/./.", "//.")}"
  with_tool(() => {
    write_rows("ann.csv", ann)
    expect run_command("ann.csv {options}")
      == CommandResult { stdout: "1 period, 0 gaps, 0 missing values, 0 conflicts\n" }

    write_rows("leavers.csv", ["ann,withdraw,2022-01-01,,all,2022-01-05"])
    expect run_command("ann.csv leavers.csv {options} {Allowance.least.option()}")
      == CommandResult {
        stdout: "1 period, 0 gaps, 0 missing values, 0 conflicts, 3 withdrawn values\n",
      }

    expect rows_of("periods.csv") == ["ann,2020-01-01,2021-12-31,50000,40,active,"]

    write_rows("out/sources.csv", ann)
    expect run_command("out/sources.csv {options}")
      == refusal("out/sources.csv: the result would overwrite this input")
  })
}

fn make_result_private() {
  on_disk(() => for name in output.file_names { file_details.chmod("out/{name}", 0o600) })
}

// The files in `out`, hidden or not, that hold anything and that others have any access to.
fn exposed_files() -> List<Text> {
  var names = List<Text>()
  on_disk(
    () => for name in io.list_names("out") {
      file = file_details.metadata("out/{name}", follow: false) else panic("it was just listed")
      if file.size > 0 and file.mode & 0o077 != 0 { names.push(name) }
    }
  )

  names
}

test "a private result that has lost its periods.csv stays private" with scenarios {
  with_tool(() => {
    expect run_command("payroll.csv -o out").exit_code == 0
    make_result_private()
    scenarios.remove_file("out/periods.csv")
    expect run_command("payroll.csv -o out").exit_code == 0
    expect exposed_files() == []
  })
}

test "a result that's made private during a run stays private" with scenarios {
  with_tool(() => {
    expect run_command("payroll.csv -o out").exit_code == 0
    expect run_slowly("-o out", () => make_result_private()) == 0
    expect exposed_files() == []
  })
}

test "wherever a run is killed, neither it nor the next exposes a private result" with scenarios {
  set_time_limit(120s)
  has_periods = each(true, false)
  with_tool(() => {
    expect run_command("payroll.csv -o out").exit_code == 0
    make_result_private()

    at_each_file_operation(
      "payroll.csv -o out",
      first: 1,
      prepare: () => if not has_periods { scenarios.remove_file("out/periods.csv") },
      interrupt: process => sim.kill(process),
      check: _ => {
        expect exposed_files() == []
        expect run_command("payroll.csv -o out").exit_code == 0
        expect exposed_files() == []
      },
    )
  })
}

test "nor do the hidden files of a run that began before it was made private" with scenarios {
  with_tool(() => {
    expect run_command("payroll.csv -o out").exit_code == 0
    exit_code = run_slowly("-o out", () => {
      make_result_private()
      expect exposed_files() == []
    })

    expect exit_code == 0
  })
}

// Runs the command on in.csv as a standard input that can only be read in order, and rewrites the
// file once `position` bytes of it have been read. The test does what the system would.
fn run_with_stdin_rewrite(options: Str, first: Str, position: Size, second: Str) -> CommandResult {
  write_file("in.csv", first)
  process = start_command("- {options}")
  process.type_bytes(first.bytes[..position])
  rewrite_input(second)
  process.type_bytes(second.bytes[min(position, second.size)..])
  process.close_input()
  exit_code = process.wait_for_exit(1m) else panic("the input has ended")
  CommandResult { exit_code, stdout: process.stdout(), stderr: process.stderr() }
}

test "wherever a file on standard input has been read to, a rewrite stops the run" with scenarios {
  set_time_limit(120s)
  options = "-o out {each_memory()}"
  versions = each(Rewrite.all).versions()
  (first, second) = (versions[0], versions[1])
  with_tool(() => {
    write_file("in.csv", first)
    on_disk(() => file_details.make_symlink("/here/in.csv", "/dev/stdin"))
    expect run_command("- {options}", input: first).exit_code == 0
    before = result_in("out")

    for position in 0..=first.size {
      expect run_with_stdin_rewrite(options, first, position, second)
        == refusal("standard input: it has changed since it was read")
    }

    expect result_in("out") == before
  })
}
