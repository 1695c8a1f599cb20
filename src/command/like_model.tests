// Compares all three files, the summary and the exit code with the day-by-day model.
import random
import server/scenarios { CommandResult, run_command, write_file }
import ../main { Allowance, rows_of, with_tool }
import ../model

fn expect_like_model(files: [[model.Row]], memory: Allowance, precision: model.Precision? = none) {
  expected = model.expected(files, precision)
  is_flagged = expected.issues.any(row => row.contains(",conflict,") or row.contains(",unmatched,"))
  with_tool(() => {
    var arguments = "--out out {memory.option()}"
    if precision is some(count) { arguments += " --round-salary {count}" }
    for i, rows in files {
      write_file("{i}.csv", model.file_text(rows))
      arguments += " {i}.csv"
    }

    expect run_command(arguments)
      == CommandResult { exit_code: Int(is_flagged), stdout: expected.summary() }
    expect rows_of("periods.csv") == expected.periods
    expect rows_of("sources.csv") == expected.sources
    expect rows_of("issues.csv") == expected.issues
  })
}

test "the result is the model's" (
  first: List<model.Row>,
  second: List<model.Row>,
  memory: Allowance,
) with scenarios {
  expect_like_model([first, second], memory)
}

fn random_rows(count: Size, seed: u64) -> List<model.Row> {
  var rng = random.new(seed)
  List.filled_by(count, _ => model.Row {
    member: model.Member.all[rng.below(4)],
    kind: model.Kind.all[rng.below(3)],
    first: rng.below(9),
    extra_days: rng.below(4),
    value: model.Value.all[rng.below(4)],
    recorded: model.Recorded.all[rng.below(4)],
  })
}

test "crowded histories give the model's result" (count: u8, seed: u64, memory: Allowance)
    with scenarios {
  expect_like_model([random_rows(count, seed), random_rows(30, ~seed)], memory)
}

type Eighths = Int where 1 <= it <= 8

test "histories with a few withdrawals, or many, give the model's result" (
  count: u8,
  share: Eighths,
  seed: u64,
  memory: Allowance,
) with scenarios {
  var rng = random.new(~seed), rows = random_rows(4 + count / 2, seed)
  for edit row in rows {
    if rng.below(8) < share {
      row.action = if rng.below(3) > 0 { :withdraw } else { :withdraw_all }
    }
  }

  expect_like_model([rows[..rows.size / 2], rows[rows.size / 2..]], memory)
}

test "histories whose salaries are rounded give the model's result" (
  count: u8,
  precision: model.Precision,
  seed: u64,
  memory: Allowance,
) with scenarios {
  var rng = random.new(~seed), rows = random_rows(4 + count / 2, seed)
  for edit row in rows {
    row.value = model.Value.all[rng.below(model.Value.all.size)]
    if rng.below(2) == 0 { row.kind = :salary }
    if rng.below(8) == 0 {
      row.action = if rng.below(3) > 0 { :withdraw } else { :withdraw_all }
    }
  }

  expect_like_model([rows[..rows.size / 2], rows[rows.size / 2..]], memory, precision)
}
