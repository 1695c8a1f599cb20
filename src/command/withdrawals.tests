// What a withdrawal takes away, and how the result shows it.
import server/scenarios { CommandResult }
import ../main { refusal, rows_of, run_fix, with_tool, write_rows }

test "a withdrawal of all fields ends a leaver's period" with scenarios {
  with_tool(() => {
    expect run_fix(["ann,withdraw,2021-07-01,,all,2021-07-05"]) == CommandResult {
      stdout: "1 period, 0 gaps, 0 missing values, 0 conflicts, 3 withdrawn values\n",
    }

    expect rows_of("periods.csv") == ["ann,2020-01-01,2021-06-30,50000,40,active,"]
    expect rows_of("sources.csv") == [
      "ann,2020-01-01,2021-06-30,salary,50000,ann.csv,2",
      "ann,2020-01-01,2021-06-30,hours,40,ann.csv,3",
      "ann,2020-01-01,2021-06-30,membership,active,ann.csv,4",
      "ann,2021-07-01,,salary,,fix.csv,2",
      "ann,2021-07-01,,hours,,fix.csv,2",
      "ann,2021-07-01,,membership,,fix.csv,2",
    ]
    expect rows_of("issues.csv") == []
  })
}

test "a leaver can rejoin, and a field that stays withdrawn keeps its one row" with scenarios {
  fix: List<Text> = [
    "ann,salary,2022-03-01,2022-12-31,55000,2022-03-05",
    "ann,membership,2022-03-01,2022-12-31,active,2022-03-05",
    "ann,withdraw,2021-07-01,,all,2021-07-05",
  ]
  with_tool(() => {
    expect run_fix(fix, "fix.csv ann.csv") == CommandResult {
      stdout: "2 periods, 1 gap, 0 missing values, 0 conflicts, 5 withdrawn values\n",
    }

    expect rows_of("periods.csv")
      == ["ann,2020-01-01,2021-06-30,50000,40,active,", "ann,2022-03-01,2022-12-31,55000,,active,"]
    expect rows_of("sources.csv").has("ann,2021-07-01,,hours,,fix.csv,4")
    expect rows_of("issues.csv") == ["ann,2021-07-01,2022-02-28,gap,,,,,,,"]
  })
}

test "a withdrawal conflicts with an entry that's as recent, but not with its like" with scenarios {
  fix: List<Text> = [
    "ann,withdraw,2021-01-01,2021-03-31,salary,2021-07-05",
    "ann,salary,2021-03-01,2021-04-30,52000,2021-07-05T01:00:00+01:00",
    `"ann","withdraw",2021-02-01,2021-03-31,"salary",2021-07-05`,
  ]
  with_tool(() => {
    expect run_fix(fix) == CommandResult {
      exit_code: 1,
      stdout: "5 periods, 0 gaps, 0 missing values, 1 conflict, 1 withdrawn value\n",
    }

    expect rows_of("sources.csv").has("ann,2021-01-01,2021-02-28,salary,,fix.csv,2")
    expect rows_of("issues.csv")
      == ["ann,2021-03-01,2021-03-31,conflict,salary,,fix.csv,2,52000,fix.csv,3"]
  })
}

test "a period isn't split where a field goes from missing to withdrawn" with scenarios {
  fix: List<Text> = [
    "ann,salary,2020-01-01,2020-12-31,50000,2020-01-05",
    "ann,membership,2020-01-01,2020-12-31,active,2020-01-05",
    "ann,hours,2020-04-01,2020-06-30,40,2020-04-05",
    "ann,hours,2020-04-01,2020-06-30,30,2020-05-05",
    "ann,withdraw,2020-04-01,2020-06-30,hours,2020-08-01",
  ]
  with_tool(() => {
    expect run_fix(fix, "fix.csv") == CommandResult {
      stdout: "1 period, 0 gaps, 2 missing values, 0 conflicts, 1 withdrawn value\n",
    }

    expect rows_of("issues.csv") == [
      "ann,2020-01-01,2020-03-31,missing,hours,,,,,,",
      "ann,2020-07-01,2020-12-31,missing,hours,,,,,,",
    ]
  })
}

test "a withdrawal of nothing is listed, and makes no gap" with scenarios {
  fix: List<Text> = [
    "ann,withdraw,2018-01-01,2018-12-31,salary,2023-01-05",
    "ann,salary,2020-01-01,2020-12-31,50000,2020-01-05",
    "ann,withdraw,2022-01-01,2022-12-31,hours,2023-01-05",
  ]
  with_tool(() => {
    expect run_fix(fix, "fix.csv") == CommandResult {
      stdout: "1 period, 0 gaps, 2 missing values, 0 conflicts, 2 withdrawn values\n",
    }

    expect rows_of("sources.csv") == [
      "ann,2018-01-01,2018-12-31,salary,,fix.csv,2",
      "ann,2020-01-01,2020-12-31,salary,50000,fix.csv,3",
      "ann,2022-01-01,2022-12-31,hours,,fix.csv,4",
    ]
  })
}

test "neither an older withdrawal nor a membership called withdraw takes a day" with scenarios {
  fix: List<Text> = [
    "ann,withdraw,2020-06-01,,all,2020-01-04T23:59:59Z",
    "ann,membership,2022-01-01,,withdraw,2022-01-05",
  ]
  with_tool(() => {
    expect run_fix(fix)
      == CommandResult { stdout: "2 periods, 0 gaps, 0 missing values, 0 conflicts\n" }
    expect rows_of("periods.csv")
      == ["ann,2020-01-01,2021-12-31,50000,40,active,", "ann,2022-01-01,,50000,40,withdraw,"]
  })
}

test "a mistyped member is flagged, and one who is wholly withdrawn isn't" with scenarios {
  fix: List<Text> = [
    "anm,withdraw,2021-07-01,,all,2021-07-05",
    "bob,withdraw,2020-01-01,2020-01-31,salary,2021-07-05",
    "bob,withdraw,2020-03-01,2020-03-31,salary,2021-07-05",
  ]
  bob: List<Text> = [
    "bob,salary,2020-01-01,2020-01-31,30000,2020-02-01",
    "bob,salary,2020-03-01,2020-03-31,30000,2020-04-01",
  ]
  with_tool(() => {
    write_rows("bob.csv", bob)
    expect run_fix(fix, "ann.csv bob.csv fix.csv") == CommandResult {
      exit_code: 1,
      stdout: "1 period, 0 gaps, 0 missing values, 0 conflicts, 5 withdrawn values, 1 unmatched member\n",
    }

    expect rows_of("periods.csv") == ["ann,2020-01-01,,50000,40,active,"]
    expect rows_of("issues.csv") == ["anm,2021-07-01,,unmatched,,,fix.csv,2,,,"]
  })
}

test "an unmatched row spans the withdrawals, and names the first even if it lost" with scenarios {
  fix: List<Text> = [
    "zed,withdraw,2021-03-01,2021-03-31,hours,2021-07-05",
    "zed,withdraw,2021-02-01,2021-12-31,hours,2021-07-06",
    "zed,withdraw,2020-01-01,2020-01-31,salary,2021-07-05",
    "al,withdraw,2020-01-01,2020-01-01,salary,2021-07-05",
  ]
  with_tool(() => {
    expect run_fix(fix).stdout.ends_with(", 3 withdrawn values, 2 unmatched members\n")
    expect rows_of("issues.csv") == [
      "al,2020-01-01,2020-01-01,unmatched,,,fix.csv,5,,,",
      "zed,2020-01-01,2021-12-31,unmatched,,,fix.csv,2,,,",
    ]
  })
}

test "a withdrawal has to name a field" with scenarios {
  fix: List<Text> = [
    "ann,withdraw,2021-07-01,,hours,2021-07-05", "ann,withdraw,2021-07-01,,50000,2021-07-05",
  ]
  with_tool(() => {
    expect run_fix(fix)
      == refusal("fix.csv:3: a withdrawal's value has to be salary, hours, membership or all")
  })
}
