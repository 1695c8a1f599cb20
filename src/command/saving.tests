// A result is saved whole, and in the folder that --out named when the run began.
import file_details
import io
import tasks
import server/scenarios {
  CommandResult, check_concurrent, main_host, power_loss, run_command, write_file,
}
import ../main {
  Allowance, ann, at_each_file_operation, on_disk, payroll, refusal, result_in, rows_of, run_slowly,
  with_tool, write_rows,
}
import ../output

test "whatever fails, periods.csv is part of a whole result" with scenarios {
  set_time_limit(120s)
  with_tool(() => {
    expect run_command("payroll.csv -o out").exit_code == 0
    expect run_command("payroll.csv corrections.csv -o reference").exit_code == 1
    (old_result, new_result) = (result_in("out"), result_in("reference"))

    // This little memory takes several rounds of merging.
    command = "payroll.csv corrections.csv -o out {Allowance.two_k.option()}"
    outcome = simulate(() => run_command(command))
    found = result_in("out")
    expect found[0] is none or found == old_result or found == new_result
    if outcome.exit_code <= 1 {
      power_loss()
      expect outcome.exit_code == 1 and result_in("out") == new_result
    }

    expect run_command(command).exit_code == 1
    expect result_in("out") == new_result
  })
}

test "two runs into one folder act as if one ran after the other" with scenarios {
  set_time_limit(120s)
  with_tool(() => check_concurrent("payroll.csv -o out", "corrections.csv -o out"))
}

test "an --out that ends in /. names the same folder, whether or not that exists" with scenarios {
  options = "--out {each("out", "./out")}{each("", "/", "/.", "/./", "/./.", "//.")}"
  with_tool(() => {
    write_rows("ann.csv", ann)
    expect run_command("ann.csv {options}")
      == CommandResult { stdout: "1 period, 0 gaps, 0 missing values, 0 conflicts\n" }

    write_rows("leavers.csv", ["ann,withdraw,2022-01-01,,all,2022-01-05"])
    expect run_command("ann.csv leavers.csv {options} {Allowance.least.option()}")
      == CommandResult {
        stdout: "1 period, 0 gaps, 0 missing values, 0 conflicts, 3 withdrawn values\n",
      }

    expect rows_of("periods.csv") == ["ann,2020-01-01,2021-12-31,50000,40,active,"]

    write_rows("out/sources.csv", ann)
    expect run_command("out/sources.csv {options}")
      == refusal("out/sources.csv: the result would overwrite this input")
  })
}

fn point_current_at(folder: Path) {
  on_disk(() => {
    io.remove("current")
    file_details.make_symlink(folder, "current")
  })
}

test "a link that's pointed at last month's result during a run doesn't cost that result"
    with scenarios {
  with_tool(() => {
    expect run_command("corrections.csv -o dec").exit_code == 1
    expect run_command("- -o reference", input: payroll).exit_code == 0
    december = result_in("dec")
    on_disk(() => io.make_folders("jan"))
    point_current_at("jan")

    expect run_slowly("-o current", () => point_current_at("dec")) == 0
    expect result_in("dec") == december and result_in("jan") == result_in("reference")
  })
}

// Leaves a result in each of jan and dec, with `current` pointing at jan.
fn set_up_months() {
  on_disk(() => for name in ["jan", "dec", "moved"] { io.remove_tree("./{name}") })
  for name in output.file_names {
    write_file("jan/{name}", "January")
    write_file("dec/{name}", "December")
  }

  point_current_at("jan")
}

// How the name `current` can pass from January's folder to December's, and where each is then.
table Switch | january: Str | december: Str {
  relinked   | "jan"        | "dec"
  moved      | "moved"      | "jan"
}

fn Switch.make(self) {
  match self {
    :relinked => point_current_at("dec")
    :moved => on_disk(() => {
      io.rename("jan", "moved")
      io.rename("dec", "jan")
    })
  }
}

test "whenever --out comes to name another folder, a run changes only the one that it began with"
    with scenarios {
  set_time_limit(120s)
  switch = each(Switch.all)
  with_tool(() => {
    expect run_command("payroll.csv -o reference").exit_code == 0

    set_up_months()
    (january, december) = (result_in("jan"), result_in("dec"))

    // No program could tell a switch before its first operation from one before it began.
    at_each_file_operation(
      "payroll.csv -o current",
      first: 2,
      prepare: set_up_months,
      interrupt: _ => {
        _ = tasks.sleep(1s)
        switch.make()
      },
      check: outcome => {
        expect result_in(switch.december) == december
        if outcome.exit_code == 0 {
          expect result_in(switch.january) == result_in("reference")
        } else {
          // A file for sorting is made and then unnamed by its path, and the switch came between.
          names = main_host().edit_disk(disk => disk.files.keys())
          expect names.any(name => name.starts_with("{switch.january}/tmp-"))
          expect outcome == refusal("current: no such file or folder")
          expect result_in(switch.january) == january
        }
      },
    )
  })
}
