// A result that its owner has made private isn't exposed by a later run.
import file_details
import io
import sim
import server/scenarios { run_command }
import ../main { at_each_file_operation, on_disk, run_slowly, with_tool }
import ../output

fn make_result_private() {
  on_disk(() => for name in output.file_names { file_details.chmod("out/{name}", 0o600) })
}

// The files in `out`, hidden or not, that hold anything and that others have any access to.
fn exposed_files() -> List<Text> {
  var names = List<Text>()
  on_disk(
    () => for name in io.list_names("out") {
      file = file_details.metadata("out/{name}", follow: false) else panic("it was just listed")
      if file.size > 0 and file.mode & 0o077 != 0 { names.push(name) }
    }
  )

  names
}

test "a private result that has lost its periods.csv stays private" with scenarios {
  with_tool(() => {
    expect run_command("payroll.csv -o out").exit_code == 0
    make_result_private()
    scenarios.remove_file("out/periods.csv")
    expect run_command("payroll.csv -o out").exit_code == 0
    expect exposed_files() == []
  })
}

test "a result that's made private during a run stays private" with scenarios {
  with_tool(() => {
    expect run_command("payroll.csv -o out").exit_code == 0
    expect run_slowly("-o out", () => make_result_private()) == 0
    expect exposed_files() == []
  })
}

test "a run's hidden files don't expose a result that's made private meanwhile" with scenarios {
  with_tool(() => {
    expect run_command("payroll.csv -o out").exit_code == 0
    exit_code = run_slowly("-o out", () => {
      make_result_private()
      expect exposed_files() == []
    })

    expect exit_code == 0
  })
}

test "wherever a run is killed, neither it nor the next exposes a private result" with scenarios {
  set_time_limit(120s)
  has_periods = each(true, false)
  with_tool(() => {
    expect run_command("payroll.csv -o out").exit_code == 0
    make_result_private()

    at_each_file_operation(
      "payroll.csv -o out",
      first: 1,
      prepare: () => if not has_periods { scenarios.remove_file("out/periods.csv") },
      interrupt: process => sim.kill(process),
      check: _ => {
        expect exposed_files() == []
        expect run_command("payroll.csv -o out").exit_code == 0
        expect exposed_files() == []
      },
    )
  })
}
