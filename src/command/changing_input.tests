// An input that's rewritten during a run never gives a mix of its versions.
import file_details
import tasks
import server/scenarios { CommandResult, main_host, run_command, start_command, write_file }
import ../main {
  Allowance, at_each_file_operation, each_memory, input_of, on_disk, refusal, result_in,
  salary_rows, with_tool,
}

const first_salaries = "100 100 100"

// What another program may make of a file that has the first salaries.
table Rewrite | salaries: Str {
  same_size   | "200 200 200"
  longer      | "200 200 200 200"
  shorter     | "200 200"
  appended    | "100 100 100 100"
}

// The file's text before and after.
fn Rewrite.versions(self) -> List<Text> {
  [first_salaries, @salaries].map(amounts => input_of(salary_rows(amounts)))
}

// The wait gives the file a new time.
fn rewrite_input(text: Str) {
  _ = tasks.sleep(1s)
  main_host().edit_disk(disk => disk.write_file("in.csv", text))
}

test "whenever an input is rewritten, a result is that of one version of it" with scenarios {
  set_time_limit(120s)

  // With this memory, each line is a chunk of its own.
  command = "STET_CORES={each(1, 4)} in.csv -o out {Allowance.least.option()}"
  versions = each(Rewrite.all).versions()
  with_tool(() => {
    results = versions.map(text => {
      write_file("in.csv", text)
      expect run_command("in.csv -o out").exit_code == 0
      result_in("out")
    })

    var before = result_in("out")
    at_each_file_operation(
      command,
      first: 1,
      prepare: () => write_file("in.csv", versions[0]),
      interrupt: _ => rewrite_input(versions[1]),
      check: outcome => {
        if outcome.exit_code == 0 {
          expect results.has(result_in("out"))
        } else {
          expect outcome.exit_code == 2 and outcome.stderr.starts_with("lineup: in.csv: ")
          expect result_in("out") == before
        }

        before = result_in("out")
      },
    )

    expect result_in("out") == results[0]
  })
}

// Runs the command on in.csv as a standard input that can only be read in order, and rewrites the
// file once `position` bytes of it have been read. The test does what the system would.
fn run_with_stdin_rewrite(options: Str, first: Str, position: Size, second: Str) -> CommandResult {
  write_file("in.csv", first)
  process = start_command("- {options}")
  process.type_bytes(first.bytes[..position])
  rewrite_input(second)
  process.type_bytes(second.bytes[min(position, second.size)..])
  process.close_input()
  exit_code = process.wait_for_exit(1m) else panic("the input has ended")
  CommandResult { exit_code, stdout: process.stdout(), stderr: process.stderr() }
}

test "wherever a file on standard input has been read to, a rewrite stops the run" with scenarios {
  set_time_limit(120s)
  options = "-o out {each_memory()}"
  versions = each(Rewrite.all).versions()
  (first, second) = (versions[0], versions[1])
  with_tool(() => {
    write_file("in.csv", first)
    on_disk(() => file_details.make_symlink("/here/in.csv", "/dev/stdin"))
    expect run_command("- {options}", input: first).exit_code == 0
    before = result_in("out")

    for position in 0..=first.size {
      expect run_with_stdin_rewrite(options, first, position, second)
        == refusal("standard input: it has changed since it was read")
    }

    expect result_in("out") == before
  })
}
