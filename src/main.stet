// lineup FILE... --out FOLDER
//
// Lines up dated entries into one history for each member. README.md has the formats.
import cli
import cores
import io
import settings
import system
import ./budget { Budget }
import ./cells
import ./entries { BadLine }
import ./feeds { Feed }
import ./output
import ./report { Counts, Origins }
import ./rounding { Precision }
import ./stages

// Merging and writing take one core each, so more cores than this would only divide the memory.
const most_cores = 8

// With less than this, the list of runs would soon take more than the smaller runs save.
const least_memory = 4 << 20

// Lines up dated salaries, hours and memberships into one history for each member.
// Each FILE is CSV with the columns member, field, from, to, value and recorded.
// Exits with 1 if the result has conflicts or unmatched members, and with 2 if there's no new
// result.
data Options {
  files: Files,
  out: cli.File,  // the folder for periods.csv, sources.csv and issues.csv
  temp: cli.File?,  // the folder to sort in (default: the --out folder)
  memory: Memory = Memory { bytes: 1 << 30 },  // about how much memory to use, such as 256M
  // round the salaries in periods.csv to N decimal places (0 to 9), half up
  round_salary: Precision?,
}

data Memory { bytes: Size }

Memory is Shown {
  fn text(self) -> Text {
    if @bytes % (1 << 30) == 0 { "{@bytes >> 30}G" } else { "{@bytes}" }
  }
}

Memory is FromText {
  misfit = "must be a size such as 256M or 4G"

  fn read(text: Str) -> Memory? {
    Memory { bytes: try Size.of(try settings.SizeBase.binary.parse_size(text)) }
  }
}

type Files = List<cli.FileOrDash> where it.size > 0

Options is cli.Cli {
  files as "FILE",
  out as "-o --out FOLDER",
  temp as "--temp FOLDER",
  memory as "--memory SIZE",
  round_salary as "--round-salary N"
}

data OverwritesInput { name: Text }

// Finds a mistyped name now, and not after the files before it have been sorted.
fn checked_feed(file: cli.FileOrDash) -> Feed {
  if file.path() is some(path) and io.stat(path) is none { fail io.error(path, :missing) }
  Feed.of(file.path())
}

fn is_result_file(feed: Feed, folder: io.Folder) -> Bool {
  stat = feed.whole_file() else return false
  output.file_names.any(name => folder.stat(name) is some(earlier) and earlier.is_same_file(stat))
}

fn existing_folder(path: Path) -> io.Folder? {
  io.Folder.open_to_edit(path) catch io.Error { reason: :missing | :not_folder, .. } { return none }
}

fn run(options: Options, memory: Size) -> Counts {
  began = Clock.now()

  // The folder is opened before any slow step, since its path may come to name another. But a
  // missing one isn't made until the inputs have been found.
  path = options.out.path()
  existing = existing_folder(path)
  var feeds = options.files.map(file => checked_feed(file))
  io.make_folders(path)
  folder = take existing else io.Folder.open_to_edit(path)
  for i, feed in feeds {
    if is_result_file(feed, folder) { fail OverwritesInput { name: options.files[i].text() } }
  }

  temp = if options.temp is some(named) { named.path() } else { path }
  budget = Budget.of(memory, cores.count())
  names = options.files.map(file => cells.escape(system.raw_name_bytes(file.text())))
  output.save(folder, (take out) => {
    sorted = stages.sort_input(replace(edit feeds, []), began, temp, budget)
    origins = Origins.new(names, sorted.lines.firsts)
    stages.sweep_runs(sorted, origins, options.round_salary, budget, out)
  })
}

fn summary(counts: Counts) -> Text {
  periods = counts.periods.with_noun("period", "periods")
  gaps = counts.gaps.with_noun("gap", "gaps")
  missing = counts.missing.with_noun("missing value", "missing values")
  conflicts = counts.conflicts.with_noun("conflict", "conflicts")
  withdrawn = optional_count(counts.withdrawn, "withdrawn value", "withdrawn values")
  unmatched = optional_count(counts.unmatched, "unmatched member", "unmatched members")
  "{periods}, {gaps}, {missing}, {conflicts}{withdrawn}{unmatched}"
}

fn optional_count(count: Int, one: Str, many: Str) -> Text {
  if count == 0 { "" } else { ", {count.with_noun(one, many)}" }
}

fn main() -> u8 { main_with(least_memory) }

// Tests allow less memory, so that a small input takes many runs and batches.
fn main_with(least_bytes: Size) -> u8 {
  cores.at_most(most_cores)
  options = cli.read<Options>("lineup") catch e { return cli.report(e) }
  counts = run(options, max(options.memory.bytes, least_bytes)) catch e {
    message = match e {
      BadLine(bad) => {
        "{options.files[bad.place.file].text()}:{bad.place.line}: {bad.problem.message}"
      }
      OverwritesInput(file) => "{file.name}: the result would overwrite this input"
      io.Error(error) => error.unquoted()
    }

    return io.report(2, "lineup: {system.unquoted_line(message)}")
  }

  Console.print(summary(counts))
  if counts.conflicts > 0 or counts.unmatched > 0 { 1 } else { 0 }
}
