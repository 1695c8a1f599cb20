// Saves the three result files, so that periods.csv is only ever beside those of its own run.
import file_changes { Writer }
import io
import ./report { Counts, Report }

pub const file_names = ["periods.csv", "sources.csv", "issues.csv"]

pub type Output { periods: Writer, sources: Writer, issues: Writer, counts: Counts = Counts {} }

pub fn Output.add(edit self, rows: Report) {
  @periods.add(rows.periods.contents())
  @sources.add(rows.sources.contents())
  @issues.add(rows.issues.contents())
  @counts.add(rows.counts)
}

// Saves what `fill` adds. If that fails, the folder keeps its old files.
//
// Three files can't be replaced in one step. So the old periods.csv is removed once the new files
// are safely on disk, and the new one, whose save is the outermost, gets its name last.
pub fn save<E>(folder: Path, fill: fn(take Output) -> Output fails E | io.Error) -> Counts {
  _lock = io.lock("{folder}/")
  var counts = Counts {}
  file_changes.save_by_writer("{folder}/periods.csv", (edit periods) => {
    file_changes.save_by_writer("{folder}/sources.csv", (edit sources) => {
      file_changes.save_by_writer("{folder}/issues.csv", (edit issues) => {
        counts = write_all(edit periods, edit sources, edit issues, fill)
        io.remove("{folder}/periods.csv")
      })
    })
  })

  counts
}

fn write_all<E>(
  edit periods: Writer,
  edit sources: Writer,
  edit issues: Writer,
  fill: fn(take Output) -> Output fails E | io.Error,
) -> Counts {
  periods.add(report.periods_header)
  sources.add(report.sources_header)
  issues.add(report.issues_header)

  filled = fill(Output { periods: periods.take(), sources: sources.take(), issues: issues.take() })
  periods = take filled.periods
  sources = take filled.sources
  issues = take filled.issues

  periods.sync()
  sources.sync()
  issues.sync()
  filled.counts
}
