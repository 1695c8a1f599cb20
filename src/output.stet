// Saves the three result files, so that periods.csv is only ever beside those of its own run.
// It takes no paths, since a path may come to name another folder during a run.
import file_changes { SaveOptions }
import io
import system { Disk, FileId, FsError }
import tasks
import ./permissions { Baseline, OldFile }
import ./report { Counts, Report }

pub const file_names = ["periods.csv", "sources.csv", "issues.csv"]

const sync_interval = 10ms

// A result file that doesn't have its name yet. It's private until the whole result is ready.
data Draft { file: FileId, name: Text, path: Text, baseline: Baseline, size: Size = 0 }

fn Draft.error(self, reason: FsError) -> io.Error { io.Error { path: @path, reason } }

fn Draft.add(edit self, text: [u8]) {
  if text.is_empty() { return }
  @file.write_at(@size, text) catch reason { fail @error(reason) }
  @size += text.size
}

fn Draft.sync(self) {
  @file.sync() catch reason { fail @error(reason) }
}

// Gives the draft its name, unless `fill` fails.
fn with_draft<E>(
  folder: io.Folder,
  name: Str,
  fill: fn(Draft) -> Counts fails E | io.Error,
) -> Counts {
  baseline = Baseline.of(folder, name)
  options = SaveOptions { mode: permissions.private_mode }
  file_changes.with_uncommitted_file_in(folder, name, options, pending => {
    draft = Draft { file: pending.file, name, path: folder.name_of(name), baseline }
    permissions.make_private(draft.file) catch reason { fail draft.error(reason) }
    counts = fill(draft)
    pending.commit()
    counts
  })
}

pub type Output { periods: Draft, sources: Draft, issues: Draft, counts: Counts = Counts {} }

pub fn Output.add(edit self, rows: Report) {
  @periods.add(rows.periods.contents())
  @sources.add(rows.sources.contents())
  @issues.add(rows.issues.contents())
  @counts.add(rows.counts)
}

// Saves what `fill` adds. If that fails, the folder keeps its old files.
//
// Three files can't be replaced in one step. So the old periods.csv is removed once the new files
// are safely on disk, and the new one, whose save is the outermost, gets its name last.
pub fn save<E>(folder: io.Folder, fill: fn(take Output) -> Output fails E | io.Error) -> Counts {
  _lock = folder.lock()
  with_draft(folder, "periods.csv", periods => {
    with_draft(folder, "sources.csv", sources => {
      with_draft(folder, "issues.csv", issues => {
        counts = write_all(Output { periods, sources, issues }, fill)
        give_permissions(folder, [periods, sources, issues])
        folder.remove("periods.csv")
        counts
      })
    })
  })
}

// This goes by the old files as they are now, so that it doesn't undo a chmod during the run.
fn give_permissions(folder: io.Folder, drafts: [Draft]) {
  for draft in drafts {
    {
      if OldFile.find(folder, draft.name, draft.baseline) is some(replaced) {
        permissions.inherit(draft.file, draft.baseline, replaced)
      } else {
        others = drafts.filter_map(other => OldFile.find(folder, other.name, other.baseline))
        permissions.limit_to(draft.file, draft.baseline, others)
      }
    } catch FsError(reason) {
      fail draft.error(reason)
    }
  }
}

fn write_all<E>(take out: Output, fill: fn(take Output) -> Output fails E | io.Error) -> Counts {
  out.periods.add(report.periods_header)
  out.sources.add(report.sources_header)
  out.issues.add(report.issues_header)

  drafts = [copy out.periods, copy out.sources, copy out.issues]
  filled = tasks.cancel_when(() => fill(out), () => sync_as_they_grow(drafts))
  for draft in drafts { draft.sync() }
  filled.counts
}

// Keeps the disk busy while the cores are, so that little is left for the last syncs. A failure
// here isn't lost, since every later write or sync of that file fails too.
fn sync_as_they_grow(drafts: [Draft]) {
  var synced_sizes = List.filled(drafts.size, 0)
  while tasks.sleep(sync_interval) is :woke {
    for i, draft in drafts {
      if Disk.size(draft.file) is :ok(size) and size > synced_sizes[i] {
        synced_sizes[i] = size
        _ = tasks.uncanceled(forever, () => Disk.sync_yielding(draft.file, false))
      }
    }
  }
}
