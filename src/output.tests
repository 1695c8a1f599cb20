import file_details
import system { FakeDisk }

with Fs, Disk, FileInfo, FileControl = FakeDisk.new()

test "a sync that fails while the rows are being written leaves the old result" {
  Fs.files["out/periods.csv"] = copy "old".bytes
  expect save(io.Folder.open_to_edit("out"), (take out) => {
    Fs.failing_syncs = 1
    _ = tasks.sleep(1s)
    expect Fs.failing_syncs == 0
    out
  }) fails io.Error { .. }

  expect io.read("out/periods.csv") == "old".bytes and io.list_names("out").size == 1
}

// What a file gives to its group and to everyone else. A new file is in group 0.
data Sharing { group: Group, group_rights: Rights, other_rights: Rights }

type Group = Int where 0 <= it <= 1
type Rights = Int where 0 <= it <= 7

const usual_sharing = Sharing { group: 0, group_rights: 4, other_rights: 4 }

fn Sharing.rights_of(self, groups: [Int]) -> Int {
  if groups.has(@group) { @group_rights } else { @other_rights }
}

// None removes the file.
fn set_sharing(folder: io.Folder, name: Str, sharing: Sharing?) {
  wanted = sharing else return folder.remove(name)
  if not folder.exists(name) { folder.save(name, "old") }
  mode = 0o600 | (wanted.group_rights << 3) | wanted.other_rights
  file_details.set_metadata(folder, name, mode: mode, group: wanted.group)
}

fn sharing_of(folder: io.Folder, name: Str) -> Sharing {
  file = file_details.metadata_of(folder.open(name))
  expect file.mode >> 6 == 6
  Sharing { group: file.group, group_rights: (file.mode >> 3) & 7, other_rights: file.mode & 7 }
}

// An old result file when a run begins, and when the new result is ready.
data Changed { before: Sharing?, after: Sharing? }

test "whatever becomes of the old files during a run, nobody gains a right" (
  periods: Changed,
  sources: Changed,
  issues: Changed,
) {
  folder = io.Folder.open_or_create("out")
  files = [periods, sources, issues]
  for i, file in files { set_sharing(folder, file_names[i], file.before) }
  _ = save(folder, (take out) => {
    for i, file in files { set_sharing(folder, file_names[i], file.after) }
    out
  })

  remaining = files.filter_map(file => file.after)
  for i, file in files {
    saved = sharing_of(folder, file_names[i])
    if file.after is some(replaced) {
      expect saved == replaced
      continue
    }

    for groups in [[0, 1][..], [0][..], [1][..], [2][..]] {
      expect remaining.all(other => saved.rights_of(groups) & ~other.rights_of(groups) == 0)
    }

    // Nor is a right lost for no reason.
    if remaining.all(other => other.group == remaining[0].group) {
      var expected = copy file.before else usual_sharing
      for other in remaining {
        expected.group = other.group
        expected.group_rights &= other.group_rights
        expected.other_rights &= other.other_rights
      }

      expect saved == expected
    }
  }
}

test "a chmod that can't be honored leaves the old result" {
  folder = io.Folder.open_or_create("out")
  for name in file_names { folder.save(name, "old") }

  // The new files keep this mode, whatever they're given.
  Fs.fixed_mode = 0o644
  expect save(folder, (take out) => {
    Fs.fixed_mode = none
    file_details.set_metadata(folder, file_names[each(0..3)], mode: 0o600)
    Fs.fixed_mode = 0o644
    out
  }) fails io.Error { .. }

  expect file_names.all(name => folder.read(name) == "old".bytes) and folder.list_names().size == 3
}

test "a disk that has no modes still takes a result" {
  Fs.fixed_mode = 0o755
  folder = io.Folder.open_or_create("out")
  for _ in 0..2 { _ = save(folder, (take out) => out) }
  expect folder.read("periods.csv") == report.periods_header.bytes
}

test "a file that another user puts there during a run can only take permissions away" {
  folder = io.Folder.open_or_create("out")
  _ = save(folder, (take out) => {
    name = file_names[each(0..3)]
    folder.save(name, "planted")
    file_details.set_metadata(folder, name, mode: 0o660, user: 7, group: 7)
    out
  })

  for name in file_names {
    file = file_details.metadata_of(folder.open(name))
    expect (file.user, file.group, file.mode) == (0, 0, 0o600)
  }
}

test "a result that its owner can't read is still replaced" {
  folder = io.Folder.open_or_create("out")
  for name in file_names { folder.save(name, "old", mode: 0o200) }
  _ = save(folder, (take out) => out)
  expect file_names.all(name => file_details.metadata_in(folder, name)?.mode == 0o200)
}

test "a chmod that takes the owner's own rights away is honored too" {
  mode = each(0o444, 0o400, 0)
  folder = io.Folder.open_or_create("out")
  for name in file_names { folder.save(name, "old") }
  _ = save(folder, (take out) => {
    for name in file_names { file_details.set_metadata(folder, name, mode: mode) }
    out
  })

  expect file_names.all(name => file_details.metadata_in(folder, name)?.mode == mode)
}
