// Gives a new file its permissions, so that nobody has one that the old files don't give them.
import file_changes { SaveOptions }
import file_details
import io
import system { FsError, OpenFile }
import unix { FileInfo, Metadata }

pub const private_mode = 0o600

// The tags of those entries in a POSIX ACL that the mode doesn't show: a named user's, the file's
// group's and a named group's.
const acl_tags: [u8; 3] = [2, 4, 8]

// How a name stood when the run began: the file that had it, and what a plain save would have made.
pub type Baseline { replaced: Metadata?, usual: Metadata }

// Makes a trial file and drops it, to learn what the umask allows. One that's to be filled can't
// serve, since others could open it before it was private.
pub fn Baseline.of(folder: io.Folder, name: Str) -> Baseline {
  file_changes.with_uncommitted_file_in(folder, name, SaveOptions { mode: 0o666 }, trial => {
    usual = metadata_of(trial.file) catch reason { fail folder.error(name, reason) }
    Baseline { replaced: trial.replaces, usual }
  })
}

// A file whose permissions limit a new one's. `file` is none if this user may not read it. If
// another user has put it there during the run, it isn't trusted to add any permission.
pub type OldFile { file: io.File?, mode: Int, is_trusted: Bool }

pub fn OldFile.find(folder: io.Folder, name: Str, baseline: Baseline) -> OldFile? {
  found = try file_details.metadata_in(folder, name)
  if found.kind != :file { fail folder.error(name, :not_file) }

  file: io.File? = folder.open(name) catch io.Error { reason: :denied, .. } { none }
  was_there = baseline.replaced is some(replaced) and replaced.is_same_file(found)
  OldFile { file, mode: found.mode, is_trusted: was_there or found.user == baseline.usual.user }
}

pub fn make_private(file: OpenFile) {
  // Some disks have no modes to set.
  set_mode(file, private_mode) catch :denied | :unsupported {}
}

// Gives `file` the permissions that the one it replaces has now.
pub fn inherit(file: OpenFile, baseline: Baseline, take replaced: OldFile) {
  widest_mode = if replaced.is_trusted { replaced.mode } else { baseline.usual.mode }
  grant(file, widest_mode, [take replaced])
}

// Gives a file that replaces none those of its usual permissions that all the others have.
pub fn limit_to(file: OpenFile, baseline: Baseline, others: [OldFile]) {
  grant(file, baseline.usual.mode, others)
}

fn grant(file: OpenFile, widest_mode: Int, limits: [OldFile]) {
  // This takes the owner, group and ACL. Where it can't, `widest_mode_for` makes up for that.
  if limits.first() is some(first)
      and first.is_trusted
      and first.file is some(model)
      and Holders.of(model.handle) != Holders.of(file) {
    _ = file_details.copy_permissions(model, file, mask: private_mode) catch e { fail e.reason }
  }

  var mode = widest_mode
  for limit in limits { mode &= limit.widest_mode_for(file) }
  set_mode(file, mode)
}

// The widest mode with which `file` gives nobody but its owner more than this one does.
fn OldFile.widest_mode_for(self, file: OpenFile) -> Int {
  for_owner = @mode & 0o700
  opened = @file else return for_owner
  (theirs, ours) = (Holders.of(opened.handle), Holders.of(file))
  if theirs.acl != ours.acl { return for_owner }
  if theirs.group == ours.group { return @mode }
  if not ours.acl.is_empty() { return for_owner }

  // Anyone could be in one of the two groups and not in the other.
  for_anyone = (@mode >> 3) & @mode & 0o7
  for_owner | (for_anyone << 3) | for_anyone
}

// Who a file's mode is about.
data Holders { user: Int, group: Int, acl: List<u8> }

fn Holders.of(file: OpenFile) -> Holders {
  // An ACL is a version in four bytes, and then entries of eight that each begin with a tag.
  acl: List<u8> = match FileInfo.get_attribute(file, "system.posix_acl_access") {
    :ok(bytes) => concat(bytes[4..].chunks(8).filter(entry => acl_tags.has(entry[0])))
    :failed(:missing | :unsupported) => []
    :failed(reason) => fail reason
  }

  metadata = metadata_of(file)
  Holders { user: metadata.user, group: metadata.group, acl }
}

fn metadata_of(file: OpenFile) -> Metadata {
  file_details.metadata_of(file) catch e { fail e.reason }
}

fn set_mode(file: OpenFile, mode: Int) {
  if metadata_of(file).mode == mode { return }
  file_details.set_metadata(file, mode: mode) catch e { fail e.reason }

  // A disk may accept a mode and not keep it.
  if metadata_of(file).mode & ~mode != 0 { fail FsError.unsupported }
}
