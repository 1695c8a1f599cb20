// Opens the inputs, and notices if one changes while it's being read.
import io
import system { FsError }

// A standard input that's a pipe, partly read or open for writing can only be read as a stream.
type Access = named(Path) | redirected(io.File) | stream

// How the regular file behind it is now. Returns none if there's none, or if this system can't say.
fn Access.version(self) -> io.Stat? {
  stat = match self {
    :named(path) => try io.stat(path)
    :redirected(file) => file.stat()
    :stream => try (io.stat("/dev/stdin") catch _ { none })
  }

  if stat.kind == :file { stat } else { none }
}

// An input. `watched` is the version that all of its text has to come from. It's set by the time
// that the feed is opened, unless there's no file to watch.
pub type Feed { access: Access, watched: io.Stat? = none }

// A path of none is standard input.
pub fn Feed.of(path: Path?) -> Feed {
  if path is some(named) { return Feed { access: :named(named) } }
  if take io.open_stdin() is some(file) { return Feed { access: :redirected(file) } }

  // This one is watched from now on, since its position belongs to this version.
  Feed { access: :stream, watched: Access.stream.version() }
}

pub fn Feed.is_stdin(self) -> Bool { @access is not :named(_) }

// The regular file that's read from its start to its end. A stream may be any part of a file.
pub fn Feed.whole_file(self) -> io.Stat? {
  if @access is :stream { none } else { @access.version() }
}

pub fn Feed.open(edit self) -> io.Reader {
  if @access is not :stream { @watched = @access.version() }
  match @access {
    :named(path) => io.reader(path)
    :redirected(file) => file.reader()
    :stream => io.stdin()
  }
}

// Call this after reading, or what was read could be partly from another version of the file.
pub fn Feed.check_unchanged(self) {
  if @watched is not none and @access.version() != @watched { fail @error(:changed) }
}

pub fn Feed.error(self, reason: FsError) -> io.Error {
  :named(path) = @access else return io.Error { path: "standard input", reason }
  io.error(path, reason)
}

// Returns a copy of an opened feed that another core can reopen, if it's a named, regular file.
pub fn Feed.share(self) -> Feed? {
  :named(path) = @access else return none
  Feed { access: :named(path), watched: try @watched }
}

pub fn Feed.reopen(self) -> io.File {
  :named(path) = @access else panic("only a named file is shared")
  watched = @watched else panic("only a watched file is shared")
  file = io.open(path)
  if not file.stat().is_same_file(watched) { fail file.error(:changed) }
  file
}
