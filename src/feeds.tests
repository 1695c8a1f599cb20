import system { FakeDisk }

with Fs, Disk, FileInfo, FileControl = FakeDisk.new()

// What `Feed.of` gives for a standard input that's redirected from this file.
pub fn redirected_from(path: Path) -> Feed { Feed { access: :redirected(io.open(path)) } }

test "a file that another has replaced isn't reopened" {
  io.save("in.csv", "a\n")
  var feed = Feed.of("in.csv")
  _ = feed.open()
  io.save("in.csv", "b\n")
  expect (try feed.share()).reopen() fails io.Error { reason: :changed, .. }
}
