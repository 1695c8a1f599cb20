import system { FakeDisk }

with Fs, Disk, FileInfo, FileControl = FakeDisk.new()

test "a sync that fails while the rows are being written leaves the old result" {
  Fs.files["out/periods.csv"] = copy "old".bytes
  expect save(io.Folder.open_to_edit("out"), (take out) => {
    Fs.failing_syncs = 1
    _ = tasks.sleep(1s)
    expect Fs.failing_syncs == 0
    out
  }) fails io.Error { .. }

  expect io.read("out/periods.csv") == "old".bytes and io.list_names("out").size == 1
}
