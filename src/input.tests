import system { FakeDisk }
import tasks
import ./buffer { Buffer }

with Fs, Disk, FileInfo, FileControl = FakeDisk.new()

fn salaries(amount: Int) -> Text {
  row = "salary,2020-01-01,,{amount},2020-01-01"
  "member,field,from,to,value,recorded\nann,{row}\nbob,{row}\n"
}

// Packs the next chunk, which is one line of `salaries`.
fn pack_next(edit input: Input) {
  var packed = Buffer.new()
  chunk = input.next_chunk() else panic("there's another line")
  tally = chunk.pack(edit packed)
  expect tally.line_count == 1
}

test "a file that's overwritten in place between two chunks is refused, named or as standard input" {
  io.save("in.csv", salaries(100))
  feed = if each(true, false) { Feed.of("in.csv") } else { feeds.redirected_from("in.csv") }
  var input = Input.new([feed], Clock.now(), Budget.of(0, 1))
  pack_next(edit input)

  _ = tasks.sleep(1s)
  io.open_to_write("in.csv").write_at(0, salaries(200))
  expect pack_next(edit input) fails io.Error { reason: :changed, .. }
}
