import system { FakeDisk }
import tasks

with Fs, Disk, FileInfo, FileControl = FakeDisk.new()

type PieceSize = Int where 1 <= it <= 20

test "a range is read in pieces of whole lines" (newlines: List<Bool>, size: PieceSize) {
  text = newlines.map(is_newline => if is_newline { u8('\n') } else { 'a' })
  io.save("in.csv", concat(["before\n", text, "after"]))

  var pieces = List<List<u8>>()
  each_piece(io.open("in.csv"), 7, 7 + text.size, size, piece => pieces.push(piece))
  expect pieces.flatten() == text
  pieces.pop()
  expect pieces.all(piece => piece.ends_with("\n"))
}

test "a file that has become shorter is refused" {
  io.save("in.csv", "a\nb\n")
  expect each_piece(io.open("in.csv"), 0, 6, 2, _ => {}) fails io.Error { reason: :busy, .. }
}

test "so is one that another has replaced" {
  io.save("in.csv", "a\n")
  regular = Regular { path: "in.csv", stat: io.open("in.csv").stat() }
  io.save("in.csv", "b\n")
  expect regular.open() fails io.Error { reason: :changed, .. }
}

fn salaries(amount: Int) -> Text {
  row = "salary,2020-01-01,,{amount},2020-01-01"
  "member,field,from,to,value,recorded\nann,{row}\nbob,{row}\n"
}

// Packs the next chunk, which is one line of `salaries`.
fn pack_next(edit input: Input) {
  var packed = Buffer.new()
  chunk = input.next_chunk() else panic("there's another line")
  tally = chunk.pack(edit packed)
  expect tally.line_count == 1
}

test "so is one that's overwritten in place between two chunks, named or as standard input" {
  io.save("in.csv", salaries(100))
  feed: Feed = if each(true, false) { :named("in.csv") } else { :redirected(io.open("in.csv")) }
  var input = Input.new([feed], Budget.of(0, 1))
  pack_next(edit input)

  _ = tasks.sleep(1s)
  io.open_to_write("in.csv").write_at(0, salaries(200))
  expect pack_next(edit input) fails io.Error { reason: :changed, .. }
}
