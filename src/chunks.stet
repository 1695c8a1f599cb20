// Turns a chunk of an input's lines into packed records, on any core.
import io
import ./buffer { Buffer }
import ./cells
import ./entries { Layout, Place, Problem, Source, first_line }
import ./feeds { Feed }
import ./numbering { Tally }
import ./quick_rows
import ./records

// A core reads this much at a time, so that the text is still in its cache when it's parsed.
const piece_bytes = 128 << 10

// A named file's lines are left for the core that takes the chunk to read.
pub type Lines = in_memory(List<u8>) | in_file(feed: Feed, start: Size, end: Size)

// Whole lines of one file. Only a file's first chunk knows its `first` line's place.
pub data Chunk { number: u32, lines: Lines, layout: Layout, began: Moment, first: Place? }

// Adds the records of the chunk's rows, in the order of its lines.
pub fn Chunk.pack(self, edit packed: Buffer) -> Tally {
  var source = Source { chunk: @number, line: 0 }, problem: Problem? = none
  {
    match @lines {
      :in_memory(text) => pack_lines(text, @layout, @began, edit source, edit packed)
      :in_file(feed, start, end) => each_piece(feed.reopen(), start, end, piece_bytes, text => {
        is_first = source.line == 0
        pack_lines(text, @layout, @began, edit source, edit packed)
        if is_first {
          reserve_for(edit packed, piece_count: (end - start) / text.size)
        }
      })
    }
  } catch Problem(found) {
    problem = found
  }

  // This comes before a bad line is reported, since a change could have made that.
  if @lines is :in_file(feed, _, _) { feed.check_unchanged() }
  Tally { first: @first, line_count: source.line, problem }
}

// Takes the memory for a chunk's other pieces, which are likely to pack much as its first did.
fn reserve_for(edit packed: Buffer, piece_count: Int) {
  estimate = packed.contents().size * piece_count

  // Pieces vary a little, and a buffer that's outgrown has to be copied to a much larger one.
  margin = estimate / 32
  packed.reserve(estimate + margin)
}

// Passes on a range of the file in pieces of whole lines.
fn each_piece<E>(
  file: io.File,
  start: Size,
  end: Size,
  piece_size: Size,
  use: fn([u8]) fails E | io.Error,
) {
  var buffer = List.filled(min(piece_size, end - start), u8(0)), at = start
  while at < end {
    buffer.truncate(end - at)
    if file.read_at(at, edit buffer) < buffer.size { fail file.error(:busy) }
    last = if at + buffer.size == end { buffer.size - 1 } else { buffer.find_last('\n') }
    if last is some(position) {
      use(buffer[..position + 1])
      at += position + 1
    } else {
      buffer.grow_by(buffer.size, 0)
    }
  }
}

fn pack_lines(text: [u8], layout: Layout, began: Moment, edit source: Source, edit packed: Buffer) {
  // Text that stops in the middle of a line is never taken as whole.
  claim if succeeds { text.is_empty() or text.last() == '\n' }

  // No record is ever given a time that's more than 24 hours after the run began.
  claim before records.put_trailer(_, _, recorded, _) {
    recorded - began.micros() <= 24 * 60 * 60 * 1_000_000
  }

  latest = entries.latest_recorded(began)
  columns = layout.columns()
  var spans = List<cells.Span>(), at = 0
  while at < text.size {
    at += quick_rows.pack(text[at..], columns, latest, edit source, edit packed)
    if at == text.size { return }

    (line, size) = first_line(text[at..])
    if not line.is_empty() {
      records.add(edit packed, layout.read_row(line, latest, edit spans), source)
    }

    source.line += 1
    at += size
  }
}
