// Divides the input files into chunks of whole lines, and turns a chunk into packed records.
import io
import ./budget { Budget }
import ./buffer { Buffer }
import ./cells
import ./entries { Layout, Place, Problem, Source }
import ./feeds { Feed }
import ./quick_rows
import ./records

// A core reads this much at a time, so that the text is still in its cache when it's parsed.
const piece_bytes = 128 << 10

pub data BadLine { place: Place, problem: Problem }

// A regular file's lines are left for the core that takes the chunk to read.
type Lines = in_memory(List<u8>) | in_file(feed: Feed, start: Size, end: Size)

// Whole lines of one file. Only a file's first chunk knows its `first` line's place.
pub type Chunk { number: u32, lines: Lines, layout: Layout, began: Moment, first: Place? }

// `first` is the place after the header, until a chunk takes it.
type OpenFile { feed: Feed, reader: io.Reader, layout: Layout, first: Place? }

// `began` is when the run did, and `known_bytes` is the size of the files that aren't streams.
pub type Input {
  waiting: Deque<Feed>,
  began: Moment,
  budget: Budget,
  pub readonly known_bytes: Size,
  taken_bytes: Size = 0,
  opened: Size = 0,
  chunk_count: u32 = 0,
  current: OpenFile? = none,
}

pub fn Input.new(take feeds: List<Feed>, began: Moment, budget: Budget) -> Input {
  known_bytes = feeds.sum(feed => feed.whole_file()?.size else 0)
  Input { waiting: Deque.of(feeds), began, budget, known_bytes }
}

// Returns none when every file has been handed out.
pub fn Input.next_chunk(edit self) -> Chunk? {
  loop {
    if edit @current is some(file) and file.reader.fill(1) > 0 {
      size = @budget.chunk_bytes(max(@known_bytes, @taken_bytes))
      @taken_bytes += size
      lines = file.next_lines(size)
      number = @chunk_count
      @chunk_count += 1
      return Chunk { number, lines, layout: file.layout, began: @began, first: file.first.take() }
    }

    // A file that has been cut off would just seem to end.
    if @current is some(ended) { check_stdin(ended.feed) }
    @current = open(try @waiting.pop_front(), @opened)
    @opened += 1
  }
}

// Standard input's rows are read here. A named file is checked by each core that reads its rows.
fn check_stdin(feed: Feed) {
  if feed.is_stdin() { feed.check_unchanged() }
}

fn open(take feed: Feed, file: Size) -> OpenFile {
  var reader = feed.open(), place = Place { file, line: 1 }
  loop {
    text = read_lines(edit reader, 1)
    check_stdin(feed)
    if text.is_empty() { fail BadLine { place, problem: :bad_header } }

    header = read_header(text, place.line) catch problem { fail BadLine { place, problem } }
    if header is some(layout) {
      return OpenFile { feed, reader, layout, first: place.after(1) }
    }

    place.line += 1
  }
}

// Returns none for a blank line.
fn read_header(text: [u8], line_number: Size) -> Layout? {
  unmarked = if line_number == 1 { text.strip_prefix("\u{feff}") else text } else { text }
  (line, _) = first_line(unmarked)
  if line.is_empty() { none } else { Layout.of_header(line) }
}

fn OpenFile.next_lines(edit self, size: Size) -> Lines {
  if @reader.size() is some(file_size) and take @feed.share() is some(feed) {
    start = @reader.position()
    if not @reader.seek(min(start + size, file_size) - 1) { fail feed.error(:busy) }

    _ = @reader.read_until('\n')
    return :in_file(feed, start, @reader.position())
  }

  text = read_lines(edit @reader, size)
  check_stdin(@feed)
  :in_memory(text)
}

// Reads `size` bytes and the rest of their last line, with its newline if it has one.
fn read_lines(edit reader: io.Reader, size: Size) -> List<u8> {
  var text = List<u8>()
  while text.size < size and reader.fill(1) > 0 {
    piece = reader.buffered().first_items(size - text.size)
    text.extend(piece)
    reader.skip(piece.size)
  }

  start = reader.position()
  if not text.ends_with("\n") and reader.read_until('\n') is some(rest) {
    text.extend(rest)
    if reader.position() > start + rest.size { text.push('\n') }
  }

  text
}

// Returns the first line without its LF or CR LF, and the size of the line with it.
fn first_line(text: [u8]) -> ([u8], Size) {
  end = text.find('\n') else fail Problem.cut_short
  (text[..end].strip_suffix("\r") else text[..end], end + 1)
}

// Passes on a range of the file in pieces of whole lines.
fn each_piece<E>(
  file: io.File,
  start: Size,
  end: Size,
  piece_size: Size,
  use: fn([u8]) fails E | io.Error,
) {
  var buffer = List.filled(min(piece_size, end - start), u8(0)), at = start
  while at < end {
    buffer.truncate(end - at)
    if file.read_at(at, edit buffer) < buffer.size { fail file.error(:busy) }
    last = if at + buffer.size == end { buffer.size - 1 } else { buffer.find_last('\n') }
    if last is some(position) {
      use(buffer[..position + 1])
      at += position + 1
    } else {
      buffer.grow_by(buffer.size, 0)
    }
  }
}

// How many of a chunk's lines were read, and what's wrong with the next one if that isn't all.
pub type Tally { first: Place?, pub readonly line_count: u32, problem: Problem? }

// Adds the records of the chunk's entries, in the order of its lines.
pub fn Chunk.pack(self, edit packed: Buffer) -> Tally {
  var source = Source { chunk: @number, line: 0 }, problem: Problem? = none
  {
    match @lines {
      :in_memory(text) => pack_lines(text, @layout, @began, edit source, edit packed)
      :in_file(feed, start, end) => each_piece(feed.reopen(), start, end, piece_bytes, text => {
        is_first = source.line == 0
        pack_lines(text, @layout, @began, edit source, edit packed)

        // The other pieces are likely to pack to about the same size.
        if is_first {
          packed.reserve(packed.contents().size * ((end - start) / text.size) * 33 / 32)
        }
      })
    }
  } catch Problem(found) {
    problem = found
  }

  // This comes before a bad line is reported, since a change could have made that.
  if @lines is :in_file(feed, _, _) { feed.check_unchanged() }
  Tally { first: @first, line_count: source.line, problem }
}

fn pack_lines(text: [u8], layout: Layout, began: Moment, edit source: Source, edit packed: Buffer) {
  // Text that stops in the middle of a line is never taken as whole.
  claim if succeeds { text.is_empty() or text.last() == '\n' }

  // No record is ever given a time that's more than 24 hours after the run began.
  claim before records.put_trailer(_, _, recorded, _) {
    recorded - began.micros() <= 24 * 60 * 60 * 1_000_000
  }

  latest = entries.latest_recorded(began)
  columns = layout.columns()
  var spans = List<cells.Span>(), at = 0
  while at < text.size {
    at += quick_rows.pack(text[at..], columns, latest, edit source, edit packed)
    if at == text.size { return }

    (line, size) = first_line(text[at..])
    if not line.is_empty() {
      records.add(edit packed, layout.read_row(line, latest, edit spans), source)
    }

    source.line += 1
    at += size
  }
}

// Numbers the lines of chunks that were read apart. `firsts` has each chunk's first line.
pub type Numbering { pub readonly firsts: List<Place>, next: Place }

pub fn Numbering.new() -> Numbering { Numbering { firsts: [], next: Place { file: 0, line: 1 } } }

// Takes the chunks in order, and fails at the first with a bad line.
pub fn Numbering.add(edit self, tally: Tally) {
  first = tally.first else @next
  @firsts.push(first)
  @next = first.after(tally.line_count)
  if tally.problem is some(problem) { fail BadLine { place: @next, problem } }
}
