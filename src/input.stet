// Reads each input's header, and divides the rest into chunks of whole lines.
import io
import ./budget { Budget }
import ./chunks { Chunk, Lines }
import ./entries { BadLine, Layout, Place, first_line }
import ./feeds { Feed }

// `first` is the place after the header, until a chunk takes it.
type OpenFile { feed: Feed, reader: io.Reader, layout: Layout, first: Place? }

// `began` is when the run did, and `known_bytes` is the size of the files that aren't streams.
pub type Input {
  waiting: Deque<Feed>,
  began: Moment,
  budget: Budget,
  pub readonly known_bytes: Size,
  taken_bytes: Size = 0,
  opened: Size = 0,
  chunk_count: u32 = 0,
  current: OpenFile? = none,
}

pub fn Input.new(take feeds: List<Feed>, began: Moment, budget: Budget) -> Input {
  known_bytes = feeds.sum(feed => feed.whole_file()?.size else 0)
  Input { waiting: Deque.of(feeds), began, budget, known_bytes }
}

// Returns none when every file has been handed out.
pub fn Input.next_chunk(edit self) -> Chunk? {
  loop {
    if edit @current is some(file) and file.reader.fill(1) > 0 {
      size = @budget.chunk_bytes(max(@known_bytes, @taken_bytes))
      @taken_bytes += size
      lines = file.next_lines(size)
      number = @chunk_count
      @chunk_count += 1
      return Chunk { number, lines, layout: file.layout, began: @began, first: file.first.take() }
    }

    // A file that has been cut off would just seem to end.
    if @current is some(ended) { check_stdin(ended.feed) }
    @current = open(try @waiting.pop_front(), @opened)
    @opened += 1
  }
}

// Standard input's rows are read here. A named file is checked by each core that reads its rows.
fn check_stdin(feed: Feed) {
  if feed.is_stdin() { feed.check_unchanged() }
}

fn open(take feed: Feed, file: Size) -> OpenFile {
  var reader = feed.open(), place = Place { file, line: 1 }
  loop {
    text = read_lines(edit reader, 1)
    check_stdin(feed)
    if text.is_empty() { fail BadLine { place, problem: :bad_header } }

    header = read_header(text, place.line) catch problem { fail BadLine { place, problem } }
    if header is some(layout) {
      return OpenFile { feed, reader, layout, first: place.after(1) }
    }

    place.line += 1
  }
}

// Returns none for a blank line.
fn read_header(text: [u8], line_number: Size) -> Layout? {
  unmarked = if line_number == 1 { text.strip_prefix("\u{feff}") else text } else { text }
  (line, _) = first_line(unmarked)
  if line.is_empty() { none } else { Layout.of_header(line) }
}

fn OpenFile.next_lines(edit self, size: Size) -> Lines {
  if @reader.size() is some(file_size) and take @feed.share() is some(feed) {
    start = @reader.position()
    if not @reader.seek(min(start + size, file_size) - 1) { fail feed.error(:busy) }
    _ = @reader.read_until('\n')
    return :in_file(feed, start, @reader.position())
  }

  text = read_lines(edit @reader, size)
  check_stdin(@feed)
  :in_memory(text)
}

// Reads `size` bytes and the rest of their last line, with its newline if it has one.
fn read_lines(edit reader: io.Reader, size: Size) -> List<u8> {
  var text = List<u8>()
  while text.size < size and reader.fill(1) > 0 {
    piece = reader.buffered().first_items(size - text.size)
    text.extend(piece)
    reader.skip(piece.size)
  }

  start = reader.position()
  if not text.ends_with("\n") and reader.read_until('\n') is some(rest) {
    text.extend(rest)
    if reader.position() > start + rest.size { text.push('\n') }
  }

  text
}
