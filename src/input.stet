// Reads the input files in chunks of whole lines, and turns a chunk into packed points.
import io
import ./cells
import ./entries { Layout, Problem, Source }
import ./points

pub data BadLine { source: Source, problem: Problem }

// Whole lines of one file. `first` is the place of the first of them.
pub data Chunk { text: List<u8>, layout: Layout, first: Source }

type OpenFile { reader: io.Reader, layout: Layout, next_line: Source }

// A path of none is standard input.
pub type Input {
  paths: List<Path?>,
  chunk_bytes: Size,
  opened: Size = 0,
  current: OpenFile? = none,
}

pub fn Input.new(take paths: List<Path?>, chunk_bytes: Size) -> Input {
  require chunk_bytes > 0

  Input { paths, chunk_bytes }
}

// Returns about `chunk_bytes` of lines, or none when every file has been read.
pub fn Input.next_chunk(edit self) -> Chunk? {
  loop {
    if edit @current is some(file) and file.reader.fill(1) > 0 {
      return file.read_chunk(@chunk_bytes)
    }

    if @opened == @paths.size { return none }
    @current = open(@paths[@opened], @opened)
    @opened += 1
  }
}

// Opens a file and reads its header.
fn open(path: Path?, file: Size) -> OpenFile {
  var reader = io.reader_or_stdin(path), source = Source { file, line: 1 }
  while reader.read_line() is some(line) {
    if not line.is_empty() {
      layout = Layout.of_header(line) catch problem { fail BadLine { source, problem } }
      return OpenFile { reader, layout, next_line: Source { file, line: source.line + 1 } }
    }

    source.line += 1
  }

  fail BadLine { source, problem: :bad_header }
}

fn OpenFile.read_chunk(edit self, chunk_bytes: Size) -> Chunk {
  var text = List<u8>(), line_count = 0
  while text.size < chunk_bytes and @reader.fill(1) > 0 {
    piece = @reader.buffered().first_items(chunk_bytes - text.size)
    text.extend(piece)
    line_count += count_newlines(piece)
    @reader.skip(piece.size)
  }

  if not text.ends_with("\n") {
    if @reader.read_until('\n') is some(rest) { text.extend(rest) }
    line_count += 1
  }

  first = @next_line
  @next_line.line += line_count
  Chunk { text, layout: @layout, first }
}

simd fn count_newlines(text: [u8]) -> Int { text.count(byte => byte == '\n') }

// Returns the points of the chunk's entries, in the order of its lines.
pub fn Chunk.to_points(self) -> List<u8> {
  var packed = List<u8>(), spans = List<cells.Span>(), source = @first
  for raw_line in @text.split('\n') {
    line = raw_line.strip_suffix("\r") else raw_line
    if not line.is_empty() {
      entry = @layout.read_row(line, edit spans) catch problem { fail BadLine { source, problem } }
      points.add_entry(edit packed, entry, source)
    }

    source.line += 1
  }

  packed
}
