// Keeps sorted runs of records in a temporary file, and merges them.
import file_changes
import io
import ./records { Key, Record }

// A range of the file that holds sorted records.
pub data Run { start: Size, end: Size }

// The file has no name, so even a crash leaves nothing behind.
pub type Spill { file: io.File, size: Size = 0, pub readonly runs: List<Run> = [] }

pub fn Spill.new(folder: Path) -> Spill { Spill { file: file_changes.create_unnamed(folder) } }

pub fn Spill.begin_run(edit self) { @runs.push(Run { start: @size, end: @size }) }

// Adds sorted records to the last run. None of them may come before a record that it already has.
pub fn Spill.extend_run(edit self, packed: [u8]) {
  require not @runs.is_empty()

  @file.write_at(@size, packed)
  @size += packed.size
  @runs[@runs.size - 1].end = @size
}

// Reads a run a block at a time. `rest` is the part of the run from the block's start on.
// `starts` has the position of each whole record in the block, of which `taken` have been used.
type Cursor { rest: Run, block: List<u8> = [], starts: List<Size> = [], taken: Size = 0 }

fn Cursor.position(self) -> Size { @starts.get(@taken) else @block.size }

fn Cursor.has_more_on_disk(self) -> Bool { @rest.start + @block.size < @rest.end }

// Reads a new block once half of this one is used. If the run has any records left, the block then
// has at least one of them, however long it is.
fn Cursor.top_up(edit self, file: io.File, block_bytes: Size) {
  if not @has_more_on_disk() or @block.size - @position() > block_bytes / 2 { return }
  @rest.start += @position()
  @taken = 0
  @starts.clear()

  var wanted = block_bytes
  while @starts.is_empty() {
    size = min(wanted, @rest.end - @rest.start)
    @block.grow_to(size, 0)
    @block.truncate(size)
    if file.read_at(@rest.start, edit @block) < size { fail file.error(:changed) }

    var at: Size = 0
    while records.end_of(@block, at) is some(end) {
      @starts.push(at)
      at = end
    }

    if at == 0 and size < wanted { panic("a run ends with a whole record") }
    @block.truncate(at)
    wanted *= 2
  }
}

fn Cursor.key_at(self, start: Size) -> Key { Record.at(@block, start).key(@block) }

// Hands out the records of several runs in batches. No record comes before one in an earlier batch,
// so sorting each batch, which any core can do, completes the merge.
pub type Merge { spill: Spill, cursors: List<Cursor>, block_bytes: Size }

pub fn Merge.new(take spill: Spill, runs: [Run], block_bytes: Size) -> Merge {
  require block_bytes > 0

  Merge { spill, cursors: runs.map(run => Cursor { rest: run }), block_bytes }
}

pub fn Merge.into_spill(take self) -> Spill { take @spill }

// Returns at most a block from each run, or none when they're all used up.
pub fn Merge.next_batch(edit self) -> List<u8>? {
  for edit cursor in @cursors { cursor.top_up(@spill.file, @block_bytes) }

  counts = ready_counts(@cursors)
  var batch = List<u8>()
  for i, edit cursor in @cursors {
    start = cursor.position()
    cursor.taken += counts[i]
    batch.extend(cursor.block[start..cursor.position()])
  }

  if batch.is_empty() { none } else { batch }
}

// Returns how many of each cursor's records can't be preceded by one that's still on disk.
fn ready_counts(cursors: [Cursor]) -> List<Int> {
  limit = cursors
    .filter_map(cursor => {
      if cursor.has_more_on_disk() { cursor.key_at(try cursor.starts.last()) } else { none }
    })
    .min()

  cursors.map(cursor => {
    waiting = cursor.starts[cursor.taken..]
    highest = limit else return waiting.size
    waiting.partition_point(start => cursor.key_at(start) <= highest)
  })
}
