// Merges spilled runs, a batch at a time.
import ./records { Key, Record }
import ./spill { Run, Spilled }

// Reads a run a block at a time. `rest` is the part of the run after the `filled` bytes of the
// block. `bounds` has where each whole record there starts, and where the last one ends. The first
// `taken` records have been used.
type Cursor {
  rest: Run,
  block: List<u8> = [],
  filled: Size = 0,
  bounds: List<Int> = [0],
  taken: Size = 0,
}

fn Cursor.position(self) -> Int { @bounds[@taken] }

// The positions of the whole records that haven't been used.
fn Cursor.waiting(self) -> [Int] { @bounds[@taken..@bounds.size - 1] }

// Fills the block again once half of it is used. If the run has any records left, the block then
// has at least one of them, however long it is.
fn Cursor.top_up(edit self, edit spilled: Spilled, block_bytes: Size) {
  if @rest.is_empty() { return }
  if @filled - @position() > block_bytes / 2 and not @waiting().is_empty() { return }
  @filled -= @position()
  @block.copy_items(@position(), 0, @filled)
  @taken = 0

  var wanted = min(max(block_bytes, @filled), @filled + @rest.byte_count)
  loop {
    @block.grow_to(wanted, 0)
    @filled += spilled.read(edit @rest, edit @block[@filled..wanted])
    records.list_bounds(@block[..@filled], edit @bounds)
    if not @waiting().is_empty() { return }
    if @rest.is_empty() { panic("a run ends with a whole record") }
    wanted *= 2
  }
}

inline fn Cursor.key_at(self, position: Int) -> Key { Record.at(@block, position).key(@block) }

// Hands out the records of several runs in batches. No record comes before one in an earlier batch,
// so sorting each batch, which any core can do, completes the merge.
pub type Merge { spilled: Spilled, cursors: List<Cursor>, block_bytes: Size }

pub fn Merge.new(take spilled: Spilled, runs: [Run], block_bytes: Size) -> Merge {
  require block_bytes > 0

  Merge { spilled, cursors: runs.map(run => Cursor { rest: run }), block_bytes }
}

pub fn Merge.into_spilled(take self) -> Spilled { take @spilled }

// Returns about a block for each run, or none when they're all used up.
pub fn Merge.next_batch(edit self) -> List<u8>? {
  full_size = @cursors.size * @block_bytes
  var batch = List<u8>()
  batch.reserve_exact(full_size)

  // One round is enough, unless the runs hardly overlap, as when the input was sorted already.
  loop {
    size_before = batch.size
    @add_ready(edit batch)
    if batch.size == size_before or batch.size >= full_size / 4 { break }
  }

  if batch.is_empty() { none } else { batch }
}

// Moves to the batch those records that can't be preceded by one that's still on disk.
fn Merge.add_ready(edit self, edit batch: List<u8>) {
  for edit cursor in @cursors { cursor.top_up(edit @spilled, @block_bytes) }

  counts = ready_counts(@cursors)
  for i, edit cursor in @cursors {
    if counts[i] == 0 { continue }
    start = cursor.position()
    cursor.taken += counts[i]
    batch.extend(cursor.block[start..cursor.position()])
  }
}

fn ready_counts(cursors: [Cursor]) -> List<Int> {
  limit = cursors
    .filter_map(cursor => {
      if cursor.rest.is_empty() { none } else { cursor.key_at(try cursor.waiting().last()) }
    })
    .min()

  cursors.map(cursor => {
    waiting = cursor.waiting()
    highest = limit else return waiting.size
    if waiting.first() is some(first) and cursor.key_at(first) > highest { return 0 }
    waiting.partition_point(position => cursor.key_at(position) <= highest)
  })
}
