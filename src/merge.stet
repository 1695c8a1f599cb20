// Merges spilled runs, a batch at a time.
import ./records
import ./spill { Run, Spilled }

// Records at some `positions`. The bytes between them mean nothing.
pub data Batch { packed: List<u8> = [], positions: List<Int> = [] }

// `rest` is what's left of a run, of which the next batch reads `share` bytes.
type Cursor { rest: Run, share: Size }

// The range of a batch's positions that came from one run, and whether that has more on disk.
data Block { start: Size, end: Size, has_more: Bool }

// Hands out the records of several runs in batches. No record comes before one in an earlier batch,
// so sorting each batch, which any core can do, completes the merge.
pub type Merge { spilled: Spilled, cursors: List<Cursor>, batch_bytes: Size }

pub fn Merge.new(take spilled: Spilled, runs: [Run], batch_bytes: Size) -> Merge {
  cursors = runs.map(run => Cursor { rest: run, share: batch_bytes / runs.size })
  Merge { spilled, cursors, batch_bytes }
}

pub fn Merge.into_spilled(take self) -> Spilled { take @spilled }

// Reads a block of each run, and returns the records that can't be preceded by one that's still on
// disk. The others are read again next time, which is cheaper than keeping them.
pub fn Merge.next_batch(edit self) -> Batch? {
  @cursors.retain(cursor => not cursor.rest.is_empty())
  if @cursors.is_empty() { return none }

  least_share = @batch_bytes / @cursors.size / 32 + 1
  var batch = Batch {}, blocks = List<Block>()
  batch.packed.reserve_exact(
    @cursors.sum(cursor => min(cursor.share + least_share, cursor.rest.byte_count))
  )
  for cursor in @cursors {
    blocks.push(batch.add_block(@spilled, cursor.rest, cursor.share + least_share))
  }

  @advance(batch.keep_ready(blocks))
  batch
}

// Reads about `size` bytes of the run, but at least one record, however long it is.
fn Batch.add_block(edit self, spilled: Spilled, run: Run, size: Size) -> Block {
  (at, start) = (@packed.size, @positions.size)
  var wanted = min(size, run.byte_count)
  loop {
    @packed.grow_to(at + wanted, 0)
    spilled.peek(run, edit @packed[at..])
    @packed.truncate(records.list_positions(@packed, at, edit @positions))
    if @packed.size > at {
      return Block { start, end: @positions.size, has_more: @packed.size - at < run.byte_count }
    }

    if wanted == run.byte_count { panic("a run ends with a whole record") }
    wanted = min(2 * wanted, run.byte_count)
  }
}

// Drops the records that have to wait, and returns how many bytes of each block are left.
simd fn Batch.keep_ready(edit self, blocks: [Block]) -> List<Size> {
  limit = @lowest_last(blocks)
  var sizes = List<Size>(), kept = 0
  for block in blocks {
    var count = block.end - block.start
    if limit is some(highest) {
      found = @positions[block.start..block.end]
      count = found.partition_point(position => not records.precedes(@packed, highest, position))
    }

    end = @positions.get(block.start + count) else @packed.size
    sizes.push(end - @positions[block.start])
    @positions.copy_items(block.start, kept, count)
    kept += count
  }

  @positions.truncate(kept)
  sizes
}

// The position of the lowest record that has one on disk right after it.
inline fn Batch.lowest_last(self, blocks: [Block]) -> Int? {
  var lowest: Int? = none
  for block in blocks {
    if not block.has_more { continue }
    last = @positions[block.end - 1]
    if lowest is some(so_far) and records.precedes(@packed, so_far, last) { continue }
    lowest = last
  }

  lowest
}

// Each run's share moves toward its part of this batch. So few bytes are read twice even if the
// runs hardly overlap, as when the input was sorted already.
fn Merge.advance(edit self, used_sizes: [Size]) {
  total = used_sizes.sum()
  for i, edit cursor in @cursors {
    @spilled.skip(edit cursor.rest, used_sizes[i])
    part = Int(i128(@batch_bytes) * used_sizes[i] / total)
    cursor.share = (7 * cursor.share + part) / 8
  }
}
