// Merges spilled runs, a batch at a time.
import ./records { are_in_order, fact_at, is_whole }
import ./spill { Run, Spilled }

// Records at some `positions`. The bytes between them mean nothing.
pub data Batch { packed: List<u8> = [], positions: List<Int> = [] }

// `rest` is what's left of a run, of which the next batch reads `share` bytes.
type Cursor { rest: Run, share: Size }

// A range of a batch's positions, and whether the record after it in its run is still on disk.
// It came from `byte_count` bytes at `offset` in the rest of one cursor's run.
data Block { start: Size, end: Size, has_more: Bool, cursor: Size, offset: Size, byte_count: Size }

// Hands out the records of several runs in batches. No record comes before one in an earlier batch,
// so sorting each batch, which any core can do, completes the merge.
pub type Merge { spilled: Spilled, cursors: List<Cursor>, batch_bytes: Size }

pub fn Merge.new(take spilled: Spilled, runs: [Run], batch_bytes: Size) -> Merge {
  cursors = runs.map(run => Cursor { rest: run, share: batch_bytes / runs.size })
  Merge { spilled, cursors, batch_bytes }
}

pub fn Merge.into_spilled(take self) -> Spilled { take @spilled }

// Reads blocks of the runs, and returns the records that can't be preceded by one that's still on
// disk. The others are read again next time, which is cheaper than keeping them.
pub fn Merge.next_batch(edit self) -> Batch? {
  @cursors.retain(cursor => not cursor.rest.is_empty())
  if @cursors.is_empty() { return none }

  // A run's share shrinks to nothing while its records aren't needed. So each also gets a little of
  // an even share, which adds about 3% to the reads, and gives it a start when its turn comes.
  even_share = @batch_bytes / @cursors.size
  extra_bytes = even_share / 32 + 1

  var batch = Batch {}, blocks = List<Block>()
  batch.packed.reserve_exact(
    @cursors.sum(cursor => min(cursor.share + extra_bytes, cursor.rest.byte_count))
  )
  for i, cursor in @cursors {
    blocks.push(@read_block(i, 0, cursor.share + extra_bytes, edit batch))
  }

  if not @is_enough(batch.ready_bytes(blocks), batch) { @read_on(edit batch, edit blocks) }
  @advance(blocks, batch.keep_ready(blocks))
  batch
}

// Whether so many bytes are worth the reads that the batch took.
fn Merge.is_enough(self, ready_bytes: Int, batch: Batch) -> Bool {
  2 * ready_bytes >= max(@batch_bytes, batch.packed.size)
}

// Follows whichever block ends lowest, and so is wholly ready, with the next of its run, until
// that's enough. Otherwise a run with many records in a row, such as one member's, would hold up
// all the others, and they'd be read again for each of its blocks.
fn Merge.read_on(self, edit batch: Batch, edit blocks: List<Block>) {
  size = @batch_bytes / @cursors.size + 1
  unfollowed = List.filled_by(blocks.size, i => i).filter(i => blocks[i].has_more)
  var waiting = Heap.of(unfollowed, (a, b) => batch.ends_lower(blocks[a], blocks[b]))
  var ready_bytes = 0
  while not @is_enough(ready_bytes, batch) {
    lowest = waiting.pop((a, b) => batch.ends_lower(blocks[a], blocks[b])) else return
    blocks[lowest].has_more = false
    Block { cursor, offset, byte_count, .. } = copy blocks[lowest]
    ready_bytes += byte_count

    next = @read_block(cursor, offset + byte_count, size, edit batch)
    blocks.push(next)
    if next.has_more {
      waiting.push(blocks.size - 1, (a, b) => batch.ends_lower(blocks[a], blocks[b]))
    }
  }
}

fn Batch.ends_lower(self, block: Block, other: Block) -> Bool {
  records.precedes(@packed, @positions[block.end - 1], @positions[other.end - 1])
}

// Reads about `size` bytes of a cursor's run, but at least one record, however long it is.
fn Merge.read_block(self, cursor: Size, offset: Size, size: Size, edit batch: Batch) -> Block {
  run = @cursors[cursor].rest
  (at, start, left) = (batch.packed.size, batch.positions.size, run.byte_count - offset)
  var wanted = min(size, left)
  loop {
    batch.packed.grow_to(at + wanted, 0)
    @spilled.peek(run, offset, edit batch.packed[at..])
    batch.packed.truncate(records.list_positions(batch.packed, at, edit batch.positions))
    (end, byte_count) = (batch.positions.size, batch.packed.size - at)
    if byte_count > 0 {
      return Block { start, end, has_more: byte_count < left, cursor, offset, byte_count }
    }

    if wanted == left { panic("a run ends with a whole record") }
    wanted = min(2 * wanted, left)
  }
}

// Whether the blocks divide up the positions, and each is in order, as a run is.
spec fn Batch.has_sorted_blocks(self, blocks: [Block]) -> Bool {
  (every i, block in blocks {
    block.start == positions_before(blocks, i)
      and block.start < block.end <= @positions.size
      and are_in_order(@packed, @positions[block.start..block.end])
  }) and positions_before(blocks, blocks.size) == @positions.size
}

// How many of the batch's positions come before those of block `i`.
spec fn positions_before(blocks: [Block], i: Int) -> Int { blocks.get(i - 1)?.end else 0 }

// Whether no run has a record on disk that could come before this one.
spec fn Batch.is_ready(self, position: Int, blocks: [Block]) -> Bool {
  every block in blocks {
    if block.has_more and @positions.get(block.end - 1) is some(last) {
      not fact_at(@packed, last).sorts_before(fact_at(@packed, position))
    }
  }
}

// Drops the records that have to wait, and returns how many bytes of each block are left.
simd fn Batch.keep_ready(edit self, blocks: [Block]) -> List<Size> {
  spec was = old self
  spec is_valid = was.has_sorted_blocks(blocks)
  claim if is_valid {
    @positions == was.positions.filter(position => was.is_ready(position, blocks))
  }

  limit = @lowest_last(blocks)
  var sizes = List<Size>(), kept = 0
  for i, block in blocks {
    spec done = positions_before(blocks, i)

    invariant if is_valid {
      0 <= kept <= done <= @positions.size
        and @positions[done..] == was.positions[done..]
        and @positions[..kept]
          == was.positions[..done].filter(position => was.is_ready(position, blocks))
    }

    spec found = was.positions.slice(block.start, block.end) else []
    prove if is_valid { @positions[block.start..block.end] == found }
    count = count_up_to(limit, @packed, @positions[block.start..block.end])
    proof if is_valid {
      filter_all(found[..count], position => was.is_ready(position, blocks))
      filter_none(found[count..], position => was.is_ready(position, blocks))
      prove was.positions[..block.end]
        == was.positions[..block.start] + found[..count] + found[count..]
    }

    sizes.push(@bytes_from(block.start, count))
    spec before = @positions
    @positions.copy_items(block.start, kept, count)
    prove if is_valid {
      @positions[..kept + count] == before[..kept] + found[..count]
    }

    kept += count
  }

  @positions.truncate(kept)
  sizes
}

// How many bytes `keep_ready` would keep.
fn Batch.ready_bytes(self, blocks: [Block]) -> Int {
  limit = @lowest_last(blocks)
  blocks.sum(block => {
    @bytes_from(block.start, count_up_to(limit, @packed, @positions[block.start..block.end]))
  })
}

// The size of `count` records, which lie one after another from that at `positions[start]`.
inline fn Batch.bytes_from(self, start: Int, count: Int) -> Int {
  (@positions.get(start + count) else @packed.size) - @positions[start]
}

// How many of a block's records don't come after the limit.
inline fn count_up_to(limit: Int?, packed: [u8], found: [Int]) -> Int {
  claim 0 <= result <= found.size and (limit is not none or result == found.size)
  claim if limit is some(highest) and is_whole(packed, highest) and are_in_order(packed, found) {
    every i, position in found {
      (i >= result) == fact_at(packed, highest).sorts_before(fact_at(packed, position))
    }
  }

  highest = limit else return found.size
  count = found.partition_point(position => not records.precedes(packed, highest, position))
  proof if is_whole(packed, highest) and are_in_order(packed, found) {
    records.whole_records_compare(packed, found, highest)
    last = fact_at(packed, highest)
    prove count == 0 or not last.sorts_before(fact_at(packed, found[count - 1]))
    prove count == found.size or last.sorts_before(fact_at(packed, found[count]))
  }

  count
}

// The position of the lowest record that has one on disk right after it.
inline fn Batch.lowest_last(self, blocks: [Block]) -> Int? {
  claim if @has_sorted_blocks(blocks) { @is_limit(result, blocks) }

  var lowest: Int? = none
  for done, block in blocks {
    invariant if @has_sorted_blocks(blocks) { @is_limit(lowest, blocks[..done]) }

    if not block.has_more { continue }
    last = @positions[block.end - 1]

    if lowest is some(so_far) and records.precedes(@packed, so_far, last) { continue }
    lowest = last
  }

  lowest
}

spec fn Batch.is_limit(self, limit: Int?, blocks: [Block]) -> Bool {
  highest = limit else return every block in blocks { not block.has_more }
  is_whole(@packed, highest)
    and @is_ready(highest, blocks)
    and any block in blocks { block.has_more and @positions.get(block.end - 1) == highest }
}

// Each run's share moves toward its part of this batch. So few bytes are read twice even if the
// runs hardly overlap, as when the input was sorted already.
fn Merge.advance(edit self, blocks: [Block], kept_sizes: [Size]) {
  var used_sizes = List.filled(@cursors.size, 0)
  for i, block in blocks { used_sizes[block.cursor] += kept_sizes[i] }
  total = used_sizes.sum()
  for i, edit cursor in @cursors {
    @spilled.skip(edit cursor.rest, used_sizes[i])
    part = Int(i128(@batch_bytes) * used_sizes[i] / total)
    cursor.share = (7 * cursor.share + part) / 8
  }
}
