// Merges spilled runs, a batch at a time.
import ./records { are_in_order, fact_at, is_whole }
import ./spill { Run, Spilled }

// Records at some `positions`. The bytes between them mean nothing.
pub data Batch { packed: List<u8> = [], positions: List<Int> = [] }

// `rest` is what's left of a run, of which the next batch reads `share` bytes.
type Cursor { rest: Run, share: Size }

// The range of a batch's positions that came from one run, and whether that has more on disk.
data Block { start: Size, end: Size, has_more: Bool }

// Hands out the records of several runs in batches. No record comes before one in an earlier batch,
// so sorting each batch, which any core can do, completes the merge.
pub type Merge { spilled: Spilled, cursors: List<Cursor>, batch_bytes: Size }

pub fn Merge.new(take spilled: Spilled, runs: [Run], batch_bytes: Size) -> Merge {
  cursors = runs.map(run => Cursor { rest: run, share: batch_bytes / runs.size })
  Merge { spilled, cursors, batch_bytes }
}

pub fn Merge.into_spilled(take self) -> Spilled { take @spilled }

// Reads a block of each run, and returns the records that can't be preceded by one that's still on
// disk. The others are read again next time, which is cheaper than keeping them.
pub fn Merge.next_batch(edit self) -> Batch? {
  @cursors.retain(cursor => not cursor.rest.is_empty())
  if @cursors.is_empty() { return none }

  least_share = @batch_bytes / @cursors.size / 32 + 1
  var batch = Batch {}, blocks = List<Block>()
  batch.packed.reserve_exact(
    @cursors.sum(cursor => min(cursor.share + least_share, cursor.rest.byte_count))
  )
  for cursor in @cursors {
    blocks.push(batch.add_block(@spilled, cursor.rest, cursor.share + least_share))
  }

  @advance(batch.keep_ready(blocks))
  batch
}

// Reads about `size` bytes of the run, but at least one record, however long it is.
fn Batch.add_block(edit self, spilled: Spilled, run: Run, size: Size) -> Block {
  (at, start) = (@packed.size, @positions.size)
  var wanted = min(size, run.byte_count)
  loop {
    @packed.grow_to(at + wanted, 0)
    spilled.peek(run, edit @packed[at..])
    @packed.truncate(records.list_positions(@packed, at, edit @positions))
    if @packed.size > at {
      return Block { start, end: @positions.size, has_more: @packed.size - at < run.byte_count }
    }

    if wanted == run.byte_count { panic("a run ends with a whole record") }
    wanted = min(2 * wanted, run.byte_count)
  }
}

// Whether the blocks divide up the positions, and each is in order, as a run is.
spec fn Batch.has_sorted_blocks(self, blocks: [Block]) -> Bool {
  (every i, block in blocks {
    block.start == end_of(blocks, i)
      and block.start < block.end <= @positions.size
      and are_in_order(@packed, @positions[block.start..block.end])
  }) and end_of(blocks, blocks.size) == @positions.size
}

spec fn end_of(blocks: [Block], count: Int) -> Int { blocks.get(count - 1)?.end else 0 }

// Whether no run has a record on disk that could come before this one.
spec fn Batch.is_ready(self, position: Int, blocks: [Block]) -> Bool {
  every block in blocks {
    if block.has_more and @positions.get(block.end - 1) is some(last) {
      not fact_at(@packed, last).sorts_before(fact_at(@packed, position))
    }
  }
}

// Drops the records that have to wait, and returns how many bytes of each block are left.
simd fn Batch.keep_ready(edit self, blocks: [Block]) -> List<Size> {
  spec was = old self
  spec is_valid = was.has_sorted_blocks(blocks)
  claim if is_valid {
    @positions == was.positions.filter(position => was.is_ready(position, blocks))
  }

  limit = @lowest_last(blocks)
  var sizes = List<Size>(), kept = 0
  for i, block in blocks {
    spec done = end_of(blocks, i)

    invariant if is_valid {
      0 <= kept <= done <= @positions.size
        and @positions[done..] == was.positions[done..]
        and @positions[..kept]
          == was.positions[..done].filter(position => was.is_ready(position, blocks))
    }

    spec found = was.positions.slice(block.start, block.end) else []
    prove if is_valid { @positions[block.start..block.end] == found }
    count = count_up_to(limit, @packed, @positions[block.start..block.end])
    proof if is_valid {
      filter_all(found[..count], position => was.is_ready(position, blocks))
      filter_none(found[count..], position => was.is_ready(position, blocks))
      prove was.positions[..block.end]
        == was.positions[..block.start] + found[..count] + found[count..]
    }

    end = @positions.get(block.start + count) else @packed.size
    sizes.push(end - @positions[block.start])
    spec before = @positions
    @positions.copy_items(block.start, kept, count)
    prove if is_valid {
      @positions[..kept + count] == before[..kept] + found[..count]
    }

    kept += count
  }

  @positions.truncate(kept)
  sizes
}

// How many of a block's records don't come after the limit.
inline fn count_up_to(limit: Int?, packed: [u8], found: [Int]) -> Int {
  claim 0 <= result <= found.size and (limit is not none or result == found.size)
  claim if limit is some(highest) and is_whole(packed, highest) and are_in_order(packed, found) {
    every i, position in found {
      (i >= result) == fact_at(packed, highest).sorts_before(fact_at(packed, position))
    }
  }

  highest = limit else return found.size
  count = found.partition_point(position => not records.precedes(packed, highest, position))
  proof if is_whole(packed, highest) and are_in_order(packed, found) {
    records.whole_records_compare(packed, found, highest)
    last = fact_at(packed, highest)
    prove count == 0 or not last.sorts_before(fact_at(packed, found[count - 1]))
    prove count == found.size or last.sorts_before(fact_at(packed, found[count]))
  }

  count
}

// The position of the lowest record that has one on disk right after it.
inline fn Batch.lowest_last(self, blocks: [Block]) -> Int? {
  claim if @has_sorted_blocks(blocks) { @is_limit(result, blocks) }

  var lowest: Int? = none
  for done, block in blocks {
    invariant if @has_sorted_blocks(blocks) { @is_limit(lowest, blocks[..done]) }

    if not block.has_more { continue }
    last = @positions[block.end - 1]

    if lowest is some(so_far) and records.precedes(@packed, so_far, last) { continue }
    lowest = last
  }

  lowest
}

spec fn Batch.is_limit(self, limit: Int?, blocks: [Block]) -> Bool {
  highest = limit else return every block in blocks { not block.has_more }
  is_whole(@packed, highest)
    and @is_ready(highest, blocks)
    and any block in blocks { block.has_more and @positions.get(block.end - 1) == highest }
}

// Each run's share moves toward its part of this batch. So few bytes are read twice even if the
// runs hardly overlap, as when the input was sorted already.
fn Merge.advance(edit self, used_sizes: [Size]) {
  total = used_sizes.sum()
  for i, edit cursor in @cursors {
    @spilled.skip(edit cursor.rest, used_sizes[i])
    part = Int(i128(@batch_bytes) * used_sizes[i] / total)
    cursor.share = (7 * cursor.share + part) / 8
  }
}
