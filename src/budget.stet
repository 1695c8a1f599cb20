// Shares out the memory that the command may use.

const full_block_bytes = 16 << 10

// Larger chunks would only make the sort miss the cache more.
const largest_chunk_bytes = 64 << 20

// What's in memory for each core, as a multiple of the size of a chunk or a batch. A core works on
// one, and up to four of its results can be waiting to be written.
const copies_of_chunk = 8
const copies_of_batch = 20

// - `chunk_bytes`: how much input makes one run.
// - `block_bytes`: how much of each run a merge holds.
// - `fan_in`: how many runs are merged at once.
pub data Budget { chunk_bytes: Size, block_bytes: Size, fan_in: Size }

pub fn Budget.of(memory: Size, core_count: Int) -> Budget {
  require core_count > 0

  // With any amount of memory, reading makes progress, and each round of merges leaves fewer runs.
  claim result.chunk_bytes >= 1 and result.block_bytes >= 1 and result.fan_in >= 2

  share = memory / core_count
  batch_bytes = max(share / copies_of_batch, 2)
  block_bytes = min(batch_bytes / 2, full_block_bytes)
  Budget {
    chunk_bytes: (share / copies_of_chunk).clamp(1, largest_chunk_bytes),
    block_bytes,
    fan_in: batch_bytes / block_bytes,
  }
}

expect Budget.of(1 << 30, 4) == Budget { chunk_bytes: 32 << 20, block_bytes: 16 << 10, fan_in: 819 }
expect Budget.of(0, 4) == Budget { chunk_bytes: 1, block_bytes: 1, fan_in: 2 }
