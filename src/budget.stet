// Chooses the sizes that the command works in. They're as small as is fast, since small ones stay
// in the processor's caches, and they grow with the input only as far as the memory allows.

// The input is cut into about this many chunks, each of which makes a run.
const usual_run_count = 96
const least_chunk_bytes = 1 << 20
const most_chunk_bytes = 64 << 20

const usual_batch_bytes = 1 << 20

// A batch has a block of each run. Smaller ones would take too many reads.
const least_block_bytes = 4 << 10

const spill_file_bytes = 32 << 20
const most_spill_files = 32

// What may be in memory for each core, as a multiple of the size of a chunk or a batch. A core
// works on one, and up to four batches can be waiting to be written. Each has its rows, and the
// records that those had no room for.
const copies_of_chunk = 4
const copies_of_batch = 20

// The largest chunk and batch that the memory allows.
pub type Budget { chunk_limit: Size, batch_limit: Size } where chunk_limit >= 1 and batch_limit >= 2

pub fn Budget.of(memory: Size, core_count: Int) -> Budget {
  require core_count > 0

  share = memory / core_count
  Budget {
    chunk_limit: (share / copies_of_chunk).clamp(1, most_chunk_bytes),
    batch_limit: max(share / copies_of_batch, 2),
  }
}

// How much of an input of this size makes one run.
pub fn Budget.chunk_bytes(self, input_bytes: Size) -> Size {
  // With any amount of memory, reading makes progress.
  claim result >= 1

  min(max(input_bytes / usual_run_count, least_chunk_bytes), @chunk_limit)
}

// How many runs may be merged at once.
pub fn Budget.fan_in(self) -> Size {
  // Each round of merges leaves fewer runs.
  claim result >= 2

  max(@batch_limit / least_block_bytes, 2)
}

// How much a merge of these runs reads at a time.
pub fn Budget.batch_bytes(self, run_count: Size, spilled_bytes: Size) -> Size {
  claim result >= 1

  // Runs that are too large for the system's cache come from the disk, which needs larger reads.
  min(
    max(max(usual_batch_bytes, spilled_bytes / 2048), run_count * least_block_bytes),
    @batch_limit,
  )
}

// About how many bytes of rows one batch may have waiting to be written.
pub fn Budget.row_limit(self) -> Size { @batch_limit }

pub fn spill_file_count(input_bytes: Size) -> Size {
  (input_bytes / spill_file_bytes).clamp(1, most_spill_files)
}

test "sizes grow with the input, within the memory" {
  budget = Budget.of(1 << 30, 4)
  expect budget.chunk_bytes(0) == 1 << 20 and budget.chunk_bytes(1 << 40) == 64 << 20
  expect budget.fan_in() == 3276 and budget.batch_bytes(3276, 1 << 40) == (1 << 30) / 80
}

test "no memory still makes progress" {
  budget = Budget.of(0, 4)
  expect (budget.chunk_bytes(100), budget.batch_bytes(2, 100), budget.fan_in()) == (1, 2, 2)
}
