import system { FakeDisk }
import ./entries { InputRow }
import ./record_sort
import ./records { Record, pack_all, split_all }
import ./spill { Space, Spill }

with Fs, Disk, FileInfo, FileControl = FakeDisk.new()

type Small = Int where 0 <= it < 4
type BatchBytes = Int where 1 <= it <= 3000

// `member` gives a member's length, so that some records are longer than a block.
data Row { member: Small, day: Small }

const longest_member = "m".repeat(151)

fn Row.input_row(self) -> InputRow {
  member = longest_member[..1 + @member * 50]
  InputRow { member, scope: :only(:hours), start: @day, stop: 4, value: "1", recorded: 0 }
}

// Spills each chunk of records as a run.
fn merge_of(chunks: [List<u8>], batch_bytes: Size, file_count: Size) -> Merge {
  to = Spill.new(".", file_count)
  written = with Space = to.empty_space() {
    chunks.map(packed => to.write(packed, record_sort.order(packed)))
  }

  Merge.new(to.finish(written), written, batch_bytes)
}

test "a merge gives every record once, in order" (
  runs: List<List<Row>>,
  batch_bytes: BatchBytes,
  extra_files: Small,
) {
  chunks = List.filled_by(runs.size, i => pack_all(runs[i].map(row => row.input_row()), u32(i)))
  var merge = merge_of(chunks, batch_bytes, 1 + extra_files), merged = List<u8>()
  while merge.next_batch() is some(batch) {
    order = batch.positions.sorted_by(at => Record.at(batch.packed, at).key(batch.packed))
    merged.append(records.gather(batch.packed, order))
  }

  expect split_all(merged).is_sorted_by(record => Record.at(record, 0).key(record))
  expect split_all(merged).sorted() == split_all(chunks.flatten()).sorted()
}

type Several = Int where 1 <= it <= 24

// Some records that come next in the merged order, and are all in one run.
data Clump { run: Several, size: Several, padding: Small }

fn runs_of_clumps(clumps: [Clump]) -> List<List<u8>> {
  var runs = List.filled(24, List<u8>())
  for i, clump in clumps {
    member = i.zero_pad(6) + "m".repeat(clump.padding * 100)
    runs[clump.run - 1].append(pack_all(List.filled_by(clump.size, day => {
      InputRow { member, scope: :only(:hours), start: day, stop: 24, value: "1", recorded: 0 }
    })))
  }

  runs
}

// So the time that a merge takes is in proportion to its runs' size.
test "however runs interleave, a batch is worth its reads" (
  clumps: List<Clump>,
  batch_bytes: BatchBytes,
) {
  var merge = merge_of(runs_of_clumps(clumps), batch_bytes, 1), used_sizes = List<Size>()
  while merge.next_batch() is some(batch) {
    used = records.gather(batch.packed, batch.positions).size
    expect 2 * used >= batch.packed.size
    used_sizes.push(used)
  }

  used_sizes.pop()
  expect used_sizes.all(used => 2 * used >= batch_bytes)
}
