import system { FakeDisk }
import ./buffer { Buffer }
import ./entries { Entry, Source }
import ./record_sort
import ./records { Record }
import ./spill { Space, Spill }

with Fs, Disk, FileInfo, FileControl = FakeDisk.new()

type Small = Int where 0 <= it < 4
type BatchBytes = Int where 1 <= it <= 3000

// `member` gives a member's length, so that some records are longer than a block.
data Row { member: Small, day: Small }

fn packed_rows(rows: [Row], chunk: Size) -> List<u8> {
  var packed = Buffer.new()
  for line, row in rows {
    member = "m".repeat(1 + row.member * 50)
    entry = Entry { member, field: :hours, start: row.day, stop: 4, value: "1", recorded: 0 }
    records.add(edit packed, entry, Source { chunk: u32(chunk), line: u32(line) })
  }

  packed.contents()
}

fn split_records(packed: [u8]) -> List<[u8]> {
  var list = List<[u8]>(), at: Size = 0
  while records.end_of(packed, at) is some(end) {
    list.push(packed[at..end])
    at = end
  }

  expect at == packed.size
  list
}

// Spills each chunk of records as a run.
fn merge_of(chunks: [List<u8>], batch_bytes: Size, file_count: Size) -> Merge {
  to = Spill.new(".", file_count)
  written = with Space = to.empty_space() {
    chunks.map(packed => to.write(packed, record_sort.order(packed)))
  }

  Merge.new(to.finish(written), written, batch_bytes)
}

test "a merge gives every record once, in order" (
  runs: List<List<Row>>,
  batch_bytes: BatchBytes,
  extra_files: Small,
) {
  chunks = List.filled_by(runs.size, i => packed_rows(runs[i], i))
  var merge = merge_of(chunks, batch_bytes, 1 + extra_files), merged = List<u8>()
  while merge.next_batch() is some(batch) {
    order = batch.positions.sorted_by(at => Record.at(batch.packed, at).key(batch.packed))
    merged.append(records.gather(batch.packed, order))
  }

  expect split_records(merged).is_sorted_by(record => Record.at(record, 0).key(record))
  expect split_records(merged).sorted() == split_records(chunks.flatten()).sorted()
}

type Several = Int where 1 <= it <= 24

// Some records that come next in the merged order, and are all in one run.
data Clump { run: Several, size: Several, padding: Small }

fn runs_of_clumps(clumps: [Clump]) -> List<List<u8>> {
  var runs = List.filled_by(24, _ => Buffer.new())
  for i, clump in clumps {
    member = i.zero_pad(6) + "m".repeat(clump.padding * 100)
    for day in 0..clump.size {
      entry = Entry { member, field: :hours, start: day, stop: 24, value: "1", recorded: 0 }
      records.add(edit runs[clump.run - 1], entry, Source { chunk: 0, line: 0 })
    }
  }

  runs.map(run => copy run.contents())
}

// So the time that a merge takes is in proportion to its runs' size.
test "however runs interleave, a batch is worth its reads" (
  clumps: List<Clump>,
  batch_bytes: BatchBytes,
) {
  var merge = merge_of(runs_of_clumps(clumps), batch_bytes, 1), used_sizes = List<Size>()
  while merge.next_batch() is some(batch) {
    used = records.gather(batch.packed, batch.positions).size
    expect 2 * used >= batch.packed.size
    used_sizes.push(used)
  }

  used_sizes.pop()
  expect used_sizes.all(used => 2 * used >= batch_bytes)
}
