import system { FakeDisk }
import ./buffer { Buffer }
import ./entries { Entry, Source }
import ./record_sort
import ./records { Record }
import ./spill { Space, Spill }

with Fs, Disk, FileInfo, FileControl = FakeDisk.new()

type Small = Int where 0 <= it < 4
type BatchBytes = Int where 1 <= it <= 3000

// `member` gives a member's length, so that some records are longer than a block.
data Row { member: Small, day: Small }

fn packed_rows(rows: [Row], chunk: Size) -> List<u8> {
  var packed = Buffer.new()
  for line, row in rows {
    member = "m".repeat(1 + row.member * 50)
    entry = Entry { member, field: :hours, start: row.day, stop: 4, value: "1", recorded: 0 }
    records.add(edit packed, entry, Source { chunk: u32(chunk), line: u32(line) })
  }

  packed.contents()
}

fn split_records(packed: [u8]) -> List<[u8]> {
  var list = List<[u8]>(), at: Size = 0
  while records.end_of(packed, at) is some(end) {
    list.push(packed[at..end])
    at = end
  }

  expect at == packed.size
  list
}

test "a merge gives every record once, in order" (
  runs: List<List<Row>>,
  batch_bytes: BatchBytes,
  extra_files: Small,
) {
  to = Spill.new(".", 1 + extra_files)
  chunks = List.filled_by(runs.size, i => packed_rows(runs[i], i))
  written = with Space = to.empty_space() {
    chunks.map(packed => to.write(packed, record_sort.order(packed)))
  }

  var merge = Merge.new(to.finish(written), written, batch_bytes), merged = List<u8>()
  while merge.next_batch() is some(batch) {
    order = batch.positions.sorted_by(at => Record.at(batch.packed, at).key(batch.packed))
    merged.append(records.gather(batch.packed, order))
  }

  expect split_records(merged).is_sorted_by(record => Record.at(record, 0).key(record))
  expect split_records(merged).sorted() == split_records(chunks.flatten()).sorted()
}
