// Packs these as the lines of one chunk. Other modules' tests use this and `split_all`.
pub fn pack_all(rows: [InputRow], chunk: u32 = 0) -> List<u8> {
  var packed = Buffer.new()
  for line, row in rows { add(edit packed, row, Source { chunk, line: u32(line) }) }
  packed.contents()
}

// The bytes of each record, all of which have to be whole.
pub fn split_all(packed: [u8]) -> List<[u8]> {
  var positions = List<Int>()
  end = list_positions(packed, 0, edit positions)
  expect end == packed.size
  positions.map(at => packed[at..Record.at(packed, at).end()])
}

// Adds a day to a head's stop, which can take it past any that `bare_head` accepts.
pub fn with_later_stop(head: u64) -> u64 { head + (1 << stop_shift) }

fn expect_round_trip(row: InputRow, source: Source) {
  var buffer = Buffer.new()
  add(edit buffer, row, source)
  packed = buffer.contents()

  record = Record.at(packed, 0)
  expect record.source(packed) == source
  expect row == InputRow {
    member: record.member(packed),
    scope: record.scope(),
    start: record.start(),
    stop: record.stop(),
    value: record.value(packed),
    recorded: record.recorded(packed),
  }

  expect end_of(packed, 0) == packed.size
  for size in 0..packed.size { expect end_of(packed[..size], 0) is none }
}

test "a row comes back from its record" (
  member: List<u8>,
  scope: Scope,
  days: (Day, Day),
  value: List<u8>,
  recorded: Int,
  source: Source,
  repeats: u8,
) {
  (start, stop) = (min(days.0, days.1), max(days.0, days.1))
  if start == stop { return }
  long_member = member.repeat(repeats)  // Often long enough for a long record.
  expect_round_trip(InputRow { member: long_member, scope, start, stop, value, recorded }, source)
}

test "a row comes back on either side of the longest short record" {
  member = "m".repeat(each(251..258))
  row = InputRow { member, scope: :only(:membership), start: 0, stop: 1, value: "v", recorded: -1 }
  expect_round_trip(row, Source { chunk: 1, line: 2 })
}
