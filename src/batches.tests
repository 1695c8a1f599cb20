import random
import ./entries { Field, InputRow, Place }
import ./record_sort
import ./records { pack_all, split_all }

test "a long history is swept with only the records in force" {
  origins = Origins.new(["f"], [Place { file: 0, line: 1 }])
  var edges = Edges.new(none), period_count = 0
  packed = pack_all(List.filled_by(500, day => {
    value = ["0", "1"][day % 2]
    InputRow { member: "m", scope: :only(:hours), start: day, stop: day + 3, value, recorded: -day }
  }))

  for record in split_all(packed) {
    edges.add(record, origins, 0, rows => { period_count += rows.counts.periods })
    expect edges.packed.size <= 10 * record.size
  }

  expect period_count + edges.finish_member(origins).counts.periods == 500
}

type MemberCount = Int where 1 <= it <= 8

// Records for several steps, in which entries overlap, tie and leave gaps.
fn crowded_records(member_count: MemberCount, seed: u64) -> List<u8> {
  var rng = random.new(seed)
  members = List.filled_by(member_count, i => "{i}")
  pack_all(List.filled_by(3 * step_records, _ => {
    (member, start) = (members[rng.below(member_count)].bytes, rng.below(300))
    value = ["0", "1", "1.25"][rng.below(3)]
    stop = start + 1 + rng.below(9)
    field = Field.all[rng.below(3)]
    InputRow { member, scope: :only(field), start, stop, value, recorded: rng.below(2) }
  }))
}

fn texts_of(reports: [Report]) -> List<List<u8>> {
  [
    reports.flat_map(rows => copy rows.periods.contents()),
    reports.flat_map(rows => copy rows.sources.contents()),
    reports.flat_map(rows => copy rows.issues.contents()),
  ]
}

test "wherever a batch's sweep stops, the rest goes on from there" (
  member_count: MemberCount,
  seed: u64,
  row_limit: u16,
  is_rounded: Bool,
) {
  origins = Origins.new(["f"], [Place { file: 0, line: 1 }])
  packed = crowded_records(member_count, seed)
  order = record_sort.order(packed)
  precision: Precision? = if is_rounded { 0 } else { none }
  var sweep = Sweep.new(precision), expected = Report {}
  sweep.add_records(packed, order, origins, edit expected)
  sweep.finish_member(packed, origins, edit expected)

  var swept = Swept.of(packed, order, origins, precision, row_limit) else panic("there are records")
  var reports: List<Report> = [swept.rows]
  swept.edges.add(swept.rest, origins, row_limit, rows => reports.push(rows))
  reports.push(swept.edges.finish_member(origins))
  expect texts_of(reports) == texts_of([expected])
}
