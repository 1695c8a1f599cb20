import ./buffer { Buffer }
import ./entries { Entry, Place, Source }

test "a long history is swept with only the records in force" {
  origins = Origins.new(["f"], [Place { file: 0, line: 1 }])
  var edges = Edges.new(), period_count = 0
  for day in 0..500 {
    var record = Buffer.new()
    value = "{day % 2}"
    entry = Entry { member: "m", field: :hours, start: day, stop: day + 3, value, recorded: -day }
    records.add(edit record, entry, Source { chunk: 0, line: u32(day) })

    period_count += edges.add(record.contents(), origins).counts.periods
    expect edges.packed.size <= 10 * record.contents().size
  }

  var rest = Report {}
  edges.finish_member(origins, edit rest)
  expect period_count + rest.counts.periods == 500
}
