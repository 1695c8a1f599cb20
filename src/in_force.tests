import ./entries { InputRow }

type Few = Int where 0 <= it < 3
type Early = Int where 0 <= it < 8

data Row { start: Early, extra_days: Early, value: Few, recorded: Few }

fn Row.stop(self) -> Int { @start + 1 + @extra_days }

// Every row's record has this size.
const record_bytes = 26

fn Row.input_row(self) -> InputRow {
  value = ["0", "1", "2"][@value]
  InputRow {
    member: "m",
    scope: :only(:hours),
    start: @start,
    stop: @stop(),
    value,
    recorded: @recorded,
  }
}

fn plain_verdict(rows: [Row], day: Int) -> Verdict {
  covering = List.filled_by(rows.size, i => i).filter(i => rows[i].start <= day < rows[i].stop())
  latest = covering.map(i => rows[i].recorded).max() else return :missing
  tied = covering.filter(i => rows[i].recorded == latest)
  low = tied.sorted_by(i => rows[i].value)[0]
  high = tied.sorted_by(i => -rows[i].value)[0]
  if tied.all(i => rows[i].value == rows[low].value) { return :settled(low * record_bytes) }
  :disputed(low * record_bytes, high * record_bytes)
}

test "each day's verdict is that of looking at every record" (rows: List<Row>) {
  packed = records.pack_all(rows.map(row => row.input_row()))
  var held = InForce.new(), most_in_force = 0
  for day in 0..16 {
    for line, row in rows {
      if row.start != day { continue }
      position = line * record_bytes
      _ = held.start(day, Candidate { position, recorded: row.recorded, stop: row.stop() }, packed)
    }

    next_end = held.move_to(day, packed)
    expect held.verdict(packed) == plain_verdict(rows, day)
    if next_end > day + 1 and rows.all(row => row.start != day + 1) {
      expect held.verdict(packed) == plain_verdict(rows, day + 1)
    }

    // Records that have ended don't pile up below a later one.
    in_force = rows.count(row => row.start <= day < row.stop())
    most_in_force = max(most_in_force, in_force)
    expect next_end > day and (next_end == no_day) == (in_force == 0)
    expect held.lowest.size <= 2 * most_in_force and held.highest.size <= 2 * most_in_force
  }
}
