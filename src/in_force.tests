type Few = Int where 0 <= it < 3
type Early = Int where 0 <= it < 8

data Row { start: Early, extra_days: Early, value: Few, recorded: Few }

fn Row.stop(self) -> Int { @start + 1 + @extra_days }

fn Row.witness(self, line: Size) -> Witness {
  Witness { value: Value.of("{@value}"), source: Source { chunk: 0, line: u32(line) } }
}

fn plain_verdict(rows: [Row], day: Int) -> Verdict {
  covering = List.filled_by(rows.size, i => i).filter(i => rows[i].start <= day < rows[i].stop())
  latest = covering.map(i => rows[i].recorded).max() else return :missing
  tied = covering.filter(i => rows[i].recorded == latest)
  low = tied.sorted_by(i => rows[i].value)[0]
  high = tied.sorted_by(i => -rows[i].value)[0]
  if tied.all(i => rows[i].value == rows[low].value) { return :settled(rows[low].witness(low)) }
  :disputed(rows[low].witness(low), rows[high].witness(high))
}

test "each day's verdict is that of looking at every entry" (rows: List<Row>) {
  var held = InForce.new()
  for day in 0..16 {
    for line, row in rows {
      if row.stop() == day { held.end() }
      if row.start == day {
        held.start(Candidate {
          witness: row.witness(line),
          recorded: row.recorded,
          stop: row.stop(),
        })
      }
    }

    expect held.verdict(day) == plain_verdict(rows, day)

    // Entries that have ended don't pile up below a later one.
    in_force = rows.count(row => row.start <= day < row.stop())
    expect held.is_empty() == (in_force == 0)
    expect held.lowest.size <= 2 * in_force and held.highest.size <= 2 * in_force
  }
}
