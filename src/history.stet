// What a member's rows have to say, in the words that the claims use. Like `rules`, this isn't
// compiled, and calls none of the program's code. `all` is always the entries of one member.
import ./entries { Field }
import ./rules { Content, Fact, Ruling, is_covered }

// What's said of some days. The first three are for periods, and the others for one field.
// `before` and `uncovered` are the days for which no row is written.
pub spec type Finding =
  | before
  | gap
  | period(salary: Content, hours: Content, membership: Content)
  | uncovered
  | field(Field, Ruling)

pub spec fn of_field(all: [Fact], field: Field) -> [Fact] { all.filter(fact => fact.is_for(field)) }

pub spec fn Finding.is_right(self, all: [Fact], day: Int) -> Bool {
  opaque

  match self {
    :before => every fact in all { day < fact.start }
    :gap => not is_covered(all, day) and any fact in all { fact.start <= day }
    :period(salary, hours, membership) => is_covered(all, day)
      and salary.is_right(of_field(all, :salary), day)
      and hours.is_right(of_field(all, :hours), day)
      and membership.is_right(of_field(all, :membership), day)
    :uncovered => not is_covered(all, day)
    :field(field, ruling) => is_covered(all, day) and ruling.is_right(of_field(all, field), day)
  }
}

// The days from `start` up to, but not including, `stop`.
pub spec data Row { start: Int, stop: Int, finding: Finding }

pub spec fn Row.is_right(self, all: [Fact]) -> Bool {
  every day in @start..@stop { @finding.is_right(all, day) }
}

// Each row has at least one day, is right on all of them, and starts where the last one stops.
spec fn are_right(rows: [Row], all: [Fact]) -> Bool {
  (every row in rows { row.start < row.stop and row.is_right(all) })
    and every i in 1..rows.size { rows[i - 1].stop == rows[i].start }
}

// The same, and together they span every entry.
pub spec fn is_whole_history(rows: [Row], all: [Fact]) -> Bool {
  are_right(rows, all) and every fact in all {
    rows.size > 0 and rows[0].start <= fact.start and fact.stop <= rows[rows.size - 1].stop
  }
}

// No row says the same as the one before it.
pub spec fn are_joined(rows: [Row]) -> Bool {
  every i in 1..rows.size { rows[i - 1].finding != rows[i].finding }
}

// A history that has been swept up to `open.stop`. That row hasn't ended, and may have no days yet.
pub spec fn is_history_so_far(rows: [Row], open: Row, all: [Fact]) -> Bool {
  opaque

  claim if result { open.start <= open.stop }

  first = if rows.size > 0 { rows[0].start } else { open.start }
  are_right(rows, all)
    and (rows.size == 0 or rows[rows.size - 1].stop == open.start)
    and first <= open.start <= open.stop
    and open.is_right(all)
    and every fact in all { first <= fact.start }
}

pub proof fn history_begins(open: Row) {
  require open.start <= open.stop, open.finding is :before | :uncovered
  claim is_history_so_far([], open, [])
}

pub proof fn days_pass(rows: [Row], open: Row, all: [Fact], stop: Int) {
  require is_history_so_far(rows, open, all), open.stop <= stop
  require every day in open.stop..stop { open.finding.is_right(all, day) }
  claim is_history_so_far(rows, Row { ..open, stop }, all)
}

pub proof fn row_ends(rows: [Row], open: Row, all: [Fact], finding: Finding) {
  require is_history_so_far(rows, open, all), open.start < open.stop
  claim is_history_so_far(rows + [open], Row { start: open.stop, stop: open.stop, finding }, all)
}

// An entry changes nothing about the days before its first.
proof fn past_is_kept(finding: Finding, all: [Fact], day: Int, fact: Fact) {
  require finding.is_right(all, day), day < fact.start
  claim finding.is_right(all + [fact], day)

  if finding is :field(field, ruling) {
    rules.loser_changes_no_ruling(ruling, of_field(all, field), day, fact)
  }

  if finding is :period(salary, hours, membership) {
    rules.later_entry_changes_no_content(salary, of_field(all, :salary), day, fact)
    rules.later_entry_changes_no_content(hours, of_field(all, :hours), day, fact)
    rules.later_entry_changes_no_content(membership, of_field(all, :membership), day, fact)
  }
}

pub proof fn entry_starts(rows: [Row], open: Row, all: [Fact], fact: Fact) {
  require is_history_so_far(rows, open, all), fact.start == open.stop
  claim is_history_so_far(rows, open, all + [fact])

  prove every row in rows { row.is_right(all + [fact]) } by { row_is_kept(row, all, fact) }
}

proof fn row_is_kept(row: Row, all: [Fact], fact: Fact) {
  require row.is_right(all), row.stop <= fact.start
  claim every day in row.start..row.stop { row.finding.is_right(all + [fact], day) } by {
    past_is_kept(row.finding, all, day, fact)
  }
}

pub proof fn history_ends(rows: [Row], open: Row, all: [Fact]) {
  require is_history_so_far(rows, open, all), open.finding is :before | :gap | :uncovered
  require every fact in all { fact.start < fact.stop <= open.stop }
  claim is_whole_history(rows, all)

  prove every fact in all { fact.stop <= open.start } by { prove fact.covers(fact.stop - 1) }
}

// No day is in two rows, so none is paid for twice.
pub proof fn rows_never_overlap(rows: [Row], all: [Fact]) {
  require are_right(rows, all)
  claim every j in 0..rows.size {
    every i in 0..j { rows[i].stop <= rows[j].start }
  }
}

proof fn rows_skip_no_day(rows: [Row], all: [Fact], day: Int) {
  require are_right(rows, all), rows.size > 0, rows[0].start <= day < rows[rows.size - 1].stop
  claim any row in rows { row.start <= day < row.stop }

  if day < rows[rows.size - 1].start { rows_skip_no_day(rows[..rows.size - 1], all, day) }
}

pub spec fn are_periods(rows: [Row]) -> Bool {
  every row in rows { row.finding is :before | :gap | :period(_, _, _) }
}

// Whether each row gives this field's ruling, or is for days that no entry covers.
pub spec fn are_about(rows: [Row], field: Field) -> Bool {
  every row in rows {
    row.finding is :uncovered or (row.finding is :field(named, _) and named == field)
  }
}

// A member loses no day that an entry covers, and gains none.
pub proof fn periods_cover_exactly_the_entries(rows: [Row], all: [Fact], day: Int) {
  require is_whole_history(rows, all), are_periods(rows)
  claim is_covered(all, day) == any row in rows {
    row.start <= day < row.stop and row.finding is :period(_, _, _)
  }
}

// A day that has entries before and after it, but none on it, is listed as a gap.
pub proof fn every_gap_is_listed(rows: [Row], all: [Fact], day: Int) {
  require is_whole_history(rows, all), are_periods(rows), not is_covered(all, day)
  require any fact in all { fact.start <= day }, any fact in all { day < fact.stop }
  claim any row in rows { row.start <= day < row.stop and row.finding is :gap }

  rows_skip_no_day(rows, all, day)
}
