// What a member's rows have to say, in the words that the claims use. Like `rules`, this isn't
// compiled, and calls none of the program's code. `all` is always the entries of one member.
import ./entries { Field }
import ./rounding { Places }
import ./rules { Content, Fact, Ruling, is_any_in_force, is_any_standing }

// What's said of some days. The first three are for periods, and the others for one field.
// `outside` and `uncovered` are the days for which no row is written.
pub spec type Finding =
  | outside
  | gap
  | period(salary: Content, hours: Content, membership: Content, salary_places: Places?)
  | uncovered(Field)
  | field(Field, Ruling)

pub spec fn of_field(all: [Fact], field: Field) -> [Fact] { all.filter(fact => fact.is_for(field)) }

// Whether some entry covers the day, and has no later withdrawal of its field there.
pub spec fn is_covered(all: [Fact], day: Int) -> Bool {
  is_any_standing(of_field(all, :salary), day)
    or is_any_standing(of_field(all, :hours), day)
    or is_any_standing(of_field(all, :membership), day)
}

pub spec fn Finding.is_right(self, all: [Fact], day: Int) -> Bool {
  opaque

  match self {
    :outside | :gap => not is_covered(all, day)
    :period(salary, hours, membership, places) => is_covered(all, day)
      and salary.is_right(of_field(all, :salary), day, places)
      and hours.is_right(of_field(all, :hours), day, none)
      and membership.is_right(of_field(all, :membership), day, none)
    :uncovered(field) => not is_covered(all, day) and not is_any_in_force(of_field(all, field), day)
    :field(field, ruling) => ruling.is_right(of_field(all, field), day)
      and if ruling is :missing { is_covered(all, day) }
  }
}

// The days from `start` up to, but not including, `stop`.
pub spec data Row { start: Int, stop: Int, finding: Finding }

pub spec fn Row.is_right(self, all: [Fact]) -> Bool {
  every day in @start..@stop { @finding.is_right(all, day) }
}

// Each row has at least one day, is right on all of them, and starts where the last one stops.
spec fn are_right(rows: [Row], all: [Fact]) -> Bool {
  (every row in rows { row.start < row.stop and row.is_right(all) })
    and every i in 1..rows.size { rows[i - 1].stop == rows[i].start }
}

spec fn span(rows: [Row], day: Int) -> Bool {
  rows.size > 0 and rows[0].start <= day < rows[rows.size - 1].stop
}

// The rows are right, and `elsewhere` is right on every day before or after them.
pub spec fn is_whole_history(rows: [Row], elsewhere: Finding, all: [Fact]) -> Bool {
  are_right(rows, all) and every day: Int { span(rows, day) or elsewhere.is_right(all, day) }
}

// No row says the same as the one before it.
pub spec fn are_joined(rows: [Row]) -> Bool {
  every i in 1..rows.size { rows[i - 1].finding != rows[i].finding }
}

// A history that has been swept up to `open.stop`. That row hasn't ended, and may have no days yet.
pub spec fn is_history_so_far(rows: [Row], open: Row, all: [Fact]) -> Bool {
  opaque

  claim if result { open.start <= open.stop }

  first = if rows.size > 0 { rows[0].start } else { open.start }
  are_right(rows, all)
    and (rows.size == 0 or rows[rows.size - 1].stop == open.start)
    and first <= open.start <= open.stop
    and open.is_right(all)
    and every fact in all { first <= fact.start }
}

pub proof fn history_begins(open: Row) {
  require open.start <= open.stop, open.finding is :outside | :uncovered(_)
  claim is_history_so_far([], open, [])
}

pub proof fn days_pass(rows: [Row], open: Row, all: [Fact], stop: Int) {
  require is_history_so_far(rows, open, all), open.stop <= stop
  require every day in open.stop..stop { open.finding.is_right(all, day) }
  claim is_history_so_far(rows, Row { ..open, stop }, all)
}

pub proof fn row_ends(rows: [Row], open: Row, all: [Fact], finding: Finding) {
  require is_history_so_far(rows, open, all), open.start < open.stop
  claim is_history_so_far(rows + [open], Row { start: open.stop, stop: open.stop, finding }, all)
}

// An entry changes nothing about the days before its first.
proof fn past_is_kept(finding: Finding, all: [Fact], day: Int, fact: Fact) {
  require finding.is_right(all, day), day < fact.start
  claim finding.is_right(all + [fact], day)

  rules.later_entry_changes_no_standing(of_field(all, :salary), day, fact)
  rules.later_entry_changes_no_standing(of_field(all, :hours), day, fact)
  rules.later_entry_changes_no_standing(of_field(all, :membership), day, fact)
  if finding is :field(field, ruling) {
    rules.loser_changes_no_ruling(ruling, of_field(all, field), day, fact)
  }

  // A period stays right because each of its cells does.
  if finding is :period(salary, hours, membership, places) {
    rules.later_entry_changes_no_content(salary, of_field(all, :salary), day, fact, places)
    rules.later_entry_changes_no_content(hours, of_field(all, :hours), day, fact, none)
    rules.later_entry_changes_no_content(membership, of_field(all, :membership), day, fact, none)
  }
}

pub proof fn entry_starts(rows: [Row], open: Row, all: [Fact], fact: Fact) {
  require is_history_so_far(rows, open, all), fact.start == open.stop
  claim is_history_so_far(rows, open, all + [fact])

  prove every row in rows { row.is_right(all + [fact]) } by { row_is_kept(row, all, fact) }
}

proof fn row_is_kept(row: Row, all: [Fact], fact: Fact) {
  require row.is_right(all), row.stop <= fact.start
  claim every day in row.start..row.stop { row.finding.is_right(all + [fact], day) } by {
    past_is_kept(row.finding, all, day, fact)
  }
}

pub proof fn history_ends(rows: [Row], open: Row, elsewhere: Finding, all: [Fact]) {
  require is_history_so_far(rows, open, all), elsewhere is :outside | :uncovered(_)
  require open.finding == elsewhere or (open.finding is :gap and elsewhere is :outside)
  require every fact in all { fact.stop <= open.stop }
  claim is_whole_history(rows, elsewhere, all)
}

// No day is in two rows, so none is paid for twice.
pub proof fn rows_never_overlap(rows: [Row], all: [Fact]) {
  require are_right(rows, all)
  claim every j in 0..rows.size {
    every i in 0..j { rows[i].stop <= rows[j].start }
  }
}

proof fn rows_skip_no_day(rows: [Row], all: [Fact], day: Int) {
  require are_right(rows, all), rows.size > 0, rows[0].start <= day < rows[rows.size - 1].stop
  claim any row in rows { row.start <= day < row.stop }

  if day < rows[rows.size - 1].start { rows_skip_no_day(rows[..rows.size - 1], all, day) }
}

pub spec fn Row.is_period(self) -> Bool { @finding is :period(_, _, _, _) }

// Whether the rows are periods, but for the days before the first and a gap after any of them.
pub spec fn are_periods_so_far(rows: [Row]) -> Bool {
  every i, row in rows {
    row.is_period()
      or if i == 0 {
        row.finding is :outside
      } else {
        row.finding is :gap and rows[i - 1].is_period()
      }
  }
}

// The same, with no gap after the last.
pub spec fn are_periods(rows: [Row]) -> Bool {
  are_periods_so_far(rows) and (rows.size == 0 or rows[rows.size - 1].is_period())
}

pub spec fn Finding.is_rounded_to(self, places: Places?) -> Bool {
  if self is :period(_, _, _, own) { own == places }
}

// Whether every period has its salary rounded to these places, or for none, as it was entered.
pub spec fn are_rounded_to(rows: [Row], places: Places?) -> Bool {
  every row in rows { row.finding.is_rounded_to(places) }
}

// Whether each row gives this field's ruling, or is for days on which it needs none.
pub spec fn are_about(rows: [Row], field: Field) -> Bool {
  every row in rows {
    row.finding == :uncovered(field) or (row.finding is :field(named, _) and named == field)
  }
}

// A member loses no day on which an entry has no later withdrawal, and gains none.
pub proof fn periods_cover_exactly_the_entries(rows: [Row], all: [Fact], day: Int) {
  require is_whole_history(rows, :outside, all), are_periods(rows)
  claim is_covered(all, day) == any row in rows {
    row.start <= day < row.stop and row.finding is :period(_, _, _, _)
  }
}

pub proof fn withdrawal_adds_no_day(all: [Fact], withdrawal: Fact, day: Int) {
  require withdrawal.is_withdrawal(), is_covered(all + [withdrawal], day)
  claim is_covered(all, day)
}

// A day that isn't covered, between two that are, is listed as a gap.
pub proof fn every_gap_is_listed(rows: [Row], all: [Fact], earlier: Int, day: Int, later: Int) {
  require is_whole_history(rows, :outside, all), are_periods(rows), earlier < day < later
  require is_covered(all, earlier), not is_covered(all, day), is_covered(all, later)
  claim any row in rows { row.start <= day < row.stop and row.finding is :gap }

  prove span(rows, earlier), span(rows, later)

  rows_skip_no_day(rows, all, day)
}

// Each gap is the whole stretch between two covered days.
pub proof fn every_gap_is_whole(rows: [Row], all: [Fact], i: Int) {
  require are_right(rows, all), are_periods(rows), 0 <= i < rows.size, rows[i].finding is :gap
  claim is_covered(all, rows[i].start - 1) and is_covered(all, rows[i].stop)

  // Both of its neighbors are periods.
  prove rows[i - 1].is_period() and rows[i - 1].finding.is_right(all, rows[i].start - 1)
  prove rows[i + 1].is_period() and rows[i + 1].finding.is_right(all, rows[i].stop)
}

// Whether the member has withdrawals, and no entry.
pub spec fn is_unmatched(all: [Fact]) -> Bool {
  all.size > 0 and every fact in all { fact.is_withdrawal() }
}
