// What a member's rows have to say, in the words that the claims use. Like `rules`, this isn't
// compiled, and calls none of the program's code. `all` is always the facts of one member.
//
// Each `proof fn` here is a promise to the user, and has to stay even if nothing calls it.
// The lemmas that are only steps of a proof are in proofs/history.stet.
import ./entries { Field }
import ./rounding { Precision }
import ./rules { Content, Fact, Ruling, is_any_in_force, is_any_standing }

part proofs/history

// What's said of some days. The first three are for periods, and the others for one field.
// `outside` and `uncovered` are the days for which no row is written.
pub spec type Finding =
  | outside
  | gap
  | period(salary: Content, hours: Content, membership: Content, salary_precision: Precision?)
  | uncovered(Field)
  | field(Field, Ruling)

pub spec fn of_field(all: [Fact], field: Field) -> [Fact] { all.filter(fact => fact.is_for(field)) }

// Whether some entry covers the day, and has no later withdrawal of its field there.
pub spec fn is_covered(all: [Fact], day: Int) -> Bool {
  is_any_standing(of_field(all, :salary), day)
    or is_any_standing(of_field(all, :hours), day)
    or is_any_standing(of_field(all, :membership), day)
}

pub spec fn Finding.is_right(self, all: [Fact], day: Int) -> Bool {
  opaque

  match self {
    :outside | :gap => not is_covered(all, day)
    :period(salary, hours, membership, precision) => is_covered(all, day)
      and salary.is_right(of_field(all, :salary), day, precision)
      and hours.is_right(of_field(all, :hours), day, none)
      and membership.is_right(of_field(all, :membership), day, none)
    :uncovered(field) => not is_covered(all, day) and not is_any_in_force(of_field(all, field), day)
    :field(field, ruling) => ruling.is_right(of_field(all, field), day)
      and if ruling is :missing { is_covered(all, day) }
  }
}

// The days from `start` up to, but not including, `stop`.
pub spec data Row { start: Int, stop: Int, finding: Finding }

pub spec fn Row.is_right(self, all: [Fact]) -> Bool {
  every day in @start..@stop { @finding.is_right(all, day) }
}

// Each row has at least one day, is right on all of them, and starts where the last one stops.
spec fn are_right(rows: [Row], all: [Fact]) -> Bool {
  (every row in rows { row.start < row.stop and row.is_right(all) })
    and every i in 1..rows.size { rows[i - 1].stop == rows[i].start }
}

spec fn span(rows: [Row], day: Int) -> Bool {
  rows.size > 0 and rows[0].start <= day < rows[rows.size - 1].stop
}

// The rows are right, and `elsewhere` is right on every day before or after them.
pub spec fn is_whole_history(rows: [Row], elsewhere: Finding, all: [Fact]) -> Bool {
  are_right(rows, all) and every day: Int { span(rows, day) or elsewhere.is_right(all, day) }
}

// No row says the same as the one before it.
pub spec fn are_joined(rows: [Row]) -> Bool {
  every i in 1..rows.size { rows[i - 1].finding != rows[i].finding }
}

pub spec fn Row.is_period(self) -> Bool { @finding is :period(_, _, _, _) }

// Whether the rows are periods, but for the days before the first and a gap after any of them.
pub spec fn are_periods_so_far(rows: [Row]) -> Bool {
  every i, row in rows {
    row.is_period()
      or if i == 0 {
        row.finding is :outside
      } else {
        row.finding is :gap and rows[i - 1].is_period()
      }
  }
}

// The same, with no gap after the last.
pub spec fn are_periods(rows: [Row]) -> Bool {
  are_periods_so_far(rows) and (rows.size == 0 or rows[rows.size - 1].is_period())
}

pub spec fn Finding.is_rounded_to(self, precision: Precision?) -> Bool {
  if self is :period(_, _, _, own) { own == precision }
}

// Whether every period has its salary rounded to this precision, or for none, as it was entered.
pub spec fn are_rounded_to(rows: [Row], precision: Precision?) -> Bool {
  every row in rows { row.finding.is_rounded_to(precision) }
}

// Whether each row gives this field's ruling, or is for days on which it needs none.
pub spec fn are_about(rows: [Row], field: Field) -> Bool {
  every row in rows {
    row.finding == :uncovered(field) or (row.finding is :field(named, _) and named == field)
  }
}

// Whether the member has withdrawals, and no entry.
pub spec fn is_unmatched(all: [Fact]) -> Bool {
  all.size > 0 and every fact in all { fact.is_withdrawal() }
}

// No day is in two rows, so none is paid for twice.
pub proof fn rows_never_overlap(rows: [Row], all: [Fact]) {
  require are_right(rows, all)
  claim every j in 0..rows.size {
    every i in 0..j { rows[i].stop <= rows[j].start }
  }
}

// A member loses no day on which an entry has no later withdrawal, and gains none.
pub proof fn periods_cover_exactly_the_entries(rows: [Row], all: [Fact], day: Int) {
  require is_whole_history(rows, :outside, all), are_periods(rows)
  claim is_covered(all, day) == any row in rows {
    row.start <= day < row.stop and row.finding is :period(_, _, _, _)
  }
}

// A withdrawal can only take days away.
pub proof fn withdrawal_adds_no_day(all: [Fact], withdrawal: Fact, day: Int) {
  require withdrawal.is_withdrawal(), is_covered(all + [withdrawal], day)
  claim is_covered(all, day)
}

// A day that isn't covered, between two that are, is listed as a gap.
pub proof fn every_gap_is_listed(rows: [Row], all: [Fact], earlier: Int, day: Int, later: Int) {
  require is_whole_history(rows, :outside, all), are_periods(rows), earlier < day < later
  require is_covered(all, earlier), not is_covered(all, day), is_covered(all, later)
  claim any row in rows { row.start <= day < row.stop and row.finding is :gap }

  prove span(rows, earlier), span(rows, later)

  rows_skip_no_day(rows, all, day)
}

// Each gap is the whole stretch between two covered days.
pub proof fn every_gap_is_whole(rows: [Row], all: [Fact], i: Int) {
  require are_right(rows, all), are_periods(rows), 0 <= i < rows.size, rows[i].finding is :gap
  claim is_covered(all, rows[i].start - 1) and is_covered(all, rows[i].stop)

  // The row before it is a period.
  prove rows[i - 1].is_period() and rows[i - 1].finding.is_right(all, rows[i].start - 1)

  // So is the row after it.
  prove rows[i + 1].is_period() and rows[i + 1].finding.is_right(all, rows[i].stop)
}
