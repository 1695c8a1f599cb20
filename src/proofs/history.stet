part of history

// A history that has been swept up to `open.stop`. That row hasn't ended, and may have no days yet.
pub spec fn is_history_so_far(rows: [Row], open: Row, all: [Fact]) -> Bool {
  opaque

  claim if result { open.start <= open.stop }

  first = if rows.size > 0 { rows[0].start } else { open.start }
  are_right(rows, all)
    and (rows.size == 0 or rows[rows.size - 1].stop == open.start)
    and first <= open.start <= open.stop
    and open.is_right(all)
    and every fact in all { first <= fact.start }
}

// A fact changes nothing about the days before its first.
proof fn past_is_kept(finding: Finding, all: [Fact], day: Int, fact: Fact) {
  require finding.is_right(all, day), day < fact.start
  claim finding.is_right(all + [fact], day)

  rules.later_fact_changes_no_standing(of_field(all, :salary), day, fact)
  rules.later_fact_changes_no_standing(of_field(all, :hours), day, fact)
  rules.later_fact_changes_no_standing(of_field(all, :membership), day, fact)
  if finding is :field(field, ruling) {
    rules.loser_changes_no_ruling(ruling, of_field(all, field), day, fact)
  }

  // A period stays right because each of its cells does.
  if finding is :period(salary, hours, membership, precision) {
    rules.later_fact_changes_no_content(salary, of_field(all, :salary), day, fact, precision)
    rules.later_fact_changes_no_content(hours, of_field(all, :hours), day, fact, none)
    rules.later_fact_changes_no_content(membership, of_field(all, :membership), day, fact, none)
  }
}

proof fn row_is_kept(row: Row, all: [Fact], fact: Fact) {
  require row.is_right(all), row.stop <= fact.start
  claim every day in row.start..row.stop { row.finding.is_right(all + [fact], day) } by {
    past_is_kept(row.finding, all, day, fact)
  }
}

pub proof fn fact_starts(rows: [Row], open: Row, all: [Fact], fact: Fact) {
  require is_history_so_far(rows, open, all), fact.start == open.stop
  claim is_history_so_far(rows, open, all + [fact])

  prove every row in rows { row.is_right(all + [fact]) } by { row_is_kept(row, all, fact) }
}

pub proof fn history_ends(rows: [Row], open: Row, elsewhere: Finding, all: [Fact]) {
  require is_history_so_far(rows, open, all), elsewhere is :outside | :uncovered(_)
  require open.finding == elsewhere or (open.finding is :gap and elsewhere is :outside)
  require every fact in all { fact.stop <= open.stop }
  claim is_whole_history(rows, elsewhere, all)
}

proof fn rows_skip_no_day(rows: [Row], all: [Fact], day: Int) {
  require are_right(rows, all), rows.size > 0, rows[0].start <= day < rows[rows.size - 1].stop
  claim any row in rows { row.start <= day < row.stop }

  if day < rows[rows.size - 1].start { rows_skip_no_day(rows[..rows.size - 1], all, day) }
}
