part of sweep

spec fn Track.ruling(self, packed: [u8]) -> Ruling {
  (@verdicts.state else :missing).meaning(packed)
}

spec fn Track.open_row(self, field: Field, today: Int, packed: [u8]) -> Row {
  Row {
    start: @verdicts.since,
    stop: today,
    finding: report.finding_of(field, @verdicts.state, packed),
  }
}

// Whether the track has the field's facts out of `all`, and its rows are right up to `today`.
spec fn Track.is_sound(
  self,
  field: Field,
  precision: Precision?,
  all: [Fact],
  today: Int,
  packed: [u8],
) -> Bool {
  opaque

  claim if result { today <= @due <= no_day and (@due == no_day or all.size > 0) }
  claim if result {
    @cell.is_in(packed) and @cell.meaning(packed, precision) == @ruling(packed).content(precision)
  }

  @held.is_sound(packed)
    and @held.started == of_field(all, field)
    and @held.today <= today <= @due <= no_day
    and (if @due == no_day { @held.is_empty() } else { all.size > 0 })
    and (@verdicts.state else :missing).is_in(packed)
    and @cell.is_in(packed)
    and @cell.meaning(packed, precision) == @ruling(packed).content(precision)
    and is_history_so_far(@rows, @open_row(field, today, packed), all)
    and history.are_about(@rows, field)
}

// Whether the verdict stays right until the track is due, so that it can be left alone until then.
spec fn Track.is_up_to_date(self, today: Int, packed: [u8]) -> Bool {
  opaque

  claim if result and today < @due { (@ruling(packed) is :missing) == (@due == no_day) }

  today == @due or @is_right_until_due(@ruling(packed), today)
}

// The same, and a field with nothing in force is missing just if the day is covered.
spec fn Track.is_judged(self, is_covered: Bool, today: Int, packed: [u8]) -> Bool {
  @is_up_to_date(today, packed)
    and if is_covered { @verdicts.state is not none } else { @verdicts.state is not some(:missing) }
}

spec fn Track.is_right_until_due(self, ruling: Ruling, today: Int) -> Bool {
  today < @due
    and (ruling is :missing) == (@due == no_day)
    and every day in today..@due { ruling.is_right(@held.started, day) }
}

// Whether the records in force would give such a verdict now.
spec fn Track.is_ready(self, today: Int, packed: [u8]) -> Bool {
  @is_right_until_due(@held.ruling(packed), today)
}

spec fn has_bit(fields: u32, i: Int) -> Bool {
  fields & (if i == 0 { 1 } else if i == 1 { 2 } else { 4 }) != 0
}

// Whether the cell will show anything once it's judged, if that's left to do.
spec fn Track.will_cover(self, is_left: Bool, packed: [u8]) -> Bool {
  if is_left { @held.ruling(packed).content(none) is not :blank } else { @cell is not :blank }
}

spec fn Sweep.will_cover(self, fields: u32, packed: [u8]) -> Bool {
  @tracks[0].will_cover(has_bit(fields, 0), packed)
    or @tracks[1].will_cover(has_bit(fields, 1), packed)
    or @tracks[2].will_cover(has_bit(fields, 2), packed)
}

// Whether just the fields that have a bit are left to judge today.
spec fn Sweep.has_left(self, fields: u32, is_covered: Bool, packed: [u8]) -> Bool {
  fields < 8
    and @today < @next_due()
    and is_covered == @will_cover(fields, packed)
    and every i in 0..3 {
      if has_bit(fields, i) {
        @tracks[i].is_ready(@today, packed)
      } else {
        @tracks[i].is_judged(is_covered, @today, packed)
      }
    }
}

spec fn Sweep.can_start(self, scope: Scope, candidate: Candidate, packed: [u8]) -> Bool {
  fact = fact_at(packed, candidate.position)
  candidate.is_in(packed)
    and fact.scope == scope
    and fact.start == @today
    and @today < fact.stop < no_day
}

spec fn Sweep.is_covered(self) -> Bool { @periods.state is :covered(_) }

spec fn Sweep.open_period(self, packed: [u8]) -> Row {
  Row {
    start: @periods.since,
    stop: @today,
    finding: @periods.state.meaning(packed, @salary_precision),
  }
}

// Whether all that has been said of the days before `today` is right.
spec fn Sweep.has_right_past(self, packed: [u8]) -> Bool {
  @today < no_day
    and (if @member is some(position) { is_whole(packed, position) })
    and (every fact in @facts { fact.start <= @today and fact.start < fact.stop })
    and @matching.is_right(@facts)
    and @tracks[0].is_sound(:salary, @salary_precision, @facts, @today, packed)
    and @tracks[1].is_sound(:hours, none, @facts, @today, packed)
    and @tracks[2].is_sound(:membership, none, @facts, @today, packed)
    and is_history_so_far(@period_rows, @open_period(packed), @facts)
    and are_joined_periods(@period_rows, @open_period(packed).finding, @salary_precision)
}

spec fn are_joined_periods(rows: [Row], next: Finding, salary_precision: Precision?) -> Bool {
  opaque

  history.are_periods_so_far(rows)
    and history.are_joined(rows)
    and history.are_rounded_to(rows, salary_precision)
    and (rows.size == 0 or rows[rows.size - 1].finding != next)
    and (rows.size == 0) == (next is :outside)
    and if next is :gap { rows[rows.size - 1].is_period() }
}

spec fn Sweep.are_fields_judged(self, is_covered: Bool, packed: [u8]) -> Bool {
  @tracks[0].is_judged(is_covered, @today, packed)
    and @tracks[1].is_judged(is_covered, @today, packed)
    and @tracks[2].is_judged(is_covered, @today, packed)
    and is_covered
      == not (@tracks[0].cell is :blank and @tracks[1].cell is :blank and @tracks[2].cell is :blank)
}

// What's true of a sweep between any two of its steps.
pub spec fn Sweep.is_sound(self, packed: [u8]) -> Bool {
  opaque

  claim if result { @today <= @next_due() <= no_day }
  claim if result and @member is some(position) { is_whole(packed, position) }

  @has_right_past(packed)
    and @are_fields_judged(@is_covered(), packed)
    and if @periods.state is :covered(cells) {
      cells[0] == @tracks[0].cell and cells[1] == @tracks[1].cell and cells[2] == @tracks[2].cell
    }
}

// Whether comparing its cell with the other tells if they show the same.
spec fn Track.is_told_from(self, other: Cell, precision: Precision?, packed: [u8]) -> Bool {
  @cell == other or @cell.meaning(packed, precision) != other.meaning(packed, precision)
}

spec fn Sweep.is_told_from(self, field: Field, other: Cell, packed: [u8]) -> Bool {
  @tracks[Int(field)].is_told_from(other, @precision_of(field), packed)
}

// Nothing changes before the next day that's due, so all four open rows are right until then.
proof fn open_rows_are_right(sweep: Sweep, day: Int, packed: [u8]) {
  require sweep.is_sound(packed), sweep.today <= day < sweep.next_due()
  claim sweep.is_covered() == history.is_covered(sweep.facts, day)
  claim sweep.open_period(packed).finding.is_right(sweep.facts, day)

  track_is_right(sweep.tracks[0], :salary, sweep, day, packed)
  track_is_right(sweep.tracks[1], :hours, sweep, day, packed)
  track_is_right(sweep.tracks[2], :membership, sweep, day, packed)
}

proof fn track_is_right(track: Track, field: Field, sweep: Sweep, day: Int, packed: [u8]) {
  spec own = of_field(sweep.facts, field)
  spec precision = sweep.precision_of(field)

  require track.is_sound(field, precision, sweep.facts, sweep.today, packed)
  require track.is_judged(sweep.is_covered(), sweep.today, packed), sweep.today <= day < track.due

  claim track.ruling(packed).is_right(own, day)
    and track.cell.meaning(packed, precision).is_right(own, day, precision)
  claim (track.ruling(packed) is :missing) == not rules.is_any_in_force(own, day)
  claim (track.cell is :blank) == not rules.is_any_standing(own, day)

  rules.ruling_gives_content(track.ruling(packed), own, day, precision)
}

proof fn track_can_skip(track: Track, field: Field, sweep: Sweep, until: Int, packed: [u8]) {
  require sweep.is_sound(packed), sweep.today <= until <= sweep.next_due() <= track.due
  require track.is_sound(field, sweep.precision_of(field), sweep.facts, sweep.today, packed)
  require track.is_judged(sweep.is_covered(), sweep.today, packed)
  claim track.is_sound(field, sweep.precision_of(field), sweep.facts, until, packed)
  claim track.is_judged(sweep.is_covered(), until, packed)

  open = track.open_row(field, sweep.today, packed)
  prove every day in sweep.today..until { open.finding.is_right(sweep.facts, day) } by {
    open_rows_are_right(sweep, day, packed)
    track_is_right(track, field, sweep, day, packed)
  }
}

// So the sweep can skip those days.
proof fn sweep_can_skip(sweep: Sweep, later: Sweep, packed: [u8]) {
  require sweep.is_sound(packed),
    sweep.today <= later.today <= sweep.next_due(),
    later.today < no_day
  require identical(later, Sweep { ..sweep, today: later.today })
  claim later.is_sound(packed)

  track_can_skip(sweep.tracks[0], :salary, sweep, later.today, packed)
  track_can_skip(sweep.tracks[1], :hours, sweep, later.today, packed)
  track_can_skip(sweep.tracks[2], :membership, sweep, later.today, packed)
  open = sweep.open_period(packed)
  prove every day in sweep.today..later.today { open.finding.is_right(sweep.facts, day) } by {
    open_rows_are_right(sweep, day, packed)
  }
}

// Whether only the records in force and the due day differ, as they should for `fact`.
spec fn Track.has_started(self, was: Track, field: Field, fact: Fact, packed: [u8]) -> Bool {
  if not fact.is_for(field) { return identical(self, was) }
  identical(self, Track { ..was, held: @held, due: @due })
    and @held.is_sound(packed)
    and @held.started == was.held.started + [fact]
    and @held.today <= fact.start <= @due < no_day
}

spec fn Sweep.has_started(self, before: Sweep, fact: Fact, packed: [u8]) -> Bool {
  identical(self, Sweep { ..before, tracks: @tracks, matching: @matching, facts: @facts })
    and @facts == before.facts + [fact]
    and @matching.is_right(@facts)
    and @tracks[0].has_started(before.tracks[0], :salary, fact, packed)
    and @tracks[1].has_started(before.tracks[1], :hours, fact, packed)
    and @tracks[2].has_started(before.tracks[2], :membership, fact, packed)
    and fact.start == @today
    and fact.start < fact.stop
}

spec fn Sweep.has_other_tracks_of(self, before: Sweep, field: Field) -> Bool {
  (field is :salary or identical(@tracks[0], before.tracks[0]))
    and (field is :hours or identical(@tracks[1], before.tracks[1]))
    and (field is :membership or identical(@tracks[2], before.tracks[2]))
}

proof fn track_keeps_past(
  was: Track,
  track: Track,
  field: Field,
  precision: Precision?,
  all: [Fact],
  fact: Fact,
  packed: [u8],
) {
  require was.is_sound(field, precision, all, fact.start, packed),
    track.has_started(was, field, fact, packed)
  claim track.is_sound(field, precision, all + [fact], fact.start, packed)

  history.fact_starts(was.rows, was.open_row(field, fact.start, packed), all, fact)
}

proof fn start_keeps_past(before: Sweep, after: Sweep, fact: Fact, packed: [u8]) {
  require before.has_right_past(packed), after.has_started(before, fact, packed)
  claim after.has_right_past(packed)

  // Each field's rows stay right, whether the record is for that field or not.
  all = before.facts
  track_keeps_past(
    before.tracks[0],
    after.tracks[0],
    :salary,
    before.salary_precision,
    all,
    fact,
    packed,
  )
  track_keeps_past(before.tracks[1], after.tracks[1], :hours, none, all, fact, packed)
  track_keeps_past(before.tracks[2], after.tracks[2], :membership, none, all, fact, packed)
  history.fact_starts(before.period_rows, before.open_period(packed), all, fact)
}

// What a sound sweep knows of one field.
proof fn field_is_sound(sweep: Sweep, field: Field, packed: [u8]) {
  spec track = sweep.tracks[Int(field)]

  require sweep.has_right_past(packed)

  claim track.is_sound(field, sweep.precision_of(field), sweep.facts, sweep.today, packed)
  claim track.held.is_sound(packed) and track.held.today <= sweep.today
  claim track.due < no_day or track.held.is_empty()
}

proof fn track_ends(
  track: Track,
  field: Field,
  precision: Precision?,
  all: [Fact],
  today: Int,
  packed: [u8],
) {
  require track.is_sound(field, precision, all, today, packed), track.due == no_day, today < no_day
  claim track.held.is_empty() and every fact in all { not fact.is_for(field) or fact.stop <= today }
  claim is_history_so_far(track.rows, track.open_row(field, today, packed), all)
  claim history.are_about(track.rows, field)

  unfold track.is_sound(field, precision, all, today, packed)
}

proof fn sweep_ends(sweep: Sweep, packed: [u8]) {
  require sweep.is_sound(packed), sweep.next_due() == no_day
  claim sweep.has_reported_all() and sweep.holds_nothing()

  (all, today, tracks) = (sweep.facts, sweep.today, sweep.tracks)
  track_ends(tracks[0], :salary, sweep.salary_precision, all, today, packed)
  track_ends(tracks[1], :hours, none, all, today, packed)
  track_ends(tracks[2], :membership, none, all, today, packed)
  history.history_ends(sweep.period_rows, sweep.open_period(packed), :outside, all)
}

spec fn Sweep.holds_nothing(self) -> Bool {
  every i in 0..3 {
    @tracks[i].held.is_empty() and @tracks[i].due == no_day and @tracks[i].cell is :blank
  }
}

spec fn Track.is_fresh(self, today: Int) -> Bool {
  @held.is_empty()
    and @held.started == []
    and @held.today <= today
    and @due == no_day
    and @cell is :blank
    and @verdicts.since <= today
    and @verdicts.state is none
    and @rows == []
}

proof fn fresh_track_is_sound(
  track: Track,
  field: Field,
  precision: Precision?,
  today: Int,
  packed: [u8],
) {
  require track.is_fresh(today), today < no_day
  claim track.is_sound(field, precision, [], today, packed)
    and track.is_judged(false, today, packed)
}

// Whether the sweep is ready for a member's first record.
pub spec fn Sweep.is_fresh(self) -> Bool {
  @facts == []
    and @matching is :no_records
    and @period_rows == []
    and @periods.state is :outside
    and @periods.since <= @today < no_day
    and every i in 0..3 { @tracks[i].is_fresh(@today) }
}

pub proof fn fresh_is_sound(sweep: Sweep, packed: [u8]) {
  require sweep.is_fresh(), if sweep.member is some(position) { is_whole(packed, position) }
  claim sweep.is_sound(packed)

  fresh_track_is_sound(sweep.tracks[2], :membership, none, sweep.today, packed)
}
