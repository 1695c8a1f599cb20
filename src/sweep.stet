// Sweeps through the start and end points of sorted records, and reports each stretch of a member's
// history as it ends. The start points come in order, and the records in force give the end points.
import ./entries { Field, Scope }
import ./history { Finding, Row, is_history_so_far, is_whole_history, of_field }
import ./in_force { Candidate, InForce, Verdict, no_day }
import ./matching { Matching }
import ./records { Move, Record, are_in_order, fact_at, facts_at, is_whole, is_within }
import ./report { Cell, Origins, Period, Report, Reported }
import ./rounding { Precision }
import ./rules { Content, Fact, Ruling }
import ./timeline { Timeline }

part proofs/compact, proofs/sweep

// One field of the current member. Outside a period, its verdict is none unless it's withdrawn.
// `due` is the day of its next point that hasn't been judged. `cell` keeps its position for as long
// as the value is the same after any rounding, so that periods which show the same are equal.
type Track {
  held: InForce = InForce.new(),
  due: Int = no_day,
  verdicts: Timeline<Verdict?> = Timeline.new(0, none),
  cell: Cell = :blank,
  rows: Reported = proof_only([]),
}

// A sweep holds positions, so each call's `packed` has to begin with that of the last call.
// `member` is the position of the current member's first record, and `today` is the day of its
// latest point. For proofs, `facts` is all of the member's records so far, and `earlier` those of
// the members before it.
pub type Sweep {
  pub readonly salary_precision: Precision?,
  pub readonly member: Int? = none,
  today: Int = 0,
  tracks: [Track; 3] = [Track {}, Track {}, Track {}],
  periods: Timeline<Period> = Timeline.new(0, :outside),
  matching: Matching = :no_records,
  period_rows: Reported = proof_only([]),
  facts: ProofOnly<List<Fact>> = proof_only([]),
  earlier: ProofOnly<List<Fact>> = proof_only([]),
}

pub fn Sweep.new(salary_precision: Precision?) -> Sweep {
  claim result.is_fresh() and result.salary_precision == salary_precision

  Sweep { salary_precision }
}

// Only salaries are rounded.
inline fn Sweep.precision_of(self, field: Field) -> Precision? {
  if field is :salary { @salary_precision } else { none }
}

// Takes the next records, by their sorted positions. A member's records, or a day's, may span
// several calls.
pub simd fn Sweep.add_records(
  edit self,
  packed: [u8],
  order: [Int],
  origins: Origins,
  edit out: Report,
) {
  spec is_sorted = are_in_order(packed, order) and (old self).has_one_member(packed)
  proved require @is_sound(packed)
  claim @is_sound(packed)
  claim @salary_precision == old @salary_precision

  // Each record goes into one history, and if they're sorted, that's its own member's.
  claim @earlier + @facts == old @earlier + old @facts + facts_at(packed, order)
  claim if is_sorted { @has_one_member(packed) }

  var taken = 0
  while taken < order.size {
    invariant @is_sound(packed) and 0 <= taken <= order.size
    invariant @earlier + @facts == old @earlier + old @facts + facts_at(packed, order[..taken])
    invariant if is_sorted { @has_one_member(packed) }

    first = Record.checked_at(packed, order[taken])
    if @is_new_member(order[taken], packed) {
      @finish_member(packed, origins, edit out)
      @begin_member(order[taken], first.start())
      proof fresh_is_sound(self, packed)
    }

    count = count_member(packed, order[taken..])
    @add_member_records(count, packed, order[taken..], origins, edit out)
    prove facts_at(packed, order[..taken + count])
      == facts_at(packed, order[..taken]) + facts_at(packed, order[taken..][..count])
    taken += count
  }
}

pub spec fn Sweep.has_one_member(self, packed: [u8]) -> Bool {
  if @member is some(position) {
    every fact in @facts { fact.member == fact_at(packed, position).member }
  }
}

// A member that came round again would get a second history, so this checks their order.
inline fn Sweep.is_new_member(self, position: Int, packed: [u8]) -> Bool {
  claim result or @member is not none
  claim if @member is some(current) and is_whole(packed, current) and is_whole(packed, position) {
    (last, next) = (fact_at(packed, current).member, fact_at(packed, position).member)
    if result { last.less(next) } else { last == next }
  }

  current = @member else return true
  if records.have_same_member(packed, position, current) { return false }
  if records.precedes(packed, position, current) { panic("members come in order") }
  true
}

// How many of the records have the member of the first. It looks at only a few.
pub inline fn count_member(packed: [u8], order: [Int]) -> Int {
  claim 0 < result <= order.size
  claim if are_in_order(packed, order) {
    every i, position in order {
      (i < result) == (fact_at(packed, position).member == fact_at(packed, order[0]).member)
    }
  }

  first = order[0]
  var known = 1
  while order.get(2 * known) is some(position)
      and records.have_same_member(packed, position, first) {
    invariant 0 < known <= order.size
    invariant if are_in_order(packed, order) {
      fact_at(packed, order[known - 1]).member == fact_at(packed, order[0]).member
    }

    known *= 2
  }

  unknown = order[known..].first_items(known)
  count =
    known + unknown.partition_point(position => records.have_same_member(packed, position, first))
  proof if are_in_order(packed, order) {
    records.whole_records_compare(packed, unknown, first)
    prove if count < known + unknown.size {
      not records.have_same_member(packed, unknown[count - known], first)
    }

    prove fact_at(packed, order[count - 1]).member == fact_at(packed, order[0]).member
    prove count == order.size
      or fact_at(packed, order[count]).member != fact_at(packed, order[0]).member
  }

  count
}

// Takes the first `count` records, which are the current member's.
simd fn Sweep.add_member_records(
  edit self,
  count: Int,
  packed: [u8],
  order: [Int],
  origins: Origins,
  edit out: Report,
) {
  proved require @is_sound(packed)
  claim @is_sound(packed)
  claim @facts == old @facts + facts_at(packed, order[..count])

  for i, position in order[..count] {
    invariant @facts == old @facts + facts_at(packed, order[..i])

    records.prefetch_ahead(packed, order, i)
    @add_record(position, order.get(i + 1), packed, origins, edit out)
  }
}

// `next` is the position of the record after this one, if that's known.
inline fn Sweep.add_record(
  edit self,
  position: Int,
  next: Int?,
  packed: [u8],
  origins: Origins,
  edit out: Report,
) {
  proved require @is_sound(packed)
  claim @is_sound(packed)
  claim @facts == old @facts + [fact_at(packed, position)]

  record = Record.checked_at(packed, position)
  start = record.start()
  if start < @today {
    panic("a member's records come in order of their first days")
  }

  while @next_due() < start { @close_day(packed, origins, edit out) }

  @skip_to(start, packed)

  candidate = Candidate { position, recorded: record.recorded(packed), stop: record.stop() }
  match record.scope() {
    :all_fields => @start_in_all(candidate, packed)
    :only(field) => {
      // On most days, one entry just follows another. That needs no `close_day`.
      is_whole_day =
        @is_only_one_due(start) and next is some(later) and records.start_at(packed, later) != start
      if not (is_whole_day and @hand_over(field, candidate, packed, origins, edit out)) {
        @start(field, candidate, packed)
      }
    }
  }
}

// Passes over days on which no field is due. Every row that's open is right on those too.
inline fn Sweep.skip_to(edit self, day: Int, _packed: [u8]) {
  proved require @is_sound(_packed), @today <= day <= @next_due(), day < no_day
  claim @is_sound(_packed) and @today == day

  @today = day
  proof sweep_can_skip(old self, self, _packed)
}

// Counts the record as one of the member's.
inline fn Sweep.note(edit self, position: Int, packed: [u8]) {
  proved require @matching.is_right(@facts), is_whole(packed, position)
  claim @matching.is_right(@facts) and @facts == old @facts + [fact_at(packed, position)]

  @matching.add(position, @facts, packed)
  @facts = proof_only(@facts + [fact_at(packed, position)])
}

inline fn Sweep.start(edit self, field: Field, candidate: Candidate, packed: [u8]) {
  spec fact = fact_at(packed, candidate.position)
  proved require @is_sound(packed), @can_start(:only(field), candidate, packed)
  claim @is_sound(packed) and @facts == old @facts + [fact]

  @note(candidate.position, packed)
  @tracks[Int(field)].start(@today, candidate, packed)
  proof start_keeps_past(old self, self, fact, packed)
}

// The same for a withdrawal of all the fields, which share its one record.
fn Sweep.start_in_all(edit self, candidate: Candidate, packed: [u8]) {
  spec fact = fact_at(packed, candidate.position)
  proved require @is_sound(packed), @can_start(:all_fields, candidate, packed)
  claim @is_sound(packed) and @facts == old @facts + [fact]

  @note(candidate.position, packed)
  for edit track in @tracks { track.start(@today, candidate, packed) }
  proof start_keeps_past(old self, self, fact, packed)
}

inline fn Track.start(edit self, today: Int, candidate: Candidate, packed: [u8]) {
  spec fact = fact_at(packed, candidate.position)
  proved require @held.is_sound(packed), @held.can_start(today, candidate, packed)
  proved require @is_up_to_date(today, packed), today <= @due <= no_day
  claim @held.is_sound(packed)
    and @held.started == old @held.started + [fact]
    and @held.today == today
  claim @is_up_to_date(today, packed) and today <= @due < no_day

  if @held.start(today, candidate, packed) { @due = today }

  // A record that was dropped needn't make the field due.
  prove every day in today..@due { @ruling(packed).is_right(@held.started, day) } by {
    rules.loser_changes_no_ruling(@ruling(packed), old @held.started, day, fact)
  }

  proof if today < @due {
    rules.ruling_gives_content(@ruling(packed), @held.started, today, none)
  }
}

// Starts the entry and closes the day at once, if it follows the field's only one and can't begin
// or end a gap. Otherwise this changes nothing, and returns false.
inline fn Sweep.hand_over(
  edit self,
  field: Field,
  candidate: Candidate,
  packed: [u8],
  origins: Origins,
  edit out: Report,
) -> Bool {
  spec fact = fact_at(packed, candidate.position)
  proved require @is_sound(packed), @can_start(:only(field), candidate, packed)
  claim @is_sound(packed) and @facts == old @facts + if result { [fact] } else { [] }

  // A member in a period is always matched, but testing that here makes `note` cost nothing below.
  if @periods.state is not :covered(_) or @matching is not :matched { return false }
  if records.is_withdrawal(packed, candidate.position) { return false }

  edit track = @tracks[Int(field)]
  if not track.held.hand_over(@today, candidate, packed) { return false }
  track.due = candidate.stop
  @note(candidate.position, packed)
  proof start_keeps_past(old self, self, fact, packed)
  if @judge(field, :settled(candidate.position), packed, origins, edit out) {
    @begin_period(true, packed, edit out)
  }

  true
}

inline fn Sweep.is_only_one_due(self, day: Int) -> Bool {
  Int(@tracks[0].due == day) + Int(@tracks[1].due == day) + Int(@tracks[2].due == day) == 1
}

// Reports the rest of the current member, whose records must all have been added.
pub simd fn Sweep.finish_member(edit self, packed: [u8], origins: Origins, edit out: Report) {
  proved require @is_sound(packed)
  claim @is_sound(packed) and @holds_nothing() and @facts == old @facts
  claim @has_reported_all() and @salary_precision == old @salary_precision

  // A member with withdrawals and no entry is flagged once, and no other is.
  claim Report.add_unmatched.calls.size
    == Int((old @member) is not none and history.is_unmatched(@facts))
  claim before Report.add_unmatched(withdrawals: flagged) { flagged.are_right(old @facts) }

  while @next_due() < no_day { @close_day(packed, origins, edit out) }

  if @member is some(member) and @matching is :unmatched(withdrawals) {
    out.add_unmatched(member, withdrawals, packed, origins)
  }

  @member = none
  proof sweep_ends(self, packed)
}

// The main rule. The member's periods, and each field's rows, follow one another with no overlap,
// leave out no day that needs one, and are right on every day. No two periods in a row are equal,
// even once their salaries are rounded. Nothing else is rounded.
pub spec fn Sweep.has_reported_all(self) -> Bool {
  is_whole_history(@period_rows, :outside, @facts)
    and history.are_periods(@period_rows)
    and history.are_joined(@period_rows)
    and history.are_rounded_to(@period_rows, @salary_precision)
    and history.are_about(@tracks[0].rows, :salary)
    and history.are_about(@tracks[1].rows, :hours)
    and history.are_about(@tracks[2].rows, :membership)
    and is_whole_history(@tracks[0].rows, :uncovered(:salary), @facts)
    and is_whole_history(@tracks[1].rows, :uncovered(:hours), @facts)
    and is_whole_history(@tracks[2].rows, :uncovered(:membership), @facts)
}

inline fn Sweep.current_member(self) -> Int { @member else panic("only a member has days") }

fn Sweep.begin_member(edit self, position: Int, first_day: Int) {
  proved require @holds_nothing(), first_day < no_day
  claim @is_fresh() and @member == position and @earlier == old @earlier + old @facts

  @member = position
  @today = first_day
  @periods = Timeline.new(first_day - 1, :outside)
  @matching = :no_records
  @earlier = proof_only(@earlier + @facts)
  @facts = proof_only([])
  @period_rows = proof_only([])
  for edit track in @tracks {
    track.verdicts = Timeline.new(first_day - 1, none)
    track.held.restart(first_day)
    track.rows = proof_only([])
  }
}

inline fn Sweep.next_due(self) -> Int { min(@tracks[0].due, min(@tracks[1].due, @tracks[2].due)) }

// Works out what holds from the next day that's due, and reports the stretches that this ends.
simd fn Sweep.close_day(edit self, packed: [u8], origins: Origins, edit out: Report) {
  proved require @is_sound(packed), @next_due() < no_day
  claim @is_sound(packed) and @today == (old self).next_due() and @today < @next_due()

  @skip_to(@next_due(), packed)

  // This has a bit for each field whose verdict may change.
  var to_judge = @move_due_fields(packed)

  is_covered = @covers_today(to_judge, packed)
  is_turn = is_covered != (@periods.state is :covered(_))
  if is_turn { @add_empty_fields(edit to_judge) }
  has_new_cell = @judge_fields(to_judge, is_covered, packed, origins, edit out)
  if is_turn or has_new_cell { @begin_period(is_covered, packed, edit out) }
}

// Drops the records that have ended, and returns a bit for each field that was due today.
inline fn Sweep.move_due_fields(edit self, packed: [u8]) -> u32 {
  proved require @has_right_past(packed), @are_fields_judged(@is_covered(), packed)
  claim @has_right_past(packed) and result < 8
  claim every i in 0..3 {
    @today < @tracks[i].due
      and @tracks[i].cell == old @tracks[i].cell
      and (has_bit(result, i) or identical(@tracks[i], old @tracks[i]))
      and if has_bit(result, i) or @tracks[i].due == no_day { @tracks[i].is_ready(@today, packed) }
  }

  salary = @tracks[0].move_to(@today, :salary, @salary_precision, @facts, packed)
  hours = @tracks[1].move_to(@today, :hours, none, @facts, packed)
  membership = @tracks[2].move_to(@today, :membership, none, @facts, packed)
  bits_of(salary, hours, membership)
}

// Returns whether the track was due. The field, its rounding and the facts are only for the proof.
inline fn Track.move_to(
  edit self,
  today: Int,
  _field: Field,
  _precision: Precision?,
  _all: ProofOnly<List<Fact>>,
  packed: [u8],
) -> Bool {
  proved require @is_sound(_field, _precision, _all, today, packed), today < no_day
  claim @is_sound(_field, _precision, _all, today, packed) and today < @due
  claim result or identical(self, old self)
  claim if result or @due == no_day { @is_ready(today, packed) }

  if @due != today { return false }
  @due = @held.move_to(today, packed)
  true
}

// Whether any field has a value or a conflict. Those with a bit in `moved` have yet to be judged.
inline fn Sweep.covers_today(self, moved: u32, packed: [u8]) -> Bool {
  proved require @has_right_past(packed)
  claim result == @will_cover(moved, packed)

  @tracks[2].covers_today(moved & 4 != 0, packed)
    or @tracks[1].covers_today(moved & 2 != 0, packed)
    or @tracks[0].covers_today(moved & 1 != 0, packed)
}

inline fn Track.covers_today(self, has_moved: Bool, packed: [u8]) -> Bool {
  proved require @held.is_sound(packed)
  claim result == @will_cover(has_moved, packed)

  if has_moved { @held.verdict(packed).is_covering(packed) } else { @cell is not :blank }
}

// Adds a bit for each field with nothing in force. Those are missing only inside a period.
inline fn Sweep.add_empty_fields(self, edit fields: u32) {
  proved require fields < 8
  claim fields < 8 and every i in 0..3 {
    has_bit(fields, i) == (has_bit(old fields, i) or @tracks[i].due == no_day)
  }

  fields |= bits_of(@tracks[0].due == no_day, @tracks[1].due == no_day, @tracks[2].due == no_day)
}

inline fn bits_of(salary: Bool, hours: Bool, membership: Bool) -> u32 {
  claim result < 8 and has_bit(result, 0) == salary
  claim has_bit(result, 1) == hours and has_bit(result, 2) == membership

  u32(salary) | (u32(hours) << 1) | (u32(membership) << 2)
}

// Judges each field that has a bit, and returns whether that changes any cell.
inline fn Sweep.judge_fields(
  edit self,
  fields: u32,
  is_covered: Bool,
  packed: [u8],
  origins: Origins,
  edit out: Report,
) -> Bool {
  proved require @has_right_past(packed), @has_left(fields, is_covered, packed)
  claim @has_right_past(packed) and @are_fields_judged(is_covered, packed) and @today < @next_due()
  claim every i in 0..3 { @is_told_from(Field.all[i], old @tracks[i].cell, packed) }
  claim result == any i in 0..3 { @tracks[i].cell != old @tracks[i].cell }

  var left = fields, has_new_cell = false
  while left != 0 {
    invariant @has_right_past(packed) and @has_left(left, is_covered, packed)
    invariant every i in 0..3 {
      if has_bit(left, i) or not has_new_cell { @tracks[i].cell == old @tracks[i].cell }
    }

    field = take_field(edit left)
    held = @tracks[Int(field)].held.verdict(packed)
    verdict: Verdict? = if is_covered or held is not :missing { held } else { none }
    if @judge(field, verdict, packed, origins, edit out) { has_new_cell = true }
  }

  has_new_cell
}

inline fn take_field(edit fields: u32) -> Field {
  proved require 0 < fields < 8
  claim fields < 8 and has_bit(old fields, Int(result))
  claim every i in 0..3 {
    has_bit(fields, i) == (has_bit(old fields, i) and i != Int(result))
  }

  field = Field.all[fields.trailing_zeros()]
  fields &= fields - 1
  field
}

// Gives the field's verdict from today on, and returns whether that changes its cell.
inline fn Sweep.judge(
  edit self,
  field: Field,
  verdict: Verdict?,
  packed: [u8],
  origins: Origins,
  edit out: Report,
) -> Bool {
  spec was = old @tracks[Int(field)]
  proved require @has_right_past(packed), (verdict else :missing).is_in(packed)
  proved require was.is_right_until_due((verdict else :missing).meaning(packed), @today)
  proved require verdict is not none or was.due == no_day
  claim @has_right_past(packed) and @has_other_tracks_of(old self, field)
  claim @tracks[Int(field)].is_up_to_date(@today, packed)
  claim @tracks[Int(field)].verdicts.state == verdict
  claim @tracks[Int(field)].due == was.due and result == (@tracks[Int(field)].cell != was.cell)
  claim @is_told_from(field, was.cell, packed)

  proof field_is_sound(self, field, packed)
  member = @current_member()
  edit track = @tracks[Int(field)]
  ended = track.verdicts.advance(@today, verdict) else return false
  out.add_verdict(member, field, ended, packed, origins, edit track.rows)
  is_new_cell = @show(field, verdict else :missing, packed)
  prove @tracks[Int(field)].is_sound(field, @precision_of(field), @facts, @today, packed)
  is_new_cell
}

simd fn Sweep.begin_period(edit self, is_covered: Bool, packed: [u8], edit out: Report) {
  proved require @has_right_past(packed), @are_fields_judged(is_covered, packed)
  proved require is_covered or @is_covered()
  proved require if @periods.state is :covered(cells) {
    every i in 0..3 { @is_told_from(Field.all[i], cells[i], packed) }
  }

  claim @is_sound(packed)

  period: Period = if is_covered { :covered(@cells()) } else { :gap }
  if @periods.advance(@today, period) is some(ended) {
    out.add_period(@current_member(), ended, @salary_precision, packed, edit @period_rows)
  }
}

inline fn Sweep.cells(self) -> [Cell; 3] { [@tracks[0].cell, @tracks[1].cell, @tracks[2].cell] }

// Makes the field's cell show the verdict, and returns whether that's a change.
inline fn Sweep.show(edit self, field: Field, verdict: Verdict, packed: [u8]) -> Bool {
  spec was = old @tracks[Int(field)].cell
  spec precision = (old self).precision_of(field)
  proved require was.is_in(packed), verdict.is_in(packed)
  claim @tracks[Int(field)].cell.is_in(packed)
  claim @tracks[Int(field)].cell.meaning(packed, precision)
    == verdict.meaning(packed).content(precision)
  claim result == (@tracks[Int(field)].cell != was) and @is_told_from(field, was, packed)

  cell: Cell = match verdict {
    :settled(winner) => {
      if @already_shows(field, winner, packed) { return false }
      if records.is_withdrawal(packed, winner) { :blank } else { :value(winner) }
    }
    :missing => :blank
    :disputed(_, _) => :conflict
  }

  replace(edit @tracks[Int(field)].cell, cell) != cell
}

inline fn Sweep.already_shows(self, field: Field, winner: Int, packed: [u8]) -> Bool {
  :value(shown) = @tracks[Int(field)].cell else return false
  if records.have_same_value(packed, shown, winner) { return true }
  precision = @precision_of(field) else return false
  not records.is_withdrawal(packed, winner) and round_alike(shown, winner, precision, packed)
}

fn round_alike(position: Int, other_position: Int, precision: Precision, packed: [u8]) -> Bool {
  (a, b) = (Record.at(packed, position), Record.at(packed, other_position))
  rounding.round(a.value(packed), precision) == rounding.round(b.value(packed), precision)
}

// About how many records the sweep still needs.
pub fn Sweep.held_count(self) -> Int { @tracks.sum(track => track.held.size()) }

// Returns just the records that the sweep still needs, which are its `packed` from now on.
pub fn Sweep.compact(edit self, packed: [u8]) -> List<u8> {
  proved require @is_sound(packed)

  // Each position that the sweep holds means what it did.
  claim @is_like(result, old self, packed) and @is_sound(result)

  var move = Move.new()
  if edit @member is some(position) { position = move.keep(packed, position) }
  spec with_member = move.kept
  for i in 0..3 {
    invariant move.is_from(packed) and is_within(with_member, move.kept)

    spec shorter = move.kept
    @tracks[i].relocate(edit move, packed)
    prove every k in 0..i { @tracks[k].is_like(move.kept, old @tracks[k], packed) } by {
      track_stays_like(@tracks[k], shorter, old @tracks[k], packed, move.kept)
    }
  }

  if @periods.state is :covered(_) { @periods = Timeline.new(@periods.since, :covered(@cells())) }
  proof like_is_sound(self, move.kept, old self, packed)
  move.into_kept()
}

fn Track.relocate(edit self, edit move: Move, packed: [u8]) {
  proved require @is_like(packed, self, packed), move.is_from(packed)
  claim move.is_from(packed) and is_within(old move.kept, move.kept)
  claim @is_like(move.kept, old self, packed)

  if edit @cell is :value(shown) { shown = move.keep(packed, shown) }
  if @verdicts.state is some(verdict) {
    @verdicts = Timeline.new(@verdicts.since, relocated(verdict, edit move, packed))
  }

  @held.relocate(edit move, packed)
}

fn relocated(verdict: Verdict, edit move: Move, packed: [u8]) -> Verdict {
  proved require verdict.is_in(packed), move.is_from(packed)
  claim move.is_from(packed) and is_within(old move.kept, move.kept)
  claim result.is_in(move.kept) and result.meaning(move.kept) == verdict.meaning(packed)

  match verdict {
    :missing => :missing
    :settled(winner) => :settled(move.keep(packed, winner))
    :disputed(low, high) => :disputed(move.keep(packed, low), move.keep(packed, high))
  }
}
