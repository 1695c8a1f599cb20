// Sweeps through the start and end points of sorted records, and reports each stretch of a member's
// history as it ends. The start points come in order, and the entries in force give the end points.
import ./entries { Field }
import ./in_force { Candidate, InForce, Verdict, no_day }
import ./records { Move, Record }
import ./report { Cell, Origins, Period, Report }
import ./timeline { Timeline }

// One field of the current member. Its verdict is none on days that no entry of any field covers.
// `due` is the day of its next point that hasn't been judged. `cell` keeps its position for as long
// as the value is the same, so that periods with equal values are equal.
type Track {
  held: InForce = InForce.new(),
  due: Int = no_day,
  verdicts: Timeline<Verdict?> = Timeline.new(0, none),
  cell: Cell = :blank,
}

// A sweep holds positions, so each call's `packed` has to begin with that of the last call.
// `member` is the position of the current member's first record, and `today` is the day of its
// latest point.
pub type Sweep {
  member: Int? = none,
  today: Int = 0,
  tracks: [Track; 3] = [Track {}, Track {}, Track {}],
  periods: Timeline<Period> = Timeline.new(0, :outside),
}

pub fn Sweep.new() -> Sweep { Sweep {} }

// Takes the next records, by their sorted positions. A member's records, or a day's, may span
// several calls.
pub simd fn Sweep.add_records(
  edit self,
  packed: [u8],
  order: [Int],
  origins: Origins,
  edit out: Report,
) {
  var taken = 0
  while taken < order.size {
    first = Record.checked_at(packed, order[taken])
    if not (@member is some(current) and first.has_member_of(Record.at(packed, current), packed)) {
      @finish_member(packed, origins, edit out)
      @begin_member(order[taken], first.start())
    }

    count = count_member(first, packed, order[taken..])
    @add_member_records(count, packed, order[taken..], origins, edit out)
    taken += count
  }
}

// How many of the records have the member of the first. It looks at only a few.
inline fn count_member(first: Record, packed: [u8], order: [Int]) -> Int {
  var known = 1
  while order.get(2 * known) is some(position)
      and Record.at(packed, position).has_member_of(first, packed) {
    known *= 2
  }

  unknown = order[known..].first_items(known)
  known
    + unknown.partition_point(position => Record.at(packed, position).has_member_of(first, packed))
}

// Takes the first `count` records, which are the current member's.
simd fn Sweep.add_member_records(
  edit self,
  count: Int,
  packed: [u8],
  order: [Int],
  origins: Origins,
  edit out: Report,
) {
  for i, position in order[..count] {
    records.prefetch_ahead(packed, order, i)
    @add_record(position, order.get(i + 1), packed, origins, edit out)
  }
}

// `next` is the position of the record after this one, if that's known.
inline fn Sweep.add_record(
  edit self,
  position: Int,
  next: Int?,
  packed: [u8],
  origins: Origins,
  edit out: Report,
) {
  record = Record.checked_at(packed, position)
  (field, start) = (record.field(), record.start())
  if start < @today {
    panic("a member's records come in order of their first days")
  }

  while @next_due() < start { @close_day(packed, origins, edit out) }
  @today = start

  // On most days, all that happens is that one entry follows another. That needs no `close_day`.
  candidate = Candidate { position, recorded: record.recorded(packed), stop: record.stop() }
  is_whole_day =
    @is_only_one_due(start) and next is some(later) and records.start_at(packed, later) != start
  if not (is_whole_day and @hand_over(field, candidate, packed, origins, edit out)) {
    @start(field, candidate, packed)
  }
}

inline fn Sweep.start(edit self, field: Field, candidate: Candidate, packed: [u8]) {
  edit track = @tracks[Int(field)]
  if track.held.start(@today, candidate, packed) { track.due = @today }
}

// Starts the entry and closes the day at once, if it follows the field's only one. Otherwise this
// changes nothing, and returns false.
inline fn Sweep.hand_over(
  edit self,
  field: Field,
  candidate: Candidate,
  packed: [u8],
  origins: Origins,
  edit out: Report,
) -> Bool {
  edit track = @tracks[Int(field)]
  if not track.held.hand_over(@today, candidate, packed) { return false }
  track.due = candidate.stop
  if @judge(field, :settled(candidate.position), packed, origins, edit out) {
    @begin_period(true, packed, edit out)
  }

  true
}

inline fn Sweep.is_only_one_due(self, day: Int) -> Bool {
  Int(@tracks[0].due == day) + Int(@tracks[1].due == day) + Int(@tracks[2].due == day) == 1
}

// Reports the rest of the current member, whose records must all have been added.
pub simd fn Sweep.finish_member(edit self, packed: [u8], origins: Origins, edit out: Report) {
  while @next_due() < no_day { @close_day(packed, origins, edit out) }
  @member = none
}

inline fn Sweep.current_member(self) -> Int { @member else panic("only a member has days") }

fn Sweep.begin_member(edit self, position: Int, first_day: Int) {
  @member = position
  @today = first_day
  @periods = Timeline.new(first_day - 1, :outside)
  for edit track in @tracks { track.verdicts = Timeline.new(first_day - 1, none) }
}

inline fn Sweep.next_due(self) -> Int { min(@tracks[0].due, min(@tracks[1].due, @tracks[2].due)) }

// Works out what holds from the next day that's due, and reports the stretches that this ends.
simd fn Sweep.close_day(edit self, packed: [u8], origins: Origins, edit out: Report) {
  day = @next_due()
  @today = day

  // This has a bit for each field whose verdict may change.
  var to_judge: u32 = 0
  for i in 0..3 {
    if @tracks[i].due != day { continue }
    @tracks[i].due = @tracks[i].held.move_to(day, packed)
    to_judge |= 1 << i
  }

  is_covered = @next_due() != no_day
  var is_new_period = is_covered != (@periods.state is :covered(_))
  if is_new_period { to_judge = 0b111 }

  while to_judge != 0 {
    field = Field.all[to_judge.trailing_zeros()]
    to_judge &= to_judge - 1
    verdict: Verdict? = if is_covered { @tracks[Int(field)].held.verdict(packed) } else { none }
    if @judge(field, verdict, packed, origins, edit out) { is_new_period = true }
  }

  if is_new_period { @begin_period(is_covered, packed, edit out) }
}

// Gives the field's verdict from today on, and returns whether that changes its cell.
inline fn Sweep.judge(
  edit self,
  field: Field,
  verdict: Verdict?,
  packed: [u8],
  origins: Origins,
  edit out: Report,
) -> Bool {
  member = @current_member()
  edit track = @tracks[Int(field)]
  ended = track.verdicts.advance(@today, verdict) else return false
  out.add_verdict(member, field, ended, packed, origins)
  track.show(verdict else :missing, packed)
}

simd fn Sweep.begin_period(edit self, is_covered: Bool, packed: [u8], edit out: Report) {
  period: Period = if is_covered { :covered(@cells()) } else { :gap }
  if @periods.advance(@today, period) is some(ended) {
    out.add_period(@current_member(), ended, packed)
  }
}

inline fn Sweep.cells(self) -> [Cell; 3] { [@tracks[0].cell, @tracks[1].cell, @tracks[2].cell] }

// Makes the cell show the verdict, and returns whether that's a change.
inline fn Track.show(edit self, verdict: Verdict, packed: [u8]) -> Bool {
  cell: Cell = match verdict {
    :settled(winner) => {
      if @cell is :value(shown) and records.have_same_value(packed, shown, winner) { return false }
      :value(winner)
    }
    :missing => :blank
    :disputed(_, _) => :conflict
  }

  replace(edit @cell, cell) != cell
}

// About how many records the sweep still needs.
pub fn Sweep.held_count(self) -> Int { @tracks.sum(track => track.held.size()) }

// Returns just the records that the sweep still needs, which are its `packed` from now on.
pub fn Sweep.compact(edit self, packed: [u8]) -> List<u8> {
  var move = Move.new()
  @member = @member.map(position => move.keep(packed, position))
  for edit track in @tracks {
    track.held.relocate(edit move, packed)
    if edit track.cell is :value(shown) { shown = move.keep(packed, shown) }
    verdict = track.verdicts.state.map(verdict => relocated(verdict, edit move, packed))
    track.verdicts = Timeline.new(track.verdicts.since, verdict)
  }

  if @periods.state is :covered(_) { @periods = Timeline.new(@periods.since, :covered(@cells())) }
  move.into_kept()
}

fn relocated(verdict: Verdict, edit move: Move, packed: [u8]) -> Verdict {
  match verdict {
    :missing => :missing
    :settled(winner) => :settled(move.keep(packed, winner))
    :disputed(low, high) => :disputed(move.keep(packed, low), move.keep(packed, high))
  }
}
