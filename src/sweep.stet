// Sweeps through the start and end points of sorted records, and reports each stretch of a member's
// history as it ends. The start points come in order, and the entries in force give the end points.
import hint
import ./entries { Field }
import ./in_force { Candidate, InForce, Verdict, no_day }
import ./records { Move, Record }
import ./report { Cell, Origins, Period, Report }
import ./timeline { Timeline }

// One field of the current member. Its verdict is none on days that no entry of any field covers.
// `due` is the day of its next point that hasn't been judged. `cell` keeps its position for as long
// as the value is the same, so that periods with equal values are equal.
type Track {
  held: InForce = InForce.new(),
  due: Int = no_day,
  verdicts: Timeline<Verdict?> = Timeline.new(0, none),
  cell: Cell = :blank,
}

// A sweep holds positions, so each call's `packed` has to begin with that of the last call.
// `member` is the position of the current member's first record.
pub type Sweep {
  member: Int? = none,
  tracks: [Track; 3] = [Track {}, Track {}, Track {}],
  periods: Timeline<Period> = Timeline.new(0, :outside),
}

pub fn Sweep.new() -> Sweep { Sweep {} }

// Takes the next records, by their sorted positions. A member's records, or a day's, may span
// several calls.
pub simd fn Sweep.add_records(
  edit self,
  packed: [u8],
  order: [Int],
  origins: Origins,
  edit out: Report,
) {
  var taken = 0
  while taken < order.size {
    first = Record.at(packed, order[taken])
    if not (@member is some(current) and first.has_member_of(Record.at(packed, current), packed)) {
      @finish_member(packed, origins, edit out)
      @begin_member(order[taken], first.start())
    }

    taken += @add_member_records(first, packed, order[taken..], origins, edit out)
  }
}

// Takes the records that have the member of the `first`, and returns how many those are.
simd fn Sweep.add_member_records(
  edit self,
  first: Record,
  packed: [u8],
  order: [Int],
  origins: Origins,
  edit out: Report,
) -> Int {
  for i, position in order {
    record = Record.at(packed, position)
    if not record.has_member_of(first, packed) { return i }

    start = record.start()
    while @next_due() < start { @close_day(@next_due(), first, packed, origins, edit out) }

    edit track = @tracks[Int(record.field())]
    candidate = Candidate { position, recorded: record.recorded(packed), stop: record.stop() }
    track.held.start(start, candidate, packed)
    track.due = start
  }

  order.size
}

// Reports the rest of the current member, whose records must all have been added.
pub simd fn Sweep.finish_member(edit self, packed: [u8], origins: Origins, edit out: Report) {
  first = Record.at(packed, @member.take() else return)
  while @next_due() < no_day { @close_day(@next_due(), first, packed, origins, edit out) }
}

fn Sweep.begin_member(edit self, position: Int, first_day: Int) {
  @member = position
  @periods = Timeline.new(first_day - 1, :outside)
  for edit track in @tracks { track.verdicts = Timeline.new(first_day - 1, none) }
}

inline fn Sweep.next_due(self) -> Int { min(@tracks[0].due, min(@tracks[1].due, @tracks[2].due)) }

// Works out what holds from `day` on, and reports the stretches that this brings to an end.
inline fn Sweep.close_day(
  edit self,
  day: Int,
  member: Record,
  packed: [u8],
  origins: Origins,
  edit out: Report,
) {
  // This has a bit for each field whose verdict may change.
  var to_judge: u32 = 0
  for i in 0..3 {
    if @tracks[i].due != day { continue }
    @tracks[i].due = @tracks[i].held.move_to(day, packed)
    to_judge |= 1 << i
  }

  is_covered = @next_due() != no_day
  var is_new_period = is_covered != (@periods.state is :covered(_))
  if is_new_period { to_judge = 0b111 }

  while to_judge != 0 {
    field = Field.all[to_judge.trailing_zeros()]
    to_judge &= to_judge - 1
    edit track = @tracks[Int(field)]
    verdict = track.held.verdict(packed)
    ended = track.verdicts.advance(day, if is_covered { verdict } else { none }) else continue
    out.add_verdict(member, field, ended, packed, origins)
    if track.show(verdict, packed) { is_new_period = true }
  }

  if is_new_period { @begin_period(day, is_covered, member, packed, edit out) }
}

simd fn Sweep.begin_period(
  edit self,
  day: Int,
  is_covered: Bool,
  member: Record,
  packed: [u8],
  edit out: Report,
) {
  hint.no_inline()
  period: Period = if is_covered { :covered(@cells()) } else { :gap }
  if @periods.advance(day, period) is some(ended) { out.add_period(member, ended, packed) }
}

inline fn Sweep.cells(self) -> [Cell; 3] { [@tracks[0].cell, @tracks[1].cell, @tracks[2].cell] }

// Makes the cell show the verdict, and returns whether that's a change.
inline fn Track.show(edit self, verdict: Verdict, packed: [u8]) -> Bool {
  cell: Cell = match verdict {
    :settled(winner) => {
      if @cell is :value(shown) and records.have_same_value(packed, shown, winner) { return false }
      :value(winner)
    }
    :missing => :blank
    :disputed(_, _) => :conflict
  }

  replace(edit @cell, cell) != cell
}

// Returns just the records that the sweep still needs, which are its `packed` from now on.
pub fn Sweep.compact(edit self, packed: [u8]) -> List<u8> {
  var move = Move.new()
  @member = @member.map(position => move.keep(packed, position))
  for edit track in @tracks {
    track.held.relocate(edit move, packed)
    if edit track.cell is :value(shown) { shown = move.keep(packed, shown) }
    verdict = track.verdicts.state.map(verdict => relocated(verdict, edit move, packed))
    track.verdicts = Timeline.new(track.verdicts.since, verdict)
  }

  if @periods.state is :covered(_) { @periods = Timeline.new(@periods.since, :covered(@cells())) }
  move.into_kept()
}

fn relocated(verdict: Verdict, edit move: Move, packed: [u8]) -> Verdict {
  match verdict {
    :missing => :missing
    :settled(winner) => :settled(move.keep(packed, winner))
    :disputed(low, high) => :disputed(move.keep(packed, low), move.keep(packed, high))
  }
}
