// Sweeps through the start and end points of sorted records, and reports each stretch of a member's
// history as it ends. The start points come in order, and the entries in force give the end points.
import ./entries { Day, Field }
import ./in_force { Candidate, InForce, Verdict, Witness, no_day }
import ./record_sort
import ./records { Record }
import ./report { Cell, Origins, Period, Report }
import ./timeline { Timeline }
import ./value { Value }

// One field of the current member. Its verdict is none on days that no entry of any field covers.
// `due` is the day of its next point that hasn't been judged.
type Track {
  held: InForce = InForce.new(),
  due: Int = no_day,
  verdicts: Timeline<Verdict?> = Timeline.new(0, none),
}

// `member` is empty before the first record.
pub type Sweep {
  member: List<u8> = [],
  tracks: [Track; 3] = [Track {}, Track {}, Track {}],
  periods: Timeline<Period> = Timeline.new(0, :outside),
}

pub fn Sweep.new() -> Sweep { Sweep {} }

// Takes the next records, by their sorted positions. A member's records, or a day's, may span
// several calls.
pub fn Sweep.add_records(
  edit self,
  packed: [u8],
  order: [Int],
  origins: Origins,
  edit out: Report,
) {
  for position in order {
    record = Record.at(packed, position)
    start = record.start()
    if record.member(packed) == @member {
      @close_days_before(start, origins, edit out)
    } else {
      @finish_member(origins, edit out)
      @begin_member(record.member(packed), start)
    }

    witness = Witness { value: Value.of(record.value(packed)), source: record.source(packed) }
    candidate = Candidate { witness, recorded: record.recorded(packed), stop: record.stop() }
    edit track = @tracks[Int(record.field())]
    track.held.start(start, candidate)
    track.due = start
  }
}

// Reports the rest of the current member, whose records must all have been added.
pub fn Sweep.finish_member(edit self, origins: Origins, edit out: Report) {
  @close_days_before(no_day, origins, edit out)
}

fn Sweep.begin_member(edit self, member: [u8], first_day: Day) {
  @member.clear()
  @member.extend(member)
  @periods = Timeline.new(first_day - 1, :outside)
  for edit track in @tracks {
    track.held.clear()
    track.verdicts = Timeline.new(first_day - 1, none)
  }
}

inline fn Sweep.next_due(self) -> Int { min(@tracks[0].due, min(@tracks[1].due, @tracks[2].due)) }

inline fn Sweep.close_days_before(edit self, limit: Int, origins: Origins, edit out: Report) {
  while @next_due() < limit { @close_day(@next_due(), origins, edit out) }
}

// Works out what holds from `day` on, and reports the stretches that this brings to an end.
fn Sweep.close_day(edit self, day: Day, origins: Origins, edit out: Report) {
  var has_points = [false; 3]
  for i, edit track in @tracks {
    has_points[i] = track.due == day
    if has_points[i] { track.due = track.held.move_to(day) }
  }

  is_covered = @next_due() != no_day
  was_covered = @periods.state is :covered(_)
  for i, field in Field.all {
    if not has_points[i] and is_covered == was_covered { continue }
    edit track = @tracks[i]
    verdict: Verdict? = if is_covered { track.held.verdict() } else { none }
    if track.verdicts.advance(day, verdict) is some(ended) {
      out.add_verdict(@member, field, ended, origins)
    }
  }

  period: Period = if is_covered { :covered(@cells()) } else { :gap }
  if @periods.advance(day, period) is some(ended) { out.add_period(@member, ended) }
}

fn Sweep.cells(self) -> [Cell; 3] {
  [cell_of(@tracks[0]), cell_of(@tracks[1]), cell_of(@tracks[2])]
}

fn cell_of(track: Track) -> Cell {
  verdict = track.verdicts.state else panic("every field has a verdict on a covered day")
  match verdict {
    :missing => :blank
    :settled(witness) => :value(witness.value)
    :disputed(_, _) => :conflict
  }
}

// A batch of records, swept as far as it can be without the other batches. Its first and
// last members may have records in those too, so they're left as records. If the batch has only one
// member, `last_member` is empty.
pub data SweptBatch { first_member: List<u8>, between: Report, last_member: List<u8> }

pub fn SweptBatch.of(packed: [u8], origins: Origins) -> SweptBatch {
  order = record_sort.order(packed)
  first = member_at(packed, order[0])
  last = member_at(packed, order[order.size - 1])
  start = order.partition_point(position => member_at(packed, position) == first)
  end = max(start, order.partition_point(position => member_at(packed, position) != last))

  var sweep = Sweep.new(), between = Report {}
  sweep.add_records(packed, order[start..end], origins, edit between)
  sweep.finish_member(origins, edit between)
  SweptBatch {
    first_member: records.gather(packed, order[..start]),
    between,
    last_member: records.gather(packed, order[end..]),
  }
}

fn member_at(packed: [u8], position: Size) -> [u8] { Record.at(packed, position).member(packed) }
