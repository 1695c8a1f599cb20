// Sweeps through sorted points, and reports each stretch of a member's history as it ends.
import ./entries { Day, Field }
import ./in_force { Candidate, InForce, Verdict, Witness }
import ./points { Point }
import ./report { Cell, Origins, Period, Report }
import ./timeline { Timeline }
import ./value { Value }

// One field of the current member. Its verdict is none on days that no entry of any field covers.
type Track {
  held: InForce = InForce.new(),
  has_new_points: Bool = false,
  verdicts: Timeline<Verdict?> = Timeline.new(0, none),
}

// `day` is the day whose points are being applied, and is none between members.
pub type Sweep {
  member: List<u8> = [],
  day: Day? = none,
  tracks: [Track; 3] = [Track {}, Track {}, Track {}],
  periods: Timeline<Period> = Timeline.new(0, :outside),
}

pub fn Sweep.new() -> Sweep { Sweep {} }

// Takes the next of the sorted points. A member's points, or a day's, may span several calls.
pub fn Sweep.add_points(edit self, packed: [u8], origins: Origins, edit out: Report) {
  var at: Size = 0
  while at < packed.size {
    point = points.read_point(packed, at)
    if @day is some(day) and point.key.member == @member {
      if point.key.day != day { @close_day(day, origins, edit out) }
    } else {
      @finish_member(origins, edit out)
      @begin_member(point.key)
    }

    @apply(point)
    at = point.next
  }
}

// Reports the rest of the current member, whose points must all have been added.
pub fn Sweep.finish_member(edit self, origins: Origins, edit out: Report) {
  day = @day.take() else return
  if @is_covered() { panic("every entry has an end point") }
  @close_day(day, origins, edit out)
}

fn Sweep.begin_member(edit self, first: points.Key) {
  @member.clear()
  @member.extend(first.member)
  @periods = Timeline.new(first.day - 1, :outside)
  for edit track in @tracks {
    track.held.clear()
    track.verdicts = Timeline.new(first.day - 1, none)
  }
}

fn Sweep.apply(edit self, point: Point) {
  @day = point.key.day
  edit track = @tracks[Int(point.field)]
  track.has_new_points = true
  if point.start() is some(start) {
    witness = Witness { value: Value.of(start.value), source: start.source }
    track.held.start(Candidate { witness, recorded: start.recorded, stop: start.stop })
  } else {
    track.held.end()
  }
}

fn Sweep.is_covered(self) -> Bool { @tracks.any(track => not track.held.is_empty()) }

// Works out what holds from `day` on, and reports the stretches that this brings to an end.
fn Sweep.close_day(edit self, day: Day, origins: Origins, edit out: Report) {
  is_covered = @is_covered()
  for field in Field.all {
    edit track = @tracks[Int(field)]
    was_covered = track.verdicts.state is not none
    if not track.has_new_points and is_covered == was_covered { continue }

    track.has_new_points = false
    verdict = track.held.verdict(day)
    if track.verdicts.advance(day, if is_covered { verdict } else { none }) is some(ended) {
      out.add_verdict(@member, field, ended, origins)
    }
  }

  period: Period = if is_covered { :covered(@cells()) } else { :gap }
  if @periods.advance(day, period) is some(ended) { out.add_period(@member, ended) }
}

fn Sweep.cells(self) -> [Cell; 3] {
  [cell_of(@tracks[0]), cell_of(@tracks[1]), cell_of(@tracks[2])]
}

fn cell_of(track: Track) -> Cell {
  verdict = track.verdicts.state else panic("every field has a verdict on a covered day")
  match verdict {
    :missing => :blank
    :settled(witness) => :value(witness.value)
    :disputed(_, _) => :conflict
  }
}

// A batch of sorted points, swept as far as it can be without the other batches. Its first and last
// members may have points in those too, so they're left as points. If the batch has only one
// member, `last_member` is empty.
pub data SweptBatch { first_member: List<u8>, between: Report, last_member: List<u8> }

pub fn SweptBatch.of(packed: [u8], origins: Origins) -> SweptBatch {
  first_end = end_of_member(packed, 0)
  var sweep = Sweep.new(), between = Report {}, start = first_end
  while start < packed.size {
    end = end_of_member(packed, start)
    if end == packed.size { break }
    sweep.add_points(packed[start..end], origins, edit between)
    start = end
  }

  sweep.finish_member(origins, edit between)
  SweptBatch { first_member: packed[..first_end], between, last_member: packed[start..] }
}

// Returns where the points end that have the same member as the one at `start`.
fn end_of_member(packed: [u8], start: Size) -> Size {
  first = points.read_point(packed, start)
  var at = first.next
  while at < packed.size {
    point = points.read_point(packed, at)
    if point.key.member != first.key.member { break }
    at = point.next
  }

  at
}
