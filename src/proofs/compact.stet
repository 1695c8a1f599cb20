part of sweep

// Whether the track means in `other` just what `was` means in `packed`.
spec fn Track.is_like(self, other: [u8], was: Track, packed: [u8]) -> Bool {
  opaque

  claim if result {
    @cell.meaning(other, none) == was.cell.meaning(packed, none)
      and @ruling(other) == was.ruling(packed)
  }

  @held.is_sound(other)
    and @held.started == was.held.started
    and @held.today == was.held.today
    and @held.leader?.stop == was.held.leader?.stop
    and @held.is_empty() == was.held.is_empty()
    and @due == was.due
    and @rows == was.rows
    and @verdicts.since == was.verdicts.since
    and (@verdicts.state is none) == (was.verdicts.state is none)
    and (@verdicts.state else :missing).is_in(other)
    and @ruling(other) == was.ruling(packed)
    and @cell.is_in(other)
    and @cell.meaning(other, none) == was.cell.meaning(packed, none)
}

// The same for a whole sweep.
pub spec fn Sweep.is_like(self, other: [u8], was: Sweep, packed: [u8]) -> Bool {
  identical(self, Sweep { ..was, member: @member, tracks: @tracks, periods: @periods })
    and (every i in 0..3 { @tracks[i].is_like(other, was.tracks[i], packed) })
    and @periods.since == was.periods.since
    and (if was.is_covered() {
      @periods.state is :covered(cells) and every i in 0..3 { cells[i] == @tracks[i].cell }
    } else {
      @periods.state == was.periods.state
    })
    and if was.member is some(position) {
      @member is some(moved) and records.is_copy(packed, position, other, moved)
    } else {
      @member is none
    }
}

proof fn like_track_is_sound(
  track: Track,
  other: [u8],
  was: Track,
  packed: [u8],
  field: Field,
  sweep: Sweep,
) {
  require track.is_like(other, was, packed),
    was.is_sound(field, sweep.precision_of(field), sweep.facts, sweep.today, packed)
  require was.is_judged(sweep.is_covered(), sweep.today, packed)
  claim track.is_sound(field, sweep.precision_of(field), sweep.facts, sweep.today, other)
  claim track.is_judged(sweep.is_covered(), sweep.today, other)
}

proof fn like_is_sound(sweep: Sweep, other: [u8], was: Sweep, packed: [u8]) {
  require sweep.is_like(other, was, packed), was.is_sound(packed)
  claim sweep.is_sound(other)

  like_track_is_sound(sweep.tracks[0], other, was.tracks[0], packed, :salary, was)
  like_track_is_sound(sweep.tracks[1], other, was.tracks[1], packed, :hours, was)
  like_track_is_sound(sweep.tracks[2], other, was.tracks[2], packed, :membership, was)
  prove sweep.open_period(other).finding == was.open_period(packed).finding
}

proof fn track_stays_like(track: Track, other: [u8], was: Track, packed: [u8], longer: [u8]) {
  require track.is_like(other, was, packed), is_within(other, longer)
  claim track.is_like(longer, was, packed)

  in_force.stays_sound(track.held, other, longer)
}

pub proof fn appending_keeps_it_sound(sweep: Sweep, packed: [u8], longer: [u8]) {
  require sweep.is_sound(packed), packed.is_prefix_of(longer)
  claim sweep.is_sound(longer)

  records.appending_keeps_records(packed, longer)
  prove every i in 0..3 { sweep.tracks[i].is_like(longer, sweep.tracks[i], packed) } by {
    track_stays_like(sweep.tracks[i], packed, sweep.tracks[i], packed, longer)
  }

  like_is_sound(sweep, longer, sweep, packed)
}
