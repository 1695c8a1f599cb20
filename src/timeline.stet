// Turns a state that's given day by day into the longest stretches in which it doesn't change.

// The days from `start` up to, but not including, `stop`.
pub data Stretch<T> { start: Int, stop: Int, state: T }

pub type Timeline<T> { pub readonly since: Int, pub readonly state: T }

pub fn Timeline.new<T>(since: Int, take state: T) -> Timeline<T> { Timeline { since, state } }

// Gives the state from `day` on. If that's a change, this returns the stretch that it ends.
pub inline fn Timeline.advance<T: Equal>(edit self, day: Int, take state: T) -> Stretch<T>? {
  require @since < day

  // A stretch ends exactly when the state changes, so equal neighbors are always joined.
  claim (result is none) == (old state == old @state)
  claim if result is none { identical(self, old self) }

  // It has the old state and at least one day, and the next one starts where it stops.
  claim if result is some(ended) {
    ended.start == old @since and ended.start < ended.stop and ended.stop == day and @since == day
  }

  claim if result is some(ended) {
    identical(ended.state, old @state) and identical(@state, old state)
  }

  if state == @state { return none }
  Stretch { start: replace(edit @since, day), stop: day, state: replace(edit @state, state) }
}

test "a repeated state is joined to the one before it" {
  var timeline = Timeline.new(1, 'a')
  expect timeline.advance(3, 'a') is none
  expect timeline.advance(5, 'b') == Stretch { start: 1, stop: 5, state: 'a' }
  expect timeline.advance(6, 'a') == Stretch { start: 5, stop: 6, state: 'b' }
}
