// Holds the entries in force for one field of one member, and says which of them wins.
//
// An entry is known by its record's position in `packed`, which is read only to settle a tie.
import ./entries { open_end }
import ./records { Record }

// Later than any day.
pub const no_day = open_end + 1

// In a heap, `value_head` is the value's first eight bytes, which settle most ties.
pub data Candidate { position: Int, recorded: Int, stop: Int, value_head: u64 = 0 }

// These hold positions. A dispute's are those of its lowest value and its highest.
pub type Verdict = missing | settled(Int) | disputed(Int, Int)

// The `leader` was recorded later than every other entry that's held. An entry that a later one
// outlasts can never win and isn't kept, so the leader is usually alone.
//
// The others go in both heaps, with the latest recorded on top. One breaks ties by the lowest
// value and the other by the highest, so the latest of them all agree exactly when the two tops do.
//
// An entry that has ended stays until it reaches the top, or until the heaps are over twice their
// `tidy_size`. So each entry takes logarithmic time, however many overlap.
pub type InForce {
  leader: Candidate? = none,
  lowest: Heap<Candidate> = Heap(),
  highest: Heap<Candidate> = Heap(),
  tidy_size: Size = 0,
}

pub fn InForce.new() -> InForce { InForce {} }

// Adds an entry whose first day is `day`. Days have to come in order, here and in `move_to`.
// Returns false if the entry can never win, and so changes nothing.
pub inline fn InForce.start(edit self, day: Int, candidate: Candidate, packed: [u8]) -> Bool {
  if @leader is some(leader) and leader.stop > day {
    if candidate.recorded < leader.recorded and candidate.stop <= leader.stop { return false }
    @challenge(leader, candidate, packed)
  } else if @lowest.peek() is some(top) and candidate.recorded <= top.recorded {
    @leader = none
    @set_aside(candidate, packed)
  } else {
    @leader = candidate
  }

  true
}

// If only one entry is held and it stops on `day`, this puts the candidate in its place, and
// returns the position of the one that ended.
pub inline fn InForce.hand_over(edit self, day: Int, candidate: Candidate) -> Int? {
  if edit @leader is some(leader) and leader.stop == day and @lowest.is_empty() {
    replace(edit leader, candidate).position
  } else {
    none
  }
}

inline fn InForce.challenge(edit self, leader: Candidate, candidate: Candidate, packed: [u8]) {
  if candidate.recorded > leader.recorded {
    if leader.stop > candidate.stop { @set_aside(leader, packed) }
    @leader = candidate
  } else {
    @set_aside(candidate, packed)
    if candidate.recorded == leader.recorded {
      @set_aside(leader, packed)
      @leader = none
    }
  }
}

fn InForce.set_aside(edit self, candidate: Candidate, packed: [u8]) {
  value = Record.at(packed, candidate.position).value(packed)
  rival = Candidate { ..candidate, value_head: value.load_le64_padded().swap_bytes() }
  offer(edit @lowest, rival, (a, b) => comes_first(a, b, :lowest, packed))
  offer(edit @highest, rival, (a, b) => comes_first(a, b, :highest, packed))
}

// Leaves out a candidate that could never reach the top.
inline fn offer(
  edit heap: Heap<Candidate>,
  candidate: Candidate,
  before: pure fn(Candidate, Candidate) -> Bool,
) {
  if heap.peek() is some(top) and top.stop >= candidate.stop and before(top, candidate) { return }
  heap.push(candidate, before)
}

// About how many entries are held, and at least half as many.
pub fn InForce.size(self) -> Int { Int(@leader is not none) + max(@lowest.size, @highest.size) }

// Drops the entries that have ended by `day`. Returns the next end point at which the verdict may
// change, or `no_day` if no entry is left. Call this once all of the day's entries have started.
pub inline fn InForce.move_to(edit self, day: Int, packed: [u8]) -> Int {
  if @leader is some(leader) and leader.stop > day and @lowest.is_empty() { return leader.stop }
  @tidy(day, packed)
}

fn InForce.tidy(edit self, day: Int, packed: [u8]) -> Int {
  is_overgrown = max(@lowest.size, @highest.size) > 2 * @tidy_size
  drop_ended(edit @lowest, day, is_overgrown, (a, b) => comes_first(a, b, :lowest, packed))
  drop_ended(edit @highest, day, is_overgrown, (a, b) => comes_first(a, b, :highest, packed))
  if is_overgrown { @tidy_size = @lowest.size }
  if @leader is some(leader) and leader.stop > day { return leader.stop }

  @leader = none
  low = copy (@lowest.peek() else return no_day)
  high = @top_of_highest()
  if low != high or @lowest.size > 1 or @highest.size > 1 { return min(low.stop, high.stop) }

  @leader = low
  @lowest.clear()
  @highest.clear()
  low.stop
}

fn InForce.top_of_highest(self) -> Candidate {
  @highest.peek() else panic("both heaps have an entry that ends last")
}

// The verdict on the day that `move_to` was last given.
pub inline fn InForce.verdict(self, packed: [u8]) -> Verdict {
  if @leader is some(leader) { :settled(leader.position) } else { @verdict_of_heaps(packed) }
}

fn InForce.verdict_of_heaps(self, packed: [u8]) -> Verdict {
  low = (@lowest.peek() else return :missing).position
  high = @top_of_highest().position
  if records.have_same_value(packed, low, high) { :settled(low) } else { :disputed(low, high) }
}

// Follows the records to new positions.
pub fn InForce.relocate(edit self, edit move: records.Move, packed: [u8]) {
  if edit @leader is some(leader) { leader.position = move.keep(packed, leader.position) }
  @lowest = relocated(@lowest, :lowest, edit move, packed)
  @highest = relocated(@highest, :highest, edit move, packed)
}

fn relocated(
  heap: Heap<Candidate>,
  tie: Tie,
  edit move: records.Move,
  packed: [u8],
) -> Heap<Candidate> {
  moved = heap.unordered().map(it => Candidate { ..it, position: move.keep(packed, it.position) })
  Heap.of(moved, (a, b) => comes_first(a, b, tie, move.kept))
}

inline fn drop_ended(
  edit heap: Heap<Candidate>,
  day: Int,
  is_overgrown: Bool,
  before: pure fn(Candidate, Candidate) -> Bool,
) {
  if not is_overgrown {
    // Past this many pops, one pass over the heap is quicker.
    for _ in 0..heap.size / 64 + 3 {
      if not (heap.peek() is some(top) and top.stop <= day) { return }
      heap.pop(before)
    }
  }

  heap.retain(candidate => candidate.stop > day, before)
}

// Which value wins among entries that are equally recent.
type Tie = lowest | highest

inline fn comes_first(a: Candidate, b: Candidate, tie: Tie, packed: [u8]) -> Bool {
  if a.recorded != b.recorded { return a.recorded > b.recorded }
  if a.value_head != b.value_head { return (a.value_head < b.value_head) == (tie is :lowest) }
  wins_tie(a.position, b.position, tie, packed)
}

fn wins_tie(position: Int, other_position: Int, tie: Tie, packed: [u8]) -> Bool {
  (a, b) = (Record.at(packed, position), Record.at(packed, other_position))
  if a.value(packed) == b.value(packed) { return a.source(packed) < b.source(packed) }
  a.value(packed).less(b.value(packed)) == (tie is :lowest)
}
