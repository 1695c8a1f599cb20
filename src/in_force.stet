// Holds the entries in force for one field of one member, and says which of them wins.
import ./entries { Day, Source, earliest_day, open_end }
import ./value { Value }

// Later than any day.
pub const no_day = open_end + 1

// A value, and the line that gave it.
pub data Witness { value: Value, source: Source }

pub data Candidate { witness: Witness, recorded: Int, stop: Day }

pub type Verdict = missing | settled(Witness) | disputed(Witness, Witness)

// The `leader` was recorded later than every other entry that's held. An entry that a later one
// outlasts can never win and isn't kept, so the leader is usually alone.
//
// Both heaps have all the others, with the latest recorded on top. One breaks ties by the lowest
// value and the other by the highest, so the latest of them all agree exactly when the two tops do.
//
// An entry that has ended stays until it reaches the top, or until the heaps are over twice their
// `tidy_size`. So each entry takes logarithmic time, however many overlap.
//
// `started` is every entry that was given, for proofs, and `today` is the day of the last verdict.
pub type InForce {
  leader: Candidate? = none,
  lowest: Heap<Candidate> = Heap(),
  highest: Heap<Candidate> = Heap(),
  tidy_size: Size = 0,
  today: Day = earliest_day,
  started: ProofOnly<List<Candidate>> = proof_only([]),
}

// Whether `entry` is in force on `day`, and none that's in force was recorded later.
spec fn is_latest(entry: Candidate, all: [Candidate], day: Int) -> Bool {
  entry.stop > day and every other in all { other.stop <= day or other.recorded <= entry.recorded }
}

spec fn is_from_latest(witness: Witness, all: [Candidate], day: Int) -> Bool {
  any entry in all { entry.witness == witness and is_latest(entry, all, day) }
}

// Whether `held` has only entries of `all`, including each one that hasn't ended by `day`.
spec fn keeps_in_force(held: [Candidate], all: [Candidate], day: Int) -> Bool {
  (every entry in held { all.has(entry) })
    and every entry in all { entry.stop <= day or held.has(entry) }
}

pub fn InForce.new() -> InForce { InForce {} }

// Forgets every entry, but keeps the memory for the next member's.
pub fn InForce.clear(edit self) {
  claim @started == []

  @leader = none
  @lowest.clear()
  @highest.clear()
  @tidy_size = 0
  @today = earliest_day
  @started = proof_only([])
}

// Adds an entry whose first day is `day`.
pub inline fn InForce.start(edit self, day: Day, take candidate: Candidate) {
  require @today <= day

  claim @started == old @started + [old candidate]

  @today = day
  @started = proof_only(@started + [candidate])
  if @leader is some(leader) and leader.stop > day {
    if candidate.recorded < leader.recorded and candidate.stop <= leader.stop { return }
    @challenge(candidate)
  } else if @lowest.is_empty() {
    @leader = candidate
  } else {
    @leader = none
    @set_aside(candidate)
  }
}

fn InForce.challenge(edit self, take candidate: Candidate) {
  leader = @leader.take() else panic("only a leader is challenged")
  if candidate.recorded > leader.recorded {
    if leader.stop > candidate.stop { @set_aside(leader) }
    @leader = candidate
  } else if candidate.recorded < leader.recorded {
    @set_aside(candidate)
    @leader = leader
  } else {
    @set_aside(candidate)
    @set_aside(leader)
  }
}

fn InForce.set_aside(edit self, take candidate: Candidate) {
  @lowest.push(candidate, lowest_first)
  @highest.push(candidate, highest_first)
}

// Drops the entries that have ended by `day`. Returns the next end point at which the verdict may
// change, or `no_day` if no entry is left. Call this once all of the day's entries have started.
pub inline fn InForce.move_to(edit self, day: Day) -> Int {
  require @today <= day

  claim @started == old @started

  @today = day
  if @leader is some(leader) and leader.stop > day and not @is_overgrown() { return leader.stop }

  @tidy()
}

inline fn InForce.is_overgrown(self) -> Bool { max(@lowest.size, @highest.size) > 2 * @tidy_size }

fn InForce.tidy(edit self) -> Int {
  day = @today
  is_overgrown = @is_overgrown()
  drop_ended(edit @lowest, day, is_overgrown, lowest_first)
  drop_ended(edit @highest, day, is_overgrown, highest_first)
  if is_overgrown { @tidy_size = @lowest.size }
  if @leader is some(leader) and leader.stop > day { return leader.stop }

  @leader = none
  low = @lowest.peek() else return no_day
  high = @highest.peek() else panic("both heaps have the same entries in force")
  stop = min(low.stop, high.stop)
  if @lowest.size == 1 {
    @leader = @lowest.pop(lowest_first)
    @highest.clear()
  }

  stop
}

// The verdict on the day that `move_to` was last given.
pub inline fn InForce.verdict(self) -> Verdict {
  // There's no value only if every entry has ended.
  tested claim (result is :missing) == every entry in @started { entry.stop <= @today }

  // A value comes from one of the latest recorded entries, and none of those disagrees.
  tested claim if result is :settled(winner) { is_from_latest(winner, @started, @today) }
  tested claim if result is :settled(winner) {
    every entry in @started {
      if is_latest(entry, @started, @today) { entry.witness.value == winner.value }
    }
  }

  // A conflict is never a false alarm.
  tested claim if result is :disputed(a, b) {
    a.value != b.value
      and is_from_latest(a, @started, @today)
      and is_from_latest(b, @started, @today)
  }

  if @leader is some(leader) { return :settled(leader.witness) }
  low = @lowest.peek() else return :missing
  high = @highest.peek() else panic("both heaps have the same entries in force")
  if low.witness.value == high.witness.value {
    :settled(low.witness)
  } else {
    :disputed(low.witness, high.witness)
  }
}

fn drop_ended(
  edit heap: Heap<Candidate>,
  day: Day,
  is_overgrown: Bool,
  before: pure fn(Candidate, Candidate) -> Bool,
) {
  proved require is_heap(heap.items(), before), is_strict_weak_order(heap.items(), before)
  claim is_heap(heap.items(), before) and keeps_in_force(heap.items(), old heap.items(), day)
  claim if heap.items().first() is some(top) {
    top.stop > day and is_minimum(top, heap.items(), before)
  }

  if is_overgrown { heap.retain(candidate => candidate.stop > day, before) }
  while heap.peek() is some(top) and top.stop <= day {
    invariant is_heap(heap.items(), before) and keeps_in_force(heap.items(), old heap.items(), day)

    heap.pop(before)
  }
}

fn lowest_first(a: Candidate, b: Candidate) -> Bool {
  if a.recorded != b.recorded { return a.recorded > b.recorded }
  if a.witness.value != b.witness.value { return a.witness.value < b.witness.value }
  a.witness.source < b.witness.source
}

fn highest_first(a: Candidate, b: Candidate) -> Bool {
  if a.recorded != b.recorded { return a.recorded > b.recorded }
  if a.witness.value != b.witness.value { return a.witness.value > b.witness.value }
  a.witness.source < b.witness.source
}
