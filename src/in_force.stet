// Holds the entries in force for one field of one member, and says which of them wins.
import ./entries { Day, Source, earliest_day }
import ./value { Value }

// A value, and the line that gave it.
pub data Witness { value: Value, source: Source }

pub data Candidate { witness: Witness, recorded: Int, stop: Day }

pub type Verdict = missing | settled(Witness) | disputed(Witness, Witness)

// Both heaps have every entry, with the latest recorded on top. One breaks ties by the lowest value
// and the other by the highest, so the latest entries all agree exactly when the two tops do.
//
// An entry that has ended stays until it reaches the top, or until such entries outnumber the
// `count` that are in force. So each point takes logarithmic time, however many entries overlap.
//
// `started` is every entry that was given, for proofs, and `today` is the day of the last verdict.
pub type InForce {
  lowest: Heap<Candidate> = Heap(),
  highest: Heap<Candidate> = Heap(),
  count: Size = 0,
  today: Day = earliest_day,
  started: ProofOnly<List<Candidate>> = proof_only([]),
}
  claim is_heap(@lowest.items(), lowest_first) and is_heap(@highest.items(), highest_first)
  claim keeps_in_force(@lowest.items(), @started, @today)
  claim keeps_in_force(@highest.items(), @started, @today)

// Whether `held` has only entries of `all`, including each one that hasn't ended by `day`.
spec fn keeps_in_force(held: [Candidate], all: [Candidate], day: Int) -> Bool {
  (every entry in held { all.has(entry) })
    and every entry in all { entry.stop <= day or held.has(entry) }
}

// Whether `entry` is in force on `day`, and none that's in force was recorded later.
spec fn is_latest(entry: Candidate, all: [Candidate], day: Int) -> Bool {
  entry.stop > day and every other in all { other.stop <= day or other.recorded <= entry.recorded }
}

spec fn is_from_latest(witness: Witness, all: [Candidate], day: Int) -> Bool {
  any entry in all { entry.witness == witness and is_latest(entry, all, day) }
}

pub fn InForce.new() -> InForce { InForce {} }

// Forgets every entry, but keeps the memory for the next member's.
pub fn InForce.clear(edit self) {
  claim @started == []

  @lowest.clear()
  @highest.clear()
  @count = 0
  @today = earliest_day
  @started = proof_only([])
}

pub fn InForce.is_empty(self) -> Bool { @count == 0 }

pub fn InForce.start(edit self, take candidate: Candidate) {
  claim @started == old @started + [old candidate]

  @started = proof_only(@started + [candidate])
  @lowest.push(candidate, lowest_first)
  @highest.push(candidate, highest_first)
  @count += 1
}

// Notes that one entry has reached its end point.
pub fn InForce.end(edit self) {
  claim @started == old @started

  @count -= 1
}

// Call this once all of the day's points have been applied.
pub fn InForce.verdict(edit self, day: Day) -> Verdict {
  require @today <= day

  claim @started == old @started

  // There's no value only if every entry has ended.
  claim (result is :missing) == every entry in @started { entry.stop <= day }

  // A value comes from one of the latest recorded entries, and none of those disagrees.
  claim if result is :settled(winner) { is_from_latest(winner, @started, day) }
  claim if result is :settled(winner) {
    every entry in @started {
      if is_latest(entry, @started, day) { entry.witness.value == winner.value }
    }
  }

  // A conflict is never a false alarm.
  claim if result is :disputed(a, b) {
    a.value != b.value and is_from_latest(a, @started, day) and is_from_latest(b, @started, day)
  }

  @today = day
  drop_ended(edit @lowest, day, @count, lowest_first)
  drop_ended(edit @highest, day, @count, highest_first)

  low = @lowest.peek() else return :missing
  high = @highest.peek() else panic("both heaps have every entry in force")

  // No entry in force comes before either top, so both tops are among the latest recorded.
  prove low.stop > day and high.stop > day
  prove every entry in @started {
    if entry.stop > day { not lowest_first(entry, low) }
  }

  prove every entry in @started {
    if entry.stop > day { not highest_first(entry, high) }
  }

  prove @started.has(low) and is_latest(low, @started, day)
  prove @started.has(high) and is_latest(high, @started, day)

  if low.witness.value == high.witness.value {
    :settled(low.witness)
  } else {
    :disputed(low.witness, high.witness)
  }
}

fn drop_ended(
  edit heap: Heap<Candidate>,
  day: Day,
  count: Size,
  before: pure fn(Candidate, Candidate) -> Bool,
) {
  proved require is_heap(heap.items(), before), is_strict_weak_order(heap.items(), before)
  claim is_heap(heap.items(), before) and keeps_in_force(heap.items(), old heap.items(), day)
  claim if heap.items().first() is some(top) {
    top.stop > day and is_minimum(top, heap.items(), before)
  }

  if heap.size - count > count { heap.retain(candidate => candidate.stop > day, before) }
  while heap.peek() is some(top) and top.stop <= day {
    invariant is_heap(heap.items(), before) and keeps_in_force(heap.items(), old heap.items(), day)

    heap.pop(before)
  }
}

fn lowest_first(a: Candidate, b: Candidate) -> Bool {
  if a.recorded != b.recorded { return a.recorded > b.recorded }
  if a.witness.value != b.witness.value { return a.witness.value < b.witness.value }
  a.witness.source < b.witness.source
}

fn highest_first(a: Candidate, b: Candidate) -> Bool {
  if a.recorded != b.recorded { return a.recorded > b.recorded }
  if a.witness.value != b.witness.value { return a.witness.value > b.witness.value }
  a.witness.source < b.witness.source
}
