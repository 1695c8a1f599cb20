// Holds the entries in force for one field of one member, and says which of them wins.
import ./entries { Day, Source }
import ./value { Value }

// A value, and the line that gave it.
pub data Witness { value: Value, source: Source }

pub data Candidate { witness: Witness, recorded: Int, stop: Day }

pub type Verdict = missing | settled(Witness) | disputed(Witness, Witness)

// Both heaps have every entry, with the latest recorded on top. One breaks ties by the lowest value
// and the other by the highest, so the latest entries all agree exactly when the two tops do.
//
// An entry that has ended stays until it reaches the top, or until such entries outnumber the
// `count` that are in force. So each point takes logarithmic time, however many entries overlap.
pub type InForce {
  lowest: Heap<Candidate> = Heap(),
  highest: Heap<Candidate> = Heap(),
  count: Size = 0,
}

pub fn InForce.new() -> InForce { InForce {} }

pub fn InForce.is_empty(self) -> Bool { @count == 0 }

pub fn InForce.start(edit self, take candidate: Candidate) {
  @lowest.push(candidate, lowest_first)
  @highest.push(candidate, highest_first)
  @count += 1
}

// Notes that one entry has reached its end point.
pub fn InForce.end(edit self) { @count -= 1 }

// Call this once all of the day's points have been applied.
pub fn InForce.verdict(edit self, day: Day) -> Verdict {
  drop_ended(edit @lowest, day, @count, lowest_first)
  drop_ended(edit @highest, day, @count, highest_first)

  low = @lowest.peek() else return :missing
  high = @highest.peek() else panic("both heaps have every entry in force")
  if low.witness.value == high.witness.value {
    :settled(low.witness)
  } else {
    :disputed(low.witness, high.witness)
  }
}

fn drop_ended(
  edit heap: Heap<Candidate>,
  day: Day,
  count: Size,
  before: fn(Candidate, Candidate) -> Bool,
) {
  while heap.peek() is some(top) and top.stop <= day { heap.pop(before) }
  if heap.size - count > count { heap.retain(candidate => candidate.stop > day, before) }
}

fn lowest_first(a: Candidate, b: Candidate) -> Bool {
  if a.recorded != b.recorded { return a.recorded > b.recorded }
  if a.witness.value != b.witness.value { return a.witness.value < b.witness.value }
  a.witness.source < b.witness.source
}

fn highest_first(a: Candidate, b: Candidate) -> Bool {
  if a.recorded != b.recorded { return a.recorded > b.recorded }
  if a.witness.value != b.witness.value { return a.witness.value > b.witness.value }
  a.witness.source < b.witness.source
}
