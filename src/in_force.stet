// Holds the records in force for one field of one member, and says which of them wins.
// Entries and withdrawals compete alike.
//
// A record is known by its position in `packed`, which is read only to settle a tie.
import ./entries { open_end }
import ./records { Record, fact_at, is_whole, is_within }
import ./rules { Fact, Ruling }

part proofs/in_force

// Later than any day.
pub const no_day = open_end + 1

// In a heap, `value_prefix` is the value's first eight bytes, which settle most ties.
pub data Candidate { position: Int, recorded: Int, stop: Int, value_prefix: u64 = 0 }

// These hold positions. A dispute's are those of its lowest value and its highest. A field is
// withdrawn if it's settled by a withdrawal.
pub type Verdict = missing | settled(Int) | disputed(Int, Int)

// Whether the field has a value or a conflict, which puts the day in a period.
pub inline fn Verdict.is_covering(self, packed: [u8]) -> Bool {
  claim if @is_in(packed) { result == (@meaning(packed).content(none) is not :blank) }

  match self {
    :missing => false
    :settled(winner) => not records.is_withdrawal(packed, winner)
    :disputed(_, _) => true
  }
}

pub spec fn Verdict.is_in(self, packed: [u8]) -> Bool {
  match self {
    :missing => true
    :settled(winner) => is_whole(packed, winner)
    :disputed(low, high) => is_whole(packed, low) and is_whole(packed, high)
  }
}

pub spec fn Verdict.meaning(self, packed: [u8]) -> Ruling {
  match self {
    :missing => :missing
    :settled(winner) => :settled(fact_at(packed, winner))
    :disputed(low, high) => :disputed(fact_at(packed, low), fact_at(packed, high))
  }
}

// The `leader` was recorded later than every other record that's held. A record that a later one
// outlasts can never win and isn't kept, so the leader is usually alone.
//
// The others go in both heaps, with the latest recorded on top. One breaks ties by the lowest
// value and the other by the highest, so the latest of them all agree exactly when the two tops do.
//
// A record that has ended stays until it reaches the top, or until the heaps are over twice their
// `tidy_size`. So each record takes logarithmic time, however many overlap.
//
// For proofs, `started` is every record that was given, kept or not, and `today` the latest day.
pub type InForce {
  pub readonly leader: Candidate? = none,
  lowest: Heap<Candidate> = Heap(),
  highest: Heap<Candidate> = Heap(),
  tidy_size: Size = 0,
  pub readonly started: ProofOnly<List<Fact>> = proof_only([]),
  pub readonly today: ProofOnly<Int> = proof_only(0),
}

pub fn InForce.new() -> InForce { InForce {} }

// Starts the proofs' history again for another member. Nothing of the last one is held by then.
pub inline fn InForce.restart(edit self, _day: Int) {
  @started = proof_only([])
  @today = proof_only(_day)
}

// Adds a record whose first day is `day`. Days have to come in order, here and in `move_to`.
// Returns false if the record can never win, and so changes nothing.
pub inline fn InForce.start(edit self, day: Int, candidate: Candidate, packed: [u8]) -> Bool {
  spec fact = fact_at(packed, candidate.position)
  proved require @is_sound(packed), @can_start(day, candidate, packed)
  claim @is_sound(packed) and @started == old @started + [fact] and @today == day
  claim if result and @leader is some(leader) { leader.stop > day }

  // A record is dropped only if one that was recorded later covers all of its days.
  claim if not result {
    rules.is_overruled(fact, old @started) and @leader == old @leader
  }

  // A candidate that was recorded after the top of a heap is later than every record in force.
  proof later_outranks(:lowest)
  proof top_matches_all(@lowest.items(), :lowest, packed)
  if @leader is some(leader) and leader.stop > day {
    return @challenge(day, leader, candidate, packed)
  }

  if @lowest.peek() is some(top) and candidate.recorded <= top.recorded {
    @leader = none
    @set_aside(candidate, packed)
  } else {
    @leader = candidate
  }

  @note(day, candidate, packed)
  prove @stands_for_all(@lowest.items(), :lowest, packed)
  prove @stands_for_all(@highest.items(), :highest, packed)
  true
}

// Adds the record to the proofs' history.
inline fn InForce.note(edit self, _day: Int, _candidate: Candidate, _packed: [u8]) {
  @started = proof_only(@started + [fact_at(_packed, _candidate.position)])
  @today = proof_only(_day)
}

// If only one record is held and it stops on `day`, this puts the candidate in its place, and
// returns true.
pub inline fn InForce.hand_over(edit self, day: Int, candidate: Candidate, packed: [u8]) -> Bool {
  spec fact = fact_at(packed, candidate.position)
  proved require @is_sound(packed), @can_start(day, candidate, packed)
  claim if not result { identical(self, old self) }
  claim if result {
    @is_sound(packed) and @started == old @started + [fact] and @today == day
  }

  claim if result { (old @leader) is some(ended) and ended.stop == day }

  // The candidate then wins on each of its days, as far as the records so far go.
  claim if result {
    every later in day..candidate.stop { Ruling.settled(fact).is_right(@started, later) }
  }

  if not (@leader is some(leader) and leader.stop == day and @lowest.is_empty()) { return false }
  @leader = candidate
  @note(day, candidate, packed)
  true
}

// This is `start`, for when the leader is still in force.
inline fn InForce.challenge(
  edit self,
  day: Int,
  leader: Candidate,
  candidate: Candidate,
  packed: [u8],
) -> Bool {
  spec fact = fact_at(packed, candidate.position)
  proved require @is_sound(packed), @can_start(day, candidate, packed)
  proved require @leader == leader, leader.stop > day
  claim @is_sound(packed) and @started == old @started + [fact] and @today == day
  claim if @leader is some(next) { next.stop > day }
  claim if not result {
    rules.is_overruled(fact, old @started) and @leader == old @leader
  }

  // Whatever the leader stood for ranks below it, and so below a record that beats or matches it.
  proof {
    later_outranks(:lowest)
    later_outranks(:highest)
    outranks_is_an_order(:lowest)
    outranks_is_an_order(:highest)
  }

  @note(day, candidate, packed)
  if candidate.recorded < leader.recorded and candidate.stop <= leader.stop { return false }

  if candidate.recorded > leader.recorded {
    if leader.stop > candidate.stop { @set_aside(leader, packed) }
    @leader = candidate
  } else {
    @set_aside(candidate, packed)
    if candidate.recorded == leader.recorded {
      @set_aside(leader, packed)
      @leader = none
    }
  }

  prove @stands_for_all(@lowest.items(), :lowest, packed)
  prove @stands_for_all(@highest.items(), :highest, packed)
  true
}

fn InForce.set_aside(edit self, candidate: Candidate, packed: [u8]) {
  spec fact = fact_at(packed, candidate.position)
  proved require is_ranked(@lowest.items(), :lowest, packed),
    is_ranked(@highest.items(), :highest, packed)
  proved require candidate.is_in(packed)
  claim takes_in(old @lowest.items(), @lowest.items(), fact, :lowest, packed)
  claim takes_in(old @highest.items(), @highest.items(), fact, :highest, packed)

  value = Record.at(packed, candidate.position).value(packed)
  rival = Candidate { ..candidate, value_prefix: packed_prefix(value) }
  offer(edit @lowest, rival, :lowest, packed)
  offer(edit @highest, rival, :highest, packed)
}

inline fn packed_prefix(value: [u8]) -> u64 {
  claim is_packed_prefix(result, value)

  value.load_le64_padded().swap_bytes()
}

// Leaves out a candidate that could never reach the top.
inline fn offer(edit heap: Heap<Candidate>, candidate: Candidate, tie: Tie, packed: [u8]) {
  proved require is_ranked(heap.items(), tie, packed), candidate.is_rival_in(packed)
  claim takes_in(old heap.items(), heap.items(), fact_at(packed, candidate.position), tie, packed)

  if heap.peek() is some(top)
      and top.stop >= candidate.stop
      and comes_first(top, candidate, tie, packed) {
    return
  }

  push(edit heap, candidate, tie, packed)
}

inline fn push(edit heap: Heap<Candidate>, candidate: Candidate, tie: Tie, packed: [u8]) {
  proved require is_ranked(heap.items(), tie, packed), candidate.is_rival_in(packed)
  claim is_ranked(heap.items(), tie, packed)
  claim is_permutation(heap.items(), old heap.items() + [candidate])

  proof heap_order_is_rank(heap.items(), tie, packed)
  proof heap_order_is_rank(heap.items() + [candidate], tie, packed)
  heap.push(candidate, (a, b) => comes_first(a, b, tie, packed))

  // The heap keeps its own order, which is that of rank.
  prove is_heap(heap.items(), (a, b) => comes_first(a, b, tie, packed))
  proof heap_order_is_rank(heap.items(), tie, packed)
}

inline fn pop(edit heap: Heap<Candidate>, tie: Tie, packed: [u8]) {
  proved require is_ranked(heap.items(), tie, packed), heap.size > 0
  claim is_ranked(heap.items(), tie, packed)
  claim is_permutation(heap.items() + [old heap.items()[0]], old heap.items())

  proof heap_order_is_rank(heap.items(), tie, packed)
  heap.pop((a, b) => comes_first(a, b, tie, packed))

  // The heap keeps its own order, which is that of rank.
  prove is_heap(heap.items(), (a, b) => comes_first(a, b, tie, packed))
  proof heap_order_is_rank(heap.items(), tie, packed)
}

// About how many records are held, and at least half as many.
pub fn InForce.size(self) -> Int { Int(@leader is not none) + max(@lowest.size, @highest.size) }

// Drops the records that have ended by `day`. Returns the next end point at which the verdict may
// change, or `no_day` if no record is left. Call this once all of the day's records have started.
pub inline fn InForce.move_to(edit self, day: Int, packed: [u8]) -> Int {
  proved require @is_sound(packed), @today <= day < no_day
  claim @is_sound(packed) and @started == old @started and @today == day
  claim @is_tidy_until(result)

  // The verdict is right on every day before the one that's returned.
  claim every later in day..result { @ruling(packed).is_right(@started, later) }

  // There's no such day, and no value, exactly when every record has ended.
  claim (result == no_day) == every fact in @started { fact.stop <= day }
  claim day < result <= no_day and (result == no_day) == (@ruling(packed) is :missing)

  due = if @leader is some(leader) and leader.stop > day and @lowest.is_empty() {
    @today = proof_only(day)
    leader.stop
  } else {
    @tidy(day, packed)
  }

  proof ruling_lasts(self, due, packed)
  due
}

fn InForce.tidy(edit self, day: Int, packed: [u8]) -> Int {
  proved require @is_sound(packed), @today <= day
  claim @is_sound(packed) and @is_tidy_until(result) and @today == day

  // Ended records don't pile up. The limit only ever becomes twice a count of records in force.
  claim max(@lowest.size, @highest.size) <= 2 * @tidy_size
  claim @tidy_size == old @tidy_size
    or @tidy_size
      == max(count_in_force(old @lowest.items(), day), count_in_force(old @highest.items(), day))

  @today = proof_only(day)
  is_overgrown = max(@lowest.size, @highest.size) > 2 * @tidy_size
  drop_ended(edit @lowest, day, is_overgrown, :lowest, packed)
  drop_ended(edit @highest, day, is_overgrown, :highest, packed)
  if is_overgrown { @tidy_size = max(@lowest.size, @highest.size) }
  prove @stands_for_all(@lowest.items(), :lowest, packed)
  prove @stands_for_all(@highest.items(), :highest, packed)
  if @leader is some(leader) and leader.stop > day { return leader.stop }

  @leader = none
  low = copy (@lowest.peek() else return no_day)
  high = @top_of_highest()
  if low != high or @lowest.size > 1 or @highest.size > 1 { return min(low.stop, high.stop) }

  @leader = low
  @lowest.clear()
  @highest.clear()
  low.stop
}

fn InForce.top_of_highest(self) -> Candidate {
  @highest.peek() else panic("both heaps have a record that ends last")
}

// The verdict on the day that `move_to` was last given.
pub inline fn InForce.verdict(self, packed: [u8]) -> Verdict {
  proved require @is_sound(packed)
  claim result.is_in(packed) and result.meaning(packed) == @ruling(packed)

  if @leader is some(leader) { :settled(leader.position) } else { @verdict_of_heaps(packed) }
}

fn InForce.verdict_of_heaps(self, packed: [u8]) -> Verdict {
  low = (@lowest.peek() else return :missing).position
  high = @top_of_highest().position
  if records.have_same_value(packed, low, high) { :settled(low) } else { :disputed(low, high) }
}

// Follows the records to new positions.
pub fn InForce.relocate(edit self, edit move: records.Move, packed: [u8]) {
  proved require @is_sound(packed), move.is_from(packed)
  claim move.is_from(packed) and is_within(old move.kept, move.kept)
  claim @is_sound(move.kept) and @started == old @started and @today == old @today
  claim @leader?.stop == (old @leader)?.stop and @is_empty() == (old self).is_empty()

  if edit @leader is some(leader) { leader.position = move.keep(packed, leader.position) }
  @lowest = relocated(@lowest, :lowest, edit move, packed)
  spec with_lowest = move.kept
  @highest = relocated(@highest, :highest, edit move, packed)
  proof stays_ranked(@lowest.items(), :lowest, with_lowest, move.kept)
}

fn relocated(
  heap: Heap<Candidate>,
  tie: Tie,
  edit move: records.Move,
  packed: [u8],
) -> Heap<Candidate> {
  proved require is_ranked(heap.items(), tie, packed), move.is_from(packed)
  claim move.is_from(packed) and is_within(old move.kept, move.kept)
  claim is_ranked(result.items(), tie, move.kept) and result.size == heap.size
  claim are_alike(heap.items(), packed, result.items(), move.kept)

  var moved = List<Candidate>()
  moved.reserve_exact(heap.size)
  for done, rival in heap.unordered() {
    invariant move.is_from(packed) and is_within(old move.kept, move.kept) and moved.size == done
    invariant every i in 0..done {
      moved[i].is_rival_in(move.kept)
        and fact_at(move.kept, moved[i].position) == fact_at(packed, heap.items()[i].position)
    }

    moved.push(Candidate { ..rival, position: move.keep(packed, rival.position) })
  }

  heap_of(moved, tie, move.kept)
}

fn heap_of(take rivals: List<Candidate>, tie: Tie, packed: [u8]) -> Heap<Candidate> {
  proved require every rival in rivals { rival.is_rival_in(packed) }
  claim is_ranked(result.items(), tie, packed) and is_permutation(result.items(), rivals)

  proof heap_order_is_rank(rivals, tie, packed)
  heap = Heap.of(rivals, (a, b) => comes_first(a, b, tie, packed))
  proof heap_order_is_rank(heap.items(), tie, packed)
  heap
}

inline fn drop_ended(
  edit heap: Heap<Candidate>,
  day: Int,
  is_overgrown: Bool,
  tie: Tie,
  packed: [u8],
) {
  proved require is_ranked(heap.items(), tie, packed)
  claim is_ranked(heap.items(), tie, packed) and keeps_in_force(heap.items(), old heap.items(), day)
  claim if heap.items().first() is some(top) { top.stop > day }
  claim if is_overgrown {
    heap.size == count_in_force(old heap.items(), day)
  } else {
    heap.size <= old heap.size
  }

  proof outranks_is_an_order(tie)
  if not is_overgrown {
    // Past this many pops, one pass over the heap is quicker.
    for _ in 0..heap.size / 64 + 3 {
      invariant is_ranked(heap.items(), tie, packed)
      invariant heap.size <= old heap.size
      invariant keeps_in_force(heap.items(), old heap.items(), day)

      if not (heap.peek() is some(top) and top.stop <= day) { return }
      pop(edit heap, tie, packed)
    }
  }

  proof heap_order_is_rank(heap.items(), tie, packed)
  heap.retain(candidate => candidate.stop > day, (a, b) => comes_first(a, b, tie, packed))
  proof heap_order_is_rank(heap.items(), tie, packed)
}

// Which value wins among records that are equally recent.
type Tie = lowest | highest

inline fn comes_first(a: Candidate, b: Candidate, tie: Tie, packed: [u8]) -> Bool {
  claim if a.is_rival_in(packed) and b.is_rival_in(packed) {
    result == ranks_first(a, b, tie, packed)
  }

  proof if a.is_rival_in(packed) and b.is_rival_in(packed) {
    (value, other) = (fact_at(packed, a.position).value, fact_at(packed, b.position).value)
    prefixes_sort_as_values(a.value_prefix, value, b.value_prefix, other)
    prefixes_sort_as_values(b.value_prefix, other, a.value_prefix, value)
  }

  if a.recorded != b.recorded { return a.recorded > b.recorded }
  if a.value_prefix != b.value_prefix {
    return (a.value_prefix < b.value_prefix) == (tie is :lowest)
  }

  wins_tie(a.position, b.position, tie, packed)
}

fn wins_tie(position: Int, other_position: Int, tie: Tie, packed: [u8]) -> Bool {
  (a, b) = (Record.at(packed, position), Record.at(packed, other_position))
  if a.value(packed) == b.value(packed) { return a.source(packed) < b.source(packed) }
  a.value(packed).less(b.value(packed)) == (tie is :lowest)
}
