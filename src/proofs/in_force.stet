part of in_force

// Whether the candidate is that of the record at its position.
pub spec fn Candidate.is_in(self, packed: [u8]) -> Bool {
  fact = fact_at(packed, @position)
  is_whole(packed, @position) and @recorded == fact.recorded and @stop == fact.stop
}

spec fn Candidate.is_rival_in(self, packed: [u8]) -> Bool {
  @is_in(packed) and is_packed_prefix(@value_prefix, fact_at(packed, @position).value)
}

spec fn is_packed_prefix(prefix: u64, value: [u8]) -> Bool {
  opaque

  every k in 0..8 { u8.wrap(prefix >> (56 - 8 * k)) == (value.get(k) else 0) }
}

proof fn prefixes_sort_as_values(prefix: u64, value: [u8], other_prefix: u64, other: [u8]) {
  require is_packed_prefix(prefix, value), is_packed_prefix(other_prefix, other)
  claim if prefix < other_prefix { value.less(other) }

  if prefix < other_prefix {
    at = Int((prefix ^ other_prefix).leading_zeros()) / 8
    prove u8.wrap(prefix >> (56 - 8 * at)) < u8.wrap(other_prefix >> (56 - 8 * at)) by bits
    prove every k in 0..8 {
      if k < at {
        u8.wrap(prefix >> (56 - 8 * k)) == u8.wrap(other_prefix >> (56 - 8 * k))
      }
    } by bits

    prove (value.get(at) else 0) < (other.get(at) else 0)
  }
}

// The order of a heap.
spec fn outranks(a: Fact, b: Fact, tie: Tie) -> Bool {
  opaque

  if a.recorded != b.recorded { return a.recorded > b.recorded }
  if a.value == b.value { return a.source < b.source }
  if tie is :lowest { a.value.less(b.value) } else { b.value.less(a.value) }
}

proof fn outranks_is_an_order(tie: Tie) {
  claim every a: Fact {
    every b: Fact { not (outranks(a, b, tie) and outranks(b, a, tie)) }
  }

  claim every a: Fact {
    every b: Fact {
      every c: Fact {
        not outranks(a, c, tie) or outranks(a, b, tie) or outranks(b, c, tie)
      }
    }
  }
}

spec fn ranks_first(a: Candidate, b: Candidate, tie: Tie, packed: [u8]) -> Bool {
  outranks(fact_at(packed, a.position), fact_at(packed, b.position), tie)
}

spec fn is_ranked(rivals: [Candidate], tie: Tie, packed: [u8]) -> Bool {
  opaque

  claim if result {
    every rival in rivals { rival.is_rival_in(packed) }
  }

  (every rival in rivals { rival.is_rival_in(packed) })
    and is_heap(rivals, (a, b) => ranks_first(a, b, tie, packed))
}

// So the comparison that the heaps are given is a valid one, and keeps them in order of rank.
proof fn heap_order_is_rank(rivals: [Candidate], tie: Tie, packed: [u8]) {
  require every rival in rivals { rival.is_rival_in(packed) }
  claim every a in rivals {
    every b in rivals { comes_first(a, b, tie, packed) returns _ }
  }

  claim is_strict_weak_order(rivals, (a, b) => comes_first(a, b, tie, packed))
  claim is_heap(rivals, (a, b) => comes_first(a, b, tie, packed)) == is_ranked(rivals, tie, packed)
}

// Whether one of the rivals lasts as long as `fact` and ranks as high, so that it isn't needed.
spec fn is_matched(fact: Fact, rivals: [Candidate], tie: Tie, packed: [u8]) -> Bool {
  opaque

  any rival in rivals {
    rival.stop >= fact.stop and not outranks(fact, fact_at(packed, rival.position), tie)
  }
}

// Whether `kept` has only items of `all`, including each one that hasn't ended by `day`.
spec fn keeps_in_force(kept: [Candidate], all: [Candidate], day: Int) -> Bool {
  (every rival in kept { all.has(rival) })
    and every rival in all { rival.stop <= day or kept.has(rival) }
}

spec fn count_in_force(rivals: [Candidate], day: Int) -> Int {
  rivals.count(rival => rival.stop > day)
}

// Whether what's held is enough to judge all that have started, on any day from `today` on.
pub spec fn InForce.is_sound(self, packed: [u8]) -> Bool {
  opaque

  (every fact in @started { fact.start <= @today and fact.stop < no_day })
    and (if @leader is some(leader) {
      leader.is_in(packed) and @started.has(fact_at(packed, leader.position))
    })
    and @stands_for_all(@lowest.items(), :lowest, packed)
    and @stands_for_all(@highest.items(), :highest, packed)
}

// No record in force outranks the leader, and each that outlasts it is matched in the heap.
spec fn InForce.stands_for_all(self, rivals: [Candidate], tie: Tie, packed: [u8]) -> Bool {
  is_ranked(rivals, tie, packed)
    and (every rival in rivals { @started.has(fact_at(packed, rival.position)) })
    and every fact in @started {
      if fact.stop > @today {
        if @leader is some(leader) and leader.stop > @today {
          not outranks(fact, fact_at(packed, leader.position), tie)
            and (fact.stop <= leader.stop or is_matched(fact, rivals, tie, packed))
        } else {
          is_matched(fact, rivals, tie, packed)
        }
      }
    }
}

pub spec fn InForce.is_empty(self) -> Bool {
  @leader is none and @lowest.size == 0 and @highest.size == 0
}

// Whether the candidate can be the next to start, on `day`.
pub spec fn InForce.can_start(self, day: Int, candidate: Candidate, packed: [u8]) -> Bool {
  candidate.is_in(packed)
    and fact_at(packed, candidate.position).start == day
    and @today <= day < candidate.stop < no_day
}

// What `verdict` would say.
pub spec fn InForce.ruling(self, packed: [u8]) -> Ruling {
  opaque

  if @leader is some(leader) { return :settled(fact_at(packed, leader.position)) }
  low = @lowest.items().first() else return :missing
  high = @highest.items().first() else return :missing
  ruling_of_tops(fact_at(packed, low.position), fact_at(packed, high.position))
}

spec fn ruling_of_tops(low: Fact, high: Fact) -> Ruling {
  if low.value == high.value { :settled(low) } else { :disputed(low, high) }
}

// Whether `top` is in force on the day, and none that is outranks it.
spec fn is_top(top: Fact, all: [Fact], day: Int, tie: Tie) -> Bool {
  all.has(top)
    and top.covers(day)
    and every fact in all { not (fact.covers(day) and outranks(fact, top, tie)) }
}

// Both tops are among the latest facts, and every other's value is between theirs.
proof fn tops_decide(low: Fact, high: Fact, all: [Fact], day: Int) {
  require is_top(low, all, day, :lowest), is_top(high, all, day, :highest)
  claim ruling_of_tops(low, high).is_right(all, day)
}

proof fn top_matches_all(rivals: [Candidate], tie: Tie, packed: [u8]) {
  require is_ranked(rivals, tie, packed)
  claim every fact: Fact {
    if is_matched(fact, rivals, tie, packed) {
      rivals.size > 0 and not outranks(fact, fact_at(packed, rivals[0].position), tie)
    }
  }
}

proof fn later_outranks(tie: Tie) {
  claim every a: Fact {
    every b: Fact {
      if a.recorded != b.recorded { outranks(a, b, tie) == (a.recorded > b.recorded) }
    }
  }
}

// Whether `after` is the heap `before` once `added` has been set aside.
spec fn takes_in(
  before: [Candidate],
  after: [Candidate],
  added: Fact,
  tie: Tie,
  packed: [u8],
) -> Bool {
  is_ranked(after, tie, packed)
    and (every fact: Fact {
      if is_matched(fact, before, tie, packed) { is_matched(fact, after, tie, packed) }
    })
    and (every fact: Fact {
      if fact.stop <= added.stop and not outranks(fact, added, tie) {
        is_matched(fact, after, tie, packed)
      }
    })
    and every rival in after {
      before.has(rival) or fact_at(packed, rival.position) == added
    }
}

// Whether the records that give the verdict are in force, and `due` is when the first of them ends.
pub spec fn InForce.is_tidy_until(self, due: Int) -> Bool {
  if @leader is some(leader) { return @today < due and due == leader.stop }
  if @lowest.size == 0 or @highest.size == 0 { return @is_empty() and due == no_day }
  @today < due and due == min(@lowest.items()[0].stop, @highest.items()[0].stop)
}

pub proof fn ruling_lasts(held: InForce, due: Int, packed: [u8]) {
  require held.is_sound(packed), held.is_tidy_until(due)
  claim every day in held.today..due { held.ruling(packed).is_right(held.started, day) }
  claim (due == no_day) == every fact in held.started { fact.stop <= held.today }
  claim due <= no_day and (due == no_day) == (held.ruling(packed) is :missing)

  if held.leader is some(leader) {} else {
    if not held.is_empty() {
      low = fact_at(packed, held.lowest.items()[0].position)
      high = fact_at(packed, held.highest.items()[0].position)
      top_matches_all(held.lowest.items(), :lowest, packed)
      top_matches_all(held.highest.items(), :highest, packed)
      prove every day in held.today..due {
        ruling_of_tops(low, high).is_right(held.started, day)
      } by {
        tops_decide(low, high, held.started, day)
      }
    }
  }
}

proof fn stays_ranked(rivals: [Candidate], tie: Tie, packed: [u8], other: [u8]) {
  require is_ranked(rivals, tie, packed), is_within(packed, other)
  claim is_ranked(rivals, tie, other)
  claim every rival in rivals {
    fact_at(other, rival.position) == fact_at(packed, rival.position)
  }
}

// Whether two heaps have the same facts, each in its own list of records.
spec fn are_alike(rivals: [Candidate], packed: [u8], moved: [Candidate], other: [u8]) -> Bool {
  (every a in rivals {
    any b in moved { fact_at(other, b.position) == fact_at(packed, a.position) }
  })
    and every b in moved {
      any a in rivals { fact_at(other, b.position) == fact_at(packed, a.position) }
    }
}

pub proof fn stays_sound(held: InForce, packed: [u8], other: [u8]) {
  require held.is_sound(packed), is_within(packed, other)
  claim held.is_sound(other)

  stays_ranked(held.lowest.items(), :lowest, packed, other)
}
