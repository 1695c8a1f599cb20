// Notices a member who has withdrawals and no entry, whose name was probably mistyped.
import ./entries { Source }
import ./history { is_unmatched }
import ./records { Record, fact_at, is_whole }
import ./rules { Fact }

// A member's withdrawals span the days from `start` up to, but not including, `stop`.
pub data Withdrawals { start: Int, stop: Int, first: Source }

// What a member's records have been so far.
pub type Matching = no_records | unmatched(Withdrawals) | matched

pub spec fn Withdrawals.are_right(self, all: [Fact]) -> Bool {
  (every fact in all {
    @start <= fact.start and fact.stop <= @stop and @first <= fact.source
  })
    and (any fact in all { fact.start == @start })
    and (any fact in all { fact.stop == @stop })
    and any fact in all { fact.source == @first }
}

pub spec fn Matching.is_right(self, all: [Fact]) -> Bool {
  opaque

  match self {
    :no_records => all.size == 0
    :unmatched(withdrawals) => is_unmatched(all) and withdrawals.are_right(all)
    :matched => any fact in all { not fact.is_withdrawal() }
  }
}

// Takes the member's next record. Those before it are only for the proof.
pub inline fn Matching.add(edit self, position: Int, _all: ProofOnly<List<Fact>>, packed: [u8]) {
  proved require @is_right(_all), is_whole(packed, position)
  claim @is_right(_all + [fact_at(packed, position)])

  if self is not :matched { self = @after(position, packed) }
}

fn Matching.after(self, position: Int, packed: [u8]) -> Matching {
  if not records.is_withdrawal(packed, position) { return :matched }

  record = Record.at(packed, position)
  (start, stop, source) = (record.start(), record.stop(), record.source(packed))
  :unmatched(earlier) = self else return :unmatched(Withdrawals { start, stop, first: source })
  :unmatched(Withdrawals {
    start: min(earlier.start, start),
    stop: max(earlier.stop, stop),
    first: if source < earlier.first { source } else { earlier.first },
  })
}
