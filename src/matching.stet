// Notices a member who has withdrawals and no entry, whose name was probably mistyped.
import ./entries { Source }
import ./records { Record }

// A member's withdrawals span the days from `start` up to, but not including, `stop`.
pub data Withdrawals { start: Int, stop: Int, first: Source }

// What a member's records have been so far.
pub type Matching = no_records | unmatched(Withdrawals) | matched

pub inline fn Matching.add(edit self, position: Int, packed: [u8]) {
  if self is not :matched { self = @after(position, packed) }
}

fn Matching.after(self, position: Int, packed: [u8]) -> Matching {
  if not records.is_withdrawal(packed, position) { return :matched }

  record = Record.at(packed, position)
  (start, stop, source) = (record.start(), record.stop(), record.source(packed))
  :unmatched(earlier) = self else return :unmatched(Withdrawals { start, stop, first: source })
  :unmatched(Withdrawals {
    start: min(earlier.start, start),
    stop: max(earlier.stop, stop),
    first: if source < earlier.first { source } else { earlier.first },
  })
}
