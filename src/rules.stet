// The rules of SPEC.md, in the words that the claims use. Nothing here is compiled, and nothing
// here calls the program's code.
import ./entries { Entry, Field, Source }

// An entry with the line that gave it, wherever its record is.
pub spec data Fact {
  member: List<u8>,
  field: Field,
  start: Int,
  stop: Int,
  value: List<u8>,
  recorded: Int,
  source: Source,
}

pub spec fn Fact.of(entry: Entry, source: Source) -> Fact {
  Entry { member, field, start, stop, value, recorded } = entry
  Fact { member, field, start, stop, value, recorded, source }
}

pub spec fn Fact.sorts_before(self, other: Fact) -> Bool {
  @member.less(other.member) or (@member == other.member and @start < other.start)
}
