// The rules of SPEC.md, in the words that the claims use. Nothing here is compiled, and nothing
// here calls the program's code.
//
// Each `proof fn` here is a promise to the user, and has to stay even if nothing calls it.
// The lemmas that are only steps of a proof are in proofs/rules.stet.
import ./decimals
import ./entries { Field, InputRow, Scope, Source }
import ./rounding { Precision }

part proofs/rules

// An entry or a withdrawal, with the line that gave it, wherever its record is.
pub spec data Fact {
  member: List<u8>,
  scope: Scope,
  start: Int,
  stop: Int,
  value: List<u8>,
  recorded: Int,
  source: Source,
}

pub spec fn Fact.of(row: InputRow, source: Source) -> Fact {
  InputRow { member, scope, start, stop, value, recorded } = row
  Fact { member, scope, start, stop, value, recorded, source }
}

pub spec fn Fact.sorts_before(self, other: Fact) -> Bool {
  @member.less(other.member) or (@member == other.member and @start < other.start)
}

pub spec fn Fact.is_for(self, field: Field) -> Bool {
  @scope is :all_fields or @scope == :only(field)
}

pub spec fn Fact.covers(self, day: Int) -> Bool { @start <= day < @stop }

pub spec fn Fact.is_withdrawal(self) -> Bool { @value.size == 0 }

pub spec fn is_any_in_force(all: [Fact], day: Int) -> Bool {
  any fact in all { fact.covers(day) }
}

// Whether `fact` gives a value on the day, and none of `all` withdrew that day later.
pub spec fn stands(fact: Fact, all: [Fact], day: Int) -> Bool {
  fact.covers(day) and not fact.is_withdrawal() and every other in all {
    if other.is_withdrawal() and other.covers(day) { other.recorded <= fact.recorded }
  }
}

pub spec fn is_any_standing(all: [Fact], day: Int) -> Bool {
  opaque

  any fact in all { stands(fact, all, day) }
}

// Whether `fact` is one of `all` that covers the day, and none that does was recorded later.
pub spec fn is_latest(fact: Fact, all: [Fact], day: Int) -> Bool {
  all.has(fact)
    and fact.covers(day)
    and every other in all { not other.covers(day) or other.recorded <= fact.recorded }
}

// Whether a fact that was recorded later covers all of this one's days.
pub spec fn is_overruled(fact: Fact, all: [Fact]) -> Bool {
  any other in all {
    other.recorded > fact.recorded and other.start <= fact.start and fact.stop <= other.stop
  }
}

// Whether `fact` is the first line to give its value, of the latest facts.
pub spec fn is_witness(fact: Fact, all: [Fact], day: Int) -> Bool {
  is_latest(fact, all, day) and every other in all {
    if is_latest(other, all, day) and other.value == fact.value { fact.source <= other.source }
  }
}

// Whether `winner` is one of the latest, and they're all entries with its value.
pub spec fn is_agreed(winner: Fact, all: [Fact], day: Int) -> Bool {
  is_latest(winner, all, day) and every fact in all {
    if is_latest(fact, all, day) { fact.value == winner.value and not fact.is_withdrawal() }
  }
}

// What sources.csv or issues.csv says of a field. It's withdrawn if a withdrawal settles it.
pub spec type Ruling = missing | settled(Fact) | disputed(Fact, Fact)

// `all` is the facts for one field of one member.
pub spec fn Ruling.is_right(self, all: [Fact], day: Int) -> Bool {
  opaque

  match self {
    :missing => not is_any_in_force(all, day)
    :settled(winner) => is_witness(winner, all, day) and every fact in all {
      if is_latest(fact, all, day) { fact.value == winner.value }
    }
    :disputed(low, high) => is_witness(low, all, day)
      and is_witness(high, all, day)
      and low.value != high.value
      and every fact in all {
        if is_latest(fact, all, day) {
          not fact.value.less(low.value) and not high.value.less(fact.value)
        }
      }
  }
}

// What periods.csv says of a field.
pub spec type Content = blank | value(List<u8>) | conflict

pub spec fn shown(value: [u8], precision: Precision?) -> [u8] {
  if precision is some(decimal_places) { decimals.rounded(value, decimal_places) } else { value }
}

// A value is rounded to any `precision`, but only once the latest facts agree on it exactly.
pub spec fn Content.is_right(self, all: [Fact], day: Int, precision: Precision?) -> Bool {
  opaque

  match self {
    :blank => not is_any_standing(all, day)
    :value(value) => any winner in all {
      is_agreed(winner, all, day) and value == shown(winner.value, precision)
    }
    :conflict => any a in all {
      any b in all {
        is_latest(a, all, day) and is_latest(b, all, day) and a.value != b.value
      }
    }
  }
}

pub spec fn Ruling.content(self, precision: Precision?) -> Content {
  match self {
    :missing => :blank
    :settled(winner) => if winner.is_withdrawal() {
      :blank
    } else {
      :value(shown(winner.value, precision))
    }
    :disputed(_, _) => :conflict
  }
}

// A value that was withdrawn doesn't show: some entry gives it that no later withdrawal covers.
pub proof fn withdrawn_value_never_shows(
  value: List<u8>,
  all: [Fact],
  day: Int,
  precision: Precision?,
) {
  require Content.value(value).is_right(all, day, precision)
  claim any fact in all {
    shown(fact.value, precision) == value and stands(fact, all, day)
  }
}

// Only one answer is right, whatever order the facts come in, and however often each does.
// So a disagreement can't pass for a value, nor a value for a conflict.
pub proof fn only_one_content_is_right(
  a: Content,
  b: Content,
  all: [Fact],
  shuffled: [Fact],
  day: Int,
  precision: Precision?,
) {
  require every fact in all { shuffled.has(fact) }, every fact in shuffled { all.has(fact) }
  require a.is_right(all, day, precision), b.is_right(shuffled, day, precision)
  claim a == b
}
