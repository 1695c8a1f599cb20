// What a decimal's text means, and what rounding makes of it, in the words that the claims use.
// Like `rules`, this isn't compiled, and calls none of the program's code.

part proofs/decimals

// Where the point is, or would go.
pub spec fn point_of(number: [u8]) -> Int { number.find('.') else number.size }

// Whether it's digits, with at most one point after the first of them.
pub spec fn is_decimal(number: [u8]) -> Bool {
  point_of(number) > 0 and every i, byte in number { i == point_of(number) or '0' <= byte <= '9' }
}

// Whether it also has no bare point, and no zero that doesn't count.
pub spec fn is_shortest(number: [u8]) -> Bool {
  is_decimal(number)
    and (point_of(number) == 1 or number[0] != '0')
    and (point_of(number) == number.size or number[number.size - 1] is not '0' | '.')
}

pub spec fn place_count(number: [u8]) -> Int { max(number.size - point_of(number) - 1, 0) }

// The digit in a decimal place, counted from 1.
spec fn digit_in(number: [u8], place: Int) -> Int {
  Int(number.get(point_of(number) + place) else '0') - Int('0')
}

// How many whole units of a decimal place the number has. That's exact from its last place on.
pub spec fn units(number: [u8], place: Int) -> Int {
  claim if is_decimal(number) { result >= 0 }

  if place <= 0 { return value_of_digits(number[..point_of(number)], 10) }
  10 * units(number, place - 1) + digit_in(number, place)
}

// Half a unit of one decimal place, in units of a finer one.
spec fn half_unit(place: Int, finer: Int) -> Int {
  decreases finer - place

  if finer <= place + 1 { 5 } else { 10 * half_unit(place, finer - 1) }
}

// Rounding as it's done by hand. The two rules below say what that comes to.
pub spec fn rounded(number: [u8], places: Int) -> [u8] {
  opaque

  end = point_of(number) + 1 + places
  if not (0 <= end < number.size) { return number }
  trimmed(if number[end] >= '5' { plus_one(number[..end]) } else { number[..end] })
}

pub spec fn plus_one(number: [u8]) -> [u8] {
  last = number.last() else return ['1']
  rest = number[..number.size - 1]
  match last {
    '.' => plus_one(rest) + ['.']
    '9' => plus_one(rest) + ['0']
    else => rest + [u8.wrap(last + 1)]
  }
}

pub spec fn trimmed(number: [u8]) -> [u8] {
  if number.last() == '0' { return trimmed(number[..number.size - 1]) }
  if number.last() == '.' { number[..number.size - 1] } else { number }
}

// The result is the nearest number with that many places, and exactly half goes up.
pub proof fn rounds_to_nearest(number: [u8], places: Int) {
  require is_shortest(number), places >= 0
  claim is_shortest(rounded(number, places)) and place_count(rounded(number, places)) <= places
  claim units(rounded(number, places), places) == (units(number, places + 1) + 5) / 10

  end = point_of(number) + 1 + places
  if end < number.size {
    cut = number[..end]
    have_same_units(cut, number, places)
    if number[end] >= '5' {
      one_is_added(cut, places)
      trimming_keeps_units(plus_one(cut), places)
    } else {
      // What's cut off is under half a unit, whatever digits follow.
      trimming_keeps_units(cut, places)
    }
  }
}

// Nobody gains more than half a unit, or loses as much, however finely that's measured.
pub proof fn moves_by_at_most_half(number: [u8], places: Int, finer: Int) {
  require is_shortest(number), 0 <= places < finer
  decreases finer
  claim -half_unit(places, finer)
    < units(rounded(number, places), finer) - units(number, finer)
    <= half_unit(places, finer)

  rounds_to_nearest(number, places)
  if finer > places + 1 { moves_by_at_most_half(number, places, finer - 1) }
}
