part of decimals

proof fn have_same_units(a: [u8], b: [u8], place: Int) {
  require a[..point_of(a)] == b[..point_of(b)]
  require every k in 1..=place { digit_in(a, k) == digit_in(b, k) }
  decreases place
  claim units(a, place) == units(b, place)

  if place > 0 { have_same_units(a, b, place - 1) }
}

proof fn one_is_added_to_whole(whole: [u8]) {
  spec sum = plus_one(whole)

  require every byte in whole { '0' <= byte <= '9' }
  decreases whole.size

  claim sum.size > 0 and every byte in sum { '0' <= byte <= '9' }
  claim value_of_digits(sum, 10) == value_of_digits(whole, 10) + 1
  claim if whole.size <= 1 or whole[0] != '0' { sum[0] != '0' }

  if whole.last() == '9' { one_is_added_to_whole(whole[..whole.size - 1]) }
}

// Whether it has a point, just so many digits after that, and no zero that doesn't count before it.
spec fn has_places(number: [u8], places: Int) -> Bool {
  is_decimal(number)
    and 0 <= places
    and number.size == point_of(number) + 1 + places
    and (point_of(number) == 1 or number[0] != '0')
}

proof fn digit_is_appended(number: [u8], places: Int, digit: u8) {
  require has_places(number, places), '0' <= digit <= '9'
  claim has_places(number + [digit], places + 1)
  claim units(number + [digit], places + 1) == 10 * units(number, places) + Int(digit) - Int('0')
}

proof fn one_is_added(number: [u8], places: Int) {
  require has_places(number, places)
  decreases places
  claim has_places(plus_one(number), places)
  claim units(plus_one(number), places) == units(number, places) + 1

  (rest, last) = (number[..number.size - 1], number[number.size - 1])
  if places == 0 {
    one_is_added_to_whole(rest)
  } else {
    have_same_units(rest, number, places - 1)
    if last == '9' {
      one_is_added(rest, places - 1)
      digit_is_appended(plus_one(rest), places - 1, '0')
    }
  }
}

proof fn trimming_keeps_units(number: [u8], place: Int) {
  require has_places(number, place_count(number))
  decreases number.size
  claim is_shortest(trimmed(number)) and place_count(trimmed(number)) <= place_count(number)
  claim units(trimmed(number), place) == units(number, place)

  rest = number[..number.size - 1]
  if number.last() is some('0' | '.') { have_same_units(rest, number, place) }

  if number.last() == '0' { trimming_keeps_units(rest, place) }
}
