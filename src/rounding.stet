// Rounds a decimal of any length, by working on its digits.
import ./decimals { plus_one, rounded, trimmed }

// How many decimal places a number is rounded to.
pub type Precision = Int where 0 <= it <= 9, "must be a whole number from 0 to 9"

// Rounds to the nearest, and exactly half goes up. The number and the result are both written as
// `entries.shortest_number` writes them.
pub fn round(number: [u8], precision: Precision) -> List<u8> {
  claim result == rounded(number, precision)

  end = number.find_or_end('.') + 1 + precision
  if end >= number.size { return copy number }

  var kept = copy number[..end]
  if number[end] >= '5' { add_one(edit kept) }
  trim_fraction(edit kept)
  kept
}

// Adds one in the last place.
fn add_one(edit number: List<u8>) {
  claim number == plus_one(old number)

  for i in reverse 0..number.size {
    invariant plus_one(old number) == plus_one((old number)[..i]) + number[i..]

    if number[i] == '9' {
      number[i] = '0'
    } else if number[i] != '.' {
      number[i] += 1
      return
    }
  }

  number.insert(0, '1')
}

// The number has to have a point.
fn trim_fraction(edit number: List<u8>) {
  claim number == trimmed(old number)

  while number.last() == '0' { _ = number.pop() }

  if number.last() == '.' { _ = number.pop() }
}
