// A stable radix sort of numbers, by a range of their bits.

part proofs/radix

const most_digit_bits = 12
const most_digits = 1 << most_digit_bits

type Shift = Int where 0 <= it < 64
type Digit = Int where 0 <= it < most_digits

// Sorts by the `key_bits` bits that are above the lowest `skipped_bits`. No higher bit may be set.
pub fn sort(edit numbers: [Int], skipped_bits: Size, key_bits: Size) {
  require skipped_bits + key_bits < 64
  claim is_permutation(numbers, old numbers)
  claim if fit_in(old numbers, skipped_bits + key_bits) {
    every j in 0..numbers.size {
      every i in 0..j { numbers[i] >> skipped_bits <= numbers[j] >> skipped_bits }
    }
  }

  spec fit = fit_in(numbers, skipped_bits + key_bits)
  if key_bits == 0 { return }

  // A short list gets narrow digits, or clearing their counts would be most of the work.
  pass_count = key_bits.ceil_div(Int(u64(numbers.size).bit_width()).clamp(4, most_digit_bits))
  digit_bits = key_bits.ceil_div(pass_count)
  mask = (1 << digit_bits) - 1

  var spare = List.filled(numbers.size, 0), counts = List.filled(mask + 1, u32(0))
  proof no_bits_are_sorted(numbers, skipped_bits)
  prove pass_count * digit_bits >= key_bits, is_mask(mask, digit_bits)
  for pass in 0..pass_count {
    spec current = if pass % 2 == 0 { numbers } else { spare[..] }

    invariant spare.size == numbers.size and is_permutation(current, old numbers)
    invariant if fit {
      is_sorted_by_bits(current, skipped_bits, skipped_bits + pass * digit_bits)
    }

    shift = skipped_bits + pass * digit_bits
    if pass % 2 == 0 {
      sort_by_digit(numbers, edit spare, edit counts, shift, mask)
    } else {
      sort_by_digit(spare, edit numbers, edit counts, shift, mask)
    }
  }

  if pass_count % 2 == 1 { numbers.copy_from(spare) }
  proof if fit {
    all_bits_are_sorted(
      numbers,
      skipped_bits,
      skipped_bits + key_bits,
      skipped_bits + pass_count * digit_bits,
    )
  }
}

simd fn sort_by_digit(from: [Int], edit to: [Int], edit counts: [u32], shift: Shift, mask: Digit) {
  require mask < counts.size, to.size == from.size
  claim is_permutation(to, from) and adds_digit(from, to, shift, mask)

  spec digits = digits_of(from, shift, mask)
  counts.fill(0)
  for done, number in from {
    invariant every digit, count in counts { count == digits[..done].count_of(digit) }

    counts[(number >> shift) & mask] += 1
  }

  var total: u32 = 0
  for done, edit count in counts {
    invariant total == count_below(digits, done)
    invariant every digit in 0..done { counts[digit] == count_below(digits, digit) }
    invariant every digit in done..counts.size { counts[digit] == digits.count_of(digit) }

    total += replace(edit count, total)
  }

  for done, number in from {
    invariant every digit, count in counts { count == next_slot(digits, digit, done) }

    // Each number that has been moved stays in its slot.
    invariant every i in 0..done { to.get(slot_of(digits, i)) == from[i] }

    edit next = counts[(number >> shift) & mask]
    prove next == slot_of(digits, done)
    prove every i in 0..done { slot_of(digits, i) != next } by { slots_are_in_order(digits) }
    to[next] = number
    to.prefetch(Int(next) + 8)  // This digit's next cache line.
    next += 1
  }

  proof placing_sorts(from, to, shift, mask)
}

test "a radix sort is a stable sort by the chosen bits" (drawn: List<u64>, skipped: u8, width: u8) {
  skipped_bits = Int(skipped) % 41
  key_bits = Int(width) % (64 - skipped_bits)
  var numbers = drawn.map(number => Int(number >> 1 >> (63 - skipped_bits - key_bits)))
  expected = numbers.sorted_by(number => number >> skipped_bits)
  sort(edit numbers, skipped_bits, key_bits)
  expect numbers == expected
}
