// A stable radix sort of numbers, by a range of their bits.

const most_digit_bits = 12
const most_digits = 1 << most_digit_bits

type Shift = Int where 0 <= it < 64
type Digit = Int where 0 <= it < most_digits

// Sorts by the `key_bits` bits that are above the lowest `skipped_bits`. No higher bit may be set.
pub fn sort(edit numbers: [Int], skipped_bits: Size, key_bits: Size) {
  require skipped_bits + key_bits < 64

  if key_bits == 0 { return }

  // A short list gets narrow digits, or clearing their counts would be most of the work.
  pass_count = key_bits.ceil_div(Int(u64(numbers.size).bit_width()).clamp(4, most_digit_bits))
  digit_bits = key_bits.ceil_div(pass_count)
  mask = (1 << digit_bits) - 1

  var spare = List.filled(numbers.size, 0), counts = List.filled(mask + 1, u32(0))
  for pass in 0..pass_count {
    shift = skipped_bits + pass * digit_bits
    if pass % 2 == 0 {
      sort_by_digit(numbers, edit spare, edit counts, shift, mask)
    } else {
      sort_by_digit(spare, edit numbers, edit counts, shift, mask)
    }
  }

  if pass_count % 2 == 1 { numbers.copy_from(spare) }
}

simd fn sort_by_digit(from: [Int], edit to: [Int], edit counts: [u32], shift: Shift, mask: Digit) {
  require mask < counts.size

  counts.fill(0)
  for number in from { counts[(number >> shift) & mask] += 1 }

  var total: u32 = 0
  for edit count in counts { total += replace(edit count, total) }

  for number in from {
    edit next = counts[(number >> shift) & mask]
    to[next] = number
    to.prefetch(Int(next) + 8)  // This digit's next cache line.
    next += 1
  }
}

test "it's a stable sort by those bits" (drawn: List<u64>, skipped: u8, width: u8) {
  skipped_bits = Int(skipped) % 41
  key_bits = Int(width) % (64 - skipped_bits)
  var numbers = drawn.map(number => Int(number >> 1 >> (63 - skipped_bits - key_bits)))
  expected = numbers.sorted_by(number => number >> skipped_bits)
  sort(edit numbers, skipped_bits, key_bits)
  expect numbers == expected
}
