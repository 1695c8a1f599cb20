part of radix

spec fn digit_of(number: Int, shift: Shift, mask: Digit) -> Int { (number >> shift) & mask }

spec fn digits_of(numbers: [Int], shift: Shift, mask: Digit) -> [Int] {
  numbers.map(number => digit_of(number, shift, mask))
}

spec fn count_below(digits: [Int], digit: Int) -> Int { digits.count(each => each < digit) }

// Where the next number that has `digit` goes, once `done` numbers have been placed.
spec fn next_slot(digits: [Int], digit: Int, done: Int) -> Int {
  require 0 <= done <= digits.size

  count_below(digits, digit) + digits[..done].count_of(digit)
}

spec fn slot_of(digits: [Int], i: Int) -> Int {
  opaque

  if 0 <= i < digits.size { next_slot(digits, digits[i], i) } else { 0 }
}

proof fn counts_add_up(digits: [Int], digit: Int, higher: Int) {
  require digit < higher
  claim count_below(digits, digit + 1) == count_below(digits, digit) + digits.count_of(digit)
  claim count_below(digits, digit + 1) <= count_below(digits, higher) <= digits.size
}

proof fn slots_follow_digits(digits: [Int], i: Int, j: Int) {
  require 0 <= i < digits.size, 0 <= j < digits.size
  claim 0 <= slot_of(digits, i) < digits.size
  claim if digits[i] < digits[j] or (digits[i] == digits[j] and i < j) {
    slot_of(digits, i) < slot_of(digits, j)
  }

  digit = digits[i]
  unfold slot_of(digits, j)
  counts_add_up(digits, digit, max(digits[j], digit + 1))
  prove digits[..i + 1].count_of(digit) == digits[..i].count_of(digit) + 1
}

proof fn slots_are_in_order(digits: [Int]) {
  claim every i in 0..digits.size { 0 <= slot_of(digits, i) < digits.size } by {
    slots_follow_digits(digits, i, i)
  }

  claim every i in 0..digits.size {
    every j in 0..digits.size {
      (slot_of(digits, i) < slot_of(digits, j))
        == (digits[i] < digits[j] or (digits[i] == digits[j] and i < j))
    }
  } by {
    slots_follow_digits(digits, i, j)
    slots_follow_digits(digits, j, i)
  }
}

// No two numbers share a slot, so each slot gets one.
proof fn slots_are_all_used(digits: [Int]) {
  spec all = range_list(0, digits.size)
  claim every slot in 0..digits.size {
    any i in 0..digits.size { slot_of(digits, i) == slot }
  }

  claim is_permutation(all.map(i => slot_of(digits, i)), all)

  slots_are_in_order(digits)
  pigeonhole_in_range(all, i => slot_of(digits, i), 0, digits.size)
  slots = all.map(i => slot_of(digits, i))
  prove every slot in slots + all { slots.count_of(slot) == all.count_of(slot) } by {
    distinct_items_count_once(slots, slot)
    prove 0 <= slot < digits.size and all[slot] == slot
  }
}

proof fn distinct_items_count_once(items: [Int], item: Int) {
  require every j in 0..items.size {
    every i in 0..j { items[i] != items[j] }
  }

  claim items.count_of(item) == Int(items.has(item))

  if items.size > 0 { distinct_items_count_once(items[..items.size - 1], item) }
}

// The number's bits from `low` up to, but not including, `high`, left where they are.
spec fn bits_of(number: Int, low: Int, high: Int) -> u64 {
  opaque

  if not (0 <= number < 1 << 63) { return 0 }
  u64(number) & ones_below(high) & ~ones_below(low)
}

spec fn ones_below(bit: Int) -> u64 {
  if bit <= 0 { 0 } else if bit < 64 { ~(u64.max_value() <<% bit) } else { u64.max_value() }
}

spec fn is_sorted_by_bits(numbers: [Int], low: Int, high: Int) -> Bool {
  every j in 0..numbers.size {
    every i in 0..j {
      bits_of(numbers[i], low, high) <= bits_of(numbers[j], low, high)
    }
  }
}

pub spec fn fit_in(numbers: [Int], bit_count: Int) -> Bool {
  0 <= bit_count < 64
    and every number in numbers { 0 <= number < 1 << 63 and number >> bit_count == 0 }
}

spec fn is_mask(mask: Int, width: Int) -> Bool {
  0 <= width <= most_digit_bits and mask == (1 << width) - 1
}

proof fn higher_digit_decides(a: Int, b: Int, low: Int, shift: Shift, mask: Digit, width: Int) {
  spec a_digit = digit_of(a, shift, mask)
  spec b_digit = digit_of(b, shift, mask)

  require 0 <= a < 1 << 63, 0 <= b < 1 << 63, 0 <= low <= shift, is_mask(mask, width)
  require a_digit < b_digit
    or (a_digit == b_digit and bits_of(a, low, shift) <= bits_of(b, low, shift))

  claim bits_of(a, low, shift + width) <= bits_of(b, low, shift + width)

  digit_is_next(a, low, shift, mask, width)
  digit_is_next(b, low, shift, mask, width)
  high_part_decides(bits_of(a, low, shift + width), bits_of(b, low, shift + width), shift)
}

proof fn digit_is_next(number: Int, low: Int, shift: Shift, mask: Digit, width: Int) {
  spec more = bits_of(number, low, shift + width)

  require 0 <= number < 1 << 63, 0 <= low <= shift, is_mask(mask, width)

  claim Int(more >> shift) == digit_of(number, shift, mask)
  claim more & ones_below(shift) == bits_of(number, low, shift)
}

proof fn high_part_decides(a: u64, b: u64, shift: Shift) {
  require a >> shift < b >> shift
    or (a >> shift == b >> shift and a & ones_below(shift) <= b & ones_below(shift))
  claim a <= b by bits
}

// Whether `to` is sorted by the digit too, if `from` was sorted by some bits just below it.
spec fn adds_digit(from: [Int], to: [Int], shift: Shift, mask: Digit) -> Bool {
  every low in 0..=shift {
    every width in 0..=most_digit_bits {
      if is_mask(mask, width) and fit_in(from, 63) and is_sorted_by_bits(from, low, shift) {
        is_sorted_by_bits(to, low, shift + width)
      }
    }
  }
}

proof fn placing_sorts(from: [Int], to: [Int], shift: Shift, mask: Digit) {
  spec digits = digits_of(from, shift, mask)

  require to.size == from.size, every i, number in from { to.get(slot_of(digits, i)) == number }

  claim is_permutation(to, from) and adds_digit(from, to, shift, mask)

  slots_are_in_order(digits)
  slots_are_all_used(digits)
  all = range_list(0, from.size)
  slots = all.map(i => slot_of(digits, i))
  permutation_map(slots, all, slot => to.get(slot) else 0)
  prove slots.map(slot => to.get(slot) else 0) == from, all.map(slot => to.get(slot) else 0) == to
  prove every low in 0..=shift {
    every width in 0..=most_digit_bits {
      if is_mask(mask, width) and fit_in(from, 63) and is_sorted_by_bits(from, low, shift) {
        is_sorted_by_bits(to, low, shift + width)
      }
    }
  } by {
    prove every i in 0..from.size {
      every j in 0..from.size {
        if slot_of(digits, i) < slot_of(digits, j) {
          bits_of(from[i], low, shift + width) <= bits_of(from[j], low, shift + width)
        }
      }
    } by {
      higher_digit_decides(from[i], from[j], low, shift, mask, width)
    }
  }
}

proof fn all_bits_are_sorted(numbers: [Int], low: Int, top: Int, high: Int) {
  require fit_in(numbers, top), 0 <= low <= top <= high, is_sorted_by_bits(numbers, low, high)
  claim every j in 0..numbers.size {
    every i in 0..j { numbers[i] >> low <= numbers[j] >> low }
  } by {
    bits_give_order(numbers[i], numbers[j], low, top, high)
  }
}

proof fn bits_give_order(a: Int, b: Int, low: Int, top: Int, high: Int) {
  require 0 <= a < 1 << 63,
    0 <= b < 1 << 63,
    0 <= low <= top <= high,
    top < 64,
    a >> top == 0,
    b >> top == 0
  require bits_of(a, low, high) <= bits_of(b, low, high)
  claim a >> low <= b >> low

  top_bits_are_kept(a, low, top, high)
  top_bits_are_kept(b, low, top, high)
}

proof fn no_bits_are_sorted(numbers: [Int], bit: Int) { claim is_sorted_by_bits(numbers, bit, bit) }

proof fn top_bits_are_kept(number: Int, low: Shift, top: Shift, high: Int) {
  require 0 <= number < 1 << 63, top <= high, number >> top == 0
  claim Int(bits_of(number, low, high) >> low) == number >> low

  unfold bits_of(number, low, high)
  prove u64(number) & ones_below(high) == u64(number)
}
