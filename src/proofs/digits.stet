part of digits

fn has_right_groups(texts: [u32; 10_000]) -> Bool {
  every number in 0..10_000 { is_group(texts[number], number) }
}

fn is_group(text: u32, number: Int) -> Bool {
  (every k in 0..4 { u8.wrap(text >> (8 * k)).is_digit() })
    and 1000 * digit_in(text, 0)
        + 100 * digit_in(text, 1)
        + 10 * digit_in(text, 2)
        + digit_in(text, 3)
      == number
}

fn digit_in(text: u64, k: Int) -> Int {
  require 0 <= k < 8

  Int(u8.wrap(text >> (8 * k))) - Int('0')
}

// The number that the first `count` of eight digits spell.
spec fn value_in(text: u64, count: Int) -> Int {
  if 0 < count <= 8 { 10 * value_in(text, count - 1) + digit_in(text, count - 1) } else { 0 }
}

spec fn has_only_digits(text: u64) -> Bool {
  every k in 0..8 { 0 <= digit_in(text, k) <= 9 }
}

proof fn groups_join(texts: [u32; 10_000], number: Int, padded: u64) {
  require has_right_groups(texts), 0 < number < 100_000_000
  require padded == u64(texts[number / 10_000]) | (u64(texts[number % 10_000]) << 32)
  claim has_only_digits(padded) and value_in(padded, 8) == number

  (high, low) = (texts[number / 10_000], texts[number % 10_000])
  prove is_group(high, number / 10_000), is_group(low, number % 10_000)
  prove every k in 0..4 {
    digit_in(padded, k) == digit_in(high, k) and digit_in(padded, k + 4) == digit_in(low, k)
  } by bits
}

proof fn zeros_are_counted(padded: u64, zero_bits: Int) {
  require has_only_digits(padded), value_in(padded, 8) > 0
  require zero_bits == Int((padded & 0x0f0f_0f0f_0f0f_0f0f).trailing_zeros()) & 56
  claim 0 <= zero_bits <= 56 and zero_bits % 8 == 0
  claim every k in 0..8 {
    if 8 * k <= zero_bits { (digit_in(padded, k) == 0) == (8 * k < zero_bits) }
  }

  prove padded != 0x3030_3030_3030_3030
}

// Zeros at the front add nothing.
proof fn rest_has_the_value(padded: u64, zeros: Int, text: [u8]) {
  require has_only_digits(padded), 0 <= zeros, zeros + text.size <= 8
  require every k in 0..zeros { digit_in(padded, k) == 0 }
  require every k, byte in text { Int(byte) - Int('0') == digit_in(padded, zeros + k) }
  decreases text.size
  claim value_of_digits(text, 10) == value_in(padded, zeros + text.size)

  if text.size > 0 {
    rest_has_the_value(padded, zeros, text[..text.size - 1])
  } else {
    prove every count in 0..=zeros { value_in(padded, count) == 0 }
  }
}

proof fn groups_spell(texts: [u32; 10_000], number: Int, padded: u64, zero_bits: Int, room: [u8]) {
  require has_right_groups(texts), 0 < number < 100_000_000, room.size == most_bytes
  require padded == u64(texts[number / 10_000]) | (u64(texts[number % 10_000]) << 32)
  require zero_bits == Int((padded & 0x0f0f_0f0f_0f0f_0f0f).trailing_zeros()) & 56
  require room.load_le64(0) == padded >> zero_bits
  claim room[..8 - (zero_bits >> 3)] == signed_decimal(number)

  groups_join(texts, number, padded)
  zeros_are_counted(padded, zero_bits)
  zeros = zero_bits >> 3
  text = room[..8 - zeros]
  prove every k in 0..8 { room[k] == u8.wrap(room.load_le64(0) >> (8 * k)) }
  prove every k in 0..8 {
    if zeros + k < 8 {
      digit_in(padded >> zero_bits, k) == digit_in(padded, zeros + k)
    }
  } by bits

  rest_has_the_value(padded, zeros, text)
  one_decimal(text)
}
