// Writes line numbers.

part proofs/digits

pub const most_bytes = 20

// The text of each group of four digits.
const groups = list_groups()

fn list_groups() -> [u32; 10_000] {
  var texts = [u32(0); 10_000]
  for number, edit text in texts { text = number.zero_pad(4).bytes.load_le32(0) }
  texts
}

// Writes the number at the start of `room`, and returns how many digits it has.
pub inline fn put(edit room: [u8], number: Int) -> Int { put_with(groups, edit room, number) }

// The table is too large for the prover to work out, so a test checks each of its groups.
inline fn put_with(texts: [u32; 10_000], edit room: [u8], number: Int) -> Int {
  require room.size == most_bytes
  claim if has_right_groups(texts) {
    0 < result <= most_bytes and room[..result] == signed_decimal(number)
  }

  if not (0 < number < 100_000_000) { return put_any(edit room, number) }

  padded = u64(texts[u32(number) / 10_000]) | (u64(texts[u32(number) % 10_000]) << 32)
  zero_bits = Int((padded & 0x0f0f_0f0f_0f0f_0f0f).trailing_zeros()) & 56
  room.store_le64(0, padded >> zero_bits)
  proof if has_right_groups(texts) { groups_spell(texts, number, padded, zero_bits, room) }
  8 - (zero_bits >> 3)
}

fn put_any(edit room: [u8], number: Int) -> Int {
  text = "{number}"
  room[..text.size].copy_from(text)
  text.size
}
