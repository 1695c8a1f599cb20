// Writes line numbers.
import hint

pub const most_bytes = 20

// Writes the number at the start of `room`, and returns how many digits it has.
pub inline fn put(edit room: [u8], number: Int) -> Int {
  require room.size == most_bytes

  if not (0 < number < 100_000_000) {
    hint.cold_path()
    return put_any(edit room, number)
  }

  // Each step divides every part of the word at once, into parts of four digits, two and then one.
  fours = u64(u32(number) / 10_000) | (u64(u32(number) % 10_000) << 32)
  hundreds = ((fours *% 10_486) >> 20) & 0x0000_007f_0000_007f
  twos = hundreds | ((fours -% hundreds *% 100) <<% 16)
  tens = ((twos *% 103) >> 10) & 0x000f_000f_000f_000f
  ones = tens | ((twos -% tens *% 10) <<% 8)

  zero_bits = Int(ones.trailing_zeros()) & 56
  room.store_le64(0, (ones | 0x3030_3030_3030_3030) >> zero_bits)
  8 - (zero_bits >> 3)
}

fn put_any(edit room: [u8], number: Int) -> Int {
  hint.no_inline()
  text = "{number}"
  room[..text.size].copy_from(text)
  text.size
}
