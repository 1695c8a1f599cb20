// Entries in the form that's sorted and spilled. One record has an entry's start and end points.
//
// Records are packed one after another in a list of bytes. Each has:
//   u64      its head: from the lowest bits up, its size, the member's size, two days and the field
//   2 u64s   only in a long record, whose head has zeros for them: the two sizes
//   bytes    the member
//   bytes    the value
//   i64      when it was recorded
//   2 u32s   its chunk and line
//
// So 16 bytes can be loaded from anywhere in a member or a value, without leaving the record.
import hint
import ./entries { Day, Entry, Field, Source, earliest_day }

const head_bytes = 8
const long_head_bytes = 24
const trailer_bytes = 16
const most_short_bytes = 255

const prefetch_distance = 24

const day_bits = 22
const start_shift = 16
const stop_shift = start_shift + day_bits
const field_shift = 62

// Records are in order of member, and then of first day. Their order within a day doesn't matter.
pub data Key { member: [u8], start: Day }

Key is Ordered

pub fn add(edit packed: List<u8>, entry: Entry, source: Source) {
  head = (u64(entry.start - earliest_day) << start_shift)
    | (u64(entry.stop - earliest_day) << stop_shift)
    | (u64(Int(entry.field)) << field_shift)
  rest = entry.member.size + entry.value.size + trailer_bytes
  if head_bytes + rest <= most_short_bytes {
    packed.put_le64(head | u64(entry.member.size << 8) | u64(head_bytes + rest))
  } else {
    packed.put_le64(head)
    packed.put_le_i64(long_head_bytes + rest)
    packed.put_le_i64(entry.member.size)
  }

  packed.extend(entry.member)
  packed.extend(entry.value)
  packed.put_le_i64(entry.recorded)
  packed.put_le32(source.chunk)
  packed.put_le32(source.line)
}

// Returns where the record at `position` ends, or none if it's cut short.
pub inline fn end_of(packed: [u8], position: Size) -> Size? {
  if position > packed.size - long_head_bytes { return none }
  end = Record.at(packed, position).end
  if end <= packed.size { end } else { none }
}

// Returns the records at the given positions, in that order.
pub simd fn gather(packed: [u8], positions: [Int]) -> List<u8> {
  var gathered = List<u8>()
  for i, position in positions {
    if positions.get(i + prefetch_distance) is some(later) {
      packed.prefetch(later)
      packed.prefetch(later + 47)
    }

    end = Record.at(packed, position).end
    size = gathered.size + end - position

    // A copy of a fixed size needs no call.
    if end <= position + 48 <= packed.size {
      gathered.extend(packed[position..position + 48])
      gathered.truncate(size)
    } else {
      gathered.extend(packed[position..end])
    }
  }

  gathered
}

// Where the parts of one record are. Its methods take the bytes that it was found in.
pub data Record { head: u64, member_at: Size, value_at: Size, end: Size }

pub inline fn Record.at(packed: [u8], position: Size) -> Record {
  head = packed.load_le64(position)
  var size: Size = u8.wrap(head), member_size: Size = u8.wrap(head >> 8)
  var member_at = position + head_bytes
  if size == 0 {
    hint.cold_path()
    size = Size(packed.load_le64(position + 8))
    member_size = Size(packed.load_le64(position + 16))
    member_at = position + long_head_bytes
  }

  Record { head, member_at, value_at: member_at + member_size, end: position + size }
}

pub inline fn Record.start(self) -> Day { day_in(@head >> start_shift) }

pub inline fn Record.stop(self) -> Day { day_in(@head >> stop_shift) }

inline fn day_in(bits: u64) -> Day { Int(bits & ((1 << day_bits) - 1)) + earliest_day }

pub inline fn Record.field(self) -> Field { Field.all[Int(@head >> field_shift)] }

pub inline fn Record.member(self, packed: [u8]) -> [u8] { packed[@member_at..@value_at] }

pub inline fn Record.key(self, packed: [u8]) -> Key {
  Key { member: @member(packed), start: @start() }
}

pub inline fn Record.value(self, packed: [u8]) -> [u8] { packed[@value_at..@end - trailer_bytes] }

pub inline fn Record.recorded(self, packed: [u8]) -> Int { Int.wrap(packed.load_le64(@end - 16)) }

pub inline fn Record.source(self, packed: [u8]) -> Source {
  Source { chunk: packed.load_le32(@end - 8), line: packed.load_le32(@end - 4) }
}
