// The start and end points of entries, in the form that's sorted and spilled.
//
// Points are packed one after another in a list of bytes. Each has:
//   varint   the size of the rest
//   u32      the day, above two bits for the field
//   varint   the size of the member
//   bytes    the member
// An end point has no more. A start point goes on:
//   u32      the day of its end point
//   i64      when it was recorded
//   u32s     its chunk and line
//   bytes    its value
import leb128
import ./entries { Day, Entry, Field, Source, earliest_day }

// Points are in order of member, and then of day. Their order within a day doesn't matter.
pub data Key { member: [u8], day: Day }

Key is Ordered

// `details` is empty for an end point. `next` is the position of the point that follows.
pub data Point { key: Key, field: Field, details: [u8], next: Size }

// What a start point says about its entry.
pub data Start { stop: Day, recorded: Int, source: Source, value: [u8] }

// Appends the entry's two points. The end point is on the first day that the entry doesn't cover.
pub fn add_entry(edit packed: List<u8>, entry: Entry, source: Source) {
  details_size = 20 + entry.value.size
  add_head(edit packed, entry, entry.start, details_size)
  packed.put_le32(u32(entry.stop - earliest_day))
  packed.put_le_i64(entry.recorded)
  packed.put_le32(source.chunk)
  packed.put_le32(source.line)
  packed.extend(entry.value)

  add_head(edit packed, entry, entry.stop, 0)
}

fn add_head(edit packed: List<u8>, entry: Entry, day: Day, details_size: Int) {
  member = entry.member
  leb128.put(edit packed, u64(4 + varint_size(member.size) + member.size + details_size))
  packed.put_le32(u32(((day - earliest_day) << 2) | Int(entry.field)))
  leb128.put(edit packed, u64(member.size))
  packed.extend(member)
}

fn varint_size(number: Size) -> Int { (Int(u64(number | 1).bit_width()) + 6) / 7 }

inline fn read_size(packed: [u8], edit at: Int) -> Size {
  Size(leb128.read(packed, edit at) else panic("a packed point has whole varints"))
}

// Returns where the point at `position` ends, or none if it's cut short.
pub inline fn end_of(packed: [u8], position: Size) -> Size? {
  var at: Int = position
  size = Size(try leb128.read(packed, edit at))
  if size <= packed.size - at { at + size } else { none }
}

pub inline fn read_point(packed: [u8], position: Size) -> Point {
  var at: Int = position
  size = read_size(packed, edit at)
  next = at + size
  word = Int(packed.load_le32(at))
  at += 4
  member_size = read_size(packed, edit at)
  Point {
    key: Key { member: packed[at..at + member_size], day: (word >> 2) + earliest_day },
    field: Field.all[word & 3],
    details: packed[at + member_size..next],
    next,
  }
}

// Returns none for an end point.
pub inline fn Point.start(self) -> Start? {
  if @details.is_empty() { return none }
  Start {
    stop: Int(@details.load_le32(0)) + earliest_day,
    recorded: Int.wrap(@details.load_le64(4)),
    source: Source { chunk: @details.load_le32(12), line: @details.load_le32(16) },
    value: @details[20..],
  }
}
