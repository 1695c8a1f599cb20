// Input rows in the form that's sorted and spilled. One record has a row's start and end points.
//
// Records are packed one after another in a list of bytes. Each has:
//   u64      its head: from the lowest bits up, the size of its *text* (the member and the value),
//            the size of the member, two days and the scope's code
//   2 u64s   only in a long record, whose head has `long_mark` for the member's size: the two sizes
//   bytes    the member
//   bytes    the value
//   i64      when it was recorded
//   2 u32s   its chunk and line
//
// So 16 bytes can be loaded from anywhere in a member or a value, without leaving the record.
import masks
import ./buffer { Buffer }
import ./entries { Day, InputRow, Scope, Source, earliest_day, open_end }
import ./rules { Fact }

part proofs/records

const head_bytes = 8
const long_head_bytes = 24
const trailer_bytes = 16
const long_mark = 255

// Most records fit in this.
const usual_bytes = 48
const prefetch_distance = 32

const day_bits = 22
const start_shift = 16
const stop_shift = start_shift + day_bits
const scope_shift = 62

// One field's code is its position in `Field`, and this comes after those.
const all_fields_code = 3

// Records are in order of member, and then of first day. Their order within a day doesn't matter.
pub data Key { member: [u8], start: Int }

Key is Ordered

// A head without its sizes.
pub inline fn bare_head(scope: Scope, start: Day, stop: Day) -> u64 {
  claim is_bare(result) and scope_in(result) == scope
  claim day_in(result >> start_shift) == start and day_in(result >> stop_shift) == stop

  code = if scope is :only(field) { Int(field) } else { all_fields_code }
  (u64(start - earliest_day) << start_shift)
    | (u64(stop - earliest_day) << stop_shift)
    | (u64(code) << scope_shift)
}

pub fn add(edit packed: Buffer, row: InputRow, source: Source) {
  claim adds_record((old packed).contents(), packed.contents(), Fact.of(row, source))

  head = bare_head(row.scope, row.start, row.stop)
  add_parts(edit packed, head, row.member, row.value, row.recorded, source)
}

fn add_parts(
  edit packed: Buffer,
  head: u64,
  member: [u8],
  value: [u8],
  recorded: Int,
  source: Source,
) {
  spec fact = fact_of(head, member, value, recorded, source)
  proved require is_bare(head)
  claim adds_record((old packed).contents(), packed.contents(), fact)

  spec before = packed.contents()
  text_size = member.size + value.size
  rest = text_size + trailer_bytes
  is_short = text_size < long_mark
  size = rest + if is_short { head_bytes } else { long_head_bytes }
  edit room = packed.room(size)
  if is_short {
    room.store_le64(0, head | u64(member.size << 8) | u64(text_size))
  } else {
    room.store_le64(0, head | (long_mark << 8))
    room.store_le64(8, u64(text_size))
    room.store_le64(16, u64(member.size))
  }

  room[size - rest..][..member.size].copy_from(member)
  room[size - rest + member.size..][..value.size].copy_from(value)
  put_trailer(edit room, size, recorded, source)
  spec written = room
  prove if size < 1 << 41 { begins_with(written, size, fact) } by {
    if is_short {
      sizes_fit_head(head, u8(member.size), u8(text_size))
      prove room.load_le64(0) == head | (u64(member.size) << 8) | u64(text_size)
    } else {
      sizes_fit_head(head, long_mark, 0)
      prove room.load_le64(0) == head | (long_mark << 8)
    }

    prove room[0] == u8.wrap(room.load_le64(0)), room[1] == u8.wrap(room.load_le64(0) >> 8)
    parts_give_fact(room, size, head, member, value, recorded, source)
  }

  packed.keep(size)
  proof keeping_adds_record(before, written, size, packed.contents(), fact)
}

// Adds a record whose member and value are in `text`, each at a position and with a size.
// At least 32 bytes of the text have to start at each position.
pub inline fn add_from(
  edit packed: Buffer,
  head: u64,
  text: [u8],
  member: (Int, Int),
  value: (Int, Int),
  recorded: Int,
  source: Source,
) {
  proved require is_bare(head)
  claim text.slice(member.0, member.0 + member.1) is some(member_text)
    and text.slice(value.0, value.0 + value.1) is some(value_text)
    and adds_record(
      (old packed).contents(),
      packed.contents(),
      fact_of(head, member_text, value_text, recorded, source),
    )

  ((member_at, member_size), (value_at, value_size)) = (member, value)
  if not (0 <= member_size <= 32 and 0 <= value_size <= 32) {
    (long_member, long_value) = (text[member_at..][..member_size], text[value_at..][..value_size])
    return add_parts(edit packed, head, long_member, long_value, recorded, source)
  }

  size = head_bytes + member_size + value_size + trailer_bytes
  spec before = packed.contents()
  edit room = packed.room(head_bytes + 32 + 32 + trailer_bytes)
  room.store_le64(0, head | u64(member_size << 8) | u64(member_size + value_size))
  room[head_bytes..][..32].copy_from(text[member_at..member_at + 32])
  room[head_bytes + member_size..][..32].copy_from(text[value_at..value_at + 32])
  put_trailer(edit room, size, recorded, source)
  spec written = room
  spec texts = (text[member_at..member_at + member_size], text[value_at..value_at + value_size])
  spec fact = fact_of(head, texts.0, texts.1, recorded, source)
  prove begins_with(written, size, fact) by {
    sizes_fit_head(head, u8(member_size), u8(member_size + value_size))
    prove room.load_le64(0) == head | (u64(member_size) << 8) | u64(member_size + value_size)
    parts_give_fact(room, size, head, texts.0, texts.1, recorded, source)
  }

  packed.keep(size)
  proof keeping_adds_record(before, written, size, packed.contents(), fact)
}

inline fn put_trailer(edit room: [u8], end: Int, recorded: Int, source: Source) {
  room.store_le64(end - 16, u64.wrap(recorded))
  room.store_le32(end - 8, source.chunk)
  room.store_le32(end - 4, source.line)
}

// Returns where the record at `position` ends, or none if it's cut short.
pub inline fn end_of(packed: [u8], position: Int) -> Int? {
  if position > packed.size - long_head_bytes { return none }
  end = Record.at(packed, position).end()
  if end <= packed.size { end } else { none }
}

// Adds the position of each whole record from `start` on, and returns where the last of them ends.
pub fn list_positions(packed: [u8], start: Size, edit positions: List<Int>) -> Int {
  var at: Int = start
  while end_of(packed, at) is some(end) {
    positions.push(at)
    at = end
  }

  at
}

// Returns the records at the given positions, in that order.
pub simd fn gather(packed: [u8], positions: [Int]) -> List<u8> {
  spec are_whole = every position in positions { is_whole(packed, position) }
  claim if are_whole {
    result == positions.flat_map(position => bytes_at(packed, position))
  }

  var gathered = List<u8>()
  gathered.reserve_exact(usual_bytes * (positions.size + 1))
  for i, position in positions {
    prefetch_ahead(packed, positions, i)
    end = Record.at(packed, position).end()
    size = gathered.size + end - position

    // A copy of a fixed size needs no call.
    if end <= position + usual_bytes <= packed.size {
      gathered.extend(packed[position..position + usual_bytes])
      gathered.truncate(size)
    } else {
      gathered.extend(packed[position..end])
    }
  }

  gathered
}

// Readies a record that comes some way after the one at `positions[i]`.
pub inline fn prefetch_ahead(packed: [u8], positions: [Int], i: Int) {
  later = positions.get(i + prefetch_distance) else return
  packed.prefetch(later)
  packed.prefetch(later + (usual_bytes - 1))
}

// A position or a size. No list of records is this long, as `record_sort` requires too.
pub type Offset = Int where 0 <= it < 1 << 41

// Where the parts of one record are. Its methods take the bytes that it was found in.
pub data Record { head: u64, member_at: Offset, member_size: Offset, text_size: Offset }

pub inline fn Record.at(packed: [u8], position: Int) -> Record {
  require 0 <= position < 1 << 40
  claim is_whole(packed, position) == result.is_whole_in(packed)
  claim if is_whole(packed, position) { result.is_at(packed, position) }

  head = packed.load_le64(position)
  member_size = u8.wrap(head >> 8)
  if member_size != long_mark {
    return Record {
      head,
      member_at: position + head_bytes,
      member_size,
      text_size: packed[position],
    }
  }

  Record {
    head,
    member_at: position + long_head_bytes,
    member_size: Int(packed.load_le64(position + 16)),
    text_size: Int(packed.load_le64(position + 8)),
  }
}

// The same for a record that has been on disk, where no proof can follow it.
pub inline fn Record.checked_at(packed: [u8], position: Int) -> Record {
  claim result.is_at(packed, position) and result.start() < result.stop() <= open_end

  record = Record.at(packed, position)
  if not (record.is_whole_in(packed) and record.start() < record.stop() <= open_end) {
    panic("a record comes back as it was packed")
  }

  record
}

inline fn Record.is_whole_in(self, packed: [u8]) -> Bool {
  @member_size <= @text_size and @end() <= packed.size
}

pub inline fn Record.value_at(self) -> Int { @member_at + @member_size }

inline fn Record.trailer_at(self) -> Int { @member_at + @text_size }

pub inline fn Record.end(self) -> Int { @trailer_at() + trailer_bytes }

pub inline fn Record.start(self) -> Int { day_in(@head >> start_shift) }

pub inline fn start_at(packed: [u8], position: Int) -> Int {
  day_in(packed.load_le64(position) >> start_shift)
}

pub inline fn Record.stop(self) -> Int { day_in(@head >> stop_shift) }

inline fn day_in(bits: u64) -> Int { Int(bits & ((1 << day_bits) - 1)) + earliest_day }

pub inline fn Record.scope(self) -> Scope { scope_in(@head) }

inline fn scope_in(head: u64) -> Scope {
  match head >> scope_shift {
    0 => :only(:salary)
    1 => :only(:hours)
    2 => :only(:membership)
    else => :all_fields
  }
}

pub inline fn Record.member(self, packed: [u8]) -> [u8] { packed[@member_at..@value_at()] }

pub inline fn Record.key(self, packed: [u8]) -> Key {
  Key { member: @member(packed), start: @start() }
}

pub inline fn Record.value(self, packed: [u8]) -> [u8] { packed[@value_at()..@trailer_at()] }

pub inline fn Record.recorded(self, packed: [u8]) -> Int {
  Int.wrap(packed.load_le64(@trailer_at()))
}

pub inline fn Record.source(self, packed: [u8]) -> Source {
  Source { chunk: packed.load_le32(@trailer_at() + 8), line: packed.load_le32(@trailer_at() + 12) }
}

pub inline fn Record.value_size(self) -> Int { @text_size - @member_size }

pub inline fn is_withdrawal(packed: [u8], position: Int) -> Bool {
  claim if is_whole(packed, position) { result == fact_at(packed, position).is_withdrawal() }

  Record.at(packed, position).value_size() == 0
}

// These two return where their text ends in `row`, and may change the 16 bytes after it.
pub inline fn Record.put_member(self, packed: [u8], edit row: [u8], at: Int) -> Int {
  buffer.put<16>(edit row, at, packed, @member_at, @member_size)
}

pub inline fn Record.put_value(self, packed: [u8], edit row: [u8], at: Int) -> Int {
  buffer.put<16>(edit row, at, packed, @value_at(), @value_size())
}

pub inline fn have_same_member(packed: [u8], position: Int, other_position: Int) -> Bool {
  claim if is_whole(packed, position) and is_whole(packed, other_position) {
    result == (fact_at(packed, position).member == fact_at(packed, other_position).member)
  }

  (a, b) = (Record.at(packed, position), Record.at(packed, other_position))
  a.member_size == b.member_size and are_same(packed, a.member_at, b.member_at, a.member_size)
}

pub inline fn have_same_value(packed: [u8], position: Int, other_position: Int) -> Bool {
  claim if is_whole(packed, position) and is_whole(packed, other_position) {
    result == (fact_at(packed, position).value == fact_at(packed, other_position).value)
  }

  (a, b) = (Record.at(packed, position), Record.at(packed, other_position))
  a.value_size() == b.value_size() and are_same(packed, a.value_at(), b.value_at(), a.value_size())
}

inline fn are_same(packed: [u8], at: Int, other_at: Int, size: Int) -> Bool {
  claim if 0 <= size and 0 <= at <= packed.size - size and 0 <= other_at <= packed.size - size {
    result == (packed[at..at + size] == packed[other_at..other_at + size])
  }

  shared = shared_size(packed, at, other_at)
  shared >= size or (shared == 16 and packed[at..at + size] == packed[other_at..other_at + size])
}

// Whether the one record's key is below the other's.
pub inline fn precedes(packed: [u8], position: Int, other_position: Int) -> Bool {
  claim if is_whole(packed, position) and is_whole(packed, other_position) {
    result == fact_at(packed, position).sorts_before(fact_at(packed, other_position))
  }

  (a, b) = (Record.at(packed, position), Record.at(packed, other_position))
  shared = shared_size(packed, a.member_at, b.member_at)
  if shared < min(16, min(a.member_size, b.member_size)) {
    packed[a.member_at + shared] < packed[b.member_at + shared]
  } else {
    a.key(packed) < b.key(packed)
  }
}

// The plain sort, which is the quickest for a few records.
pub fn sort_by_comparing(packed: [u8], edit positions: [Int]) {
  spec are_whole = every position in old positions { is_whole(packed, position) }
  claim is_permutation(positions, old positions)
  claim if are_whole { are_in_order(packed, positions) }

  proof if are_whole { precedes_is_the_order(packed, positions) }
  prove if are_whole {
    is_strict_weak_order(positions, (a, b) => precedes(packed, a, b))
  }

  positions.sort_with((a, b) => precedes(packed, a, b))
  proof if are_whole { precedes_is_the_order(packed, positions) }
}

// How many bytes are the same at two places, up to 16.
inline fn shared_size(packed: [u8], at: Int, other_at: Int) -> Int {
  require 0 <= at <= packed.size - 16, 0 <= other_at <= packed.size - 16
  claim 0 <= result <= 16
  claim every k in 0..result { packed[at + k] == packed[other_at + k] }
  claim result == 16 or packed[at + result] != packed[other_at + result]

  (a, b) = (packed[at..at + 16], packed[other_at..other_at + 16])
  masks.bitmask_x16(k => a[k] != b[k]).trailing_zeros()
}

// Copies some of a list's records to a new one, each only once.
pub type Move { pub readonly kept: List<u8> = [], positions: Map<Int, Int> = Map() }

pub fn Move.new() -> Move { Move {} }

// Returns the record's position in `kept`.
pub fn Move.keep(edit self, packed: [u8], position: Int) -> Int {
  require @kept.size < 1 << 40
  proved require @is_from(packed), is_whole(packed, position)
  claim @is_from(packed) and is_within(old @kept, @kept)
  claim is_copy(packed, position, @kept, result)

  moved = copy @positions.get_or_insert(position, @kept.size)
  if moved == @kept.size {
    @kept.extend(packed[position..Record.at(packed, position).end()])
    proof copies_agree(packed, position, @kept, moved, size_at(packed, position))
  }

  proof appending_keeps_records(old @kept, @kept)
  moved
}

pub fn Move.into_kept(take self) -> List<u8> { take @kept }
