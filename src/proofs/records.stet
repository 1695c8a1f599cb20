part of records

// Whether all of a record is at `position`.
pub spec fn is_whole(packed: [u8], position: Int) -> Bool {
  opaque

  claim if result {
    0 <= position < 1 << 40 and position + long_head_bytes <= packed.size
  }

  0 <= position < 1 << 40
    and position + long_head_bytes <= packed.size
    and parts_at(packed, position).fits(packed.size)
}

// Where a record's member, value and trailer begin.
spec data Parts { member: Int, value: Int, trailer: Int }

spec fn Parts.fits(self, size: Int) -> Bool {
  @value <= @trailer <= size - trailer_bytes and @trailer - @member < 1 << 41
}

spec fn parts_at(packed: [u8], position: Int) -> Parts {
  require 0 <= position <= packed.size - long_head_bytes

  if packed[position + 1] != long_mark {
    member = position + head_bytes
    Parts { member, value: member + packed[position + 1], trailer: member + packed[position] }
  } else {
    member = position + long_head_bytes
    Parts {
      member,
      value: member + Int(packed.load_le64(position + 16)),
      trailer: member + Int(packed.load_le64(position + 8)),
    }
  }
}

pub spec fn size_at(packed: [u8], position: Int) -> Int {
  require is_whole(packed, position)
  claim head_bytes + trailer_bytes <= result <= packed.size - position

  parts_at(packed, position).trailer + trailer_bytes - position
}

// What the record at `position` means.
pub spec fn fact_at(packed: [u8], position: Int) -> Fact {
  opaque

  if not is_whole(packed, position) {
    source = Source { chunk: 0, line: 0 }
    return Fact {
      member: [],
      scope: :all_fields,
      start: 0,
      stop: 0,
      value: [],
      recorded: 0,
      source,
    }
  }

  head = packed.load_le64(position)
  parts = parts_at(packed, position)
  Fact {
    member: packed[parts.member..parts.value],
    scope: scope_in(head),
    start: day_in(head >> start_shift),
    stop: day_in(head >> stop_shift),
    value: packed[parts.value..parts.trailer],
    recorded: Int.wrap(packed.load_le64(parts.trailer)),
    source: Source {
      chunk: packed.load_le32(parts.trailer + 8),
      line: packed.load_le32(parts.trailer + 12),
    },
  }
}

// Whether this is the whole record at `position`, so that its methods give what that means.
pub spec fn Record.is_at(self, packed: [u8], position: Int) -> Bool {
  fact = fact_at(packed, position)
  trailer = @member_at + @text_size
  @member_size <= @text_size
    and position < @member_at
    and is_whole(packed, position)
    and trailer + trailer_bytes == position + size_at(packed, position)
    and fact.member == packed[@member_at..@member_at + @member_size]
    and fact.value == packed[@member_at + @member_size..trailer]
    and fact.scope == @scope()
    and fact.start == @start()
    and fact.stop == @stop()
    and fact.recorded == @recorded(packed)
    and fact.source == @source(packed)
}

// Whether every record of `packed` is in `other` too, at the same position.
pub spec fn is_within(packed: [u8], other: [u8]) -> Bool {
  every position in 0..packed.size {
    if is_whole(packed, position) { is_copy(packed, position, other, position) }
  }
}

pub spec fn is_copy(packed: [u8], position: Int, other: [u8], other_position: Int) -> Bool {
  is_whole(other, other_position) and fact_at(other, other_position) == fact_at(packed, position)
}

// A record means the same wherever its bytes are.
proof fn copies_agree(packed: [u8], position: Int, other: [u8], other_position: Int, size: Int) {
  require is_whole(packed, position), 0 <= other_position < 1 << 40
  require size == size_at(packed, position), other_position + size <= other.size
  require every k in 0..size { other[other_position + k] == packed[position + k] }
  claim is_copy(packed, position, other, other_position) and size_at(other, other_position) == size
}

// Adding bytes to a list changes none of its records.
pub proof fn appending_keeps_records(packed: [u8], longer: [u8]) {
  require packed.is_prefix_of(longer)
  claim is_within(packed, longer)

  prove every position in 0..packed.size {
    if is_whole(packed, position) { is_copy(packed, position, longer, position) }
  } by {
    copies_agree(packed, position, longer, position, size_at(packed, position))
  }
}

// Whether `after` is `before` and then just one record, which means `fact`.
pub spec fn adds_record(before: [u8], after: [u8], fact: Fact) -> Bool {
  before.is_prefix_of(after)
    and if after.size <= 1 << 40 {
      is_whole(after, before.size)
        and fact_at(after, before.size) == fact
        and before.size + size_at(after, before.size) == after.size
    }
}

// Whether the head has no sizes in it yet.
spec fn is_bare(head: u64) -> Bool { head & 0xffff == 0 }

spec fn fact_of(head: u64, member: [u8], value: [u8], recorded: Int, source: Source) -> Fact {
  (start, stop) = (day_in(head >> start_shift), day_in(head >> stop_shift))
  Fact { member, scope: scope_in(head), start, stop, value, recorded, source }
}

proof fn sizes_fit_head(head: u64, member_size: u8, text_size: u8) {
  spec sized = head | (u64(member_size) << 8) | u64(text_size)

  require is_bare(head)

  claim u8.wrap(sized) == text_size and u8.wrap(sized >> 8) == member_size by bits
  claim sized >> start_shift == head >> start_shift by bits
  claim sized >> stop_shift == head >> stop_shift by bits
  claim sized >> scope_shift == head >> scope_shift by bits
}

// Whether `room` begins with a record of `size` bytes that means `fact`.
spec fn begins_with(room: [u8], size: Int, fact: Fact) -> Bool {
  is_whole(room, 0) and fact_at(room, 0) == fact and size_at(room, 0) == size
}

proof fn keeping_adds_record(before: [u8], room: [u8], size: Int, after: [u8], fact: Fact) {
  require if size < 1 << 41 { begins_with(room, size, fact) }
  require 0 <= size <= room.size, after == before + room[..size]
  claim adds_record(before, after, fact)

  if after.size <= 1 << 40 { copies_agree(room, 0, after, before.size, size) }
}

proof fn parts_give_fact(
  room: [u8],
  size: Int,
  head: u64,
  member: [u8],
  value: [u8],
  recorded: Int,
  source: Source,
) {
  spec trailer = size - trailer_bytes
  spec parts = Parts {
    member: trailer - value.size - member.size,
    value: trailer - value.size,
    trailer,
  }

  require long_head_bytes <= size <= room.size, size < 1 << 41, parts_at(room, 0) == parts
  require room.load_le64(0) >> start_shift == head >> start_shift
  require room.load_le64(0) >> stop_shift == head >> stop_shift
  require room.load_le64(0) >> scope_shift == head >> scope_shift
  require room[parts.member..parts.value] == member, room[parts.value..trailer] == value
  require Int.wrap(room.load_le64(trailer)) == recorded
  require room.load_le32(trailer + 8) == source.chunk, room.load_le32(trailer + 12) == source.line

  claim begins_with(room, size, fact_of(head, member, value, recorded, source))
}

// Whether each record that has been kept means what it did in `packed`.
pub spec fn Move.is_from(self, packed: [u8]) -> Bool {
  opaque

  every position, moved in @positions { is_copy(packed, position, @kept, moved) }
}

pub spec fn facts_at(packed: [u8], positions: [Int]) -> [Fact] {
  positions.map(position => fact_at(packed, position))
}

// Whether these are the positions of whole records, in order of member and first day.
pub spec fn are_in_order(packed: [u8], positions: [Int]) -> Bool {
  (every position in positions { is_whole(packed, position) }) and every j in 0..positions.size {
    every i in 0..j {
      not fact_at(packed, positions[j]).sorts_before(fact_at(packed, positions[i]))
    }
  }
}

// Comparing whole records never panics, which a proof has to know of a search's or a sort's test.
pub proof fn whole_records_compare(packed: [u8], positions: [Int], other: Int) {
  require is_whole(packed, other), every position in positions { is_whole(packed, position) }
  claim every position in positions { have_same_member(packed, position, other) returns _ }

  claim every position in positions { precedes(packed, other, position) returns _ }
}

proof fn two_records_compare(packed: [u8], a: Int, b: Int) {
  require is_whole(packed, a), is_whole(packed, b)
  claim have_same_member(packed, a, b) returns _
  claim precedes(packed, a, b) returns _
}

proof fn precedes_is_the_order(packed: [u8], positions: [Int]) {
  require every position in positions { is_whole(packed, position) }
  claim every a in positions {
    every b in positions { precedes(packed, a, b) returns _ }
  } by {
    two_records_compare(packed, a, b)
  }

  claim every a in positions {
    every b in positions {
      precedes(packed, a, b) == fact_at(packed, a).sorts_before(fact_at(packed, b))
    }
  }

  claim is_strict_weak_order(positions, (a, b) => precedes(packed, a, b))

  prove every a in positions {
    every b in positions {
      precedes(packed, a, b) returns _ and precedes(packed, a, b) == is_before(packed, a, b)
    }
  } by {
    two_records_compare(packed, a, b)
  }

  before_is_an_order(packed, positions)
}

spec fn is_before(packed: [u8], a: Int, b: Int) -> Bool {
  opaque

  fact_at(packed, a).sorts_before(fact_at(packed, b))
}

proof fn before_is_an_order(packed: [u8], positions: [Int]) {
  claim is_strict_weak_order(positions, (a, b) => is_before(packed, a, b))
}

// The positions of the records from `at` on, or none if those aren't all whole.
pub spec fn positions_from(packed: [u8], at: Int) -> List<Int>? {
  decreases packed.size - at

  if at == packed.size { return [] }
  if not is_whole(packed, at) { return none }
  [at] + try positions_from(packed, at + size_at(packed, at))
}

spec fn bytes_at(packed: [u8], position: Int) -> [u8] {
  if is_whole(packed, position) {
    packed[position..position + size_at(packed, position)]
  } else {
    []
  }
}
