part of records

// Whether all of a record is at `position`.
pub spec fn is_whole(packed: [u8], position: Int) -> Bool {
  opaque

  claim if result {
    0 <= position < 1 << 40 and position + long_head_bytes <= packed.size
  }

  0 <= position < 1 << 40
    and position + long_head_bytes <= packed.size
    and parts_at(packed, position).fits(packed.size)
}

// Where a record's member, value and trailer begin.
spec data Parts { member: Int, value: Int, trailer: Int }

spec fn Parts.fits(self, size: Int) -> Bool {
  @value <= @trailer <= size - trailer_bytes and @trailer - @member < 1 << 41
}

spec fn parts_at(packed: [u8], position: Int) -> Parts {
  require 0 <= position <= packed.size - long_head_bytes

  if packed[position + 1] != long_mark {
    member = position + head_bytes
    Parts { member, value: member + packed[position + 1], trailer: member + packed[position] }
  } else {
    member = position + long_head_bytes
    Parts {
      member,
      value: member + Int(packed.load_le64(position + 16)),
      trailer: member + Int(packed.load_le64(position + 8)),
    }
  }
}

// What the record at `position` means.
pub spec fn fact_at(packed: [u8], position: Int) -> Fact {
  opaque

  if not is_whole(packed, position) {
    source = Source { chunk: 0, line: 0 }
    return Fact { member: [], field: :salary, start: 0, stop: 0, value: [], recorded: 0, source }
  }

  head = packed.load_le64(position)
  parts = parts_at(packed, position)
  Fact {
    member: packed[parts.member..parts.value],
    field: field_in(head),
    start: day_in(head >> start_shift),
    stop: day_in(head >> stop_shift),
    value: packed[parts.value..parts.trailer],
    recorded: Int.wrap(packed.load_le64(parts.trailer)),
    source: Source {
      chunk: packed.load_le32(parts.trailer + 8),
      line: packed.load_le32(parts.trailer + 12),
    },
  }
}

// Whether this is the whole record at `position`, so that its methods give what that means.
pub spec fn Record.is_at(self, packed: [u8], position: Int) -> Bool {
  fact = fact_at(packed, position)
  trailer = @member_at + @text_size
  @member_size <= @text_size
    and position < @member_at
    and trailer + trailer_bytes <= packed.size
    and fact.member == packed[@member_at..@member_at + @member_size]
    and fact.value == packed[@member_at + @member_size..trailer]
    and fact.field == @field()
    and fact.start == @start()
    and fact.stop == @stop()
    and fact.recorded == @recorded(packed)
    and fact.source == @source(packed)
}

// Whether every record of `packed` is in `other` too, at the same position.
pub spec fn is_within(packed: [u8], other: [u8]) -> Bool {
  every position in 0..packed.size {
    if is_whole(packed, position) { is_copy(packed, position, other, position) }
  }
}

pub spec fn is_copy(packed: [u8], position: Int, other: [u8], other_position: Int) -> Bool {
  is_whole(other, other_position) and fact_at(other, other_position) == fact_at(packed, position)
}

// A record means the same wherever its bytes are.
proof fn copies_agree(packed: [u8], position: Int, other: [u8], other_position: Int, size: Int) {
  require is_whole(packed, position), 0 <= other_position < 1 << 40
  require position + size == parts_at(packed, position).trailer + trailer_bytes
  require position + size <= packed.size, other_position + size <= other.size
  require every k in 0..size { other[other_position + k] == packed[position + k] }
  claim is_copy(packed, position, other, other_position)

  unfold is_whole(packed, position)
  unfold is_whole(other, other_position)
  shift = other_position - position
  prove every i in position..position + size { other[i + shift] == packed[i] }
  prove other.load_le64(other_position) == packed.load_le64(position)
  prove other.load_le64(other_position + 8) == packed.load_le64(position + 8)
  prove other.load_le64(other_position + 16) == packed.load_le64(position + 16)
  (a, b) = (parts_at(packed, position), parts_at(other, other_position))
  prove b.member == a.member + shift, b.value == a.value + shift, b.trailer == a.trailer + shift
  prove is_whole(other, other_position)
  prove other[b.member..b.value] == packed[a.member..a.value]
  prove other[b.value..b.trailer] == packed[a.value..a.trailer]
  prove other.load_le64(b.trailer) == packed.load_le64(a.trailer)
  prove other.load_le32(b.trailer + 8) == packed.load_le32(a.trailer + 8)
  prove other.load_le32(b.trailer + 12) == packed.load_le32(a.trailer + 12)
  unfold fact_at(packed, position)
  unfold fact_at(other, other_position)
}

// Adding bytes to a list changes none of its records.
pub proof fn appending_keeps_records(packed: [u8], longer: [u8]) {
  require packed.is_prefix_of(longer)
  claim is_within(packed, longer)

  prove every position in 0..packed.size {
    if is_whole(packed, position) { is_copy(packed, position, longer, position) }
  } by {
    unfold is_whole(packed, position)
    size = parts_at(packed, position).trailer + trailer_bytes - position
    copies_agree(packed, position, longer, position, size)
  }
}
