part of record_sort

// Whether these are whole records, none of whose members has a zero byte.
pub spec fn can_sort(packed: [u8], positions: [Int]) -> Bool {
  every position in positions {
    is_whole(packed, position) and not fact_at(packed, position).member.has(0)
  }
}

spec fn byte_at(member: [u8], i: Int) -> u8 { member.get(i) else 0 }

spec fn share_bytes(a: [u8], b: [u8], count: Int) -> Bool {
  opaque

  claim count > 0 or result

  every i in 0..count { byte_at(a, i) == byte_at(b, i) }
}

spec fn window_at(member: [u8], depth: Int) -> [u8] {
  range_list(0, window_bytes).map(k => byte_at(member, depth + k))
}

spec fn Spread.has_window(self, window: [u8]) -> Bool {
  window.size == window_bytes
    and every k in 0..window_bytes { @lowest[k] <= window[k] <= @highest[k] }
}

spec fn Spread.has(self, fact: Fact, depth: Int) -> Bool {
  opaque

  @has_window(window_at(fact.member, depth))
    and fact.member.size - depth <= @longest
    and @first_day <= fact.start <= @last_day
}

spec fn Spread.has_all(self, packed: [u8], positions: [Int], depth: Int) -> Bool {
  every position in positions {
    if is_whole(packed, position) { @has(fact_at(packed, position), depth) }
  }
}

spec fn Spread.base(self, k: Int) -> Int {
  if 0 <= k < window_bytes { max(Int(@highest[k]) - Int(@lowest[k]) + 1, 1) } else { 1 }
}

// The product of some of the bases.
spec fn Spread.span(self, from: Int, to: Int) -> Int {
  decreases to - from
  claim result >= 1

  if to <= from { 1 } else { @span(from, to - 1) * @base(to - 1) }
}

proof fn span_has_first_base(spread: Spread, from: Int, to: Int) {
  require from < to
  decreases to - from
  claim spread.span(from, to) == spread.base(from) * spread.span(from + 1, to)

  if from + 1 < to { span_has_first_base(spread, from, to - 1) }
}

// The number whose digits are the window's first `width` bytes.
spec fn Spread.rank(self, window: [u8], width: Int) -> Int {
  if not (0 < width <= window_bytes) { return 0 }
  @rank(window, width - 1) * @base(width - 1)
    + Int(byte_at(window, width - 1))
    - Int(@lowest[width - 1])
}

spec fn weighted(window: [u8], weights: [u32; window_bytes], count: Int) -> Int {
  if not (0 < count <= window_bytes) { return 0 }
  weighted(window, weights, count - 1) + Int(byte_at(window, count - 1)) * Int(weights[count - 1])
}

spec fn Spread.has_weights(self, weights: [u32; window_bytes], width: Int) -> Bool {
  0 <= width <= window_bytes and every k in 0..window_bytes {
    Int(weights[k]) == if k < width { @span(k + 1, width) } else { 0 }
  }
}

spec fn Scale.suits(self, spread: Spread) -> Bool {
  spread.has_weights(@weights, @width)
    and @lowest == spread.lowest
    and @first_day == spread.first_day
    and @day_count == spread.last_day - spread.first_day + 1
    and (not @has_day or @width >= spread.longest)
    and @key_count
      == if @has_day { spread.span(0, @width) * @day_count } else { spread.span(0, @width) }
}

spec fn Scale.key(self, fact: Fact, depth: Int) -> Int {
  opaque

  member = weighted(window_at(fact.member, depth), @weights, window_bytes)
    - weighted(@lowest, @weights, window_bytes)
  if @has_day { member * @day_count + fact.start - @first_day } else { member }
}

proof fn weights_give_rank(
  spread: Spread,
  weights: [u32; window_bytes],
  width: Int,
  window: [u8],
  count: Int,
) {
  spec used = min(count, width)

  require spread.has_weights(weights, width), 0 <= count <= window_bytes

  claim weighted(window, weights, count) - weighted(spread.lowest, weights, count)
    == spread.rank(window, used) * spread.span(used, width)

  if count > 0 {
    weights_give_rank(spread, weights, width, window, count - 1)
    if count <= width { span_has_first_base(spread, count - 1, width) }
  }
}

proof fn higher_place_decides(a: Int, b: Int, base: Int) {
  claim if a < b and base >= 0 { a * base + base <= b * base }
}

proof fn ranks_sort_members(spread: Spread, a: [u8], b: [u8], depth: Size, width: Int) {
  spec a_rank = spread.rank(window_at(a, depth), width)
  spec b_rank = spread.rank(window_at(b, depth), width)

  require spread.has_window(window_at(a, depth)), spread.has_window(window_at(b, depth))
  require share_bytes(a, b, depth), 0 <= width <= window_bytes
  decreases width

  claim 0 <= a_rank < spread.span(0, width)
  claim if a_rank == b_rank { share_bytes(a, b, depth + width) }
  claim if a_rank < b_rank { a.less(b) }

  if width > 0 {
    last = width - 1
    ranks_sort_members(spread, a, b, depth, last)
    (a_high, b_high) =
      (spread.rank(window_at(a, depth), last), spread.rank(window_at(b, depth), last))
    prove window_at(a, depth)[last] == byte_at(a, depth + last),
      window_at(b, depth)[last] == byte_at(b, depth + last)
    if a_high == b_high { next_byte_decides(a, b, depth + last) }
  }
}

proof fn next_byte_decides(a: [u8], b: [u8], at: Int) {
  require 0 <= at, share_bytes(a, b, at)
  claim if byte_at(a, at) == byte_at(b, at) { share_bytes(a, b, at + 1) }
  claim if byte_at(a, at) < byte_at(b, at) { a.less(b) }
}

// Padding can't be mistaken for a member's own bytes.
proof fn sharing_all_is_equal(a: [u8], b: [u8], count: Int) {
  require share_bytes(a, b, count), max(a.size, b.size) <= count, not a.has(0), not b.has(0)
  claim a == b
}

proof fn keys_sort_facts(scale: Scale, spread: Spread, depth: Size, a: Fact, b: Fact) {
  spec a_key = scale.key(a, depth)
  spec b_key = scale.key(b, depth)

  require scale.suits(spread), spread.has(a, depth), spread.has(b, depth)
  require share_bytes(a.member, b.member, depth), not a.member.has(0), not b.member.has(0)

  claim 0 <= a_key < scale.key_count
  claim if a_key < b_key or (a_key == b_key and scale.has_day) { not b.sorts_before(a) }
  claim if a_key == b_key { share_bytes(a.member, b.member, depth + scale.width) }

  (a_window, b_window) = (window_at(a.member, depth), window_at(b.member, depth))
  (a_rank, b_rank) = (spread.rank(a_window, scale.width), spread.rank(b_window, scale.width))
  weights_give_rank(spread, scale.weights, scale.width, a_window, window_bytes)

  // The other window's weighted sum gives its rank in the same way.
  weights_give_rank(spread, scale.weights, scale.width, b_window, window_bytes)
  prove a_key
    == if scale.has_day { a_rank * scale.day_count + a.start - scale.first_day } else { a_rank }
  prove b_key
    == if scale.has_day { b_rank * scale.day_count + b.start - scale.first_day } else { b_rank }
  ranks_sort_members(spread, a.member, b.member, depth, scale.width)
  higher_place_decides(a_rank, b_rank, scale.day_count)
  higher_place_decides(b_rank, a_rank, scale.day_count)
  higher_place_decides(a_rank, spread.span(0, scale.width), scale.day_count)
  if scale.has_day and a_rank == b_rank {
    sharing_all_is_equal(a.member, b.member, depth + scale.width)
  }
}

// A handle has its key above its position.
proof fn handle_splits(key: Int, position: Int, key_bits: Int, position_bits: Int) {
  spec handle = key * (1 << position_bits) + position

  require 0 <= key_bits, 0 <= position_bits, key_bits + position_bits < 64
  require 0 <= key < 1 << key_bits, 0 <= position < 1 << position_bits

  claim 0 <= handle < 1 << 63 and handle >> (position_bits + key_bits) == 0
  claim handle >> position_bits == key and position_in(handle, position_bits) == position
}

spec fn position_in(handle: Int, position_bits: Int) -> Int {
  if 0 <= position_bits < 64 { handle & ((1 << position_bits) - 1) } else { 0 }
}

spec fn positions_in(handles: [Int], position_bits: Int) -> [Int] {
  handles.map(handle => position_in(handle, position_bits))
}

spec fn are_tied(packed: [u8], a: Int, b: Int, depth: Int) -> Bool {
  share_bytes(fact_at(packed, a).member, fact_at(packed, b).member, depth)
}

spec fn are_all_tied(packed: [u8], positions: [Int], depth: Int) -> Bool {
  every a in positions {
    every b in positions { are_tied(packed, a, b, depth) }
  }
}

spec fn may_precede(packed: [u8], a: Int, b: Int) -> Bool {
  opaque

  not fact_at(packed, b).sorts_before(fact_at(packed, a))
}

// Whether a key can be made for each of these records.
spec fn Spread.suits(self, packed: [u8], positions: [Int], depth: Int) -> Bool {
  can_sort(packed, positions)
    and @has_all(packed, positions, depth)
    and are_all_tied(packed, positions, depth)
}

// Whether the keys are in order, and so are the records, unless a key leaves them tied.
spec fn Scale.has_sorted(
  self,
  packed: [u8],
  handles: [Int],
  depth: Int,
  position_bits: Int,
) -> Bool {
  0 <= position_bits < 64 and every j in 0..handles.size {
    every i in 0..handles.size {
      (a, b) = (position_in(handles[i], position_bits), position_in(handles[j], position_bits))
      (a_key, b_key) = (handles[i] >> position_bits, handles[j] >> position_bits)
      (if a_key == b_key { are_tied(packed, a, b, depth + @width) })
        and if i < j {
          a_key <= b_key and (may_precede(packed, a, b) or (a_key == b_key and not @has_day))
        }
    }
  }
}

spec fn Scale.has_keyed(
  self,
  packed: [u8],
  handles: [Int],
  depth: Int,
  position_bits: Int,
) -> Bool {
  0 <= position_bits < 64 and every handle in handles {
    handle >> position_bits == @key(fact_at(packed, position_in(handle, position_bits)), depth)
  }
}

proof fn sorted_keys_sort_records(
  scale: Scale,
  spread: Spread,
  packed: [u8],
  handles: [Int],
  depth: Size,
  position_bits: Int,
) {
  require scale.suits(spread), spread.suits(packed, positions_in(handles, position_bits), depth)
  require scale.has_keyed(packed, handles, depth, position_bits)
  require every j in 0..handles.size {
    every i in 0..j { handles[i] >> position_bits <= handles[j] >> position_bits }
  }

  claim scale.has_sorted(packed, handles, depth, position_bits)

  positions = positions_in(handles, position_bits)
  prove every j in 0..handles.size {
    every i in 0..handles.size {
      (a_key, b_key) = (handles[i] >> position_bits, handles[j] >> position_bits)
      (if a_key == b_key {
        are_tied(packed, positions[i], positions[j], depth + scale.width)
      })
        and if a_key < b_key or (a_key == b_key and scale.has_day) {
          may_precede(packed, positions[i], positions[j])
        }
    }
  } by {
    keys_sort_facts(
      scale,
      spread,
      depth,
      fact_at(packed, positions[i]),
      fact_at(packed, positions[j]),
    )
  }
}
