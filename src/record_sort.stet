// Sorts packed records by member and first day.
//
// It's a radix sort of *handles*, each of which is a short key above a record's position. A key
// has only what varies among the records, so eight digits and a day of the year take 36 bits.
// Where that can't tell records apart, they're sorted again by the next bytes of their members.
import ./entries { Day, earliest_day, open_end }
import ./radix
import ./records { Record, are_in_order, fact_at, is_whole }
import ./rules { Fact }

part proofs/sort_groups, proofs/sort_keys

// How many bytes of a member are looked at together.
const window_bytes = 16
type Window = [u8; window_bytes]

// Up to this many records are sorted by comparing them.
const few_records = 12

// Positions of records whose members are known to share their first `depth` bytes.
data Group { start: Size, end: Size, depth: Size }

// Returns the positions of all the records, in sorted order. No member may have a zero byte.
pub fn order(packed: [u8], likely_count: Size = 0) -> List<Int> {
  claim if records.positions_from(packed, 0) is some(all) and can_sort(packed, all) {
    is_permutation(result, all) and are_in_order(packed, result)
  }

  var positions = List<Int>()
  positions.reserve_exact(likely_count)
  spread = list_with_spread(packed, edit positions)
  sort_within(spread, packed, edit positions)
  positions
}

// The same for some of the records.
pub fn sort(packed: [u8], edit positions: [Int]) {
  claim if can_sort(packed, old positions) {
    is_permutation(positions, old positions) and are_in_order(packed, positions)
  }

  sort_within(Spread.of(packed, positions, 0), packed, edit positions)
}

fn sort_within(whole: Spread, packed: [u8], edit positions: [Int]) {
  spec is_valid = can_sort(packed, old positions)

  // This leaves a key enough bits for any day, or any byte.
  require packed.size < 1 << 40
  proved require whole.has_all(packed, positions, 0)
  claim if is_valid {
    is_permutation(positions, old positions) and are_in_order(packed, positions)
  }

  // These are a list and not a recursion, since a member can be any length.
  var pending: List<Group> = [Group { start: 0, end: positions.size, depth: 0 }]
  while not pending.is_empty() {
    invariant if is_valid {
      is_permutation(positions, old positions) and is_sorted_but_for(pending, packed, positions, 0)
    }

    sort_last_group(whole, packed, edit positions, edit pending)
  }

  proof if is_valid { nothing_left_is_sorted(packed, positions, 0) }
}

// Replaces the last pending group with those that it leaves tied.
fn sort_last_group(whole: Spread, packed: [u8], edit positions: [Int], edit pending: List<Group>) {
  spec is_valid = can_sort(packed, old positions)
    and whole.has_all(packed, old positions, 0)
    and is_sorted_but_for(old pending, packed, old positions, 0)
  claim if is_valid {
    is_permutation(positions, old positions) and is_sorted_but_for(pending, packed, positions, 0)
  }

  group = pending.pop() else return
  spec rest = pending
  proof if is_valid { last_group_is_tied(rest, group, packed, positions) }
  edit part = positions[group.start..group.end]
  if part.size <= few_records {
    records.sort_by_comparing(packed, edit part)
  } else {
    spread = if group.depth == 0 { whole } else { Spread.of(packed, part, group.depth) }
    sort_group(packed, edit part, group, spread, edit pending)
  }

  proof if is_valid {
    group_is_done(rest, group, pending[rest.size..], packed, old positions, positions)
  }
}

// Adds the records that it leaves tied to `pending`.
fn sort_group(
  packed: [u8],
  edit handles: [Int],
  group: Group,
  spread: Spread,
  edit pending: List<Group>,
) {
  spec is_valid = spread.suits(packed, old handles, group.depth)
  proved require group.end == group.start + handles.size
  claim (old pending).is_prefix_of(pending)
  claim if is_valid { is_permutation(handles, old handles) }
  claim if is_valid {
    is_sorted_but_for(pending[old pending.size..], packed, handles, group.start)
  }

  position_bits = Int(u64(packed.size).bit_width())
  scale = sort_by_keys(packed, edit handles, group.depth, spread, position_bits)
  if not scale.has_day {
    add_ties(packed, handles, group, scale, position_bits, edit pending)
  }

  spec positions = positions_in(handles, position_bits)
  position_mask = (1 << position_bits) - 1
  for edit handle in handles { handle &= position_mask }
  prove handles == positions
}

// Adds a group for each key that several of the sorted handles have.
fn add_ties(
  packed: [u8],
  handles: [Int],
  group: Group,
  scale: Scale,
  position_bits: Int,
  edit pending: List<Group>,
) {
  spec is_valid = scale.has_sorted(packed, handles, group.depth, position_bits)
  spec positions = positions_in(handles, position_bits)
  require 0 <= position_bits <= 40
  proved require group.end == group.start + handles.size
  claim (old pending).is_prefix_of(pending)
  claim if is_valid {
    is_sorted_but_for(pending[old pending.size..], packed, positions, group.start)
  }

  spec var ties = List<Group>()
  var start = 0
  for last in 0..handles.size {
    invariant pending == old pending + ties and 0 <= start <= last
    invariant start == last
      or (last < handles.size and handles[last] >> position_bits == handles[start] >> position_bits)

    // Each tie that begins before `start` has its group.
    invariant if is_valid { lists_ties(ties, packed, positions, group.start, start) }

    end = last + 1
    if end < handles.size and handles[end] >> position_bits == handles[start] >> position_bits {
      continue
    }

    tie = Group {
      start: group.start + start,
      end: group.start + end,
      depth: group.depth + scale.width,
    }

    proof if is_valid {
      run_is_listed(ties, tie, scale, packed, handles, group, position_bits)
    }

    if end - start > 1 {
      pending.push(tie)
      spec ties = ties + [tie]
    }

    start = end
  }
}

// Turns positions into handles, and sorts those.
fn sort_by_keys(
  packed: [u8],
  edit handles: [Int],
  depth: Size,
  spread: Spread,
  position_bits: Int,
) -> Scale {
  spec is_valid = spread.suits(packed, old handles, depth)
  require 0 <= position_bits <= 40, packed.size < 1 << position_bits
  claim if is_valid {
    is_permutation(positions_in(handles, position_bits), old handles)
  }

  claim if is_valid { result.has_sorted(packed, handles, depth, position_bits) }

  scale = Scale.of(spread, 1 << (63 - position_bits))
  key_bits = Int(u64(scale.key_count - 1).bit_width())
  add_keys(packed, edit handles, depth, scale, position_bits)
  spec keyed = handles
  radix.sort(edit handles, position_bits, key_bits)
  proof if is_valid {
    prove every i, position in old handles {
      0 <= keyed[i]
        and keyed[i] >> (position_bits + key_bits) == 0
        and position_in(keyed[i], position_bits) == position
        and keyed[i] >> position_bits == scale.key(fact_at(packed, position), depth)
    } by {
      fact = fact_at(packed, position)
      keys_sort_facts(scale, spread, depth, fact, fact)
      handle_splits(scale.key(fact, depth), position, key_bits, position_bits)
    }

    prove positions_in(keyed, position_bits) == old handles
    prove radix.fit_in(keyed, position_bits + key_bits)
    prove scale.has_keyed(packed, keyed, depth, position_bits)
    permutation_map(handles, keyed, handle => position_in(handle, position_bits))
    sorted_keys_sort_records(scale, spread, packed, handles, depth, position_bits)
  }

  scale
}

// A window of ones, and then one of zeros.
const window_masks =
  List.filled_by(2 * window_bytes, i => if i < window_bytes { u8(255) } else { 0 })

// The member's bytes from `depth` on, padded with zeros.
inline fn window_of(packed: [u8], record: Record, depth: Size) -> Window {
  claim if record.value_at() <= packed.size { result == window_at(record.member(packed), depth) }

  skipped = min(depth, record.member_size)
  at = record.member_at + skipped
  bytes = packed[at..at + window_bytes]
  mask =
    window_masks[window_bytes - min(record.member_size - skipped, window_bytes)..][..window_bytes]
  var window = [u8(0); window_bytes]
  for k in 0..window_bytes { window[k] = bytes[k] & mask[k] }
  window
}

// How far some records' windows and first days range. `longest` is the most bytes that a member has
// from its window's start on.
data Spread {
  lowest: Window = [255; window_bytes],
  highest: Window = [0; window_bytes],
  longest: Int = 0,
  first_day: Day = open_end,
  last_day: Day = earliest_day,
}

inline fn Spread.add(edit self, packed: [u8], record: Record, depth: Size) {
  claim every fact: Fact {
    if (old self).has(fact, depth) { @has(fact, depth) }
  }

  claim every position: Int {
    if record.is_at(packed, position) { @has(fact_at(packed, position), depth) }
  }

  window = window_of(packed, record, depth)
  for k in 0..window_bytes { @lowest[k] = min(@lowest[k], window[k]) }
  for k in 0..window_bytes { @highest[k] = max(@highest[k], window[k]) }
  @longest = max(@longest, record.member_size - depth)
  @first_day = min(@first_day, record.start())
  @last_day = max(@last_day, record.start())
}

simd fn Spread.of(packed: [u8], positions: [Int], depth: Size) -> Spread {
  claim result.has_all(packed, positions, depth)

  var spread = Spread {}
  for position in positions { spread.add(packed, Record.at(packed, position), depth) }

  spread
}

// Lists the position of every record, and returns their spread. That costs little here, since each
// position has to wait for the last.
simd fn list_with_spread(packed: [u8], edit positions: List<Int>) -> Spread {
  proved require positions.is_empty()
  claim result.has_all(packed, positions, 0)
  claim if records.positions_from(packed, 0) is some(all) { positions == all }

  var spread = Spread {}, at: Size = 0
  while at < packed.size {
    record = Record.at(packed, at)
    spread.add(packed, record, 0)
    positions.push(at)
    at = record.end()
  }

  spread
}

// Makes keys below `key_count`. The first `width` bytes of a window are a key's digits, each with a
// base of its own. The first day is one more, if the members end within those bytes and it fits.
data Scale {
  lowest: Window,
  weights: [u32; window_bytes],
  width: Size,
  has_day: Bool,
  first_day: Day,
  day_count: u32,
  key_count: Int,
}

fn Scale.of(spread: Spread, most_keys: Int) -> Scale {
  claim result.suits(spread)

  var weights = [u32(0); window_bytes], width = 0, count = 1
  while width < window_bytes {
    invariant spread.has_weights(weights, width) and count == spread.span(0, width)

    base = Int(spread.highest[width] - spread.lowest[width]) + 1
    if count * base > min(most_keys, 1 << 31) { break }
    for k in 0..width { weights[k] *= u32(base) }
    weights[width] = 1
    count *= base
    width += 1
  }

  day_count = spread.last_day - spread.first_day + 1
  has_day = width >= spread.longest and count * day_count <= most_keys
  Scale {
    lowest: spread.lowest,
    weights,
    width,
    has_day,
    first_day: spread.first_day,
    day_count: u32(day_count),
    key_count: if has_day { count * day_count } else { count },
  }
}

// Turns positions into handles.
simd fn add_keys(packed: [u8], edit handles: [Int], depth: Size, scale: Scale, position_bits: Int) {
  require 0 <= position_bits <= 40
  claim every i, position in old handles {
    if is_whole(packed, position) {
      handles[i] == scale.key(fact_at(packed, position), depth) * (1 << position_bits) + position
    }
  }

  day_weight = Int(scale.has_day) << position_bits
  member_weight = (if scale.has_day { Int(scale.day_count) } else { 1 }) << position_bits
  lowest = weighted_sum(scale.lowest, scale.weights)
  for done, edit handle in handles {
    invariant every i, position in (old handles)[..done] {
      if is_whole(packed, position) {
        handles[i] == scale.key(fact_at(packed, position), depth) * (1 << position_bits) + position
      }
    }

    record = Record.at(packed, handle)
    member = weighted_sum(window_of(packed, record, depth), scale.weights) - lowest
    handle += member * member_weight + (record.start() - scale.first_day) * day_weight
  }
}

inline fn weighted_sum(window: Window, weights: [u32; window_bytes]) -> Int {
  claim result == weighted(window, weights, window_bytes)

  var sum = 0
  for k in 0..window_bytes { sum += Int(window[k]) * Int(weights[k]) }
  sum
}
