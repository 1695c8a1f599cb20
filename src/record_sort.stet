// Sorts packed records by member and day.
//
// It's a radix sort of small handles, on seven bytes of the member at a time, so the records
// themselves move only once.
import ./entries { earliest_day }
import ./records { Record }

const word_bytes = 7
const position_bits = 40
const prefetch_distance = 16

// `word` is from `member_word`. `place` is the record's day, above its position in the packed
// bytes.
data Handle { word: Int, place: Int }

fn Handle.position(self) -> Size { @place & ((1 << position_bits) - 1) }

// Handles whose members are known to share their first `depth` bytes.
data Group { start: Size, end: Size, depth: Size }

pub fn sorted(packed: [u8]) -> List<u8> {
  require packed.size < 1 << position_bits

  var handles = List<Handle>(), at: Size = 0
  while at < packed.size {
    record = Record.at(packed, at)
    handles.push(Handle { word: 0, place: ((record.start() - earliest_day) << position_bits) | at })
    at = record.end
  }

  sort_handles(packed, edit handles)

  var result_bytes = List<u8>()
  result_bytes.reserve_exact(packed.size)
  for i, handle in handles {
    if handles.get(i + prefetch_distance) is some(later) { packed.prefetch(later.position()) }
    end = records.end_of(packed, handle.position()) else panic("the records are whole")
    result_bytes.extend(packed[handle.position()..end])
  }

  result_bytes
}

// Uses a list of pending groups and not recursion, since a member can be any length.
fn sort_handles(packed: [u8], edit handles: [Handle]) {
  if handles.is_empty() { return }
  var pending: List<Group> = [Group { start: 0, end: handles.size, depth: 0 }]
  while pending.pop() is some(group) {
    depth = load_words(packed, edit handles[group.start..group.end], group.depth)
    handles[group.start..group.end].sort_by_int(handle => handle.word)

    var start = group.start
    while start < group.end {
      word = handles[start].word
      var end = start + 1
      while end < group.end and handles[end].word == word { end += 1 }
      if goes_on(word) {
        pending.push(Group { start, end, depth: depth + word_bytes })
      } else {
        handles[start..end].sort_by_int(handle => handle.place)
      }

      start = end
    }
  }
}

// Gives each handle the word that follows what all their members share, and returns its depth.
fn load_words(packed: [u8], edit handles: [Handle], known_depth: Size) -> Size {
  var shared = member_of(packed, handles[0])[known_depth..]
  for handle in handles {
    if shared.is_empty() { break }
    shared = shared.common_prefix(member_of(packed, handle)[known_depth..])
  }

  depth = known_depth + shared.size
  for edit handle in handles {
    handle.word = member_word(member_of(packed, handle)[depth..])
  }

  depth
}

inline fn member_of(packed: [u8], handle: Handle) -> [u8] {
  Record.at(packed, handle.position()).member(packed)
}

// Packs the first seven bytes above four bits for the size, so that words sort as their bytes do.
fn member_word(rest: [u8]) -> Int {
  (Int(rest.load_le64_padded().swap_bytes() >> 8) << 4) | min(rest.size, word_bytes + 1)
}

// Whether the member has more bytes than those in this word.
fn goes_on(word: Int) -> Bool { (word & 15) > word_bytes }
