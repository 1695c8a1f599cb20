part of record_sort

// Here `positions` is the part of the whole list that starts at `offset`.
spec fn Group.is_tied(self, packed: [u8], positions: [Int], offset: Int) -> Bool {
  opaque

  claim if result { offset <= @start <= @end <= offset + positions.size }

  offset <= @start <= @end <= offset + positions.size
    and are_all_tied(packed, positions[@start - offset..@end - offset], @depth)
}

spec fn are_apart(groups: [Group]) -> Bool {
  every j in 0..groups.size {
    every i in 0..j { groups[i].end <= groups[j].start }
  }
}

spec fn share_group(groups: [Group], i: Int, j: Int) -> Bool {
  any group in groups { group.start <= i and j < group.end }
}

// Whether sorting each of the groups is all that's left to do.
spec fn is_sorted_but_for(groups: [Group], packed: [u8], positions: [Int], offset: Int) -> Bool {
  opaque

  are_apart(groups)
    and (every group in groups { group.is_tied(packed, positions, offset) })
    and every j in 0..positions.size {
      every i in 0..j {
        may_precede(packed, positions[i], positions[j])
          or share_group(groups, offset + i, offset + j)
      }
    }
}

proof fn nothing_left_is_sorted(packed: [u8], positions: [Int], offset: Int) {
  require can_sort(packed, positions)
  claim is_sorted_but_for([], packed, positions, offset) == are_in_order(packed, positions)
}

proof fn last_group_is_tied(rest: [Group], group: Group, packed: [u8], positions: [Int]) {
  require is_sorted_but_for(rest + [group], packed, positions, 0)
  claim group.start <= group.end <= positions.size
    and are_all_tied(packed, positions[group.start..group.end], group.depth)
  claim every other in rest { other.end <= group.start }
}

// Whether `after` is `before` with just the group's positions in another order.
spec fn Group.is_reordered(self, before: [Int], after: [Int]) -> Bool {
  @start <= @end <= before.size
    and after.size == before.size
    and is_permutation(after[@start..@end], before[@start..@end])
    and every i in 0..before.size { @start <= i < @end or after[i] == before[i] }
}

// Sorting the last group leaves the others, and the `ties` within it.
proof fn group_is_done(
  rest: [Group],
  group: Group,
  ties: [Group],
  packed: [u8],
  before: [Int],
  after: [Int],
) {
  require is_sorted_but_for(rest + [group], packed, before, 0), group.is_reordered(before, after)
  require is_sorted_but_for(ties, packed, after[group.start..group.end], group.start)
  claim is_sorted_but_for(rest + ties, packed, after, 0)
}

// Whether the handles before `end` are sorted but for the `ties`, which are all before it too.
spec fn lists_ties(ties: [Group], packed: [u8], positions: [Int], offset: Int, end: Int) -> Bool {
  opaque

  0 <= end <= positions.size
    and are_apart(ties)
    and (every tie in ties {
      tie.is_tied(packed, positions, offset) and tie.end <= offset + end
    })
    and every j in 0..positions.size {
      every i in 0..min(j, end) {
        may_precede(packed, positions[i], positions[j]) or share_group(ties, offset + i, offset + j)
      }
    }
}

// Whether the handles from `start` to `end` are the rest of those that have one key.
spec fn is_run(handles: [Int], position_bits: Int, start: Int, end: Int) -> Bool {
  0 <= position_bits < 64
    and 0 <= start < end <= handles.size
    and handles[end - 1] >> position_bits == handles[start] >> position_bits
    and (end == handles.size or handles[end] >> position_bits != handles[start] >> position_bits)
}

proof fn run_is_listed(
  ties: [Group],
  tie: Group,
  scale: Scale,
  packed: [u8],
  handles: [Int],
  group: Group,
  position_bits: Int,
) {
  spec positions = positions_in(handles, position_bits)
  spec start = tie.start - group.start
  spec end = tie.end - group.start
  spec more = if end - start > 1 { ties + [tie] } else { ties }

  require scale.has_sorted(packed, handles, group.depth, position_bits),
    tie.depth == group.depth + scale.width
  require lists_ties(ties, packed, positions, group.start, start),
    is_run(handles, position_bits, start, end)

  claim lists_ties(more, packed, positions, group.start, end)

  prove tie.is_tied(packed, positions, group.start)
}
