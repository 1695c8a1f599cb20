part of record_sort

// Here `positions` is the part of the whole list that starts at `offset`.
spec fn Group.is_tied(self, packed: [u8], positions: [Int], offset: Int) -> Bool {
  opaque

  claim if result { offset <= @start <= @end <= offset + positions.size }

  offset <= @start <= @end <= offset + positions.size
    and are_all_tied(packed, positions[@start - offset..@end - offset], @depth)
}

spec fn are_apart(groups: [Group]) -> Bool {
  every j in 0..groups.size {
    every i in 0..j { groups[i].end <= groups[j].start }
  }
}

spec fn share_group(groups: [Group], i: Int, j: Int) -> Bool {
  any group in groups { group.start <= i and j < group.end }
}

// Whether sorting each of the groups is all that's left to do.
spec fn is_sorted_but_for(groups: [Group], packed: [u8], positions: [Int], offset: Int) -> Bool {
  opaque

  are_apart(groups)
    and (every group in groups { group.is_tied(packed, positions, offset) })
    and every j in 0..positions.size {
      every i in 0..j {
        may_precede(packed, positions[i], positions[j])
          or share_group(groups, offset + i, offset + j)
      }
    }
}

proof fn all_is_left_at_first(packed: [u8], positions: [Int], all: Group) {
  require all.start == 0, all.end == positions.size, all.depth == 0
  claim is_sorted_but_for([all], packed, positions, 0)

  unfold all.is_tied(packed, positions, 0)
  unfold is_sorted_but_for([all], packed, positions, 0)
}

proof fn nothing_left_is_sorted(packed: [u8], positions: [Int], offset: Int) {
  require can_sort(packed, positions)
  claim is_sorted_but_for([], packed, positions, offset) == are_in_order(packed, positions)

  unfold is_sorted_but_for([], packed, positions, offset)
}

proof fn last_group_is_tied(rest: [Group], group: Group, packed: [u8], positions: [Int]) {
  require is_sorted_but_for(rest + [group], packed, positions, 0)
  claim group.start <= group.end <= positions.size
    and are_all_tied(packed, positions[group.start..group.end], group.depth)
  claim every other in rest { other.end <= group.start }

  unfold is_sorted_but_for(rest + [group], packed, positions, 0)
  prove (rest + [group])[rest.size] == group
  unfold group.is_tied(packed, positions, 0)
}

// Whether `after` is `before` with just the group's positions in another order.
spec fn Group.is_reordered(self, before: [Int], after: [Int]) -> Bool {
  @start <= @end <= before.size
    and after.size == before.size
    and is_permutation(after[@start..@end], before[@start..@end])
    and every i in 0..before.size { @start <= i < @end or after[i] == before[i] }
}

proof fn reordering_loses_nothing(group: Group, before: [Int], after: [Int]) {
  require group.is_reordered(before, after)
  claim is_permutation(after, before)
  claim every i in group.start..group.end {
    any k in group.start..group.end { after[i] == before[k] }
  } by {
    prove after[group.start..group.end][i - group.start] == after[i]
    prove before[group.start..group.end].has(after[i])
  }

  (head, tail) = (before[..group.start], before[group.end..])
  prove before == head + before[group.start..group.end] + tail
  prove after == head + after[group.start..group.end] + tail
}

// Sorting the last group leaves the others, and the `ties` within it.
proof fn group_is_done(
  rest: [Group],
  group: Group,
  ties: [Group],
  packed: [u8],
  before: [Int],
  after: [Int],
) {
  require is_sorted_but_for(rest + [group], packed, before, 0), group.is_reordered(before, after)
  require is_sorted_but_for(ties, packed, after[group.start..group.end], group.start)
  claim is_sorted_but_for(rest + ties, packed, after, 0)

  part = after[group.start..group.end]
  last_group_is_tied(rest, group, packed, before)
  unfold is_sorted_but_for(rest + [group], packed, before, 0)
  unfold is_sorted_but_for(ties, packed, part, group.start)
  prove are_apart(rest + ties)
  prove every other in rest { other.is_tied(packed, after, 0) } by {
    prove other.is_tied(packed, before, 0)
    prove after[other.start..other.end] == before[other.start..other.end]
    unfold other.is_tied(packed, before, 0)
    unfold other.is_tied(packed, after, 0)
  }

  prove every tie in ties { tie.is_tied(packed, after, 0) } by {
    prove after[tie.start..tie.end] == part[tie.start - group.start..tie.end - group.start]
    unfold tie.is_tied(packed, part, group.start)
    unfold tie.is_tied(packed, after, 0)
  }

  prove every j in 0..after.size {
    every i in 0..j {
      may_precede(packed, after[i], after[j]) or share_group(rest + ties, i, j)
    }
  } by {
    pair_is_done(rest, group, ties, packed, before, after, i, j)
  }

  unfold is_sorted_but_for(rest + ties, packed, after, 0)
}

proof fn pair_is_done(
  rest: [Group],
  group: Group,
  ties: [Group],
  packed: [u8],
  before: [Int],
  after: [Int],
  i: Int,
  j: Int,
) {
  require is_sorted_but_for(rest + [group], packed, before, 0), group.is_reordered(before, after)
  require is_sorted_but_for(ties, packed, after[group.start..group.end], group.start),
    0 <= i < j < after.size
  claim may_precede(packed, after[i], after[j])
    or share_group(rest, i, j)
    or share_group(ties, i, j)

  (start, end) = (group.start, group.end)
  if start <= i and j < end {
    unfold is_sorted_but_for(ties, packed, after[start..end], start)
    prove may_precede(packed, after[start..end][i - start], after[start..end][j - start])
      or share_group(ties, i, j)
  } else {
    last_group_is_tied(rest, group, packed, before)
    reordering_loses_nothing(group, before, after)
    unfold is_sorted_but_for(rest + [group], packed, before, 0)
  }
}

// Whether the handles before `end` are sorted but for the `ties`, which are all before it too.
spec fn lists_ties(ties: [Group], packed: [u8], positions: [Int], offset: Int, end: Int) -> Bool {
  opaque

  0 <= end <= positions.size
    and are_apart(ties)
    and (every tie in ties {
      tie.is_tied(packed, positions, offset) and tie.end <= offset + end
    })
    and every j in 0..positions.size {
      every i in 0..min(j, end) {
        may_precede(packed, positions[i], positions[j]) or share_group(ties, offset + i, offset + j)
      }
    }
}

// Whether the handles from `start` to `end` are the rest of those that have one key.
spec fn is_run(handles: [Int], position_bits: Int, start: Int, end: Int) -> Bool {
  0 <= position_bits < 64
    and 0 <= start < end <= handles.size
    and handles[end - 1] >> position_bits == handles[start] >> position_bits
    and (end == handles.size or handles[end] >> position_bits != handles[start] >> position_bits)
}

proof fn run_is_listed(
  ties: [Group],
  tie: Group,
  scale: Scale,
  packed: [u8],
  handles: [Int],
  group: Group,
  position_bits: Int,
) {
  spec positions = positions_in(handles, position_bits)
  spec start = tie.start - group.start
  spec end = tie.end - group.start
  spec more = if end - start > 1 { ties + [tie] } else { ties }

  require scale.has_sorted(packed, handles, group.depth, position_bits),
    tie.depth == group.depth + scale.width
  require lists_ties(ties, packed, positions, group.start, start),
    is_run(handles, position_bits, start, end)

  claim lists_ties(more, packed, positions, group.start, end)

  key = handles[start] >> position_bits
  prove every i in start..end { handles[i] >> position_bits == key }
  prove every j in end..handles.size { handles[j] >> position_bits > key }
  prove every i in start..end {
    every j in end..handles.size { may_precede(packed, positions[i], positions[j]) }
  }

  prove tie.is_tied(packed, positions, group.start) by {
    unfold tie.is_tied(packed, positions, group.start)
  }

  unfold lists_ties(ties, packed, positions, group.start, start)
  unfold lists_ties(more, packed, positions, group.start, end)
}
