test "an entry comes back from its two points" (
  member: List<u8>,
  field: Field,
  days: (Day, Day),
  value: List<u8>,
  recorded: Int,
  source: Source,
  repeats: u8,
) {
  (start, stop) = (min(days.0, days.1), max(days.0, days.1))
  if start == stop { return }
  long_member = member.repeat(repeats)  // Often long enough for a varint of two bytes.
  var packed = List<u8>()
  add_entry(edit packed, Entry { member: long_member, field, start, stop, value, recorded }, source)

  first = read_point(packed, 0)
  expect first.key == Key { member: long_member, day: start } and first.field == field
  expect first.start() == Start { stop, recorded, source, value }

  second = read_point(packed, first.next)
  expect second.key == Key { member: long_member, day: stop } and second.field == field
  expect second.start() is none and second.next == packed.size

  expect end_of(packed[..first.next], 0) == first.next
  for size in 0..first.next { expect end_of(packed[..size], 0) is none }
}
