fn text_of(number: Int) -> Text {
  var room = [u8(0); most_bytes]
  size = put(edit room, number)
  room[..size].utf8_lossy()
}

test "a number of any size is written as usual" (number: Int) {
  expect text_of(number) == "{number}"
}

test "every group of four digits is written as usual, in each half of a number" {
  for group in 0..=10_000 {
    for number in [group, group * 10_000, group * 10_001] { expect text_of(number) == "{number}" }
  }
}

test "every group of the table is right" { expect has_right_groups(groups) }
