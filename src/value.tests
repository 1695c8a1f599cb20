type Byte = u8 where it != 0

test "values are written and compared as their bytes are" (
  shared: List<Byte>,
  left: List<Byte>,
  right: List<Byte>,
) {
  a = (shared + left).map(byte => u8(byte))
  b = (shared + right).map(byte => u8(byte))
  expect (Value.of(a) == Value.of(b)) == (a == b)
  expect (Value.of(a) < Value.of(b)) == (a < b)

  var out: List<u8> = [0]
  Value.of(a).write(edit out)
  expect out[0] == 0 and out[1..] == a
}
