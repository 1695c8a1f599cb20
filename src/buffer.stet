// A list of bytes with room past its end, so that short texts can be added by copies of a fixed
// size.

// Room is zeroed this much at a time, so that it's still in the cache when it's written.
const step_bytes = 8 << 10

pub type Buffer { bytes: List<u8>, size: Int }
  claim 0 <= @size <= @bytes.size

pub fn Buffer.new() -> Buffer { Buffer { bytes: [], size: 0 } }

// Takes the memory for `more` bytes now, so that the buffer isn't moved as it grows.
pub fn Buffer.reserve(edit self, more: Size) {
  @bytes.reserve_exact(more + min(more, 2 * step_bytes))
}

// The next `size` bytes. What's written there counts only once it's kept.
pub inline fn Buffer.room(edit self, size: Int) -> edit [u8] {
  if @size > @bytes.size - size { @grow(size) }
  @bytes[@size..@size + size]
}

fn Buffer.grow(edit self, size: Int) { @bytes.grow_to(@size + size + min(@size, step_bytes), 0) }

// Adds the first `size` bytes of the room.
pub inline fn Buffer.keep(edit self, size: Int) {
  require 0 <= size <= @bytes.size - @size

  @size += size
}

pub fn Buffer.add(edit self, text: [u8]) {
  @room(text.size).copy_from(text)
  @keep(text.size)
}

pub inline fn Buffer.push(edit self, byte: u8) {
  @room(1)[0] = byte
  @keep(1)
}

pub fn Buffer.contents(self) -> [u8] { @bytes[..@size] }

// Copies `size` bytes from `start` in `from` to `at` in `to`, and returns where they end there.
// It copies at least `n` bytes, which needs no call, so both have to have that many.
pub inline fn put<n>(edit to: [u8], at: Int, from: [u8], start: Int, size: Int) -> Int {
  if size <= n {
    to[at..at + n].copy_from(from[start..start + n])
  } else {
    to[at..at + size].copy_from(from[start..start + size])
  }

  at + size
}

test "a buffer holds just what was kept" (texts: List<List<u8>>) {
  var buffer = Buffer.new()
  for text in texts {
    buffer.add(text)
    buffer.room(5).fill('x')
  }

  expect buffer.contents() == texts.flatten()
}
