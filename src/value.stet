// A field's value, in a form that the sweep can copy and compare without allocating.

const head_bytes = 8

// `head` is the first eight bytes, padded with zeros, and `tail` is any others. Since a value has
// no zero bytes, Values are equal and ordered as their bytes are.
pub type Value { head: u64, tail: List<u8> }

Value is Ordered

// `text` mustn't have a zero byte. `entries` refuses those.
pub fn Value.of(text: [u8]) -> Value {
  Value {
    head: text.load_le64_padded().swap_bytes(),
    tail: if text.size > head_bytes { copy text[head_bytes..] } else { [] },
  }
}

pub fn Value.write(self, edit out: List<u8>) {
  padding = Int(@head.trailing_zeros()) / 8
  out.put_be64(@head)
  out.truncate(out.size - padding)
  if not @tail.is_empty() { out.extend(@tail) }
}
