import random
import ./buffer { Buffer }
import ./entries { Entry, Source }

// Members made of these often tie for a whole window or more.
table Piece | text: Str {
  a         | "a"
  b         | "b"
  low       | "\u{1}"
  high      | "é"
  word      | "aaaaaaa"
}

fn unpack(packed: [u8]) -> List<[u8]> {
  var list = List<[u8]>(), at: Size = 0
  while at < packed.size {
    end = Record.at(packed, at).end()
    list.push(packed[at..end])
    at = end
  }

  list
}

fn expect_like_plain_sort(packed: [u8]) {
  expect unpack(records.gather(packed, order(packed)))
    == unpack(packed).sorted_by(record => Record.at(record, 0).key(record))
}

fn expect_plain_order(rows: [(Text, u8)]) {
  var packed = Buffer.new()
  for line, (member, day) in rows {
    start = Int(day) - 3
    entry = Entry { member, field: :hours, start, stop: start + 2, value: "1", recorded: 0 }
    records.add(edit packed, entry, Source { chunk: 0, line: u32(line) })
  }

  expect_like_plain_sort(packed.contents())
}

test "records come out as from a plain stable sort" (rows: List<(List<Piece>, u8)>) {
  expect_plain_order(rows.map(((pieces, day)) => (pieces.map(piece => piece.text).join(""), day)))
}

test "so do thousands of records" {
  var rng = random.new(1)
  prefix = each("", "NL-FUND-")
  expect_plain_order(List.filled_by(3000, _ => {
    ("{prefix}{rng.below(30)}-------{rng.below(30)}", u8(rng.below(256)))
  }))
}

test "so do records whose members and days are too varied for one key" (seed: u64, variety: u8) {
  var rng = random.new(seed), packed = Buffer.new()
  members = List.filled_by(1 + variety % 20, _ => {
    List.filled_by(rng.below(1 + variety / 20), _ => Piece.all[rng.below(5)].text).join("")
  })

  for line in 0..200 {
    member = members[rng.below(members.size)]
    start = earliest_day + rng.below(open_end - earliest_day)
    entry = Entry { member, field: :hours, start, stop: open_end, value: "1", recorded: 0 }
    records.add(edit packed, entry, Source { chunk: 0, line: u32(line) })
  }

  expect_like_plain_sort(packed.contents())
}
