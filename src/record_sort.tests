import random
import ./entries { InputRow }
import ./records { pack_all, split_all }

// Members made of these often tie for a whole window or more.
table Piece | text: Str {
  a         | "a"
  b         | "b"
  low       | "\u{1}"
  high      | "é"
  word      | "aaaaaaa"
}

fn expect_like_plain_sort(rows: [InputRow]) {
  packed = pack_all(rows)
  expect split_all(records.gather(packed, order(packed)))
    == split_all(packed).sorted_by(record => Record.at(record, 0).key(record))
}

fn expect_plain_order(rows: [(Text, u8)]) {
  expect_like_plain_sort(rows.map(((member, day)) => {
    start = Int(day) - 3
    InputRow { member, scope: :only(:hours), start, stop: start + 2, value: "1", recorded: 0 }
  }))
}

test "records come out as from a plain stable sort" (rows: List<(List<Piece>, u8)>) {
  expect_plain_order(rows.map(((pieces, day)) => (pieces.map(piece => piece.text).join(""), day)))
}

test "thousands of records come out as from a plain sort" {
  var rng = random.new(1)
  prefix = each("", "NL-FUND-")
  expect_plain_order(List.filled_by(3000, _ => {
    ("{prefix}{rng.below(30)}-------{rng.below(30)}", u8(rng.below(256)))
  }))
}

test "records that are too varied for one key are sorted" (seed: u64, variety: u8) {
  var rng = random.new(seed)
  members = List.filled_by(1 + variety % 20, _ => {
    List.filled_by(rng.below(1 + variety / 20), _ => Piece.all[rng.below(5)].text).join("")
  })

  expect_like_plain_sort(List.filled_by(200, _ => {
    member = members[rng.below(members.size)]
    start = earliest_day + rng.below(open_end - earliest_day)
    InputRow { member, scope: :only(:hours), start, stop: open_end, value: "1", recorded: 0 }
  }))
}
