import random
import ./cells
import ./entries { Layout }

const columns_in_order = "member,field,from,to,value,recorded"

// Returns whether the line was packed. If it was, it has to be just as `entries` reads it.
fn is_packed(header: Str, line: [u8], ending: Str = "\n") -> Bool {
  layout = Layout.of_header(header)
  first = Source { chunk: 3, line: 7 }
  text = concat([line, ending, "\n".repeat(window_bytes)])
  var source = copy first, packed = Buffer.new()
  end = pack(text, layout.columns(), Int.max_value(), edit source, edit packed)
  if end == 0 {
    expect source == first and packed.contents().is_empty()
    return false
  }

  (whole, _) = text.cut('\n')
  var spans = List<cells.Span>(), expected = Buffer.new()
  row = layout.read_row(whole.strip_suffix("\r") else whole, Int.max_value(), edit spans)
  records.add(edit expected, row, first)
  expect packed.contents() == expected.contents()
  expect end == whole.size + 1 and source.line == first.line + 1
  true
}

const usual_rows = [
  "M04718263,salary,2020-02-01,2020-02-29,48213.50,2020-02-29T23:59:59Z",
  "m,hours,1899-12-31,2100-01-01,0.00,1969-12-31",
  "Zoë Lee,membership,2020-01-01,,paid up,2020-01-01T09:30:00.5+01:00",
  "a member whose name fills more than a window,hours,2020-01-01,9999-12-31,100,2020-01-01",
]

test "usual rows are packed" {
  expect is_packed(columns_in_order, usual_rows[each(0..4)], each("\n", "\r\n"))
  expect is_packed(
    "value,note,recorded,member,field,from,to",
    "1.0,,2020-01-01,m,hours,2020-01-01,",
  )
}

test "no change to one byte of a usual row is misread" {
  row = usual_rows[each(0..4)].bytes
  for at in 0..row.size {
    _ = is_packed(columns_in_order, concat([row[..at], row[at + 1..]]))
    for byte in "\u{0}\t\n\r \",-./012345679:;TZaz\u{7f}°".bytes {
      _ = is_packed(columns_in_order, concat([row[..at], [byte], row[at + 1..]]))
      _ = is_packed(columns_in_order, concat([row[..at], [byte], row[at..]]))
    }
  }
}

// Good and bad cells, between bars. The first is always good.
table samples(column: Column) -> Str {
  :member   => `m|M04718263|seventeen-letters|0123456789abcdef0123456789abcdef|"a,b"| m|m |`
  :field    => "salary|hours|membership|membership|hour|salary2|withdraw|"
  :from     => "2020-02-29|0000-01-01|1900-01-01|2099-12-31|2100-02-29|2020-13-01|2020-01-00|"
  :to       => "|9999-12-31|2020-02-29|2020-02-28|2099-12-31|2020-04-31|2020-04-300|x"
  :value    => "10|0|00|01|0.0|10.10|10.00|123456789012345.670|1000000000000000000000000000000.0|.5|5.|1.2.3|a|a |all|"
  :recorded => "2020-01-01|2020-01-01T24:00:00Z|2016-12-31T23:59:60Z|1960-01-01T01:02:03Z|2020-01-01 01:02:03z|2020-01-01T01:02:03|"
  :ignored  => `|note|"a,b"|a"b|a note that goes on for more than one window`
}

test "no mix of good and bad cells is misread, in any order" (seed: u64, is_shuffled: Bool) {
  var rng = random.new(seed), columns = Column.all.filter(column => column is not :ignored)
  if is_shuffled {
    columns.grow_by(rng.below(3), :ignored)
    rng.shuffle(edit columns)
  }

  header = columns.map(column => column.name).join(",")
  for _ in 0..20 {
    row = columns.map(column => {
      choices = samples(column).split('|').list()
      choices[rng.below(2) * rng.below(choices.size)]
    })

    _ = is_packed(header, row.join(","), if rng.below(2) == 0 { "\n" } else { "\r\n" })
  }
}

test "a row that's cut off is left alone" {
  text = "{usual_rows[each(0..4)]}\r\n".bytes
  columns = Layout.of_header(columns_in_order).columns()
  var source = Source { chunk: 0, line: 0 }, packed = Buffer.new()
  for size in 0..text.size {
    expect pack(text[..size], columns, Int.max_value(), edit source, edit packed) == 0
  }
}
