import system { FakeDisk }
import time

with Fs, Disk, FileInfo, FileControl = FakeDisk.new()

type PieceSize = Int where 1 <= it <= 20

test "a range is read in pieces of whole lines" (newlines: List<Bool>, size: PieceSize) {
  text = newlines.map(is_newline => if is_newline { u8('\n') } else { 'a' })
  io.save("in.csv", concat(["before\n", text, "after"]))

  var pieces = List<List<u8>>()
  each_piece(io.open("in.csv"), 7, 7 + text.size, size, piece => pieces.push(piece))
  expect pieces.flatten() == text
  pieces.pop()
  expect pieces.all(piece => piece.ends_with("\n"))
}

test "a file that has become shorter is refused" {
  io.save("in.csv", "a\nb\n")
  expect each_piece(io.open("in.csv"), 0, 6, 2, _ => {}) fails io.Error { reason: :busy, .. }
}

const invisibles = [("\u{a0}", "U+00A0"), ("\u{200b}", "U+200B"), ("\u{feff}", "U+FEFF")]

// Packs a row that has the name as its member or its membership. It has to be refused if the name
// has an invisible end, and otherwise kept as it is.
fn check_name(name: [u8], is_member: Bool, is_quoted: Bool, blank_lines: Size) {
  label = cells.escape(name)
  cell = if is_quoted { concat(["\"", name.replace("\"", "\"\""), "\""]) } else { copy label }
  (before, after) = if is_member {
    ("", ",membership,1970-01-01,,m,1970-01-01\n")
  } else {
    ("m,membership,1970-01-01,,", ",1970-01-01\n")
  }

  text = concat([before, cell, after, "\n".repeat(blank_lines)])
  layout = Layout.of_header("member,field,from,to,value,recorded")
  ends = invisibles.filter(((mark, _)) => name.starts_with(mark) or name.ends_with(mark))
  var source = Source { chunk: 0, line: 0 }, packed = Buffer.new(), expected = Buffer.new()
  pack_lines(text, layout, Moment.epoch(), edit source, edit packed) catch problem {
    expect ends.any(((_, code)) => problem.message.contains(code))
    return
  }

  row = entries.InputRow {
    member: if is_member { label[..] } else { "m" },
    scope: :only(:membership),
    start: 0,
    stop: entries.open_end,
    value: if is_member { "m" } else { label[..] },
    recorded: 0,
  }

  records.add(edit expected, row, Source { chunk: 0, line: 0 })
  expect ends.is_empty() and packed.contents() == expected.contents()
}

// A row is left to the plain reader unless more text follows it.
fn any_blank_lines() -> Size { each(0, 40) }

test "a name is refused just when it has an invisible end, however it's written" {
  (is_member, is_quoted, blank_lines) = (each(true, false), each(true, false), any_blank_lines())

  // The single bytes aren't UTF-8, but are parts of the three characters.
  var pieces = ["a", ",", "\"", "à", "\u{a0}", "\u{200b}", "\u{feff}"].map(text => copy text.bytes)
  for byte in "\u{a0}\u{200b}\u{feff}".bytes { pieces.push([byte]) }
  for first in pieces {
    check_name(first, is_member, is_quoted, blank_lines)
    for middle in ["", "\u{a0}\u{200b}\u{feff}", "a name that is longer than one window"] {
      for last in pieces {
        check_name(concat([first, middle, last]), is_member, is_quoted, blank_lines)
      }
    }
  }
}

test "no other character of two or three bytes is taken for an invisible one" {
  blank_lines = any_blank_lines()
  for code in 0x80..=0xffff {
    character = Char.of(u32(code)) else continue
    check_name("{character}", true, false, blank_lines)
  }
}

// Ways to write a time that's `micros` after 2017-01-01T00:00:00Z.
table Spelling | text: Str                     | micros: Int {
  date         | "2017-01-01"                  | 0
  quoted       | `"2017-01-01"`                | 0
  utc          | "2017-01-01T00:00:01Z"        | 1_000_000
  fraction     | "2017-01-01T00:00:00.000001Z" | 1
  east         | "2017-01-01T14:00:00+14:00"   | 0
  west         | "2016-12-31 12:00:00-12:00"   | 0
  leap_second  | "2016-12-31T23:59:60Z"        | 0
}

test "a row is refused just when it's over 24 hours ahead, however it's written" {
  (recorded, excess) = (each(Spelling.all), each(-1, 0, 1))
  midnight = time.parse("2016-12-31T00:00:00Z") else panic("that's a time")
  began = midnight + 1us * (recorded.micros - excess)
  cells = each("m,hours,2020-01-01,,8", "m,withdraw,2020-01-01,,all")
  (header, row) = if each(true, false) {
    ("member,field,from,to,value,recorded", "{cells},{recorded.text}")
  } else {
    ("recorded,member,field,from,to,value", "{recorded.text},{cells}")
  }

  text = "{row}{each("\n", "\r\n")}{"\n".repeat(any_blank_lines())}"
  var source = Source { chunk: 0, line: 0 }, packed = Buffer.new()
  pack_lines(text, Layout.of_header(header), began, edit source, edit packed) catch problem {
    expect excess > 0 and problem.message.contains("future") and source.line == 0
    return
  }

  expect excess <= 0 and not packed.contents().is_empty()
}
