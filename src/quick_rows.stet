// Packs the usual kind of row in one pass: an entry with no quotes, and no zeros before a number.
// It stops at any other row, good or bad, including every withdrawal, and leaves that to `entries`,
// which has the last word.
import masks
import time
import ./buffer { Buffer }
import ./dates
import ./entries { Column, Day, Field, Source, micros_per_day, open_end }
import ./records

part proofs/quick_rows

// A cell is read through a window of this size, so the last row or so of a text is never usual.
const window_bytes = 32

// The cells of a row, as far as they've been read.
data Row {
  member_at: Int = 0,
  member_size: Int = 0,
  field: Field = :salary,
  start: Day = 0,
  stop: Day = 0,
  value_at: Int = 0,
  value_size: Int = 0,
  recorded: Int = 0,
}

// Packs the usual rows at the start of `text`, and returns where they end. A row that was recorded
// after `latest` isn't usual.
pub simd fn pack(
  text: [u8],
  columns: [Column],
  latest: Int,
  edit source: Source,
  edit packed: Buffer,
) -> Int {
  claim result == 0 or (0 < result <= text.size and text[result - 1] == '\n')

  if columns == [:member, :field, :from, :to, :value, :recorded] {
    pack_by(
      text,
      latest,
      edit source,
      edit packed,
      (at, edit row) => read_in_order(text, at, edit row),
    )
  } else {
    pack_by(
      text,
      latest,
      edit source,
      edit packed,
      (at, edit row) => read_in_any_order(text, at, columns, edit row),
    )
  }
}

// Here and below, a reader takes where its cells begin. It returns where they end, if they're
// usual.
inline fn pack_by(
  text: [u8],
  latest: Int,
  edit source: Source,
  edit packed: Buffer,
  read_cells: fn(Int, edit Row) -> Int?,
) -> Int {
  var at = 0
  loop {
    var row = Row {}
    var end = read_cells(at, edit row) else return at
    if text[end] != '\n' {
      if text[end] != '\r' or text.get(end + 1) != '\n' { return at }
      end += 1
    }

    if row.stop <= row.start or row.recorded > latest { return at }
    records.add_from(
      edit packed,
      records.bare_head(:only(row.field), row.start, row.stop),
      text,
      (row.member_at, row.member_size),
      (row.value_at, row.value_size),
      row.recorded,
      source,
    )

    source.line += 1
    at = end + 1
  }
}

inline fn read_in_any_order(text: [u8], start: Int, columns: [Column], edit row: Row) -> Int? {
  var end = start - 1, value_end = 0
  for i, column in columns {
    if i > 0 and text[end] != ',' { return none }
    if column is :value {
      row.value_at = end + 1
      end = try read_cell(text, end + 1, :ignored, edit row)
      value_end = end
    } else {
      end = try read_cell(text, end + 1, column, edit row)
    }
  }

  // The value is read last, since its field may come after it.
  if read_cell(text, row.value_at, :value, edit row) == value_end { end } else { none }
}

// The same with its loop unrolled, for columns in the order that the README lists them.
inline fn read_in_order(text: [u8], start: Int, edit row: Row) -> Int? {
  var end = try read_cell(text, start, :member, edit row)
  end = try read_after_comma(text, end, :field, edit row)
  end = try read_after_comma(text, end, :from, edit row)
  end = try read_after_comma(text, end, :to, edit row)
  end = try read_after_comma(text, end, :value, edit row)
  read_after_comma(text, end, :recorded, edit row)
}

inline fn read_after_comma(text: [u8], comma_at: Int, column: Column, edit row: Row) -> Int? {
  if text[comma_at] != ',' { return none }
  read_cell(text, comma_at + 1, column, edit row)
}

inline fn read_cell(text: [u8], at: Int, column: Column, edit row: Row) -> Int? {
  if not (0 <= at <= text.size - window_bytes) { return none }
  window = text[at..at + window_bytes]
  match column {
    :member => {
      row.member_at = at
      row.member_size = try label_size(text, at)
      at + row.member_size
    }
    :field => at + try read_field(window, edit row)
    :from => {
      row.start = try dates.parse(window[..10])
      at + 10
    }
    :to => if window[0].is_digit() {
      row.stop = 1 + try dates.parse(window[..10])
      at + 10
    } else {
      row.stop = open_end
      at
    }
    :value => at + try read_value(text, at, edit row)
    :recorded => at + try read_recorded(text, at, edit row)
    :ignored => at + try plain_size(text, at)
  }
}

// Whether it has nothing that would end a cell or a line, or that would need quotes.
spec fn is_plain(cell: [u8]) -> Bool {
  every byte in cell { byte is not ',' | '"' | '\n' | '\r' }
}

// How many bytes come before the next comma, quote or control character.
inline fn plain_size(text: [u8], start: Int) -> Int? {
  claim if result is some(size) {
    0 <= start <= start + size < text.size
      and every byte in text[start..start + size] { not ends_plain_text(byte) }
  }

  window = text[start..start + window_bytes]
  stops = masks.bitmask_x32(k => ends_plain_text(window[k]))
  if stops != 0 { return Int(stops.trailing_zeros()) }

  text[start..].find_where(ends_plain_text)
}

inline fn ends_plain_text(byte: u8) -> Bool {
  (byte == ',') | (byte == '"') | (byte <= 0x1f) | (byte == 0x7f)
}

inline fn label_size(text: [u8], at: Int) -> Int? {
  claim if result is some(size) {
    0 <= at <= at + size < text.size
      and is_plain(text[at..at + size])
      and entries.is_label(text[at..at + size])
  }

  size = try plain_size(text, at)
  if is_unpadded(text, at, size) { size } else { none }
}

inline fn is_unpadded(text: [u8], at: Int, size: Int) -> Bool {
  if size <= 0 { return false }
  (first, last) = (text[at], text[at + size - 1])

  // Most labels need no closer look.
  if is_visible_ascii(first) and is_visible_ascii(last) { return true }
  first != ' ' and last != ' ' and entries.invisible_end(text[at..at + size]) is none
}

inline fn is_visible_ascii(byte: u8) -> Bool { '!' <= byte <= '~' }

// Returns the cell's size. The row's field has to be known.
inline fn read_value(text: [u8], at: Int, edit row: Row) -> Int? {
  row.value_at = at
  if row.field is not :membership { return read_number(text[at..at + window_bytes], edit row) }
  row.value_size = try label_size(text, at)
  row.value_size
}

// Returns the cell's size. The value leaves out the zeros that end a fraction.
inline fn read_number(window: [u8], edit row: Row) -> Int? {
  require window.size == window_bytes
  claim if result is some(size) {
    0 < row.value_size <= size < window_bytes
      and is_plain(window[..size])
      and entries.shortest_number(window[..size]) == window[..row.value_size]
  }

  others = ~masks.bitmask_x32(k => ('0' <= window[k]) & (window[k] <= '9'))
  whole_size = Int(others.trailing_zeros())
  if not (0 < whole_size < window_bytes) or (window[0] == '0' and whole_size > 1) { return none }
  if window[whole_size] != '.' {
    row.value_size = whole_size
    return whole_size
  }

  size = masks.first_set_bit(masks.clear_first_set_bit(others))
  if not (whole_size + 1 < size < window_bytes) { return none }
  nonzeros = ((u32(1) << size) - 1) & ~masks.bitmask_x32(k => window[k] == '0')
  kept = Int(nonzeros.bit_width())
  row.value_size = if kept == whole_size + 1 { whole_size } else { kept }
  prove every k in 0..window_bytes {
    if k < size and k != whole_size { window[k].is_digit() }
  }

  prove every k in 0..window_bytes {
    ((nonzeros >> k) & 1 == 1) == (k < size and window[k] != '0')
  }

  prove whole_size < kept <= size and window[kept - 1] != '0'
  prove every k in kept..size { window[k] == '0' }
  proof fraction_loses_its_zeros(window[..size], whole_size, kept)
  size
}

inline fn read_field(window: [u8], edit row: Row) -> Int? {
  require window.size == window_bytes
  claim if result is some(size) {
    0 < size < window_bytes
      and is_plain(window[..size])
      and entries.parse_field(window[..size]) == row.field
  }

  if window[..6] == "salary" {
    row.field = :salary
    6
  } else if window[..5] == "hours" {
    row.field = :hours
    5
  } else if window[..10] == "membership" {
    row.field = :membership
    10
  } else {
    none
  }
}

// Returns the cell's size.
inline fn read_recorded(text: [u8], at: Int, edit row: Row) -> Int? {
  window = text[at..at + window_bytes]
  midnight = (try dates.parse(window[..10])) * micros_per_day
  if window[10] == 'T'
      and window[19] == 'Z'
      and dates.parse_clock(window[11..19]) is some(seconds) {
    row.recorded = midnight + seconds * 1_000_000
    20
  } else if window[10] is '\n' | ',' | '\r' {
    row.recorded = midnight
    10
  } else {
    size = try plain_size(text, at)
    row.recorded = (try time.parse(text[at..at + size])).micros()
    size
  }
}
