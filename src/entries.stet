// Reads the rows of an input file as dated entries and withdrawals.
import time
import ./cells

pub type Field = salary | hours | membership

// The fields that a row is for. Only a withdrawal can be for all of them.
pub type Scope = only(Field) | all_fields

// A count of days from 1970-01-01. The last one is the day after 9999-12-31.
pub type Day = Int where earliest_day <= it <= open_end

pub const earliest_day = -719_528
pub const open_end = 2_932_897
pub const micros_per_day = 86_400_000_000

// How long after the run began a row may be recorded. This allows for time zones.
const future_margin = 24h

// A line of input. `file` is the file's position on the command line.
pub data Place { file: Size, line: Size }

pub fn Place.after(self, line_count: Size) -> Place { Place { ..self, line: @line + line_count } }

// A line of a chunk, counted from 0. Chunks are read at the same time, so its Place isn't known
// until later. Sources are in the same order as their places.
pub data Source { chunk: u32, line: u32 }

Source is Ordered

// A row is about the days from `start` up to, but not including, `stop`. An *entry* gives a field a
// value on them. A *withdrawal* has an empty value, and competes with entries as they do.
pub data InputRow {
  member: [u8],
  scope: Scope,
  start: Day,
  stop: Day,
  value: [u8],
  recorded: Int,  // Microseconds from 1970.
} where start < stop

pub table Problem  | message: Str {
  bad_header       | "the header needs each of member, field, from, to, value and recorded once"
  bare_return      | "lines have to end in LF or CR LF"
  cut_short        | "the input may have been cut short; if it's whole, it only needs a newline added at its end"
  bad_quote        | "a quote has to enclose a whole cell, on one line"
  wrong_cell_count | "the row doesn't have as many cells as the header"
  bad_member       | "member can't be empty, have control characters, or begin or end with a space"
  bad_field        | "field has to be salary, hours, membership or withdraw"
  bad_from         | "from has to be a date such as 2020-01-31"
  bad_to           | "to has to be empty, or a date such as 2020-01-31"
  backward         | "to is before from"
  bad_number       | "value has to be a number such as 1250 or 37.5"
  bad_label        | "value can't be empty, have control characters, or begin or end with a space"
  bad_withdrawal   | "a withdrawal's value has to be salary, hours, membership or all"
  bad_recorded     | "recorded has to be a date, or a time such as 2020-01-31T09:30:00Z"
  future           | "recorded is more than 24 hours in the future, by this machine's clock"
  no_break_space   | "a member or a membership can't begin or end with a no-break space (U+00A0)"
  zero_width_space | "a member or a membership can't begin or end with a zero-width space (U+200B)"
  byte_order_mark  | "a member or a membership can't begin or end with a byte-order mark (U+FEFF)"
}

pub data BadLine { place: Place, problem: Problem }

// Returns the first line without its LF or CR LF, and the size of the line with it.
pub fn first_line(text: [u8]) -> ([u8], Size) {
  end = text.find('\n') else fail Problem.cut_short
  (text[..end].strip_suffix("\r") else text[..end], end + 1)
}

// The position of each column in a file's rows, and how many cells a row has.
pub type Layout {
  member: Size,
  field: Size,
  from: Size,
  to: Size,
  value: Size,
  recorded: Size,
  width: Size,
}

pub fn Layout.of_header(line: [u8]) -> Layout {
  // Otherwise a whole file with such line endings could pass for a header with many columns.
  if line.has('\r') { fail Problem.bare_return }

  var spans = List<cells.Span>()
  cells.split(line, edit spans) catch _ { fail Problem.bad_quote }
  names = spans.map(span => line[span.start..span.end])
  Layout {
    member: column(names, "member"),
    field: column(names, "field"),
    from: column(names, "from"),
    to: column(names, "to"),
    value: column(names, "value"),
    recorded: column(names, "recorded"),
    width: names.size,
  }
}

pub type Column = member | field | from | to | value | recorded | ignored

// What each cell of a row holds.
pub fn Layout.columns(self) -> List<Column> {
  var columns = List.filled(@width, Column.ignored)
  columns[@member] = :member
  columns[@field] = :field
  columns[@from] = :from
  columns[@to] = :to
  columns[@value] = :value
  columns[@recorded] = :recorded
  columns
}

fn column(names: [[u8]], name: [u8]) -> Size {
  position = names.find(name) else fail Problem.bad_header
  if names[position + 1..].has(name) { fail Problem.bad_header }
  position
}

// The latest `recorded` that a run accepts. A time in the future would beat every correction.
pub fn latest_recorded(began: Moment) -> Int { began.micros() + future_margin.micros() }

// `latest` comes from `latest_recorded`. `spans` is scratch space, which saves an allocation for
// each row.
pub fn Layout.read_row(self, line: [u8], latest: Int, edit spans: List<cells.Span>) -> InputRow {
  cells.split(line, edit spans) catch _ { fail Problem.bad_quote }
  if spans.size != @width { fail Problem.wrong_cell_count }

  member = parse_label(cell(line, spans[@member]), :bad_member)
  kind = parse_kind(cell(line, spans[@field])) else fail Problem.bad_field

  start = parse_day(cell(line, spans[@from])) else fail Problem.bad_from
  to = cell(line, spans[@to])
  stop = if to.is_empty() { open_end } else { 1 + (parse_day(to) else fail Problem.bad_to) }
  if stop <= start { fail Problem.backward }

  (scope, value) = parse_change(kind, cell(line, spans[@value]))
  recorded = parse_recorded(cell(line, spans[@recorded])) else fail Problem.bad_recorded
  if recorded > latest { fail Problem.future }
  InputRow { member, scope, start, stop, value, recorded }
}

fn cell(line: [u8], span: cells.Span) -> [u8] { line[span.start..span.end] }

// What a row's `field` cell makes it.
type Kind = entry(Field) | withdrawal

fn parse_kind(text: [u8]) -> Kind? {
  if text == "withdraw" { :withdrawal } else { :entry(try parse_field(text)) }
}

// Reads a row's `value` cell, and returns the row's scope and value.
fn parse_change(kind: Kind, text: [u8]) -> (Scope, [u8]) {
  // An entry is never taken for a withdrawal, nor a withdrawal for an entry.
  claim if succeeds { result.1.is_empty() == (kind is :withdrawal) }

  match kind {
    :entry(field) => (:only(field), parse_value(field, text))
    :withdrawal if text == "all" => (:all_fields, "")
    :withdrawal => (:only(parse_field(text) else fail Problem.bad_withdrawal), "")
  }
}

pub fn parse_field(text: [u8]) -> Field? {
  Field.all.first_where(field => field.name.bytes == text)
}

fn parse_day(text: [u8]) -> time.DayNumber? { (try time.Date.parse(text)).day_number() }

fn parse_recorded(text: [u8]) -> Int? {
  if parse_day(text) is some(day) { day * micros_per_day } else { (try time.parse(text)).micros() }
}

fn parse_value(field: Field, text: [u8]) -> [u8] {
  match field {
    :salary | :hours => shortest_number(text) else fail Problem.bad_number
    :membership => parse_label(text, :bad_label)
  }
}

fn parse_label(text: [u8], problem: Problem) -> [u8] {
  if is_label(text) { text } else { fail invisible_end(unquoted(text)) else problem }
}

// Padding is refused because it would silently make one member into two.
pub fn is_label(text: [u8]) -> Bool {
  inside = unquoted(text)
  not inside.is_empty()
    and inside[0] != ' '
    and inside[inside.size - 1] != ' '
    and inside.all(byte => byte >= ' ' and byte != 0x7f)
    and invisible_end(inside) is none
}

// Names an invisible character that the text begins or ends with.
pub inline fn invisible_end(text: [u8]) -> Problem? {
  if has_end(text, "\u{a0}") { return :no_break_space }
  if has_end(text, "\u{200b}") { return :zero_width_space }
  if has_end(text, "\u{feff}") { return :byte_order_mark }
  none
}

inline fn has_end(text: [u8], end: [u8]) -> Bool { text.starts_with(end) or text.ends_with(end) }

inline fn unquoted(text: [u8]) -> [u8] {
  if text.starts_with("\"") { text[1..text.size - 1] } else { text }
}

// Drops the zeros that don't count, so that equal numbers have equal bytes.
pub fn shortest_number(text: [u8]) -> [u8]? {
  (whole, fraction) = text.cut('.')
  if not is_digits(whole) { return none }

  var start = 0, end = text.size
  while start < whole.size - 1 and text[start] == '0' { start += 1 }
  if fraction is some(digits) {
    if not is_digits(digits) { return none }
    while text[end - 1] == '0' { end -= 1 }
    if text[end - 1] == '.' { end -= 1 }
  }

  text[start..end]
}

fn is_digits(text: [u8]) -> Bool { not text.is_empty() and text.all(byte => byte.is_digit()) }
