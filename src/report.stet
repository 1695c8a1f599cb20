// The rows of the three output files.
//
// A row is written into room that's larger than it needs. Each `put` there returns where its text
// ends, and may leave a few stray bytes after that, which the next one covers.
import ./buffer { Buffer }
import ./dates
import ./digits
import ./entries { Field, Place, Source, open_end }
import ./history { Finding, Row }
import ./in_force { Verdict }
import ./matching { Withdrawals }
import ./records { Record, fact_at, is_whole }
import ./rounding { Precision }
import ./rules { Content }
import ./timeline { Stretch }

pub const periods_header = "member,from,to,salary,hours,membership,conflicts\n"
pub const sources_header = "member,from,to,field,value,file,line\n"

pub const issues_header =
  "member,from,to,issue,field,value,file,line,other_value,other_file,other_line\n"

// What a period shows for one field. A value is known by the position of a record that has it,
// or that rounds to it.
pub type Cell = blank | value(Int) | conflict

// What's known of a member on some days. `:outside` is before the member's first period.
pub type Period = outside | gap | covered([Cell; 3])

// For proofs, what one timeline's rows have said so far. Only the methods that write a row add one.
pub type Reported = ProofOnly<List<Row>>

pub spec fn Cell.is_in(self, packed: [u8]) -> Bool {
  if self is :value(position) {
    is_whole(packed, position) and not fact_at(packed, position).is_withdrawal()
  }
}

pub spec fn Cell.meaning(self, packed: [u8], precision: Precision?) -> Content {
  match self {
    :blank => :blank
    :value(position) => :value(rules.shown(fact_at(packed, position).value, precision))
    :conflict => :conflict
  }
}

pub spec fn Period.meaning(self, packed: [u8], salary_precision: Precision?) -> Finding {
  match self {
    :outside => :outside
    :gap => :gap
    :covered(cells) => :period(
      cells[0].meaning(packed, salary_precision),
      cells[1].meaning(packed, none),
      cells[2].meaning(packed, none),
      salary_precision,
    )
  }
}

pub spec fn finding_of(field: Field, state: Verdict?, packed: [u8]) -> Finding {
  if state is some(verdict) { :field(field, verdict.meaning(packed)) } else { :uncovered(field) }
}

pub data Counts {
  periods: Int = 0,
  gaps: Int = 0,
  missing: Int = 0,
  conflicts: Int = 0,
  withdrawn: Int = 0,
  unmatched: Int = 0,
}

pub fn Counts.add(edit self, more: Counts) {
  @periods += more.periods
  @gaps += more.gaps
  @missing += more.missing
  @conflicts += more.conflicts
  @withdrawn += more.withdrawn
  @unmatched += more.unmatched
}

// Room for all of a row but its member, values and file names, and for the stray bytes after it.
const row_bytes = 160

const name_block_bytes = 64

// A file's name between commas, followed by a block of padding.
data Name { padded: List<u8>, size: Size }

// Each input file's name, and the place of each chunk's first line.
pub type Origins { names: List<Name>, longest_name: Size, firsts: List<Place> }

// The names have to be cells of CSV.
pub fn Origins.new(names: [List<u8>], take firsts: List<Place>) -> Origins {
  padding = [u8(0); name_block_bytes]
  Origins {
    names: names.map(name => Name {
      padded: concat([",", name, ",", padding]),
      size: name.size + 2,
    }),
    longest_name: names.map(name => name.size).max() else 0,
    firsts,
  }
}

// Returns the file's name, and the line in it.
inline fn Origins.find(self, source: Source) -> (read Name, Int) {
  first = @firsts[source.chunk]
  (@names[first.file], first.line + source.line)
}

// Rows that are waiting to be written.
pub data Report {
  periods: Buffer = Buffer.new(),
  sources: Buffer = Buffer.new(),
  issues: Buffer = Buffer.new(),
  counts: Counts = Counts {},
}

// Most records make one row of sources.csv, of about their own size with a file's name.
pub fn Report.for_records(count: Size, byte_count: Size, origins: Origins, limit: Size) -> Report {
  var rows = Report {}
  rows.sources.reserve(min(byte_count + count * (20 + origins.longest_name), limit))
  rows
}

pub fn Report.byte_count(self) -> Int {
  @periods.contents().size + @sources.contents().size + @issues.contents().size
}

// `member` is the position of any of the member's records.
pub inline fn Report.add_period(
  edit self,
  member: Int,
  stretch: Stretch<Period>,
  salary_precision: Precision?,
  packed: [u8],
  edit reported: Reported,
) {
  spec row = Row {
    start: stretch.start,
    stop: stretch.stop,
    finding: stretch.state.meaning(packed, salary_precision),
  }

  claim reported == old reported + [row]

  reported = proof_only(reported + [row])
  days = (stretch.start, stretch.stop)
  match stretch.state {
    :outside => {}
    :gap => {
      begin_row(edit @issues, member, days, packed)
      @issues.add("gap,,,,,,,\n")
      @counts.gaps += 1
    }
    :covered(cells) => {
      begin_row(edit @periods, member, days, packed)
      add_cells(edit @periods, cells, salary_precision, packed)
      @counts.periods += 1
    }
  }
}

inline fn add_cells(
  edit out: Buffer,
  cells: [Cell; 3],
  salary_precision: Precision?,
  packed: [u8],
) {
  add_cell(edit out, cells[0], salary_precision, packed)
  add_cell(edit out, cells[1], none, packed)
  add_cell(edit out, cells[2], none, packed)
  if cells.any(cell => cell is :conflict) { add_conflict_names(edit out, cells) }
  out.push('\n')
}

inline fn add_cell(edit out: Buffer, cell: Cell, precision: Precision?, packed: [u8]) {
  if cell is :value(position) {
    record = Record.at(packed, position)
    if precision is some(decimal_places) {
      out.add(rounding.round(record.value(packed), decimal_places))
    } else {
      add_value(edit out, record, packed)
    }
  }

  out.push(',')
}

fn add_conflict_names(edit out: Buffer, cells: [Cell; 3]) {
  var separator: Str = ""
  for field in Field.all {
    if cells[Int(field)] is not :conflict { continue }
    out.add(separator)
    out.add(field.name)
    separator = " "
  }
}

// A verdict of none is for days outside a period, which `add_period` reports.
pub inline fn Report.add_verdict(
  edit self,
  member: Int,
  field: Field,
  stretch: Stretch<Verdict?>,
  packed: [u8],
  origins: Origins,
  edit reported: Reported,
) {
  spec finding = finding_of(field, stretch.state, packed)
  spec row = Row { start: stretch.start, stop: stretch.stop, finding }
  claim reported == old reported + [row]

  reported = proof_only(reported + [row])
  days = (stretch.start, stretch.stop)
  match stretch.state else return {
    :settled(winner) => @add_source(winner, field, days, packed, origins)
    :missing => @add_missing(member, field, days, packed)
    :disputed(low, high) => @add_conflict(member, field, days, [low, high], packed, origins)
  }
}

// `days` are a start and a stop, as in a Stretch. The usual row gets a copy of the code in which
// every size is known to be small.
inline fn Report.add_source(
  edit self,
  winner: Int,
  field: Field,
  days: (Int, Int),
  packed: [u8],
  origins: Origins,
) {
  record = Record.at(packed, winner)
  (name, line) = origins.find(record.source(packed))
  if record.member_size <= 16 and 0 < record.value_size() <= 16 and name.size <= name_block_bytes {
    add_source_row(edit @sources, 32 + name_block_bytes, record, field, days, packed, name, line)
  } else {
    @add_unusual_source(winner, field, days, packed, origins)
  }
}

// The same for a long row, or a withdrawal's.
fn Report.add_unusual_source(
  edit self,
  winner: Int,
  field: Field,
  days: (Int, Int),
  packed: [u8],
  origins: Origins,
) {
  record = Record.at(packed, winner)
  (name, line) = origins.find(record.source(packed))
  add_source_row(
    edit @sources,
    record.text_size + name.size,
    record,
    field,
    days,
    packed,
    name,
    line,
  )
  if records.is_withdrawal(packed, winner) { @counts.withdrawn += 1 }
}

inline fn add_source_row(
  edit out: Buffer,
  text_bytes: Int,
  record: Record,
  field: Field,
  days: (Int, Int),
  packed: [u8],
  name: Name,
  line: Int,
) {
  edit row = out.room(row_bytes + text_bytes)
  var at = put_member_and_days(edit row, record, days, packed)
  at = put_field(edit row, at, field)
  at = record.put_value(packed, edit row, at)
  at = put_place(edit row, at, name, line)
  row[at] = '\n'
  out.keep(at + 1)
}

fn Report.add_missing(edit self, member: Int, field: Field, days: (Int, Int), packed: [u8]) {
  begin_row(edit @issues, member, days, packed)
  @issues.add("missing,")
  @issues.add(field.name)
  @issues.add(",,,,,,\n")
  @counts.missing += 1
}

fn Report.add_conflict(
  edit self,
  member: Int,
  field: Field,
  days: (Int, Int),
  rivals: [Int; 2],
  packed: [u8],
  origins: Origins,
) {
  begin_row(edit @issues, member, days, packed)
  @issues.add("conflict,")
  @issues.add(field.name)
  for position in rivals {
    rival = Record.at(packed, position)
    @issues.push(',')
    add_value(edit @issues, rival, packed)
    add_place(edit @issues, rival.source(packed), origins)
  }

  @issues.push('\n')
  @counts.conflicts += 1
}

pub fn Report.add_unmatched(
  edit self,
  member: Int,
  withdrawals: Withdrawals,
  packed: [u8],
  origins: Origins,
) {
  begin_row(edit @issues, member, (withdrawals.start, withdrawals.stop), packed)
  @issues.add("unmatched,,")
  add_place(edit @issues, withdrawals.first, origins)
  @issues.add(",,,\n")
  @counts.unmatched += 1
}

inline fn begin_row(edit out: Buffer, member: Int, days: (Int, Int), packed: [u8]) {
  record = Record.at(packed, member)
  edit row = out.room(row_bytes + record.member_size)
  size = put_member_and_days(edit row, record, days, packed)
  out.keep(size)
}

inline fn add_value(edit out: Buffer, record: Record, packed: [u8]) {
  edit room = out.room(row_bytes + record.value_size())
  size = record.put_value(packed, edit room, 0)
  out.keep(size)
}

inline fn add_place(edit out: Buffer, source: Source, origins: Origins) {
  (name, line) = origins.find(source)
  edit room = out.room(row_bytes + name.size)
  size = put_place(edit room, 0, name, line)
  out.keep(size)
}

inline fn put_member_and_days(
  edit row: [u8],
  record: Record,
  days: (Int, Int),
  packed: [u8],
) -> Int {
  (start, stop) = days
  at = record.put_member(packed, edit row, 0)
  edit rest = row[at..at + 32]
  rest[0] = ','
  dates.put(edit rest[1..17], start)
  if stop == open_end {
    rest[12] = ','
    return at + 13
  }

  dates.put(edit rest[12..28], stop - 1)
  at + 23
}

data FieldCell { padded: [u8; 16], size: u8 }

const field_cells = [field_cell(:salary), field_cell(:hours), field_cell(:membership)]

fn field_cell(field: Field) -> FieldCell {
  var padded = [u8(','); 16]
  padded[..field.name.size].copy_from(field.name)
  FieldCell { padded, size: u8(field.name.size + 1) }
}

inline fn put_field(edit row: [u8], at: Int, field: Field) -> Int {
  row[at..at + 16].copy_from(field_cells[Int(field)].padded)
  at + field_cells[Int(field)].size
}

// Puts a comma, the file's name, a comma and the line.
inline fn put_place(edit row: [u8], at: Int, name: Name, line: Int) -> Int {
  end = buffer.put<name_block_bytes>(edit row, at, name.padded, 0, name.size)
  end + digits.put(edit row[end..end + digits.most_bytes], line)
}
