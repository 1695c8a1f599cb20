// The rows of the three output files.
import ./dates { add_date }
import ./entries { Field, Place, open_end }
import ./in_force { Verdict, Witness }
import ./timeline { Stretch }
import ./value { Value }

pub const periods_header = "member,from,to,salary,hours,membership,conflicts\n"
pub const sources_header = "member,from,to,field,value,file,line\n"

pub const issues_header =
  "member,from,to,issue,field,value,file,line,other_value,other_file,other_line\n"

// What a period shows for one field.
pub type Cell = blank | value(Value) | conflict

// What's known of a member on some days. `:outside` is before the member's first entry.
pub type Period = outside | gap | covered([Cell; 3])

pub data Counts { periods: Int = 0, gaps: Int = 0, missing: Int = 0, conflicts: Int = 0 }

pub fn Counts.add(edit self, more: Counts) {
  @periods += more.periods
  @gaps += more.gaps
  @missing += more.missing
  @conflicts += more.conflicts
}

// Rows that are waiting to be written.
pub data Report {
  periods: List<u8> = [],
  sources: List<u8> = [],
  issues: List<u8> = [],
  counts: Counts = Counts {},
}

// The name of each input file, as a cell of CSV, and the place of each chunk's first line.
pub data Origins { names: List<List<u8>>, firsts: List<Place> }

pub fn Report.add_period(edit self, member: [u8], stretch: Stretch<Period>) {
  match stretch.state {
    :outside => {}
    :gap => {
      begin_row(edit @issues, member, stretch)
      @issues.extend("gap,,,,,,,\n")
      @counts.gaps += 1
    }
    :covered(cells) => {
      begin_row(edit @periods, member, stretch)
      add_cells(edit @periods, cells)
      @counts.periods += 1
    }
  }
}

// A verdict of none is for days that no entry covers, which `add_period` reports.
pub fn Report.add_verdict(
  edit self,
  member: [u8],
  field: Field,
  stretch: Stretch<Verdict?>,
  origins: Origins,
) {
  verdict = stretch.state else return
  match verdict {
    :settled(witness) => {
      begin_row(edit @sources, member, stretch)
      @sources.extend(field.name)
      add_witness(edit @sources, witness, origins)
      @sources.push('\n')
    }
    :missing => {
      begin_row(edit @issues, member, stretch)
      @issues.extend("missing,")
      @issues.extend(field.name)
      @issues.extend(",,,,,,\n")
      @counts.missing += 1
    }
    :disputed(low, high) => {
      begin_row(edit @issues, member, stretch)
      @issues.extend("conflict,")
      @issues.extend(field.name)
      add_witness(edit @issues, low, origins)
      add_witness(edit @issues, high, origins)
      @issues.push('\n')
      @counts.conflicts += 1
    }
  }
}

fn begin_row<T>(edit out: List<u8>, member: [u8], stretch: Stretch<T>) {
  out.extend(member)
  out.push(',')
  add_date(edit out, stretch.start)
  out.push(',')
  if stretch.stop != open_end { add_date(edit out, stretch.stop - 1) }
  out.push(',')
}

fn add_cells(edit out: List<u8>, cells: [Cell; 3]) {
  for cell in cells {
    if cell is :value(shown) { shown.write(edit out) }
    out.push(',')
  }

  start = out.size
  for field in Field.all {
    if cells[Int(field)] is not :conflict { continue }
    if out.size > start { out.push(' ') }
    out.extend(field.name)
  }

  out.push('\n')
}

fn add_witness(edit out: List<u8>, witness: Witness, origins: Origins) {
  place = origins.firsts[witness.source.chunk].after(witness.source.line)
  out.push(',')
  witness.value.write(edit out)
  out.push(',')
  out.extend(origins.names[place.file])
  out.push(',')
  out.extend_number(place.line, 10)
}
