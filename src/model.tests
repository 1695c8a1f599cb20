// A slow and plain version of the spec, for small inputs. It looks at every entry on every day, and
// calls nothing of the program's.

pub table Member | cell: Str {
  quoted         | `"x, y"`
  short          | "m"
  long           | "member-0001"
  longer         | "member-00010"
}

pub type Kind = salary | hours | membership

// `number` is how `written` is shown as a salary or as hours.
pub table Value | written: Str            | number: Str {
  one           | "1"                     | "1"
  padded_one    | "01.0"                  | "1"
  large         | "12345678901234567.25"  | "12345678901234567.25"
  larger        | "12345678901234567.500" | "12345678901234567.5"
}

pub table Recorded | written: Str                | rank: Int {
  old_day          | "1969-12-31"                | 0
  midnight         | "2024-05-01"                | 1
  same_midnight    | "2024-05-01T02:00:00+02:00" | 1
  morning          | "2024-05-01T09:00:00Z"      | 2
}

// The model's days. A row that runs past the last of them has no end.
const dates = [
  "2020-02-26", "2020-02-27", "2020-02-28", "2020-02-29", "2020-03-01", "2020-03-02", "2020-03-03",
  "2020-03-04", "2020-03-05", "2020-03-06",
]

pub type First = Int where 0 <= it < 9
pub type Extra = Int where 0 <= it < 4

pub data Row {
  member: Member,
  kind: Kind,
  first: First,
  extra_days: Extra,
  value: Value,
  recorded: Recorded,
}

// The last of the dates stands for every day from then on.
fn last_date(day: Int) -> Str {
  if day >= dates.size - 1 { "" } else { dates[day] }
}

pub fn file_text(rows: [Row]) -> Text {
  var text = "recorded,member,field,value,from,to\n"
  for row in rows {
    text += "{row.recorded.written},{row.member.cell},{row.kind},{row.value.written},"
    text += "{dates[row.first]},{last_date(row.first + row.extra_days)}\n"
  }

  text
}

data Placed { row: Row, shown: Text, place: Text }

// What the three files say about one day. An empty text means that there's no row.
data Facts { period: Text, sources: List<Text>, issues: List<Text> }

fn facts_on(day: Int, entries: [Placed]) -> Facts {
  covering = entries.filter(it => it.row.first <= day <= it.row.first + it.row.extra_days)
  var facts = Facts { period: "", sources: ["", "", ""], issues: ["", "", "", ""] }
  if covering.is_empty() {
    if entries.any(it => it.row.first < day) and entries.any(it => it.row.first > day) {
      facts.issues[3] = "gap,,,,,,,"
    }

    return facts
  }

  var conflicts = List<Text>()
  for i, kind in Kind.all {
    rivals = covering.filter(it => it.row.kind == kind)
    latest =
      rivals.filter(it => rivals.all(other => other.row.recorded.rank <= it.row.recorded.rank))
    if latest.is_empty() {
      facts.issues[i] = "missing,{kind},,,,,,"
    } else if latest.all(it => it.shown == latest[0].shown) {
      facts.period += latest[0].shown
      facts.sources[i] = "{kind},{latest[0].shown},{latest[0].place}"
    } else {
      low = latest.filter(it => latest.all(other => it.shown <= other.shown))[0]
      high = latest.filter(it => latest.all(other => it.shown >= other.shown))[0]
      facts.issues[i] = "conflict,{kind},{low.shown},{low.place},{high.shown},{high.place}"
      conflicts.push(kind.name)
    }

    facts.period += ","
  }

  facts.period += conflicts.join(" ")
  facts
}

// Adds a row if `day` is the last of some days in a row that have the same text.
fn add_if_last(edit rows: List<Text>, member: Member, texts: [Text], day: Int) {
  if texts[day] == "" or texts.get(day + 1) == texts[day] { return }
  var first = day
  while first > 0 and texts[first - 1] == texts[day] { first -= 1 }
  rows.push("{member.cell},{dates[first]},{last_date(day)},{texts[day]}")
}

pub data Expected { periods: List<Text> = [], sources: List<Text> = [], issues: List<Text> = [] }

// The files are called 0.csv, 1.csv and so on.
pub fn expected(files: [[Row]]) -> Expected {
  var placed = List<Placed>(), rows = Expected {}
  for file, file_rows in files {
    for i, row in file_rows {
      shown = if row.kind == :membership { row.value.written } else { row.value.number }
      placed.push(Placed { row, shown, place: "{file}.csv,{i + 2}" })
    }
  }

  for member in Member.all {
    entries = placed.filter(it => it.row.member == member)
    days = List.filled_by(dates.size, day => facts_on(day, entries))
    for day in 0..dates.size {
      add_if_last(edit rows.periods, member, days.map(it => it.period), day)
      for i in 0..3 {
        add_if_last(edit rows.sources, member, days.map(it => it.sources[i]), day)
      }

      for i in 0..4 {
        add_if_last(edit rows.issues, member, days.map(it => it.issues[i]), day)
      }
    }
  }

  rows
}
