// A slow and plain version of the spec, for small inputs. It looks at every entry on every day, and
// calls nothing of the program's.

pub table Member | cell: Str {
  quoted         | `"x, y"`
  short          | "m"
  long           | "member-0001"
  longer         | "member-00010"
}

pub type Kind = salary | hours | membership
pub type Action = enter | withdraw | withdraw_all

// `number` is how `written` is shown as a salary or as hours.
pub table Value | written: Str            | number: Str {
  one           | "1"                     | "1"
  padded_one    | "01.0"                  | "1"
  large         | "12345678901234567.25"  | "12345678901234567.25"
  larger        | "12345678901234567.500" | "12345678901234567.5"
  under_one     | "0.95"                  | "0.95"
  over_one      | "1.04"                  | "1.04"
  near_zero     | "0.04"                  | "0.04"
}

// No value has more than two places.
pub type Precision = Int where 0 <= it <= 2

// Takes the nearer of the two candidates, or the higher if they're as near.
fn rounded(number: Str, precision: Precision) -> Text {
  (whole, fraction) = number.cut('.')
  cents = "{whole}{(fraction else "").pad_end(2, '0')}".to_int() else panic("that's a number")
  unit = [100, 10, 1][precision]
  below = cents - cents % unit
  nearest = if cents - below < below + unit - cents { below } else { below + unit }
  "{nearest / 100}.{(nearest % 100).zero_pad(2)}".trim_suffix("0").trim_suffix(".0")
}

pub table Recorded | written: Str                | rank: Int {
  old_day          | "1969-12-31"                | 0
  midnight         | "2024-05-01"                | 1
  same_midnight    | "2024-05-01T02:00:00+02:00" | 1
  morning          | "2024-05-01T09:00:00Z"      | 2
}

// The model's days. A row that runs past the last of them has no end.
const dates = [
  "2020-02-26", "2020-02-27", "2020-02-28", "2020-02-29", "2020-03-01", "2020-03-02", "2020-03-03",
  "2020-03-04", "2020-03-05", "2020-03-06",
]

pub type First = Int where 0 <= it < 9
pub type Extra = Int where 0 <= it < 4

pub data Row {
  member: Member,
  kind: Kind,
  first: First,
  extra_days: Extra,
  value: Value,
  recorded: Recorded,
  action: Action = :enter,
}

// The last of the dates stands for every day from then on.
fn last_date(day: Int) -> Str {
  if day >= dates.size - 1 { "" } else { dates[day] }
}

pub fn file_text(rows: [Row]) -> Text {
  var text = "recorded,member,field,value,from,to\n"
  for row in rows {
    field_and_value = match row.action {
      :enter => "{row.kind},{row.value.written}"
      :withdraw => "withdraw,{row.kind}"
      :withdraw_all => "withdraw,all"
    }

    text += "{row.recorded.written},{row.member.cell},{field_and_value},"
    text += "{dates[row.first]},{last_date(row.first + row.extra_days)}\n"
  }

  text
}

// A row for one field. A withdrawal's value is shown as empty.
data Placed { row: Row, shown: Text, place: Text }

fn Placed.is_entry(self) -> Bool { @row.action is :enter }

fn latest_on(day: Int, kind: Kind, entries: [Placed]) -> List<Placed> {
  covering = entries.filter(it => it.row.first <= day <= it.row.first + it.row.extra_days)
  rivals = covering.filter(it => it.row.kind == kind)
  rivals.filter(it => rivals.all(other => other.row.recorded.rank <= it.row.recorded.rank))
}

// What the three files say about one day. An empty text means that there's no row.
data Facts { period: Text, sources: List<Text>, issues: List<Text> }

fn facts_on(day: Int, entries: [Placed], salary_precision: Precision?) -> Facts {
  latests = Kind.all.map(kind => latest_on(day, kind, entries))
  is_covered = latests.any(latest => latest.any(it => it.is_entry()))
  var facts = Facts { period: "", sources: ["", "", ""], issues: ["", "", ""] }
  var conflicts = List<Text>()
  for i, kind in Kind.all {
    latest = latests[i]
    if latest.is_empty() {
      if is_covered { facts.issues[i] = "missing,{kind},,,,,," }
    } else if latest.all(it => it.shown == latest[0].shown) {
      if kind is :salary and latest[0].is_entry() and salary_precision is some(precision) {
        facts.period += rounded(latest[0].shown, precision)
      } else {
        facts.period += latest[0].shown
      }

      facts.sources[i] = "{kind},{latest[0].shown},{latest[0].place}"
    } else {
      low = latest.filter(it => latest.all(other => it.shown <= other.shown))[0]
      high = latest.filter(it => latest.all(other => it.shown >= other.shown))[0]
      facts.issues[i] = "conflict,{kind},{low.shown},{low.place},{high.shown},{high.place}"
      conflicts.push(kind.name)
    }

    facts.period += ","
  }

  facts.period = if is_covered { facts.period + conflicts.join(" ") } else { "" }
  facts
}

fn gap_on(day: Int, periods: [Text]) -> Text {
  is_between = periods[..day].any(it => it != "") and periods[day..].any(it => it != "")
  if periods[day] == "" and is_between { "gap,,,,,,," } else { "" }
}

fn unmatched_row(entries: [Placed], days: [Facts]) -> Text? {
  if entries.any(it => it.is_entry()) { return none }
  first = try days.find_where(it => it.sources.any(source => source != ""))
  last = try days.find_last_where(it => it.sources.any(source => source != ""))
  "{entries[0].row.member.cell},{dates[first]},{last_date(last)},unmatched,,,{entries[0].place},,,"
}

// Adds a row if `day` is the last of some days in a row that have the same text.
fn add_if_last(edit rows: List<Text>, member: Member, texts: [Text], day: Int) {
  if texts[day] == "" or texts.get(day + 1) == texts[day] { return }
  var first = day
  while first > 0 and texts[first - 1] == texts[day] { first -= 1 }
  rows.push("{member.cell},{dates[first]},{last_date(day)},{texts[day]}")
}

pub data Expected { periods: List<Text> = [], sources: List<Text> = [], issues: List<Text> = [] }

pub fn Expected.summary(self) -> Text {
  counts = [
    (@periods.size, "period"),
    (@issues.count(row => row.contains(",gap,")), "gap"),
    (@issues.count(row => row.contains(",missing,")), "missing value"),
    (@issues.count(row => row.contains(",conflict,")), "conflict"),
    (@sources.count(row => Kind.all.any(kind => row.contains(",{kind},,"))), "withdrawn value"),
    (@issues.count(row => row.contains(",unmatched,")), "unmatched member"),
  ]

  var parts = List<Text>()
  for i, (count, noun) in counts {
    if i < 4 or count > 0 { parts.push(count.with_noun(noun, "{noun}s")) }
  }

  parts.join(", ") + "\n"
}

// The files are called 0.csv, 1.csv and so on.
pub fn expected(files: [[Row]], salary_precision: Precision? = none) -> Expected {
  var placed = List<Placed>(), rows = Expected {}
  for file, file_rows in files {
    for i, row in file_rows {
      shown = if row.kind == :membership { row.value.written } else { row.value.number }
      place = "{file}.csv,{i + 2}"
      match row.action {
        :enter => placed.push(Placed { row, shown, place })
        :withdraw => placed.push(Placed { row, shown: "", place })
        :withdraw_all => for kind in Kind.all {
          placed.push(Placed { row: Row { ..row, kind }, shown: "", place })
        }
      }
    }
  }

  for member in Member.all {
    entries = placed.filter(it => it.row.member == member)
    days = List.filled_by(dates.size, day => facts_on(day, entries, salary_precision))
    periods = days.map(it => it.period)
    gaps = List.filled_by(dates.size, day => gap_on(day, periods))
    for day in 0..dates.size {
      add_if_last(edit rows.periods, member, periods, day)
      add_if_last(edit rows.issues, member, gaps, day)
      for i in 0..3 {
        add_if_last(edit rows.sources, member, days.map(it => it.sources[i]), day)
        add_if_last(edit rows.issues, member, days.map(it => it.issues[i]), day)
      }
    }

    if unmatched_row(entries, days) is some(row) { rows.issues.push(row) }
  }

  rows
}
