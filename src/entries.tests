pub fn row_of(line: Str, header: Str = "member,field,from,to,value,recorded") -> InputRow {
  var spans = List<cells.Span>()
  Layout.of_header(header).read_row(line, Int.max_value(), edit spans)
}

test "columns are found by name, and the last day is included" {
  row = `x,1970-01-02,37.50,1970-01-05,1970-01-03,hours,"Lee, A"`
  expect row_of(row, "note,recorded,value,to,from,field,member") == InputRow {
    member: `"Lee, A"`,
    scope: :only(:hours),
    start: 2,
    stop: 5,
    value: "37.5",
    recorded: 86_400_000_000,
  }
}

test "an entry with no end lasts to the end of the calendar" {
  entry = row_of("m,salary,0000-01-01,{each("", "9999-12-31")},1,2020-01-01")
  expect entry.start == earliest_day and entry.stop == open_end
}

test "the same instant is equally recent however it's written" {
  recorded = each("1970-01-02", "1970-01-02T00:00:00.000Z", "1970-01-01 23:00:00-01:00")
  expect row_of("m,salary,2020-01-01,,1,{recorded}").recorded == 86_400_000_000
}

test "a withdrawal gives an empty value to the field that it names, or to all three" {
  name = each("salary", "hours", "membership", "all")
  expect row_of("m,withdraw,1970-01-02,1970-01-03,{name},1970-01-01") == InputRow {
    member: "m",
    scope: if Field.from_name(name) is some(field) { :only(field) } else { :all_fields },
    start: 1,
    stop: 3,
    value: "",
    recorded: 0,
  }
}

test "a header needs each column once" {
  header = each("", "member,field,from,to,value", "member,field,from,to,value,recorded,to")
  expect Layout.of_header(header) fails :bad_header
}

fn problem_of(row: Str) -> Problem? {
  _ = row_of(row) catch problem { return problem }
  none
}

test problem_of {
  "m,salary,2020-02-29,2020-02-29,1,2020-01-01"       => none
  `m,salary,2020-01-01,,"1,2020-01-01`                => :bad_quote
  "m,salary,2020-01-01,,1,000,2020-01-01"             => :wrong_cell_count
  "m,salary,2020-01-01,1,2020-01-01"                  => :wrong_cell_count
  ",salary,2020-01-01,,1,2020-01-01"                  => :bad_member
  "m ,salary,2020-01-01,,1,2020-01-01"                => :bad_member
  `" m,n",salary,2020-01-01,,1,2020-01-01`            => :bad_member
  "m\tn,salary,2020-01-01,,1,2020-01-01"              => :bad_member
  "m,bonus,2020-01-01,,1,2020-01-01"                  => :bad_field
  "m,salary,2021-02-29,,1,2020-01-01"                 => :bad_from
  "m,salary,2020-01-01,2020-1-2,1,2020-01-01"         => :bad_to
  "m,salary,2020-01-02,2020-01-01,1,2020-01-01"       => :backward
  "m,hours,2020-01-01,,full,2020-01-01"               => :bad_number
  "m,membership,2020-01-01,,,2020-01-01"              => :bad_label
  "m,salary,2020-01-01,,1,2020-01-01T09:30:00"        => :bad_recorded
  "m,salary,2020-01-01,,,2020-01-01"                  => :bad_number
  "m,Withdraw,2020-01-01,,hours,2020-01-01"           => :bad_field
  "m,withdraw,2020-01-01,,,2020-01-01"                => :bad_withdrawal
  "m,withdraw,2020-01-01,,Hours,2020-01-01"           => :bad_withdrawal
  "m,withdraw,2020-01-01,,withdraw,2020-01-01"        => :bad_withdrawal
  "m ,withdraw,2020-01-01,,hours,2020-01-01"          => :bad_member
  "m,withdraw,2020-01-02,2020-01-01,hours,2020-01-01" => :backward
  "m,withdraw,2020-01-01,,hours,"                     => :bad_recorded
}

test "equal numbers have equal bytes" {
  expect shortest_number(each("100", "0100", "100.0", "00100.000")) == "100".bytes
  expect shortest_number(each("0", "000", "0.00")) == "0".bytes
  expect shortest_number("00.050") == "0.05".bytes
}

test "only plain decimals are numbers" {
  expect shortest_number(each("", ".", ".5", "5.", "-1", "+1", "1e3", "1.2.3", " 1")) is none
}
