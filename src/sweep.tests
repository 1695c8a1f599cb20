import sim
import tasks
import ./entries { Place }
import ./record_sort

fn records_of(lines: [Text]) -> List<u8> {
  records.pack_all(lines.map(line => entries.row_of(line)))
}

// Sweeps rows that are given from line 1 of a file called f.
fn sweep_rows(rows: [Text]) -> Report {
  packed = records_of(rows)
  sweep_records(packed, record_sort.order(packed))
}

fn sweep_records(packed: [u8], order: [Int]) -> Report {
  origins = Origins.new(["f"], [Place { file: 0, line: 1 }])
  var sweep = Sweep.new(none), out = Report {}
  sweep.add_records(packed, order, origins, edit out)
  sweep.finish_member(packed, origins, edit out)
  out
}

test "a correction wins on its own days, and the earlier entry comes back after it" {
  out = sweep_rows([
    "m,salary,2020-02-01,2020-02-29,200,2021-01-01",
    "m,salary,2020-01-01,,100,2020-01-01",
  ])
  expect out.periods.contents().utf8_lossy().lines() == [
    "m,2020-01-01,2020-01-31,100,,,",
    "m,2020-02-01,2020-02-29,200,,,",
    "m,2020-03-01,,100,,,",
  ]
}

test "equal values are joined, and each keeps its source" {
  out = sweep_rows([
    "m,hours,2020-01-01,2020-12-31,40,2020-01-01",
    "m,hours,2021-01-01,2021-12-31,40.0,2021-01-01",
  ])
  expect out.periods.contents().utf8_lossy().lines() == ["m,2020-01-01,2021-12-31,,40,,"]
  expect out.sources.contents().utf8_lossy().lines()
    == ["m,2020-01-01,2020-12-31,hours,40,f,1", "m,2021-01-01,2021-12-31,hours,40,f,2"]
}

test "a gap of one day is listed, and isn't joined over" {
  out = sweep_rows([
    "m,hours,0000-01-01,2020-02-28,40,2020-01-01",
    "m,hours,2020-03-01,9999-12-30,40,2020-01-01",
  ])
  expect out.periods.contents().utf8_lossy().lines()
    == ["m,0000-01-01,2020-02-28,,40,,", "m,2020-03-01,9999-12-30,,40,,"]
  expect out.issues.contents().contains("m,2020-02-29,2020-02-29,gap,,,,,,,\n")
  expect out.counts == report.Counts { periods: 2, gaps: 1, missing: 4 }
}

test "a tie that disagrees has no value until a later entry settles it" {
  out = sweep_rows([
    "m,salary,2020-01-01,2020-12-31,200,2020-01-01",
    "m,salary,2020-01-01,2020-12-31,100,2020-01-01",
    "m,salary,2020-07-01,2020-12-31,150,2020-01-01T00:00:01Z",
  ])
  expect out.periods.contents().utf8_lossy().lines()
    == ["m,2020-01-01,2020-06-30,,,,salary", "m,2020-07-01,2020-12-31,150,,,"]
  expect out.issues.contents()
    .starts_with("m,2020-01-01,2020-06-30,conflict,salary,100,f,2,200,f,1\n")
  expect out.counts.conflicts == 1
}

test "a withdrawal hides older values and conflicts, and holds again after a later entry" {
  out = sweep_rows([
    "m,salary,2020-01-01,,100,2020-01-01",
    "m,salary,2020-02-01,,200,2020-01-01",
    "m,withdraw,2020-02-01,,salary,2021-01-01",
    "m,salary,2020-04-01,2020-04-30,300,2022-01-01",
  ])
  expect out.periods.contents().utf8_lossy().lines()
    == ["m,2020-01-01,2020-01-31,100,,,", "m,2020-04-01,2020-04-30,300,,,"]
  expect out.sources.contents().utf8_lossy().lines() == [
    "m,2020-01-01,2020-01-31,salary,100,f,1",
    "m,2020-02-01,2020-03-31,salary,,f,3",
    "m,2020-04-01,2020-04-30,salary,300,f,4",
    "m,2020-05-01,,salary,,f,3",
  ]
  expect out.counts == report.Counts { periods: 2, gaps: 1, missing: 4, withdrawn: 2 }
}

test "a gap is one row, however entries, withdrawals and empty days follow one another" {
  out = sweep_rows([
    "m,withdraw,0000-01-01,2020-01-01,hours,2020-01-01",
    "m,hours,2020-01-02,2020-01-02,8,2020-01-01",
    "m,withdraw,2020-01-03,2020-01-03,hours,2020-01-01",
    "m,withdraw,2020-01-05,2020-01-05,hours,2020-01-01",
    "m,hours,2020-01-06,2020-01-06,8,2020-01-01",
    "m,withdraw,2020-01-07,9999-12-30,hours,2020-01-01",
    "m,withdraw,9999-12-31,,hours,2020-01-01",
  ])
  expect out.periods.contents().utf8_lossy().lines()
    == ["m,2020-01-02,2020-01-02,,8,,", "m,2020-01-06,2020-01-06,,8,,"]
  expect out.issues.contents().contains("m,2020-01-03,2020-01-05,gap,,,,,,,\n")
  expect out.counts == report.Counts { periods: 2, gaps: 1, missing: 4, withdrawn: 5 }
}

test "members and values of any length are told apart by their last byte, and written whole" {
  stem = "x".repeat(each(14, 15, 16, 31, 32, 300))
  (a, b) = ("{stem}a", "{stem}b")
  out = sweep_rows([
    "{a},membership,2020-01-01,2020-12-31,{a},2020-01-01",
    "{a},membership,2021-01-01,2021-12-31,{a},2020-01-01",
    "{a},membership,2022-01-01,,{b},2020-01-01",
    "{b},membership,2020-01-01,,{b},2020-01-01",
    "{b},membership,2020-01-01,,{a},2020-01-01",
  ])
  expect out.periods.contents().utf8_lossy().lines() == [
    "{a},2020-01-01,2021-12-31,,,{a},",
    "{a},2022-01-01,,,,{b},",
    "{b},2020-01-01,,,,,membership",
  ]
  expect out.sources.contents().ends_with("\n{a},2022-01-01,,membership,{b},f,3\n")
  expect out.issues.contents().ends_with("\n{b},2020-01-01,,conflict,membership,{a},f,5,{b},f,4\n")
}

// Whether the sweep panics at these records, taken as they come.
fn is_refused(packed: [u8]) -> Bool {
  sim.allow_panics(1)
  var order = List<Int>()
  _ = records.list_positions(packed, 0, edit order)
  _ = tasks.isolated(() => sweep_records(packed, order).counts) catch _ { return true }
  false
}

test "days that are out of order stop the sweep" {
  rows: List<Text> = ["m,hours,2020-01-01,,8,2020-01-01", "m,salary,2020-01-02,,8,2020-01-01"]
  expect not is_refused(records_of(rows)) and is_refused(records_of(rows.reversed()))
}

test "members that are out of order stop the sweep" {
  rows: List<Text> = ["m,hours,2020-01-01,,8,2020-01-01", "m2,hours,2020-01-01,,8,2020-01-01"]
  expect not is_refused(records_of(rows)) and is_refused(records_of(rows.reversed()))
}

test "a record that has no days, or runs past the calendar, stops the sweep" {
  var packed = records_of(["m,hours,1970-01-01,,8,2020-01-01"])
  sizes = u64(packed.load_le16(0))
  too_long = records.with_later_stop(records.bare_head(:only(:hours), 0, entries.open_end))
  packed.store_le64(0, sizes | each(records.bare_head(:only(:hours), 0, 0), too_long))
  expect is_refused(packed)
}
