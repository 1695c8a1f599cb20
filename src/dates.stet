// Writes dates. The output is mostly dates, so the usual ones come from a table.
import time

// The table runs from 1940-01-01 to 2079-12-31.
const first_listed = -10_958
const listed_count = 51_135

const listed_dates = List.filled_by(listed_count, i => date_text(first_listed + i))

fn date_text(day: time.DayNumber) -> [u8; 10] {
  var text = [u8(0); 10]
  text[..].copy_from("{time.Date.from_day_number(day)}")
  text
}

// Appends the day as YYYY-MM-DD.
pub fn add_date(edit out: List<u8>, day: time.DayNumber) {
  if listed_dates.get(day - first_listed) is some(text) {
    out.extend(text)
  } else {
    out.extend(date_text(day))
  }
}

test "dates in and around the table are written as the time library writes them" {
  for day in first_listed - 10..first_listed + listed_count + 10 {
    var out = List<u8>()
    add_date(edit out, day)
    expect out == "{time.Date.from_day_number(day)}".bytes
  }
}
