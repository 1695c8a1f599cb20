// Reads and writes dates. The files are mostly dates, so the usual ones come from tables.
import hint
import time

// The table runs from 1940-01-01 to 2079-12-31.
const first_listed = -10_958
const listed_count = 51_135

// Each is followed by a comma. There's one too many, so that 16 bytes can be copied from the last.
const listed_dates =
  List.filled_by(listed_count + 1, i => "{date_text(first_listed + i)},").join("")

fn date_text(day: time.DayNumber) -> Text { "{time.Date.from_day_number(day)}" }

// Begins the room with the day as YYYY-MM-DD, and a comma.
pub inline fn put(edit room: [u8], day: Int) {
  require room.size == 16

  if first_listed <= day < first_listed + listed_count {
    at = (day - first_listed) * 11
    room.copy_from(listed_dates.bytes[at..at + 16])
  } else {
    hint.cold_path()
    put_unlisted(edit room, day)
  }
}

fn put_unlisted(edit room: [u8], day: time.DayNumber) {
  hint.no_inline()
  room[..10].copy_from(date_text(day))
  room[10] = ','
}

// `text` is the eight bytes of "YYYY-MM-".
data Month { text: u64, first_day: i32, day_count: u8 }

// This table runs from 1900 to 2099. A month's number is 12 times its year, plus 1 to 12.
const first_month = 1900 * 12 + 1
const month_count = 200 * 12

const listed_months = list_months()

fn list_months() -> [Month; month_count] {
  var months = [Month { text: 0, first_day: 0, day_count: 0 }; month_count]
  for i, edit month in months {
    first_day = first_day_of(first_month + i)
    month = Month {
      text: date_text(first_day).bytes.load_le64(0),
      first_day: i32(first_day),
      day_count: u8(first_day_of(first_month + i + 1) - first_day),
    }
  }

  months
}

fn first_day_of(month: Int) -> time.DayNumber {
  text = "{(month - 1) / 12}-{((month - 1) % 12 + 1).zero_pad(2)}-01"
  parse_unlisted(text) else panic("every month has a first day")
}

// Reads YYYY-MM-DD.
pub inline fn parse(text: [u8]) -> time.DayNumber? {
  require text.size == 10

  // One product adds up 1200 times the century, 12 times the year in it, and the month. It's only
  // a guess, which the month's own text then confirms.
  word = text.load_le64(0)
  pairs = digit_pairs(word & 0x000f_0f00_0f0f_0f0f) & 0x0000_ff00_00ff_00ff
  index = Int(u16.wrap((pairs *% ((1200 << 40) + (12 << 24) + 1)) >> 40)) - first_month
  if not (0 <= index < month_count) or listed_months[index].text != word {
    hint.cold_path()
    return parse_unlisted(text)
  }

  month = listed_months[index]
  days_before = (Int(text[8]) - '0') * 10 + (Int(text[9]) - '0') - 1
  if not text[9].is_digit() or not (0 <= days_before < month.day_count) { return none }
  month.first_day + days_before
}

fn parse_unlisted(text: [u8]) -> time.DayNumber? {
  hint.no_inline()
  (try time.Date.parse(text)).day_number()
}

// Reads HH:MM:SS as seconds from midnight. It doesn't know leap seconds.
pub inline fn parse_clock(text: [u8]) -> Int? {
  require text.size == 8

  // This sum carries into a byte's top bit if the byte is above its like in 29:59:59.
  digits = text.load_le64(0) ^ midnight_text
  if (digits | (digits +% 0x767a_7f76_7a7f_767d)) & 0x8080_8080_8080_8080 != 0 { return none }

  pairs = digit_pairs(digits)
  hour = Int(u8.wrap(pairs))
  if hour > 23 { return none }
  hour * 3600 + Int(u8.wrap(pairs >> 24)) * 60 + Int(u8.wrap(pairs >> 48))
}

const midnight_text = "00:00:00".bytes.load_le64(0)

// Given a digit in each byte, puts in each the two-digit number that starts there.
inline fn digit_pairs(digits: u64) -> u64 { digits *% 10 +% (digits >> 8) }

test "dates, real or not, are read as the time library reads them" {
  year = each(0, 1899, 1900, 1970, 2000, 2023, 2024, 2099, 2100, 7362, 9999)
  for month in 0..26 {
    for day in 0..34 {
      text = "{year.zero_pad(4)}-{month.zero_pad(2)}-{day.zero_pad(2)}"
      expect parse(text) == time.Date.parse(text).map(date => date.day_number())
    }
  }
}

test "a clock is read only within its ranges" {
  for n in 0..100 {
    expect parse_clock("{n.zero_pad(2)}:59:59") == if n < 24 { n * 3600 + 3599 } else { none }
    expect parse_clock("00:{n.zero_pad(2)}:00") == if n < 60 { n * 60 } else { none }
    expect parse_clock("00:00:{n.zero_pad(2)}") == if n < 60 { n } else { none }
  }
}

test "dates in and around the table are written as the time library writes them" {
  for day in first_listed - 10..first_listed + listed_count + 10 {
    var room = [u8(0); 16]
    put(edit room, day)
    expect room[..11] == "{time.Date.from_day_number(day)},".bytes
  }
}
