// Reads and writes dates. The files are mostly dates, so the usual ones come from tables.
import time

// The table runs from 1940-01-01 to 2079-12-31.
const first_listed = -10_958
const listed_count = 51_135

// Each is followed by a comma. There's one too many, so that 16 bytes can be copied from the last.
const listed_dates =
  List.filled_by(listed_count + 1, i => "{date_text(first_listed + i)},").join("")

fn date_text(day: time.DayNumber) -> Text { "{time.Date.from_day_number(day)}" }

// Begins the room with the day as YYYY-MM-DD, and a comma.
pub inline fn put(edit room: [u8], day: Int) {
  require room.size == 16

  if first_listed <= day < first_listed + listed_count {
    at = (day - first_listed) * 11
    room.copy_from(listed_dates.bytes[at..at + 16])
  } else {
    put_unlisted(edit room, day)
  }
}

fn put_unlisted(edit room: [u8], day: time.DayNumber) {
  room[..10].copy_from(date_text(day))
  room[10] = ','
}

// A date's first two bytes and its last eight, with its day.
data Known { century: u16, rest: u64, day: KnownDay }

fn Known.text(self) -> [u8; 10] {
  var text = [u8(0); 10]
  text.store_le16(0, @century)
  text.store_le64(2, @rest)
  text
}

fn Known.is_right(self) -> Bool { parse_unlisted(@text()) == Int(@day) }

// This table runs from 1960-01-01 to 2059-12-31. It can't be longer, as a slot ignores the century.
const first_known = -3653
const last_known = 32_871
const slot_count = 101 * 12 * 32

type KnownDay = i32 where first_known <= it <= last_known

const known_dates = list_known_dates()

fn list_known_dates() -> [Known; slot_count] {
  var slots = [known(0); slot_count]
  for day in first_known..=last_known {
    date = known(day)
    slots[slot_of(date.rest)] = date
  }

  slots
}

fn known(day: Int) -> Known {
  text = listed_dates.bytes[(day - first_listed) * 11..]
  Known { century: text.load_le16(0), rest: text.load_le64(2), day: i32(day) }
}

// For the bytes of YY-MM-DD, one product adds up 384 times the year, 32 times the month and the
// day.
inline fn slot_of(rest: u64) -> Int {
  pairs = digit_pairs(rest & 0x0f0f_000f_0f00_0f0f) & 0x00ff_0000_ff00_00ff
  Int((pairs *% ((384 << 48) + (32 << 24) + 1)) >> 48)
}

// Reads YYYY-MM-DD.
pub inline fn parse(text: [u8]) -> time.DayNumber? { parse_with(known_dates, text) }

// The table is too large for the prover to work out, so a test checks each of its slots.
inline fn parse_with(slots: [Known], text: [u8]) -> time.DayNumber? {
  require text.size == 10
  claim if slots.all(date => date.is_right()) { result == parse_unlisted(text) }

  rest = text.load_le64(2)
  if slots.get(slot_of(rest)) is some(date)
      and date.rest == rest
      and date.century == text.load_le16(0) {
    prove date.text()[..] == text
    return Int(date.day)
  }

  parse_unlisted(text)
}

fn parse_unlisted(text: [u8]) -> time.DayNumber? { (try time.Date.parse(text)).day_number() }

// Reads HH:MM:SS as seconds from midnight. It doesn't know leap seconds.
pub inline fn parse_clock(text: [u8]) -> Int? {
  require text.size == 8
  claim result == plain_clock(text)

  // This sum carries into a byte's top bit if the byte is above its like in 29:59:59.
  digits = text.load_le64(0) ^ midnight_text
  is_over = (digits | (digits +% 0x767a_7f76_7a7f_767d)) & 0x8080_8080_8080_8080 != 0
  prove is_over != has_clock_digits(text) by bits
  if is_over { return none }

  pairs = digit_pairs(digits)
  prove every k in 0..3 {
    Int(u8.wrap(pairs >> (24 * k))) == two_digits(text[3 * k], text[3 * k + 1])
  } by bits

  hour = Int(u8.wrap(pairs))
  if hour > 23 { return none }
  hour * 3600 + Int(u8.wrap(pairs >> 24)) * 60 + Int(u8.wrap(pairs >> 48))
}

spec fn plain_clock(text: [u8]) -> Int? {
  if not has_clock_digits(text) or two_digits(text[0], text[1]) > 23 { return none }
  3600 * two_digits(text[0], text[1])
    + 60 * two_digits(text[3], text[4])
    + two_digits(text[6], text[7])
}

spec fn has_clock_digits(text: [u8]) -> Bool {
  text is ['0'..='2', '0'..='9', ':', '0'..='5', '0'..='9', ':', '0'..='5', '0'..='9']
}

spec fn two_digits(tens: u8, ones: u8) -> Int { 10 * (Int(tens) - '0') + Int(ones) - '0' }

const midnight_text = "00:00:00".bytes.load_le64(0)

// Given a digit in each byte, puts in each but the last the two-digit number that starts there.
inline fn digit_pairs(digits: u64) -> u64 { (digits *% ((10 << 8) + 1)) >> 8 }

test "every slot of the table is right" { expect known_dates.all(date => date.is_right()) }

test "dates, real or not, are read as the time library reads them" {
  year = each(0, 1899, 1900, 1959, 1960, 1970, 2000, 2023, 2024, 2059, 2060, 2099, 2100, 7362, 9999)
  for month in 0..26 {
    for day in 0..34 {
      text = "{year.zero_pad(4)}-{month.zero_pad(2)}-{day.zero_pad(2)}"
      expect parse(text) == time.Date.parse(text).map(date => date.day_number())
    }
  }
}

test "a clock is read only within its ranges" {
  for n in 0..100 {
    expect parse_clock("{n.zero_pad(2)}:59:59") == if n < 24 { n * 3600 + 3599 } else { none }
    expect parse_clock("00:{n.zero_pad(2)}:00") == if n < 60 { n * 60 } else { none }
    expect parse_clock("00:00:{n.zero_pad(2)}") == if n < 60 { n } else { none }
  }
}

test "dates in and around the table are written as the time library writes them" {
  for day in first_listed - 10..first_listed + listed_count + 10 {
    var room = [u8(0); 16]
    put(edit room, day)
    expect room[..11] == "{time.Date.from_day_number(day)},".bytes
  }
}
