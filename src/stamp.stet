// Dates, times and durations as iCalendar writes them.
import time { Date, TimeOfDay }

// A `local` time is in its property's TZID, or else wherever the calendar's owner is.
pub type Form = date_only | local | utc

pub data Stamp { date: Date, time: TimeOfDay, form: Form }

fn digits(text: [u8], from: Int, to: Int) -> Int? {
  Int.of(try text.slice(from, to)?.parse_digits(10))
}

// Reads 20270301, 20270301T090000 or 20270301T090000Z.
pub fn parse(value: Str) -> Stamp? {
  text = value.trim().bytes
  date = try Date.of(try digits(text, 0, 4), try digits(text, 4, 6), try digits(text, 6, 8))
  if text.size == 8 {
    return Stamp { date, time: try TimeOfDay.of(0, 0, 0), form: :date_only }
  }

  is_utc = text.size == 16 and text[15] == 'Z'
  if not (text.size == 15 or is_utc) or text[8] != 'T' { return none }
  clock =
    try TimeOfDay.of(try digits(text, 9, 11), try digits(text, 11, 13), try digits(text, 13, 15))
  Stamp { date, time: clock, form: if is_utc { :utc } else { :local } }
}

// Days are kept apart, because a day that the clocks change on isn't 24 hours long.
pub data Length { days: Int = 0, exact: Duration = 0s }

// Reads a duration that isn't negative, such as PT1H30M or P2D.
pub fn parse_length(value: Str) -> Length? {
  (date_part, time_part) = (try value.trim().trim_prefix("+").strip_prefix("P")).cut('T')
  whole_days = if date_part.is_empty() { 0s } else { try time.parse_duration("P{date_part}") }
  exact = if time_part is some(rest) { try time.parse_duration("PT{rest}") } else { 0s }
  Length { days: whole_days / 24h, exact }
}

// Reads an offset from UTC, such as -0500 or +054530, in seconds.
pub fn parse_offset(value: Str) -> Int? {
  text = value.trim().bytes
  if text.size is not (5 | 7) or text[0] is not ('+' | '-') { return none }
  seconds = if text.size == 7 { try digits(text, 5, 7) } else { 0 }
  clock = try TimeOfDay.of(try digits(text, 1, 3), try digits(text, 3, 5), seconds)
  clock.ms_since_midnight() / if text[0] == '-' { -1000 } else { 1000 }
}

test "stamps" {
  expect parse("20270301")?.form == :date_only
  expect parse("20270301T090000")?.form == :local
  expect parse("20270301T093000Z")?.time == TimeOfDay.of(9, 30, 0)
  expect parse(each("", "20270230", "20270301T2500", "20270301T250000", "20270301T090000X")) is none
}

test parse_length {
  "PT1H30M" => Length { days: 0, exact: 90m }
  "P1W"     => Length { days: 7, exact: 0s }
  "P2DT5S"  => Length { days: 2, exact: 5s }
  "-PT1H"   => none
}

test parse_offset {
  "-0500"   => -18_000
  "+054530" => 20_730
  "0500"    => none
}
