import ./ical { Unreadable }

// As Outlook writes it.
const eastern = """
  BEGIN:VTIMEZONE
  TZID:Eastern Standard Time
  BEGIN:STANDARD
  DTSTART:16011104T020000
  RRULE:FREQ=YEARLY;BYDAY=1SU;BYMONTH=11
  TZOFFSETFROM:-0400
  TZOFFSETTO:-0500
  END:STANDARD
  BEGIN:DAYLIGHT
  DTSTART:16010311T020000
  RRULE:FREQ=YEARLY;BYDAY=2SU;BYMONTH=3
  TZOFFSETFROM:-0500
  TZOFFSETTO:-0400
  END:DAYLIGHT
  END:VTIMEZONE
  """

// The instant of a DTSTART line, for someone in Tokyo.
fn instant(line: Str, definition: Str = eastern) -> Text {
  components =
    ical.parse("BEGIN:VCALENDAR\n{definition}\nBEGIN:VEVENT\n{line}\nEND:VEVENT\nEND:VCALENDAR")
  zones = Zones(components, tzdata.load("Asia/Tokyo") else panic("tzdata has Tokyo"))
  start = components[components.size - 1].required("DTSTART")
  zone.format("%m-%d %H:%M", zones.moment(start, read_stamp(start, start.value)))
}

test "a named zone and the export's own definition agree, even as the clocks change" {
  id = each("America/New_York", `"Eastern Standard Time"`)
  expect instant("DTSTART;TZID={id}:20270201T090000") == "02-01 14:00"
  expect instant("DTSTART;TZID={id}:20270701T090000") == "07-01 13:00"
  expect instant("DTSTART;TZID={id}:20270314T023000") == "03-14 07:30"
  expect instant("DTSTART;TZID={id}:20271107T013000") == "11-07 05:30"
}

test "whatever a zone is named, it goes by the export's definition unless the name has a slash" {
  // No real zone is 17 minutes ahead of UTC.
  odd =
    "BEGIN:STANDARD\nDTSTART:19700101T000000\nTZOFFSETFROM:+0017\nTZOFFSETTO:+0017\nEND:STANDARD"
  for name in tzdata.names() + ["Eastern", "Example/Eastern"] {
    line = "DTSTART;TZID={name}:20270701T090000"
    given = instant(line, "BEGIN:VTIMEZONE\nTZID:{name}\n{odd}\nEND:VTIMEZONE")
    known = tzdata.load(name) else {
      expect given == "07-01 08:43"
      continue
    }

    // A definition with no clock times in it defines nothing.
    usual = zone.format(
      "%m-%d %H:%M",
      moment_in(
        known,
        Date { year: 2027, month: 7, day: 1 },
        TimeOfDay { hour: 9, minute: 0, second: 0, ms: 0 },
      ),
    )
    expect instant(line) == usual
    expect instant(line, "BEGIN:VTIMEZONE\nTZID:{name}\nEND:VTIMEZONE") == usual
    expect given == if name.contains("/") { usual } else { "07-01 08:43" }
  }
}

test "a date, or a time with no zone, is at home" {
  expect instant("DTSTART:20270201T090000Z") == "02-01 09:00"
  expect instant("DTSTART:20270201T090000") == "02-01 00:00"
  expect instant("DTSTART;VALUE=DATE:20270201") == "01-31 15:00"
}

test "an unknown zone isn't guessed at" {
  expect instant("DTSTART;TZID=Mars:20270201T090000") fails Unreadable { line: 18, .. }
}
