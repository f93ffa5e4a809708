import tzdata
import zone
import ./ical { Unreadable }
import ./samples { at, export_of, span_at }

// The window is the first four weeks of February.
fn expanded(events: [Text]) -> Expansion {
  expand(ical.parse(export_of(events)), Zone.new_utc(), span_at("01 00:00", 28 * 24h))
}

fn times(events: [Text]) -> List<Text> {
  spans = expanded(events).occurrences.map(one => one.span).sorted_by(one => one.start)
  spans.map(one => "{zone.format("%d %H:%M", one.start)} {one.length() / 1m}m")
}

const weekly = "UID:w | DTSTART:20270105T100000Z | DURATION:PT1H | RRULE:FREQ=WEEKLY"

test "an event's length comes from its end, its duration or its being all day" {
  expect times(["DTSTART:20270202T100000Z | DTEND:20270202T103000Z"]) == ["02 10:00 30m"]
  expect times(["DTSTART:20270202T100000Z | DURATION:P1DT1H"]) == ["02 10:00 1500m"]
  expect times(["DTSTART;VALUE=DATE:20270202"]) == ["02 00:00 1440m"]
  expect times(["DTSTART;VALUE=DATE:20270202 | DTEND;VALUE=DATE:20270204"]) == ["02 00:00 2880m"]
  expect times(["DTSTART:20270202T100000Z"]) == []
}

test "an all-day event lasts for all of a length that's given in hours" {
  expect times(["DTSTART;VALUE=DATE:20270202 | DURATION:PT48H"]) == ["02 00:00 2880m"]
}

type Hours = Int where 1 <= it <= 120

test "an event lasts until its end, however its start and its end are written" (hours: Hours) {
  end = zone.format("%Y%m%dT%H%M%S", at("02 00:00") + 1h * hours)
  start = each(";VALUE=DATE:20270202", ":20270202T000000", ":20270202T000000Z")
  length: Text = each(
    "DTEND:{end}",
    "DTEND:{end}Z",
    "DURATION:PT{hours}H",
    "DURATION:P{hours / 24}DT{hours % 24}H",
  )
  least = if start.contains("DATE") { 24 } else { 0 }
  expect times(["DTSTART{start} | {length}"]) == ["02 00:00 {60 * max(hours, least)}m"]
}

test "a series has its exceptions, extra dates and end applied" {
  events = [
    "{weekly};UNTIL=20270223T100000Z | EXDATE:20270202T100000Z | RDATE:20270226T080000Z/PT2H",
    "UID:w | RECURRENCE-ID:20270209T100000Z | DTSTART:20270210T150000Z | DURATION:PT1H",
    "UID:w | RECURRENCE-ID:20270216T100000Z | STATUS:CANCELLED",
  ]
  expect times(events) == ["10 15:00 60m", "23 10:00 60m", "26 08:00 120m"]

  expansion = expanded(events)
  expect expansion.struck_out.map(key => key.occurrence) == [at("02 10:00"), at("16 10:00")]
  expect expansion.occurrences.last()?.key == Key { uid: "w", occurrence: at("09 10:00") }
  expect times(["{weekly};UNTIL=20270209T095959Z"]) == ["02 10:00 60m"]
}

test "what an end or an exception leaves unsaid comes from the series" {
  berlin = "DTSTART;TZID=Europe/Berlin:20270202T100000 | DURATION:PT1H | RRULE:FREQ=WEEKLY"
  until = each("20270209", "20270209T100000")
  exception = each("EXDATE;VALUE=DATE:20270202", "EXDATE:20270202T100000")
  expect times(["{berlin};UNTIL={until} | {exception}"]) == ["09 09:00 60m"]
}

test "an all-day series loses the day that's named, in any zone and however that's written" {
  for name in tzdata.names() {
    home = tzdata.load(name) else panic("it's listed")
    days = [3, 4, 5].map(day => home.start_of_day(Date { year: 2027, month: 2, day }))
    written: List<Text> = [
      ";VALUE=DATE:20270204",
      ":20270204T000000",
      ":20270204T000000Z",
      ";TZID={name}:20270204T000000",
      ":{zone.format("%Y%m%dT%H%M%SZ", days[1])}",
      ";TZID=Asia/Tokyo:{zone.format("%Y%m%dT%H%M%S", days[1] + 9h)}",
    ]
    for exclusion in written {
      event = "DTSTART;VALUE=DATE:20270203 | RRULE:FREQ=DAILY;COUNT=3 | EXDATE{exclusion}"
      expansion = expand(ical.parse(export_of([event])), home, span_at("01 00:00", 28 * 24h))
      expect (name, expansion.occurrences.map(one => one.span.start)) == (name, [days[0], days[2]])
    }
  }
}

test "a series keeps its local time when the clocks change" {
  summer = "DTSTART;TZID=Europe/Berlin:20260701T100000 | DURATION:PT1H | RRULE:FREQ=MONTHLY"
  expect times([summer]) == ["01 09:00 60m"]
}

test "a repeat that began before the window is listed if it reaches into it" {
  expect times(["DTSTART;VALUE=DATE:20200120 | DURATION:P14D | RRULE:FREQ=YEARLY"])
    == ["20 00:00 20160m"]
}

test "only the latest version of an event counts" {
  expect times([
    "UID:a | SEQUENCE:2 | DTSTART:20270203T100000Z | DURATION:PT1H",
    "UID:a | SEQUENCE:1 | DTSTART:20270202T100000Z | DURATION:PT1H",
  ]) == ["03 10:00 60m"]
}

test "an event whose time is unclear is refused" {
  event = each(
    "UID:a",
    "DTSTART:20270202T100000Z | DTEND:20270202T090000Z",
    "DTSTART:20270202T100000Z | DURATION:soon",
    "RECURRENCE-ID;RANGE=THISANDFUTURE:20270202T100000Z | DTSTART:20270202T110000Z",
  )
  expect times([event]) fails Unreadable { .. }
}
