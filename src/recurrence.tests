import ./ical { Unreadable }

// The repeats up to the end of 1999, as text.
fn repeats(start: Str, rule: Str, from: Str = "1990-01-01") -> Text {
  property = Property { line: 1, name: "RRULE", parameters: [], value: rule }
  parsed = parse(property, stamp.parse("{start}T090000") else panic("a bad start"))
  first = Date.parse(from) else panic("a bad date")
  last = Date.of(1999, 12, 31) else panic("a bad date")
  parsed.repeats(first, last).map(date => "{date}").join(" ")
}

test "the examples of RFC 5545" {
  expect repeats("19970902", "FREQ=DAILY;INTERVAL=10;COUNT=3") == "1997-09-12 1997-09-22"
  expect repeats("19970902", "FREQ=WEEKLY;COUNT=3") == "1997-09-09 1997-09-16"
  expect repeats("19970805", "FREQ=WEEKLY;INTERVAL=2;COUNT=4;BYDAY=TU,SU;WKST=MO")
    == "1997-08-10 1997-08-19 1997-08-24"
  expect repeats("19970805", "FREQ=WEEKLY;INTERVAL=2;COUNT=4;BYDAY=TU,SU;WKST=SU")
    == "1997-08-17 1997-08-19 1997-08-31"
  expect repeats("19970907", "FREQ=MONTHLY;INTERVAL=2;COUNT=4;BYDAY=1SU,-1SU")
    == "1997-09-28 1997-11-02 1997-11-30"
  expect repeats("19970928", "FREQ=MONTHLY;BYMONTHDAY=-3;COUNT=3") == "1997-10-29 1997-11-28"
  expect repeats("19970904", "FREQ=MONTHLY;COUNT=3;BYDAY=TU,WE,TH;BYSETPOS=3")
    == "1997-10-07 1997-11-06"
  expect repeats("19970902", "FREQ=MONTHLY;BYDAY=FR;BYMONTHDAY=13")
    == "1998-02-13 1998-03-13 1998-11-13 1999-08-13"
  expect repeats("19970519", "FREQ=YEARLY;BYDAY=20MO") == "1998-05-18 1999-05-17"
  expect repeats("19970101", "FREQ=YEARLY;INTERVAL=3;BYYEARDAY=1,100,200")
    == "1997-04-10 1997-07-19"
}

test "a day that a month doesn't have is skipped" {
  expect repeats("19990131", "FREQ=MONTHLY;COUNT=3") == "1999-03-31 1999-05-31"
  expect repeats("19920229", "FREQ=YEARLY") == "1996-02-29"
  expect repeats("19920101", "FREQ=YEARLY;BYMONTH=2;BYMONTHDAY=30;COUNT=5") == ""
}

test "dates before the range still use up a count" {
  expect repeats("19991201", "FREQ=WEEKLY;COUNT=4", from: "1999-12-20") == "1999-12-22"
  expect repeats("19991201", "FREQ=WEEKLY", from: "1999-12-22") == "1999-12-22 1999-12-29"
}

test "a rule that isn't understood is refused" {
  rule = each(
    "",
    "FREQ=HOURLY",
    "FREQ=DAILY;INTERVAL=0",
    "FREQ=DAILY;BYHOUR=9,10",
    "FREQ=WEEKLY;BYDAY=é",
  )
  expect repeats("19991201", rule) fails Unreadable { .. }
}
