import tzdata
import ./samples { at, span_at }

test "working hours skip the weekend, and are cut to the window" {
  window = Span { start: at("05 12:00"), end: at("08 10:00") }
  expect WorkingWeek {}.spans(window, Zone.new_utc())
    == [span_at("05 12:00", 5h), span_at("08 09:00")]
}

test "working hours are local ones" {
  new_york = tzdata.load("America/New_York") else panic("tzdata has New York")
  expect WorkingWeek {}.spans(span_at("01 00:00", 24h), new_york) == [span_at("01 14:00", 8h)]
}
