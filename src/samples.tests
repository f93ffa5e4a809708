// Values that the tests of several modules share.
import time
import ./invite { Guest, Invite, Key }
import ./span { Span }

// Reads a time in February 2027 in UTC, such as "01 09:30". The 1st is a Monday.
pub fn at(day_and_time: Str) -> Moment {
  time.parse("2027-02-{day_and_time.replace(" ", "T")}:00Z") else panic("a test has a bad time")
}

pub fn span_at(start: Str, length: Duration = 1h) -> Span {
  Span { start: at(start), end: at(start) + length }
}

// `guests` are names with spaces between them.
pub fn invite_at(
  start: Str,
  uid: Str = "a",
  title: Str = "Budget",
  guests: Str = "dana",
) -> Invite {
  Invite {
    key: Key { uid },
    title,
    span: span_at(start),
    guests: guests.words().map(name => Guest { address: "{name}@example.com", name }),
  }
}

// An export with these events. In each, " | " separates the lines.
pub fn export_of(events: [Text]) -> Text {
  body = events.map(event => "BEGIN:VEVENT\r\n{event.replace(" | ", "\r\n")}\r\nEND:VEVENT\r\n")
  "BEGIN:VCALENDAR\r\n{body.join("")}END:VCALENDAR\r\n"
}
