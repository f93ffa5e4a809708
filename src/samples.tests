// Values that the tests of several modules share.
import time
import zone
import ./evidence { Evidence, Rekeying }
import ./export { Export }
import ./invite { Guest, Invite, Key }
import ./ledger { Ledger }
import ./span { Span }

// A test's time is in February 2027, as in "01 09:30", or else has its year and month, as in
// "2026-03-02 09:30". Both of those days are Mondays.
pub fn in_full(when: Str) -> Text {
  month = if when.contains("-") { "" } else { "2027-02-" }
  "{month}{when.replace(" ", "T")}"
}

// Reads a test's time, in UTC.
pub fn at(when: Str) -> Moment {
  time.parse("{in_full(when)}:00Z") else panic("a test has a bad time")
}

pub fn span_at(start: Str, length: Duration = 1h) -> Span {
  Span { start: at(start), end: at(start) + length }
}

// `guests` are names with spaces between them.
pub fn invite_at(
  start: Str,
  uid: Str = "a",
  title: Str = "Budget",
  guests: Str = "dana",
) -> Invite {
  Invite {
    key: Key { uid },
    title,
    span: span_at(start),
    guests: guests.words().map(name => Guest { address: "{name}@example.com", name }),
  }
}

// Syncs an export that has already been read, and in which no series has moved.
pub fn take_in(edit ledger: Ledger, export: Export, exported: Moment, starts: Moment? = none) {
  coverage = ledger.coverage(exported, starts)
  ledger.sync(Evidence { export, coverage, rekeying: Rekeying {} })
}

// An export with these events. In each, " | " separates the lines.
pub fn export_of(events: [Text]) -> Text {
  body = events.map(event => "BEGIN:VEVENT\r\n{event.replace(" | ", "\r\n")}\r\nEND:VEVENT\r\n")
  "BEGIN:VCALENDAR\r\n{body.join("")}END:VCALENDAR\r\n"
}

// What can be done to one occurrence of a series. `lines` go in its exception, if it has one.
pub table Change  | delay: Duration | lines: Str? {
  untouched       | 0s              | none
  deleted         | 0s              | none
  retitled        | 0s              | "SUMMARY:Special"
  put_off         | 27h             | "LOCATION:Here"
  brought_forward | -1h             | "LOCATION:Here"
  canceled        | 0s              | "STATUS:CANCELLED"
  declined        | 0s              | "ATTENDEE;PARTSTAT=DECLINED:mailto:ceo@example.com"
  joined          | 0s              | "ATTENDEE:mailto:dana@example.com | ATTENDEE:mailto:bo@example.com"
  given_away      | 0s              | "ATTENDEE:mailto:tom@example.com"
  emptied         | 0s              | "ATTENDEE:mailto:ceo@example.com"
  made_all_day    | 0s              | "DURATION:P1D"
  made_instant    | 0s              | "DURATION:PT0S"
}

// A weekly series of one-hour meetings.
pub data Weekly {
  uid: Text = "a",
  title: Text = "Budget",
  first: Moment,
  people: Text = "ATTENDEE:mailto:dana@example.com",
}

// Its events, with an occurrence for each of the changes.
pub fn Weekly.events(self, changes: [Change]) -> List<Text> {
  rule = "RRULE:FREQ=WEEKLY;COUNT={changes.size}"
  var events: List<Text> = [
    "UID:{@uid} | SUMMARY:{@title} | DTSTART:{stamp(@first)} | DURATION:PT1H | {rule} | {@people}",
  ]
  for week, change in changes {
    regular = @first + 7 * 24h * week
    if change == :deleted { events[0].add(" | EXDATE:{stamp(regular)}") }
    lines = change.lines else continue
    start = stamp(regular + change.delay)
    written = if change == :made_all_day { start[..8] } else { start[..] }
    events.push("UID:{@uid} | RECURRENCE-ID:{stamp(regular)} | DTSTART:{written} | {lines}")
  }

  events
}

pub fn stamp(moment: Moment) -> Text { zone.format("%Y%m%dT%H%M%SZ", moment) }
