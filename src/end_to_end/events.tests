// The events that the end-to-end tests put in their exports. Times are as `samples.at` reads them.
import time
import ../samples { at, stamp }

// Someone's address is their name at example.com.
pub data Attendee { name: Text, has_declined: Bool = false, has_email: Bool = true }

pub data Event {
  title: Text,
  start: Moment,
  length: Duration,
  uid: Text? = none,
  organizer: Text? = none,
  attendees: List<Attendee> = [],
  rule: Text? = none,
  excluded: List<Moment> = [],
  regular: Moment? = none,  // The occurrence that it's an exception to.
  sequence: Int? = none,
  is_canceled: Bool = false,
  is_marked_fixed: Bool = false,
}

// An event with no guest.
pub fn block(title: Str, start: Str, length: Duration = 1h) -> Event {
  Event { title, start: at(start), length }
}

// A meeting that the executive organizes. `guests` are names with spaces between them.
pub fn meeting(uid: Str, title: Str, guests: Str, start: Str, length: Duration = 1h) -> Event {
  block(title, start, length).under(uid).run_by("ceo").given_to(guests)
}

pub fn budget(start: Str, uid: Str = "a") -> Event { meeting(uid, "Budget", "Dana", start) }

pub fn hiring(start: Str, uid: Str = "b") -> Event { meeting(uid, "Hiring", "Eli", start) }

// Sam's 1:1, on Tuesdays at 10:00 from 2 February, less the days that are `skipped`.
pub fn one_to_one(skipped: Str = "", uid: Str = "sam", count: Int = 4) -> Event {
  meeting(uid, "1:1", "Sam", "02 10:00").weekly(count).skipping(skipped)
}

pub fn Event.under(self, uid: Str) -> Event { Event { ..self, uid: Text(uid) } }

pub fn Event.moved_to(self, start: Str) -> Event { Event { ..self, start: at(start) } }

pub fn Event.lasting(self, length: Duration) -> Event { Event { ..self, length } }

pub fn Event.edition(self, sequence: Int) -> Event { Event { ..self, sequence } }

pub fn Event.canceled(self) -> Event { Event { ..self, is_canceled: true } }

pub fn Event.run_by(self, name: Str) -> Event { Event { ..self, organizer: Text(name) } }

pub fn Event.given_to(self, guests: Str) -> Event {
  Event { ..self, attendees: guests.words().map(name => Attendee { name }) }
}

// They're listed as an attendee, if they weren't already.
pub fn Event.declined_by(self, name: Str) -> Event {
  others = @attendees.filter(one => one.name != name)
  Event { ..self, attendees: [Attendee { name, has_declined: true }] + others }
}

pub fn Event.with_no_email(self) -> Event {
  Event { ..self, attendees: @attendees.map(one => Attendee { ..one, has_email: false }) }
}

pub fn Event.repeating(self, rule: Str) -> Event { Event { ..self, rule: Text(rule) } }

pub fn Event.weekly(self, count: Int? = none) -> Event {
  @repeating(if count is some(times) { "FREQ=WEEKLY;COUNT={times}" } else { "FREQ=WEEKLY" })
}

// Deletes the occurrences on these days of the series' first month, such as "09 16".
pub fn Event.skipping(self, days: Str) -> Event {
  excluded = days.words().map(word => {
    day = word.to_int() else panic("a test has a bad day")
    @start + 24h * (day - time.date(@start).day)
  })

  Event { ..self, excluded }
}

// An exception to this series, which leaves the occurrence as it is.
pub fn Event.exception(self, regular: Str) -> Event {
  Event { ..self, start: at(regular), regular: at(regular), rule: none, excluded: [] }
}

fn Attendee.line(self) -> Text {
  reply = if @has_declined { ";PARTSTAT=DECLINED" } else { "" }
  if not @has_email { return "ATTENDEE{reply};CN=\"{@name}\":invalid:nomail" }
  "ATTENDEE{reply};CN={@name}:mailto:{@name}@example.com"
}

// The event as `samples.export_of` takes it.
pub fn Event.lines(self) -> Text {
  var lines: List<Text> = [
    "SUMMARY:{@title}",
    "DTSTART:{stamp(@start)}",
    "DTEND:{stamp(@start + @length)}",
  ]
  if @uid is some(uid) { lines.push("UID:{uid}") }
  if @organizer is some(name) { lines.push("ORGANIZER:mailto:{name}@example.com") }
  lines += @attendees.map(attendee => attendee.line())
  if @rule is some(rule) { lines.push("RRULE:{rule}") }
  lines += @excluded.map(start => "EXDATE:{stamp(start)}")
  if @regular is some(start) { lines.push("RECURRENCE-ID:{stamp(start)}") }
  if @sequence is some(number) { lines.push("SEQUENCE:{number}") }
  if @is_canceled { lines.push("STATUS:CANCELLED") }
  if @is_marked_fixed { lines.push("CATEGORIES:Fixed") }
  lines.join(" | ")
}
