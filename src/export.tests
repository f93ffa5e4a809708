import ./by_itself
import ./ical { Unreadable }
import ./samples { at, export_of, span_at }

fn read_events(events: [Text]) -> Export {
  office = Office {
    executive: ["ceo@example.com", "home@example.com"],
    assistants: ["ea@example.com"],
  }

  read(export_of(events), office, Zone.new_utc(), span_at("01 00:00", 28 * 24h))
}

const event = "UID:a | SUMMARY:Budget | DTSTART:20270202T100000Z | DURATION:PT1H"
const dana = "ATTENDEE;CN=Dana:MAILTO:Dana@Example.com"

// How many meetings and how many fixed events an event makes.
fn counts(lines: Str) -> (Int, Int) {
  export = read_events([lines])
  (export.invites.size, export.fixed.size)
}

test "which events are meetings, and which are fixed" {
  expect counts("{event} | {dana} | ORGANIZER:mailto:ea@example.com") == (1, 0)
  expect counts("{event} | {dana} | CATEGORIES:Board,fixed") == (1, 1)
  expect counts("{event} | ORGANIZER:mailto:dana@example.com") == (1, 1)
  expect counts(event) == (0, 1)
  expect counts("{event} | TRANSP:TRANSPARENT") == (0, 0)
  expect counts("{event} | {dana} | STATUS:CANCELLED") == (0, 0)
  expect counts("DTSTART;VALUE=DATE:20270202 | {dana}") == (0, 1)
}

test "the office and its rooms aren't guests, and nobody is a guest twice" {
  export = read_events([
    [
      event,
      dana,
      "ORGANIZER:mailto:dana@example.com",
      "ATTENDEE:mailto:CEO@example.com",
      "ATTENDEE;EMAIL=ea@example.com:/12345/principal/",
      "ATTENDEE;CUTYPE=ROOM:mailto:boardroom@example.com",
    ].join(" | "),
  ])
  expect export.invites[0].guests == [Guest { address: "dana@example.com", name: "Dana" }]
  expect export.invites[0].is_run_by_guest and export.names_executive
}

test "a meeting is declined by its guests only if they all decline" {
  declines = "{event} | ATTENDEE;PARTSTAT=DECLINED:mailto:eli@example.com"
  expect read_events([declines]).invites[0].is_declined_by_guests
  other = each(dana, "ATTENDEE;PARTSTAT=ACCEPTED:mailto:eli@example.com")
  expect not read_events(["{declines} | {other}"]).invites[0].is_declined_by_guests
  expect not read_events([
    "{event} | ORGANIZER:mailto:dana@example.com",
  ]).invites[0].is_declined_by_guests
}

test "what the executive declines takes no time" {
  export = read_events(["{event} | {dana} | ATTENDEE;PARTSTAT=DECLINED:mailto:ceo@example.com"])
  expect export.invites.is_empty() and export.fixed.is_empty()
  expect export.declined.has(Key { uid: "a" })
}

test "a meeting isn't declined by its guests while the one who organizes it is coming" {
  declines = "ATTENDEE;PARTSTAT=DECLINED:mailto:eli@example.com"
  export = read_events(["{event} | ORGANIZER:mailto:dana@example.com | {declines}"])
  expect not export.invites[0].is_declined_by_guests
}

test "what the executive has accepted takes time, though another of their addresses declined" {
  replies = "ATTENDEE;PARTSTAT=ACCEPTED:mailto:ceo@example.com | ATTENDEE;PARTSTAT=DECLINED:mailto:home@example.com"
  expect counts("{event} | ORGANIZER:mailto:dana@example.com | {replies}") == (1, 1)
}

test "an exception keeps its series' title and guests, and a repeated event is read once" {
  series = "{event} | {dana} | RRULE:FREQ=WEEKLY;COUNT=2"
  moved = "UID:a | RECURRENCE-ID:20270202T100000Z | DTSTART:20270210T100000Z | DURATION:PT1H"
  expect read_events([series, series, moved]).invites.map(one => (one.title, one.span.start))
    == [("Budget", at("09 10:00")), ("Budget", at("10 10:00"))]
}

const weekly = "{event} | {dana} | RRULE:FREQ=WEEKLY;COUNT=2"
const put_off = "UID:a | RECURRENCE-ID:20270202T100000Z | DTSTART:20270203T100000Z"

test "an exception with no end is as long as its series" {
  expect read_events([weekly, put_off]).invites.map(one => one.span)
    == [span_at("03 10:00"), span_at("09 10:00")]
}

test "an exception with no status is canceled along with its series" {
  export = read_events(["{weekly} | STATUS:CANCELLED", "{put_off} | DURATION:PT1H"])
  expect export == Export { canceled: export.canceled, showings: export.showings }
  expect export.canceled.map(((_, start), _) => start) == [at("09 10:00"), at("03 10:00")]
}

// When each canceled event would have started, and who has declined it.
fn cancellations(events: [Text]) -> List<(Moment, List<Text>)> {
  read_events(events).canceled.map(((_, start), decliners) => (start, decliners.keys()))
}

const declined = "ATTENDEE;PARTSTAT=DECLINED:mailto:Dana@example.com"

test "a canceled occurrence has its series' replies and its regular start, unless it says" {
  bare = "UID:a | RECURRENCE-ID:20270202T100000Z | STATUS:CANCELLED"
  series = weekly.replace(dana, declined)
  expect cancellations([series, bare]) == [(at("02 10:00"), ["dana@example.com"])]
  expect cancellations([series, "{put_off} | {dana} | STATUS:CANCELLED"]) == [(at("03 10:00"), [])]
}

test "what isn't shown as canceled at a clear start excuses nothing, and isn't refused" {
  canceled = "UID:a | STATUS:CANCELLED | {declined}"
  events: List<Text> = each(
    [canceled],
    ["{canceled} | DTSTART:soon"],
    ["{canceled} | DTSTART:20270202T100000Z | DURATION:PT1H | RRULE:FREQ=HOURLY"],
    ["{event} | STATUS:CANCELLED | RRULE:FREQ=DAILY;COUNT=1 | EXDATE:20270202T100000Z"],
    ["{canceled} | DTSTART:20270202T100000Z", "{event} | {dana}"],
  )
  expect cancellations(events) == []
}

test "an exception has the guests of its series' latest version" {
  earlier = weekly.replace("Dana@", "eli@")
  export = read_events(["{weekly} | SEQUENCE:1", earlier, "{put_off} | DURATION:PT1H"])
  expect export.invites.map(one => one.has_guest("dana@example.com")) == [true, true]
}

table Shared | line: Str {
  title      | "SUMMARY:Budget"
  length     | "DURATION:PT2H"
  guest      | "ATTENDEE:mailto:dana@example.com"
  organizer  | "ORGANIZER:mailto:eli@example.com"
  category   | "CATEGORIES:Fixed"
  canceled   | "STATUS:CANCELLED"
}

test "an exception is read the same whatever it leaves to its series, and in any order" (
  properties: List<(Shared, Bool)>,
) {
  all = properties.map(((property, _)) => " | {property.line}").join("")
  restated = properties
    .filter(((_, is_restated)) => is_restated)
    .map(((property, _)) => " | {property.line}")
    .join("")
  series = "UID:a | SEQUENCE:1 | DTSTART:20270202T100000Z | RRULE:FREQ=WEEKLY;COUNT=2{all}"
  outdated = weekly.replace("Budget", "Outdated")
  exception = "{put_off}{restated}"
  expected = read_events([series, "{put_off}{all}"])
  export = read_events(each([outdated, series, exception], [exception, series, outdated]))
  expect export.invites == expected.invites
  expect Set.of(export.fixed) == Set.of(expected.fixed)
}

test "an occurrence can only have gone by itself if its series has no rule" {
  occurrence = "{event} | {dana} | RECURRENCE-ID:20270202T100000Z"
  other = Key { uid: "a", occurrence: at("09 10:00") }
  expect by_itself.is_deleted(other, read_events([occurrence]))
  expect not by_itself.is_deleted(other, read_events([
    occurrence,
    "{event} | RRULE:FREQ=DAILY;COUNT=2",
  ]))
}

test "an event that can't be fully understood is refused" {
  extra = each(
    "RRULE:FREQ=DAILY | EXRULE:FREQ=WEEKLY",
    "RRULE:FREQ=DAILY | EXDATE:soon",
    "RRULE:FREQ=DAILY;BYMINUTE=30",
    "RRULE:FREQ=YEARLY;BYWEEKNO=5",
    "RRULE:FREQ=MONTHLY;BYMONTHDAY=0",
    "SEQUENCE:next",
  )
  expect read_events(["{event} | {extra}"]) fails Unreadable { .. }
}

table Reply  | status: Str? {
  not_listed | none
  awaited    | "NEEDS-ACTION"
  accepted   | "ACCEPTED"
  tentative  | "TENTATIVE"
  declined   | "DECLINED"
}

fn with_replies(replies: [(Str, Reply)], organizer: Str) -> Export {
  var lines = "{event} | ORGANIZER:mailto:{organizer}@example.com"
  for (name, reply) in replies {
    lines.add(" | ATTENDEE;PARTSTAT={reply.status else continue}:mailto:{name}@example.com")
  }

  read_events([lines])
}

test "a meeting is declined by its guests if each of them has said so, whoever organizes it" {
  replies: List<(Str, Reply)> = [("dana", each(Reply.all)), ("eli", each(Reply.all))]
  export = with_replies(replies, each("ceo", "ea", "dana"))
  invite = export.invites.first() else return
  expect invite.is_declined_by_guests == invite.guests.all(
    guest => replies.any(((name, reply)) => guest.address.starts_with(name) and reply == :declined)
  )
}

test "an event takes the executive's time unless they've declined, and aren't coming by another address" {
  replies: List<(Str, Reply)> = [("ceo", each(Reply.all)), ("home", each(Reply.all))]
  organizer = each("ceo", "home", "dana")
  is_coming = replies.any(
    ((name, reply)) => reply is :accepted | :tentative or name == organizer and reply != :declined
  )
  is_declined = replies.any(((_, reply)) => reply == :declined)
  expect with_replies(replies, organizer).fixed.size
    == if is_declined and not is_coming { 0 } else { 1 }
}
