// The commands that propose times. They only advise, and change nothing.
import cli
import zone { LocalTime }
import ./emergency { Scales, is_in_the_way }
import ./hours
import ./ledger { Ledger, horizon }
import ./meeting { Meeting }
import ./refusal { Refusal }
import ./slots { Offer, Search }
import ./span { Span }
import ./storage { Saved }
import ./wording { Viewpoint, heading }
import ./zones { moment_in }

// The calendar is only known as far as the horizon.
pub type Days = Int where 1 <= it <= 366
type Choices = Int where it >= 1

const default_choices = 2

pub data Suggest {
  days: Days = 14,                     // how many days to search, from tomorrow
  choices: Choices = default_choices,  // how many slots to offer each meeting
}

type Length = Duration where it >= 1m, "has to be at least 1m"

pub data Emergency {
  length: Length = 1h,  // how long it takes, such as 45m or 1h30m
  at: LocalTime?,       // it has to start at this time, such as 2027-01-04T09:00
  by: LocalTime?,       // or it has to be over by this time, within working hours
  days: Days = 14,      // how many days to search for the displaced meetings' new times
} where (at is none) != (by is none), "give either --at or --by"

pub Suggest is cli.Cli
pub Emergency is cli.Cli { at as "--at TIME", by as "--by TIME" }

// The time from now on for which the latest export says what's booked.
fn known_future(ledger: Ledger, view: Viewpoint) -> Span {
  exported = ledger.exported else fail Refusal { message: "no export has been synced yet" }
  Span.of(max(view.now, exported), exported + horizon)
    else fail Refusal { message: "the latest export is over a year old. Sync a new one first" }
}

// Guests need some notice, so the search starts tomorrow.
fn search_ahead(saved: Saved, days: Days, view: Viewpoint) -> Search {
  known = known_future(saved.ledger, view)
  today = view.zone.to_local(known.start).date
  start = view.zone.start_of_day(today.plus_days(1) else panic("it's before the year 9999"))
  end = view.zone.start_of_day(today.plus_days(1 + days) else panic("it's before the year 9999"))
  open = if Span.of(start, min(end, known.end)) is some(window) {
    saved.preferences.week.spans(window, view.zone)
  } else {
    []
  }

  Search { open, hours: hours.learn(saved.ledger, view.zone), zone: view.zone }
}

fn offer_lines(meeting: Size, offers: [Offer], search: Search, view: Viewpoint) -> List<Text> {
  slots = offers.filter(offer => offer.meeting == meeting).map(offer => offer.slot)
  if slots.is_empty() { return ["  No free slot was found. Try more --days."] }
  slots.map(slot => "  Offer {view.span(slot)} ({search.hours.risk(slot)}% risk of a bump)")
}

fn as_of(ledger: Ledger, view: Viewpoint) -> Text {
  "This goes by the export of {view.time(ledger.exported else panic("planning needs an export"))}."
}

pub fn suggest(saved: Saved, options: Suggest, view: Viewpoint) -> List<Text> {
  ledger = saved.ledger
  waiting = ledger.owed().filter(index => ledger.needs_time(ledger.meetings[index]))
  if waiting.is_empty() { return ["No meeting needs a new time."] }

  // A meeting gets at most one choice a day.
  search = search_ahead(saved, options.days, view)
  offers = search.offers(ledger, waiting, min(options.choices, options.days))
  var lines = List<Text>()
  for index in waiting {
    meeting = ledger.meetings[index]
    lines.push("{heading(index, meeting)}, {view.bumps(meeting)}")
    lines += offer_lines(index, offers, search, view)
  }

  lines + [as_of(ledger, view)]
}

// The slots that the emergency could have.
fn possible_slots(saved: Saved, options: Emergency, known: Span, view: Viewpoint) -> List<Span> {
  local = options.at else options.by else panic("one of --at and --by is given")
  given = moment_in(view.zone, local.date, local.time)
  if given < known.start {
    fail Refusal { message: "{view.time(given)} has already passed" }
  }

  if options.at is not none {
    slot = Span { start: given, end: given + options.length }
    if slot.end > known.end {
      fail Refusal { message: "the calendar is only known a year ahead" }
    }

    return [slot]
  }

  window = Span.of(known.start.round_up(5m), min(given, known.end)) else return []
  emergency.candidates(
    saved.ledger,
    saved.preferences.week.spans(window, view.zone),
    options.length,
  )
}

// Says what's in the way of the first slot that was tried.
fn no_room(ledger: Ledger, tried: [Span], scales: Scales, view: Viewpoint) -> Refusal {
  slot = tried.first() else return Refusal {
    message: "there are no working hours that long before then. To go outside them, use --at",
  }

  var obstacles =
    ledger.fixed.filter(event => event.span.overlaps(slot)).map(event => "{event.title} is fixed")
  for index, meeting in ledger.meetings {
    if not is_in_the_way(meeting, slot) or scales.may_move(meeting) { continue }
    reason = if meeting.is_at_limit(view.bump_limit) { "is at its bump limit" } else { "has begun" }
    obstacles.push("#{index + 1} {meeting.invite.title} {reason}")
  }

  Refusal { message: "no room can be made. At {view.span(slot)}, {obstacles.join(", and ")}" }
}

// The facts that went into a meeting's harm.
fn weighing(meeting: Meeting, scales: Scales, view: Viewpoint) -> Text {
  var facts: List<Text> = [view.bumps(meeting)]
  if meeting.invite.is_declined_by_guests { facts.push("declined by its guests") }
  if scales.is_short_notice(meeting) { facts.push("under a day's notice") }
  guest_bumps = scales.guest_bumps(meeting)
  if guest_bumps > meeting.bumps() {
    facts.push("a guest has had {guest_bumps.with_noun("bump", "bumps")} in all")
  }

  facts.join(", ")
}

pub fn make_room(saved: Saved, options: Emergency, view: Viewpoint) -> List<Text> {
  ledger = saved.ledger
  known = known_future(ledger, view)
  scales = Scales(ledger, known.start, saved.preferences.bump_limit)
  tried = possible_slots(saved, options, known, view)
  room = scales.make_room(ledger, tried) else fail no_room(ledger, tried, scales, view)
  if room.displaced.is_empty() {
    return ["{view.span(room.slot)} is free, so nothing has to move.", as_of(ledger, view)]
  }

  search = search_ahead(saved, options.days, view)
  offers = search.offers(ledger, room.displaced, default_choices, reserved: [room.slot])
  var lines: List<Text> = ["Take {view.span(room.slot)}, and move:"]
  for index in room.displaced {
    meeting = ledger.meetings[index]
    lines.push(heading(index, meeting))
    lines.push("  Now {view.span(meeting.invite.span)}, {weighing(meeting, scales, view)}.")
    lines += offer_lines(index, offers, search, view)
  }

  lines + [as_of(ledger, view)]
}
