// The commands that propose times. They only advise, and change nothing.
import cli
import zone { LocalTime, Zone }
import ./days { end_of_day }
import ./double_bookings { is_double_booked }
import ./emergency { Room, Scales, in_the_way, is_blocked, is_no_worse }
import ./hours
import ./ledger { Ledger, has_time, horizon }
import ./limits { Limits, is_at_limit }
import ./meeting { Meeting }
import ./needs { Need, are_in_turn, in_turn }
import ./refusal { Refusal }
import ./slots { Offer, Search, are_apart, count_for, is_acceptable, is_free, is_within }
import ./span { Span }
import ./standing { MarkedSeries, in_a_row }
import ./storage { Saved }
import ./wording { Viewpoint, bump_count, heading, numbers }
import ./working_week { WorkingWeek }
import ./zones { moment_in }

// The calendar is only known as far as the horizon.
pub type Days = Int where 1 <= it <= 366
type Choices = Int where it >= 1

const default_choices = 2

pub data Suggest {
  days: Days = 14,                     // how many days to search, from tomorrow
  choices: Choices = default_choices,  // how many slots to offer each meeting
}

type Length = Duration where it >= 1m, "has to be at least 1m"

pub data Emergency {
  length: Length = 1h,  // how long it takes, such as 45m or 1h30m
  at: LocalTime?,       // it has to start at this time, such as 2027-01-04T09:00
  by: LocalTime?,       // or it has to be over by this time, within working hours
  days: Days = 14,      // how many days to search for the displaced meetings' new times
} where (at is none) != (by is none), "give either --at or --by"

pub Suggest is cli.Cli
pub Emergency is cli.Cli { at as "--at TIME", by as "--by TIME" }

// The time from now on for which the latest export says what's booked.
fn known_future(ledger: Ledger, view: Viewpoint) -> Span {
  exported = ledger.exported else fail Refusal { message: "no export has been synced yet" }
  Span.of(max(view.now, exported), exported + horizon)
    else fail Refusal { message: "the latest export is over a year old. Sync a new one first" }
}

// Whether a slot hasn't begun, and is within what the latest export says about the future.
spec fn is_in_sight(slot: Span, ledger: Ledger, now: Moment) -> Bool {
  ledger.exported is some(exported)
    and slot.start >= now
    and slot.start >= exported
    and slot.end <= exported + horizon
}

// Whether the offers can all be booked, as far as the latest export shows.
spec fn can_be_booked(offers: [Offer], ledger: Ledger, now: Moment) -> Bool {
  are_apart(offers) and every offer in offers {
    is_free(offer.slot, ledger)
      and is_in_sight(offer.slot, ledger, now)
      and ledger.meetings.get(offer.meeting) is some(meeting)
      and offer.slot.length() == meeting.invite.span.length()
  }
}

// Guests need some notice, so the search starts tomorrow.
fn search_ahead(saved: Saved, days: Days, view: Viewpoint) -> Search {
  claim if succeeds {
    every open in result.open { is_in_sight(open, saved.ledger, view.now) }
  }

  known = known_future(saved.ledger, view)
  start = end_of_day(known.start, view.zone)
  end = end_of_day(known.start, view.zone, days)
  open = if Span.of(max(start, known.start), min(end, known.end)) is some(window) {
    saved.preferences.week.spans(window, view.zone)
  } else {
    []
  }

  Search { open, hours: hours.learn(saved.ledger, view.zone), zone: view.zone }
}

// From now to the end of the last day that's searched. Without a recent export, no day is.
fn days_in_view(ledger: Ledger, days: Days, view: Viewpoint) -> Span? {
  claim if result is some(period) {
    ledger.exported is some(exported) and period.start == max(view.now, exported)
  }

  known = known_future(ledger, view) catch Refusal(_) { return none }
  last_known = known.end - 1us
  Span.of(
    known.start,
    min(end_of_day(known.start, view.zone, days), end_of_day(last_known, view.zone)),
  )
}

spec fn is_kept_at_limit(index: Size, ledger: Ledger, bump_limit: Size) -> Bool {
  ledger.meetings.get(index) is some(meeting)
    and has_time(meeting, ledger)
    and is_at_limit(index, ledger, bump_limit)
}

// A debt has no time to lose, but to offer a booked meeting another is to propose moving it.
fn has_to_stay(need: Need, limits: Limits) -> Bool {
  claim result == is_kept_at_limit(need.meeting, limits.ledger(), limits.office_limit)

  ledger = limits.ledger()
  ledger.is_ahead(ledger.meetings[need.meeting]) and limits.is_reached(need.meeting)
}

// Whether each need is offered its choices, as far as there's room on its days, and no other time.
// One whose next is owed is offered none.
spec fn are_served(
  listed: [Need],
  offers: [Offer],
  choices: Int,
  search: Search,
  reserved: [Span],
  ledger: Ledger,
) -> Bool {
  (every need in listed {
    is_left(need, ledger)
      or count_for(need.meeting, offers) >= choices
      or search.is_exhausted(ledger, need, reserved, offers)
  })
    and every offer in offers {
      any need in listed {
        need.meeting == offer.meeting
          and not is_left(need, ledger)
          and is_acceptable(offer.slot, need, ledger)
      }
    }
}

spec fn is_left(need: Need, ledger: Ledger) -> Bool {
  need.next is some(next) and ledger.meetings.get(next)?.status == :owed
}

fn offer_lines(
  need: Need,
  offers: [Offer],
  search: Search,
  ledger: Ledger,
  view: Viewpoint,
) -> List<Text> {
  slots = offers.filter(offer => offer.meeting == need.meeting).map(offer => offer.slot)
  if slots.is_empty() and need.next is some(next) {
    return ["  Leave it for #{next + 1} on {view.time(ledger.meetings[next].place())}."]
  }

  if slots.is_empty() { return ["  No free slot was found. Try more --days."] }
  slots.map(slot => "  Offer {view.span(slot)} ({search.hours.risk(slot)}% risk of a bump)")
}

fn as_of(ledger: Ledger, view: Viewpoint) -> Text {
  "This goes by the export of {view.time(ledger.exported else panic("planning needs an export"))}."
}

fn word_suggestions(
  listed: [Need],
  offers: [Offer],
  search: Search,
  limits: Limits,
  view: Viewpoint,
) -> List<Text> {
  ledger = limits.ledger()
  var lines = List<Text>()
  for need in listed {
    index = need.meeting
    meeting = ledger.meetings[index]
    lines.push("{heading(index, meeting)}, {bump_count(index, limits)}")
    if not need.also_for.is_empty() { lines.push("  Also for {numbers(need.also_for)}.") }
    if ledger.is_ahead(meeting) {
      lines.push("  Double-booked at {view.span(meeting.invite.span)}.")
    }

    if has_to_stay(need, limits) {
      lines.push("  It's at its bump limit, so it isn't proposed for moving.")
    } else {
      lines += offer_lines(need, offers, search, ledger, view)
    }
  }

  lines + [as_of(ledger, view)]
}

spec fn is_waiting(meeting: Meeting, ledger: Ledger) -> Bool {
  meeting.status == :owed and not has_time(meeting, ledger)
}

spec fn needs_listing(meeting: Meeting, ledger: Ledger, period: Span?) -> Bool {
  is_waiting(meeting, ledger) or period is some(days) and is_double_booked(meeting, ledger, days)
}

spec fn may_be_moved(index: Size, saved: Saved, now: Moment) -> Bool {
  meeting = saved.ledger.meetings.get(index) else return false
  limit = meeting.own_limit else saved.preferences.bump_limit
  meeting.bumps() < limit
    and in_a_row(index, saved.ledger) < limit
    and meeting.invite.span.start >= now
    and every event in saved.ledger.fixed {
      event.meeting != meeting.invite.key or event.span != meeting.invite.span
    }
}

// The debts, some of which share a need, and the double-booked meetings, in their turns for a slot.
fn list_needs(
  debts: [Size],
  double_booked: [Size],
  marked: MarkedSeries,
  home: Zone,
) -> List<Need> {
  claim are_in_turn(result, marked.ledger)
  claim every index: Size {
    (debts.has(index) or double_booked.has(index)) == any need in result { need.is_for(index) }
  }

  claim every need in result {
    need.is_bounded(marked.ledger, home) and every other in need.also_for {
      need.may_stand_for(other, marked.ledger) and debts.has(need.meeting) and debts.has(other)
    }
  }

  singles = double_booked.map(index => Need(index, marked, home))
  in_turn(needs.gather(debts, marked, home) + singles, marked)
}

// Those of the listed needs that slots are looked for.
fn to_search(listed: [Need], limits: Limits) -> List<Need> {
  spec ledger = limits.ledger()
  spec bump_limit = limits.office_limit
  claim if are_in_turn(listed, ledger) { are_in_turn(result, ledger) }
  claim every need in result {
    listed.has(need)
      and not is_left(need, ledger)
      and not is_kept_at_limit(need.meeting, ledger, bump_limit)
  }

  claim every need in listed {
    result.has(need) or is_left(need, ledger) or is_kept_at_limit(need.meeting, ledger, bump_limit)
  }

  listed.filter(need => need.wants_offers(limits.ledger()) and not has_to_stay(need, limits))
}

pub fn suggest(saved: Saved, options: Suggest, view: Viewpoint) -> List<Text> {
  claim before word_suggestions(_, offers, _, _, _) {
    can_be_booked(offers, saved.ledger, view.now)
  }

  // Every meeting that's waiting or double-booked is listed, and no other. One that's waiting may
  // be listed with another whose new time will do for it.
  claim before word_suggestions(listed, _, _, _, _) {
    last days_in_view returned period and every index, meeting in saved.ledger.meetings {
      needs_listing(meeting, saved.ledger, period) == any need in listed { need.is_for(index) }
    }
  }

  claim before word_suggestions(listed, _, _, _, _) {
    every need in listed {
      need.is_bounded(saved.ledger, view.zone) and every other in need.also_for {
        need.may_stand_for(other, saved.ledger)
          and is_waiting(saved.ledger.meetings[need.meeting], saved.ledger)
          and is_waiting(saved.ledger.meetings[other], saved.ledger)
      }
    }
  }

  claim before word_suggestions(listed, offers, searched, _, _) {
    are_served(
      listed.filter(
        need => not is_kept_at_limit(need.meeting, saved.ledger, saved.preferences.bump_limit)
      ),
      offers,
      min(options.choices, options.days),
      searched,
      [],
      saved.ledger,
    )
  }

  // Nobody is asked to give up a time that they still have, if their meeting has begun, is fixed
  // or is at its limit.
  claim before word_suggestions(_, offers, _, _, _) {
    every offer in offers {
      saved.ledger.meetings.get(offer.meeting) is some(meeting)
        and (is_waiting(meeting, saved.ledger) or may_be_moved(offer.meeting, saved, view.now))
    }
  }

  // It only says that no meeting needs a new time if there's none to list.
  claim if succeeds {
    last days_in_view returned period
      and if (any meeting in saved.ledger.meetings {
        needs_listing(meeting, saved.ledger, period)
      }) {
        word_suggestions returned result
      }
  }

  ledger = saved.ledger
  waiting = ledger.owed().filter(index => ledger.needs_time(ledger.meetings[index]))
  double_booked = match days_in_view(ledger, options.days, view) {
    some(period) => double_bookings.find(ledger, period)
    none => []
  }

  if waiting.is_empty() and double_booked.is_empty() { return ["No meeting needs a new time."] }

  limits = saved.limits()
  listed = list_needs(waiting, double_booked, limits.marked, view.zone)
  searching = to_search(listed, limits)

  // A meeting gets at most one choice a day.
  search = search_ahead(saved, options.days, view)
  offers = search.offers(ledger, searching, min(options.choices, options.days))
  spec choices = min(options.choices, options.days)
  spec movable = listed.filter(
    need => not is_kept_at_limit(need.meeting, saved.ledger, saved.preferences.bump_limit)
  )
  prove every need in movable {
    is_left(need, ledger)
      or count_for(need.meeting, offers) >= choices
      or search.is_exhausted(ledger, need, [], offers)
  }

  word_suggestions(listed, offers, search, limits, view)
}

// Whether a slot is as long as the emergency, and at its time or over by its deadline.
spec fn is_as_asked(slot: Span, options: Emergency, view: Viewpoint) -> Bool {
  slot.end == slot.start + options.length
    and (if options.at is some(at) { slot.start == moment_in(view.zone, at.date, at.time) })
    and (if options.by is some(by) { slot.end <= moment_in(view.zone, by.date, by.time) })
}

// The slots that the emergency could have.
fn possible_slots(saved: Saved, options: Emergency, known: Span, view: Viewpoint) -> List<Span> {
  claim if succeeds {
    every slot in result { is_as_asked(slot, options, view) and known.contains(slot) }
  }

  // No time that it could have is passed over, unless for one that's no worse.
  claim if succeeds and options.at is not none { not result.is_empty() }
  claim if succeeds {
    every WorkingWeek.spans(_, _, _) returned open {
      every slot: Span {
        if is_within(slot, open) and slot.length() == options.length {
          any tried in result { is_no_worse(tried, slot, saved.ledger) }
        }
      }
    }
  }

  local = options.at else options.by else panic("one of --at and --by is given")
  given = moment_in(view.zone, local.date, local.time)
  if given < known.start {
    fail Refusal { message: "{view.time(given)} has already passed" }
  }

  if options.at is not none {
    slot = Span { start: given, end: given + options.length }
    if slot.end > known.end {
      fail Refusal { message: "the calendar is only known a year ahead" }
    }

    return [slot]
  }

  window = Span.of(known.start.round_up(5m), min(given, known.end)) else return []
  emergency.candidates(
    saved.ledger,
    saved.preferences.week.spans(window, view.zone),
    options.length,
  )
}

// Says what's in the way of the first slot that was tried.
fn no_room(ledger: Ledger, tried: [Span], scales: Scales, view: Viewpoint) -> Refusal {
  slot = tried.first() else return Refusal {
    message: "there are no working hours that long before then. To go outside them, use --at",
  }

  var obstacles =
    ledger.fixed.filter(event => event.span.overlaps(slot)).map(event => "{event.title} is fixed")
  for index in in_the_way(ledger, slot) {
    if scales.may_move(index) { continue }
    reason = if scales.limits.is_reached(index) { "is at its bump limit" } else { "has begun" }
    obstacles.push("#{index + 1} {ledger.meetings[index].invite.title} {reason}")
  }

  Refusal { message: "no room can be made. At {view.span(slot)}, {obstacles.join(", and ")}" }
}

// The facts that went into a meeting's harm.
fn weighing(index: Size, scales: Scales) -> Text {
  meeting = scales.limits.ledger().meetings[index]
  var facts: List<Text> = [bump_count(index, scales.limits)]
  if meeting.invite.is_declined_by_guests { facts.push("declined by its guests") }
  if scales.is_short_notice(meeting) { facts.push("under a day's notice") }
  guest_bumps = scales.guest_bumps(meeting)
  if guest_bumps > meeting.bumps() {
    facts.push("a guest has had {guest_bumps.with_noun("bump", "bumps")} in all")
  }

  facts.join(", ")
}

fn word_plan(
  room: Room,
  moving: [Need],
  offers: [Offer],
  search: Search,
  scales: Scales,
  view: Viewpoint,
) -> List<Text> {
  ledger = scales.limits.ledger()
  if room.displaced.is_empty() {
    return ["{view.span(room.slot)} is free, so nothing has to move.", as_of(ledger, view)]
  }

  var lines: List<Text> = ["Take {view.span(room.slot)}, and move:"]
  for need in moving {
    index = need.meeting
    meeting = ledger.meetings[index]
    lines.push(heading(index, meeting))
    lines.push("  Now {view.span(meeting.invite.span)}, {weighing(index, scales)}.")
    lines += offer_lines(need, offers, search, ledger, view)
  }

  lines + [as_of(ledger, view)]
}

pub fn make_room(saved: Saved, options: Emergency, view: Viewpoint) -> List<Text> {
  claim if succeeds { word_plan returned result }

  // A meeting that's at the office's limit or its own, or has begun, is never proposed for moving.
  // That holds of its own bumps, and of its bumps in a row.
  claim before word_plan(room, _, _, _, _, _) {
    every index in room.displaced {
      saved.ledger.meetings.get(index) is some(meeting)
        and meeting.bumps() < (meeting.own_limit else saved.preferences.bump_limit)
        and in_a_row(index, saved.ledger) < (meeting.own_limit else saved.preferences.bump_limit)
        and meeting.invite.span.start >= view.now
    }
  }

  // The emergency gets the time that it needs, to itself once those meetings have moved.
  claim before word_plan(room, _, _, _, _, _) {
    is_as_asked(room.slot, options, view)
      and is_in_sight(room.slot, saved.ledger, view.now)
      and (every event in saved.ledger.fixed { not event.span.overlaps(room.slot) })
      and every index, meeting in saved.ledger.meetings {
        room.displaced.has(index) == (meeting.is_booked and meeting.invite.span.overlaps(room.slot))
      }
  }

  // It's the least harmful of all the slots that it could have.
  claim before word_plan(room, _, _, _, _, _) {
    last possible_slots returned slots
      and any Scales.make_room(weighed, among) returned some(chosen) {
        weighed.limits.ledger() == saved.ledger and among == slots and chosen == room
      }
  }

  // Just those meetings are listed, each by itself.
  claim before word_plan(room, moving, _, _, _, _) {
    moving.map(need => need.meeting) == room.displaced and every need in moving {
      need.also_for.is_empty() and need.is_bounded(saved.ledger, view.zone)
    }
  }

  // The new times keep clear of it, and they each get some if there's room.
  claim before word_plan(room, moving, offers, searched, _, _) {
    can_be_booked(offers, saved.ledger, view.now)
      and (every offer in offers { not offer.slot.overlaps(room.slot) })
      and are_served(moving, offers, default_choices, searched, [room.slot], saved.ledger)
  }

  // It only says that there's no room if each slot that it could have is blocked.
  claim before no_room(_, _, _, _) {
    last possible_slots returned slots
      and saved.ledger.exported is some(exported)
      and every slot in slots {
        is_blocked(slot, saved.ledger, saved.preferences.bump_limit, max(view.now, exported))
      }
  }

  ledger = saved.ledger
  known = known_future(ledger, view)
  scales = Scales(saved.limits(), known.start)
  tried = possible_slots(saved, options, known, view)
  room = scales.make_room(tried) else fail no_room(ledger, tried, scales, view)
  search = search_ahead(saved, options.days, view)
  marked = scales.limits.marked
  moving = room.displaced.map(index => Need(index, marked, view.zone))
  searching = in_turn(moving.filter(need => need.wants_offers(ledger)), marked)
  offers = search.offers(ledger, searching, default_choices, reserved: [room.slot])
  word_plan(room, moving, offers, search, scales, view)
}
