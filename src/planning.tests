// Checks what suggest and emergency print against the calendar that the exports were written from.
import random { Rng }
import time { Date, TimeOfDay }
import ./corrections { GuestAsked }
import ./export { Office }
import ./preferences { Preferences }
import ./samples { export_of }
import ./syncing { Request }

table Kind     | is_meeting: Bool | is_fixed: Bool | lines: Str {
  meeting      | true             | false          | "ORGANIZER:mailto:ceo@example.com"
  marked_fixed | true             | true           | "CATEGORIES:Fixed"
  block        | false            | true           | "TRANSP:OPAQUE"
  daily_block  | false            | true           | "RRULE:FREQ=DAILY"
  free         | false            | false          | "TRANSP:TRANSPARENT"
}

// Times are minutes on the office's clock, from the start of Tuesday 2 February. They're all
// multiples of ten. The office works from 09:00 to 13:00, and it's 10:00 on Monday.
const day = 24 * 60
const now = 10 * 60 - day

data Slot { start: Int, end: Int }

fn Slot.meets(self, other: Slot) -> Bool { @start < other.end and other.start < @end }

fn local(minute: Int) -> LocalTime {
  date = Date { year: 2027, month: 2, day: 2 + minute.floor_div(day) }
  clock = minute.floor_mod(day)
  LocalTime { date, time: TimeOfDay { hour: clock / 60, minute: clock % 60, second: 0, ms: 0 } }
}

fn number(digits: Str) -> Int { digits.to_int() else panic("it's a number") }

// Reads the time in a line, such as "Tue 2 Feb 09:00-10:00".
fn slot_in(line: Str) -> Slot {
  (before, some(after)) = line.cut_text(" Feb ") else panic("the line has a date")
  midnight = (number(before.last_bytes(1)) - 2) * day
  Slot {
    start: midnight + 60 * number(after[0..2]) + number(after[3..5]),
    end: midnight + 60 * number(after[6..8]) + number(after[9..11]),
  }
}

// Every slot of this length in the working hours of Tuesday and Wednesday, in order.
fn working_slots(length: Int) -> List<Slot> {
  var slots = List<Slot>()
  for midnight in [0, day] {
    for start in midnight + 9 * 60..=midnight + 13 * 60 - length by 10 {
      slots.push(Slot { start, end: start + length })
    }
  }

  slots
}

// A meeting was put off by a minute in each of its `moves`, or else it may have been deleted.
data Event { id: Int, kind: Kind, slot: Slot, moves: Int, is_asked: Bool, is_deleted: Bool }

fn Event.guest(self) -> Int { @id % 3 }

fn Event.bumps(self) -> Int {
  if not @kind.is_meeting { return 0 }
  max(@moves + (if @is_deleted { 1 } else { 0 }) - (if @is_asked { 1 } else { 0 }), 0)
}

fn Event.takes(self, slot: Slot) -> Bool {
  if @is_deleted or not (@kind.is_meeting or @kind.is_fixed) { return false }
  @slot.meets(slot)
    or @kind == :daily_block and Slot { start: @slot.start + day, end: @slot.end + day }.meets(slot)
}

// The times have no zone, so they're the office's.
fn Event.lines(self, moves_to_come: Int) -> Text {
  start = @slot.start - min(@moves, moves_to_come)
  at = local(start)
  stamp = "2027020{at.date.day}T{at.time.hour.zero_pad(2)}{at.time.minute.zero_pad(2)}00"
  event = "UID:{@id} | SUMMARY:{@id} | DTSTART:{stamp} | DURATION:PT{@slot.end - start}M"
  guest = if @kind.is_meeting { " | ATTENDEE:mailto:{@guest()}@example.com" } else { "" }
  "{event} | {@kind.lines}{guest}"
}

fn draw_event(edit rng: Rng, id: Int) -> Event {
  kind = if rng.below(2) == 0 { Kind.meeting } else { Kind.all[rng.below(Kind.all.size)] }
  start = rng.below(2) * day + 8 * 60 + 10 * rng.below(30)
  slot = Slot { start, end: start + 10 + 10 * rng.below(12) }
  is_deleted = rng.below(4) == 0
  moves = if kind.is_meeting and not is_deleted { rng.below(4) } else { 0 }
  Event { id, kind, slot, moves, is_asked: rng.below(3) == 0, is_deleted }
}

data World { events: List<Event>, saved: Saved, view: Viewpoint }

fn draw_world(edit rng: Rng) -> World {
  var events = List<Event>()
  for id in 0..rng.below(16) { events.push(draw_event(edit rng, id)) }
  preferences = Preferences {
    office: Office { executive: ["ceo@example.com"], assistants: [] },
    zone_name: ["UTC", "Asia/Kathmandu", "Pacific/Auckland", "America/Los_Angeles"][rng.below(4)],
    week: WorkingWeek { days: [:tue, :wed], ends: local(13 * 60).time },
    bump_limit: rng.below(5),
  }

  zone = preferences.zone()
  moment = moment_in(zone, local(now).date, local(now).time)
  view = Viewpoint { zone, now: moment }
  var saved = Saved { preferences, ledger: Ledger() }
  for to_come in reverse 0..=3 {
    shown = events.filter(event => to_come > 0 or not event.is_deleted)
    file = export_of(shown.map(event => event.lines(to_come)))
    _ = syncing.sync(
      edit saved,
      Request { file, exported: moment, starts: none, is_forced: true },
      view,
    )
  }

  for index in 0..saved.ledger.meetings.size {
    meeting = saved.ledger.meetings[index]
    if events[number(meeting.invite.title)].is_asked and not meeting.moves.is_empty() {
      corrections.apply(edit saved.ledger, index, :guest_asked(GuestAsked {
        move: none,
        next: false,
        undo: false,
      }))
    }
  }

  World { events, saved, view }
}

// Checks the offers under each heading, and returns the events that have headings.
fn World.check_offers(self, lines: [Text], reserved: [Slot]) -> List<Event> {
  var listed = List<(Event, List<Slot>)>(), taken = copy reserved
  for line in lines {
    if line.starts_with("#") {
      title = line.words().get(1) else panic("a heading has a title")
      listed.push((@events[number(title.trim_suffix(","))], []))
    } else if line.starts_with("  Offer") {
      slot = slot_in(line)
      expect not taken.any(other => other.meets(slot))
        and not @events.any(event => event.takes(slot))
      expect slot.start % day >= 9 * 60 and slot.end % day <= 13 * 60
      taken.push(slot)
      listed[listed.size - 1].1.push(slot)
    }
  }

  // Each meeting has one offer on each day that has room for it, other than in a time that it lost.
  // One that's booked and at its limit has none.
  for (event, offers) in listed {
    if not event.is_deleted and event.bumps() >= @saved.preferences.bump_limit {
      expect offers.is_empty()
      continue
    }

    length = event.slot.end - event.slot.start
    lost = Slot { start: event.slot.start - event.moves, end: event.slot.end }
    expect offers.all(slot => slot.end - slot.start == length and not slot.meets(lost))
    expect Set.of(offers.map(slot => slot.start / day)).size == offers.size
    for slot in working_slots(length) {
      expect offers.any(offer => offer.start / day == slot.start / day)
        or slot.meets(lost)
        or taken.any(other => other.meets(slot))
        or @events.any(other => other.takes(slot))
    }
  }

  listed.map(((event, _)) => event)
}

// Nothing is added after the first export, so an overlapped meeting never had its time to itself.
// It's owed if it has moved.
fn World.is_double_booked(self, event: Event) -> Bool {
  event.kind == :meeting
    and event.moves > 0
    and @events.any(other => other.id != event.id and other.takes(event.slot))
}

test "suggest offers every deleted or double-booked meeting the free time that there is" (
  seed: u64,
) {
  var rng = random.new(seed)
  world = draw_world(edit rng)
  lines = suggest(world.saved, Suggest { days: 2 }, world.view)
  listed = world.check_offers(lines, [])
  expect listed.sorted_by(event => event.id) == world.events.filter(
    event => event.kind.is_meeting and event.is_deleted or world.is_double_booked(event)
  )
  expect lines.filter(line => line.starts_with("  Double-booked at")).map(line => slot_in(line))
    == listed.filter(event => not event.is_deleted).map(event => event.slot)
  expect listed.map(event => -event.bumps()).is_sorted()
}

// As NOTES.md gives it. It's none if the slot can't be cleared.
fn World.harm_of(self, slot: Slot) -> Int? {
  var harm = 0
  for event in @events.filter(one => one.takes(slot)) {
    if event.kind.is_fixed or event.bumps() >= @saved.preferences.bump_limit { return none }
    guest_bumps = @events.filter(other => other.guest() == event.guest()).sum(one => one.bumps())
    notice = if event.slot.start < now + day { 10 } else { 0 }
    harm += 10 + 20 * event.bumps() + notice + 5 * guest_bumps + 2
  }

  harm
}

test "an emergency takes the first of the least harmful slots, or is refused if there's none" (
  seed: u64,
) {
  var rng = random.new(seed)
  world = draw_world(edit rng)
  length = 30 + 10 * rng.below(15)
  given = rng.below(2) * day + 8 * 60 + 10 * rng.below(36)
  is_deadline = rng.below(3) > 0
  options = Emergency {
    length: 1m * length,
    at: if is_deadline { none } else { local(given) },
    by: if is_deadline { local(given) } else { none },
    days: 2,
  }

  possible: List<Slot> = if is_deadline {
    working_slots(length).filter(slot => slot.end <= given)
  } else {
    [Slot { start: given, end: given + length }]
  }

  clearable = possible.filter_map(slot => (slot, try world.harm_of(slot)))
  (best, _) = clearable.min_by(((_, harm)) => harm) else {
    expect make_room(world.saved, options, world.view) fails Refusal { .. }
    return
  }

  lines = make_room(world.saved, options, world.view)
  expect slot_in(lines[0]) == best
  expect world.check_offers(lines, [best]).sorted_by(event => event.id)
    == world.events.filter(event => event.takes(best))
}
