// Compares sync with a model that keeps every export, on calendars that are full of overlaps, and
// then tries its other rules on every combination of their cases.
import random { Rng }
import zone { Zone }
import ./double_bookings
import ./export { Office }
import ./invite { Key }
import ./preferences { Preferences }
import ./samples { Change, Weekly, at, export_of }
import ./span { Span }

table Kind     | is_meeting: Bool | is_fixed: Bool | lines: Str {
  meeting      | true             | false          | "ORGANIZER:mailto:ceo@example.com"
  run_by_guest | true             | true           | "ORGANIZER:mailto:GUEST"
  marked_fixed | true             | true           | "CATEGORIES:Fixed"
  block        | false            | true           | "TRANSP:OPAQUE"
  free         | false            | false          | "TRANSP:TRANSPARENT"
}

// Times are whole hours of one day.
data Event { id: Int, kind: Kind, start: Int, end: Int, repeats: Bool, is_declined: Bool = false }

// They all have the same title, and each meeting has a guest of its own.
fn Event.lines(self) -> Text {
  times = "DTSTART:20270201T{@start.zero_pad(2)}0000Z | DURATION:PT{@end - @start}H"
  rule = if @repeats { " | RRULE:FREQ=YEARLY;INTERVAL=2" } else { "" }
  event = "UID:{@id} | SUMMARY:Busy | {times}{rule} | {@kind.lines}"
  if not @kind.is_meeting { return event }
  reply = if @is_declined { "DECLINED" } else { "ACCEPTED" }
  "{event} | ATTENDEE;PARTSTAT={reply}:mailto:GUEST".replace("GUEST", "{@id}@example.com")
}

// One export. It leaves out what ended by `starts`, but a series' rule stays in it.
data Snapshot { made: Int, starts: Int?, events: List<Event> }

fn Snapshot.find(self, id: Int) -> Event? { @events.first_where(event => event.id == id) }

fn Snapshot.shows_overlap(self, event: Event) -> Bool {
  @events.any(
    other => other.id != event.id
      and (other.kind.is_fixed or (other.kind.is_meeting and not other.is_declined))
      and other.start < event.end
      and event.start < other.end
  )
}

type Outcome = displaced | held | booked_over

// The export that ends a meeting's wait, and the start that the meeting then has.
data Verdict { outcome: Outcome, export: Size, start: Int }

// Returns none while the meeting is still to come, or declined by its guests.
fn verdict(id: Int, history: [Snapshot]) -> Verdict? {
  // The Bool says whether something overlapped it, in the last export that could tell.
  var last_shown: (Event, Bool)? = none, clear_starts = List<Int>()
  for export, snapshot in history {
    shown = snapshot.find(id)

    // Nothing more is learned about what was over by the previous export.
    previous = history[max(export - 1, 0)].made
    was_ahead = last_shown is some((was, _)) and was.end > previous
    if not (was_ahead or shown is some(now) and now.end > previous) { continue }

    if last_shown is some((was, _)) {
      is_displaced = if shown is some(now) {
        now.start > was.start
      } else {
        was.end > (snapshot.starts else 0)
      }

      if is_displaced {
        return Verdict { outcome: :displaced, export, start: was.start }
      }
    }

    if shown is some(now) {
      is_clear = not snapshot.shows_overlap(now)
      if is_clear and now.end <= (snapshot.starts else 0) and last_shown is some((_, earlier)) {
        last_shown = (now, earlier)  // All that's left of its time is its series' rule.
      } else {
        last_shown = (now, not is_clear)
        if is_clear { clear_starts.push(now.start) }
      }
    }

    (event, is_overlapped) = last_shown else panic("it has been shown")
    if event.end > snapshot.made or event.is_declined { continue }
    outcome: Outcome = if clear_starts.has(event.start) and is_overlapped {
      :booked_over
    } else {
      :held
    }

    return Verdict { outcome, export, start: event.start }
  }

  none
}

// Adds an event in the next few hours, or changes one that's there.
fn edit_calendar(edit events: List<Event>, edit rng: Rng, id: Int, now: Int) {
  start = max(now - 1, 0) + rng.below(5)
  length = 1 + rng.below(3)
  if events.is_empty() or rng.below(3) == 0 {
    kind = Kind.all[rng.below(Kind.all.size)]
    return events.push(Event { id, kind, start, end: start + length, repeats: rng.below(3) == 0 })
  }

  which = rng.below(events.size)
  event = events[which]

  // A series that's moved may be taken as a new one, which matching's own tests cover.
  match rng.below(if event.repeats and event.kind.is_meeting { 3 } else { 4 }) {
    0 => _ = events.remove(which)
    1 => events[which].is_declined = not event.is_declined
    2 => events[which].end = event.start + length
    else => events[which] = Event { ..event, start, end: start + length }
  }
}

fn moment_at(hour: Int) -> Moment { at("01 00:00") + 1h * hour }

fn new_ledger() -> Saved {
  office = Office { executive: ["ceo@example.com"], assistants: [] }
  Saved { preferences: Preferences { office, zone_name: "UTC" }, ledger: Ledger() }
}

fn sync_file(
  edit saved: Saved,
  file: Str,
  made: Int,
  starts: Int? = none,
  is_forced: Bool = true,
) -> List<Text> {
  exported = moment_at(made)
  sync(
    edit saved,
    Request { file, exported, starts: starts.map(hour => moment_at(hour)), is_forced },
    Viewpoint { zone: Zone.new_utc(), now: exported },
  )
}

fn sync_snapshot(edit saved: Saved, snapshot: Snapshot, made: Int) -> List<Text> {
  sync_file(
    edit saved,
    export_of(snapshot.events.map(event => event.lines())),
    made,
    snapshot.starts,
  )
}

// The claims on Ledger.sync are about the same Export, but a file that's synced again is read for
// another window.
fn check_repeat(take saved: Saved, snapshot: Snapshot) {
  before = copy saved.ledger
  printed = sync_snapshot(edit saved, snapshot, snapshot.made)
  expect printed.count(line => not line.starts_with("No event in this export names")) == 1
  expect saved.ledger == before

  _ = sync_snapshot(edit saved, snapshot, snapshot.made + 2)
  expect saved.ledger.meetings.map(one => one.moves) == before.meetings.map(one => one.moves)
}

// Syncs the latest export, and checks every meeting against the model.
fn check_latest(edit saved: Saved, history: [Snapshot]) {
  latest = history[history.size - 1]
  printed = sync_snapshot(edit saved, latest, latest.made)
  check_repeat(saved, latest)

  var newly_booked_over = 0
  for meeting in saved.ledger.meetings {
    id = meeting.invite.key.uid.to_int() else panic("a UID is a number")
    state = (meeting.status, meeting.bumps())
    decided = verdict(id, history) else {
      expect state == (:on_track, 0)
      continue
    }

    if decided.outcome == :booked_over and meeting.invite.span.start == moment_at(decided.start) {
      expect meeting.status == :owed
    }

    if decided.export != history.size - 1 { continue }
    match decided.outcome {
      :displaced => expect not meeting.moves.is_empty()
      :held => expect state == (:held, 0)
      :booked_over => {
        expect state == (:owed, 0) and saved.ledger.needs_time(meeting)
        newly_booked_over += 1
      }
    }
  }

  expect printed.count(line => line.ends_with("something was booked over it.")) == newly_booked_over
}

// Generated lists of edits seldom book a meeting over, so the edits are drawn from a seed.
fn draw_history(edit rng: Rng) -> List<Snapshot> {
  var events = List<Event>(), history = List<Snapshot>(), now = 0
  for round in 0..8 {
    for step in 0..rng.below(4) { edit_calendar(edit events, edit rng, 4 * round + step, now) }
    starts: Int? = if rng.below(4) == 0 { rng.below(now + 1) } else { none }
    shown = events.filter(event => event.repeats or event.end > (starts else 0))
    history.push(Snapshot { made: now, starts, events: shown })
    now += rng.below(3)
  }

  history
}

test "a meeting is held or booked over as its exports show" (seed: u64) {
  var rng = random.new(seed)
  for _ in 0..10 {
    var saved = new_ledger()
    history = draw_history(edit rng)
    for count in 1..=history.size { check_latest(edit saved, history[..count]) }
  }
}

// Whether the exports show a meeting double-booked, with a start between these hours. Only its
// status is taken from the ledger.
fn is_double_booked(meeting: Meeting, history: [Snapshot], from: Int, until: Int) -> Bool {
  id = meeting.invite.key.uid.to_int() else panic("a UID is a number")
  latest = history[history.size - 1]
  event = latest.find(id) else return false
  had_its_start = history.any(
    past => past.find(id) is some(was) and was.start == event.start and not past.shows_overlap(was)
  )
  from <= event.start < until
    and latest.shows_overlap(event)
    and (meeting.status == :owed or meeting.status == :on_track and had_its_start)
    and not (event.kind.is_fixed or event.is_declined)
}

test "a meeting is double-booked as its exports show" (seed: u64) {
  var rng = random.new(seed)
  for _ in 0..10 {
    var saved = new_ledger()
    history = draw_history(edit rng)
    for round, snapshot in history {
      _ = sync_snapshot(edit saved, snapshot, snapshot.made)
      meetings = saved.ledger.meetings
      from = snapshot.made + rng.below(2)
      until = from + 1 + rng.below(4)
      period = Span { start: moment_at(from), end: moment_at(until) }
      expect double_bookings.find(saved.ledger, period)
        == List
          .filled_by(meetings.size, index => index)
          .filter(index => is_double_booked(meetings[index], history[..=round], from, until))
    }
  }
}

// The ledger after an export that also has `extra`, with this title and an identifier of its own.
fn with_extra(take saved: Saved, snapshot: Snapshot, extra: Event, title: Str) -> Ledger {
  lines = extra.lines().replace("UID:{extra.id} | SUMMARY:Busy", "UID:new | SUMMARY:{title}")
  file = export_of(snapshot.events.map(event => event.lines()) + [lines])
  _ = sync_file(edit saved, file, snapshot.made, snapshot.starts)
  saved.ledger
}

// Compares an export that has a look-alike of one meeting with the same under another title, which
// shows how the sync would otherwise leave that meeting.
fn check_look_alike(saved: Saved, snapshot: Snapshot, index: Size, look_alike: Event) {
  unmatched = with_extra(saved, snapshot, look_alike, "Other")
  ledger = with_extra(saved, snapshot, look_alike, "Busy")
  was = saved.ledger.meetings[index]
  left = unmatched.meetings[index]
  is_new_booking = unmatched.needs_time(left)
    and unmatched.meetings.any(meeting => meeting.invite.key == Key { uid: "new" })
    and moment_at(look_alike.start) >= left.invite.span.end
  expect ledger.meetings.size == unmatched.meetings.size - if is_new_booking { 1 } else { 0 }
  for other in 0..saved.ledger.meetings.size {
    expect (ledger.meetings[other] == unmatched.meetings[other])
      == not (other == index and is_new_booking)
  }

  if not is_new_booking { return }
  guest_asked = was.invite.is_run_by_guest
    or was.invite.is_declined_by_guests
    or left.invite.is_declined_by_guests and left.invite.span.start == was.invite.span.start
  is_bump = moment_at(look_alike.start) > was.invite.span.start and not guest_asked
  now = ledger.meetings[index]
  expect (now.invite.key.uid, now.bumps()) == ("new", was.bumps() + if is_bump { 1 } else { 0 })
}

test "a new look-alike is a meeting's new booking just if that would be left owed in the past" (
  seed: u64,
) {
  var rng = random.new(seed)
  for _ in 0..5 {
    var saved = new_ledger()
    for snapshot in draw_history(edit rng) {
      for index, was in saved.ledger.meetings {
        // One that has gone, or was already waiting, is looked for in any case.
        id = was.invite.key.uid.to_int() else panic("a UID is a number")
        is_left_out = was.invite.span.end <= moment_at(snapshot.starts else 0)
        is_there = snapshot.find(id) is not none or is_left_out and was.status != :owed
        if not (was.is_booked and is_there) or saved.ledger.needs_time(was) { continue }

        start = max(snapshot.made - 2, 0) + rng.below(5)
        look_alike = Event { id, kind: :meeting, start, end: start + 1, repeats: rng.below(5) == 0 }
        check_look_alike(saved, snapshot, index, look_alike)
      }

      _ = sync_snapshot(edit saved, snapshot, snapshot.made)
    }
  }
}

type Shape = single | in_series | in_series_with_no_rule
type Loss = deleted | canceled | declined

// An export with Dana's meeting at this hour, unless that has been lost, and then the `others`.
fn calendar_with(
  shape: Shape,
  hour: Int,
  loss: Loss?,
  others: [Text] = [],
  has_dana_declined: Bool = false,
) -> Text {
  event = "UID:a | SUMMARY:Budget | DURATION:PT1H | ATTENDEE:mailto:dana@example.com"
  replied = if has_dana_declined {
    event.replace("ATTENDEE", "ATTENDEE;PARTSTAT=DECLINED")
  } else {
    event
  }

  own_time = "{replied} | DTSTART:20270201T{hour.zero_pad(2)}0000Z"
  own: Text = if shape == :single {
    own_time
  } else {
    "{own_time} | RECURRENCE-ID:20270201T100000Z"
  }

  var events = copy others
  if shape == :in_series {
    struck_out = if loss == :deleted { " | EXDATE:20270201T100000Z" } else { "" }
    events.push("{event} | DTSTART:20270201T100000Z | RRULE:FREQ=WEEKLY;COUNT=3{struck_out}")
  } else if shape == :in_series_with_no_rule {
    events.push("{event} | DTSTART:20270208T100000Z | RECURRENCE-ID:20270208T100000Z")
  }

  match loss {
    none => events.push(own)
    some(:deleted) => {}
    some(:canceled) => events.push("{own} | STATUS:CANCELLED")
    some(:declined) => events.push("{own} | ATTENDEE;PARTSTAT=DECLINED:mailto:ceo@example.com")
  }

  export_of(events)
}

test "however a meeting was lost, and whenever that was synced, its new event is the same meeting" {
  shape = each(Shape.all)
  loss = each(Loss.all)
  was_bumped = each(true, false)
  hour = if was_bumped { 11 } else { 10 }
  var saved = new_ledger()
  _ = sync_file(edit saved, calendar_with(shape, 10, none), 7)
  _ = sync_file(edit saved, calendar_with(shape, hour, none), 8)

  // There may be a sync before or after its end, with the meeting or without it.
  between: Int? = each(none, 9, 13)
  was_gone = between is not none and each(true, false)
  if between is some(made) {
    _ = sync_file(edit saved, calendar_with(shape, hour, if was_gone { loss } else { none }), made)
  }

  // A meeting that isn't owed is taken as held if its day is left out.
  is_owed = saved.ledger.meetings[0].status == :owed
  starts: Int? = if is_owed and each(true, false) { 24 } else { none }
  again = "UID:b | SUMMARY:Budget | DTSTART:20270203T100000Z | DURATION:PT1H | ATTENDEE:mailto:dana@example.com"
  known = saved.ledger.meetings.size
  _ = sync_file(edit saved, calendar_with(shape, hour, loss, [again]), 32, starts)

  meeting = saved.ledger.meetings[0]
  expect saved.ledger.meetings.size == known
  expect (meeting.invite.key.uid, meeting.status) == ("b", :owed)
  expect meeting.bumps() == if was_bumped { 2 } else { 1 }
}

test "a meeting that's sent again has the same history, whether or not a sync came first" {
  shape = each(Shape.all)
  (hour, is_declined) = each((10, false), (11, false), (11, true))
  var saved = new_ledger()
  _ = sync_file(edit saved, calendar_with(shape, 10, none), 7)
  _ = sync_file(edit saved, calendar_with(shape, hour, none), 8)
  saved.ledger.expect_guest_move(0, each(false, true))

  // It's booked over, or else it was owed and Dana has declined. The old event stays.
  call: List<Text> = if is_declined {
    []
  } else {
    ["UID:c | DTSTART:20270201T100000Z | DURATION:PT2H"]
  }

  var synced_between = copy saved
  _ = sync_file(edit synced_between, calendar_with(shape, hour, none, call, is_declined), 12)

  title = each("Budget", "Budget review")
  again = "UID:b | SUMMARY:{title} | DTSTART:20270201T{each(12, 15)}0000Z | DURATION:PT1H | ATTENDEE:mailto:dana@example.com"
  file = calendar_with(shape, hour, none, call + [again], is_declined)
  expect sync_file(edit saved, file, 14) == sync_file(edit synced_between, file, 14)
  expect saved.ledger == synced_between.ledger
  expect saved.ledger.meetings[0].invite.key.uid == "b"
}

test "an export that leaves out a meeting's day records no move for it, and takes none back" {
  shape = each(Shape.all)
  loss: Loss? = each(none, :deleted, :canceled, :declined)
  var saved = new_ledger()
  _ = sync_file(edit saved, calendar_with(shape, 10, none), 7)
  _ = sync_file(edit saved, calendar_with(shape, each(9, 10, 11), loss), 8)
  before = copy saved.ledger.meetings

  // A rule stays, with its EXDATE if it had one, but an exception is an event on that day.
  var later = calendar_with(shape, 10, :deleted)
  if loss != :deleted { later = later.replace("EXDATE:20270201T100000Z\r\n", "") }
  _ = sync_file(edit saved, later, 32, starts: 24)
  expect saved.ledger.meetings.map(one => one.moves) == before.map(one => one.moves)
  expect saved.ledger.meetings[0].status == if before[0].status == :owed { :owed } else { :held }
}

// What's canceled: a single event, an occurrence by itself, a whole series, or a series in which
// the occurrence has an exception.
type Canceled = event | occurrence | series | series_with_exception

table Answer | line: Str {
  uninvited  | ""
  awaited    | " | ATTENDEE:mailto:GUEST@example.com"
  declined   | " | ATTENDEE;PARTSTAT=DECLINED:mailto:GUEST@example.com"
}

// A meeting that the series, if any, has at 10:00, with these answers from Dana, Eli and Fay.
fn answered(what: Canceled, hour: Int, answers: [Answer; 3], is_canceled: Bool) -> List<Text> {
  status = if is_canceled { " | STATUS:CANCELLED" } else { "" }
  named = "UID:a | SUMMARY:Budget | DURATION:PT1H"
  var own = "{named} | DTSTART:20270201T{hour}0000Z"
  for index, name in ["dana", "eli", "fay"] { own.add(answers[index].line.replace("GUEST", name)) }
  rule = "RRULE:FREQ=WEEKLY;COUNT=2"
  series = "{named} | DTSTART:20270201T100000Z | {rule} | ATTENDEE:mailto:dana@example.com"
  exception = "{own} | RECURRENCE-ID:20270201T100000Z"
  match what {
    :event => ["{own}{status}"]
    :occurrence => [series, "{exception}{status}"]
    :series => ["{own} | {rule}{status}"]
    :series_with_exception => ["{series}{status}", exception]
  }
}

const both_awaited: [Answer; 3] = [:awaited, :awaited, :uninvited]
const both_declined: [Answer; 3] = [:declined, :declined, :uninvited]
const recreated = "UID:b | SUMMARY:Budget | DTSTART:20270203T100000Z | DURATION:PT1H | ATTENDEE:mailto:dana@example.com | ATTENDEE:mailto:eli@example.com"

test "a cancellation is the guests' move just if it shows that they all declined the old time" {
  what = each(Canceled.all)
  var saved = new_ledger()
  _ = sync_file(edit saved, export_of(answered(what, 11, both_awaited, false)), 7)

  hour = each(11, 12)
  answers = [each(Answer.all), each(Answer.all), each(Answer.uninvited, :awaited)]
  is_recreated = each(false, true)
  others: List<Text> = if is_recreated { [recreated] } else { [] }
  is_theirs = hour == 11 and answers[0] == :declined and answers[1] == :declined

  // What a later export shows of the canceled event changes nothing.
  for events in [answered(what, hour, answers, true), answered(what, 11, both_declined, true)] {
    _ = sync_file(edit saved, export_of(events + others), 8)
    meeting = saved.ledger.meetings[0]
    expect (meeting.status, meeting.is_booked) == (:owed, is_recreated)
    expect meeting.moves.map(move => move.is_by_guest) == [is_theirs]
  }
}

test "the first export to show a meeting canceled decides, even if its move comes later" {
  what = each(Canceled.event, :occurrence, :series_with_exception)
  var saved = new_ledger()
  planned = answered(what, 11, both_awaited, false)
  _ = sync_file(edit saved, export_of(planned), 7)

  // Its time passes, with a call booked over it, so canceling it isn't yet a move.
  _ = sync_file(edit saved, export_of(planned + ["DTSTART:20270201T110000Z | DURATION:PT1H"]), 12)
  first = each(both_awaited, both_declined)
  _ = sync_file(edit saved, export_of(answered(what, 11, first, true)), 13)

  // By the time that it's recreated, the canceled event may have other replies, or have gone.
  var later = answered(what, 11, each(both_awaited, both_declined), true)
  if each(false, true) { later.retain(event => event.contains("RRULE")) }
  _ = sync_file(edit saved, export_of(later + [recreated]), 14)
  expect saved.ledger.meetings[0].moves.map(move => move.is_by_guest) == [first == both_declined]
}

// What's given a time and a SEQUENCE.
type Revised = event | series | occurrence

data Edition { hour: Int, sequence: Int? }

// The series that an occurrence is in. It has no exception while it's the same as this.
const regular = Edition { hour: 10, sequence: 1 }

fn each_edition() -> Edition {
  Edition { hour: each(10, 14), sequence: each(none, 0, 1, 2) }
}

fn Edition.lines(self) -> Text {
  sequence = if @sequence is some(number) { " | SEQUENCE:{number}" } else { "" }
  "UID:a | SUMMARY:Budget | DTSTART:20270201T{@hour}0000Z | DURATION:PT1H | ATTENDEE:mailto:dana@example.com{sequence}"
}

fn Edition.file(self, what: Revised) -> Text {
  rule = "RRULE:FREQ=WEEKLY;COUNT=2"
  export_of(match what {
    :event => [@lines()]
    :series => ["{@lines()} | {rule}"]
    :occurrence if self == regular => ["{@lines()} | {rule}"]
    :occurrence => ["{regular.lines()} | {rule}", "{@lines()} | RECURRENCE-ID:20270201T100000Z"]
  })
}

test "an export is refused just if it takes a meeting that it should show back to an earlier edition" {
  what = each(Revised.all)
  last = each_edition()
  made = each(7, 12, 16)
  var saved = new_ledger()
  _ = sync_file(edit saved, last.file(what), 6)
  _ = sync_file(edit saved, last.file(what), made)
  before = copy saved.ledger

  // A series has another occurrence a week later.
  next = each_edition()
  starts: Int? = each(none, 24)
  is_compared = what == :series or (last.hour + 1 > made and starts is none)
  if is_compared and next.hour != last.hour and (next.sequence else 0) < (last.sequence else 0) {
    expect sync_file(edit saved, next.file(what), 30, starts, is_forced: false) fails Refusal { .. }
    expect saved.ledger == before
    expect sync_file(edit saved, next.file(what), 30, starts) succeeds
  } else {
    expect sync_file(edit saved, next.file(what), 30, starts, is_forced: false) succeeds
  }
}

type Few = Int where 0 <= it <= 12

// What can become of a meeting in the morning, before an export that needn't show it.
type Past = held | declined | owed | left_out

test "whether an export needs --force depends only on the meetings that it should show" (
  gone: Few,
  kept: Few,
  earlier: Few,
) {
  past = each(Past.all)
  start = if past == :left_out { 3 } else { 1 }
  morning = List.filled_by(earlier, number => Event {
    id: 100 + number,
    kind: :meeting,
    start,
    end: start + 1,
    repeats: false,
    is_declined: past == :declined,
  })

  coming = List.filled_by(gone + kept, id => Event {
    id,
    kind: :meeting,
    start: 9,
    end: 10,
    repeats: false,
  })

  var saved = new_ledger()
  _ = sync_snapshot(edit saved, Snapshot { made: 0, starts: none, events: morning + coming }, 0)
  _ = sync_snapshot(edit saved, Snapshot { made: 2, starts: none, events: morning + coming }, 2)
  if past == :owed {
    for index in 0..earlier { saved.ledger.reopen(index) }
  }

  request = Request {
    file: export_of(coming[gone..].map(event => event.lines())),
    exported: moment_at(5),
    starts: if past == :left_out { moment_at(4) } else { none },
    is_forced: false,
  }

  view = Viewpoint { zone: Zone.new_utc(), now: request.exported }
  if gone >= 5 and gone > kept {
    expect sync(edit saved, request, view) fails Refusal { .. }
  } else {
    expect sync(edit saved, request, view) succeeds
  }
}

type Person = Int where 0 <= it <= 3

test "whoever joins or leaves the office, the same calendar gives no move and no debt" (
  meetings: List<(Kind, Person, Person, Bool)>,
  offices: List<(List<Person>, List<Person>)>,
) {
  file = export_of(List.filled_by(meetings.size, id => {
    (kind, one, other, repeats) = meetings[id]
    lines = Event { id, kind, start: 9, end: 10, repeats }.lines()
    "{lines.replace("{id}@", "{one}@")} | ATTENDEE:mailto:{other}@example.com"
  }))

  var saved = new_ledger()
  for (executive, assistants) in offices {
    saved.preferences.office = Office {
      executive: executive.map(guest => "{guest}@example.com"),
      assistants: assistants.map(guest => "{guest}@example.com"),
    }

    _ = sync_file(edit saved, file, 0)
    expect saved.ledger.meetings.all(one => one.moves.is_empty() and one.status != :owed)
  }
}

// Ways to write a guest. Those with the same number are one person.
table Written    | person: Int | line: Str {
  by_address     | 1           | ";CN=Ann:mailto:ann@example.com"
  renamed        | 1           | ";CN=Ann Lee:MAILTO:Ann@example.com"
  by_parameter   | 1           | ";CN=Ann;EMAIL=ann@example.com:invalid:nomail"
  namesake       | 2           | ";CN=Ann:mailto:lee@example.com"
  by_name        | 3           | ";CN=Ann:invalid:nomail"
  retyped        | 3           | `;CN=" ANN":INVALID:NOMAIL`
  by_longer_name | 4           | ";CN=Ann Lee:invalid:nomail"
  by_other_name  | 5           | ";CN=Eli:invalid:nomail"
  nameless       | 6           | ":invalid:nomail"
  by_account     | 7           | ";CN=Ann:urn:uuid:7"
  account_again  | 7           | ";CN=Eli:urn:uuid:7"
}

test "an event is only taken for a meeting, or a decline for a guest's, if it's the same person" {
  (one, other) = (each(Written.all), each(Written.all))
  is_same = one.person == other.person
  event = "SUMMARY:Interview | DTSTART:20270201T100000Z | DURATION:PT1H | ATTENDEE"
  var saved = new_ledger()
  _ = sync_file(edit saved, export_of(["UID:a | {event}{one.line}"]), 7)

  var canceled = copy saved
  decline = "UID:a | STATUS:CANCELLED | {event};PARTSTAT=DECLINED{other.line}"
  _ = sync_file(edit canceled, export_of([decline]), 8)
  expect canceled.ledger.meetings[0].moves.map(move => move.is_by_guest) == [is_same]

  _ = sync_file(edit saved, export_of(["UID:{each("a", "b")} | {event}{other.line}"]), 12)
  expect saved.ledger.meetings.map(meeting => meeting.status)
    == if is_same { [:held] } else { [:owed, :held] }
}

// The ledger after each of these calendars in turn.
fn after_calendars(calendars: [List<Text>]) -> Ledger {
  var saved = new_ledger()
  for events in calendars { _ = sync_file(edit saved, export_of(events), 7) }
  saved.ledger
}

test "two occurrences that change by themselves fare the same in one export as in two" {
  people = each("ATTENDEE:mailto:dana@example.com", "ATTENDEE:mailto:ceo@example.com")
  series = Weekly { first: at("02 10:00"), people }
  (was, now) = (each(Change.all), each(Change.all))
  first = series.events([:untouched, was, :untouched, was])
  between = series.events([:untouched, now, :untouched, was])
  last = series.events([:untouched, now, :untouched, now])
  expect after_calendars([first, last]).meetings == after_calendars([first, between, last]).meetings
}

table Upheaval | people: Str {
  canceled     | "ATTENDEE:mailto:dana@example.com | STATUS:CANCELLED"
  declined     | "ATTENDEE:mailto:dana@example.com | ATTENDEE;PARTSTAT=DECLINED:mailto:ceo@example.com"
  given_away   | "ATTENDEE:mailto:eli@example.com"
  emptied      | "ATTENDEE:mailto:ceo@example.com"
}

test "an occurrence that's displaced by itself counts, though its whole series is lost too" {
  series = Weekly { first: at("02 10:00") }
  upheaval = each(Upheaval.all)
  change = each(Change.untouched, :deleted, :canceled, :declined, :given_away, :put_off)
  ledger = after_calendars([
    series.events([:untouched, :untouched, :untouched]),
    Weekly { ..series, people: upheaval.people }.events([:untouched, :untouched, change]),
  ])
  expect ledger.meetings[..3].map(one => (one.status, one.bumps()))
    == [(:owed, 1), (:lapsed, 0), if change == :untouched { (:lapsed, 0) } else { (:owed, 1) }]
}

test "a series that's given to others is one bump, though its exceptions go with it" {
  series = Weekly { first: at("02 10:00") }
  events = series.events([:untouched, :retitled, :brought_forward])
    .map(event => if each(false, true) { event } else { "{event} | {series.people}" })
  ledger = after_calendars([events, events.map(event => event.replace("dana@", "eli@"))])
  expect ledger.meetings[..3].map(one => one.status) == [:owed, :lapsed, :lapsed]
}

// Where a series of five from the 4th at 10:00 goes, and what else is done to it.
table Shift  | by: Duration {
  nowhere    | 0s
  earlier    | -30m
  later      | 4h
  day_before | -24h
  days_later | 4 * 24h
  week_later | 7 * 24h + 1h
}

type Identity = kept | renamed | recreated

fn shifted(series: Weekly, by: Duration, identity: Identity) -> Weekly {
  Weekly {
    ..series,
    first: series.first + by,
    uid: if identity == :recreated { "b" } else { series.uid },
    title: if identity == :renamed { "Plans" } else { series.title },
  }
}

// Each meeting's event or the one that it lost, whether it's owed, and whether it was bumped.
fn fortunes(ledger: Ledger) -> List<(Key, Moment?, Bool, Int)> {
  ledger.meetings.map(one => {
    start: Moment? = if one.is_booked { one.invite.span.start } else { none }
    (one.invite.key, start, one.status == :owed, Int(min(one.bumps(), 1)))
  })
}

// `changes` are made as the series moves, and the occurrences that are `skipped` never were there.
fn check_moves_first(shift: Shift, identity: Identity, changes: [Change], skipped: [Bool]) {
  series = Weekly { first: at("04 10:00") }
  moved = shifted(series, shift.by, identity)
  before = skipped.map(is_skipped => if is_skipped { Change.deleted } else { :untouched })
  after = List.filled_by(5, week => if skipped[week] { Change.deleted } else { changes[week] })
  at_once = after_calendars([series.events(before), moved.events(after)])
  in_turn = after_calendars([series.events(before), moved.events(before), moved.events(after)])
  expect at_once.meetings.all(one => one.bumps() <= 1)
  expect fortunes(at_once) == fortunes(in_turn)
  expect at_once.meetings.map(one => one.series) == in_turn.meetings.map(one => one.series)
}

test "any change to one occurrence comes out as if its series' move had been synced first" {
  var changes = [Change.untouched; 5]
  changes[each(0, 2, 4)] = each(Change.all)
  check_moves_first(each(Shift.all), each(Identity.all), changes, [false; 5])
}

test "so do changes to several, among others that were skipped all along" (seed: u64) {
  var rng = random.new(seed)
  for _ in 0..10 {
    check_moves_first(
      Shift.all[rng.below(Shift.all.size)],
      Identity.all[rng.below(Identity.all.size)],
      List.filled_by(5, _ => Change.all[rng.below(Change.all.size)]),
      List.filled_by(5, _ => rng.below(4) == 0),
    )
  }
}

test "an occurrence that was skipped all along is nobody's loss when its series changes" {
  series = Weekly { first: at("06 10:00") }
  changes = List.filled_by(5, _ => each(Change.untouched, :deleted))
  count = each(5, 3)
  moved = shifted(series, each(Shift.all.map(shift => shift.by) + [-4 * 24h]), each(Identity.all))
  ledger = after_calendars([series.events(changes), moved.events(changes[..count])])

  // At most one meeting answers for the series, and none is taken off while the series has room.
  expect ledger.meetings.count(one => one.status == :owed) <= 1
  expect ledger.meetings.count(one => one.is_booked)
    == changes[..count].count(change => change == :untouched)
  expect ledger.meetings.size == changes.count(change => change == :untouched)
}
