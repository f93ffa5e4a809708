// Compares what the commands print with a plain model of the rules, as two daily series are
// skipped, moved, recreated, marked and corrected at random.
import random { Rng }
import time { TimeOfDay }
import zone { LocalTime, Zone }
import ./corrections { Correction, GuestAsked, Marking }
import ./export { Office }
import ./listings
import ./planning { Emergency, Suggest }
import ./preferences { Preferences }
import ./refusal { Refusal }
import ./samples { at, export_of }
import ./storage { Saved }
import ./syncing { Request }
import ./wording { Viewpoint }
import ./working_week { Weekday, WorkingWeek }

const days = 7
const limit = 2

// Occurrence `id` is on day `id / 2` of series `id % 2`. Days count from Tuesday 2 February.
data Event {
  id: Size,
  day: Int,
  has_eli: Bool = false,
  is_declined: Bool = false,
  is_deleted: Bool = false,
  is_recreated: Bool = false,
}

// The model takes each meeting's own history from the ledger, and works out the rest.
data World {
  saved: Saved,
  events: List<Event>,
  today: Int = -1,
  is_marked: [Bool; 2] = [false, false],
  own_debts: Set<Size> = Set(),
  clear_days: Set<(Size, Int)> = Set(),  // Where an export showed an occurrence by itself.
}

fn midnight(day: Int) -> Moment { at("02 00:00") + 24h * day }

fn day_of(moment: Moment) -> Int { (moment - midnight(0)) / 24h }

// The two series have different hours, and two of one's occurrences can have the same place.
fn Event.lines(self) -> Text {
  series = @id % 2
  hour = "T1{series}0000Z"
  identity = if @is_recreated {
    "UID:new {@id}"
  } else {
    "UID:{series} | RECURRENCE-ID:202702{(2 + @id / 2).zero_pad(2)}{hour}"
  }

  guest = "ATTENDEE;PARTSTAT={if @is_declined { "DECLINED" } else { "ACCEPTED" }}:mailto:"
  guests = if @has_eli { "{guest}sam@x | {guest}eli@x" } else { "{guest}sam@x" }
  start = "DTSTART:202702{(2 + @day).zero_pad(2)}{hour}"
  "{identity} | SUMMARY:Series {series} | {start} | DURATION:PT15M | {guests}"
}

fn World.view(self) -> Viewpoint { Viewpoint { zone: Zone.new_utc(), now: midnight(@today) } }

fn World.is_overlapped(self, event: Event) -> Bool {
  @events.any(
    other => other.id != event.id
      and (other.id % 2, other.day) == (event.id % 2, event.day)
      and not (other.is_deleted or other.is_declined)
  )
}

fn World.sync(edit self) -> List<Text> {
  shown = @events.filter(event => not event.is_deleted)
  for event in shown {
    if not @is_overlapped(event) { _ = @clear_days.add((event.id, event.day)) }
  }

  file = export_of(shown.map(event => event.lines()))
  view = @view()
  syncing.sync(
    edit @saved,
    Request { file, exported: view.now, starts: none, is_forced: true },
    view,
  )
}

fn World.meeting(self, id: Size) -> read Meeting { @saved.ledger.meetings[id] }

fn World.start(self, id: Size) -> Moment { @meeting(id).invite.span.start }

fn World.guests(self, id: Size) -> Set<Text> {
  Set.of(@meeting(id).invite.guests.map(guest => guest.address))
}

fn World.ids(self) -> List<Size> { @events.map(event => event.id) }

// The rest of a marked series, in order of their places.
fn World.others(self, id: Size) -> List<Size> {
  @ids()
    .filter(other => other != id and other % 2 == id % 2 and @is_marked[id % 2])
    .sorted_by(other => @start(other))
}

fn World.covering(self, id: Size) -> List<Size> {
  @others(id).filter(other => @start(other) > @start(id) and @guests(other).has_all(@guests(id)))
}

fn World.is_held(self, id: Size) -> Bool { @meeting(id).status == :held }

fn World.has_time(self, id: Size) -> Bool {
  @meeting(id).is_booked and @start(id) > midnight(@today)
}

fn World.lacks_time(self, id: Size) -> Bool {
  @meeting(id).status is :owed | :made_up(_) and not @has_time(id)
}

fn World.maker(self, id: Size) -> Size? {
  if not @lacks_time(id) or @own_debts.has(id) { return none }
  @covering(id).first_where(other => @is_held(other))
}

fn World.is_unsettled(self, id: Size) -> Bool {
  @meeting(id).status is not (:held | :dropped | :lapsed) and @maker(id) is none
}

fn World.is_to_come(self, id: Size) -> Bool { @is_unsettled(id) and @has_time(id) }

fn World.in_series(self, id: Size) -> Int {
  if not @is_unsettled(id) { return 0 }
  last_held = @others(id).last_where(other => @is_held(other) and @start(other) < @start(id))
  since = if last_held is some(other) { @start(other) } else { midnight(-1) }
  @others(id)
    .flat_map(other => copy @meeting(other).moves)
    .count(move => move.is_bump() and since < move.from.start < @start(id))
}

fn World.total(self, id: Size) -> Int { @meeting(id).bumps() + @in_series(id) }

fn World.next(self, id: Size) -> Size? {
  if @own_debts.has(id) { return none }
  @covering(id)
    .first_where(other => @is_to_come(other) and not @meeting(other).invite.is_declined_by_guests)
}

// Only the afternoons are working hours, so every day has room, and the same risk as the others.
// A day has to cover each of the debts that are listed `together`.
fn World.advice(self, id: Size, choices: Int, together: [Size] = []) -> List<Text> {
  previous = @others(id)
    .last_where(other => @start(other) < @start(id) and (@is_held(other) or @is_to_come(other)))
  next = @next(id)
  allowed = List
    .filled_by(days, wait => @today + 1 + wait)
    .filter(
      day => (@own_debts.has(id) or not (previous is some(other) and day <= day_of(@start(other))))
        and not (next is some(other) and day >= day_of(@start(other)))
        and together.all(debt => day > day_of(@start(debt)))
    )
  if next is some(other) and (allowed.is_empty() or @meeting(other).status == :owed) {
    return ["  Leave it for #{other + 1} on {@view().time(@start(other))}."]
  }

  if allowed.is_empty() { return ["  No free slot was found. Try more --days."] }
  allowed.first_items(choices)
    .map(day => "  Offer {@view().time(midnight(day)).cut(':').0.cut_last(' ').0}")
}

// A plan's lines, with just the number of each heading and the day of each offer.
fn outline(lines: [Text]) -> List<Text> {
  lines[..lines.size - 1].map(line => {
    if line.starts_with("#") { return Text(line.cut(' ').0) }
    if line.starts_with("  Offer") { line.cut(':').0.cut_last(' ').0 } else { line }
  })
}

fn World.shares_time(self, id: Size, other: Size) -> Bool {
  @others(id).has(other)
    and not (@own_debts.has(id) or @own_debts.has(other))
    and @guests(id) == @guests(other)
    and @next(id) == @next(other)
}

fn World.is_double_booked(self, id: Size) -> Bool {
  event = @events[id]
  @is_to_come(id)
    and event.day <= @today + days
    and @is_overlapped(event)
    and (@meeting(id).status == :owed or @clear_days.has((id, event.day)))
    and not event.is_declined
}

fn World.check_suggest(self) {
  debts = @ids().filter(id => @lacks_time(id) and @is_unsettled(id))
  listed = debts.filter(
    id => not debts.any(
      other => @shares_time(id, other) and (@start(other), other) > (@start(id), id)
    )
  )
  var expected = List<Text>()
  double_booked = @ids().filter(id => @is_double_booked(id))
  for id in (listed + double_booked).sorted_by(
    one => (-@total(one), @meeting(one).first_due(), one)
  ) {
    expected.push("#{id + 1}")
    if double_booked.has(id) {
      expected.push("  Double-booked at {@view().span(@meeting(id).invite.span)}.")
      expected += if @total(id) < limit {
        @advice(id, days)
      } else {
        ["  It's at its bump limit, so it isn't proposed for moving."]
      }

      continue
    }

    also_for = debts.filter(other => @shares_time(id, other))
    if also_for.is_empty() {
      expected += @advice(id, days)
    } else {
      expected.push("  Also for {also_for.map(other => "#{other + 1}").join(" ")}.")
      expected += @advice(id, days, together: also_for + [id])
    }
  }

  printed = outline(planning.suggest(@saved, Suggest { days, choices: days }, @view()))
  expect printed == expected
}

fn World.check_emergency(self, id: Size) {
  if not @has_time(id) { return }
  view = @view()
  moving = @ids().filter(other => @has_time(other) and @start(other) == @start(id))
  options = Emergency { length: 15m, at: view.zone.to_local(@start(id)), by: none, days }
  if moving.any(other => @total(other) >= limit) {
    expect planning.make_room(@saved, options, view) fails Refusal { .. }
    return
  }

  printed = outline(planning.make_room(@saved, options, view))
  expect printed[1..].filter(line => not line.starts_with("  Now"))
    == moving.flat_map(other => ["#{other + 1}"] + @advice(other, 2))
}

fn World.check_show(self, id: Size) {
  printed = listings.show(@saved, id, @view())
  last = printed[printed.size - 1]
  expect (printed[1] == "  It's a standing meeting.") == @is_marked[id % 2]
  expect last.contains("made up") == (@maker(id) is not none)
  if @maker(id) is some(maker) { expect last.contains("made up by #{maker + 1},") }
  expect last.contains("in its series") == (@in_series(id) > 0)
  if @in_series(id) > 0 {
    expect last.contains(", after {@in_series(id)} in its series")
  }

  expect last.contains("(at its limit)") == (@total(id) >= limit)
}

// Each line that tells of making up, with the number of the heading that it's under.
fn news_in(lines: [Text]) -> List<Text> {
  var news = List<Text>(), number = ""
  for line in lines {
    if line.starts_with("#") { number = line.cut(' ').0 }
    if line.starts_with("  Made up") or line.starts_with("  Owed again") {
      news.push(number + line)
    }
  }

  news
}

fn World.news_since(self, before: World) -> List<Text> {
  @ids().filter_map(id => match @maker(id) {
    some(maker) if before.maker(id) != maker => "#{id + 1}  Made up by #{maker + 1}."
    none if before.maker(id) is not none and @is_unsettled(id) => "#{id + 1}  Owed again."
    else => none
  })
}

// Only an occurrence that's still to come is recreated, so that no debt takes its new event.
fn World.change_calendar(edit self, edit rng: Rng, id: Size) -> List<Text> {
  is_to_come = @is_to_come(id) and not @events[id].is_deleted
  edit event = @events[id]
  match rng.below(8) {
    0 | 1 | 2 => event.is_deleted = true
    3 => event = Event { ..event, day: max(@today, 0) + rng.below(4), is_deleted: false }
    4 => event.has_eli = not event.has_eli
    5 => event.is_declined = true
    6 => if is_to_come { event.is_recreated = true }
    else => @today += 1
  }

  printed = @sync()

  // The same export again changes nothing.
  synced = copy @saved.ledger
  expect news_in(@sync()).is_empty() and @saved.ledger == synced
  printed
}

fn World.correct(edit self, edit rng: Rng, id: Size) -> List<Text> {
  marking = Correction.standing(Marking { undo: rng.below(4) == 0 })
  asked = Correction.guest_asked(GuestAsked { move: none, next: false, undo: false })
  choices: List<Correction> = [:held, :missed, :drop, :reopen, :reopen, asked, marking, marking]
  correction = choices[rng.below(choices.size)]
  if correction is :reopen and @maker(id) is not none { _ = @own_debts.add(id) }
  if correction is :standing(mark) { @is_marked[id % 2] = not mark.undo }
  view = @view()
  corrections.correct(edit @saved, id + 1, correction, view) catch Refusal(_) { [] }
}

test "standing meetings are made up, counted and offered times as the rules say" (seed: u64) {
  var rng = random.new(seed)
  preferences = Preferences {
    office: Office { executive: ["ceo@example.com"], assistants: [] },
    zone_name: "UTC",
    week: WorkingWeek {
      days: Weekday.all,
      starts: TimeOfDay { hour: 13, minute: 0, second: 0, ms: 0 },
    },
    bump_limit: limit,
  }

  var world = World {
    saved: Saved { preferences, ledger: Ledger() },
    events: List.filled_by(2 * days, id => Event { id, day: id / 2 }),
  }

  _ = world.sync()
  for _ in 0..40 {
    before = copy world
    id = rng.below(2 * days)
    printed = if rng.below(3) == 0 {
      world.correct(edit rng, id)
    } else {
      world.change_calendar(edit rng, id)
    }

    expect world.saved.ledger.meetings.size == 2 * days
    expect news_in(printed) == world.news_since(before)
    for other in world.ids() { world.check_show(other) }
    world.check_suggest()
    world.check_emergency(rng.below(2 * days))
  }
}
