// The sync command: takes in an export, and says what has changed since the last one.
import ./coverage { Coverage }
import ./editions
import ./evidence { Evidence }
import ./export { Export }
import ./ical { Unreadable }
import ./ledger { Ledger }
import ./limits { Limits }
import ./meeting { Meeting }
import ./refusal { Refusal }
import ./standing { cheats_nobody, is_squared }
import ./storage { Saved }
import ./wording { Viewpoint, bump_count, heading, making_up }

pub data Request { file: [u8], exported: Moment, starts: Moment?, is_forced: Bool }

pub fn sync(edit saved: Saved, request: Request, view: Viewpoint) -> List<Text> {
  // An export that's refused changes nothing, and nor does any export change the preferences.
  claim if export.read failed { fails }
  claim if fails { saved.ledger == (old saved).ledger }
  claim saved.preferences == (old saved).preferences

  // The ledger takes the export in, as of the time and the first day that were given.
  claim if succeeds {
    Ledger.sync returned _ and saved.ledger.exported == request.exported
  }

  claim before Ledger.sync(_, given) {
    given.coverage.exported == request.exported and given.coverage.starts == request.starts
  }

  // It leaves just those debts made up that should be.
  claim if succeeds { is_squared(saved.ledger) and cheats_nobody(saved.ledger) }

  // Only --force gets an export past the check that it isn't an old one.
  claim if succeeds and not request.is_forced { editions.find_setback returned none }

  check_dates(saved.ledger, request, view)
  var calendar = read_export(saved, request, view)
  coverage = saved.ledger.coverage(request.exported, request.starts)

  // The work is done on a copy, since the export can still be refused in step 4.
  var ledger = copy saved.ledger

  // 1. Set aside what only looks like a change. It's no news, so `before` comes after it.
  ledger.withdraw_misread(saved.preferences.office, calendar)
  ledger.remove_overruled(edit calendar, coverage)
  before = copy ledger.meetings

  // 2. Follow the series that have moved, since their exceptions name occurrences by the new keys.
  rekeying = ledger.follow_series_moves(calendar, coverage)

  // 3. Pair the meetings with the events, and record each move, bump and debt.
  ledger.sync(Evidence { export: calendar, coverage, rekeying })

  // 4. Only those pairs can show that the export is an old one, or someone else's.
  if not request.is_forced {
    check_is_not_older(before, ledger.meetings, calendar, coverage, view)
    check_is_same_calendar(before, ledger.meetings, coverage)
  }

  // 5. They also show which new identifiers are old series'. Any other starts a series of its own.
  ledger.recognize_series(before, calendar)
  ledger.sort_into_series()

  // 6. Making debts up comes last, since it goes by what's held and which series that's in.
  ledger.make_up()

  saved.ledger = ledger
  report(before, saved, calendar, request.exported, view)
}

fn check_dates(ledger: Ledger, request: Request, view: Viewpoint) {
  exported = request.exported
  if ledger.exported is some(latest) and exported < latest {
    fail Refusal {
      message: "this export is from {view.time(exported)}, but one from {view.time(latest)} has already been synced",
    }
  }

  if request.starts is some(starts) and starts > exported {
    fail Refusal {
      message: "--starts is after the export was made. The export has to include that day",
    }
  }
}

fn read_export(saved: Saved, request: Request, view: Viewpoint) -> Export {
  export.read(
    request.file,
    saved.preferences.office,
    view.zone,
    saved.ledger.window(request.exported),
    saved.ledger.under_way(),
    saved.ledger.moved_occurrences(),
  ) catch Unreadable { line, reason } {
    fail Refusal { message: "line {line} of the export: {reason}" }
  }
}

// An old export would move meetings back, and the next one would count their bumps again.
fn check_is_not_older(
  before: [Meeting],
  after: [Meeting],
  calendar: Export,
  coverage: Coverage,
  view: Viewpoint,
) {
  setback = editions.find_setback(before, after, calendar, coverage) else return
  was = before[setback.index]
  times = "at {view.time(setback.start)} instead of {view.time(was.invite.span.start)}"
  fail Refusal {
    message: "this export looks older than the last one. It has {heading(setback.index, was)}, {times}, with a lower SEQUENCE. Export the calendar again, or if this one is right, add --force",
  }
}

// With fewer deletions than this, even an emptied calendar is believable.
const suspicious_deletions = 5

// Someone else's export, or part of one, would record a bump for nearly everybody. A series counts
// once here, since its occurrences could outnumber everything else.
fn check_is_same_calendar(before: [Meeting], after: [Meeting], coverage: Coverage) {
  var known = Set<Text>(), surviving = Set<Text>()
  for index, was in before {
    if not (was.is_open() and coverage.should_show(was)) { continue }
    _ = known.add(was.invite.key.uid)
    if after[index].is_booked { _ = surviving.add(was.invite.key.uid) }
  }

  gone = known.size - surviving.size
  if gone >= suspicious_deletions and gone > surviving.size {
    fail Refusal {
      message: "{gone} of {known.size} meetings are missing from this export. If it leaves out the past, add --starts DATE. If they really were deleted, add --force",
    }
  }
}

// What has changed for each meeting since `before`, and then the totals.
fn report(
  before: [Meeting],
  saved: Saved,
  calendar: Export,
  exported: Moment,
  view: Viewpoint,
) -> List<Text> {
  after = saved.ledger.meetings
  limits = saved.limits()
  var lines = List<Text>()
  for index, was in before {
    told = news(was, index, limits, view)
    if not told.is_empty() {
      lines += [heading(index, after[index])] + told.map(line => "  {line}")
    }
  }

  if not calendar.names_executive and not calendar.invites.is_empty() {
    lines.push("No event in this export names the executive. Check the address with: bumped setup")
  }

  added = (after.size - before.size).with_noun("new meeting", "new meetings")
  owed = after.count(meeting => meeting.status == :owed)
  lines + ["Export of {view.time(exported)}: {added}, {owed} owed."]
}

fn news(was: Meeting, index: Size, limits: Limits, view: Viewpoint) -> List<Text> {
  now = limits.ledger().meetings[index]
  var lines = List<Text>()
  is_rebooked = was.is_debt() and now.is_booked and not was.is_booked
  if now.moves.size > was.moves.size and now.moves.last() is some(move) {
    lines.push(view.move(move))
    if now.is_booked and now.invite.key.uid != was.invite.key.uid {
      lines.push("It was recreated under a new identifier.")
    }

    if move.is_bump() and (now.bumps() > 1 or limits.is_reached(index)) {
      lines.push("It has now been {bump_count(index, limits)}.")
    }
  } else if is_rebooked {
    lines.push("Booked again for {view.span(now.invite.span)}.")
  }

  start = now.invite.span.start
  if now.booked_over_starts.has(start) and not was.booked_over_starts.has(start) {
    when = view.span(now.invite.span)
    lines.push("Not known to have been held on {when}: something was booked over it.")
  }

  is_displaced = was.is_debt() or now.moves.size > was.moves.size
  if is_displaced and now.status == :held {
    lines.push("Held on {view.time(now.invite.span.start)}.")
  }

  if making_up(was.status, now.status) is some(line) { lines.push(line) }
  lines
}
