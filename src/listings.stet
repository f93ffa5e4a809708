// The commands that show what's remembered: owed, people, agenda, show and hours.
import unicode
import ./hours { Hours, Record }
import ./invite { Guest }
import ./ledger { Ledger }
import ./meeting { Meeting }
import ./storage { Saved }
import ./wording { Viewpoint, bump_count, heading, numbers }

fn situation(ledger: Ledger, meeting: Meeting, view: Viewpoint) -> Text {
  when = view.span(meeting.invite.span)
  match meeting.status {
    :on_track => "booked for {when}"
    :owed if not meeting.is_booked => "needs a new time"
    :owed if ledger.needs_time(meeting) => "not known to have been held on {when}"
    :owed => "booked again for {when}"
    :held => "held"
    :made_up(maker) => "made up by #{maker + 1}"
    :dropped => "dropped"
    :lapsed => "no longer tracked"
  }
}

pub fn owed(saved: Saved, view: Viewpoint) -> List<Text> {
  ledger = saved.ledger
  limits = saved.limits()
  var lines = List<Text>()
  for index in ledger.owed() {
    meeting = ledger.meetings[index]
    first_due = view.time(meeting.first_due())
    bumps = bump_count(index, limits)
    lines.push(heading(index, meeting))
    lines.push("  First due {first_due}, {bumps}, {situation(ledger, meeting, view)}.")
  }

  if lines.is_empty() { ["Nobody is owed a meeting."] } else { lines }
}

data Tally { guest: Guest, bumps: Int = 0, own_moves: Int = 0, owed: List<Size> = [] }

// A move counts for those who were invited when it happened.
pub fn people(ledger: Ledger) -> List<Text> {
  var tallies = Map<Text, Tally>()
  for index, meeting in ledger.meetings {
    for move in meeting.moves {
      if not (move.is_bump() or move.is_by_guest) { continue }
      for guest in move.guests {
        edit tally = tallies.get_or_insert(guest.address, Tally { guest })
        if move.is_bump() { tally.bumps += 1 } else { tally.own_moves += 1 }
      }
    }

    if meeting.status != :owed { continue }
    for guest in meeting.invite.guests {
      tallies.get_or_insert(guest.address, Tally { guest }).owed.push(index)
    }
  }

  if tallies.is_empty() { return ["Nobody has been put off."] }
  var rows: List<List<Text>> = [["Guest", "Address", "Bumps", "Own moves", "Owed"]]
  for tally in tallies.values()
      .sorted_by(one => (-one.bumps, -one.owed.size, one.guest.address[..])) {
    rows.push([
      tally.guest.name,
      tally.guest.written_address(),
      "{tally.bumps}",
      "{tally.own_moves}",
      numbers(tally.owed),
    ])
  }

  table_lines(rows, [:left, :left, :right, :right])
}

pub fn table_lines(rows: [List<Text>], alignments: [unicode.Align] = []) -> List<Text> {
  unicode.format_table(rows, alignments).lines().map(line => Text(line))
}

// The meetings that aren't over, and start within this many days.
pub fn agenda(saved: Saved, days: Int, view: Viewpoint) -> List<Text> {
  ledger = saved.ledger
  var coming = List<Size>()
  for index, meeting in ledger.meetings {
    booking = meeting.invite.span
    is_near = booking.end > view.now and booking.start < view.now + 24h * days
    if meeting.is_booked and is_near { coming.push(index) }
  }

  if coming.is_empty() {
    return ["No meetings in the next {days.with_noun("day", "days")}."]
  }

  coming.sort_by(index => ledger.meetings[index].invite.span.start)
  limits = saved.limits()
  table_lines(coming.map(index => {
    meeting = ledger.meetings[index]
    note = if limits.marked.bumps_in_a_row(index) > 0 or meeting.own_limit is not none {
      bump_count(index, limits)
    } else {
      ""
    }

    [view.span(meeting.invite.span), heading(index, meeting), note]
  }))
}

pub fn show(saved: Saved, index: Size, view: Viewpoint) -> List<Text> {
  ledger = saved.ledger
  meeting = ledger.meetings[index]
  var lines: List<Text> = [heading(index, meeting)]
  if ledger.is_standing(meeting) { lines.push("  It's a standing meeting.") }
  for position, move in meeting.moves { lines.push("  {position + 1}. {view.move(move)}") }
  if meeting.expects_guest_move { lines.push("  Its next move will be the guest's request.") }
  lines + ["  Now {situation(ledger, meeting, view)}, {bump_count(index, saved.limits())}."]
}

const weekday_names: [Str; 7] = ["Mon", "Tue", "Wed", "Thu", "Fri", "Sat", "Sun"]

// A grid of the days and the hours that have had any meetings.
pub fn week(learned: Hours) -> List<Text> {
  var days = List<Int>(), times = List<Int>()
  for hour in 0..24 {
    for weekday in 1..=7 {
      if learned.record(weekday, hour).total() == 0 { continue }
      _ = days.push_unique(weekday)
      _ = times.push_unique(hour)
    }
  }

  if days.is_empty() { return ["No meeting has been held or bumped yet."] }
  days.sort()
  var rows: List<List<Text>> = [[""] + days.map(weekday => Text(weekday_names[weekday - 1]))]
  for hour in times {
    cells = days.map(weekday => risk_cell(learned, learned.record(weekday, hour)))
    rows.push(["{hour.zero_pad(2)}:00"] + cells)
  }

  table_lines(rows, List.filled(days.size + 1, :right)) + [
    "The estimated chance of a bump, with (bumped/all) so far. Other hours: {learned.estimate(Record {})}%.",
  ]
}

fn risk_cell(learned: Hours, record: Record) -> Text {
  if record.total() == 0 { return "-" }
  "{learned.estimate(record)}% ({record.bumped}/{record.total()})"
}
