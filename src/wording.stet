// How times, meetings and moves are put to the user.
import zone { Zone }
import ./invite { Guest }
import ./limits { Limits }
import ./meeting { Meeting, Move, Status }
import ./span { Span }

// Where and when the user is.
pub data Viewpoint { zone: Zone, now: Moment }

// The year is only shown if it isn't this one.
pub fn Viewpoint.time(self, moment: Moment) -> Text {
  is_this_year = @zone.to_local(moment).date.year == @zone.to_local(@now).date.year
  @zone.format(if is_this_year { "%a %-d %b %H:%M" } else { "%a %-d %b %Y %H:%M" }, moment)
}

pub fn Viewpoint.span(self, span: Span) -> Text {
  is_one_day = @zone.to_local(span.start).date == @zone.to_local(span.end).date
  if not is_one_day { return "{@time(span.start)} to {@time(span.end)}" }
  "{@time(span.start)}-{@zone.format("%H:%M", span.end)}"
}

pub fn Viewpoint.move(self, move: Move) -> Text {
  from = @time(move.from.start)
  what = match move.to {
    none => "Taken off {from}"
    some(to) if to.start == move.from.start => "Taken off {from} and put back"
    some(to) => "Moved from {from} to {@time(to.start)}"
  }

  why = if move.is_bump() {
    "a bump"
  } else if move.is_by_guest {
    "the guest asked"
  } else {
    "not a bump"
  }

  "{what}: {why}."
}

const names_shown = 3

fn guest_names(guests: [Guest]) -> Text {
  names = guests.first_items(names_shown).map(guest => guest.name).join(", ")
  if guests.size > names_shown { "{names} and {guests.size - names_shown} more" } else { names }
}

// The user knows a meeting by its position in the ledger, counting from 1.
pub fn heading(index: Size, meeting: Meeting) -> Text {
  "#{index + 1} {meeting.invite.title}, with {guest_names(meeting.invite.guests)}"
}

pub fn numbers(indexes: [Size]) -> Text { indexes.map(index => "#{index + 1}").join(" ") }

// What to say if a meeting has been made up, or brought back.
pub fn making_up(was: Status, now: Status) -> Text? {
  match now {
    :made_up(maker) if now != was => "Made up by #{maker + 1}."
    :owed if was is :made_up(_) => "Owed again."
    else => none
  }
}

pub fn bump_count(index: Size, limits: Limits) -> Text {
  meeting = limits.ledger().meetings[index]
  var count: Text = match meeting.bumps() {
    0 => "never bumped"
    1 => "bumped once"
    else => "bumped {meeting.bumps()} times"
  }

  others = limits.marked.bumps_before(index)
  if others > 0 { count.add(", after {others} in its series") }
  if limits.is_reached(index) { return "{count} (at its limit)" }
  if meeting.own_limit is some(limit) { "{count} (limit {limit})" } else { count }
}
