// Finds the meetings that were sent again as new events, with their old ones left on the calendar.
// This follows `match_meetings`, since it depends on how the old event would leave each meeting.
import ./evidence { Evidence }
import ./export { Export }
import ./fairness { is_cancellation_noted }
import ./fates { apply_fate }
import ./invite { Invite }
import ./likeness { Candidates }
import ./matching { Fate, Matching, is_fitting }
import ./meeting { Meeting, only_gains_notes }
import ./overlaps { Busy }

// The invite that a meeting is booked with after this fate, unless that's old news.
fn booking_after(fate: Fate, meeting: Meeting, export: Export) -> read Invite? {
  match fate {
    :found(position) | :followed(position) => export.invites.get(position)
    :left_out => meeting.invite
    :unchanged | :removed | :lapsed => none
  }
}

// If its fate would leave a meeting owed with its time passed, returns the nearest of the
// `unclaimed` events from then on that looks like it, and notes what the old one showed.
fn find_sent_again(
  edit meeting: Meeting,
  fate: Fate,
  candidates: Candidates,
  unclaimed: Set<Size>,
  evidence: Evidence,
  busy: Busy,
) -> Size? {
  spec export = evidence.export
  spec exported = evidence.coverage.exported
  proved require busy.is_of(export) and candidates.invites == export.invites
  proved require is_fitting(fate, meeting, evidence) and is_cancellation_noted(meeting, export)
  claim if result is none { meeting == old meeting } else { only_gains_notes(old meeting, meeting) }
  claim if result is some(position) {
    unclaimed.has(position)
      and is_fitting(:found(position), meeting, evidence)
      and booking_after(fate, old meeting, export) is some(passed)
      and passed.span.end <= min(exported, export.invites[position].span.start)
  }

  booking = try booking_after(fate, meeting, evidence.export)
  if booking.span.end > evidence.coverage.exported { return none }
  position = try candidates.nearest(
    booking,
    other => unclaimed.has(other) and candidates.invites[other].span.start >= booking.span.end,
  )

  var left = copy meeting
  apply_fate(edit left, fate, evidence, busy)
  if left.status != :owed { return none }
  meeting.note_old_event(left)
  position
}

// One meeting's search for its new event. All look for their own titles before any looks for a
// reworded one. A new event may leave its meeting owed in the past too, so that gets another round.
data Turn { round: Int = 0, is_reworded: Bool = false, index: Size }

fn comes_first(one: Turn, other: Turn) -> Bool {
  (one.round, one.is_reworded, one.index) < (other.round, other.is_reworded, other.index)
}

// Gives the meetings that were sent again their new events, which a series' occurrence never is.
pub fn pair_sent_again(
  edit meetings: List<Meeting>,
  edit matched: Matching,
  evidence: Evidence,
  busy: Busy,
) {
  spec export = evidence.export
  spec exported = evidence.coverage.exported
  proved require busy.is_of(export) and matched.fits(meetings, evidence)
  proved require matched.shares_out(export.invites, exported)
  proved require every meeting in meetings { is_cancellation_noted(meeting, export) }
  claim matched.fits(meetings, evidence) and matched.shares_out(export.invites, exported)
  claim meetings.size == old meetings.size
  claim every index, was in old meetings { only_gains_notes(was, meetings[index]) }

  // No event is taken from another meeting.
  claim matched.added.size <= (old matched).added.size
  claim every position in matched.added { (old matched).added.has(position) }
  claim every index, fate in matched.fates {
    (fate == (old matched).fates[index] and meetings[index] == (old meetings)[index])
      or fate is :found(position)
        and (old matched).added.has(position)
        and export.invites[position].key.occurrence is none
  }

  invites = evidence.export.invites
  singles = matched.added.filter(position => invites[position].key.occurrence is none)
  same_title = Candidates(invites, singles, :same_title)
  reworded = Candidates(invites, singles, :reworded)
  var unclaimed = Set.of(singles), turns = Heap<Turn>()
  for index, fate in matched.fates {
    if fate is not :unchanged { turns.push(Turn { index }, comes_first) }
  }

  while turns.pop(comes_first) is some(turn) {
    invariant every position in unclaimed {
      matched.added.has(position) and invites[position].key.occurrence is none
    }

    index = turn.index
    candidates = if turn.is_reworded { reworded } else { same_title }
    match find_sent_again(
      edit meetings[index],
      matched.fates[index],
      candidates,
      unclaimed,
      evidence,
      busy,
    ) {
      none => if not turn.is_reworded {
        turns.push(Turn { ..turn, is_reworded: true }, comes_first)
      }
      some(position) => {
        matched.reassign(index, position)
        _ = unclaimed.swap_remove(position)
        turns.push(Turn { round: turn.round + 1, index }, comes_first)
      }
    }
  }
}
