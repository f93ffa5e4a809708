// What a sync may and must do to one meeting. These are the terms of its claims, and never run.
import ./evidence { Evidence }
import ./export { Export }
import ./invite { Invite, Side }
import ./matching { may_follow_series }
import ./meeting { Meeting, guest_asked }
import ./overlaps { intersect, shows_overlap }

// Whether the export shows something else at this meeting's time. An event with the meeting's key
// isn't something else, and nor is a fixed one with its title and time.
pub spec fn is_contested(invite: Invite, export: Export) -> Bool {
  (any other in export.invites {
    intersect(other.span, invite.span)
      and not other.is_declined_by_guests
      and other.key != invite.key
  })
    or (any event in export.fixed {
      intersect(event.span, invite.span)
        and (event.title != invite.title or event.span != invite.span)
    })
    or any taken in export.outlying { intersect(taken, invite.span) }
}

// What an export has to show for a debt to be settled without the assistant's word.
pub spec fn is_shown_held(meeting: Meeting, evidence: Evidence) -> Bool {
  Evidence { export, coverage, .. } = evidence
  meeting.status == :held
    and export.invites.has(meeting.invite)
    and meeting.invite.span.end <= coverage.exported
    and not meeting.invite.is_declined_by_guests
    and not is_contested(meeting.invite, export)
    and if meeting.invite.key.occurrence is not none and coverage.starts is some(first) {
      meeting.invite.span.end > first
    }
}

// Whose doing it is, going by the first export to show a meeting canceled at its start.
pub spec fn canceler(meeting: Meeting, export: Export) -> Side? {
  invite = meeting.invite
  if not meeting.is_booked or invite.canceled_by is not none { return invite.canceled_by }
  decliners = try export.canceled.get((invite.key, invite.span.start))
  if (every guest in invite.guests { decliners.has(guest.address) }) {
    Side.guests
  } else {
    Side.office
  }
}

// Whether a move that this export shows is the guest's. It's the export that says whether the
// executive has declined, and it may be the first to show the guests canceling.
pub spec fn is_guests_move(meeting: Meeting, evidence: Evidence) -> Bool {
  key = meeting.invite.key
  is_declined = evidence.export.declined.has(key) or evidence.rekeying.declined.has(key)
  guest_asked(meeting, by_executive: is_declined) or canceler(meeting, evidence.export) == :guests
}

pub spec fn is_fair_change(was: Meeting, now: Meeting, evidence: Evidence) -> Bool {
  (not was.is_debt()
      or now.status == :owed
      or now.status == was.status
      or is_shown_held(now, evidence))
    and now.bumps() <= was.bumps() + if is_guests_move(was, evidence) { 0 } else { 1 }
}

pub spec fn keeps_its_start(was: Meeting, now: Meeting) -> Bool {
  was.is_booked and now.is_booked and now.invite.span.start == was.invite.span.start
}

// A meeting gains at most one move, and only if it has left the start that it had.
pub spec fn counts_a_move_once(was: Meeting, now: Meeting) -> Bool {
  now.moves.size == was.moves.size
    or (now.moves.size == was.moves.size + 1
      and was.is_booked
      and not keeps_its_start(was, now)
      and now.moves[was.moves.size].from == was.invite.span)
}

// Whatever overlaps it, a meeting that stays where it is gains no bump. And it doesn't become held
// where it has ever been booked over.
pub spec fn is_fair_to_booked_over(was: Meeting, now: Meeting) -> Bool {
  (not keeps_its_start(was, now) or now.bumps() == was.bumps())
    and (every start in was.booked_over_starts { now.booked_over_starts.has(start) })
    and (was.status == :held
      or now.status != :held
      or not now.booked_over_starts.has(now.invite.span.start))
}

// A meeting that the export should have shown is there, no later than it was, or else it's owed.
// The exception is an occurrence that may have gone along with its whole series.
pub spec fn is_accounted_for(was: Meeting, now: Meeting, evidence: Evidence) -> Bool {
  Evidence { export, coverage, .. } = evidence
  is_due = was.is_booked
    and was.status is :on_track | :owed
    and was.invite.span.end > coverage.previous.start
    and not (coverage.starts is some(first) and was.invite.span.end <= first)
  is_kept = now.is_booked
    and export.invites.has(now.invite)
    and now.invite.span.start <= was.invite.span.start
  not is_due
    or is_kept
    or now.status == :owed
    or is_shown_held(now, evidence)
    or may_follow_series(was, evidence)
}

pub spec fn is_cancellation_noted(meeting: Meeting, export: Export) -> Bool {
  meeting.invite.canceled_by == canceler(meeting, export)
}

pub spec fn is_overlap_noted(meeting: Meeting, export: Export) -> Bool {
  meeting.is_overlapped == shows_overlap(export, meeting.invite)
    and (meeting.is_overlapped or meeting.clear_starts.has(meeting.invite.span.start))
}
