// Records on one meeting what an export shows of it, once it's known which event is which.
import ./coverage { Coverage }
import ./evidence { Evidence }
import ./export { Export }
import ./fairness {
  canceler, counts_a_move_once, is_cancellation_noted, is_contested, is_fair_change,
  is_fair_to_booked_over, is_guests_move, is_overlap_noted, is_shown_held, keeps_its_start,
}
import ./invite { Invite }
import ./matching { Fate, is_to_come }
import ./meeting { Meeting, heeds_guest, keeps_history, keeps_request, spends_request }
import ./overlaps { Busy, shows_overlap }

pub fn note_cancellation(edit meeting: Meeting, export: Export) {
  claim meeting.is_same_but_for_canceler(old meeting)
    and meeting.invite.canceled_by == canceler(old meeting, export)

  if not meeting.is_booked { return }
  decliners = export.canceled.get((meeting.invite.key, meeting.invite.span.start)) else return
  meeting.note_cancellation(decliners)
}

pub fn note_cancellations(edit meetings: List<Meeting>, export: Export) {
  claim meetings.size == old meetings.size
  claim every index, was in old meetings {
    meetings[index].is_same_but_for_canceler(was)
      and meetings[index].invite.canceled_by == canceler(was, export)
  }

  for edit meeting in meetings { note_cancellation(edit meeting, export) }
}

fn note_overlap(edit meeting: Meeting, busy: Busy, coverage: Coverage) {
  is_overlapped = busy.overlaps(meeting.invite)
  if is_overlapped or not coverage.only_implies(meeting.invite) {
    meeting.note_overlap(is_overlapped)
  }
}

// Whether the export leaves it in doubt that a meeting that was already owed took place. Any other
// event at its time does, unless it has the meeting's key, or is fixed and looks just like it.
fn casts_doubt_on(invite: Invite, export: Export) -> Bool {
  claim result == is_contested(invite, export)

  export.invites.any(
    other => other.span.overlaps(invite.span)
      and other.key != invite.key
      and not other.is_declined_by_guests
  )
    or export.fixed.any(
      event => event.span.overlaps(invite.span)
        and (event.title, event.span) != (invite.title, invite.span)
    )
    or export.outlying.any(taken => taken.overlaps(invite.span))
}

pub fn apply_fate(edit meeting: Meeting, fate: Fate, evidence: Evidence, busy: Busy) {
  spec export = evidence.export
  spec coverage = evidence.coverage
  proved require busy.is_of(export) and is_cancellation_noted(meeting, export)
  claim is_fair_change(old meeting, meeting, evidence)
  claim is_fair_to_booked_over(old meeting, meeting)
  claim keeps_history(old meeting, meeting)
  claim counts_a_move_once(old meeting, meeting)
  claim heeds_guest(old meeting, meeting) and keeps_request(old meeting, meeting)
  claim spends_request(old meeting, meeting)
  claim meeting.own_limit == (old meeting).own_limit

  // A postponement that the guest didn't ask for does count.
  claim if (old meeting).is_booked
      and (fate is :removed and (old meeting).is_open()
        or fate is :found(_) and meeting.invite.span.start > (old meeting).invite.span.start)
      and not is_guests_move(old meeting, evidence) {
    meeting.bumps() == (old meeting).bumps() + 1
  }

  // The meeting takes on the invite that it was paired with, and no other.
  claim match fate {
    :found(position) => meeting.is_booked and meeting.invite == export.invites[position]
    :followed(position) => if (old meeting).status == :on_track {
      meeting.is_booked == (old meeting).is_booked and meeting.invite == export.invites[position]
    }
    :unchanged => meeting == old meeting
    :left_out => meeting.invite == (old meeting).invite
    :removed => not meeting.is_booked and meeting.invite == (old meeting).invite
    :lapsed => meeting.invite == (old meeting).invite
      and ((old meeting).status != :on_track or not meeting.is_booked)
  }

  // What an export shows of a meeting's time is noted.
  claim if (fate is :found(_) or fate is :followed(_) and (old meeting).status == :on_track)
      and not (coverage.starts is some(first) and meeting.invite.span.end <= first) {
    is_overlap_noted(meeting, export)
  }

  // Seeing it again as it was changes nothing, until it's over.
  claim if fate is :found(_)
      and meeting.invite == (old meeting).invite
      and is_to_come(old meeting, coverage.exported)
      and is_overlap_noted(old meeting, export) {
    meeting == old meeting
  }

  // A meeting that had its time to itself is booked over if it has lost that by its end.
  spec start = (old meeting).invite.span.start
  spec was_clear = (old meeting).clear_starts.has(start)
  claim if (old meeting).status == :on_track
      and was_clear
      and keeps_its_start(old meeting, meeting)
      and meeting.invite.span.end <= coverage.exported
      and not meeting.invite.is_declined_by_guests
      and (fate is :left_out and (old meeting).is_overlapped
        or fate is :found(_) | :followed(_) and shows_overlap(export, meeting.invite)) {
    meeting.status == :owed and meeting.booked_over_starts.has(start)
  }

  // No other meeting is newly booked over.
  claim if meeting.booked_over_starts != (old meeting).booked_over_starts {
    (old meeting).status != :owed
      and (old meeting).clear_starts.has(meeting.invite.span.start)
      and meeting.is_overlapped
      and meeting.invite.span.end <= coverage.exported
  }

  // A debt does end if the export shows that the meeting took place.
  claim if fate is :found(_)
      and not (coverage.starts is some(first) and meeting.invite.span.end <= first)
      and meeting.invite.span.end <= coverage.exported
      and not meeting.invite.is_declined_by_guests
      and not is_contested(meeting.invite, export)
      and not meeting.booked_over_starts.has(meeting.invite.span.start) {
    meeting.status != :owed
  }

  // Nobody who is displaced is forgotten.
  claim if fate is :removed and (old meeting).is_booked and (old meeting).is_open() {
    meeting.status == :owed
  }

  // That goes for one that was settled too, since it evidently hasn't taken place.
  claim if fate is :found(_)
      and (old meeting).is_booked
      and meeting.invite.span.start > (old meeting).invite.span.start {
    meeting.status == :owed or is_shown_held(meeting, evidence)
  }

  Evidence { export, coverage, .. } = evidence
  is_declined = evidence.is_declined(meeting.invite.key)
  match fate {
    :unchanged => {}
    :found(position) => {
      invite = export.invites[position]

      // The executive turned down the old invitation, and this is a new one.
      if is_declined and meeting.is_booked and invite.span.start > meeting.invite.span.start {
        meeting.mark_missed()
      }

      meeting.see(invite)
      note_overlap(edit meeting, busy, coverage)
      is_doubtful = meeting.status == :owed
        and invite.span.end <= coverage.exported
        and (coverage.only_implies(invite) or casts_doubt_on(invite, export))
      if not is_doubtful { meeting.confirm(coverage.exported) }
    }
    :removed => meeting.remove(is_declined)
    :left_out => if meeting.status == :on_track { meeting.confirm(coverage.exported) }
    :followed(position) => if meeting.status == :on_track {
      meeting.follow_series(export.invites[position])
      note_overlap(edit meeting, busy, coverage)
      meeting.confirm(coverage.exported)
    }
    :lapsed => meeting.follow_series(none)
  }
}

pub fn first_seen(invite: Invite, busy: Busy, coverage: Coverage) -> Meeting {
  claim result.is_booked
    and result.invite == invite
    and result.moves.is_empty()
    and result.status != :owed
  claim if not coverage.only_implies(invite) {
    result.is_overlapped == busy.has_clash(invite)
      and (result.is_overlapped or result.clear_starts.has(invite.span.start))
  }

  var meeting = Meeting(invite)
  note_overlap(edit meeting, busy, coverage)
  meeting.confirm(coverage.exported)
  meeting
}
