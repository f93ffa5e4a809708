// Finds the meetings that something has been booked on top of, while there's still time to act.
import ./export { Export, FixedEvent }
import ./invite { Invite }
import ./ledger { Ledger, horizon }
import ./meeting { Meeting }
import ./overlaps { Busy, intersect }
import ./span { Span }

// Whether the ledger has a fixed event at a meeting's time, or another meeting that its guests
// haven't all declined. Past the horizon, what the last sync noted counts too.
spec fn has_overlap(meeting: Meeting, ledger: Ledger) -> Bool {
  invite = meeting.invite
  (any event in ledger.fixed { intersect(event.span, invite.span) })
    or (any other in ledger.meetings {
      other.is_booked
        and intersect(other.invite.span, invite.span)
        and not other.invite.is_declined_by_guests
        and (other.invite.key != invite.key or other.invite.span != invite.span)
    })
    or meeting.is_overlapped
      and ledger.exported is some(exported)
      and invite.span.end > exported + horizon
}

spec fn is_fixed(invite: Invite, ledger: Ledger) -> Bool {
  any event in ledger.fixed {
    event.span == invite.span
      and (event.meeting == invite.key
        or event.meeting is none and invite.sequence is none and event.title == invite.title)
  }
}

pub spec fn is_double_booked(meeting: Meeting, ledger: Ledger, period: Span) -> Bool {
  start = meeting.invite.span.start
  meeting.is_booked
    and period.start <= start < period.end
    and (meeting.status == :owed or meeting.status == :on_track and meeting.clear_starts.has(start))
    and has_overlap(meeting, ledger)
    and not is_fixed(meeting.invite, ledger)
    and not meeting.invite.is_declined_by_guests
}

// The oldest ledgers, which have no SEQUENCE, don't say which meeting a fixed event is.
fn is_own_event(event: FixedEvent, invite: Invite) -> Bool {
  event.span == invite.span and match event.meeting {
    some(key) => key == invite.key
    none => invite.sequence is none and event.title == invite.title
  }
}

// What the latest export shows of the future, as far as the horizon.
fn calendar_ahead(ledger: Ledger) -> Export {
  invites = ledger.meetings.filter_map(meeting => if ledger.is_ahead(meeting) {
    meeting.invite
  } else {
    none
  })

  Export { invites, fixed: ledger.fixed }
}

// A meeting's own note may be of the time that it had before a `link`. So that only counts past the
// horizon, where the ledger has no series to look at.
fn is_overlapped(meeting: Meeting, busy: Busy, exported: Moment) -> Bool {
  busy.overlaps(meeting.invite)
    or meeting.is_overlapped and meeting.invite.span.end > exported + horizon
}

// The positions of the double-booked meetings that start in this period.
pub fn find(ledger: Ledger, period: Span) -> List<Size> {
  proved require ledger.exported is some(latest) and latest <= period.start
  claim every index in result { index < ledger.meetings.size }
  claim every index, meeting in ledger.meetings {
    result.has(index) == is_double_booked(meeting, ledger, period)
  }

  exported = ledger.exported else panic("there's an export")
  busy = Busy(calendar_ahead(ledger))
  var indexes = List<Size>()
  for index, meeting in ledger.meetings {
    start = meeting.place()
    if meeting.is_booked
        and meeting.is_open()
        and period.start <= start < period.end
        and (meeting.status == :owed or meeting.clear_starts.has(start))
        and not meeting.invite.is_declined_by_guests
        and is_overlapped(meeting, busy, exported)
        and not ledger.fixed.any(event => is_own_event(event, meeting.invite)) {
      indexes.push(index)
    }
  }

  indexes
}
