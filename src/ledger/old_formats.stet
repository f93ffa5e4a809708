// The earlier versions of a saved ledger, and how each becomes the next as it's read.
part of ledger

pub Ledger is Bytes {
  version = 3

  // The second version knew no series, so each meeting goes in its present event's.
  fn upgrade(take old: LedgerV2) -> Ledger {
    var ledger = Ledger { exported: old.exported, fixed: old.fixed, meetings: old.meetings }
    ledger.sort_into_series()
    ledger
  }
}

data LedgerV2 {
  exported: Moment? = none,
  fixed: List<FixedEvent> = [],
  meetings: List<Meeting> = [],
}

pub LedgerV2 is Bytes {
  version = 2

  // The first version noted no overlaps, but it holds what its last export showed of the future.
  fn upgrade(take old: LedgerV1) -> LedgerV2 {
    busy = Busy(old.last_export())
    var meetings = take old.meetings
    for edit meeting in meetings {
      if meeting.is_booked
          and old.exported is some(exported)
          and meeting.invite.span.end > exported {
        meeting.note_overlap(busy.overlaps(meeting.invite))
      }
    }

    LedgerV2 { exported: old.exported, fixed: old.fixed, meetings }
  }
}

data LedgerV1 {
  exported: Moment? = none,
  fixed: List<FixedEvent> = [],
  meetings: List<Meeting> = [],
}

pub LedgerV1 is Bytes

// Its fixed events have no keys, so a meeting's own is told by its title and its time.
fn LedgerV1.last_export(self) -> Export {
  invites = @meetings.filter_map(meeting => if meeting.is_booked { meeting.invite } else { none })
  var keys = Map.of(invites, invite => ((invite.title, invite.span), invite.key))
  var fixed = copy @fixed
  for edit event in fixed { event.meeting = keys.swap_remove((event.title, event.span)) }
  Export { invites, fixed }
}
