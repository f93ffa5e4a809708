// The rules for a standing meeting: a series in which a later occurrence will do for a skipped one.
import ./ledger { Ledger }
import ./meeting { Meeting }

// Whether two meetings are in the same series, and that's marked.
pub spec fn stand_together(one: Meeting, other: Meeting, ledger: Ledger) -> Bool {
  one.series is some(series) and ledger.standing.has(series) and other.series == one.series
}

// The positions of each marked series' occurrences, so that no rule searches the whole ledger.
pub type Standing { pub readonly ledger: read Ledger, by_series: Map<Size, List<Size>> }
  claim every series, positions in @by_series {
    @ledger.standing.has(series) and every position in positions {
      position < @ledger.meetings.size and @ledger.meetings[position].series == series
    }
  }
  claim every position, meeting in @ledger.meetings {
    if meeting.series is some(series) and @ledger.standing.has(series) {
      @by_series.get(series) is some(positions) and positions.has(position)
    }
  }

pub fn Standing.new(ledger: Ledger) -> Standing {
  claim identical(result.ledger, ledger)

  var by_series = Map<Size, List<Size>>()
  for position, meeting in ledger.meetings {
    if meeting.series is some(series) and ledger.standing.has(series) {
      by_series.get_or_insert(series, []).push(position)
    }
  }

  Standing { ledger, by_series }
}

// The positions of the occurrences in a meeting's series, if that's marked.
fn Standing.occurrences(self, meeting: Meeting) -> [Size] {
  claim every position in result { position < @ledger.meetings.size }
  claim every position, other in @ledger.meetings {
    result.has(position) == stand_together(meeting, other, @ledger)
  }

  @by_series.get(meeting.series else return []) else return []
}

pub spec fn covers(later: Meeting, meeting: Meeting, ledger: Ledger) -> Bool {
  stand_together(meeting, later, ledger)
    and later.invite.span.start > meeting.invite.span.start
    and every guest in meeting.invite.guests {
      any invited in later.invite.guests { invited.address == guest.address }
    }
}

// Whether this position has the first of the accepted occurrences that cover the meeting, by place
// and then by number, or there are none.
pub spec fn is_earliest_cover(
  found: Size?,
  meeting: Meeting,
  ledger: Ledger,
  accepts: pure fn(Meeting) -> Bool,
) -> Bool {
  (if found is some(position) {
    ledger.meetings.get(position) is some(cover)
      and accepts(cover)
      and covers(cover, meeting, ledger)
  })
    and every other, rival in ledger.meetings {
      if accepts(rival) and covers(rival, meeting, ledger) {
        found is some(position)
          and (ledger.meetings[position].invite.span.start, position)
            <= (rival.invite.span.start, other)
      }
    }
}

fn Standing.earliest_cover(self, meeting: Meeting, accepts: pure fn(Meeting) -> Bool) -> Size? {
  claim is_earliest_cover(result, meeting, @ledger, accepts)

  covering = @occurrences(meeting).filter(position => {
    other = @ledger.meetings[position]
    other.place() > meeting.place()
      and accepts(other)
      and meeting.invite.guests.all(guest => other.invite.has_guest(guest.address))
  })

  covering.min_by(position => (@ledger.meetings[position].place(), position))
}

// Whether a debt is made up by this occurrence, or by none.
pub spec fn is_maker(maker: Size?, debt: Meeting, ledger: Ledger) -> Bool {
  has_time =
    debt.is_booked and not (ledger.exported is some(exported) and debt.invite.span.end <= exported)
  if has_time or debt.is_own_debt { return maker is none }
  is_earliest_cover(maker, debt, ledger, other => other.status == :held)
}

// The position of the occurrence that makes this meeting up, if it's a debt and any does.
pub fn Standing.maker(self, meeting: Meeting) -> Size? {
  claim if meeting.is_debt() { is_maker(result, meeting, @ledger) }

  if not meeting.is_debt() or meeting.is_own_debt or @ledger.is_ahead(meeting) { return none }
  @earliest_cover(meeting, other => other.status == :held)
}

// Whether just those debts are made up that should be, each by the right occurrence.
pub spec fn is_squared(ledger: Ledger) -> Bool {
  every meeting in ledger.meetings {
    match meeting.status {
      :owed => is_maker(none, meeting, ledger)
      :made_up(maker) => is_maker(maker, meeting, ledger)
      :on_track | :held | :dropped | :lapsed => true
    }
  }
}
