// The rules for a standing meeting: a series in which a later occurrence will do for a skipped one.
import ./ledger { Ledger, has_time }
import ./meeting { Meeting }

// Whether two meetings are in the same series, and that's marked.
pub spec fn stand_together(one: Meeting, other: Meeting, ledger: Ledger) -> Bool {
  one.series is some(series) and ledger.standing.has(series) and other.series == one.series
}

// The positions of a series' occurrences, among the first `count` meetings.
spec fn positions_in(series: Size, ledger: Ledger, count: Int) -> List<Int> {
  range_list(0, count).filter(position => ledger.meetings.get(position)?.series == series)
}

// The positions of each marked series' occurrences, so that no rule searches the whole ledger.
pub type MarkedSeries { pub readonly ledger: read Ledger, by_series: Map<Size, List<Size>> }
  claim every series, positions in @by_series {
    @ledger.standing.has(series) and every position in positions {
      position < @ledger.meetings.size and @ledger.meetings[position].series == series
    }
  }
  claim every series, positions in @by_series {
    positions == positions_in(series, @ledger, @ledger.meetings.size)
  }
  claim every position, meeting in @ledger.meetings {
    if meeting.series is some(series) and @ledger.standing.has(series) {
      @by_series.get(series) is some(positions) and positions.has(position)
    }
  }

pub fn MarkedSeries.new(ledger: Ledger) -> MarkedSeries {
  claim identical(result.ledger, ledger)

  var by_series = Map<Size, List<Size>>()
  for position, meeting in ledger.meetings {
    invariant every series: Size {
      if ledger.standing.has(series) {
        (by_series.get(series) else []) == positions_in(series, ledger, position)
      }
    }

    if meeting.series is some(series) and ledger.standing.has(series) {
      by_series.get_or_insert(series, []).push(position)
    }
  }

  MarkedSeries { ledger, by_series }
}

// The positions of the occurrences in a meeting's series, if that's marked.
fn MarkedSeries.occurrences(self, meeting: Meeting) -> [Size] {
  claim every position in result { position < @ledger.meetings.size }
  claim every position, other in @ledger.meetings {
    result.has(position) == stand_together(meeting, other, @ledger)
  }

  claim if meeting.series is some(series) and @ledger.standing.has(series) {
    result == positions_in(series, @ledger, @ledger.meetings.size)
  }

  @by_series.get(meeting.series else return []) else return []
}

pub spec fn covers(later: Meeting, meeting: Meeting, ledger: Ledger) -> Bool {
  stand_together(meeting, later, ledger)
    and later.invite.span.start > meeting.invite.span.start
    and every guest in meeting.invite.guests {
      any invited in later.invite.guests { invited.address == guest.address }
    }
}

// Whether this position has the first of the accepted occurrences that cover the meeting, by place
// and then by number, or there are none.
pub spec fn is_earliest_cover(
  found: Size?,
  meeting: Meeting,
  ledger: Ledger,
  accepts: pure fn(Meeting) -> Bool,
) -> Bool {
  (if found is some(position) {
    ledger.meetings.get(position) is some(cover)
      and accepts(cover)
      and covers(cover, meeting, ledger)
  })
    and every other, rival in ledger.meetings {
      if accepts(rival) and covers(rival, meeting, ledger) {
        found is some(position)
          and (ledger.meetings[position].invite.span.start, position)
            <= (rival.invite.span.start, other)
      }
    }
}

fn MarkedSeries.earliest_cover(self, meeting: Meeting, accepts: pure fn(Meeting) -> Bool) -> Size? {
  claim is_earliest_cover(result, meeting, @ledger, accepts)

  // Every debt that was ever made up is looked at again, so guests are compared as late as can be.
  var earliest: (Moment, Size)? = none
  occurrences = @occurrences(meeting)
  for done, position in occurrences {
    invariant if earliest is some((place, found)) {
      @ledger.meetings.get(found) is some(cover)
        and place == cover.invite.span.start
        and accepts(cover)
        and covers(cover, meeting, @ledger)
    }

    invariant every passed in occurrences[..done] {
      rival = @ledger.meetings[passed]
      if accepts(rival) and covers(rival, meeting, @ledger) {
        earliest is some(best) and best <= (rival.invite.span.start, passed)
      }
    }

    other = @ledger.meetings[position]
    rank = (other.place(), position)
    if other.place() <= meeting.place() or earliest is some(best) and best <= rank { continue }
    if accepts(other)
        and meeting.invite.guests.all(guest => other.invite.has_guest(guest.address)) {
      earliest = rank
    }
  }

  earliest.map(((_, position)) => position)
}

// Whether a debt is made up by this occurrence, or by none.
pub spec fn is_maker(maker: Size?, debt: Meeting, ledger: Ledger) -> Bool {
  if has_time(debt, ledger) or debt.is_own_debt { return maker is none }
  is_earliest_cover(maker, debt, ledger, other => other.status == :held)
}

// The position of the occurrence that makes this meeting up, if it's a debt and any does.
pub fn MarkedSeries.maker(self, meeting: Meeting) -> Size? {
  claim if meeting.is_debt() { is_maker(result, meeting, @ledger) }

  if not meeting.is_debt() or meeting.is_own_debt or @ledger.is_ahead(meeting) { return none }
  @earliest_cover(meeting, other => other.status == :held)
}

// Whether just those debts are made up that should be, each by the right occurrence.
pub spec fn is_squared(ledger: Ledger) -> Bool {
  every meeting in ledger.meetings {
    match meeting.status {
      :owed => is_maker(none, meeting, ledger)
      :made_up(maker) => is_maker(maker, meeting, ledger)
      :on_track | :held | :dropped | :lapsed => true
    }
  }
}

// Nobody is taken as made up unless a later meeting of their marked series is held, with them in
// it.
pub spec fn cheats_nobody(ledger: Ledger) -> Bool {
  every debt in ledger.meetings {
    if debt.status is :made_up(position) {
      ledger.meetings.get(position) is some(maker)
        and maker.status == :held
        and maker.series is some(series)
        and debt.series == series
        and ledger.standing.has(series)
        and maker.invite.span.start > debt.invite.span.start
        and every guest in debt.invite.guests { maker.invite.has_guest(guest.address) }
    }
  }
}

// Making one debt up has no bearing on which occurrence makes up another.
pub proof fn makers_stand(was: Ledger, now: Ledger) {
  require now.exported == was.exported and now.standing == was.standing
  require now.meetings.size == was.meetings.size
  require every index, meeting in was.meetings {
    now.meetings[index].is_same_but_for_maker(meeting)
  }

  claim every index, meeting in was.meetings {
    every maker: Size? {
      if is_maker(maker, meeting, was) { is_maker(maker, now.meetings[index], now) }
    }
  }
}

// Whether a start is before a meeting's place, and after that of the last held one before it.
spec fn is_in_the_row(start: Moment, meeting: Meeting, ledger: Ledger) -> Bool {
  start < meeting.invite.span.start and every other in ledger.meetings {
    not (stand_together(meeting, other, ledger)
      and other.status == :held
      and start <= other.invite.span.start < meeting.invite.span.start)
  }
}

// A meeting's own bumps, and if it's unsettled, those of its marked series that lead up to it.
pub spec fn in_a_row(index: Int, ledger: Ledger) -> Int {
  meeting = ledger.meetings.get(index) else return 0
  if meeting.status is not (:on_track | :owed) { return meeting.bumps() }
  meeting.bumps()
    + range_list(0, ledger.meetings.size).sum(position => share_of(position, index, ledger))
}

// How many of the bumps at one position count for the meeting at another.
spec fn share_of(position: Int, index: Int, ledger: Ledger) -> Size {
  meeting = ledger.meetings.get(index) else return 0
  other = ledger.meetings.get(position) else return 0
  if position == index or not stand_together(meeting, other, ledger) { return 0 }
  other.moves.count(move => move.is_bump() and is_in_the_row(move.from.start, meeting, ledger))
}

// The latest place before a meeting's own, among its series' occurrences that are accepted.
fn MarkedSeries.place_before(self, meeting: Meeting, accepts: pure fn(Meeting) -> Bool) -> Moment? {
  @occurrences(meeting)
    .filter_map(position => {
      other = @ledger.meetings[position]
      if other.place() < meeting.place() and accepts(other) { other.place() } else { none }
    })
    .max()
}

// How many of its series' other bumps a meeting counts.
pub fn MarkedSeries.bumps_before(self, index: Size) -> Int {
  claim @ledger.meetings[index].bumps() + result == in_a_row(index, @ledger)

  meeting = @ledger.meetings[index]
  if not meeting.is_open() { return 0 }
  last_held = @place_before(meeting, other => other.status == :held)
  prove every start: Moment {
    is_in_the_row(start, meeting, @ledger) == is_between(start, last_held, meeting.place())
  }

  occurrences = @occurrences(meeting)
  var bumps = 0
  for done, position in occurrences {
    invariant bumps == occurrences[..done].sum(passed => share_of(passed, index, @ledger))

    if position == index { continue }
    bumps += @ledger.meetings[position].moves.count(
      move => move.is_bump() and is_between(move.from.start, last_held, meeting.place())
    )
  }

  proof only_its_series_counts(index, @ledger)
  bumps
}

fn is_between(start: Moment, after: Moment?, before: Moment) -> Bool {
  start < before and start > (after else return true)
}

proof fn only_its_series_counts(index: Size, ledger: Ledger) {
  require index < ledger.meetings.size

  spec size = ledger.meetings.size
  claim range_list(0, size).sum(position => share_of(position, index, ledger))
    == if ledger.meetings[index].series is some(series) and ledger.standing.has(series) {
      positions_in(series, ledger, size).sum(position => share_of(position, index, ledger))
    } else {
      0
    }
}

pub fn MarkedSeries.bumps_in_a_row(self, index: Size) -> Int {
  claim result == in_a_row(index, @ledger)

  @ledger.meetings[index].bumps() + @bumps_before(index)
}

spec fn is_to_be_held(meeting: Meeting, ledger: Ledger) -> Bool {
  meeting.status is :on_track | :owed and has_time(meeting, ledger)
}

pub spec fn is_next(next: Size?, meeting: Meeting, ledger: Ledger) -> Bool {
  is_earliest_cover(
    next,
    meeting,
    ledger,
    other => is_to_be_held(other, ledger) and not other.invite.is_declined_by_guests,
  )
}

// The position of the first occurrence that's still expected to take place and would do for this.
pub fn MarkedSeries.next(self, meeting: Meeting) -> Size? {
  claim is_next(result, meeting, @ledger)

  @earliest_cover(
    meeting,
    other => other.is_open() and @ledger.is_ahead(other) and not other.invite.is_declined_by_guests,
  )
}

spec fn precedes(other: Meeting, meeting: Meeting, ledger: Ledger) -> Bool {
  stand_together(meeting, other, ledger)
    and other.invite.span.start < meeting.invite.span.start
    and (other.status == :held or is_to_be_held(other, ledger))
}

pub spec fn is_previous(previous: Moment?, meeting: Meeting, ledger: Ledger) -> Bool {
  (previous is none or any other in ledger.meetings {
    precedes(other, meeting, ledger) and previous == other.invite.span.start
  })
    and every other in ledger.meetings {
      not precedes(other, meeting, ledger)
        or previous is some(place) and other.invite.span.start <= place
    }
}

// The place of the last occurrence before this one that's held or still to come.
pub fn MarkedSeries.previous(self, meeting: Meeting) -> Moment? {
  claim is_previous(result, meeting, @ledger)

  @place_before(
    meeting,
    other => other.status == :held or other.is_open() and @ledger.is_ahead(other),
  )
}
