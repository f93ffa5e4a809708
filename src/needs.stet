// What the search for new times is asked for. A standing meeting's debts share one time, which
// falls between its neighbors in the series.
import zone { Zone }
import ./days { end_of_day, start_of_day }
import ./ledger { Ledger }
import ./span { Span }
import ./standing { MarkedSeries, in_a_row, is_next, is_previous, stand_together }

// One new time. Each number is a position in the ledger.
pub data Need {
  meeting: Size,
  also_for: List<Size> = [],  // The other debts that it will do for.
  next: Size? = none,         // The occurrence that it can be left for.
  earliest: Moment? = none,   // When it may start.
  latest: Moment? = none,     // When it has to be over.
}

pub spec fn Need.allows(self, slot: Span) -> Bool {
  (@earliest else slot.start) <= slot.start and slot.end <= (@latest else slot.end)
}

// A next that has itself been put off is all the new time that the series needs.
pub fn Need.wants_offers(self, ledger: Ledger) -> Bool {
  not (@next is some(next) and ledger.meetings[next].status == :owed)
}

// Whether a need's days are those between its meeting's neighbors, and after its own place if it's
// for other debts too. A debt of its own has none, and nor has a meeting that isn't in a marked
// series.
pub spec fn Need.is_bounded(self, ledger: Ledger, home: Zone) -> Bool {
  meeting = ledger.meetings.get(@meeting) else return false
  if meeting.is_own_debt {
    return @next is none and @earliest is none and @latest is none
  }

  is_next(@next, meeting, ledger)
    and @latest == @next.map(next => start_of_day(ledger.meetings[next].invite.span.start, home))
    and if @also_for.is_empty() {
      any previous: Moment? {
        is_previous(previous, meeting, ledger)
          and @earliest == previous.map(place => end_of_day(place, home))
      }
    } else {
      @earliest == end_of_day(meeting.invite.span.start, home)
    }
}

pub fn Need.new(index: Size, marked: MarkedSeries, home: Zone) -> Need {
  claim result.meeting == index and result.also_for.is_empty()
  claim result.is_bounded(marked.ledger, home)

  meeting = marked.ledger.meetings[index]
  if meeting.is_own_debt { return Need { meeting: index } }
  next = marked.next(meeting)
  Need {
    meeting: index,
    next,
    earliest: marked.previous(meeting).map(place => end_of_day(place, home)),
    latest: next.map(position => start_of_day(marked.ledger.meetings[position].place(), home)),
  }
}

// Debts share a new time if they're of the same kind.
type Kind = alone(Size) | shared(series: Size?, guests: List<Text>, next: Size?)

fn kind_of(index: Size, marked: MarkedSeries) -> Kind {
  spec debt = marked.ledger.meetings[index]
  claim match result {
    :alone(own) => own == index
    :shared(series, guests, next) => series == debt.series
      and stand_together(debt, debt, marked.ledger)
      and not debt.is_own_debt
      and guests == debt.invite.guests.map(guest => guest.address)
      and is_next(next, debt, marked.ledger)
  }

  meeting = marked.ledger.meetings[index]
  if meeting.is_own_debt or not marked.ledger.is_standing(meeting) { return :alone(index) }
  :shared(meeting.series, meeting.invite.guests.map(guest => guest.address), marked.next(meeting))
}

// Whether one debt's new time will do for another: both are in a marked series, with the same
// guests and the same next, and the other's place is no later.
pub spec fn Need.may_stand_for(self, index: Size, ledger: Ledger) -> Bool {
  ledger.meetings.get(@meeting) is some(listed)
    and ledger.meetings.get(index) is some(other)
    and stand_together(listed, other, ledger)
    and not listed.is_own_debt
    and not other.is_own_debt
    and other.invite.guests.map(guest => guest.address)
      == listed.invite.guests.map(guest => guest.address)
    and is_next(@next, other, ledger)
    and other.invite.span.start <= listed.invite.span.start
}

pub spec fn Need.is_for(self, index: Int) -> Bool { @meeting == index or @also_for.has(index) }

// One need for each kind among these debts, under the one with the latest place.
pub fn gather(debts: [Size], marked: MarkedSeries, home: Zone) -> List<Need> {
  claim every index: Size {
    debts.has(index) == any need in result { need.is_for(index) }
  }

  claim every need in result {
    need.is_bounded(marked.ledger, home)
      and every other in need.also_for { need.may_stand_for(other, marked.ledger) }
  }

  debts.group_by(index => kind_of(index, marked)).map((_, group) => for_all(group, marked, home))
}

fn for_all(group: [Size], marked: MarkedSeries, home: Zone) -> Need {
  proved require every one in group {
    every other in group { kind_of(one, marked) == kind_of(other, marked) }
  }

  claim every index: Size { group.has(index) == result.is_for(index) }
  claim result.is_bounded(marked.ledger, home)
  claim every other in result.also_for { result.may_stand_for(other, marked.ledger) }

  listed = group.max_by(index => (marked.ledger.meetings[index].place(), index))
    else panic("a group isn't empty")
  need = Need(listed, marked, home)
  also_for = group.filter(index => index != listed).sorted()
  if also_for.is_empty() { return need }

  // The new meeting will only make up those whose places are before it.
  Need { ..need, also_for, earliest: end_of_day(marked.ledger.meetings[listed].place(), home) }
}

pub spec fn are_in_turn(needs: [Need], ledger: Ledger) -> Bool {
  every later in 0..needs.size {
    every earlier in 0..later {
      in_a_row(needs[earlier].meeting, ledger) >= in_a_row(needs[later].meeting, ledger)
    }
  }
}

// Puts first the meetings with the most bumps in a row, and then the longest waiting.
pub fn in_turn(needs: [Need], marked: MarkedSeries) -> List<Need> {
  claim is_permutation(result, needs) and are_in_turn(result, marked.ledger)

  needs.sorted_by(need => {
    index = need.meeting
    (-marked.bumps_in_a_row(index), marked.ledger.meetings[index].first_due(), index)
  })
}
