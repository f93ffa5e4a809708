// Finds new times for meetings.
import time { Date }
import zone { Zone }
import ./days { day_of }
import ./hours { Hours }
import ./ledger { Ledger }
import ./needs { Need, are_in_turn }
import ./span { Span }

// `meeting` is a position in the ledger.
pub data Offer { meeting: Size, slot: Span }

// Where to look: the working hours, in order, and what's known about how well they hold.
pub data Search { open: List<Span>, hours: Hours, zone: Zone }

pub spec fn is_clear(slot: Span, busy: [Span]) -> Bool {
  every taken in busy { slot.end <= taken.start or taken.end <= slot.start }
}

pub spec fn is_within(slot: Span, spans: [Span]) -> Bool {
  any outer in spans { outer.start <= slot.start and slot.end <= outer.end }
}

pub spec fn is_free(slot: Span, ledger: Ledger) -> Bool {
  (every event in ledger.fixed { not slot.overlaps(event.span) })
    and every meeting in ledger.meetings {
      not (meeting.is_booked and slot.overlaps(meeting.invite.span))
    }
}

pub spec fn are_apart(offers: [Offer]) -> Bool {
  every later in 0..offers.size {
    every earlier in 0..later { not offers[earlier].slot.overlaps(offers[later].slot) }
  }
}

// What's left of the gaps once `taken` is cut out of them.
fn without(gaps: [Span], taken: Span) -> List<Span> {
  claim every gap in result { not gap.overlaps(taken) and is_within(gap, gaps) }
  claim every slot: Span {
    if is_within(slot, gaps) and not slot.overlaps(taken) { is_within(slot, result) }
  }

  var left = List<Span>()
  for gap in gaps {
    if gap.start < taken.start {
      left.push(Span { start: gap.start, end: min(gap.end, taken.start) })
    }

    if taken.end < gap.end {
      left.push(Span { start: max(gap.start, taken.end), end: gap.end })
    }
  }

  left
}

fn without_all(spans: [Span], busy: [Span]) -> List<Span> {
  claim every gap in result { is_clear(gap, busy) and is_within(gap, spans) }
  claim every slot: Span {
    if is_within(slot, spans) and is_clear(slot, busy) { is_within(slot, result) }
  }

  var gaps = copy spans
  for taken in busy {
    if gaps.any(gap => gap.overlaps(taken)) { gaps = without(gaps, taken) }
  }

  gaps
}

fn free_gaps(ledger: Ledger, open: [Span], reserved: [Span]) -> List<Span> {
  claim every gap in result {
    is_free(gap, ledger) and is_clear(gap, reserved) and is_within(gap, open)
  }

  claim every slot: Span {
    if is_within(slot, open) and is_free(slot, ledger) and is_clear(slot, reserved) {
      is_within(slot, result)
    }
  }

  fixed = ledger.fixed.map(event => event.span)
  booked = ledger.meetings.filter_map(meeting => if meeting.is_booked {
    meeting.invite.span
  } else {
    none
  })

  without_all(without_all(without_all(open, reserved), fixed), booked)
}

const step = 15m

// The slots of this length in a gap. They start on the quarter hour, unless none that does fits.
fn slots_in(gap: Span, length: Duration) -> List<Span> {
  proved require length > 0s
  claim every slot in result { gap.contains(slot) and slot.length() == length }
  claim if gap.length() >= length { not result.is_empty() }

  var slots = List<Span>(), start = gap.start.round_up(step)
  if gap.end - start < length { start = gap.start }
  while start < gap.end and gap.end - start >= length {
    slots.push(Span { start, end: start + length })
    start += step
  }

  slots
}

fn Search.date_of(self, span: Span) -> Date { @zone.to_local(span.start).date }

// Each day of waiting costs as much as one more percent of risk. A tie goes to the earlier slot.
fn Search.sturdiest(self, gaps: [Span], length: Duration) -> Span? {
  proved require length > 0s
  claim if result is some(slot) { is_within(slot, gaps) and slot.length() == length }
  claim if result is none {
    every gap in gaps { gap.length() < length }
  }

  first_day = @date_of(try gaps.first())
  var best: Span? = none, lowest_cost = 0
  for tried, gap in gaps {
    invariant best is not none or every passed in gaps[..tried] { passed.length() < length }

    days = time.days_between(first_day, @date_of(gap))
    if best is not none and days >= lowest_cost { break }
    for slot in slots_in(gap, length) {
      cost = days + @hours.risk(slot)
      if best is none or cost < lowest_cost {
        best = slot
        lowest_cost = cost
      }
    }
  }

  best
}

// Whether a slot is on a need's days, and at no time that any of its meetings has already lost.
pub spec fn is_acceptable(slot: Span, need: Need, ledger: Ledger) -> Bool {
  need.allows(slot) and every index, meeting in ledger.meetings {
    not need.is_for(index) or every move in meeting.moves { not slot.overlaps(move.from) }
  }
}

// Nor is a meeting offered two choices on the same day.
spec fn Search.suits(self, slot: Span, ledger: Ledger, need: Need, offers: [Offer]) -> Bool {
  is_acceptable(slot, need, ledger) and every offer in offers {
    offer.meeting != need.meeting or not slot.overlaps(day_of(offer.slot.start, @zone))
  }
}

fn Search.unsuitable(self, ledger: Ledger, need: Need, offers: [Offer]) -> List<Span> {
  claim every slot: Span {
    if @suits(slot, ledger, need, offers) { is_clear(slot, result) }
  }

  claim every index, meeting in ledger.meetings {
    not need.is_for(index) or every move in meeting.moves { result.has(move.from) }
  }

  var spans = ledger.meetings[need.meeting].moves.map(move => move.from)
  for other in need.also_for { spans += ledger.meetings[other].moves.map(move => move.from) }
  for offer in offers {
    if offer.meeting == need.meeting { spans.push(day_of(offer.slot.start, @zone)) }
  }

  spans
}

// The parts of the gaps that a need could be offered.
fn Search.suitable(self, gaps: [Span], ledger: Ledger, need: Need, offers: [Offer]) -> List<Span> {
  claim every gap in result { is_within(gap, gaps) and is_acceptable(gap, need, ledger) }
  claim every slot: Span {
    if is_within(slot, gaps) and @suits(slot, ledger, need, offers) { is_within(slot, result) }
  }

  on_its_days = gaps.filter_map(
    gap => Span.of(
      max(gap.start, need.earliest else gap.start),
      min(gap.end, need.latest else gap.end),
    )
  )
  without_all(on_its_days, @unsuitable(ledger, need, offers))
}

// Whether no further slot could be offered for this need, at any minute of the open hours.
pub spec fn Search.is_exhausted(
  self,
  ledger: Ledger,
  need: Need,
  reserved: [Span],
  offers: [Offer],
) -> Bool {
  every slot: Span {
    not (is_within(slot, @open)
      and is_free(slot, ledger)
      and is_clear(slot, reserved)
      and (every offer in offers { not slot.overlaps(offer.slot) })
      and @suits(slot, ledger, need, offers)
      and ledger.meetings.get(need.meeting) is some(meeting)
      and slot.length() == meeting.invite.span.length())
  }
}

pub spec fn count_for(meeting: Size, offers: [Offer]) -> Int {
  offers.count(offer => offer.meeting == meeting)
}

// Offers each of these needs up to `choices` slots, which can all be booked together. Earlier ones
// pick first, and every one gets a first choice before any gets a second.
pub fn Search.offers(
  self,
  ledger: Ledger,
  needs: [Need],
  choices: Int,
  reserved: [Span] = [],
) -> List<Offer> {
  proved require every need in needs { need.meeting < ledger.meetings.size }
  proved require are_in_turn(needs, ledger)
  claim are_apart(result)
  claim every offer in result {
    is_free(offer.slot, ledger) and is_clear(offer.slot, reserved) and is_within(offer.slot, @open)
  }

  claim every offer in result {
    offer.meeting < ledger.meetings.size
      and offer.slot.length() == ledger.meetings[offer.meeting].invite.span.length()
  }

  // Nobody is offered a time that they were moved out of, or one that's not on their days.
  claim every offer in result {
    any need in needs {
      need.meeting == offer.meeting and is_acceptable(offer.slot, need, ledger)
    }
  }

  // A meeting only gets fewer choices than were asked for if there's no room for another.
  claim every need in needs {
    count_for(need.meeting, result) >= choices or @is_exhausted(ledger, need, reserved, result)
  }

  free = free_gaps(ledger, @open, reserved)
  var gaps = copy free, offers = List<Offer>()
  for round in 0..choices {
    for turn, need in needs {
      invariant is_shared_out(free, gaps, offers)

      invariant every place, other in needs {
        count_for(other.meeting, offers) >= round + (if place < turn { 1 } else { 0 })
          or @is_exhausted(ledger, other, reserved, offers)
      }

      length = ledger.meetings[need.meeting].invite.span.length()
      slot = @sturdiest(@suitable(gaps, ledger, need, offers), length) else continue
      offers.push(Offer { meeting: need.meeting, slot })
      gaps = without(gaps, slot)
    }
  }

  offers
}

// The offers and the gaps that are left all come from the free time, and no offer overlaps any.
// No free time has been lost.
spec fn is_shared_out(free: [Span], gaps: [Span], offers: [Offer]) -> Bool {
  are_apart(offers)
    and (every gap in gaps { is_within(gap, free) })
    and (every offer in offers { is_within(offer.slot, free) and is_clear(offer.slot, gaps) })
    and every slot: Span {
      if is_within(slot, free) and (every offer in offers { not slot.overlaps(offer.slot) }) {
        is_within(slot, gaps)
      }
    }
}
