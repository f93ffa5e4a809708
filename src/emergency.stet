// Makes room for an emergency by moving the meetings that it would hurt least to move.
import ./ledger { Ledger }
import ./limits { Limits, is_at_limit }
import ./meeting { Meeting }
import ./slots { is_within }
import ./span { Span }

// What a move is judged by. `bumps_by_guest` is by address, over all meetings.
pub type Scales { pub readonly limits: Limits, now: Moment, bumps_by_guest: Map<Text, Int> }

pub fn Scales.new(take limits: Limits, now: Moment) -> Scales {
  var bumps_by_guest = Map<Text, Int>()
  for meeting in limits.ledger().meetings {
    for move in meeting.moves {
      if move.is_bump() {
        for guest in move.guests { bumps_by_guest.increment(guest.address) }
      }
    }
  }

  Scales { limits, now, bumps_by_guest }
}

// The most bumps that any one of its guests has had, in any meetings.
pub fn Scales.guest_bumps(self, meeting: Meeting) -> Int {
  meeting.invite.guests.filter_map(guest => @bumps_by_guest.get(guest.address)).max() else 0
}

pub fn Scales.is_short_notice(self, meeting: Meeting) -> Bool {
  meeting.invite.span.start < @now + 24h
}

// Putting off the same meeting again weighs most, then short notice, then a guest who has often
// been put off, and then the number of guests.
pub fn Scales.harm(self, index: Size) -> Int {
  meeting = @limits.ledger().meetings[index]
  if meeting.invite.is_declined_by_guests { return 1 }
  notice = if @is_short_notice(meeting) { 10 } else { 0 }
  bumps = @limits.marked.bumps_in_a_row(index)
  10 + 20 * bumps + notice + 5 * @guest_bumps(meeting) + 2 * meeting.invite.guests.size
}

pub fn Scales.may_move(self, index: Size) -> Bool {
  not @limits.is_reached(index) and @limits.ledger().meetings[index].place() >= @now
}

fn is_in_the_way(meeting: Meeting, slot: Span) -> Bool {
  meeting.is_booked and meeting.invite.span.overlaps(slot)
}

// The positions of the meetings that are booked in a slot.
pub fn in_the_way(ledger: Ledger, slot: Span) -> List<Size> {
  claim every index in result { index < ledger.meetings.size }
  claim every index, meeting in ledger.meetings {
    result.has(index) == (meeting.is_booked and meeting.invite.span.overlaps(slot))
  }

  var indexes = List<Size>()
  for index, meeting in ledger.meetings {
    if is_in_the_way(meeting, slot) { indexes.push(index) }
  }

  indexes
}

// A slot, and the positions of the meetings that have to leave it.
pub data Room { slot: Span, displaced: List<Size> }

// Whether a slot has a fixed event, a meeting at its bump limit, or one that has begun.
pub spec fn is_blocked(slot: Span, ledger: Ledger, bump_limit: Size, now: Moment) -> Bool {
  (any event in ledger.fixed { event.span.overlaps(slot) })
    or any index, meeting in ledger.meetings {
      meeting.is_booked
        and meeting.invite.span.overlaps(slot)
        and (is_at_limit(index, ledger, bump_limit) or meeting.invite.span.start < now)
    }
}

fn Scales.can_clear(self, slot: Span) -> Bool {
  // Nothing else rules a slot out.
  claim result == not is_blocked(slot, @limits.ledger(), @limits.office_limit, @now)

  ledger = @limits.ledger()
  ledger.fixed.all(event => not event.span.overlaps(slot))
    and in_the_way(ledger, slot).all(index => @may_move(index))
}

fn Scales.harm_of_clearing(self, slot: Span) -> Int {
  in_the_way(@limits.ledger(), slot).sum(index => @harm(index))
}

// The first of the slots that can be cleared with the least harm.
pub fn Scales.make_room(self, slots: [Span]) -> Room? {
  spec ledger = @limits.ledger()
  claim (result is none) == every slot in slots { not @can_clear(slot) }
  claim if result is some(room) {
    slots.has(room.slot)
      and (every event in ledger.fixed { not event.span.overlaps(room.slot) })
      and every index, meeting in ledger.meetings {
        room.displaced.has(index) == (meeting.is_booked and meeting.invite.span.overlaps(room.slot))
      }
  }

  // A meeting that's at its bump limit, or has already begun, is never proposed for moving.
  claim if result is some(room) {
    every index in room.displaced {
      index < ledger.meetings.size
        and not is_at_limit(index, ledger, @limits.office_limit)
        and ledger.meetings[index].invite.span.start >= @now
    }
  }

  claim if result is some(room) {
    every slot in slots {
      not @can_clear(slot) or @harm_of_clearing(room.slot) <= @harm_of_clearing(slot)
    }
  }

  best = try slots.filter(slot => @can_clear(slot)).min_by(slot => @harm_of_clearing(slot))
  Room { slot: best, displaced: in_the_way(@limits.ledger(), best) }
}

// Whether `better` starts no later than `slot`, and runs into nothing that `slot` doesn't.
pub spec fn is_no_worse(better: Span, slot: Span, ledger: Ledger) -> Bool {
  better.start <= slot.start
    and (every event in ledger.fixed {
      not event.span.overlaps(better) or event.span.overlaps(slot)
    })
    and every meeting in ledger.meetings {
      not is_in_the_way(meeting, better) or is_in_the_way(meeting, slot)
    }
}

// The slots of this length that are worth trying within the open hours, in order. Any other could
// start earlier, up to the end of some event, without running into anything more.
pub fn candidates(ledger: Ledger, open: [Span], length: Duration) -> List<Span> {
  require length > 0s
  claim every slot in result { is_within(slot, open) and slot.end == slot.start + length }
  claim every slot: Span {
    if is_within(slot, open) and slot.length() == length {
      any candidate in result { is_no_worse(candidate, slot, ledger) }
    }
  }

  var starts = open.map(hours => hours.start) + ledger.fixed.map(event => event.span.end)
  for meeting in ledger.meetings {
    if meeting.is_booked { starts.push(meeting.invite.span.end) }
  }

  starts.sort()
  starts.dedup()
  slots = starts.filter_map(start => Span.of(start, start + length))
  fitting = slots.filter(slot => open.any(hours => hours.contains(slot)))

  // A slot can slide back to the latest start at or before its own, since nothing ends in between.
  prove every hours in open { starts.has(hours.start) }
  prove every event in ledger.fixed { starts.has(event.span.end) }
  prove every meeting in ledger.meetings {
    not meeting.is_booked or starts.has(meeting.invite.span.end)
  }

  prove every slot: Span {
    if is_within(slot, open) and slot.length() == length {
      any candidate in fitting { is_no_worse(candidate, slot, ledger) }
    }
  } by {
    if starts.filter(start => start <= slot.start).max() is some(latest) {
      prove every start in starts { start > slot.start or start <= latest }
      if Span.of(latest, latest + length) is some(candidate) {
        prove fitting.has(candidate)
        prove is_no_worse(candidate, slot, ledger)
      }
    }
  }

  fitting
}
