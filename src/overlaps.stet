// Tells whether anything overlaps a meeting, without a search of the whole calendar for each one.
import ./export { Export }
import ./invite { Invite, Key }
import ./span { Span }

pub spec fn intersect(one: Span, other: Span) -> Bool {
  one.start < other.end and other.start < one.end
}

// Whether an export shows another fixed event at this meeting's time, or another meeting that its
// guests haven't all declined. A key can repeat, but not with the same span.
pub spec fn shows_overlap(export: Export, invite: Invite) -> Bool {
  (any event in export.fixed {
    intersect(event.span, invite.span)
      and (event.meeting != invite.key or event.span != invite.span)
  })
    or (any other in export.invites {
      intersect(other.span, invite.span)
        and not other.is_declined_by_guests
        and (other.key != invite.key or other.span != invite.span)
    })
    or any taken in export.outlying { intersect(taken, invite.span) }
}

// Time that's taken. `meeting` is there to tell a meeting's own booking from the others.
data Booking { span: Span, meeting: Key? }

fn Booking.clashes_with(self, invite: Invite) -> Bool {
  @span.overlaps(invite.span) and not (@span == invite.span and @meeting == invite.key)
}

// The bookings are in order of their starts, and `reach` has the latest end up to each of them.
pub type Busy { bookings: List<Booking>, reach: List<Moment> }
  claim @reach.size == @bookings.size
  claim every later in 0..@bookings.size {
    every earlier in 0..=later {
      @bookings[earlier].span.start <= @bookings[later].span.start
        and @bookings[earlier].span.end <= @reach[later]
    }
  }

pub spec fn Busy.has_clash(self, invite: Invite) -> Bool {
  any booking in @bookings { booking.clashes_with(invite) }
}

pub spec fn Busy.is_of(self, export: Export) -> Bool {
  every invite: Invite { @has_clash(invite) == shows_overlap(export, invite) }
}

pub fn Busy.new(export: Export) -> Busy {
  claim result.is_of(export)

  var bookings = export.fixed.map(event => Booking { span: event.span, meeting: event.meeting })
    + export.outlying.map(taken => Booking { span: taken, meeting: none })
  for invite in export.invites {
    if not invite.is_declined_by_guests {
      bookings.push(Booking { span: invite.span, meeting: invite.key })
    }
  }

  bookings.sort_by(booking => booking.span.start)
  var reach = List<Moment>()
  for booking in bookings {
    reach.push(max(booking.span.end, reach.last() else booking.span.end))
  }

  Busy { bookings, reach }
}

// Whether another fixed event overlaps this meeting, or another meeting that isn't declined.
pub fn Busy.overlaps(self, invite: Invite) -> Bool {
  claim result == @has_clash(invite)

  first = @reach.partition_point(end => end <= invite.span.start)
  for booking in @bookings[first..] {
    if booking.span.start >= invite.span.end { break }
    if booking.clashes_with(invite) { return true }
  }

  false
}
