// Tells whether anything overlaps a meeting, without a search of the whole calendar for each one.
import ./export { Export }
import ./invite { Invite, Key }
import ./span { Span }

// Time that's taken. `meeting` is there to tell a meeting's own booking from the others.
data Booking { span: Span, meeting: Key? }

fn Booking.clashes_with(self, invite: Invite) -> Bool {
  @span.overlaps(invite.span) and not (@span == invite.span and @meeting == invite.key)
}

// The bookings are in order of their starts, and `reach` has the latest end up to each of them.
pub type Busy { bookings: List<Booking>, reach: List<Moment> }

pub fn Busy.new(export: Export) -> Busy {
  var bookings = export.fixed.map(event => Booking { span: event.span, meeting: event.meeting })
    + export.outlying.map(taken => Booking { span: taken, meeting: none })
  for invite in export.invites {
    if not invite.is_declined_by_guests {
      bookings.push(Booking { span: invite.span, meeting: invite.key })
    }
  }

  bookings.sort_by(booking => booking.span.start)
  var reach = List<Moment>()
  for booking in bookings {
    reach.push(max(booking.span.end, reach.last() else booking.span.end))
  }

  Busy { bookings, reach }
}

// Whether another fixed event overlaps this meeting, or another meeting that isn't declined.
pub fn Busy.overlaps(self, invite: Invite) -> Bool {
  first = @reach.partition_point(end => end <= invite.span.start)
  for booking in @bookings[first..] {
    if booking.span.start >= invite.span.end { break }
    if booking.clashes_with(invite) { return true }
  }

  false
}
