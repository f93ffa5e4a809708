// What a calendar export says about one meeting.
import ./span { Span }

// A calendar's own name for a meeting. In a repeating series, `occurrence` is the time that the
// series gave to this one, which stays the same if it's moved.
pub data Key { uid: Text, occurrence: Moment? = none }

// The address is in lower case, and is what identifies a guest.
pub data Guest { address: Text, name: Text }

pub data Invite {
  key: Key,
  title: Text,
  span: Span,
  guests: List<Guest>,
  is_run_by_guest: Bool = false,        // A guest is the organizer.
  is_declined_by_guests: Bool = false,  // Every guest has declined.
}

pub fn Invite.has_guest(self, address: Str) -> Bool {
  @guests.any(guest => guest.address == address)
}

// Whether this is an occurrence that starts when its series says.
pub fn Invite.is_at_regular_time(self) -> Bool { @key.occurrence == @span.start }
