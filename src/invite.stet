// What a calendar export says about one meeting.
import ./span { Span }

// A calendar's own name for a meeting. In a repeating series, `occurrence` is the time that the
// series gave to this one, which stays the same if it's moved.
pub data Key { uid: Text, occurrence: Moment? = none }

// The address is in lower case, and is what identifies a guest.
pub data Guest { address: Text, name: Text }

// Whose doing a cancellation is.
pub type Side = office | guests

pub data Invite {
  key: Key,
  title: Text,
  span: Span,
  guests: List<Guest>,
  is_run_by_guest: Bool = false,  // A guest is the organizer.
  is_declined_by_guests: Bool = false,  // Every guest has declined.
  canceled_by: Side? = none,  // Going by the first export to show it canceled at this start.
  sequence: Int? = none,  // Its SEQUENCE. A ledger from before these were kept has none.
}

// Whether the guests had all declined it, or did so by the time that it was canceled.
pub fn Invite.is_given_up_by_guests(self) -> Bool {
  @is_declined_by_guests or @canceled_by == :guests
}

pub fn Invite.has_guest(self, address: Str) -> Bool {
  @guests.any(guest => guest.address == address)
}

// Whether this is an occurrence that starts when its series says.
pub fn Invite.is_at_regular_time(self) -> Bool { @key.occurrence == @span.start }
