// What a calendar export says about one meeting.
import bytes { Bytes }
import unicode
import ./span { Span }

// A calendar's own name for a meeting. In a repeating series, `occurrence` is the time that the
// series gave to this one, which stays the same if it's moved.
pub data Key { uid: Text, occurrence: Moment? = none }

// What a calendar writes for everyone who has no email address.
const no_address = "invalid:nomail"

// The address is in lower case, and is what identifies a guest. So for one who has none, it ends
// with their name.
pub data Guest { address: Text, name: Text }

// Takes the address as an export has it, in lower case.
pub fn Guest.new(address: Str, name: Str) -> Guest {
  if address != no_address { return Guest { address, name } }
  Guest { address: "{no_address} {unicode.name_key(name)}", name }
}

pub fn Guest.written_address(self) -> Str {
  if @address.starts_with("{no_address} ") { no_address } else { @address }
}

pub Guest is Bytes {
  version = 2

  // The first version kept every address as it was written.
  fn upgrade(take old: GuestV1) -> Guest { Guest(old.address, old.name) }
}

data GuestV1 { address: Text, name: Text }

pub GuestV1 is Bytes

// Whose doing a cancellation is.
pub type Side = office | guests

pub data Invite {
  key: Key,
  title: Text,
  span: Span,
  guests: List<Guest>,
  is_run_by_guest: Bool = false,  // A guest is the organizer.
  is_declined_by_guests: Bool = false,  // Every guest has declined.
  canceled_by: Side? = none,  // Going by the first export to show it canceled at this start.
  sequence: Int? = none,  // Its SEQUENCE. A ledger from before these were kept has none.
  has_own_guests: Bool = false,  // It's an occurrence, and they aren't those of its series.
}

// Whether the guests had all declined it, or did so by the time that it was canceled.
pub fn Invite.is_given_up_by_guests(self) -> Bool {
  @is_declined_by_guests or @canceled_by == :guests
}

pub fn Invite.has_guest(self, address: Str) -> Bool {
  @guests.any(guest => guest.address == address)
}

pub fn Invite.has_any(self, guests: [Guest]) -> Bool {
  guests.any(guest => @has_guest(guest.address))
}

// Whether this is an occurrence that starts when its series says.
pub fn Invite.is_at_regular_time(self) -> Bool { @key.occurrence == @span.start }

// When its series says that it starts, if it's in one.
pub fn Invite.regular_start(self) -> Moment { @key.occurrence else @span.start }
