// Reads a calendar export from the executive's side: which events are meetings, and which are
// fixed.
import unicode
import zone { Zone }
import ./ical { Component, Property }
import ./invite { Guest, Invite, Key }
import ./occurrences { Occurrence }
import ./span { Span }

// The addresses, in lower case, of the people who aren't guests.
pub data Office { executive: List<Text>, assistants: List<Text> }

// Time that's taken by something that we can't move. If that's a meeting, it has a key.
pub data FixedEvent { title: Text, span: Span, meeting: Key? = none }

// When an occurrence starts, whom it's a meeting with, and whether its series is with other people.
pub data Showing { start: Moment, guests: List<Guest>, has_own_guests: Bool }

// What was read from one file. A meeting that we can't move is in both `invites` and `fixed`.
pub data Export {
  invites: List<Invite> = [],
  fixed: List<FixedEvent> = [],
  struck_out: Set<Key> = Set(),        // Single occurrences that were deleted or declined.
  declined: Set<Key> = Set(),          // What the executive has declined, which is in neither list.
  itemized_series: Set<Text> = Set(),  // The UIDs of series that have occurrences but no rule.
  names_executive: Bool = false,
  outlying: List<Span> = [],  // Time that series take beyond the window, around the meetings there.
  // The addresses that have declined each canceled event, by its key and its start.
  canceled: Map<(Key, Moment), Set<Text>> = Map(),
  // Moved occurrences that are at their regular times, however far off.
  put_back: List<Invite> = [],
  // Each occurrence that's there, meeting or not, and each exception that's canceled.
  showings: Map<Key, Showing> = Map(),
  // The meetings that series' rules would give, but for an EXDATE or an exception.
  excepted: List<Invite> = [],
}

// Each invite has a guest and isn't canceled, and no two have the same key and the same time.
pub spec fn Export.is_well_formed(self) -> Bool {
  (every invite in @invites {
    not invite.guests.is_empty() and not @canceled.has((invite.key, invite.span.start))
  })
    and every later in 0..@invites.size {
      every earlier in 0..later {
        @invites[earlier].key != @invites[later].key
          or @invites[earlier].span != @invites[later].span
      }
    }
}

pub fn normal_address(address: Str) -> Text { unicode.lower(address.trim()).trim_prefix("mailto:") }

// Apple's calendar puts an account's id in the value, and the address in EMAIL.
fn as_guest(person: Property) -> Guest {
  is_mail = person.value.lower_ascii().starts_with("mailto:")
  address =
    normal_address(if is_mail { person.value } else { person.parameter("EMAIL") else person.value })
  name = (person.parameter("CN") else "").trim()
  Guest(address, if name.is_empty() { address } else { name })
}

fn address_of(person: Property) -> Text { as_guest(person).address }

pub fn Office.has(self, address: Str) -> Bool {
  @executive.has(address) or @assistants.has(address)
}

fn Office.is_executive(self, person: Property) -> Bool { @executive.has(address_of(person)) }

fn Office.is_guest(self, person: Property) -> Bool {
  address = address_of(person)
  is_thing = person.has_parameter("CUTYPE", "ROOM") or person.has_parameter("CUTYPE", "RESOURCE")
  not (is_thing or address.is_empty() or @has(address))
}

fn has_declined(person: Property) -> Bool { person.has_parameter("PARTSTAT", "DECLINED") }

fn has_accepted(person: Property) -> Bool {
  person.has_parameter("PARTSTAT", "ACCEPTED") or person.has_parameter("PARTSTAT", "TENTATIVE")
}

// Whether some of these attendees have declined, and none of `expected` is left. An organizer
// needn't be among the attendees, and is expected unless they've declined there.
fn is_turned_down(attendees: [Property], expected: [Property]) -> Bool {
  declining = Set.of(attendees.filter(has_declined).map(address_of))
  not declining.is_empty()
    and expected.all(person => declining.has(address_of(person)) and not has_accepted(person))
}

// The addresses of the attendees who have declined, and aren't also listed as coming.
fn decliners(attendees: [Property]) -> Set<Text> {
  Set.of(attendees.filter(has_declined).map(address_of))
    .difference(Set.of(attendees.filter(has_accepted).map(address_of)))
}

fn guests_among(people: [Property]) -> List<Guest> {
  var guests = people.map(as_guest)
  guests.sort_by(guest => guest.address[..])
  guests.dedup_by(guest => guest.address[..])
  guests
}

fn Office.has_declined(self, attendees: [Property], organizers: [Property]) -> Bool {
  replies = attendees.filter(person => @is_executive(person))
  hosting = organizers.filter(person => @is_executive(person))
  is_turned_down(replies, replies.filter(has_accepted) + hosting)
}

// Outlook leaves out of an exception what it shares with its series.
fn inherited(components: [Component], event: Size, series: Size?, name: Str) -> List<Property> {
  own = components[event].all(name)
  if own.is_empty() and series is some(position) { components[position].all(name) } else { own }
}

fn properties(components: [Component], occurrence: Occurrence, name: Str) -> List<Property> {
  inherited(components, occurrence.event, occurrence.series, name)
}

// Whom an event is a meeting with. That's nobody if the executive has declined it.
fn Office.guests_at(self, components: [Component], event: Size, series: Size?) -> List<Guest> {
  attendees = inherited(components, event, series, "ATTENDEE")
  organizers = inherited(components, event, series, "ORGANIZER")
  if @has_declined(attendees, organizers) { return [] }
  guests_among((attendees + organizers).filter(person => @is_guest(person)))
}

// Whether an exception's guests aren't those of its series.
fn Office.are_own(self, guests: [Guest], components: [Component], series: Size?) -> Bool {
  usual = @guests_at(components, series else return false, none)
  guests.map(guest => guest.address) != usual.map(guest => guest.address)
}

// What one occurrence puts on the executive's calendar. That's nothing if they've declined it.
data Entry {
  names_executive: Bool,
  is_declined: Bool = false,
  invite: Invite? = none,
  fixed: FixedEvent? = none,
  showing: Showing? = none,
}

fn Office.entry_for(self, components: [Component], occurrence: Occurrence) -> Entry {
  claim if result.invite is some(invite) {
    invite.key == occurrence.key and invite.span == occurrence.span and not invite.guests.is_empty()
  }

  attendees = properties(components, occurrence, "ATTENDEE")
  organizers = properties(components, occurrence, "ORGANIZER")
  var entry = Entry {
    names_executive: attendees.any(person => @is_executive(person))
      or organizers.any(person => @is_executive(person)),
    is_declined: @has_declined(attendees, organizers),
  }

  if entry.is_declined { return entry }

  title = properties(components, occurrence, "SUMMARY").first()?.text() else "(no title)"
  invited = attendees.filter(person => @is_guest(person))
  hosting = organizers.filter(person => @is_guest(person))
  guests: List<Guest> = if occurrence.is_all_day { [] } else { guests_among(invited + hosting) }
  has_own_guests = @are_own(guests, components, occurrence.series)
  if occurrence.key.occurrence is not none {
    entry.showing = Showing { start: occurrence.span.start, guests, has_own_guests }
  }

  is_meeting = not guests.is_empty()
  is_marked_fixed = properties(components, occurrence, "CATEGORIES").any(
    categories => categories.value.split(',')
      .any(category => category.trim().equals_no_case_ascii("FIXED"))
  )
  is_free = components[occurrence.event].has_value("TRANSP", "TRANSPARENT")
  if is_marked_fixed or (if is_meeting { not hosting.is_empty() } else { not is_free }) {
    meeting: Key? = if is_meeting { occurrence.key } else { none }
    entry.fixed = FixedEvent { title, span: occurrence.span, meeting }
  }

  if is_meeting {
    entry.invite = Invite {
      key: occurrence.key,
      title,
      span: occurrence.span,
      guests,
      is_run_by_guest: not hosting.is_empty(),
      is_declined_by_guests: is_turned_down(invited, invited + hosting),
      sequence: occurrence.sequence,
      has_own_guests,
    }
  }

  entry
}

fn Entry.takes_time(self) -> Bool {
  @fixed is not none or @invite is some(invite) and not invite.is_declined_by_guests
}

// The invites for these occurrences, of which an event that's there twice gives just the first.
fn Office.first_invites(self, components: [Component], occurrences: [Occurrence]) -> List<Invite> {
  var invites = List<Invite>(), seen = Set<Key>()
  for occurrence in occurrences {
    if seen.has(occurrence.key) { continue }
    entry = @entry_for(components, occurrence)
    if not entry.is_declined { _ = seen.add(occurrence.key) }
    if take entry.invite is some(invite) { invites.push(invite) }
  }

  invites
}

fn Export.add(edit self, components: [Component], occurrence: Occurrence, office: Office) {
  claim @invites == old @invites
    or (@invites.last() is some(added)
      and @invites == old @invites + [added]
      and added.key == occurrence.key
      and added.span == occurrence.span
      and not added.guests.is_empty())

  entry = office.entry_for(components, occurrence)
  if entry.names_executive { @names_executive = true }
  if entry.is_declined {
    _ = @declined.add(occurrence.key)
    if occurrence.series is not none { _ = @struck_out.add(occurrence.key) }
  }

  if take entry.showing is some(showing) { @showings[occurrence.key] = showing }
  if take entry.fixed is some(event) { @fixed.push(event) }
  if take entry.invite is some(invite) {
    @invites.push(invite)
    if occurrence.series is none and components[occurrence.event].get("RECURRENCE-ID") is not none {
      _ = @itemized_series.add(occurrence.key.uid)
    }
  }
}

// Series are spelled out within `window`. `begun` has the times of the meetings that were under way
// at its start, and `moved` the occurrences that weren't at their regular times. The invites are in
// order of their starts.
pub fn read(
  file: [u8],
  office: Office,
  home: Zone,
  window: Span,
  begun: [Span] = [],
  moved: [Key] = [],
) -> Export {
  claim if succeeds { result.is_well_formed() }

  components = ical.parse(file)
  expansion = occurrences.expand(components, home, window, begun, moved)
  var export = Export { struck_out: expansion.struck_out }, seen = Set<(Key, Span)>()
  for occurrence in expansion.occurrences {
    invariant export.is_well_formed() and export.canceled.is_empty()
    invariant every invite in export.invites { seen.has((invite.key, invite.span)) }

    if seen.add((occurrence.key, occurrence.span)) { export.add(components, occurrence, office) }
  }

  for one in expansion.canceled {
    attendees = inherited(components, one.event, one.series, "ATTENDEE")
    _ = export.canceled.get_or_insert((one.key, one.start), decliners(attendees))
    if one.series is none { continue }
    guests = office.guests_at(components, one.event, one.series)
    has_own_guests = office.are_own(guests, components, one.series)
    _ = export.showings.get_or_insert(one.key, Showing { start: one.start, guests, has_own_guests })
  }

  // A canceled copy of a meeting that's still there says nothing.
  for done, invite in export.invites {
    invariant every kept in export.invites[..done] {
      not export.canceled.has((kept.key, kept.span.start))
    }

    _ = export.canceled.swap_remove((invite.key, invite.span.start))
  }

  export.outlying = expansion.outlying.filter_map(
    one => if office.entry_for(components, one).takes_time() { one.span } else { none }
  )
  export.put_back = expansion.put_back.filter_map(one => office.entry_for(components, one).invite)
  export.excepted = office.first_invites(components, expansion.excepted)
  export.invites.sort_by(one => one.span.start)
  export
}
