// Whether a meeting with a new identifier looks like one that has gone. A wrong match would settle
// someone's debt with someone else's meeting, so this errs toward saying no.
import unicode
import ./invite { Invite }

// Words that people add to a title when they book a meeting again.
const filler: [Str; 8] = [
  "rescheduled", "resched", "rebooked", "moved", "postponed", "updated", "fw", "re",
]

pub type Traits { words: Set<Text>, guests: Set<Text> }

pub spec fn Traits.is_of(self, invite: Invite) -> Bool {
  every address: Text {
    @guests.has(address) == any guest in invite.guests { guest.address == address }
  }
}

pub fn Traits.of(invite: Invite) -> Traits {
  claim result.is_of(invite)

  var spaced = ""
  for c in unicode.name_key(invite.title).chars {
    spaced.push_char(if unicode.is_letter(c) or c.is_digit() { c } else { ' ' })
  }

  var words = Set<Text>()
  for word in spaced.words() {
    if not filler.has(word) { _ = words.add(word) }
  }

  Traits { words, guests: Set.of(invite.guests.map(guest => guest.address)) }
}

// The title is the same, and none of the guests is missing.
pub fn Traits.is_repeated_by(self, newer: Traits) -> Bool {
  newer.guests.has_all(@guests) and newer.words == @words
}

// The guests are the same, and the title has only gained words or only lost them.
pub fn Traits.is_reworded_by(self, newer: Traits) -> Bool {
  if newer.guests != @guests or @words.is_empty() or newer.words.is_empty() { return false }
  newer.words.has_all(@words) or @words.has_all(newer.words)
}
