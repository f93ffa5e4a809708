// Whether a meeting with a new identifier looks like one that has gone. A wrong match would settle
// someone's debt with someone else's meeting, so this errs toward saying no.
import unicode
import ./invite { Invite }

// Words that people add to a title when they book a meeting again.
const filler: [Str; 8] = [
  "rescheduled", "resched", "rebooked", "moved", "postponed", "updated", "fw", "re",
]

// Each word has its count so far, so that "2 of 2" isn't a part of "1 of 2".
pub type Traits { words: Set<(Text, Int)>, guests: Set<Text> }

pub spec fn Traits.is_of(self, invite: Invite) -> Bool {
  every address: Text {
    @guests.has(address) == any guest in invite.guests { guest.address == address }
  }
}

// Letters, marks and numbers, unless they're invisible.
fn is_part_of_word(c: Char) -> Bool {
  unicode.category(c).label[0] is 'L' | 'M' | 'N' and not unicode.is_default_ignorable(c)
}

pub fn Traits.of(invite: Invite) -> Traits {
  claim result.is_of(invite)

  var spaced = ""
  for c in unicode.name_key(invite.title).chars {
    spaced.push_char(if is_part_of_word(c) { c } else { ' ' })
  }

  var words = Set<(Text, Int)>(), counts = Map<Text, Int>()
  for word in spaced.words() {
    if filler.has(word) { continue }
    edit count = counts.get_or_insert(word, 0)
    count += 1
    _ = words.add((word, count))
  }

  Traits { words, guests: Set.of(invite.guests.map(guest => guest.address)) }
}

// The title is the same, and none of the guests is missing.
pub fn Traits.is_repeated_by(self, newer: Traits) -> Bool {
  newer.guests.has_all(@guests) and newer.words == @words
}

// The guests are the same, and the title has only gained words or only lost them.
pub fn Traits.is_reworded_by(self, newer: Traits) -> Bool {
  if newer.guests != @guests or @words.is_empty() or newer.words.is_empty() { return false }
  newer.words.has_all(@words) or @words.has_all(newer.words)
}
