// Finds the event with a new identifier that looks like a lost meeting. A wrong match would settle
// someone's debt with someone else's meeting, so this errs toward saying no.
import unicode
import ./invite { Invite }

// Words that people add to a title when they book a meeting again.
const filler: [Str; 8] = [
  "rescheduled", "resched", "rebooked", "moved", "postponed", "updated", "fw", "re",
]

// Each word has its count so far, so that "2 of 2" isn't a part of "1 of 2".
pub type Traits { words: Set<(Text, Int)>, guests: Set<Text> }

pub spec fn Traits.is_of(self, invite: Invite) -> Bool {
  every address: Text {
    @guests.has(address) == any guest in invite.guests { guest.address == address }
  }
}

// Letters, marks and numbers, unless they're invisible.
fn is_part_of_word(c: Char) -> Bool {
  unicode.category(c).label[0] is 'L' | 'M' | 'N' and not unicode.is_default_ignorable(c)
}

pub fn Traits.of(invite: Invite) -> Traits {
  claim result.is_of(invite)

  var spaced = ""
  for c in unicode.name_key(invite.title).chars {
    spaced.push_char(if is_part_of_word(c) { c } else { ' ' })
  }

  var words = Set<(Text, Int)>(), counts = Map<Text, Int>()
  for word in spaced.words() {
    if filler.has(word) { continue }
    edit count = counts.get_or_insert(word, 0)
    count += 1
    _ = words.add((word, count))
  }

  Traits { words, guests: Set.of(invite.guests.map(guest => guest.address)) }
}

// The title is the same, and none of the guests is missing.
pub fn Traits.is_repeated_by(self, newer: Traits) -> Bool {
  newer.guests.has_all(@guests) and newer.words == @words
}

// The guests are the same, and the title has only gained words or only lost them.
pub fn Traits.is_reworded_by(self, newer: Traits) -> Bool {
  if newer.guests != @guests or @words.is_empty() or newer.words.is_empty() { return false }
  newer.words.has_all(@words) or @words.has_all(newer.words)
}

// How alike two invites have to be.
pub type Pass = same_time | same_title | reworded

// Candidates are filed in order of time under each guest, and under their start if that has to
// match.
fn Pass.file_under(self, address: Str, start: Moment) -> (Text, Moment?) {
  (address, if self == :same_time { start } else { none })
}

// The invites that could be a lost meeting's new booking, at these `positions` among an export's.
pub type Candidates {
  pub readonly invites: [Invite],
  pub readonly positions: List<Size>,
  pass: Pass,
  traits: List<Traits>,
  filed: Map<(Text, Moment?), List<Size>>,
}
  claim @traits.size == @positions.size
  claim every index, position in @positions {
    position < @invites.size and @traits[index].is_of(@invites[position])
  }

pub fn Candidates.new(invites: [Invite], take positions: List<Size>, pass: Pass) -> Candidates {
  claim result.invites == invites and result.positions == old positions

  var filed = Map<(Text, Moment?), List<Size>>()
  for index, position in positions {
    invite = invites[position]
    for guest in invite.guests {
      filed.get_or_insert(pass.file_under(guest.address, invite.span.start), []).push(index)
    }
  }

  for _, edit indexes in filed {
    indexes.sort_by(index => invites[positions[index]].span.start)
  }

  traits = positions.map(position => Traits.of(invites[position]))
  Candidates { invites, positions, pass, traits, filed }
}

pub spec fn keeps_its_guests(lost: Invite, newer: Invite) -> Bool {
  not lost.guests.is_empty() and every guest in lost.guests {
    any invited in newer.guests { invited.address == guest.address }
  }
}

// The position of the nearest in time that looks like `lost`, of those that are accepted.
pub fn Candidates.nearest(self, lost: Invite, accepts: pure fn(Size) -> Bool) -> Size? {
  claim if result is some(position) {
    @positions.has(position) and accepts(position) and keeps_its_guests(lost, @invites[position])
  }

  guest = try lost.guests.first()
  filed = try @filed.get(@pass.file_under(guest.address, lost.span.start))
  traits = Traits.of(lost)
  later = filed.partition_point(index => @invites[@positions[index]].span.start < lost.span.start)

  // Each side is searched outward, as far as the best so far. In a tie, the first filed wins.
  var nearest: (Duration, Size)? = none
  for is_later in [true, false] {
    for step in 0..if is_later { filed.size - later } else { later } {
      index = filed[if is_later { later + step } else { later - 1 - step }]
      position = @positions[index]
      distance = (@invites[position].span.start - lost.span.start).abs()
      if nearest is some((best, _)) and (is_later or best < distance) { break }
      if not accepts(position) { continue }
      is_alike = traits.is_repeated_by(@traits[index])
        or @pass != :same_title and traits.is_reworded_by(@traits[index])
      if is_alike { nearest = (distance, position) }
    }
  }

  nearest.map(((_, position)) => position)
}
