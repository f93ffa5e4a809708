import ./samples { invite_at }

// How a new meeting compares with "Q1 budget review" with Dana and Eli.
fn compare(title: Str, guests: Str) -> Str {
  gone = Traits.of(invite_at("02 10:00", title: "Q1 budget review", guests: "dana eli"))
  newer = Traits.of(invite_at("03 10:00", title: title, guests: guests))
  if gone.is_repeated_by(newer) { return "repeated" }
  if gone.is_reworded_by(newer) { "reworded" } else { "different" }
}

test compare {
  "RESCHEDULED: Q1 Budget Review", "eli dana" => "repeated"
  "Q1 budget review", "dana eli fay"          => "repeated"
  "Q1 budget review (new time)", "dana eli"   => "reworded"
  "Budget review", "dana eli"                 => "reworded"
  "Budget review", "dana eli fay"             => "different"
  "Q1 budget review", "dana"                  => "different"
  "Q2 budget review", "dana eli"              => "different"
  "!!!", "dana eli"                           => "different"
}

fn are_alike(gone: Str, newer: Str) -> Bool {
  one = Traits.of(invite_at("02 10:00", title: gone))
  other = Traits.of(invite_at("03 10:00", title: newer))
  one.is_repeated_by(other) or one.is_reworded_by(other)
}

test are_alike {
  "Interview 1 of 2", "Interview 2 of 2"    => false
  "مقابلة ١", "مقابلة ٢"                    => false
  "दिन", "दान"                              => false
  "Lunch ❤\u{FE0F} Dana", "Lunch with Dana" => true
}

test "every letter, mark and number counts in a title" {
  for code in 0..0x3100 {
    c = Char.of(u32(code)) else continue
    is_written =
      unicode.category(c).label[0] is 'L' | 'M' | 'N' and not unicode.is_default_ignorable(c)
    if is_written { expect not are_alike("Plan x{c}", "Plan x") }
  }
}

type Word = one | two | three
type Title = List<Word> where 1 <= it.size <= 4

test "titles are alike if one has all of the other's words, as many times" (
  gone: Title,
  newer: Title,
) {
  gains = Word.all.map(word => newer.count(one => one == word) - gone.count(one => one == word))
  expect are_alike(gone.map(word => word.name).join(" "), newer.map(word => word.name).join(" "))
    == (gains.all(gain => gain >= 0) or gains.all(gain => gain <= 0))
}

type Hour = Int where 0 <= it <= 8

test "the nearest look-alike is found in any order, and the earlier in a tie" (
  from: Hour,
  events: List<(Hour, Bool, Bool)>,
) {
  invites = events.map(
    ((hour, is_alike, _)) => invite_at(
      "02 0{hour}:00",
      title: if is_alike { "Budget" } else { "Other" },
    )
  )
  positions = List.filled_by(events.size, position => Size(position))
  found = Candidates(invites, positions, :same_title)
    .nearest(invite_at("02 0{from}:00"), position => events[position].2)
  expect found == positions
    .filter(position => events[position].1 and events[position].2)
    .min_by(position => ((events[position].0 - from).abs(), events[position].0, position))
}
