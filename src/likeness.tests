import ./samples { invite_at }

// How a new meeting compares with "Q1 budget review" with Dana and Eli.
fn compare(title: Str, guests: Str) -> Str {
  gone = Traits.of(invite_at("02 10:00", title: "Q1 budget review", guests: "dana eli"))
  newer = Traits.of(invite_at("03 10:00", title: title, guests: guests))
  if gone.is_repeated_by(newer) { return "repeated" }
  if gone.is_reworded_by(newer) { "reworded" } else { "different" }
}

test compare {
  "RESCHEDULED: Q1 Budget Review", "eli dana" => "repeated"
  "Q1 budget review", "dana eli fay"          => "repeated"
  "Q1 budget review (new time)", "dana eli"   => "reworded"
  "Budget review", "dana eli"                 => "reworded"
  "Budget review", "dana eli fay"             => "different"
  "Q1 budget review", "dana"                  => "different"
  "Q2 budget review", "dana eli"              => "different"
  "!!!", "dana eli"                           => "different"
}

fn are_alike(gone: Str, newer: Str) -> Bool {
  one = Traits.of(invite_at("02 10:00", title: gone))
  other = Traits.of(invite_at("03 10:00", title: newer))
  one.is_repeated_by(other) or one.is_reworded_by(other)
}

test are_alike {
  "Interview 1 of 2", "Interview 2 of 2"    => false
  "مقابلة ١", "مقابلة ٢"                    => false
  "दिन", "दान"                              => false
  "Lunch ❤\u{FE0F} Dana", "Lunch with Dana" => true
}
