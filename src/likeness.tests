import ./samples { invite_at }

// How a new meeting compares with "Q1 budget review" with Dana and Eli.
fn compare(title: Str, guests: Str) -> Str {
  gone = Traits.of(invite_at("02 10:00", title: "Q1 budget review", guests: "dana eli"))
  newer = Traits.of(invite_at("03 10:00", title: title, guests: guests))
  if gone.is_repeated_by(newer) { return "repeated" }
  if gone.is_reworded_by(newer) { "reworded" } else { "different" }
}

test compare {
  "RESCHEDULED: Q1 Budget Review", "eli dana" => "repeated"
  "Q1 budget review", "dana eli fay"          => "repeated"
  "Q1 budget review (new time)", "dana eli"   => "reworded"
  "Budget review", "dana eli"                 => "reworded"
  "Budget review", "dana eli fay"             => "different"
  "Q1 budget review", "dana"                  => "different"
  "Q2 budget review", "dana eli"              => "different"
  "!!!", "dana eli"                           => "different"
}
