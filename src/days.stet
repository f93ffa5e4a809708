// Where a day begins and ends in the office's zone. One that the clocks change on isn't 24 hours.
import zone { Zone }
import ./span { Span }

pub fn start_of_day(moment: Moment, home: Zone) -> Moment {
  home.start_of_day(home.to_local(moment).date)
}

// The midnight that ends a moment's own day, or the day that's so many later.
pub fn end_of_day(moment: Moment, home: Zone, days_later: Size = 0) -> Moment {
  match home.to_local(moment).date.plus_days(days_later + 1) {
    some(date) => home.start_of_day(date)
    // No zone has rules for after the year 9999.
    none => start_of_day(moment, home) + 24h * (days_later + 1)
  }
}

pub fn day_of(moment: Moment, home: Zone) -> Span {
  Span { start: start_of_day(moment, home), end: end_of_day(moment, home) }
}
