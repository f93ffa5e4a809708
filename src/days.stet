// Where a day begins and ends in the office's zone. One that the clocks change on isn't 24 hours.
import time { Date }
import zone { Zone }
import ./span { Span }

pub fn start_of_day(moment: Moment, home: Zone) -> Moment {
  home.start_of_day(home.to_local(moment).date)
}

// The midnight that ends a moment's own day, or the day that's so many later.
pub fn end_of_day(moment: Moment, home: Zone, days_later: Size = 0) -> Moment {
  midnight_after(home.to_local(moment).date, home, days_later)
}

pub fn day_of(moment: Moment, home: Zone) -> Span {
  date = home.to_local(moment).date
  Span { start: home.start_of_day(date), end: midnight_after(date, home, 0) }
}

fn midnight_after(date: Date, home: Zone, days_later: Size) -> Moment {
  // No zone has rules for after the year 9999.
  next = date.plus_days(days_later + 1) else return home.start_of_day(date) + 24h * (days_later + 1)
  home.start_of_day(next)
}
