// The days and hours in which meetings may be suggested.
import time { TimeOfDay }
import zone { Zone }
import ./span { Span }
import ./zones { moment_in }

pub type Weekday = mon | tue | wed | thu | fri | sat | sun

pub data WorkingWeek {
  days: List<Weekday> = [:mon, :tue, :wed, :thu, :fri],
  starts: TimeOfDay = TimeOfDay { hour: 9, minute: 0, second: 0, ms: 0 },
  ends: TimeOfDay = TimeOfDay { hour: 17, minute: 0, second: 0, ms: 0 },
}

// The working hours that fall within the window, in order.
pub fn WorkingWeek.spans(self, window: Span, place: Zone) -> List<Span> {
  claim every hours in result { window.contains(hours) }

  var spans = List<Span>()
  for date in place.to_local(window.start).date.through(place.to_local(window.end).date) {
    if not @days.has(Weekday.all[date.weekday() - 1]) { continue }
    start = max(moment_in(place, date, @starts), window.start)
    end = min(moment_in(place, date, @ends), window.end)
    if start < end { spans.push(Span { start, end }) }
  }

  spans
}

pub fn WorkingWeek.describe(self) -> Text {
  hours = [@starts, @ends].map(clock => "{clock.hour.zero_pad(2)}:{clock.minute.zero_pad(2)}")
  "{hours.join("-")} on {@days.map(day => day.name).join(", ")}"
}
