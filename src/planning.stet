// The commands that propose times. They only advise, and change nothing.
import cli
import ./hours
import ./ledger { Ledger, horizon }
import ./refusal { Refusal }
import ./slots { Offer, Search }
import ./span { Span }
import ./storage { Saved }
import ./wording { Viewpoint, heading }

// The calendar is only known as far as the horizon.
pub type Days = Int where 1 <= it <= 366
type Choices = Int where it >= 1

pub data Suggest {
  days: Days = 14,       // how many days to search, from tomorrow
  choices: Choices = 2,  // how many slots to offer each meeting
}

pub Suggest is cli.Cli

// The time from now on for which the latest export says what's booked.
fn known_future(ledger: Ledger, view: Viewpoint) -> Span {
  exported = ledger.exported else fail Refusal { message: "no export has been synced yet" }
  Span.of(max(view.now, exported), exported + horizon)
    else fail Refusal { message: "the latest export is over a year old. Sync a new one first" }
}

// Guests need some notice, so the search starts tomorrow.
fn search_ahead(saved: Saved, days: Days, view: Viewpoint) -> Search {
  known = known_future(saved.ledger, view)
  today = view.zone.to_local(known.start).date
  start = view.zone.start_of_day(today.plus_days(1) else panic("it's before the year 9999"))
  end = view.zone.start_of_day(today.plus_days(1 + days) else panic("it's before the year 9999"))
  open = if Span.of(start, min(end, known.end)) is some(window) {
    saved.preferences.week.spans(window, view.zone)
  } else {
    []
  }

  Search { open, hours: hours.learn(saved.ledger, view.zone), zone: view.zone }
}

fn offer_lines(meeting: Size, offers: [Offer], search: Search, view: Viewpoint) -> List<Text> {
  slots = offers.filter(offer => offer.meeting == meeting).map(offer => offer.slot)
  if slots.is_empty() { return ["  No free slot was found. Try more --days."] }
  slots.map(slot => "  Offer {view.span(slot)} ({search.hours.risk(slot)}% risk of a bump)")
}

fn as_of(ledger: Ledger, view: Viewpoint) -> Text {
  "This goes by the export of {view.time(ledger.exported else panic("planning needs an export"))}."
}

pub fn suggest(saved: Saved, options: Suggest, view: Viewpoint) -> List<Text> {
  ledger = saved.ledger
  waiting = ledger.owed().filter(index => ledger.needs_time(ledger.meetings[index]))
  if waiting.is_empty() { return ["No meeting needs a new time."] }

  // A meeting gets at most one choice a day.
  search = search_ahead(saved, options.days, view)
  offers = search.offers(ledger, waiting, min(options.choices, options.days))
  var lines = List<Text>()
  for index in waiting {
    meeting = ledger.meetings[index]
    lines.push("{heading(index, meeting)}, {view.bumps(meeting)}")
    lines += offer_lines(index, offers, search, view)
  }

  lines + [as_of(ledger, view)]
}
