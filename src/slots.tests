import tzdata
import ./export { Export, FixedEvent }
import ./invite { Invite }
import ./samples { at, invite_at, span_at, take_in }

// Meetings of these lengths were all deleted from 10:00 on Tuesday the 2nd.
fn with_deleted(lengths: [Duration], busy: [Span]) -> Ledger {
  var ledger = Ledger()
  invites = List.filled_by(lengths.size, index => Invite {
    ..invite_at("02 10:00", "{index}"),
    span: span_at("02 10:00", lengths[index]),
  })

  take_in(edit ledger, Export { invites }, at("01 08:00"))
  take_in(
    edit ledger,
    Export { fixed: busy.map(one => FixedEvent { title: "Busy", span: one }) },
    at("01 09:00"),
  )
  ledger
}

fn offered(ledger: Ledger, open: [Span], choices: Int = 1) -> List<(Size, Moment)> {
  search = Search { open, hours: hours.learn(ledger, Zone.new_utc()), zone: Zone.new_utc() }
  needs = ledger.owed().map(meeting => Need { meeting })
  search.offers(ledger, needs, choices).map(offer => (offer.meeting, offer.slot.start))
}

test "an hour that gets overrun is passed over, unless the wait would be too long" {
  ledger = with_deleted([1h], [])
  expect offered(ledger, [span_at("09 09:30", 3h)]) == [(0, at("09 11:00"))]
  expect offered(ledger, [span_at("09 10:00"), span_at("24 10:00")]) == [(0, at("24 10:00"))]
  far = Span { start: at("24 10:00") + 21 * 24h, end: at("24 11:00") + 21 * 24h }
  expect offered(ledger, [span_at("09 10:00"), far]) == [(0, at("09 10:00"))]
}

test "the time that a meeting lost isn't offered again" {
  expect offered(with_deleted([1h], []), [span_at("02 10:00")]) == []
}

test "everyone gets a first choice before anyone gets a second, which is on another day" {
  open = [span_at("03 09:00", 8h), span_at("04 09:00")]
  expect offered(with_deleted([1h, 1h], []), open, choices: 2)
    == [(0, at("03 09:00")), (1, at("03 10:00")), (0, at("04 09:00"))]
}

test "each day of a year gives a meeting one choice, wherever the clocks change" {
  name = each("America/New_York", "America/Santiago", "Australia/Lord_Howe", "Africa/Cairo")
  place = tzdata.load(name) else panic("tzdata has it")
  ledger = with_deleted([15m], [])
  midnights = Date { year: 2027, month: 3, day: 1 }.through(Date { year: 2028, month: 3, day: 1 })
    .map(date => place.start_of_day(date))

  // These are the first or the last half hours of three days.
  is_early = each(true, false)
  for first in 0..midnights.size - 3 {
    open = midnights[first..first + 3].map(midnight => {
      start = if is_early { midnight } else { midnight - 30m }
      Span { start, end: start + 30m }
    })

    search = Search { open, hours: hours.learn(ledger, place), zone: place }
    offers = search.offers(ledger, [Need { meeting: 0 }], 4)
    expect open.map(day => offers.count(offer => day.contains(offer.slot))) == [1, 1, 1]
  }
}

type Minute = Int where 0 <= it < 240
type Minutes = Int where 1 <= it <= 120

test "a slot is found whenever there's room, even off the quarter hour" (
  events: List<(Minute, Minutes)>,
  length: Minutes,
) {
  morning = at("03 09:00")
  busy = events.map(((start, lasts)) => Span {
    start: morning + 1m * start,
    end: morning + 1m * (start + lasts),
  })

  var has_room = false
  for minute in 0..=240 - length {
    if events.all(((start, lasts)) => start + lasts <= minute or minute + length <= start) {
      has_room = true
    }
  }

  expect offered(with_deleted([1m * length], busy), [span_at("03 09:00", 4h)]).size
    == if has_room { 1 } else { 0 }
}
