// Learns which hours of the week get overrun, from the meetings that were bumped or held in them.
import zone { Zone }
import ./ledger { Ledger }
import ./span { Span }

const hours_in_week = 7 * 24

pub data Record { bumped: Int = 0, held: Int = 0 }

pub fn Record.total(self) -> Int { @bumped + @held }

// There's a record for each local hour, from midnight on Monday.
pub type Hours { zone: Zone, records: List<Record>, overall: Record }

// The hours of the week that a span touches.
fn touched(place: Zone, span: Span) -> List<Size> {
  var hours = List<Size>(), moment = span.start
  while moment < span.end and moment < span.start + 1h * hours_in_week {
    local = place.to_local(moment)
    _ = hours.push_unique((local.date.weekday() - 1) * 24 + local.time.hour)
    moment += 1h - 1ms * (local.time.ms_since_midnight() % 3_600_000)
  }

  hours
}

// This starts from the meetings' histories each time, so a move that turns out to have been the
// guest's stops counting against its hour.
pub fn learn(ledger: Ledger, take place: Zone) -> Hours {
  var hours = Hours {
    zone: place,
    records: List.filled(hours_in_week, Record {}),
    overall: Record {},
  }

  for meeting in ledger.meetings {
    for move in meeting.moves {
      if move.is_bump() { hours.add(move.from, is_bump: true) }
    }

    if meeting.status == :held and meeting.is_booked and ledger.has_passed(meeting) {
      hours.add(meeting.invite.span, is_bump: false)
    }
  }

  hours
}

fn Record.add(edit self, is_bump: Bool) {
  if is_bump { @bumped += 1 } else { @held += 1 }
}

fn Hours.add(edit self, span: Span, is_bump: Bool) {
  for hour in touched(@zone, span) {
    @records[hour].add(is_bump)
    @overall.add(is_bump)
  }
}

// Monday is weekday 1.
pub fn Hours.record(self, weekday: Int, hour: Int) -> Record { @records[(weekday - 1) * 24 + hour] }

// An hour's own record is blended with this many meetings at the calendar's overall rate, so that
// one lucky meeting doesn't make an hour look safe.
const assumed_meetings = 3

// The chance that a meeting in an hour with this record gets bumped, in percent. The overall rate
// starts out at one in ten.
pub fn Hours.estimate(self, record: Record) -> Int {
  overall = 100 * (@overall.bumped + 1) / (@overall.total() + 10)
  (100 * record.bumped + assumed_meetings * overall) / (record.total() + assumed_meetings)
}

// A slot is as fragile as the worst hour that it touches.
pub fn Hours.risk(self, slot: Span) -> Int {
  touched(@zone, slot).map(hour => @estimate(@records[hour])).max() else panic("a span isn't empty")
}
