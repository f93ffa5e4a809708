// Whether a meeting has been bumped as often as it may be. That goes for every meeting, and only
// one in a marked series has more bumps in a row than its own.
import ./ledger { Ledger }
import ./standing { MarkedSeries, in_a_row }

// `office_limit` is for the meetings that have no limit of their own.
pub type Limits { pub readonly marked: MarkedSeries, pub readonly office_limit: Size }

pub fn Limits.new(ledger: Ledger, office_limit: Size) -> Limits {
  Limits { marked: MarkedSeries(ledger), office_limit }
}

pub fn Limits.ledger(self) -> read Ledger { @marked.ledger }

pub spec fn is_at_limit(index: Int, ledger: Ledger, office_limit: Size) -> Bool {
  ledger.meetings.get(index) is some(meeting)
    and in_a_row(index, ledger) >= (meeting.own_limit else office_limit)
}

pub fn Limits.is_reached(self, index: Size) -> Bool {
  claim result == is_at_limit(index, @ledger(), @office_limit)

  @marked.bumps_in_a_row(index) >= (@ledger().meetings[index].own_limit else @office_limit)
}
