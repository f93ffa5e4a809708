// All that's remembered about a calendar, and what can be asked of it. The parts in ledger/ have
// the steps of a sync, the assistant's corrections and the old saved formats.
import bytes { Bytes }
import ./by_itself
import ./coverage { Coverage }
import ./evidence { Evidence, Rekeying }
import ./export { Export, FixedEvent, Office }
import ./fairness {
  canceler, counts_a_move_once, is_accounted_for, is_cancellation_noted, is_fair_change,
  is_fair_to_booked_over, is_overlap_noted,
}
import ./fates { apply_fate, first_seen, note_cancellation, note_cancellations }
import ./invite { Invite, Key }
import ./matching { is_to_come, mirrors, shares_a_guest }
import ./meeting { Meeting, heeds_guest, keeps_history, keeps_request, spends_request }
import ./overlaps { Busy }
import ./refusal { Refusal }
import ./sent_again { pair_sent_again }
import ./series_moves
import ./span { Span }
import ./standing { MarkedSeries, is_squared }

part ledger/corrections, ledger/old_formats, ledger/sync_steps

// A series may never end, so it's spelled out this far past each export.
pub const horizon = 366 * 24h

// Meetings are never removed or reordered, so a position names one for good.
pub type Ledger {
  pub readonly exported: Moment? = none,  // When the latest export was made.
  pub readonly fixed: List<FixedEvent> = [],
  pub readonly meetings: List<Meeting> = [],
  series_by_uid: Map<Text, Size> = Map(),    // The number of each series that has been seen.
  pub readonly standing: Set<Size> = Set(),  // The series that are marked as standing meetings.
  excepted: List<Invite> = [],               // The latest export's, if they were still to come.
}
  claim every method { @meetings.size >= old @meetings.size }
  // Only these methods can end a debt. One that's made up can still come back.
  claim every method except [sync, mark_held, drop, link, make_up] {
    every index, was in old @meetings { was.status != :owed or @meetings[index].status == :owed }
  }
  claim every method except [sync, mark_held, drop, link] {
    every index, was in old @meetings { not was.is_debt() or @meetings[index].is_debt() }
  }
  // Only the assistant can change what a meeting's history says, or the limit that it was given.
  claim every method except [attribute_move] {
    every index, was in old @meetings { keeps_history(was, @meetings[index]) }
  }
  claim every method except [set_limit, link] {
    every index, was in old @meetings { @meetings[index].own_limit == was.own_limit }
  }
  claim every method {
    every index, was in old @meetings { heeds_guest(was, @meetings[index]) }
  }
  // Only the assistant can take a guest's request back.
  claim every method except [expect_guest_move] {
    every index, was in old @meetings { keeps_request(was, @meetings[index]) }
  }
  // It only excuses one change. `link` may hand over another that was made for the new booking.
  claim every method except [link] {
    every index, was in old @meetings { spends_request(was, @meetings[index]) }
  }
  // An occurrence never leaves its series, and only the assistant marks or unmarks one.
  claim every method {
    every index, was in old @meetings {
      was.series is none or @meetings[index].series == was.series
    }
  }
  claim every method except [set_standing] { @standing == old @standing }

pub fn Ledger.new() -> Ledger { Ledger {} }

// The position of the meeting that the user knows by this number.
pub fn Ledger.find(self, number: Int) -> Size {
  claim if succeeds { result == number - 1 and result < @meetings.size }

  if not (1 <= number <= @meetings.size) {
    fail Refusal { message: "there's no meeting #{number}" }
  }

  number - 1
}

pub spec fn Ledger.has_most_bumped_first(self, indexes: [Size]) -> Bool {
  every later in 0..indexes.size {
    every earlier in 0..later {
      @meetings[indexes[earlier]].bumps() >= @meetings[indexes[later]].bumps()
    }
  }
}

// The positions of the meetings that are owed: the most bumped first, and then the longest waiting.
pub fn Ledger.owed(self) -> List<Size> {
  claim every index, meeting in @meetings { result.has(index) == (meeting.status == :owed) }
  claim every index in result { index < @meetings.size }
  claim @has_most_bumped_first(result)

  var indexes = List<Size>()
  for index, meeting in @meetings {
    if meeting.status == :owed { indexes.push(index) }
  }

  indexes.sorted_by(index => (-@meetings[index].bumps(), @meetings[index].first_due()))
}

// Whether the latest export was made after the meeting's time.
pub fn Ledger.has_passed(self, meeting: Meeting) -> Bool {
  @exported is some(exported) and meeting.invite.span.end <= exported
}

// What `is_ahead` has to tell. Claims use this, so that they don't rest on that code.
pub spec fn has_time(meeting: Meeting, ledger: Ledger) -> Bool {
  meeting.is_booked
    and not (ledger.exported is some(exported) and meeting.invite.span.end <= exported)
}

// Whether a meeting is booked for a time that hadn't passed by the latest export.
pub fn Ledger.is_ahead(self, meeting: Meeting) -> Bool {
  meeting.is_booked and not @has_passed(meeting)
}

// Whether a meeting is owed, and has no time that it could still be held at.
pub fn Ledger.needs_time(self, meeting: Meeting) -> Bool {
  meeting.status == :owed and not @is_ahead(meeting)
}

pub fn Ledger.is_standing(self, meeting: Meeting) -> Bool {
  meeting.series is some(series) and @standing.has(series)
}

// Makes up each debt that a held occurrence covers, and brings back those that none does any more.
pub fn Ledger.make_up(edit self) {
  claim is_squared(self)
  claim if is_squared(old self) { self == old self }

  // Nothing changes but whether each debt is made up, so nobody's bumps do.
  claim identical(self, Ledger { ..old self, meetings: @meetings })
  claim @meetings.size == old @meetings.size
  claim every index, was in old @meetings { @meetings[index].is_same_but_for_maker(was) }

  marked = MarkedSeries(self)
  makers = @meetings.map(meeting => marked.maker(meeting))
  for index, maker in makers { @meetings[index].make_up(maker) }
  proof standing.makers_stand(old self, self)
}
