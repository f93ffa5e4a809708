// All that's remembered about a calendar, and how each new export changes it.
import bytes { Bytes }
import ./coverage { Coverage }
import ./export { Export, FixedEvent, Office }
import ./invite { Invite, Key, Side }
import ./likeness { Candidates }
import ./matching {
  Fate, Matching, has_partner, is_fitting, is_to_come, may_follow_series, mirrors, shares_a_guest,
}
import ./meeting {
  Meeting, heeds_guest, keeps_history, keeps_request, only_gains_notes, spends_request,
}
import ./overlaps { Busy, intersect, shows_overlap }
import ./refusal { Refusal }
import ./series_moves
import ./span { Span }
import ./standing { Standing, is_squared }

part ledger/corrections, ledger/old_formats

// A series may never end, so it's spelled out this far past each export.
pub const horizon = 366 * 24h

// Meetings are never removed or reordered, so a position names one for good.
pub type Ledger {
  pub readonly exported: Moment? = none,  // When the latest export was made.
  pub readonly fixed: List<FixedEvent> = [],
  pub readonly meetings: List<Meeting> = [],
  series_by_uid: Map<Text, Size> = Map(),    // The number of each series that has been seen.
  pub readonly standing: Set<Size> = Set(),  // The series that are marked as standing meetings.
  excepted: List<Invite> = [],               // The latest export's, if they were still to come.
}
  claim every method { @meetings.size >= old @meetings.size }
  // Only these methods can end a debt. One that's made up can still come back.
  claim every method except [sync, mark_held, drop, link, make_up] {
    every index, was in old @meetings { was.status != :owed or @meetings[index].status == :owed }
  }
  claim every method except [sync, mark_held, drop, link] {
    every index, was in old @meetings { not was.is_debt() or @meetings[index].is_debt() }
  }
  // Only the assistant can change what a meeting's history says, or the limit that it was given.
  claim every method except [attribute_move] {
    every index, was in old @meetings { keeps_history(was, @meetings[index]) }
  }
  claim every method except [set_limit, link] {
    every index, was in old @meetings { @meetings[index].own_limit == was.own_limit }
  }
  claim every method {
    every index, was in old @meetings { heeds_guest(was, @meetings[index]) }
  }
  // Only the assistant can take a guest's request back.
  claim every method except [expect_guest_move] {
    every index, was in old @meetings { keeps_request(was, @meetings[index]) }
  }
  // It only excuses one change. `link` may hand over another that was made for the new booking.
  claim every method except [link] {
    every index, was in old @meetings { spends_request(was, @meetings[index]) }
  }
  // An occurrence never leaves its series, and only the assistant marks or unmarks one.
  claim every method {
    every index, was in old @meetings {
      was.series is none or @meetings[index].series == was.series
    }
  }
  claim every method except [set_standing] { @standing == old @standing }

pub fn Ledger.new() -> Ledger { Ledger {} }

// The position of the meeting that the user knows by this number.
pub fn Ledger.find(self, number: Int) -> Size {
  claim if succeeds { result == number - 1 and result < @meetings.size }

  if not (1 <= number <= @meetings.size) {
    fail Refusal { message: "there's no meeting #{number}" }
  }

  number - 1
}

pub spec fn Ledger.has_most_bumped_first(self, indexes: [Size]) -> Bool {
  every later in 0..indexes.size {
    every earlier in 0..later {
      @meetings[indexes[earlier]].bumps() >= @meetings[indexes[later]].bumps()
    }
  }
}

// The positions of the meetings that are owed: the most bumped first, and then the longest waiting.
pub fn Ledger.owed(self) -> List<Size> {
  claim every index, meeting in @meetings { result.has(index) == (meeting.status == :owed) }
  claim every index in result { index < @meetings.size }
  claim @has_most_bumped_first(result)

  var indexes = List<Size>()
  for index, meeting in @meetings {
    if meeting.status == :owed { indexes.push(index) }
  }

  indexes.sorted_by(index => (-@meetings[index].bumps(), @meetings[index].first_due()))
}

// Whether the latest export was made after the meeting's time.
pub fn Ledger.has_passed(self, meeting: Meeting) -> Bool {
  @exported is some(exported) and meeting.invite.span.end <= exported
}

// Whether a meeting is booked for a time that hadn't passed by the latest export.
pub fn Ledger.is_ahead(self, meeting: Meeting) -> Bool {
  meeting.is_booked and not @has_passed(meeting)
}

// Whether a meeting is owed, and has no time that it could still be held at.
pub fn Ledger.needs_time(self, meeting: Meeting) -> Bool {
  meeting.status == :owed and not @is_ahead(meeting)
}

pub fn Ledger.is_standing(self, meeting: Meeting) -> Bool {
  meeting.series is some(series) and @standing.has(series)
}

// The stretch that an export made at this time has to be read for.
pub fn Ledger.window(self, exported: Moment) -> Span {
  Span { start: min(@exported else exported, exported), end: exported + horizon }
}

// What an export made at this time can tell us about, given the latest one.
pub fn Ledger.coverage(self, exported: Moment, starts: Moment?) -> Coverage {
  since = @exported else exported
  Coverage { previous: Span { start: since, end: since + horizon }, exported, starts }
}

// The times of the meetings that were under way when the latest export was made.
pub fn Ledger.under_way(self) -> List<Span> {
  exported = @exported else return []
  @meetings.filter_map(meeting => {
    booking = meeting.invite.span
    if meeting.is_booked and booking.start < exported < booking.end { booking } else { none }
  })
}

// The keys of the occurrences that are still to come, and aren't at their regular times.
pub fn Ledger.moved_occurrences(self) -> List<Key> {
  @meetings.filter_map(meeting => {
    invite = meeting.invite
    is_moved = invite.key.occurrence is not none and not invite.is_at_regular_time()
    if is_moved and @is_ahead(meeting) { invite.key } else { none }
  })
}

// Whether the export leaves it in doubt that a meeting that was already owed took place. Any other
// event at its time does, unless it has the meeting's key, or is fixed and looks just like it.
fn casts_doubt_on(invite: Invite, export: Export) -> Bool {
  claim result == is_contested(invite, export)

  export.invites.any(
    other => other.span.overlaps(invite.span)
      and other.key != invite.key
      and not other.is_declined_by_guests
  )
    or export.fixed.any(
      event => event.span.overlaps(invite.span)
        and (event.title, event.span) != (invite.title, invite.span)
    )
    or export.outlying.any(taken => taken.overlaps(invite.span))
}

// Whether the export shows something else at this meeting's time. An event with the meeting's key
// isn't something else, and nor is a fixed one with its title and time.
spec fn is_contested(invite: Invite, export: Export) -> Bool {
  (any other in export.invites {
    intersect(other.span, invite.span)
      and not other.is_declined_by_guests
      and other.key != invite.key
  })
    or (any event in export.fixed {
      intersect(event.span, invite.span)
        and (event.title != invite.title or event.span != invite.span)
    })
    or any taken in export.outlying { intersect(taken, invite.span) }
}

// What an export has to show for a debt to be settled without the assistant's word.
spec fn is_shown_held(meeting: Meeting, export: Export, coverage: Coverage) -> Bool {
  meeting.status == :held
    and export.invites.has(meeting.invite)
    and meeting.invite.span.end <= coverage.exported
    and not meeting.invite.is_declined_by_guests
    and not is_contested(meeting.invite, export)
    and if meeting.invite.key.occurrence is not none and coverage.starts is some(first) {
      meeting.invite.span.end > first
    }
}

// Whose doing it is, going by the first export to show a meeting canceled at its start.
spec fn canceler(meeting: Meeting, export: Export) -> Side? {
  invite = meeting.invite
  if not meeting.is_booked or invite.canceled_by is not none { return invite.canceled_by }
  decliners = try export.canceled.get((invite.key, invite.span.start))
  if (every guest in invite.guests { decliners.has(guest.address) }) {
    Side.guests
  } else {
    Side.office
  }
}

spec fn guest_asked(meeting: Meeting, export: Export) -> Bool {
  meeting.expects_guest_move
    or meeting.invite.is_declined_by_guests
    or canceler(meeting, export) == :guests
    or (meeting.invite.is_run_by_guest and not export.declined.has(meeting.invite.key))
}

spec fn is_fair_change(was: Meeting, now: Meeting, export: Export, coverage: Coverage) -> Bool {
  (not was.is_debt()
      or now.status == :owed
      or now.status == was.status
      or is_shown_held(now, export, coverage))
    and now.bumps() <= was.bumps() + if guest_asked(was, export) { 0 } else { 1 }
}

spec fn keeps_its_start(was: Meeting, now: Meeting) -> Bool {
  was.is_booked and now.is_booked and now.invite.span.start == was.invite.span.start
}

// A meeting gains at most one move, and only if it has left the start that it had.
spec fn counts_a_move_once(was: Meeting, now: Meeting) -> Bool {
  now.moves.size == was.moves.size
    or (now.moves.size == was.moves.size + 1
      and was.is_booked
      and not keeps_its_start(was, now)
      and now.moves[was.moves.size].from == was.invite.span)
}

// Whatever overlaps it, a meeting that stays where it is gains no bump. And it doesn't become held
// where it has ever been booked over.
spec fn is_fair_to_booked_over(was: Meeting, now: Meeting) -> Bool {
  (not keeps_its_start(was, now) or now.bumps() == was.bumps())
    and (every start in was.booked_over_starts { now.booked_over_starts.has(start) })
    and (was.status == :held
      or now.status != :held
      or not now.booked_over_starts.has(now.invite.span.start))
}

// A meeting that the export should have shown is there, no later than it was, or else it's owed.
// The exception is an occurrence that may have gone along with its whole series.
spec fn is_accounted_for(was: Meeting, now: Meeting, export: Export, coverage: Coverage) -> Bool {
  is_due = was.is_booked
    and was.status is :on_track | :owed
    and was.invite.span.end > coverage.previous.start
    and not (coverage.starts is some(first) and was.invite.span.end <= first)
  is_kept = now.is_booked
    and export.invites.has(now.invite)
    and now.invite.span.start <= was.invite.span.start
  not is_due
    or is_kept
    or now.status == :owed
    or is_shown_held(now, export, coverage)
    or may_follow_series(was, export)
}

// An export that leaves out a day may leave out the exception that moved an occurrence or took it
// off, and the rule then gives its regular time again. This removes those from the export.
pub fn Ledger.remove_overruled(self, edit export: Export, coverage: Coverage) {
  claim if (old export).is_well_formed() { export.is_well_formed() }

  // Nothing is added, and nothing is removed but occurrences on the days that are left out.
  claim identical(export, Export { ..old export, invites: export.invites, fixed: export.fixed })
  claim every invite in export.invites { (old export).invites.has(invite) }
  claim every event in export.fixed { (old export).fixed.has(event) }
  claim every invite in (old export).invites {
    export.invites.has(invite)
      or invite.key.occurrence is not none
        and coverage.starts is some(first)
        and invite.span.end <= first
  }

  claim every event in (old export).fixed {
    export.fixed.has(event) or coverage.starts is some(first) and event.span.end <= first
  }

  var changed = Set<Key>()
  for meeting in @meetings {
    invite = meeting.invite
    if coverage.only_implies(invite) and not (meeting.is_booked and invite.is_at_regular_time()) {
      _ = changed.add(invite.key)
    }
  }

  overruled = export.invites.filter(
    invite => coverage.only_implies(invite)
      and invite.is_at_regular_time()
      and changed.has(invite.key)
  )
  export.invites.retain(invite => not overruled.has(invite))
  export.fixed.retain(
    event => not overruled.any(invite => event.meeting == invite.key and event.span == invite.span)
  )
}

spec fn is_cancellation_noted(meeting: Meeting, export: Export) -> Bool {
  meeting.invite.canceled_by == canceler(meeting, export)
}

fn note_cancellations(edit meetings: List<Meeting>, export: Export) {
  claim meetings.size == old meetings.size
  claim every index, was in old meetings {
    meetings[index].is_same_but_for_canceler(was)
      and meetings[index].invite.canceled_by == canceler(was, export)
  }

  for edit meeting in meetings {
    if not meeting.is_booked { continue }
    decliners = export.canceled.get((meeting.invite.key, meeting.invite.span.start)) else continue
    meeting.note_cancellation(decliners)
  }
}

fn note_overlap(edit meeting: Meeting, busy: Busy, coverage: Coverage) {
  is_overlapped = busy.overlaps(meeting.invite)
  if is_overlapped or not coverage.only_implies(meeting.invite) {
    meeting.note_overlap(is_overlapped)
  }
}

fn apply_fate(edit meeting: Meeting, fate: Fate, export: Export, busy: Busy, coverage: Coverage) {
  proved require busy.is_of(export) and is_cancellation_noted(meeting, export)
  claim is_fair_change(old meeting, meeting, export, coverage)
  claim is_fair_to_booked_over(old meeting, meeting)
  claim keeps_history(old meeting, meeting)
  claim counts_a_move_once(old meeting, meeting)
  claim heeds_guest(old meeting, meeting) and keeps_request(old meeting, meeting)
  claim spends_request(old meeting, meeting)
  claim meeting.own_limit == (old meeting).own_limit

  // A postponement that the guest didn't ask for does count.
  claim if (old meeting).is_booked
      and (fate is :removed and (old meeting).is_open()
        or fate is :found(_) and meeting.invite.span.start > (old meeting).invite.span.start)
      and not guest_asked(old meeting, export) {
    meeting.bumps() == (old meeting).bumps() + 1
  }

  // The meeting takes on the invite that it was paired with, and no other.
  claim match fate {
    :found(position) => meeting.is_booked and meeting.invite == export.invites[position]
    :followed(position) => if (old meeting).status == :on_track {
      meeting.is_booked == (old meeting).is_booked and meeting.invite == export.invites[position]
    }
    :unchanged => meeting == old meeting
    :left_out => meeting.invite == (old meeting).invite
    :removed => not meeting.is_booked and meeting.invite == (old meeting).invite
    :lapsed => meeting.invite == (old meeting).invite
      and ((old meeting).status != :on_track or not meeting.is_booked)
  }

  // What an export shows of a meeting's time is noted.
  claim if (fate is :found(_) or fate is :followed(_) and (old meeting).status == :on_track)
      and not (coverage.starts is some(first) and meeting.invite.span.end <= first) {
    is_overlap_noted(meeting, export)
  }

  // Seeing it again as it was changes nothing, until it's over.
  claim if fate is :found(_)
      and meeting.invite == (old meeting).invite
      and is_to_come(old meeting, coverage.exported)
      and is_overlap_noted(old meeting, export) {
    meeting == old meeting
  }

  // A meeting that had its time to itself is booked over if it has lost that by its end.
  spec start = (old meeting).invite.span.start
  spec was_clear = (old meeting).clear_starts.has(start)
  claim if (old meeting).status == :on_track
      and was_clear
      and keeps_its_start(old meeting, meeting)
      and meeting.invite.span.end <= coverage.exported
      and not meeting.invite.is_declined_by_guests
      and (fate is :left_out and (old meeting).is_overlapped
        or fate is :found(_) | :followed(_) and shows_overlap(export, meeting.invite)) {
    meeting.status == :owed and meeting.booked_over_starts.has(start)
  }

  // No other meeting is newly booked over.
  claim if meeting.booked_over_starts != (old meeting).booked_over_starts {
    (old meeting).status != :owed
      and (old meeting).clear_starts.has(meeting.invite.span.start)
      and meeting.is_overlapped
      and meeting.invite.span.end <= coverage.exported
  }

  // A debt does end if the export shows that the meeting took place.
  claim if fate is :found(_)
      and not (coverage.starts is some(first) and meeting.invite.span.end <= first)
      and meeting.invite.span.end <= coverage.exported
      and not meeting.invite.is_declined_by_guests
      and not is_contested(meeting.invite, export)
      and not meeting.booked_over_starts.has(meeting.invite.span.start) {
    meeting.status != :owed
  }

  // Nobody who is displaced is forgotten.
  claim if fate is :removed and (old meeting).is_booked and (old meeting).is_open() {
    meeting.status == :owed
  }

  // That goes for one that was settled too, since it evidently hasn't taken place.
  claim if fate is :found(_)
      and (old meeting).is_booked
      and meeting.invite.span.start > (old meeting).invite.span.start {
    meeting.status == :owed or is_shown_held(meeting, export, coverage)
  }

  is_declined = export.declined.has(meeting.invite.key)
  match fate {
    :unchanged => {}
    :found(position) => {
      invite = export.invites[position]

      // The executive turned down the old invitation, and this is a new one.
      if is_declined and meeting.is_booked and invite.span.start > meeting.invite.span.start {
        meeting.mark_missed()
      }

      meeting.see(invite)
      note_overlap(edit meeting, busy, coverage)
      is_doubtful = meeting.status == :owed
        and invite.span.end <= coverage.exported
        and (coverage.only_implies(invite) or casts_doubt_on(invite, export))
      if not is_doubtful { meeting.confirm(coverage.exported) }
    }
    :removed => meeting.remove(is_declined)
    :left_out => if meeting.status == :on_track { meeting.confirm(coverage.exported) }
    :followed(position) => if meeting.status == :on_track {
      meeting.follow_series(export.invites[position])
      note_overlap(edit meeting, busy, coverage)
      meeting.confirm(coverage.exported)
    }
    :lapsed => meeting.follow_series(none)
  }
}

// The invite that a meeting is booked with after this fate, unless that's old news.
fn booking_after(fate: Fate, meeting: Meeting, export: Export) -> read Invite? {
  match fate {
    :found(position) | :followed(position) => export.invites.get(position)
    :left_out => meeting.invite
    :unchanged | :removed | :lapsed => none
  }
}

// If its fate would leave a meeting owed with its time passed, returns the nearest of the
// `unclaimed` events from then on that looks like it, and notes what the old one showed.
fn find_sent_again(
  edit meeting: Meeting,
  fate: Fate,
  candidates: Candidates,
  unclaimed: Set<Size>,
  export: Export,
  busy: Busy,
  coverage: Coverage,
) -> Size? {
  proved require busy.is_of(export) and candidates.invites == export.invites
  proved require is_fitting(fate, meeting, export, coverage)
    and is_cancellation_noted(meeting, export)
  claim if result is none { meeting == old meeting } else { only_gains_notes(old meeting, meeting) }
  claim if result is some(position) {
    unclaimed.has(position)
      and is_fitting(:found(position), meeting, export, coverage)
      and booking_after(fate, old meeting, export) is some(passed)
      and passed.span.end <= min(coverage.exported, export.invites[position].span.start)
  }

  booking = try booking_after(fate, meeting, export)
  if booking.span.end > coverage.exported { return none }
  position = try candidates.nearest(
    booking,
    other => unclaimed.has(other) and export.invites[other].span.start >= booking.span.end,
  )

  var left = copy meeting
  apply_fate(edit left, fate, export, busy, coverage)
  if left.status != :owed { return none }
  meeting.note_old_event(left)
  position
}

// One meeting's search for its new event. All look for their own titles before any looks for a
// reworded one. A new event may leave its meeting owed in the past too, so that gets another round.
data Turn { round: Int = 0, is_reworded: Bool = false, index: Size }

fn comes_first(one: Turn, other: Turn) -> Bool {
  (one.round, one.is_reworded, one.index) < (other.round, other.is_reworded, other.index)
}

// Gives the meetings that were sent again their new events, which a series' occurrence never is.
fn pair_sent_again(
  edit meetings: List<Meeting>,
  edit matched: Matching,
  export: Export,
  busy: Busy,
  coverage: Coverage,
) {
  proved require busy.is_of(export) and matched.fits(meetings, export, coverage)
  proved require matched.shares_out(export.invites, coverage.exported)
  proved require every meeting in meetings { is_cancellation_noted(meeting, export) }
  claim matched.fits(meetings, export, coverage)
    and matched.shares_out(export.invites, coverage.exported)
  claim meetings.size == old meetings.size
  claim every index, was in old meetings { only_gains_notes(was, meetings[index]) }

  // No event is taken from another meeting.
  claim matched.added.size <= (old matched).added.size
  claim every position in matched.added { (old matched).added.has(position) }
  claim every index, fate in matched.fates {
    (fate == (old matched).fates[index] and meetings[index] == (old meetings)[index])
      or fate is :found(position)
        and (old matched).added.has(position)
        and export.invites[position].key.occurrence is none
  }

  singles = matched.added.filter(position => export.invites[position].key.occurrence is none)
  same_title = Candidates(export.invites, singles, :same_title)
  reworded = Candidates(export.invites, singles, :reworded)
  var unclaimed = Set.of(singles), turns = Heap<Turn>()
  for index, fate in matched.fates {
    if fate is not :unchanged { turns.push(Turn { index }, comes_first) }
  }

  while turns.pop(comes_first) is some(turn) {
    invariant every position in unclaimed {
      matched.added.has(position) and export.invites[position].key.occurrence is none
    }

    index = turn.index
    candidates = if turn.is_reworded { reworded } else { same_title }
    match find_sent_again(
      edit meetings[index],
      matched.fates[index],
      candidates,
      unclaimed,
      export,
      busy,
      coverage,
    ) {
      none => if not turn.is_reworded {
        turns.push(Turn { ..turn, is_reworded: true }, comes_first)
      }
      some(position) => {
        matched.reassign(index, position)
        _ = unclaimed.swap_remove(position)
        turns.push(Turn { round: turn.round + 1, index }, comes_first)
      }
    }
  }
}

fn first_seen(invite: Invite, busy: Busy, coverage: Coverage) -> Meeting {
  claim result.is_booked
    and result.invite == invite
    and result.moves.is_empty()
    and result.status != :owed
  claim if not coverage.only_implies(invite) {
    result.is_overlapped == busy.has_clash(invite)
      and (result.is_overlapped or result.clear_starts.has(invite.span.start))
  }

  var meeting = Meeting(invite)
  note_overlap(edit meeting, busy, coverage)
  meeting.confirm(coverage.exported)
  meeting
}

spec fn is_overlap_noted(meeting: Meeting, export: Export) -> Bool {
  meeting.is_overlapped == shows_overlap(export, meeting.invite)
    and (meeting.is_overlapped or meeting.clear_starts.has(meeting.invite.span.start))
}

// Whether the ledger's picture of the future is the one that this export gives.
pub spec fn Ledger.has_taken_in(self, export: Export) -> Bool {
  @exported is some(latest)
    and mirrors(@meetings, export, latest)
    and (every meeting in @meetings {
      not is_to_come(meeting, latest) or is_overlap_noted(meeting, export)
    })
    and (every meeting in @meetings { is_cancellation_noted(meeting, export) })
    and @fixed == export.fixed.filter(event => event.span.end > latest)
}

// Pairs the meetings with the events of a new export, and records what became of each.
pub fn Ledger.sync(edit self, export: Export, coverage: Coverage) {
  proved require coverage.previous.start == (@exported else coverage.exported)
  proved require coverage.previous.start <= coverage.exported
    and (coverage.starts else coverage.exported) <= coverage.exported
  proved require export.is_well_formed()

  // A debt only ends if the export shows that the meeting took place, with nothing else at its
  // time. A meeting gains at most one bump, and none if its guest asked.
  claim every index, was in old @meetings {
    is_fair_change(was, @meetings[index], export, coverage)
      and is_fair_to_booked_over(was, @meetings[index])
      and counts_a_move_once(was, @meetings[index])
  }

  // Nobody drops off the calendar unnoticed, or has their meeting replaced by someone else's.
  claim every index, was in old @meetings {
    now = @meetings[index]
    is_accounted_for(was, now, export, coverage)
      and (now.invite == Invite { ..was.invite, canceled_by: canceler(was, export) }
        or shares_a_guest(was.invite, now.invite))
  }

  // A meeting that's new has no history, and no debt.
  claim every index in (old @meetings.size)..@meetings.size {
    @meetings[index].moves.is_empty() and @meetings[index].status != :owed
  }

  // The planners will see all that the export has still to come.
  claim @exported == coverage.exported
  claim @has_taken_in(export)
  claim every event in export.fixed { event.span.end <= coverage.exported or @fixed.has(event) }

  // Taking the same export in again records no move and no meeting, however much later it is. If
  // it's no later, nothing changes at all.
  spec is_repeat = (old self).has_taken_in(export)
  claim if is_repeat {
    @meetings.size == old @meetings.size
      and every index, was in old @meetings { @meetings[index].moves == was.moves }
  }

  claim if is_repeat and old @exported == coverage.exported { self == old self }

  note_cancellations(edit @meetings, export)
  var matched = matching.match_meetings(@meetings, export, coverage)
  busy = Busy(export)
  pair_sent_again(edit @meetings, edit matched, export, busy, coverage)
  for index in 0..@meetings.size {
    apply_fate(edit @meetings[index], matched.fates[index], export, busy, coverage)
  }

  spec known = @meetings
  added = matched.added.map(position => first_seen(export.invites[position], busy, coverage))
  proof matching.shared_out_mirrors(known, added, matched, export, coverage.exported)
  @meetings += added
  @fixed = export.fixed.filter(event => event.span.end > coverage.exported)
  @exported = coverage.exported
}

// Withdraws the meetings that only came from an address that the office has since been given: those
// that had no other guest, and those that the executive has declined by that address.
pub fn Ledger.withdraw_misread(edit self, office: Office, export: Export) {
  claim @meetings.size == old @meetings.size and @exported == old @exported

  // No move is recorded, and no other meeting changes.
  claim every index, was in old @meetings {
    @meetings[index].moves == was.moves
      and (@meetings[index] == was
        or (every guest in was.invite.guests {
          office.executive.has(guest.address) or office.assistants.has(guest.address)
        })
        or export.declined.has(was.invite.key)
          and any guest in was.invite.guests { office.executive.has(guest.address) })
  }

  for edit meeting in @meetings {
    guests = meeting.invite.guests
    is_misread = guests.all(guest => office.has(guest.address))
      or export.declined.has(meeting.invite.key)
        and guests.any(guest => office.executive.has(guest.address))
    if is_misread and meeting.is_open() { meeting.withdraw() }
  }
}

// Gives each occurrence whose series has moved the key that it has in the export, so that a sync
// sees what was done to it there. What the export says of its old key still counts.
pub fn Ledger.follow_series_moves(edit self, edit export: Export, coverage: Coverage) {
  claim @meetings.size == old @meetings.size and @exported == old @exported
  claim identical(export, Export {
    ..old export,
    declined: export.declined,
    former_keys: export.former_keys,
  })

  // Only keys change, once any cancellation has been noted.
  claim every index, was in old @meetings {
    @meetings[index].is_same_but_for_key(was, canceler(was, old export))
  }

  keys = series_moves.new_keys(@meetings, @excepted, export, coverage)
  note_cancellations(edit @meetings, export)
  for index, key in keys {
    former = @meetings[index].invite.key
    export.former_keys[key] = former
    if export.declined.has(former) { _ = export.declined.add(key) }
    @meetings[index].set_key(key)
  }

  @excepted = export.excepted.filter(invite => invite.span.end > coverage.exported)
}

// Gives a new identifier to the series that has the most occurrences recognized under it. `before`
// has the meetings as they were before the export. One that went by itself says nothing of the
// rest.
pub fn Ledger.recognize_series(edit self, before: [Meeting], export: Export) {
  require before.size <= @meetings.size
  claim identical(self, Ledger { ..old self, series_by_uid: @series_by_uid })

  var recognized = Map<(Text, Size), Int>()
  for index, was in before {
    last = was.invite.key
    latest = @meetings[index].invite.key
    if last.occurrence is none or latest.occurrence is none or latest == last { continue }
    if export.struck_out.has(last) or export.gives_away(was.invite) { continue }
    if @series_by_uid.get(last.uid) is some(series) { recognized.increment((latest.uid, series)) }
  }

  for entry in recognized.entry_list().sorted_by(one => -one.value) {
    (uid, series) = entry.key
    _ = @series_by_uid.get_or_insert(uid, series)
  }
}

// Puts each occurrence that has no series yet in its event's.
pub fn Ledger.sort_into_series(edit self) {
  claim @exported == old @exported and @fixed == old @fixed and @meetings.size == old @meetings.size
  claim every index, was in old @meetings { @meetings[index].is_same_but_for_series(was) }

  for edit meeting in @meetings {
    if meeting.invite.key.occurrence is none { continue }
    unused = @series_by_uid.size
    series = @series_by_uid.get_or_insert(meeting.invite.key.uid, unused)
    meeting.join(series)
  }
}

// Makes up each debt that a held occurrence covers, and brings back those that none does any more.
pub fn Ledger.make_up(edit self) {
  claim is_squared(self)
  claim if is_squared(old self) { self == old self }

  // Nothing changes but whether each debt is made up, so nobody's bumps do.
  claim identical(self, Ledger { ..old self, meetings: @meetings })
  claim @meetings.size == old @meetings.size
  claim every index, was in old @meetings { @meetings[index].is_same_but_for_maker(was) }

  marked = Standing(self)
  makers = @meetings.map(meeting => marked.maker(meeting))
  for index, maker in makers { @meetings[index].make_up(maker) }
  proof standing.makers_stand(old self, self)
}
