// One meeting's history: what counts as a bump, and when the meeting is owed.
import bytes { Bytes }
import ./invite { Guest, Invite, Key, Side }
import ./span { Span }

// `lapsed` is for a meeting that was never displaced and needs no more tracking, such as a later
// occurrence of a series that was deleted. `made_up` has the position in the ledger of the
// occurrence that was held in this one's stead.
pub type Status = on_track | owed | held | dropped | lapsed | made_up(Size)

// One time that a meeting left its slot. After a deletion, `to` is none until it's booked again.
pub data Move { from: Span, to: Span?, guests: List<Guest>, is_by_guest: Bool }

pub fn Move.is_bump(self) -> Bool {
  claim if @is_by_guest { not result }
  claim if not @is_by_guest { result == not (@to is some(to) and to.start <= @from.start) }

  if @is_by_guest { return false }
  to = @to else return true
  to.start > @from.start
}

pub type Meeting {
  pub readonly invite: Invite,  // As it was last seen.
  pub readonly is_booked: Bool = true,
  pub readonly status: Status = :on_track,
  pub readonly moves: List<Move> = [],
  pub readonly expects_guest_move: Bool = false,
  pub readonly own_limit: Size? = none,      // In place of the office's bump limit.
  pub readonly is_overlapped: Bool = false,  // In the last export that showed it.
  // Where an export has shown nothing overlapping it.
  pub readonly clear_starts: List<Moment> = [],
  pub readonly booked_over_starts: List<Moment> = [],  // Where it was then booked over.
  pub readonly series: Size? = none,  // The ledger's number for the series that it's in.
  pub readonly is_own_debt: Bool = false,  // No other occurrence will do for it.
}
  // Only these methods can end a debt, and each of them says when it does. One that's made up can
  // still come back.
  claim every method except [confirm, mark_held, drop, make_up] {
    if old @status == :owed { @status == :owed }
  }
  claim every method except [confirm, mark_held, drop] {
    if old @is_debt() { @is_debt() }
  }
  // Only the assistant's word makes a meeting held at a start where it was booked over.
  claim every method {
    every start in old @booked_over_starts { @booked_over_starts.has(start) }
  }
  claim every method except [mark_held] {
    old @status == :held or @status != :held or not @booked_over_starts.has(@invite.span.start)
  }

pub Meeting is Bytes

// Whether the guests have given the meeting's time up: they asked to move it, or all declined it.
pub spec fn is_given_up(meeting: Meeting) -> Bool {
  meeting.expects_guest_move
    or meeting.invite.is_declined_by_guests
    or meeting.invite.canceled_by == :guests
}

// Whether a move would be the guest's. A guest who organizes the meeting is also taken to have
// asked, unless it's the executive who has declined or missed it.
pub spec fn guest_asked(meeting: Meeting, by_executive: Bool) -> Bool {
  is_given_up(meeting) or (meeting.invite.is_run_by_guest and not by_executive)
}

// Any new move is the guest's if they had given the time up, whoever made it.
pub spec fn heeds_guest(was: Meeting, now: Meeting) -> Bool {
  if is_given_up(was) {
    every position, move in now.moves { position < was.moves.size or move.is_by_guest }
  }
}

// Whether a meeting has been moved, taken off or booked again.
spec fn is_rescheduled(was: Meeting, now: Meeting) -> Bool {
  now.moves.size > was.moves.size or (now.is_booked and not was.is_booked)
}

// A guest's request stands until the meeting is rescheduled.
pub spec fn keeps_request(was: Meeting, now: Meeting) -> Bool {
  not was.expects_guest_move or now.expects_guest_move or is_rescheduled(was, now)
}

// It's then used up, so that it can't excuse a later move of the office's.
pub spec fn spends_request(was: Meeting, now: Meeting) -> Bool {
  not (now.expects_guest_move and is_rescheduled(was, now))
}

// Every earlier move is still there as it was, and so is every bump. The one change is that a
// deletion gets its new time when the meeting is booked again, which undoes its bump if that time
// is no later.
pub spec fn keeps_history(was: Meeting, now: Meeting) -> Bool {
  is_rebooked = not was.is_booked and now.is_booked
  is_given_back = is_rebooked
    and was.moves.last() is some(deletion)
    and deletion.to is none
    and now.invite.span.start <= deletion.from.start
  now.moves.size >= was.moves.size
    and (every position, move in was.moves {
      now.moves[position] == move
        or (is_rebooked
          and position == was.moves.size - 1
          and move.to is none
          and now.moves[position] == Move { ..move, to: now.invite.span })
    })
    and now.bumps() >= was.bumps() - if is_given_back { 1 } else { 0 }
}

// All that may have been added is that its guests declined, and where it was booked over.
pub spec fn only_gains_notes(was: Meeting, now: Meeting) -> Bool {
  identical(now, Meeting {
    ..was,
    invite: Invite { ..was.invite, is_declined_by_guests: now.invite.is_declined_by_guests },
    booked_over_starts: now.booked_over_starts,
  })
    and (now.invite.is_declined_by_guests or not was.invite.is_declined_by_guests)
    and every start in was.booked_over_starts { now.booked_over_starts.has(start) }
}

pub spec fn Meeting.is_same_but_for_canceler(self, was: Meeting) -> Bool {
  self == Meeting { ..was, invite: Invite { ..was.invite, canceled_by: @invite.canceled_by } }
}

pub spec fn Meeting.is_same_but_for_key(self, was: Meeting, canceled_by: Side?) -> Bool {
  self == Meeting { ..was, invite: Invite { ..was.invite, key: @invite.key, canceled_by } }
}

pub spec fn Meeting.is_same_but_for_series(self, was: Meeting) -> Bool {
  self == Meeting { ..was, series: @series }
}

pub spec fn Meeting.is_same_but_for_maker(self, was: Meeting) -> Bool {
  self == was or was.is_debt() and @is_debt() and self == Meeting { ..was, status: @status }
}

pub fn Meeting.new(take invite: Invite) -> Meeting { Meeting { invite } }

pub fn Meeting.bumps(self) -> Size {
  claim result == @moves.count(
    move => not move.is_by_guest and not (move.to is some(to) and to.start <= move.from.start)
  )

  @moves.count(move => move.is_bump())
}

pub fn Meeting.set_limit(edit self, limit: Size?) { @own_limit = limit }

pub fn Meeting.set_key(edit self, key: Key) { @invite.key = key }

// An occurrence stays in its first series, whatever event it's given later.
pub fn Meeting.join(edit self, series: Size?) {
  if @series is none { @series = series }
}

// The start that it has, or last had.
pub fn Meeting.place(self) -> Moment { @invite.span.start }

pub fn Meeting.first_due(self) -> Moment { (@moves.first()?.from else @invite.span).start }

// Whether the meeting still has to take place.
pub fn Meeting.is_open(self) -> Bool { @status is :on_track | :owed }

// Whether the meeting is owed, or would be if it weren't made up.
pub fn Meeting.is_debt(self) -> Bool { @status is :owed | :made_up(_) }

// Whether a move that's noticed now would be the guest's doing.
fn Meeting.is_guest_moving(self) -> Bool {
  @expects_guest_move or @invite.is_given_up_by_guests() or @invite.is_run_by_guest
}

fn Meeting.record_move(edit self, to: Span?, is_by_guest: Bool) {
  @moves.push(Move { from: @invite.span, to, guests: @invite.guests, is_by_guest })
  @expects_guest_move = false
}

// Notes that an export shows the meeting as `latest`. Putting off a meeting that was settled makes
// it owed again, since it evidently hasn't taken place. So does any change to one that was made up.
pub fn Meeting.see(edit self, take latest: Invite) {
  spec is_put_off = old @is_booked and (old latest).span.start > old @invite.span.start
  spec is_asked = guest_asked(old self, by_executive: false)
  claim @is_booked and @invite == old latest
  claim if is_put_off { @status == :owed }
  claim if is_put_off and not is_asked { @bumps() == old @bumps() + 1 }
  claim if is_asked or not is_put_off { @bumps() <= old @bumps() }
  claim if old @is_booked { @bumps() >= old @bumps() }

  if @is_debt() and not (@is_booked and latest == @invite) { @status = :owed }
  if not @is_booked {
    @expects_guest_move = false  // The request was for this booking, and not for the deletion.
    if @status != :owed {
      @status = :on_track
    } else if edit @moves.last() is some(deletion) and deletion.to is none {
      deletion.to = latest.span
    }
  } else if latest.span.start != @invite.span.start {
    @record_move(latest.span, @is_guest_moving())
    if latest.span.start > @invite.span.start { @status = :owed }
  }

  @invite = latest
  @is_booked = true
}

// Notes that the meeting is no longer on the calendar. If the executive declined it, that's a bump
// even though a guest is the organizer.
pub fn Meeting.remove(edit self, is_declined_by_executive: Bool) {
  spec is_displaced = old @is_booked and old @is_open()
  spec is_asked = guest_asked(old self, by_executive: is_declined_by_executive)
  claim not @is_booked
  claim if is_displaced { @status == :owed }
  claim @bumps() == old @bumps() + if is_displaced and not is_asked { 1 } else { 0 }

  if @is_booked and @is_open() {
    is_by_guest = if is_declined_by_executive {
      @expects_guest_move or @invite.is_given_up_by_guests()
    } else {
      @is_guest_moving()
    }

    @record_move(none, is_by_guest)
    @status = :owed
  }

  @is_booked = false
}

// Notes that an export shows the meeting canceled at its start, and declined by these addresses. A
// decline that only comes after the cancellation didn't cause it.
pub fn Meeting.note_cancellation(edit self, decliners: Set<Text>) {
  if @invite.canceled_by is not none { return }
  is_declined = @invite.guests.all(guest => decliners.has(guest.address))
  @invite.canceled_by = if is_declined { Side.guests } else { Side.office }
}

// Notes whether an export that shows the meeting has anything overlapping it.
pub fn Meeting.note_overlap(edit self, is_overlapped: Bool) {
  @is_overlapped = is_overlapped
  if not is_overlapped { _ = @clear_starts.push_unique(@invite.span.start) }
}

// Whether the meeting had its present time to itself, and lost it. That's remembered, since a
// meeting that's made longer is looked at again, and the overlap may have gone by then.
fn Meeting.is_booked_over(self) -> Bool {
  start = @invite.span.start
  @booked_over_starts.has(start)
    or (@status == :on_track and @is_overlapped and @clear_starts.has(start))
}

// Takes the meeting as held if it's over by the time of an export, or as owed if it was booked
// over.
pub fn Meeting.confirm(edit self, exported: Moment) {
  spec is_due = old @is_booked
    and old @is_open()
    and old @invite.span.end <= exported
    and not old @invite.is_declined_by_guests
  claim @status
    == if not is_due { old @status } else if old @is_booked_over() { :owed } else { :held }
  claim identical(self, Meeting {
    ..old self,
    status: @status,
    booked_over_starts: @booked_over_starts,
  })

  if not @is_booked or @invite.span.end > exported or @invite.is_declined_by_guests { return }
  if not @is_open() { return }
  if @is_booked_over() {
    @status = :owed
    _ = @booked_over_starts.push_unique(@invite.span.start)
  } else {
    @status = :held
  }
}

// Keeps what an export shows of the meeting's old event, when it has a newer one as well. `left` is
// the meeting as that old event would have left it.
pub fn Meeting.note_old_event(edit self, left: Meeting) {
  claim only_gains_notes(old self, self)
  claim every start in left.booked_over_starts { @booked_over_starts.has(start) }
  claim @invite.is_declined_by_guests
    == (old @invite.is_declined_by_guests
      or left.invite.is_declined_by_guests and left.invite.span.start == @invite.span.start)

  for start in left.booked_over_starts { _ = @booked_over_starts.push_unique(start) }
  if left.invite.is_declined_by_guests and left.invite.span.start == @invite.span.start {
    @invite.is_declined_by_guests = true
  }
}

// Follows a change to the meeting's whole series, which an earlier occurrence answers for. `latest`
// is none if the series no longer has this one. A meeting that's owed answers for itself.
pub fn Meeting.follow_series(edit self, take latest: Invite?) {
  claim @moves == old @moves

  if @status != :on_track { return }
  if latest is some(moved) {
    @invite = moved
  } else {
    @is_booked = false
    @status = :lapsed
  }
}

pub fn Meeting.mark_held(edit self) { @status = :held }

pub fn Meeting.drop(edit self) { @status = :dropped }

// Settles a debt by the occurrence at this position, or with none, leaves it owed.
pub fn Meeting.make_up(edit self, maker: Size?) {
  if not @is_debt() { return }
  @status = if maker is some(position) { :made_up(position) } else { :owed }
}

pub fn Meeting.reopen(edit self) {
  if @status is :made_up(_) { @is_own_debt = true }
  @status = :owed
}

// Notes that the meeting stayed on the calendar but didn't take place. That counts as our doing,
// as declining it would.
pub fn Meeting.mark_missed(edit self) {
  claim @status == :owed and not @is_booked

  @status = :owed
  @remove(true)
}

// Whether this could really be another meeting, recreated too differently to be recognized.
pub fn Meeting.can_stand_in(self) -> Bool {
  @is_booked and @moves.is_empty() and @status is :on_track | :held
}

// Stops tracking this meeting, since another has taken over its invite.
pub fn Meeting.give_way(edit self) {
  require @can_stand_in()

  @is_booked = false
  @status = :lapsed
}

// Takes the meeting off the calendar with no move, since it should never have been read as one.
pub fn Meeting.withdraw(edit self) {
  @is_booked = false
  if @status == :on_track { @status = :lapsed }
}

// Says whether the guest will have asked for the next move that's noticed.
pub fn Meeting.expect_guest_move(edit self, is_expected: Bool) { @expects_guest_move = is_expected }

// Says whether the guest asked for a move that was already noticed.
pub fn Meeting.attribute_move(edit self, index: Size, is_by_guest: Bool) {
  require index < @moves.size
  claim @moves.size == old @moves.size
  claim if is_by_guest { not @moves[index].is_bump() }
  claim every other in 0..@moves.size { other == index or @moves[other] == (old @moves)[other] }

  @moves[index].is_by_guest = is_by_guest
}
