// How the occurrences of a series are paired, and which of them answers for a change to it.
part of matching

// Whether an occurrence was given a new key because its series has moved to another time.
fn Matcher.has_new_regular_time(self, meeting: Meeting) -> Bool {
  key = meeting.invite.key
  @rekeying.former_key(key).occurrence != key.occurrence
}

fn Matcher.is_in_known_series(self, invite: Invite) -> Bool {
  invite.key.occurrence is not none and @known_series.has(invite.key.uid)
}

// A series' regular occurrence is no replacement for one that was deleted by itself or earlier on.
// Nor is one that's only new because it has come within the horizon, or its own series has changed.
fn Matcher.may_replace(self, meeting: Meeting, invite: Invite) -> Bool {
  if invite.key.occurrence is none or invite.span.start == meeting.invite.span.start { return true }
  @coverage.should_show(meeting)
    and not by_itself.is_displaced(meeting.invite, @evidence())
    and invite.span.start < @coverage.previous.end
    and not @is_in_known_series(invite)
}

fn regular_distance(one: Invite, other: Invite) -> Duration {
  (one.regular_start() - other.regular_start()).abs()
}

// Pairs the occurrences of each series that has kept its identifier, and has new times.
fn Matcher.pair_within_series(edit self, vanished: [Size]) {
  proved require every index in vanished {
    index < @meetings.size and @coverage.expects(@meetings[index])
  }

  lost = vanished.filter(
    index => @meetings[index].is_open() and went_with_series(@meetings[index].invite, @evidence())
  )
  if lost.is_empty() { return }

  invites = @export.invites
  unpaired =
    @unpaired_ahead().filter(position => invites[position].span.start < @coverage.previous.end)
  own = unpaired
    .filter(position => @is_in_known_series(invites[position]))
    .group_by(position => invites[position].key.uid)
  if own.is_empty() { return }

  others = Candidates(
    invites,
    unpaired.filter(position => not @is_in_known_series(invites[position])),
    :reworded,
  )
  for uid, indexes in lost.group_by(index => @meetings[index].invite.key.uid) {
    if own.get(uid) is some(positions) { @pair_occurrences(indexes, positions, others) }
  }
}

// Gives each of one series' `lost` meetings the nearest of its new occurrences, in order. Those
// that can keep their starts choose first, and those that were put off from the past choose last.
fn Matcher.pair_occurrences(edit self, lost: [Size], positions: [Size], others: Candidates) {
  proved require every index in lost {
    index < @meetings.size and @coverage.expects(@meetings[index])
  }

  invites = @export.invites
  starts = Set.of(positions.map(position => invites[position].span.start))
  in_turn = lost.sorted_by(index => {
    last = @meetings[index].invite
    is_overdue = last.regular_start() + last.span.length() <= @coverage.previous.start
    (not starts.has(last.span.start), is_overdue, last.regular_start())
  })

  var spare = lost.size - positions.size
  for turn, index in in_turn {
    if @partners[index] is not none { continue }
    last = @meetings[index].invite
    free = positions.filter(other => not @is_paired[other] and last.has_any(invites[other].guests))
    position = free.min_by(other => {
      (invites[other].span.start != last.span.start, regular_distance(last, invites[other]))
    }) else continue

    // If the identifier only stayed with the later part of the series, the rest is elsewhere.
    gap = regular_distance(last, invites[position])
    is_split_off = spare > 0
      and in_turn.get(turn + 1) is some(next)
      and regular_distance(@meetings[next].invite, invites[position]) < gap
      and others.nearest(last, other => distance(last, invites[other]) < gap) is not none
    if is_split_off { spare -= 1 } else { @pair(index, position) }
  }
}

// The occurrences that went with one series share a queue, so that they stay in order.
fn Matcher.queue_up(self, lost: [Size]) -> List<List<Size>> {
  lost
    .group_by(index => {
      meeting = @meetings[index]
      alone: Size? = if went_with_series(meeting.invite, @evidence()) { none } else { index }
      (meeting.invite.key.uid, alone)
    })
    .values()
}

pub spec fn may_follow_series(meeting: Meeting, evidence: Evidence) -> Bool {
  meeting.status == :on_track
    and meeting.invite.key.occurrence is not none
    and not by_itself.is_displaced(meeting.invite, evidence)
}

// Only a meeting that still has to take place can be owed in another occurrence's stead.
spec fn answers_for(first: Meeting, other: Meeting, rekeying: Rekeying) -> Bool {
  first.status is :on_track | :owed
    and rekeying.former_key(first.invite.key).uid == rekeying.former_key(other.invite.key).uid
}

// Changing a whole series is one decision, so only the first open occurrence that it affects is
// displaced. Any that was already owed is still tracked by itself.
fn Matcher.excuse_later_occurrences(self, displaced: [Size], edit fates: List<Fate>) {
  proved require fates.size == @meetings.size and every index in displaced { index < fates.size }
  claim fates.size == old fates.size
  claim every index, fate in fates {
    fate == (old fates)[index]
      or (fate is :followed(_) | :lapsed
        and displaced.has(index)
        and fate.partner() == @partners[index]
        and may_follow_series(@meetings[index], @evidence()))
  }

  claim every index, fate in fates {
    fate == (old fates)[index] or any first in displaced {
      answers_for(@meetings[first], @meetings[index], @rekeying)
        and fates[first] == (old fates)[first]
    }
  }

  var answering = Map<Text, Size>()
  for index in displaced {
    invariant every uid, first in answering {
      displaced.has(first)
        and @meetings[first].is_open()
        and @rekeying.former_key(@meetings[first].invite.key).uid == uid
    }

    invariant every other, fate in fates {
      fate == (old fates)[other]
        or answering.get(@rekeying.former_key(@meetings[other].invite.key).uid) is some(first)
          and first != other
    }

    meeting = @meetings[index]
    former = @rekeying.former_key(meeting.invite.key)
    goes_along = went_with_series(meeting.invite, @evidence())

    // One that was then displaced by itself can answer for the series too, with the one bump.
    was_carried = former.occurrence == meeting.place() and not meeting.invite.is_at_regular_time()
    if not (meeting.is_open() and (goes_along or was_carried)) { continue }
    first = answering.get_or_insert(former.uid, index)
    if index == first or meeting.status != :on_track or not goes_along { continue }
    fates[index] = if @partners[index] is some(position) { :followed(position) } else { :lapsed }
  }
}
