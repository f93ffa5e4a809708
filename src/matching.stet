// Works out what became of each known meeting, by pairing it with an invite in a new export.
import ./by_itself { went_with_series }
import ./coverage { Coverage }
import ./evidence { Evidence, Rekeying }
import ./export { Export }
import ./invite { Invite, Key }
import ./likeness { Candidates, Pass }
import ./meeting { Meeting }

// A number is a position among the export's invites.
pub type Fate =
  | unchanged  // It was already over, or already off the calendar.
  | found(Size)
  | removed
  | left_out        // The export doesn't go back that far.
  | followed(Size)  // Its whole series moved, and an earlier occurrence answers for that.
  | lapsed          // The same, for a series that was deleted or thinned out.

pub spec fn Fate.partner(self) -> Size? {
  match self {
    :found(position) | :followed(position) => position
    :unchanged | :removed | :left_out | :lapsed => none
  }
}

// There's a fate for each meeting. `added` has the invites that are new meetings.
pub data Matching { fates: List<Fate>, added: List<Size> }

type Matcher {
  meetings: [Meeting],
  export: read Export,
  coverage: Coverage,
  rekeying: read Rekeying,
  known_series: Set<Text>,  // The UIDs of those that had occurrences still to come.
  partners: List<Size?>,    // For each meeting, its invite.
  is_paired: List<Bool>,    // For each invite.
}
  claim @partners.size == @meetings.size and @is_paired.size == @export.invites.size
  claim every index, partner in @partners {
    if partner is some(position) {
      position < @is_paired.size
        and @is_paired[position]
        and may_pair(@meetings[index], @export.invites[position], @coverage)
    }
  }
  claim every position, is_paired in @is_paired { not is_paired or @partners.has(position) }
  claim every later in 0..@partners.size {
    every earlier in 0..later {
      @partners[later] is none or @partners[earlier] != @partners[later]
    }
  }
  claim every method {
    @meetings == old @meetings
      and identical(@export, old @export)
      and @coverage == old @coverage
      and identical(@rekeying, old @rekeying)
  }
  // A pair is never undone.
  claim every method {
    every index, partner in old @partners { partner is none or @partners[index] == partner }
  }

fn Matcher.new(meetings: [Meeting], evidence: Evidence) -> Matcher {
  Evidence { export, coverage, rekeying } = evidence
  var known_series = Set<Text>()
  for meeting in meetings {
    key = rekeying.former_key(meeting.invite.key)
    if key.occurrence is not none and coverage.expects(meeting) { _ = known_series.add(key.uid) }
  }

  Matcher {
    meetings,
    export,
    coverage,
    rekeying,
    known_series,
    partners: List.filled(meetings.size, none),
    is_paired: List.filled(export.invites.size, false),
  }
}

fn Matcher.evidence(self) -> Evidence {
  Evidence { export: @export, coverage: @coverage, rekeying: @rekeying }
}

pub spec fn shares_a_guest(one: Invite, other: Invite) -> Bool {
  any guest in one.guests {
    any invited in other.guests { invited.address == guest.address }
  }
}

// What every pair has to have. Nothing more is learned about what's in the past in both exports.
spec fn may_pair(meeting: Meeting, invite: Invite, coverage: Coverage) -> Bool {
  shares_a_guest(meeting.invite, invite)
    and (coverage.expects(meeting) or coverage.was_ahead(invite))
}

fn Matcher.pair(edit self, meeting: Size, invite: Size) {
  proved require meeting < @partners.size and @partners[meeting] is none
  proved require invite < @is_paired.size and not @is_paired[invite]
  proved require may_pair(@meetings[meeting], @export.invites[invite], @coverage)

  @partners[meeting] = invite
  @is_paired[invite] = true
}

spec fn Matcher.could_pair_by_key(self, index: Int, position: Int) -> Bool {
  @partners.get(index) is some(none)
    and @is_paired.get(position) == false
    and @meetings.get(index) is some(meeting)
    and @export.invites.get(position) is some(invite)
    and meeting.invite.key == invite.key
    and may_pair(meeting, invite, @coverage)
}

// The positions of the invites that have no meeting yet.
fn Matcher.unpaired_by_key(self) -> Map<Key, List<Size>> {
  claim every key, positions in result {
    every position in positions {
      position < @export.invites.size and @export.invites[position].key == key
    }
  }

  claim every position, invite in @export.invites {
    @is_paired[position] or result.get(invite.key) is some(positions) and positions.has(position)
  }

  var by_key = Map<Key, List<Size>>()
  for position, invite in @export.invites {
    if not @is_paired[position] { by_key.get_or_insert(invite.key, []).push(position) }
  }

  by_key
}

// Pairs the meetings that still have their identifiers. If none of a meeting's guests is left, its
// slot was given to someone else, so that's no match.
fn Matcher.pair_by_key(edit self, accepts: pure fn(Meeting, Invite) -> Bool) {
  claim every index, partner in @partners {
    if partner is some(position) and (old @partners)[index] is none {
      @meetings[index].invite.key == @export.invites[position].key
        and accepts(@meetings[index], @export.invites[position])
    }
  }

  // No such pair is left over.
  claim every index, meeting in @meetings {
    every position, invite in @export.invites {
      not (@could_pair_by_key(index, position) and accepts(meeting, invite))
    }
  }

  by_key = @unpaired_by_key()
  for index in 0..@meetings.size {
    invariant every position, was_paired in old @is_paired {
      not was_paired or @is_paired[position]
    }

    invariant every done, partner in @partners {
      if partner is some(position) and (old @partners)[done] is none {
        @meetings[done].invite.key == @export.invites[position].key
          and accepts(@meetings[done], @export.invites[position])
      }
    }

    invariant every done in 0..index {
      every position, invite in @export.invites {
        not (@could_pair_by_key(done, position) and accepts(@meetings[done], invite))
      }
    }

    if @partners[index] is not none { continue }
    meeting = @meetings[index]
    candidates = by_key.get(meeting.invite.key) else continue
    chosen = candidates.first_where(position => {
      invite = @export.invites[position]
      not @is_paired[position]
        and accepts(meeting, invite)
        and (@coverage.expects(meeting) or @coverage.was_ahead(invite))
        and meeting.invite.guests.any(guest => invite.has_guest(guest.address))
    })

    if chosen is some(position) { @pair(index, position) }
  }
}

// The meetings that should have been in the export and weren't, or were only there because they
// have been given their series' new times as keys, earliest first.
fn Matcher.vanished(self) -> List<Size> {
  claim every index in result { index < @meetings.size }
  claim every index, meeting in @meetings {
    key = meeting.invite.key
    result.has(index)
      == ((@partners[index] is none or @rekeying.former_key(key).occurrence != key.occurrence)
        and @coverage.expects(meeting)
        and @coverage.includes(meeting.invite))
  }

  var indexes = List<Size>()
  for index, meeting in @meetings {
    if not @coverage.should_show(meeting) { continue }
    key = meeting.invite.key
    if @partners[index] is none or @rekeying.former_key(key).occurrence != key.occurrence {
      indexes.push(index)
    }
  }

  indexes.sorted_by(index => @meetings[index].invite.span.start)
}

// Older meetings drop out of exports without anyone having deleted them.
const recent = 7 * 24h

// The meetings that the export needn't show, and may have been booked again: those that are owed,
// and any that was lately taken as held but has been deleted since.
fn Matcher.awaiting_new_time(self) -> List<Size> {
  listed = Set.of(@export.invites.map(invite => invite.key))
  var owed = List<Size>(), erased = List<Size>()
  for index, meeting in @meetings {
    if @coverage.should_show(meeting) { continue }
    if meeting.status == :owed { owed.push(index) }

    // A rule's past occurrences aren't spelled out, so being unlisted doesn't show that one has
    // gone.
    invite = meeting.invite
    is_erased = (invite.key.occurrence is none or by_itself.is_deleted(invite.key, @export))
      and not listed.has(invite.key)
      and @coverage.includes(invite)
    is_recent = invite.span.end > @coverage.previous.start - recent
    if meeting.status == :held and meeting.is_booked and is_recent and is_erased {
      erased.push(index)
    }
  }

  owed + erased
}

fn Matcher.is_in_known_series(self, invite: Invite) -> Bool {
  invite.key.occurrence is not none and @known_series.has(invite.key.uid)
}

// A series' regular occurrence is no replacement for one that was deleted by itself or earlier on.
// Nor is one that's only new because it has come within the horizon, or its own series has changed.
fn Matcher.may_replace(self, meeting: Meeting, invite: Invite) -> Bool {
  if invite.key.occurrence is none or invite.span.start == meeting.invite.span.start { return true }
  @coverage.should_show(meeting)
    and not by_itself.is_displaced(meeting.invite, @evidence())
    and invite.span.start < @coverage.previous.end
    and not @is_in_known_series(invite)
}

// The positions of the invites that would be new meetings, as things stand.
fn Matcher.unpaired_ahead(self) -> List<Size> {
  claim every position in result { position < @export.invites.size }
  claim every position, invite in @export.invites {
    result.has(position) == (not @is_paired[position] and @coverage.was_ahead(invite))
  }

  claim every later in 0..result.size {
    every earlier in 0..later { result[earlier] < result[later] }
  }

  var positions = List<Size>()
  for position, invite in @export.invites {
    if not @is_paired[position] and @coverage.was_ahead(invite) { positions.push(position) }
  }

  positions
}

fn distance(one: Invite, other: Invite) -> Duration { (one.span.start - other.span.start).abs() }

fn regular_distance(one: Invite, other: Invite) -> Duration {
  (one.regular_start() - other.regular_start()).abs()
}

// Pairs the occurrences of each series that has kept its identifier, and has new times.
fn Matcher.pair_within_series(edit self, vanished: [Size]) {
  proved require every index in vanished {
    index < @meetings.size and @coverage.expects(@meetings[index])
  }

  lost = vanished.filter(
    index => @partners[index] is none
      and @meetings[index].is_open()
      and went_with_series(@meetings[index].invite, @evidence())
  )
  if lost.is_empty() { return }

  invites = @export.invites
  unpaired =
    @unpaired_ahead().filter(position => invites[position].span.start < @coverage.previous.end)
  own = unpaired
    .filter(position => @is_in_known_series(invites[position]))
    .group_by(position => invites[position].key.uid)
  if own.is_empty() { return }

  others = Candidates(
    invites,
    unpaired.filter(position => not @is_in_known_series(invites[position])),
    :reworded,
  )
  for uid, indexes in lost.group_by(index => @meetings[index].invite.key.uid) {
    if own.get(uid) is some(positions) { @pair_occurrences(indexes, positions, others) }
  }
}

// Gives each of one series' `lost` meetings the nearest of its new occurrences, in order. Those
// that can keep their starts choose first, and those that were put off from the past choose last.
fn Matcher.pair_occurrences(edit self, lost: [Size], positions: [Size], others: Candidates) {
  proved require every index in lost {
    index < @meetings.size and @coverage.expects(@meetings[index])
  }

  invites = @export.invites
  starts = Set.of(positions.map(position => invites[position].span.start))
  in_turn = lost.sorted_by(index => {
    last = @meetings[index].invite
    is_overdue = last.regular_start() + last.span.length() <= @coverage.previous.start
    (not starts.has(last.span.start), is_overdue, last.regular_start())
  })

  var spare = lost.size - positions.size
  for turn, index in in_turn {
    if @partners[index] is not none { continue }
    last = @meetings[index].invite
    free = positions.filter(other => not @is_paired[other] and last.has_any(invites[other].guests))
    position = free.min_by(other => {
      (invites[other].span.start != last.span.start, regular_distance(last, invites[other]))
    }) else continue

    // If the identifier only stayed with the later part of the series, the rest is elsewhere.
    gap = regular_distance(last, invites[position])
    is_split_off = spare > 0
      and in_turn.get(turn + 1) is some(next)
      and regular_distance(@meetings[next].invite, invites[position]) < gap
      and others.nearest(last, other => distance(last, invites[other]) < gap) is not none
    if is_split_off { spare -= 1 } else { @pair(index, position) }
  }
}

// The meeting whose turn it is in a queue. No invite that it could have is nearer than `distance`.
data Bid { distance: Duration = 0s, queue: Size, turn: Size = 0 }

fn outbids(one: Bid, other: Bid) -> Bool {
  (one.distance, one.queue) < (other.distance, other.queue)
}

// Pairs each of these meetings with the nearest new invite that looks like it. Those in a queue
// choose in order, and of those whose turn it is, the one that's nearest to its choice goes first.
fn Matcher.pair_by_likeness(edit self, queues: [List<Size>], pass: Pass) {
  if queues.all(queue => queue.all(index => @partners[index] is not none)) { return }

  candidates = Candidates(@export.invites, @unpaired_ahead(), pass)
  var bids = Heap.of(List.filled_by(queues.size, queue => Bid { queue }), outbids)
  while bids.pop(outbids) is some(bid) {
    index = queues[bid.queue].get(bid.turn) else continue
    meeting = @meetings[index]
    if @partners[index] is none
        and candidates.nearest(
          meeting.invite,
          position => not @is_paired[position] and @may_replace(meeting, @export.invites[position]),
        ) is some(position) {
      exact = Bid { ..bid, distance: distance(meeting.invite, @export.invites[position]) }
      if bids.peek() is some(rival) and outbids(rival, exact) {
        bids.push(exact, outbids)
        continue
      }

      @pair(index, position)
    }

    bids.push(Bid { queue: bid.queue, turn: bid.turn + 1 }, outbids)
  }
}

// The occurrences that went with one series share a queue, so that they stay in order.
fn Matcher.queue_up(self, lost: [Size]) -> List<List<Size>> {
  lost
    .group_by(index => {
      meeting = @meetings[index]
      alone: Size? = if went_with_series(meeting.invite, @evidence()) { none } else { index }
      (meeting.invite.key.uid, alone)
    })
    .values()
}

// Whether a meeting is paired with an invite at the start that it had.
fn Matcher.keeps_start(self, index: Size) -> Bool {
  @partners[index] is some(position)
    and @export.invites[position].span.start == @meetings[index].invite.span.start
}

pub spec fn may_follow_series(meeting: Meeting, evidence: Evidence) -> Bool {
  meeting.status == :on_track
    and meeting.invite.key.occurrence is not none
    and not by_itself.is_displaced(meeting.invite, evidence)
}

// Only a meeting that still has to take place can be owed in another occurrence's stead.
spec fn answers_for(first: Meeting, other: Meeting, rekeying: Rekeying) -> Bool {
  first.status is :on_track | :owed
    and rekeying.former_key(first.invite.key).uid == rekeying.former_key(other.invite.key).uid
}

// Changing a whole series is one decision, so only the first open occurrence that it affects is
// displaced. Any that was already owed is still tracked by itself.
fn Matcher.excuse_later_occurrences(self, displaced: [Size], edit fates: List<Fate>) {
  proved require fates.size == @meetings.size and every index in displaced { index < fates.size }
  claim fates.size == old fates.size
  claim every index, fate in fates {
    fate == (old fates)[index]
      or (fate is :followed(_) | :lapsed
        and displaced.has(index)
        and fate.partner() == @partners[index]
        and may_follow_series(@meetings[index], @evidence()))
  }

  claim every index, fate in fates {
    fate == (old fates)[index] or any first in displaced {
      answers_for(@meetings[first], @meetings[index], @rekeying)
        and fates[first] == (old fates)[first]
    }
  }

  var answering = Map<Text, Size>()
  for index in displaced {
    invariant every uid, first in answering {
      displaced.has(first)
        and @meetings[first].is_open()
        and @rekeying.former_key(@meetings[first].invite.key).uid == uid
    }

    invariant every other, fate in fates {
      fate == (old fates)[other]
        or answering.get(@rekeying.former_key(@meetings[other].invite.key).uid) is some(first)
          and first != other
    }

    meeting = @meetings[index]
    former = @rekeying.former_key(meeting.invite.key)
    goes_along = went_with_series(meeting.invite, @evidence())

    // One that was then displaced by itself can answer for the series too, with the one bump.
    was_carried = former.occurrence == meeting.place() and not meeting.invite.is_at_regular_time()
    if not (meeting.is_open() and (goes_along or was_carried)) { continue }
    first = answering.get_or_insert(former.uid, index)
    if index == first or meeting.status != :on_track or not goes_along { continue }
    fates[index] = if @partners[index] is some(position) { :followed(position) } else { :lapsed }
  }
}

// Whether a meeting may be given this fate. One that the export should show can't be passed over.
pub spec fn is_fitting(fate: Fate, meeting: Meeting, evidence: Evidence) -> Bool {
  Evidence { export, coverage, .. } = evidence
  is_expected = meeting.is_booked and meeting.invite.span.end > coverage.previous.start
  is_left_out = coverage.starts is some(first) and meeting.invite.span.end <= first
  is_recognized = fate.partner() is some(position)
    and position < export.invites.size
    and shares_a_guest(meeting.invite, export.invites[position])
  match fate {
    :unchanged => not is_expected
    :found(_) => is_recognized
    :removed => is_expected and not is_left_out
    :left_out => is_expected and is_left_out
    :followed(_) => is_expected and is_recognized and may_follow_series(meeting, evidence)
    :lapsed => is_expected and may_follow_series(meeting, evidence)
  }
}

pub spec fn Matching.fits(self, meetings: [Meeting], evidence: Evidence) -> Bool {
  @fates.size == meetings.size
    and every index, fate in @fates { is_fitting(fate, meetings[index], evidence) }
}

// No invite goes to two meetings, old or new.
pub spec fn Matching.is_one_to_one(self) -> Bool {
  (every later in 0..@fates.size {
    every earlier in 0..later {
      @fates[later].partner() is none or @fates[earlier].partner() != @fates[later].partner()
    }
  })
    and (every later in 0..@added.size {
      every earlier in 0..later { @added[earlier] < @added[later] }
    })
    and every position in @added {
      every fate in @fates { fate.partner() != position }
    }
}

// Besides that, each invite that was still to come goes to one.
pub spec fn Matching.shares_out(self, invites: [Invite], since: Moment) -> Bool {
  @is_one_to_one()
    and (every position in @added { position < invites.size })
    and every position, invite in invites {
      invite.span.end <= since
        or @added.has(position)
        or any fate in @fates { fate.partner() == position }
    }
}

// Gives a meeting an invite that would have been a new one. The invite that it had goes to nobody.
pub fn Matching.reassign(edit self, index: Size, position: Size) {
  claim @fates == (old @fates).with_item_at(index, :found(position))
  claim every other: Size {
    @added.has(other) == ((old @added).has(other) and other != position)
  }

  claim @added.size <= old @added.size
  claim if (old self).is_one_to_one() and (old @added).has(position) { @is_one_to_one() }

  @fates[index] = :found(position)
  @added.retain(other => other != position)
}

// `displaced` has the meetings that weren't found by their identifiers or at their old times.
fn Matcher.outcome(self, displaced: [Size]) -> Matching {
  proved require every index in displaced {
    index < @meetings.size and @coverage.should_show(@meetings[index])
  }

  claim result.fates.size == @meetings.size
  claim every index, fate in result.fates {
    fate.partner() == @partners[index] and is_fitting(fate, @meetings[index], @evidence())
  }

  claim result.shares_out(@export.invites, @coverage.previous.start)
  claim every position in result.added { @coverage.was_ahead(@export.invites[position]) }
  claim every index, fate in result.fates { displaced.has(index) or fate is not :followed(_) }

  // No series is changed without someone answering for it.
  claim every index, fate in result.fates {
    fate is not (:followed(_) | :lapsed) or any first in displaced {
      answers_for(@meetings[first], @meetings[index], @rekeying)
        and result.fates[first] is :found(_) | :removed
    }
  }

  var fates = List.filled_by(@meetings.size, index => {
    if @partners[index] is some(position) { return Fate.found(position) }
    meeting = @meetings[index]
    if not @coverage.expects(meeting) { return :unchanged }
    if @coverage.includes(meeting.invite) { :removed } else { :left_out }
  })

  @excuse_later_occurrences(displaced, edit fates)

  Matching { fates, added: @unpaired_ahead() }
}

pub spec fn is_to_come(meeting: Meeting, since: Moment) -> Bool {
  meeting.is_booked and meeting.invite.span.end > since
}

// Whether the meetings that are still to come are just those that the export shows, once each.
pub spec fn mirrors(meetings: [Meeting], export: Export, since: Moment) -> Bool {
  (every meeting in meetings {
    not is_to_come(meeting, since) or export.invites.has(meeting.invite)
  })
    and (every invite in export.invites {
      invite.span.end <= since
        or any meeting in meetings { meeting.is_booked and meeting.invite == invite }
    })
    and every later in 0..meetings.size {
      every earlier in 0..later {
        not (is_to_come(meetings[earlier], since) and is_to_come(meetings[later], since))
          or meetings[earlier].invite != meetings[later].invite
      }
    }
}

// Whether a meeting has taken on the invite that its fate names, or is out of the way if there's
// none.
pub spec fn has_partner(meeting: Meeting, fate: Fate, export: Export, exported: Moment) -> Bool {
  match fate.partner() {
    some(position) => meeting.is_booked and export.invites.get(position) == meeting.invite
    none => not is_to_come(meeting, exported)
  }
}

// Once every meeting has taken on its invite, and the new ones are added, they mirror the export.
pub proof fn shared_out_mirrors(
  known: [Meeting],
  added: [Meeting],
  matched: Matching,
  export: Export,
  exported: Moment,
) {
  require export.is_well_formed() and matched.shares_out(export.invites, exported)
  require known.size == matched.fates.size and added.size == matched.added.size
  require every index, fate in matched.fates { has_partner(known[index], fate, export, exported) }
  require every index, position in matched.added {
    added[index].is_booked and added[index].invite == export.invites[position]
  }

  claim mirrors(known + added, export, exported)
}

// Each meeting that's still to come is paired with its own invite, and nothing else is paired.
spec fn Matcher.is_settled(self) -> Bool {
  (every index, meeting in @meetings {
    match @partners[index] {
      some(position) =>
        @coverage.expects(meeting) and @export.invites.get(position) == meeting.invite
      none => not @coverage.expects(meeting)
    }
  })
    and every position, invite in @export.invites {
      @is_paired[position] or not @coverage.was_ahead(invite)
    }
}

pub fn match_meetings(meetings: [Meeting], evidence: Evidence) -> Matching {
  spec since = evidence.coverage.previous.start
  claim result.fits(meetings, evidence)
  claim result.shares_out(evidence.export.invites, since)

  // An export that has been taken in already has nothing new.
  spec is_known = evidence.export.is_well_formed() and mirrors(meetings, evidence.export, since)
  claim if is_known {
    result.added.is_empty() and every index, fate in result.fates {
      fate is :unchanged
        or fate is :found(position)
          and is_to_come(meetings[index], since)
          and evidence.export.invites[position] == meetings[index].invite
    }
  }

  var matcher = Matcher(meetings, evidence)

  // Identifiers can repeat, so the surest pairs are made first.
  matcher.pair_by_key((meeting, invite) => meeting.is_booked and meeting.invite.span == invite.span)
  prove if is_known { matcher.is_settled() }
  matcher.pair_by_key((meeting, _) => meeting.is_booked)
  matcher.pair_by_key((meeting, _) => meeting.status == :owed)
  matcher.pair_by_key((_, _) => true)

  vanished = matcher.vanished()
  matcher.pair_within_series(vanished)
  matcher.pair_by_likeness([vanished], :same_time)

  displaced = vanished.filter(index => not matcher.keeps_start(index))
  lost = matcher.queue_up(displaced.filter(index => meetings[index].is_open()))
  waiting = [matcher.awaiting_new_time()]
  for pass in [Pass.same_title, :reworded] {
    matcher.pair_by_likeness(lost, pass)
    matcher.pair_by_likeness(waiting, pass)
  }

  prove if is_known { matcher.is_settled() and displaced.is_empty() }
  matcher.outcome(displaced)
}
