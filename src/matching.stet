// Works out what became of each known meeting, by pairing it with an invite in a new export.
// `match_meetings`, at the end, has the passes in order.
import ./by_itself { went_with_series }
import ./coverage { Coverage }
import ./evidence { Evidence, Rekeying }
import ./export { Export }
import ./invite { Invite, Key }
import ./likeness { Candidates, Pass }
import ./meeting { Meeting }

part matching/series

// A number is a position among the export's invites.
pub type Fate =
  | unchanged  // It was already over, or already off the calendar.
  | found(Size)
  | removed
  | left_out        // The export doesn't go back that far.
  | followed(Size)  // Its whole series moved, and an earlier occurrence answers for that.
  | lapsed          // The same, for a series that was deleted or thinned out.

pub spec fn Fate.partner(self) -> Size? {
  match self {
    :found(position) | :followed(position) => position
    :unchanged | :removed | :left_out | :lapsed => none
  }
}

// There's a fate for each meeting. `added` has the invites that are new meetings.
pub data Matching { fates: List<Fate>, added: List<Size> }

type Matcher {
  meetings: [Meeting],
  export: read Export,
  coverage: Coverage,
  rekeying: read Rekeying,
  known_series: Set<Text>,  // The UIDs of those that had occurrences still to come.
  partners: List<Size?>,    // For each meeting, its invite.
  is_paired: List<Bool>,    // For each invite.
}
  claim @partners.size == @meetings.size and @is_paired.size == @export.invites.size
  claim every index, partner in @partners {
    if partner is some(position) {
      position < @is_paired.size
        and @is_paired[position]
        and may_pair(@meetings[index], @export.invites[position], @coverage)
    }
  }
  claim every position, is_paired in @is_paired { not is_paired or @partners.has(position) }
  claim every later in 0..@partners.size {
    every earlier in 0..later {
      @partners[later] is none or @partners[earlier] != @partners[later]
    }
  }
  claim every method {
    @meetings == old @meetings
      and identical(@export, old @export)
      and @coverage == old @coverage
      and identical(@rekeying, old @rekeying)
  }
  // A pair is never undone.
  claim every method {
    every index, partner in old @partners { partner is none or @partners[index] == partner }
  }

fn Matcher.new(meetings: [Meeting], evidence: Evidence) -> Matcher {
  claim result.meetings == meetings and identical(result.evidence(), evidence)
  claim (every partner in result.partners { partner is none })
    and every is_paired in result.is_paired { not is_paired }

  Evidence { export, coverage, rekeying } = evidence
  var known_series = Set<Text>()
  for meeting in meetings {
    key = rekeying.former_key(meeting.invite.key)
    if key.occurrence is not none and coverage.expects(meeting) { _ = known_series.add(key.uid) }
  }

  Matcher {
    meetings,
    export,
    coverage,
    rekeying,
    known_series,
    partners: List.filled(meetings.size, none),
    is_paired: List.filled(export.invites.size, false),
  }
}

fn Matcher.evidence(self) -> Evidence {
  Evidence { export: @export, coverage: @coverage, rekeying: @rekeying }
}

pub spec fn shares_a_guest(one: Invite, other: Invite) -> Bool {
  any guest in one.guests {
    any invited in other.guests { invited.address == guest.address }
  }
}

// What every pair has to have. Nothing more is learned about what's in the past in both exports.
spec fn may_pair(meeting: Meeting, invite: Invite, coverage: Coverage) -> Bool {
  shares_a_guest(meeting.invite, invite)
    and (coverage.expects(meeting) or coverage.was_ahead(invite))
}

fn Matcher.pair(edit self, meeting: Size, invite: Size) {
  proved require meeting < @partners.size and @partners[meeting] is none
  proved require invite < @is_paired.size and not @is_paired[invite]
  proved require may_pair(@meetings[meeting], @export.invites[invite], @coverage)

  @partners[meeting] = invite
  @is_paired[invite] = true
}

spec fn Matcher.could_pair_by_key(self, index: Int, position: Int) -> Bool {
  @partners.get(index) is some(none)
    and @is_paired.get(position) == false
    and @meetings.get(index) is some(meeting)
    and @export.invites.get(position) is some(invite)
    and meeting.invite.key == invite.key
    and may_pair(meeting, invite, @coverage)
}

// The positions of the invites that have no meeting yet.
fn Matcher.unpaired_by_key(self) -> Map<Key, List<Size>> {
  claim every key, positions in result {
    every position in positions {
      position < @export.invites.size and @export.invites[position].key == key
    }
  }

  claim every position, invite in @export.invites {
    @is_paired[position] or result.get(invite.key) is some(positions) and positions.has(position)
  }

  var by_key = Map<Key, List<Size>>()
  for position, invite in @export.invites {
    if not @is_paired[position] { by_key.get_or_insert(invite.key, []).push(position) }
  }

  by_key
}

// Pairs the meetings that still have their identifiers. If none of a meeting's guests is left, its
// slot was given to someone else, so that's no match.
fn Matcher.pair_by_key(edit self, accepts: pure fn(Meeting, Invite) -> Bool) {
  claim every index, partner in @partners {
    if partner is some(position) and (old @partners)[index] is none {
      @meetings[index].invite.key == @export.invites[position].key
        and accepts(@meetings[index], @export.invites[position])
    }
  }

  // No such pair is left over.
  claim every index, meeting in @meetings {
    every position, invite in @export.invites {
      not (@could_pair_by_key(index, position) and accepts(meeting, invite))
    }
  }

  by_key = @unpaired_by_key()
  for index in 0..@meetings.size {
    invariant every position, was_paired in old @is_paired {
      not was_paired or @is_paired[position]
    }

    invariant every done, partner in @partners {
      if partner is some(position) and (old @partners)[done] is none {
        @meetings[done].invite.key == @export.invites[position].key
          and accepts(@meetings[done], @export.invites[position])
      }
    }

    invariant every done in 0..index {
      every position, invite in @export.invites {
        not (@could_pair_by_key(done, position) and accepts(@meetings[done], invite))
      }
    }

    if @partners[index] is not none { continue }
    meeting = @meetings[index]
    candidates = by_key.get(meeting.invite.key) else continue
    chosen = candidates.first_where(position => {
      invite = @export.invites[position]
      not @is_paired[position]
        and accepts(meeting, invite)
        and (@coverage.expects(meeting) or @coverage.was_ahead(invite))
        and meeting.invite.guests.any(guest => invite.has_guest(guest.address))
    })

    if chosen is some(position) { @pair(index, position) }
  }
}

// The meetings that the export should show and that have lost their identifiers, earliest first.
// One whose series has moved is among them, though it has been paired by the new key that it got.
fn Matcher.unidentified(self) -> List<Size> {
  claim every index in result { index < @meetings.size }
  claim every index, meeting in @meetings {
    key = meeting.invite.key
    result.has(index)
      == ((@partners[index] is none or @rekeying.former_key(key).occurrence != key.occurrence)
        and @coverage.expects(meeting)
        and @coverage.includes(meeting.invite))
  }

  var indexes = List<Size>()
  for index, meeting in @meetings {
    if not @coverage.should_show(meeting) { continue }
    if @partners[index] is none or @has_new_regular_time(meeting) { indexes.push(index) }
  }

  indexes.sorted_by(index => @meetings[index].invite.span.start)
}

// Older meetings drop out of exports without anyone having deleted them.
const recent = 7 * 24h

// The meetings that the export needn't show, and may have been booked again: those that are owed,
// and any that was lately taken as held but has been deleted since.
fn Matcher.awaiting_new_time(self) -> List<Size> {
  listed = Set.of(@export.invites.map(invite => invite.key))
  var owed = List<Size>(), erased = List<Size>()
  for index, meeting in @meetings {
    if @coverage.should_show(meeting) { continue }
    if meeting.status == :owed { owed.push(index) }

    // A rule's past occurrences aren't spelled out, so being unlisted doesn't show that one has
    // gone.
    invite = meeting.invite
    is_erased = (invite.key.occurrence is none or by_itself.is_deleted(invite.key, @export))
      and not listed.has(invite.key)
      and @coverage.includes(invite)
    is_recent = invite.span.end > @coverage.previous.start - recent
    if meeting.status == :held and meeting.is_booked and is_recent and is_erased {
      erased.push(index)
    }
  }

  owed + erased
}

// The positions of the invites that would be new meetings, as things stand.
fn Matcher.unpaired_ahead(self) -> List<Size> {
  claim every position in result { position < @export.invites.size }
  claim every position, invite in @export.invites {
    result.has(position) == (not @is_paired[position] and @coverage.was_ahead(invite))
  }

  claim every later in 0..result.size {
    every earlier in 0..later { result[earlier] < result[later] }
  }

  var positions = List<Size>()
  for position, invite in @export.invites {
    if not @is_paired[position] and @coverage.was_ahead(invite) { positions.push(position) }
  }

  positions
}

fn distance(one: Invite, other: Invite) -> Duration { (one.span.start - other.span.start).abs() }

// The meeting whose turn it is in a queue. No invite that it could have is nearer than `distance`.
data Bid { distance: Duration = 0s, queue: Size, turn: Size = 0 }

fn outbids(one: Bid, other: Bid) -> Bool {
  (one.distance, one.queue) < (other.distance, other.queue)
}

// Pairs each of these meetings with the nearest new invite that looks like it. Those in a queue
// choose in order, and of those whose turn it is, the one that's nearest to its choice goes first.
fn Matcher.pair_by_likeness(edit self, queues: [List<Size>], pass: Pass) {
  if queues.all(queue => queue.all(index => @partners[index] is not none)) { return }

  candidates = Candidates(@export.invites, @unpaired_ahead(), pass)
  var bids = Heap.of(List.filled_by(queues.size, queue => Bid { queue }), outbids)
  while bids.pop(outbids) is some(bid) {
    index = queues[bid.queue].get(bid.turn) else continue
    meeting = @meetings[index]
    if @partners[index] is none
        and candidates.nearest(
          meeting.invite,
          position => not @is_paired[position] and @may_replace(meeting, @export.invites[position]),
        ) is some(position) {
      exact = Bid { ..bid, distance: distance(meeting.invite, @export.invites[position]) }
      if bids.peek() is some(rival) and outbids(rival, exact) {
        bids.push(exact, outbids)
        continue
      }

      @pair(index, position)
    }

    bids.push(Bid { queue: bid.queue, turn: bid.turn + 1 }, outbids)
  }
}

// Whether a meeting is paired with an invite at the start that it had.
fn Matcher.keeps_start(self, index: Size) -> Bool {
  @partners[index] is some(position)
    and @export.invites[position].span.start == @meetings[index].invite.span.start
}

// Whether a meeting may be given this fate. One that the export should show can't be passed over.
pub spec fn is_fitting(fate: Fate, meeting: Meeting, evidence: Evidence) -> Bool {
  Evidence { export, coverage, .. } = evidence
  is_expected = meeting.is_booked and meeting.invite.span.end > coverage.previous.start
  is_left_out = coverage.starts is some(first) and meeting.invite.span.end <= first
  is_recognized = fate.partner() is some(position)
    and position < export.invites.size
    and shares_a_guest(meeting.invite, export.invites[position])
  match fate {
    :unchanged => not is_expected
    :found(_) => is_recognized
    :removed => is_expected and not is_left_out
    :left_out => is_expected and is_left_out
    :followed(_) => is_expected and is_recognized and may_follow_series(meeting, evidence)
    :lapsed => is_expected and may_follow_series(meeting, evidence)
  }
}

pub spec fn Matching.fits(self, meetings: [Meeting], evidence: Evidence) -> Bool {
  @fates.size == meetings.size
    and every index, fate in @fates { is_fitting(fate, meetings[index], evidence) }
}

// No invite goes to two meetings, old or new.
pub spec fn Matching.is_one_to_one(self) -> Bool {
  (every later in 0..@fates.size {
    every earlier in 0..later {
      @fates[later].partner() is none or @fates[earlier].partner() != @fates[later].partner()
    }
  })
    and (every later in 0..@added.size {
      every earlier in 0..later { @added[earlier] < @added[later] }
    })
    and every position in @added {
      every fate in @fates { fate.partner() != position }
    }
}

// Besides that, each invite that was still to come goes to one.
pub spec fn Matching.shares_out(self, invites: [Invite], since: Moment) -> Bool {
  @is_one_to_one()
    and (every position in @added { position < invites.size })
    and every position, invite in invites {
      invite.span.end <= since
        or @added.has(position)
        or any fate in @fates { fate.partner() == position }
    }
}

// Gives a meeting an invite that would have been a new one. The invite that it had goes to nobody.
pub fn Matching.reassign(edit self, index: Size, position: Size) {
  claim @fates == (old @fates).with_item_at(index, :found(position))
  claim every other: Size {
    @added.has(other) == ((old @added).has(other) and other != position)
  }

  claim @added.size <= old @added.size
  claim if (old self).is_one_to_one() and (old @added).has(position) { @is_one_to_one() }

  @fates[index] = :found(position)
  @added.retain(other => other != position)
}

// `displaced` has the meetings that lost their identifiers, and weren't found at their old times.
fn Matcher.outcome(self, displaced: [Size]) -> Matching {
  proved require every index in displaced {
    index < @meetings.size and @coverage.should_show(@meetings[index])
  }

  claim result.fates.size == @meetings.size
  claim every index, fate in result.fates {
    fate.partner() == @partners[index] and is_fitting(fate, @meetings[index], @evidence())
  }

  claim result.shares_out(@export.invites, @coverage.previous.start)
  claim every position in result.added { @coverage.was_ahead(@export.invites[position]) }
  claim every index, fate in result.fates { displaced.has(index) or fate is not :followed(_) }

  // No series is changed without someone answering for it.
  claim every index, fate in result.fates {
    fate is not (:followed(_) | :lapsed) or any first in displaced {
      answers_for(@meetings[first], @meetings[index], @rekeying)
        and result.fates[first] is :found(_) | :removed
    }
  }

  var fates = List.filled_by(@meetings.size, index => {
    if @partners[index] is some(position) { return Fate.found(position) }
    meeting = @meetings[index]
    if not @coverage.expects(meeting) { return :unchanged }
    if @coverage.includes(meeting.invite) { :removed } else { :left_out }
  })

  @excuse_later_occurrences(displaced, edit fates)

  Matching { fates, added: @unpaired_ahead() }
}

pub spec fn is_to_come(meeting: Meeting, since: Moment) -> Bool {
  meeting.is_booked and meeting.invite.span.end > since
}

// Whether the meetings that are still to come are just those that the export shows, once each.
pub spec fn mirrors(meetings: [Meeting], export: Export, since: Moment) -> Bool {
  (every meeting in meetings {
    not is_to_come(meeting, since) or export.invites.has(meeting.invite)
  })
    and (every invite in export.invites {
      invite.span.end <= since
        or any meeting in meetings { meeting.is_booked and meeting.invite == invite }
    })
    and every later in 0..meetings.size {
      every earlier in 0..later {
        not (is_to_come(meetings[earlier], since) and is_to_come(meetings[later], since))
          or meetings[earlier].invite != meetings[later].invite
      }
    }
}

// Whether a meeting has taken on the invite that its fate names, or is out of the way if there's
// none.
pub spec fn has_partner(meeting: Meeting, fate: Fate, export: Export, exported: Moment) -> Bool {
  match fate.partner() {
    some(position) => meeting.is_booked and export.invites.get(position) == meeting.invite
    none => not is_to_come(meeting, exported)
  }
}

// Once every meeting has taken on its invite, and the new ones are added, they mirror the export.
pub proof fn shared_out_mirrors(
  known: [Meeting],
  added: [Meeting],
  matched: Matching,
  export: Export,
  exported: Moment,
) {
  require export.is_well_formed() and matched.shares_out(export.invites, exported)
  require known.size == matched.fates.size and added.size == matched.added.size
  require every index, fate in matched.fates { has_partner(known[index], fate, export, exported) }
  require every index, position in matched.added {
    added[index].is_booked and added[index].invite == export.invites[position]
  }

  claim mirrors(known + added, export, exported)
}

// Each meeting that's still to come is paired with its own invite, and nothing else is paired.
spec fn Matcher.pairs_each_with_itself(self) -> Bool {
  (every index, meeting in @meetings {
    match @partners[index] {
      some(position) =>
        @coverage.expects(meeting) and @export.invites.get(position) == meeting.invite
      none => not @coverage.expects(meeting)
    }
  })
    and every position, invite in @export.invites {
      @is_paired[position] or not @coverage.was_ahead(invite)
    }
}

pub fn match_meetings(meetings: [Meeting], evidence: Evidence) -> Matching {
  spec since = evidence.coverage.previous.start
  claim result.fits(meetings, evidence)
  claim result.shares_out(evidence.export.invites, since)

  // An export that has been taken in already has nothing new.
  spec is_known = evidence.export.is_well_formed() and mirrors(meetings, evidence.export, since)
  claim if is_known {
    result.added.is_empty() and every index, fate in result.fates {
      fate is :unchanged
        or fate is :found(position)
          and is_to_come(meetings[index], since)
          and evidence.export.invites[position] == meetings[index].invite
    }
  }

  var matcher = Matcher(meetings, evidence)

  // A pair is never undone, so the passes go from the surest to the least sure.
  // 1. The same identifier. One can repeat, so the meeting that's likeliest to have it goes first.
  matcher.pair_by_key((meeting, invite) => meeting.is_booked and meeting.invite.span == invite.span)
  prove if is_known { matcher.pairs_each_with_itself() }
  matcher.pair_by_key((meeting, _) => meeting.is_booked)
  matcher.pair_by_key((meeting, _) => meeting.status == :owed)
  matcher.pair_by_key((_, _) => true)

  unidentified = matcher.unidentified()
  vanished = unidentified.filter(index => matcher.partners[index] is none)

  // 2. The same series, before a look-alike can take any of its occurrences.
  matcher.pair_within_series(vanished)

  // 3. A look-alike at the same time, which displaces nobody.
  matcher.pair_by_likeness([vanished], :same_time)

  // 4. A look-alike at another time, with the same title before one that's reworded. For each, the
  // meetings that this export lost choose before those that were already waiting.
  displaced = unidentified.filter(index => not matcher.keeps_start(index))
  lost = matcher.queue_up(displaced.filter(index => meetings[index].is_open()))
  waiting = [matcher.awaiting_new_time()]
  for pass in [Pass.same_title, :reworded] {
    matcher.pair_by_likeness(lost, pass)
    matcher.pair_by_likeness(waiting, pass)
  }

  prove if is_known { matcher.pairs_each_with_itself() and displaced.is_empty() }
  matched = matcher.outcome(displaced)

  // This step keeps the proof quick: with every invite paired, the first new one can't exist.
  prove if is_known { matched.added.is_empty() } by {
    if matched.added.first() is some(position) { prove matcher.is_paired[position] }
  }

  matched
}
