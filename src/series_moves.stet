// Works out where a series' occurrences have gone when it's moved or recreated. An EXDATE or an
// exception names an occurrence by its new key, so that has to be known before they can be applied.
import ./coverage { Coverage }
import ./evidence { Evidence, Rekeying }
import ./export { Export }
import ./invite { Invite, Key }
import ./matching
import ./meeting { Meeting }

// From occurrences' old keys to their new ones.
type Successors = Map<Key, Key>

// The new key of each occurrence that has lost its own, by its position among the meetings. That's
// where it would have gone if its series had moved with no exceptions. `excepted` is the last
// export's.
pub fn new_keys(
  meetings: [Meeting],
  excepted: [Invite],
  export: Export,
  coverage: Coverage,
) -> Map<Size, Key> {
  lost = lost_occurrences(meetings, export, coverage)
  if lost.is_empty() { return Map() }

  old_keys = Set.of(meetings.map(meeting => meeting.invite.key))
  var known = left_at_own_times(
    lost.map(index => meetings[index].invite),
    export.invites.filter(
      invite => invite.key.occurrence is not none and not old_keys.has(invite.key)
    ),
  )
  var successors = match_regular_times(meetings, excepted, export, coverage, known)
  carried = carried_another_way(excepted, successors, export)
    .filter((last, key) => not (known.has(last) or old_keys.has(key)))
  if not carried.is_empty() {
    for last, key in carried { known[last] = key }
    successors = match_regular_times(meetings, excepted, export, coverage, known)
  }

  Map.of_pairs(lost.filter_map(index => (index, try successors.get(meetings[index].invite.key))))
}

// The positions of the unsettled occurrences that the export doesn't show under their keys.
fn lost_occurrences(meetings: [Meeting], export: Export, coverage: Coverage) -> List<Size> {
  var lost = List<Size>()
  for index, meeting in meetings {
    last = meeting.invite
    is_expected = meeting.is_open() and coverage.should_show(meeting)
    if last.key.occurrence is none or not is_expected { continue }
    is_there = export.showings.get(last.key) is some(showing) and last.has_any(showing.guests)
    if not is_there { lost.push(index) }
  }

  lost
}

// An occurrence that had a time of its own, and still has it, is known by that.
fn left_at_own_times(lost: [Invite], found: [Invite]) -> Successors {
  var waiting =
    Map.of(lost.filter(one => not one.is_at_regular_time()), one => (booking_of(one), one.key))
  Map.of_pairs(found.filter_map(one => (try waiting.swap_remove(booking_of(one)), one.key)))
}

fn booking_of(invite: Invite) -> (Moment, Text, List<Text>) {
  (invite.span.start, invite.title, invite.guests.map(guest => guest.address))
}

// The export's invites in order, as they would be with no EXDATEs or exceptions.
fn regular_invites(export: Export) -> List<Invite> {
  replaced = Set.of(export.excepted.map(invite => invite.key))
  invites = export.invites.filter(invite => not replaced.has(invite.key)) + export.excepted
  invites.sorted_by(invite => invite.span.start)
}

// Adds to what's `known` by matching the two exports as they would be with no exceptions. What was
// already skipped takes part too, or its EXDATE could be taken for another occurrence's.
fn match_regular_times(
  meetings: [Meeting],
  excepted: [Invite],
  export: Export,
  coverage: Coverage,
  known: Successors,
) -> Successors {
  replaced = Set.of(excepted.map(invite => invite.key))
  var before = meetings.filter(one => not (one.is_booked and replaced.has(one.invite.key)))
    + excepted.map(invite => Meeting(invite))
  before.retain(one => not known.has(one.invite.key))

  taken = Set.of(known.values())
  after = Export {
    invites: regular_invites(export).filter(invite => not taken.has(invite.key)),
    struck_out: export.struck_out,
    itemized_series: export.itemized_series,
  }

  evidence = Evidence { export: after, coverage, rekeying: Rekeying {} }
  var successors = copy known
  for index, fate in matching.match_meetings(before, evidence).fates {
    (:found(position) | :followed(position)) = fate else continue
    key = after.invites[position].key
    if coverage.should_show(before[index]) and key.occurrence is not none {
      successors[before[index].invite.key] = key
    }
  }

  successors
}

// A weekly series that moves four days back looks as if it moved three days on, and its old EXDATEs
// then look like new ones. So they're tried at the times just before them, and just after, up to
// twice as far away as the guess. They go there if more of that series' fit.
fn carried_another_way(excepted: [Invite], guess: Successors, export: Export) -> Successors {
  now_excepted = Set.of(export.excepted.map(invite => invite.key))
  by_uid = regular_invites(export).group_by(invite => invite.key.uid)
  var carried = Successors()
  for _, series in excepted.group_by(invite => invite.key.uid) {
    fitting = series.count(last => guess.get(last.key) is some(key) and now_excepted.has(key))
    for offset in [-1, 0] {
      pairs = series.filter_map(last => {
        start = last.span.start
        guessed = try guess.get(last.key)
        times = try by_uid.get(guessed.uid)
        neighbor = try times.get(times.partition_point(one => one.span.start < start) + offset)
        is_near = (neighbor.span.start - start).abs() < ((try guessed.occurrence) - start).abs() * 2
        if is_near and now_excepted.has(neighbor.key) { (last.key, neighbor.key) } else { none }
      })

      if pairs.size <= fitting { continue }
      for (last, key) in pairs { carried[last] = key }
      break
    }
  }

  carried
}
