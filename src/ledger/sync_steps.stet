// The ledger's steps in a sync, in the order that `syncing.sync` takes them.
part of ledger

// The stretch that an export made at this time has to be read for.
pub fn Ledger.window(self, exported: Moment) -> Span {
  Span { start: min(@exported else exported, exported), end: exported + horizon }
}

// What an export made at this time can tell us about, given the latest one.
pub fn Ledger.coverage(self, exported: Moment, starts: Moment?) -> Coverage {
  since = @exported else exported
  Coverage { previous: Span { start: since, end: since + horizon }, exported, starts }
}

// The times of the meetings that were under way when the latest export was made.
pub fn Ledger.under_way(self) -> List<Span> {
  exported = @exported else return []
  @meetings.filter_map(meeting => {
    booking = meeting.invite.span
    if meeting.is_booked and booking.start < exported < booking.end { booking } else { none }
  })
}

// The keys of the occurrences that are still to come, and aren't at their regular times.
pub fn Ledger.moved_occurrences(self) -> List<Key> {
  @meetings.filter_map(meeting => {
    invite = meeting.invite
    is_moved = invite.key.occurrence is not none and not invite.is_at_regular_time()
    if is_moved and @is_ahead(meeting) { invite.key } else { none }
  })
}

// Withdraws the meetings that only came from an address that the office has since been given: those
// that had no other guest, and those that the executive has declined by that address.
pub fn Ledger.withdraw_misread(edit self, office: Office, export: Export) {
  claim @meetings.size == old @meetings.size and @exported == old @exported

  // No move is recorded, and no other meeting changes.
  claim every index, was in old @meetings {
    @meetings[index].moves == was.moves
      and (@meetings[index] == was
        or (every guest in was.invite.guests {
          office.executive.has(guest.address) or office.assistants.has(guest.address)
        })
        or export.declined.has(was.invite.key)
          and any guest in was.invite.guests { office.executive.has(guest.address) })
  }

  for edit meeting in @meetings {
    guests = meeting.invite.guests
    is_misread = guests.all(guest => office.has(guest.address))
      or export.declined.has(meeting.invite.key)
        and guests.any(guest => office.executive.has(guest.address))
    if is_misread and meeting.is_open() { meeting.withdraw() }
  }
}

// An export that leaves out a day may leave out the exception that moved an occurrence or took it
// off, and the rule then gives its regular time again. This removes those from the export.
pub fn Ledger.remove_overruled(self, edit export: Export, coverage: Coverage) {
  claim if (old export).is_well_formed() { export.is_well_formed() }

  // Nothing is added, and nothing is removed but occurrences on the days that are left out.
  claim identical(export, Export { ..old export, invites: export.invites, fixed: export.fixed })
  claim every invite in export.invites { (old export).invites.has(invite) }
  claim every event in export.fixed { (old export).fixed.has(event) }
  claim every invite in (old export).invites {
    export.invites.has(invite)
      or invite.key.occurrence is not none
        and coverage.starts is some(first)
        and invite.span.end <= first
  }

  claim every event in (old export).fixed {
    export.fixed.has(event) or coverage.starts is some(first) and event.span.end <= first
  }

  var changed = Set<Key>()
  for meeting in @meetings {
    invite = meeting.invite
    if coverage.only_implies(invite) and not (meeting.is_booked and invite.is_at_regular_time()) {
      _ = changed.add(invite.key)
    }
  }

  overruled = export.invites.filter(
    invite => coverage.only_implies(invite)
      and invite.is_at_regular_time()
      and changed.has(invite.key)
  )
  export.invites.retain(invite => not overruled.has(invite))
  export.fixed.retain(
    event => not overruled.any(invite => event.meeting == invite.key and event.span == invite.span)
  )
}

// Gives each occurrence whose series has moved the key that it has in the export, so that a sync
// sees what was done to it there. What the export says of its old key still counts.
pub fn Ledger.follow_series_moves(edit self, export: Export, coverage: Coverage) -> Rekeying {
  claim @meetings.size == old @meetings.size and @exported == old @exported

  // Only keys change, once any cancellation under the old one has been noted.
  claim every index, was in old @meetings {
    @meetings[index] == was or @meetings[index].is_same_but_for_key(was, canceler(was, export))
  }

  keys = series_moves.new_keys(@meetings, @excepted, export, coverage)
  var rekeying = Rekeying {}
  for index, key in keys {
    invariant every other, was in old @meetings {
      @meetings[other] == was
        or not _rest.has(other) and @meetings[other].is_same_but_for_key(was, canceler(was, export))
    }

    edit meeting = @meetings[index]
    note_cancellation(edit meeting, export)  // `sync` will only look under the new key.
    rekeying.add(meeting.invite.key, key, export)
    meeting.set_key(key)
  }

  @excepted = export.excepted.filter(invite => invite.span.end > coverage.exported)
  rekeying
}

// Whether the ledger's picture of the future is the one that this export gives.
pub spec fn Ledger.has_taken_in(self, export: Export) -> Bool {
  @exported is some(latest)
    and mirrors(@meetings, export, latest)
    and (every meeting in @meetings {
      not is_to_come(meeting, latest) or is_overlap_noted(meeting, export)
    })
    and (every meeting in @meetings { is_cancellation_noted(meeting, export) })
    and @fixed == export.fixed.filter(event => event.span.end > latest)
}

// Pairs the meetings with the events of a new export, and records what became of each.
pub fn Ledger.sync(edit self, evidence: Evidence) {
  spec export = evidence.export
  spec coverage = evidence.coverage
  proved require coverage.previous.start == (@exported else coverage.exported)
  proved require coverage.previous.start <= coverage.exported
    and (coverage.starts else coverage.exported) <= coverage.exported
  proved require export.is_well_formed()

  // A debt only ends if the export shows that the meeting took place, with nothing else at its
  // time. A meeting gains at most one bump, and none if its guest asked.
  claim every index, was in old @meetings {
    is_fair_change(was, @meetings[index], evidence)
      and is_fair_to_booked_over(was, @meetings[index])
      and counts_a_move_once(was, @meetings[index])
  }

  // Nobody drops off the calendar unnoticed, or has their meeting replaced by someone else's.
  claim every index, was in old @meetings {
    now = @meetings[index]
    is_accounted_for(was, now, evidence)
      and (now.invite == Invite { ..was.invite, canceled_by: canceler(was, export) }
        or shares_a_guest(was.invite, now.invite))
  }

  // A meeting that's new has no history, and no debt.
  claim every index in (old @meetings.size)..@meetings.size {
    @meetings[index].moves.is_empty() and @meetings[index].status != :owed
  }

  // The planners will see all that the export has still to come.
  claim @exported == coverage.exported
  claim @has_taken_in(export)
  claim every event in export.fixed { event.span.end <= coverage.exported or @fixed.has(event) }

  // Taking the same export in again records no move and no meeting, however much later it is. If
  // it's no later, nothing changes at all.
  spec is_repeat = (old self).has_taken_in(export)
  claim if is_repeat {
    @meetings.size == old @meetings.size
      and every index, was in old @meetings { @meetings[index].moves == was.moves }
  }

  claim if is_repeat and old @exported == coverage.exported { self == old self }

  Evidence { export, coverage, .. } = evidence

  // A cancellation is noted first, since it decides whose move it is.
  note_cancellations(edit @meetings, export)

  // Every meeting's event is known before any move is recorded, so each makes at most one.
  var matched = matching.match_meetings(@meetings, evidence)
  busy = Busy(export)
  pair_sent_again(edit @meetings, edit matched, evidence, busy)
  for index in 0..@meetings.size {
    apply_fate(edit @meetings[index], matched.fates[index], evidence, busy)
  }

  // The events that are left over are new meetings.
  spec known = @meetings
  added = matched.added.map(position => first_seen(export.invites[position], busy, coverage))
  proof matching.shared_out_mirrors(
    known, added, matched, evidence.export, evidence.coverage.exported,
  )
  @meetings += added
  @fixed = export.fixed.filter(event => event.span.end > coverage.exported)
  @exported = coverage.exported
}

// Gives a new identifier to the series that has the most occurrences recognized under it. `before`
// has the meetings as they were before the export.
pub fn Ledger.recognize_series(edit self, before: [Meeting], export: Export) {
  require before.size <= @meetings.size
  claim identical(self, Ledger { ..old self, series_by_uid: @series_by_uid })

  var recognized = Map<(Text, Size), Int>()
  for index, was in before {
    last = was.invite.key
    latest = @meetings[index].invite.key
    if last.occurrence is none or latest.occurrence is none or latest == last { continue }
    if by_itself.has_left_series(was.invite, export) { continue }
    if @series_by_uid.get(last.uid) is some(series) { recognized.increment((latest.uid, series)) }
  }

  for entry in recognized.entry_list().sorted_by(one => -one.value) {
    (uid, series) = entry.key
    _ = @series_by_uid.get_or_insert(uid, series)
  }
}

// Puts each occurrence that has no series yet in its event's.
pub fn Ledger.sort_into_series(edit self) {
  claim @exported == old @exported and @fixed == old @fixed and @meetings.size == old @meetings.size
  claim every index, was in old @meetings { @meetings[index].is_same_but_for_series(was) }

  for edit meeting in @meetings {
    if meeting.invite.key.occurrence is none { continue }
    unused = @series_by_uid.size
    series = @series_by_uid.get_or_insert(meeting.invite.key.uid, unused)
    meeting.join(series)
  }
}
