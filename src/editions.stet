// Tells a copy of an old export from a new one. A calendar raises an event's SEQUENCE when it's
// moved, so an old export has the event at another start, with a lower one.
import ./coverage { Coverage }
import ./export { Export }
import ./invite { Invite, Key }
import ./meeting { Meeting }

// A meeting's position in the ledger, and the start that an export would take it back to.
pub data Setback { index: Size, start: Moment }

// The same identifier, another start and a lower SEQUENCE. An old ledger has none to compare.
fn sets_back(invite: Invite, last: Invite) -> Bool {
  invite.key.uid == last.key.uid
    and invite.span.start != last.span.start
    and invite.sequence is some(given)
    and last.sequence is some(known)
    and given < known
}

// A meeting isn't paired with an earlier edition, and doesn't have only those under its key.
spec fn is_up_to_date(last: Invite, paired: Invite, export: Export) -> Bool {
  given = export.invites + export.put_back
  not sets_back(paired, last)
    and ((every invite in given { invite.key != last.key })
      or any invite in given { invite.key == last.key and not sets_back(invite, last) })
}

// Most of a long export is in the past, so only the invites with these keys are grouped.
fn group_with_keys(export: Export, keys: Set<Key>) -> Map<Key, List<Invite>> {
  spec given = export.invites + export.put_back
  claim every key, group in result {
    not group.is_empty() and every invite in group { invite.key == key and given.has(invite) }
  }

  claim every invite in given {
    not keys.has(invite.key) or result.get(invite.key) is some(group) and group.has(invite)
  }

  needed = export.invites.filter(invite => keys.has(invite.key)) + export.put_back
  needed.group_by(invite => invite.key)
}

// Finds a meeting that the export should show, and gives in an earlier edition than the last one
// did. `before` and `after` are the ledger's meetings on each side of taking it in.
pub fn find_setback(
  before: [Meeting],
  after: [Meeting],
  export: Export,
  coverage: Coverage,
) -> Setback? {
  require before.size <= after.size
  claim if result is none {
    every index, was in before {
      not coverage.should_show(was) or is_up_to_date(was.invite, after[index].invite, export)
    }
  }

  claim if result is some(Setback { index, start }) {
    coverage.should_show(before[index])
      and any invite in export.invites + export.put_back + [after[index].invite] {
        invite.span.start == start and sets_back(invite, before[index].invite)
      }
  }

  var keys = Set<Key>()
  for was in before {
    if coverage.should_show(was) { _ = keys.add(was.invite.key) }
  }

  by_key = group_with_keys(export, keys)
  prove every was in before { not coverage.should_show(was) or keys.has(was.invite.key) }
  for index, was in before {
    invariant every done in 0..index {
      not coverage.should_show(before[done])
        or is_up_to_date(before[done].invite, after[done].invite, export)
    }

    if not coverage.should_show(was) { continue }

    // Moving a whole series changes its occurrences' keys, so this goes by what they were paired
    // with.
    paired = after[index].invite
    if sets_back(paired, was.invite) { return Setback { index, start: paired.span.start } }

    // A key can repeat, so one event at the meeting's own start is enough.
    same_key = by_key.get(was.invite.key) else continue
    if same_key.first() is some(first) and same_key.all(invite => sets_back(invite, was.invite)) {
      return Setback { index, start: first.span.start }
    }
  }

  none
}
