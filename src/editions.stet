// Tells a copy of an old export from a new one. A calendar raises an event's SEQUENCE when it's
// moved, so an old export has the event at another start, with a lower one.
import ./export { Export }
import ./invite { Invite }
import ./matching { Coverage }
import ./meeting { Meeting }

// A meeting's position in the ledger, and the start that an export would take it back to.
pub data Setback { index: Size, start: Moment }

// The same identifier, another start and a lower SEQUENCE. An old ledger has none to compare.
fn sets_back(invite: Invite, last: Invite) -> Bool {
  invite.key.uid == last.key.uid
    and invite.span.start != last.span.start
    and invite.sequence is some(given)
    and last.sequence is some(known)
    and given < known
}

// Finds a meeting that the export should show, and gives in an earlier edition than the last one
// did. `before` and `after` are the ledger's meetings on each side of taking it in.
pub fn find_setback(
  before: [Meeting],
  after: [Meeting],
  export: Export,
  coverage: Coverage,
) -> Setback? {
  require before.size <= after.size

  // No meeting is paired with an earlier edition unnoticed, or has only those under its key.
  spec given = export.invites + export.put_back
  claim if result is none {
    every index, was in before {
      if coverage.should_show(was) {
        not sets_back(after[index].invite, was.invite)
          and ((every invite in given { invite.key != was.invite.key }) or any invite in given {
            invite.key == was.invite.key and not sets_back(invite, was.invite)
          })
      }
    }
  }

  // And none is found without one.
  claim if result is some(Setback { index, start }) {
    coverage.should_show(before[index]) and any invite in given + [after[index].invite] {
      invite.span.start == start and sets_back(invite, before[index].invite)
    }
  }

  by_key = (export.invites + export.put_back).group_by(invite => invite.key)
  for index, was in before {
    if not coverage.should_show(was) { continue }

    // Moving a whole series changes its occurrences' keys, so this goes by what they were paired
    // with.
    paired = after[index].invite
    if sets_back(paired, was.invite) { return Setback { index, start: paired.span.start } }

    // A key can repeat, so one event at the meeting's own start is enough.
    same_key = by_key.get(was.invite.key) else continue
    if same_key.first() is some(first) and same_key.all(invite => sets_back(invite, was.invite)) {
      return Setback { index, start: first.span.start }
    }
  }

  none
}
