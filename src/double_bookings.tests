// syncing.tests compares the rule with a model that keeps every export. These are the cases that it
// doesn't draw.
import ./invite { Key }
import ./samples { at, invite_at, span_at, take_in }

fn synced(exports: [Export]) -> Ledger {
  var ledger = Ledger()
  for one in exports { take_in(edit ledger, one, at("01 08:00")) }
  ledger
}

fn found(ledger: Ledger) -> List<Size> { find(ledger, span_at("01 08:00", 400 * 24h)) }

fn call_at(start: Str) -> FixedEvent { FixedEvent { title: "Call", span: span_at(start) } }

test "a meeting that's settled isn't double-booked, but still overlaps another" {
  budget = invite_at("02 10:00")
  hiring = invite_at("02 11:00", "b", "Hiring", "eli")
  longer = Invite { ..budget, span: span_at("02 10:00", 2h) }
  var ledger = synced([Export { invites: [budget, hiring] }, Export { invites: [longer, hiring] }])
  expect found(ledger) == [0, 1]
  if each(true, false) { ledger.drop(0) } else { ledger.mark_held(0) }
  expect found(ledger) == [1]
}

test "a meeting that's linked is judged by its new time, with no sync in between" {
  was_overlapped = each(true, false)
  is_overlapped = each(true, false)
  var ledger = synced([
    Export {
      invites: [invite_at("02 10:00")],
      fixed: [call_at(if was_overlapped { "02 10:00" } else { "02 11:00" })],
    },
    Export {
      invites: [invite_at("03 10:00", "b", "Finances")],
      fixed: [call_at(if is_overlapped { "03 10:00" } else { "03 11:00" })],
    },
  ])
  ledger.link(0, 1)
  expect found(ledger) == if is_overlapped { [0] } else { [] }
}

test "a look-alike only makes a meeting fixed in a ledger that has no SEQUENCE" {
  sequence: Int? = each(none, 0)
  key: Key? = each(none, Key { uid: "a" }, Key { uid: "other" })
  budget = Invite { ..invite_at("02 10:00"), sequence }
  twin = FixedEvent { title: budget.title, span: budget.span, meeting: key }
  ledger = synced([
    Export { invites: [budget] },
    Export { invites: [budget], fixed: [twin, call_at("02 10:30")] },
  ])
  is_fixed = key == budget.key or key is none and sequence is none
  expect found(ledger).is_empty() == is_fixed
}

test "a series overlaps a meeting that lasts past the horizon" {
  edge = at("01 08:00") + horizon
  budget = Invite { ..invite_at("02 10:00"), span: Span { start: edge - 30m, end: edge + 30m } }
  start = each(edge, edge + 30m)
  ledger = synced([
    Export { invites: [budget] },
    Export { invites: [budget], outlying: [Span { start, end: start + 1h }] },
  ])
  expect found(ledger) == if start == edge { [0] } else { [] }
}
