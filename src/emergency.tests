import ./export { Export, FixedEvent }
import ./invite { Invite }
import ./samples { at, invite_at, span_at, take_in }

// Each meeting is postponed into its place as many times as it's to have bumps.
fn ledger_of(meetings: [(Invite, Int)], fixed: [Span] = []) -> Ledger {
  var ledger = Ledger()
  for to_go in reverse 0..=3 {
    invites = meetings.map(((invite, bumps)) => {
      early = 1m * min(bumps, to_go)
      Invite { ..invite, span: Span { start: invite.span.start - early, end: invite.span.end } }
    })

    take_in(
      edit ledger,
      Export { invites, fixed: fixed.map(one => FixedEvent { title: "Flight", span: one }) },
      at("01 00:00"),
    )
  }

  ledger
}

// What's moved to fit an hour in between 09:00 and 11:00 on the 3rd.
fn displaced(ledger: Ledger, now: Str = "01 00:00") -> List<Size>? {
  slots = candidates(ledger, [span_at("03 09:00", 2h)], 1h)
  Scales(Limits(ledger, 3), at(now)).make_room(slots)?.displaced
}

test "the meeting to move is the one that it hurts least" {
  first = invite_at("03 09:00", "a")
  second = invite_at("03 10:00", "b", guests: "eli")
  elsewhere = invite_at("05 10:00", "c")
  expect displaced(ledger_of([(first, 0)])) == []
  expect displaced(ledger_of([(first, 0), (second, 0)])) == [0]
  expect displaced(ledger_of([(first, 1), (second, 0)])) == [1]
  expect displaced(ledger_of([(first, 0), (second, 0), (elsewhere, 1)])) == [1]
  expect displaced(ledger_of([(invite_at("03 09:00", guests: "dana fay"), 0), (second, 0)])) == [1]
  expect displaced(ledger_of([(first, 0), (second, 0)]), now: "02 09:30") == [1]
  expect displaced(ledger_of([(first, 0), (Invite { ..second, is_declined_by_guests: true }, 0)]))
    == [1]
}

test "a fixed event, a meeting at its limit and one that has begun stay where they are" {
  first = invite_at("03 09:00", "a")
  second = invite_at("03 10:00", "b", guests: "eli")
  expect displaced(ledger_of([(first, 3), (second, 2)])) == [1]
  expect displaced(ledger_of([(first, 3), (second, 3)])) is none
  expect displaced(ledger_of([(first, 3)], fixed: [second.span])) is none
  expect displaced(ledger_of([(first, 0), (second, 3)]), now: "03 09:01") is none
}

type Minute = Int where 0 <= it < 180
type Minutes = Int where 1 <= it <= 90
type Bumps = Int where 0 <= it <= 3
type Few<T> = List<T> where it.size <= 6

fn minutes_after_nine(start: Int, length: Int) -> Span {
  Span { start: at("03 09:00") + 1m * start, end: at("03 09:00") + 1m * (start + length) }
}

test "the candidates do as well as trying every minute" (
  meetings: Few<(Minute, Minutes, Bumps)>,
  flight: (Minute, Minutes)?,
  length: Minutes,
) {
  booked = List.filled_by(meetings.size, index => {
    (start, lasts, bumps) = meetings[index]
    (
      Invite { ..invite_at("03 09:00", "{index}"), span: minutes_after_nine(start, lasts) },
      Int(bumps),
    )
  })

  ledger = ledger_of(
    booked,
    if flight is some((start, lasts)) { [minutes_after_nine(start, lasts)] } else { [] },
  )
  scales = Scales(Limits(ledger, 3), at("01 00:00"))
  every_minute = List.filled_by(181 - length, start => minutes_after_nine(start, length))
  expect scales.make_room(candidates(ledger, [minutes_after_nine(0, 180)], 1m * length))
    == scales.make_room(every_minute)
}
