import ./samples { at, invite_at, span_at }
import ./span { Span }

fn coverage_from(starts: Str) -> Coverage {
  Coverage { previous: span_at("01 00:00", 21 * 24h), exported: at(starts), starts: at(starts) }
}

fn coverage_since(previous: Str) -> Coverage {
  Coverage { previous: span_at(previous, 21 * 24h), exported: at(previous), starts: none }
}

fn matched(meetings: [Meeting], export: Export, coverage: Coverage) -> Matching {
  match_meetings(meetings, Evidence { export, coverage, rekeying: Rekeying {} })
}

fn fates(before: [Invite], take after: List<Invite>, struck_out: [Key] = []) -> List<Fate> {
  export = Export { invites: after, struck_out: Set.of(struck_out) }
  matched(before.map(one => Meeting(one)), export, coverage_from("01 00:00")).fates
}

fn series(uid: Str, starts: [Str]) -> List<Invite> {
  starts.map(start => Invite { ..invite_at(start), key: Key { uid, occurrence: at(start) } })
}

test "an identifier is followed through a new time and title, but not to other guests" {
  before = [invite_at("02 10:00")]
  expect fates(before, [invite_at("05 10:00", title: "Other")]) == [:found(0)]
  expect fates(before, [invite_at("02 10:00", guests: "eli")]) == [:removed]
}

test "a recreated meeting is the nearest new one that looks most like it" {
  after: List<Invite> = [
    invite_at("03 10:00", "b", title: "Budget prep"),
    invite_at("03 11:00", "c", guests: "eli"),
    invite_at("04 10:00", "d"),
    invite_at("09 10:00", "e"),
  ]
  expect fates([invite_at("02 10:00")], after) == [:found(2)]
}

test "a meeting is recognized under a longer title, if there's none with its own" {
  after: List<Invite> = [
    invite_at("03 10:00", "b", title: "Payroll"),
    invite_at("04 10:00", "c", title: "Budget prep"),
  ]
  expect fates([invite_at("02 10:00")], after) == [:found(1)]
}

test "an identifier that repeats goes to a booked meeting, then an owed one, and then any" {
  booked = Meeting(invite_at("02 10:00"))
  var owed = copy booked
  owed.remove(false)
  var dropped = copy owed
  dropped.drop()

  export = Export { invites: [invite_at("09 10:00", title: "Other")] }
  coverage = coverage_from("01 00:00")
  expect matched([dropped, owed, booked], export, coverage).fates
    == [:unchanged, :unchanged, :found(0)]
  expect matched([dropped, owed], export, coverage).fates == [:unchanged, :found(0)]
  expect matched([dropped], export, coverage).fates == [:found(0)]
}

test "a look-alike that was already there replaces nothing, and a new one replaces only one" {
  before = [invite_at("02 10:00", "a"), invite_at("09 10:00", "b")]
  expect fates(before, [before[1]]) == [:removed, :found(0)]
  expect fates(before, [invite_at("09 10:00", "c")]) == [:removed, :found(0)]
}

test "a meeting that was deleted earlier is found when it's booked again" {
  var meeting = Meeting(invite_at("02 10:00"))
  meeting.remove(false)
  export = Export { invites: [invite_at("09 10:00", "b")] }
  expect matched([meeting], export, coverage_from("01 00:00"))
    == Matching { fates: [:found(0)], added: [] }

  meeting.drop()
  expect matched([meeting], export, coverage_from("01 00:00"))
    == Matching { fates: [:unchanged], added: [0] }
}

test "a change to a whole series displaces only its next occurrence" {
  before = series("w", ["02 10:00", "09 10:00", "16 10:00"])
  expect fates(before, []) == [:removed, :lapsed, :lapsed]
  expect fates(before, series(each("w", "x"), ["03 10:00", "10 10:00", "17 10:00"]))
    == [:found(0), :followed(1), :followed(2)]
}

test "occurrences that are deleted one by one each count, and the series doesn't replace them" {
  before = series("w", ["02 10:00", "09 10:00", "16 10:00"])
  after = series("w", ["16 10:00", "23 10:00"])
  expect fates(before, after, [before[0].key, before[1].key]) == [:removed, :removed, :found(0)]
  expect fates(before, after) == [:removed, :lapsed, :found(0)]
}

test "an occurrence that was already owed doesn't go along with its series" {
  var meetings = series("w", ["02 10:00", "09 10:00", "16 10:00"]).map(one => Meeting(one))
  meetings[1].reopen()
  expect matched(meetings, Export {}, coverage_from("01 00:00")).fates
    == [:removed, :removed, :lapsed]
}

test "a series' regular occurrence doesn't replace a meeting that was deleted earlier" {
  var meeting = Meeting(invite_at("02 10:00"))
  meeting.remove(false)
  expect matched(
    [meeting],
    Export { invites: series("w", ["09 10:00"]) },
    coverage_from("01 00:00"),
  ) == Matching { fates: [:unchanged], added: [0] }
}

test "a series' regular occurrence doesn't replace an owed meeting whose day is left out" {
  var meeting = Meeting(invite_at("02 10:00"))
  meeting.reopen()
  export = Export { invites: series("w", ["09 10:00"]) }
  expect matched([meeting], export, coverage_from("03 00:00"))
    == Matching { fates: [:left_out], added: [0] }
}

test "an occurrence that was held isn't taken as deleted, though it's no longer spelled out" {
  var meeting = Meeting(series("w", ["02 10:00"])[0])
  meeting.confirm(at("03 00:00"))
  coverage = coverage_since("03 00:00")
  expect matched([meeting], Export { invites: [invite_at("04 10:00")] }, coverage)
    == Matching { fates: [:unchanged], added: [0] }
}

test "a meeting from before the export starts wasn't deleted" {
  meetings = [Meeting(invite_at("02 10:00", "a")), Meeting(invite_at("04 10:00", "b"))]
  expect matched(meetings, Export {}, coverage_from("03 00:00")).fates == [:left_out, :removed]
}

type Hour = Int where 0 <= it <= 60

fn singles_at(hours: [Hour], generation: Str) -> List<Invite> {
  List.filled_by(hours.size, number => {
    start = at("02 00:00") + 1h * hours[number]
    Invite {
      ..invite_at("02 00:00", "{generation} {number}"),
      span: Span { start, end: start + 1h },
    }
  })
}

test "no single meeting loses an event to one that's further from it" (
  old_hours: List<Hour>,
  new_hours: List<Hour>,
) {
  given = fates(singles_at(old_hours, "old"), singles_at(new_hours, "new"))
  distances = List.filled_by(given.size, index => match given[index] {
    :found(position) => (new_hours[position] - old_hours[index]).abs()
    else => Int.max_value()
  })

  for position, hour in new_hours {
    holder = given.find(:found(position))
    for index, was in old_hours {
      distance = (hour - was).abs()
      expect distances[index] <= distance or holder is some(other) and distances[other] <= distance
    }
  }
}

type Shift = Int where -20 <= it <= 100

// A weekly series of three, or a single meeting, from this many hours after the 3rd at 10:00.
fn look_alike(uid: Str, is_series: Bool, hours: Int) -> List<Invite> {
  List.filled_by(if is_series { 3 } else { 1 }, week => {
    start = at("03 10:00") + 1h * hours + 7 * 24h * week
    Invite {
      ..invite_at("03 10:00"),
      key: Key { uid, occurrence: if is_series { start } else { none } },
      span: Span { start, end: start + 1h },
    }
  })
}

// Which of the first three invites each of the first three meetings is given.
fn first_partners(given: [Fate]) -> List<Int?> {
  given[..3].map(fate => match fate {
    :found(position) | :followed(position) => position
    else => none
  })
}

test "a series that keeps its identifier keeps its occurrences, whatever else looks like it" (
  shift: Shift,
  others: List<(Bool, Shift, Bool)>,
) {
  var before = look_alike("w", true, 0), after = look_alike("w", true, shift)
  for number, (is_series, hours, is_new) in others.first_items(4) {
    edit side = if is_new { after } else { before }
    side += look_alike("{number}", is_series, each(hours, shift, 0))
  }

  expect first_partners(fates(before, after)) == [0, 1, 2]
}

test "a meeting that's recreated nearby isn't displaced by the deletion of a look-alike" {
  kept = look_alike("kept", each(true, false), 24)
  recreated = look_alike("new", kept.size > 1, 24 + each(-1, 1))
  deleted = look_alike("deleted", each(true, false), each(0, 48))
  given = fates(kept + deleted, recreated)
  expect given[..kept.size] == fates(kept, recreated)
  expect given[kept.size..] == fates(deleted, [])
}

test "a series that keeps its identifier for its later part leaves the rest to another" {
  before = series("w", ["02 10:00", "09 10:00", "16 10:00"])
  earlier = series("x", each(["02 10:00", "09 10:00"], ["02 09:00", "09 09:00"]))
  expect first_partners(fates(before, earlier + series("w", ["16 09:30"]))) == [0, 1, 2]
}

test "a series that keeps its identifier is followed through a new time and title, but not to others" {
  before = series("w", ["02 10:00", "09 10:00"])
  guests = each("dana eli", "eli")
  after = series("w", ["02 09:00", "09 09:00"]).map(one => Invite {
    ..invite_at("01 00:00", title: "Other", guests: guests),
    key: one.key,
    span: one.span,
  })

  expect fates(before, after)
    == if guests == "eli" { [:removed, :lapsed] } else { [:found(0), :followed(1)] }
}

test "an occurrence that had been put off doesn't take another's time when its series moves" {
  var before = series("w", ["02 10:00", "09 10:00", "16 10:00"])
  before[0].span = span_at("08 10:00")
  after = series("w", ["02 09:00", "09 09:00", "16 09:00"])
  expect first_partners(fates(before, after)) == [0, 1, 2]

  // By now, its regular time has passed.
  coverage = coverage_since("03 00:00")
  given = matched(before.map(one => Meeting(one)), Export { invites: after }, coverage).fates
  expect first_partners(given) == [none, 1, 2]
}
