import ./meeting { Status }
import ./samples { at, invite_at, span_at, take_in }

// A ledger whose only meeting was put off from the 2nd to the 4th.
fn with_debt() -> Ledger {
  var ledger = Ledger()
  take_in(edit ledger, Export { invites: [invite_at("02 10:00")] }, at("01 08:00"))
  take_in(edit ledger, Export { invites: [invite_at("04 10:00")] }, at("01 09:00"))
  ledger
}

test "a debt is settled by an export that shows the meeting after its end" {
  var ledger = with_debt()
  take_in(edit ledger, Export { invites: [invite_at("04 10:00")] }, at("04 11:00"))
  expect ledger.meetings.map(one => (one.status, one.bumps())) == [(:held, 1)]

  // Exports may then leave it out.
  take_in(edit ledger, Export {}, at("05 11:00"))
  expect ledger.meetings.map(one => (one.status, one.bumps())) == [(:held, 1)]
}

test "a debt isn't settled by a meeting that was declined, booked over or left out" {
  invite = invite_at("04 10:00")
  export = each(
    Export { invites: [Invite { ..invite, is_declined_by_guests: true }] },
    Export {
      invites: [invite],
      fixed: [FixedEvent { title: "Crisis", span: span_at("04 10:30") }],
    },
    Export { invites: [invite, invite_at("04 09:30", "b", guests: "eli")] },
    Export { invites: [invite], outlying: [span_at("04 09:30")] },
    Export {},
  )
  var ledger = with_debt()
  take_in(edit ledger, export, at("05 09:00"), starts: at("05 00:00"))
  take_in(edit ledger, Export { invites: [invite] }, at("06 09:00"))
  expect ledger.meetings[0].status == :owed and ledger.meetings[0].bumps() == 1
}

test "a debt is settled in spite of the meeting's own copies, or a meeting that was declined" {
  invite = invite_at("04 10:00")
  declined = Invite { ..invite_at("04 10:00", "b", guests: "eli"), is_declined_by_guests: true }
  export = each(
    Export { invites: [invite], fixed: [FixedEvent { title: invite.title, span: invite.span }] },
    Export { invites: [invite, invite_at("04 10:30")] },
    Export { invites: [invite, declined] },
  )
  var ledger = with_debt()
  take_in(edit ledger, export, at("05 09:00"))
  expect ledger.meetings[0].status == :held
}

test "a meeting that was booked over isn't held at that time, even if it's seen there again" {
  invite = invite_at("04 10:00")
  longer = Invite { ..invite, span: span_at("04 10:00", 4h) }
  crisis = FixedEvent { title: "Crisis", span: span_at("04 10:30") }
  var ledger = Ledger()
  take_in(edit ledger, Export { invites: [invite] }, at("04 08:00"))
  take_in(edit ledger, Export { invites: [invite], fixed: [crisis] }, at("04 11:00"))
  take_in(
    edit ledger,
    Export { invites: [each(invite, longer, invite_at("05 10:00"))] },
    at("04 12:00"),
  )
  take_in(edit ledger, Export { invites: [longer] }, at("04 15:00"))
  expect ledger.meetings.map(one => one.status) == [:owed]
}

test "a meeting that its guests declined isn't booked over, unless it's taken up again" {
  declined = Invite { ..invite_at("04 10:00"), is_declined_by_guests: true }
  longer = Invite { ..invite_at("04 10:00"), span: span_at("04 10:00", 2h) }
  fixed: List<FixedEvent> = [FixedEvent { title: "Crisis", span: span_at("04 10:30") }]
  var ledger = Ledger()
  take_in(edit ledger, Export { invites: [declined] }, at("04 08:00"))
  take_in(edit ledger, Export { invites: [declined], fixed }, at("04 11:00"))
  expect ledger.meetings[0].status == :on_track
  take_in(edit ledger, Export { invites: [longer], fixed }, at("04 12:00"))
  expect ledger.meetings[0].status == :owed
}

test "a meeting that was taken as held is only rebooked if it's soon deleted as well" {
  held = invite_at("04 10:00")
  again = invite_at("20 10:00", "b")
  var ledger = with_debt()
  is_recent = each(true, false)
  is_deleted = each(true, false)
  starts: Moment? = each(none, at("05 00:00"))
  take_in(
    edit ledger,
    Export { invites: [held] },
    at(if is_recent { "04 12:00" } else { "12 12:00" }),
  )
  take_in(
    edit ledger,
    Export { invites: if is_deleted { [again] } else { [held, again] } },
    at("13 09:00"),
    starts,
  )
  expect ledger.meetings.map(one => (one.status, one.bumps()))
    == if is_recent and is_deleted and starts is none {
      [(:owed, 2)]
    } else {
      [(:held, 1), (:on_track, 0)]
    }
}

test "an owed meeting that its guest declined is rebooked, though the old event stays" {
  declined = Invite { ..invite_at("04 10:00"), is_declined_by_guests: true }
  var ledger = with_debt()
  take_in(edit ledger, Export { invites: [declined] }, at("05 09:00"))
  take_in(edit ledger, Export { invites: [declined, invite_at("08 10:00", "b")] }, at("05 10:00"))
  expect ledger.meetings.map(one => (one.bumps(), ledger.needs_time(one))) == [(1, false)]
}

// Syncs the `earlier` invites, and then the `later` ones with a crisis all through the 4th. Returns
// each meeting's identifier and bumps.
fn after_crisis(take earlier: List<Invite>, take later: List<Invite>) -> List<(Text, Int)> {
  var ledger = Ledger()
  take_in(edit ledger, Export { invites: earlier }, at("03 08:00"))
  crisis = FixedEvent { title: "Crisis", span: span_at("04 00:00", 24h) }
  take_in(edit ledger, Export { invites: later, fixed: [crisis] }, at("05 08:00"))
  ledger.meetings.map(one => (one.invite.key.uid, Int(one.bumps())))
}

test "a meeting that has gone gets a look-alike before one that was booked over does" {
  overrun = invite_at("04 10:00")
  again = invite_at("08 10:00", "c", title: each("Budget", "Budget prep"))
  expect after_crisis([overrun, invite_at("20 10:00", "b")], [overrun, again])
    == [("a", 0), ("c", 0)]
}

test "a new event goes to one meeting that was booked over, and first to one with its title" {
  overrun = [
    invite_at("04 10:00", title: each("Budget", "Budget prep")),
    invite_at("04 12:00", "b"),
  ]
  expect after_crisis(overrun, overrun + [invite_at("08 10:00", "c")])
    == if overrun[0].title == "Budget" { [("c", 1), ("b", 0)] } else { [("a", 0), ("c", 1)] }
}

test "a meeting whose new event is booked over too doesn't take another meeting's" {
  title = each("Budget", "Budget prep")
  overrun: List<Invite> = [invite_at("04 10:00"), invite_at("04 12:00", "b", title)]
  again = [invite_at("04 14:00", "c"), invite_at("08 10:00", "d")]
  expect after_crisis(overrun, overrun + again) == [("c", 1), ("d", 1)]
}

test "a look-alike that an earlier sync knew isn't the new booking of one that's booked over" {
  invites = [invite_at("04 10:00"), invite_at("08 10:00", "b")]
  expect after_crisis(invites, invites) == [("a", 0), ("b", 0)]
}

test "a meeting that was put off twice between two syncs makes one move, to its last event" {
  overrun: List<Invite> = each(
    [invite_at("04 14:00")],
    [invite_at("04 14:00", "b")],
    [invite_at("04 10:00"), invite_at("04 14:00", "b")],
  )
  expect after_crisis([invite_at("04 10:00")], overrun + [invite_at("08 10:00", "c")]) == [("c", 1)]
}

test "declining a guest's invitation is a bump, even if they've already sent another" {
  theirs = Invite { ..invite_at("02 10:00"), is_run_by_guest: true }
  again = Invite { ..theirs, key: Key { uid: "b" }, span: span_at("03 10:00") }
  var ledger = Ledger()
  take_in(edit ledger, Export { invites: [theirs] }, at("01 08:00"))

  // By the second of these, it has been taken as held.
  now = at(each("01 09:00", "02 12:00"))
  take_in(edit ledger, Export { invites: [theirs] }, now)
  take_in(edit ledger, Export { invites: [again], declined: Set.of([theirs.key]) }, now)
  expect ledger.meetings.map(one => (one.status, one.bumps())) == [(:owed, 1)]
}

type Person = dana | eli | fay
type Hours = Int where 1 <= it <= 3

// What an assistant does between two syncs. The model is told which meeting it was, and the ledger
// has to work that out from the exports.
type Action =
  | postpone(Person, Hours, is_recreated: Bool, is_asked: Bool)
  | delete(Person, is_asked: Bool)
  | wait(Hours)

data Truth {
  invite: Invite,
  is_on_calendar: Bool = true,
  bumps: Int = 0,
  status: Status = :on_track,
}

test "a ledger agrees with what really happened" (actions: List<Action>) {
  var now = at("01 00:00"), ledger = Ledger()

  // Each has minutes of its own in every hour, so that they never overlap.
  var truths = Person.all.map(person => Truth {
    invite: Invite {
      ..invite_at("01 00:00", person.name, guests: person.name),
      span: span_at("01 02:{Int(person)}0", 10m),
    },
  })

  take_in(edit ledger, Export { invites: truths.map(truth => truth.invite) }, now)

  for step, action in actions {
    match action {
      :postpone(person, hours, is_recreated, is_asked) => {
        edit truth = truths[Int(person)]
        is_long_over = truth.status == :held and truth.invite.span.end <= now - 7 * 24h
        if is_long_over and is_recreated { continue }  // That's simply another meeting.
        if truth.is_on_calendar and is_asked {
          ledger.meetings[Int(person)].expect_guest_move(true)
        }

        if truth.is_on_calendar and not is_asked { truth.bumps += 1 }
        var start = truth.invite.span.start + 1h * hours
        while start < now { start += 1h }
        truth.invite.span = Span { start, end: start + 10m }
        if is_recreated { truth.invite.key.uid = "new {step}" }
        truth.is_on_calendar = true
        truth.status = :owed
      }
      :delete(person, is_asked) => {
        edit truth = truths[Int(person)]
        if truth.status == :held or not truth.is_on_calendar { continue }
        if is_asked {
          ledger.meetings[Int(person)].expect_guest_move(true)
        } else {
          truth.bumps += 1
        }

        truth.is_on_calendar = false
        truth.status = :owed
      }
      :wait(hours) => {
        now += 1h * hours
        for edit truth in truths {
          if truth.is_on_calendar and truth.invite.span.end <= now { truth.status = :held }
        }
      }
    }

    export = Export {
      invites: truths.filter(truth => truth.is_on_calendar).map(truth => truth.invite),
    }

    for _ in 0..2 {
      take_in(edit ledger, export, now)
      expect ledger.meetings.map(one => (one.status, Int(one.bumps()), one.is_booked))
        == truths.map(truth => (truth.status, truth.bumps, truth.is_on_calendar))
    }
  }
}
