// The tests here and in end_to_end/ run the real main on a simulated machine, whose clock shows
// 1 March 2027. This file has the helpers that run it, and the tests of its output and its file.
import codec
import server/scenarios {
  check_all_or_nothing, check_concurrent, move_clock, read_file_bytes, run_command, write_file,
}
import ./samples { export_of, in_full }
import ./end_to_end/events { Event, block, budget, hiring, meeting, one_to_one }
import ./end_to_end/scenes {
  plan_of, standing_numbers, told, with_debts, with_skips, with_skips_made_up,
}

// Runs a test on a machine where the ledger has been set up.
pub fn with_tool(scene: fn()) {
  scenarios.run(main, autostart: false, () => {
    _ = output("setup --executive ceo@example.com --zone UTC")
    scene()
  })
}

// What a command prints, without the last newline. It has to succeed.
pub fn output(arguments: Str) -> Text {
  result = run_command(arguments)
  expect result.exit_code == 0 and result.stderr == ""
  result.stdout.trim_suffix("\n")
}

// Why a command is refused. It has to leave the ledger alone.
pub fn refusal(arguments: Str) -> Text {
  before = read_file_bytes("bumped.ledger")
  result = run_command(arguments)
  expect result.exit_code == 1 and result.stdout == ""
  expect read_file_bytes("bumped.ledger") == before
  result.stderr.trim()
}

pub fn write_export(name: Str, events: [Event]) {
  write_file(name, export_of(events.map(event => event.lines())))
}

// Syncs an export that was made at this time, which is written as `samples.at` reads it.
pub fn sync(now: Str, events: [Event]) -> Text {
  write_export("calendar.ics", events)
  output("--now {in_full(now)} sync calendar.ics")
}

// The same for a whole file, which can have what an Event can't.
pub fn sync_file(now: Str, file: Str) -> Text {
  write_file("calendar.ics", file)
  output("--now {in_full(now)} sync calendar.ics")
}

// What a sync says of each meeting, without its totals.
pub fn news(now: Str, events: [Event]) -> Text {
  lines = sync(now, events).lines()
  lines[..lines.size - 1].join("\n")
}

// Replaces the ledger with one that an older build saved, given in base64.
pub fn open_old_ledger(saved: Str) {
  write_file("bumped.ledger", codec.from_base64(saved.replace("\n", "")) else panic("it's base64"))
}

test "a ledger that's missing or damaged isn't replaced by an empty one" with scenarios {
  with_tool(() => {
    _ = sync("01 08:00", [])
    expect refusal("--ledger other sync calendar.ics").contains("no ledger here yet")
    write_file("bumped.ledger", "my notes")
    expect refusal("setup --executive ceo@example.com").contains("damaged")
  })
}

test "an invitation can't send escapes to the terminal" with scenarios {
  with_tool(() => {
    _ = sync("01 08:00", [meeting("a", "\u{1b}[2JHi", "Dana", "02 10:00")])
    expect sync("01 09:00", []).starts_with("#1 \u{FFFD}[2JHi")
  })
}

test "suggest works around fixed events, meetings and fragile hours" with scenarios {
  with_debts(() => {
    _ = sync("01 11:00", [
      block("Flight", "02 08:00", 2h),
      meeting("c", "Legal", "Fay", "02 12:30"),
    ])
    expect output("--now '2027-02-01 11:00' suggest") == """
      #1 Budget, with Dana, bumped 3 times (at its limit)
        Offer Tue 2 Feb 13:30-14:30 (35% risk of a bump)
        Offer Wed 3 Feb 09:00-10:00 (35% risk of a bump)
      #2 Hiring, with Eli, bumped once
        Offer Tue 2 Feb 14:30-15:30 (35% risk of a bump)
        Offer Wed 3 Feb 11:00-12:00 (35% risk of a bump)
      This goes by the export of Mon 1 Feb 11:00.
      """
    expect output("--now 2027-02-05 suggest --days 2").count("No free slot was found") == 2
  })
}

test "a meeting's choices are on different days, even if one has 25 hours" with scenarios {
  with_tool(() => {
    _ = output("setup --zone America/New_York --workday sun --day-starts 22:00 --day-ends 23:59")
    _ = sync("2026-10-30 00:00", [budget("02 10:00").lasting(30m)])
    _ = sync("2026-10-30 00:00", [])
    expect output("--now 2026-10-30 suggest").count("Offer Sun 1 Nov") == 1
  })
}

test "suggest never looks at times that the latest export doesn't cover" with scenarios {
  with_debts(() => {
    expect output("--now 2027-01-04 suggest --choices 1").contains("Offer Tue 2 Feb 09:00")
    move_clock(400 * 24h)
    expect refusal("suggest").contains("over a year old")
  })
}

test "an emergency moves the least harmful meeting, and never one at its limit" with scenarios {
  with_debts(() => {
    _ = sync("04 08:00", [block("Flight", "04 09:00"), budget("04 10:00"), hiring("04 11:00")])
    emergency = "--now '2027-02-04 08:00' emergency"
    expect output("{emergency} --by 2027-02-04T12:00") == """
      Take Thu 4 Feb 11:00-12:00, and move:
      #2 Hiring, with Eli
        Now Thu 4 Feb 11:00-12:00, bumped once, under a day's notice.
        Offer Fri 5 Feb 09:00-10:00 (30% risk of a bump)
        Offer Mon 8 Feb 09:00-10:00 (30% risk of a bump)
      This goes by the export of Thu 4 Feb 08:00.
      """
    expect output("{emergency} --by 2027-02-04T13:00").starts_with("Thu 4 Feb 12:00-13:00 is free")

    _ = output("limit 2 1")
    expect output("{emergency} --by 2027-02-04T12:00").contains("move:\n#1 Budget")
    expect refusal("{emergency} --at 2027-02-04T09:30 --length 2h")
      == "bumped: no room can be made. At Thu 4 Feb 09:30-11:30, Flight is fixed, and #2 Hiring is at its bump limit"
  })
}

test "new times keep clear of the emergency and of each other" with scenarios {
  with_tool(() => {
    _ = sync("01 08:00", [budget("02 10:00"), hiring("02 11:00")])
    plan = output("--now '2027-02-01 08:00' emergency --at 2027-02-02T09:00 --length 4h --days 1")
    expect plan.lines().filter(line => line.starts_with("  Offer")) == [
      "  Offer Tue 2 Feb 13:00-14:00 (10% risk of a bump)",
      "  Offer Tue 2 Feb 14:00-15:00 (10% risk of a bump)",
    ]
  })
}

test "of the meetings that an emergency moves, the most bumped picks first" with scenarios {
  with_tool(() => {
    _ = sync("01 07:00", [hiring("02 09:00"), budget("02 10:00")])
    _ = sync("01 08:00", [hiring("02 09:00"), budget("02 11:00")])
    expect output("--now '2027-02-01 08:00' emergency --at 2027-02-02T09:00 --length 7h --days 1")
      .contains("bumped once.\n  Offer Tue 2 Feb 16:00-17:00")
  })
}

test "an emergency that can't be placed is refused" with scenarios {
  with_tool(() => {
    expect refusal("emergency --at 2027-03-02T09:00").contains("no export has been synced")
    _ = sync("01 08:00", [])
    expect refusal("emergency --at 2027-02-02T09:00").contains("has already passed")
    expect refusal("emergency --at 2029-02-02T09:00").contains("only known a year ahead")
    expect refusal("emergency --by 2027-03-05 --length 9h").contains("no working hours that long")
    expect run_command(each("emergency", "emergency --by 2027-03-05 --length 0s")).exit_code == 2
  })
}

test "standing marks a whole series, past and future, and nothing else" with scenarios {
  with_tool(() => {
    others: List<Event> = [budget("24 10:00"), hiring("25 10:00").repeating("FREQ=DAILY;COUNT=1")]
    _ = sync("01 08:00", others + [one_to_one(count: 3)])
    _ = sync("03 08:00", others + [one_to_one(count: 3)])
    expect output("standing 2") == """
      #2 1:1, with Sam
        It's a standing meeting.
        Now booked for Tue 9 Feb 10:00-11:00, never bumped.
      """
    _ = sync("03 09:00", others + [one_to_one()])
    expect standing_numbers(6) == [1, 2, 3, 6]
    expect refusal("standing 4{each("", " --undo")}") == "bumped: #4 isn't in a series"
    expect output("standing 1 --undo") == "#1 1:1, with Sam\n  Now held, never bumped."
    expect standing_numbers(6) == []
  })
}

test "an occurrence stays in its series when it's recreated or linked" with scenarios {
  with_tool(() => {
    _ = sync("01 08:00", [one_to_one()])
    _ = sync("01 09:00", [
      one_to_one("02 09 16"),
      meeting("x", "1:1", "Sam", "03 10:00"),
      meeting("y", "Coffee", "Sam", "10 10:00"),
      meeting("z", "Walk", "Sam", "17 10:00").weekly(2),
    ])
    _ = output("link 2 5")
    _ = output("link 3 6")
    _ = output("standing {each(1, 2, 3, 4)}")
    expect standing_numbers(7) == [1, 2, 3, 4]
  })
}

test "a meeting joins the series of the occurrence that becomes its booking" with scenarios {
  with_tool(() => {
    is_recognized = each(true, false)
    _ = sync("01 08:00", [
      meeting("x", if is_recognized { "1:1" } else { "Hi" }, "Sam", "01 10:00"),
    ])
    _ = sync("01 09:00", [one_to_one()])
    if not is_recognized { _ = output("link 1 2") }
    _ = output("standing 1")
    expect standing_numbers(4) == [1, 2, 3, 4]
  })
}

test "a series stays marked, with its past, under one new identifier after another" with scenarios {
  with_tool(() => {
    _ = sync("01 08:00", [one_to_one(count: 2)])
    _ = sync("03 08:00", [one_to_one(count: 2)])
    is_marked_first = each(true, false)
    if is_marked_first { _ = output("standing 1") }

    // It's recreated at its own time or another, or after it has been off the calendar for a sync.
    (start, was_gone) = each(("02 10:00", false), ("02 14:00", false), ("02 10:00", true))
    if was_gone { _ = sync("03 09:00", []) }
    _ = sync("03 10:00", [one_to_one(uid: "b", count: 2).moved_to(start)])
    _ = sync("03 11:00", [one_to_one(uid: "c", count: 3).moved_to(start)])
    _ = sync("03 12:00", [one_to_one(uid: "c").moved_to(start)])
    if not is_marked_first { _ = output("standing 4") }
    expect standing_numbers(4) == [1, 2, 3, 4]
  })
}

test "another series isn't marked for taking the place of one occurrence" with scenarios {
  with_tool(() => {
    _ = sync("01 08:00", [one_to_one(count: 2)])
    _ = output("standing 1")
    other = meeting("b", "1:1", "Sam", "09 10:00").repeating("FREQ=DAILY;COUNT=2")
    expect sync("01 09:00", [one_to_one("09", count: 2), other]).ends_with("1 new meeting, 0 owed.")
    expect standing_numbers(3) == [1, 2]
  })
}

test "a new identifier goes to the series with the most occurrences under it" with scenarios {
  with_tool(() => {
    mondays = meeting("a", "1:1", "Sam", "01 10:00").weekly(1)
    _ = sync("01 08:00", [mondays, one_to_one(count: 2)])
    _ = output("standing 2")
    both = meeting("b", "1:1", "Sam", "01 10:00").repeating("FREQ=WEEKLY;BYDAY=MO,TU;COUNT=4")
    expect sync("01 09:00", [both]).ends_with("1 new meeting, 0 owed.")
    expect standing_numbers(4) == [2, 3, 4]
  })
}

test "a debt that's made up is settled, and keeps its bumps" with scenarios {
  with_skips_made_up(() => {
    expect output("show 1").ends_with("Now made up by #3, bumped once.")
    expect output("owed") == "Nobody is owed a meeting."
    expect output("suggest") == "No meeting needs a new time."
    expect output("people").ends_with("sam@example.com      2          0")
    expect refusal("{each("held", "drop")} 1") == "bumped: #1 is already settled"
    expect refusal("link 1 4") == "bumped: #1 isn't waiting for a new time"
    expect sync("18 08:00", [one_to_one("02 09"), meeting("x", "1:1", "Sam", "19 10:00")])
      == "Export of Thu 18 Feb 08:00: 1 new meeting, 0 owed."
  })
}

test "debts come back if the occurrence that made them up wasn't held, or it's unmarked"
    with scenarios {
  with_skips_made_up(() => {
    command = each("missed 3", "reopen 3", "standing 3 --undo")
    expect output(command) == "{output("show 3")}\n{told([1, 2], "Owed again.")}"
    expect output("owed").contains("#1 1:1")
  })
}

test "debts come back if a sync finds that their occurrence was put off" with scenarios {
  with_skips_made_up(() => {
    moved = one_to_one().exception("16 10:00").moved_to("18 10:00")
    events: List<Event> = each(
      [one_to_one("02 09"), moved],
      [one_to_one("02 09 16"), meeting("x", "1:1", "Sam", "18 10:00")],
    )
    expect sync("17 09:00", events).starts_with("{told([1, 2], "Owed again.")}\n#3 1:1")
    expect sync("19 08:00", events).starts_with("{told([1, 2], "Made up by #3.")}\n#3 1:1")
  })
}

test "marking a series, or holding an occurrence by hand, makes up its debts" with scenarios {
  with_skips(() => {
    expect output("held 4").ends_with("Now held, never bumped.\n{told([1, 2], "Made up by #4.")}")
    _ = output("standing 1 --undo")
    expect output("standing 1")
      .ends_with("Now made up by #4, bumped once.\n{told([1, 2], "Made up by #4.")}")
    expect output("held 3").ends_with(told([1, 2], "Made up by #3."))
  })
}

test "a debt passes to the next held occurrence, if the first was missed" with scenarios {
  with_skips_made_up(() => {
    expect sync("24 08:00", [one_to_one("02 09")]).starts_with("Export of")
    expect output("missed 3").ends_with(told([1, 2, 3], "Made up by #4."))
  })
}

test "reopening one that was made up makes it a debt of its own" with scenarios {
  with_skips_made_up(() => {
    expect output("reopen 1").ends_with("a new time, bumped once.\n{told([1], "Owed again.")}")
    expect sync("24 08:00", [one_to_one("02 09")])
      == "Export of Wed 24 Feb 08:00: 0 new meetings, 1 owed."
  })
}

test "reopening one that was dropped only undoes that" with scenarios {
  with_skips(() => {
    _ = output("drop 1")
    _ = output("held 3")
    expect output("reopen 1").ends_with(told([1], "Made up by #3."))
  })
}

test "an occurrence only makes up a debt if it has all of its guests" with scenarios {
  with_tool(() => {
    is_debt_with_eli = each(true, false)
    (first, later): (Str, Str) = if is_debt_with_eli {
      ("Sam Eli", "Sam")
    } else {
      ("Sam", "Sam Eli")
    }

    _ = sync("01 08:00", [one_to_one().given_to(first)])
    _ = output("standing 1")
    expect sync("10 08:00", [one_to_one("02").given_to(later)])
        .contains("a bump.\n  Made up by #2.")
      != is_debt_with_eli
  })
}

test "one that was made up is tracked as a debt again if its own event is booked again"
    with scenarios {
  with_skips_made_up(() => {
    moved = one_to_one().exception("02 10:00").moved_to("18 10:00")
    (now, said) = each(("17 09:00", "Owed again."), ("19 08:00", "Held on Thu 18 Feb 10:00."))
    expect sync(now, [one_to_one("09"), moved])
      .starts_with(told([1], "Booked again for Thu 18 Feb 10:00-11:00.\n  {said}\nExport of"))
    expect output("show 1").contains("1. Moved from Tue 2 Feb 10:00 to Thu 18 Feb 10:00: a bump.")
  })
}

test "an occurrence that was booked over is made up, with no bump" with scenarios {
  with_tool(() => {
    _ = sync("01 08:00", [one_to_one()])
    _ = output("standing 1")
    expect sync("10 08:00", [one_to_one(), block("Crisis", "02 10:00")])
      .contains("something was booked over it.\n  Made up by #2.\n")
    expect output("show 1").ends_with("Now made up by #2, never bumped.")
  })
}

test "an unsettled occurrence counts its series' bumps, wherever its own are printed"
    with scenarios {
  with_skips(() => {
    expect output("--now 2027-02-10T08:00 agenda")
      == "Tue 16 Feb 10:00-11:00  #3 1:1, with Sam  never bumped, after 2 in its series"
    expect output("limit 4 5").ends_with("never bumped, after 2 in its series (limit 5).")
    expect sync("10 09:00", [one_to_one("02 09 16")])
      .contains("It has now been bumped once, after 2 in its series (at its limit).")

    // The list's order still goes by each one's own bumps.
    expect output("owed").lines().filter(line => not line.starts_with("#")) == [
      "  First due Tue 2 Feb 10:00, bumped once, needs a new time.",
      "  First due Tue 9 Feb 10:00, bumped once, after 1 in its series, needs a new time.",
      "  First due Tue 16 Feb 10:00, bumped once, after 2 in its series (at its limit), needs a new time.",
    ]
  })
}

test "a dropped occurrence's bumps count, but not a guest's move or those before a held one"
    with scenarios {
  with_skips(() => {
    (command, ending) = each(
      ("drop 1", ", after 2 in its series."),
      ("guest-asked 1", ", after 1 in its series."),
      ("held 1", ", after 1 in its series."),
      ("held 2", "."),
      ("drop 4", "."),
      ("standing 1 --undo", "."),
    )
    _ = output(command)
    expect output("show 4").ends_with("never bumped{ending}")
  })
}

test "an occurrence whose bumps in a row reach its limit isn't moved" with scenarios {
  with_skips(() => {
    emergency = "--now 2027-02-10T08:00 emergency --at 2027-02-16T10:00"
    expect output(emergency).contains("never bumped, after 2 in its series, a guest has had 2")
    _ = output(each("setup --bump-limit 2", "limit 3 2"))
    expect refusal(emergency).ends_with("#3 1:1 is at its bump limit")
    _ = output("standing 1 --undo")
    expect output(emergency).starts_with("Take Tue 16 Feb 10:00-11:00, and move:\n#3 1:1")
  })
}

test "bumps in a row weigh in an emergency, and decide who picks first" with scenarios {
  with_skips(() => {
    is_marked = each(true, false)
    if not is_marked { _ = output("standing 1 --undo") }
    _ = sync("10 09:00", [one_to_one("02 09"), budget("15 09:00")])
    _ = sync("16 08:00", [one_to_one("02 09"), budget("16 09:00")])
    emergency = "--now 2027-02-16T08:00 emergency"
    expect output("{emergency} --by 2027-02-16T11:00")
      .contains(if is_marked { "move:\n#5 Budget" } else { "move:\n#3 1:1" })
    plan = output("{emergency} --at 2027-02-16T09:00 --length 2h --days 1")
    offers = plan.lines().filter(line => line.starts_with("  Offer"))
    expect offers.size == 2 and offers.is_sorted() == is_marked
  })
}

test "a standing meeting's debts are offered one time, before the day of their next"
    with scenarios {
  with_skips(() => {
    expect plan_of("suggest --choices 9") == """
      #2 1:1, with Sam, bumped once, after 1 in its series
        Also for #1.
        Offer Thu 11 Feb 09:00
        Offer Fri 12 Feb 09:00
        Offer Mon 15 Feb 09:00
      """
  })
}

test "debts with different nexts each get the days after the occurrence before them"
    with scenarios {
  with_skips(() => {
    _ = sync("10 08:00", [one_to_one("02 09 23")])
    expect plan_of("suggest") == """
      #4 1:1, with Sam, bumped once, after 2 in its series (at its limit)
        Offer Wed 17 Feb 09:00
        Offer Thu 18 Feb 09:00
      #2 1:1, with Sam, bumped once, after 1 in its series
        Also for #1.
        Offer Thu 11 Feb 09:00
        Offer Fri 12 Feb 09:00
      """
  })
}

test "a shared time is none that any of the debts lost" with scenarios {
  with_skips(() => {
    _ = output("setup --workday tue --day-starts 10:00 --day-ends 11:00")
    _ = sync("10 08:00", [one_to_one("02 09 16 23")])
    expect plan_of("suggest")
      .ends_with("Also for #1 #2 #3.\n  No free slot was found. Try more --days.")
    expect plan_of("suggest --days 21").ends_with("#3.\n  Offer Tue 2 Mar 10:00")
  })
}

test "debts are left for their next if no slot fits, or if it's owed itself" with scenarios {
  with_skips(() => {
    (event, hour) = each(
      (block("Offsite", "11 00:00", 5 * 24h), 10),
      (one_to_one().exception("16 10:00").moved_to("16 14:00"), 14),
    )
    _ = sync("10 08:00", [one_to_one("02 09"), event])
    expect plan_of("suggest")
      .ends_with("its series\n  Also for #1.\n  Leave it for #3 on Tue 16 Feb {hour}:00.")
  })
}

test "an occurrence that's dropped, declined or lacks a guest is nobody's next" with scenarios {
  with_skips(() => {
    third = one_to_one().exception("16 10:00")
    declined = third.declined_by("Sam")
    event = each(third, declined, third.given_to("Eli"))
    _ = sync("10 08:00", [one_to_one("02 09"), event])
    if event != declined { _ = output("drop 3") }
    _ = output("setup --workday sun")
    expect plan_of("suggest --days 1").ends_with("Leave it for #4 on Tue 23 Feb 10:00.")
  })
}

test "a debt of its own is listed by itself, and offered any day" with scenarios {
  with_skips(() => {
    _ = output("held 3")
    _ = output("reopen 1")
    _ = output("reopen 3")
    expect plan_of("suggest") == """
      #2 1:1, with Sam, bumped once, after 1 in its series
        Leave it for #3 on Tue 16 Feb 10:00.
      #1 1:1, with Sam, bumped once
        Offer Thu 11 Feb 09:00
        Offer Fri 12 Feb 09:00
      """
    expect plan_of("suggest --choices 9").contains("Offer Wed 17 Feb")
  })
}

test "an occurrence that an emergency moves stays between its neighbors" with scenarios {
  with_skips(() => {
    expect plan_of("emergency --at 2027-02-23T10:00").ends_with("""
      in all.
        Offer Wed 17 Feb 09:00
        Offer Thu 18 Feb 09:00
      """)
    _ = output("setup --workday tue")
    expect plan_of("emergency --at 2027-02-16T10:00").ends_with("in all.\n  Offer Tue 16 Feb 09:00")
    expect plan_of("emergency --at 2027-02-16T09:00 --length 8h")
      .ends_with("in all.\n  Leave it for #4 on Tue 23 Feb 10:00.")
  })
}

test "an occurrence that an emergency moves is left for a next that's owed" with scenarios {
  with_skips(() => {
    moved = one_to_one().exception("23 10:00").moved_to("24 10:00")
    _ = sync("10 08:00", [one_to_one("02 09"), moved])
    expect plan_of("emergency --at 2027-02-16T10:00")
      .ends_with("in all.\n  Leave it for #4 on Wed 24 Feb 10:00.")
  })
}

test "an occurrence on the last day of time leaves no day after it" with scenarios {
  with_tool(() => {
    _ = output("setup --zone {each("UTC", "Pacific/Auckland")}")
    events = ["10", "12"].map(
      hour => "UID:a | DTSTART:99991231T{hour}0000Z | RECURRENCE-ID:99991231T{hour}0000Z | DURATION:PT1H | ATTENDEE:mailto:sam@example.com"
    )
    _ = sync_file("01 08:00", export_of(events))
    _ = output("standing 1")
    _ = sync_file("01 09:00", export_of(events[..1]))
    expect plan_of("suggest").ends_with("No free slot was found. Try more --days.")
  })
}

test "three skipped 1:1s share one offer, protect the fourth and are made up by it" with scenarios {
  with_tool(() => {
    sam = meeting("sam", "1:1", "Sam", "2026-03-03 10:00", 30m).weekly(6)
    others: List<Event> = [
      meeting("budget", "Budget review", "Dana", "2026-03-18 09:00"),
      block("Offsite", "2026-03-19 00:00", 5 * 24h),
    ]
    write_export("first.ics", [sam] + others)
    write_export("skipped.ics", [sam.skipping("03 10 17")] + others)
    expect output("sync first.ics --now 2026-03-02T08:00")
      == "Export of Mon 2 Mar 08:00: 7 new meetings, 0 owed."

    now = "--now 2026-03-17T08:00"
    expect output("sync skipped.ics {now}") == """
      #1 1:1, with Sam
        Taken off Tue 3 Mar 10:00: a bump.
      #2 1:1, with Sam
        Taken off Tue 10 Mar 10:00: a bump.
      #3 1:1, with Sam
        Taken off Tue 17 Mar 10:00: a bump.
      Export of Tue 17 Mar 08:00: 0 new meetings, 3 owed.
      """
    expect output("standing 5 {now}") == """
      #5 1:1, with Sam
        It's a standing meeting.
        Now booked for Tue 24 Mar 10:00-10:30, never bumped, after 3 in its series (at its limit).
      """
    expect output("suggest {now}") == """
      #3 1:1, with Sam, bumped once, after 2 in its series (at its limit)
        Also for #1 #2.
        Offer Wed 18 Mar 10:00-10:30 (30% risk of a bump)
      This goes by the export of Tue 17 Mar 08:00.
      """
    expect refusal("emergency --at 2026-03-24T10:00 --length 30m {now}").contains("limit")

    later = "--now 2026-03-25T08:00"
    expect output("sync skipped.ics {later}")
      == "{told([1, 2, 3], "Made up by #5.")}\nExport of Wed 25 Mar 08:00: 0 new meetings, 0 owed."
    expect output("missed 5 {later}") == """
      #5 1:1, with Sam
        It's a standing meeting.
        1. Taken off Tue 24 Mar 10:00: a bump.
        Now needs a new time, bumped once, after 3 in its series (at its limit).
      {told([1, 2, 3], "Owed again.")}
      """
  })
}

// A VTIMEZONE whose clocks go forward and back on these Sundays, such as "3;BYDAY=2SU".
fn defined_zone(name: Str, winter: Str, summer: Str, forward: Str, back: Str) -> Text {
  parts = [("DAYLIGHT", winter, summer, forward), ("STANDARD", summer, winter, back)].map(
    ((
      part,
      from,
      to,
      day,
    )) => "BEGIN:{part}\nDTSTART:19700101T020000\nTZOFFSETFROM:{from}\nTZOFFSETTO:{to}\nRRULE:FREQ=YEARLY;BYMONTH={day}\nEND:{part}\n"
  )
  "BEGIN:VTIMEZONE\nTZID:{name}\n{parts.join("")}END:VTIMEZONE\n"
}

test "a fixed event's hour is taken in summer, in a zone that the export defines" with scenarios {
  with_tool(() => {
    (home, name, definition) = each(
      (
        "America/New_York",
        "EST",
        defined_zone("EST", "-0500", "-0400", "3;BYDAY=2SU", "11;BYDAY=1SU"),
      ),
      (
        "Europe/London",
        "GMT",
        defined_zone("GMT", "+0000", "+0100", "3;BYDAY=-1SU", "10;BYDAY=-1SU"),
      ),
    )
    _ = output("setup --zone {home}")
    board = "SUMMARY:Board | DTSTART;TZID={name}:20260407T090000 | DURATION:PT1H"
    review =
      "UID:a | DTSTART:20260406T150000 | DTEND:20260406T160000 | ATTENDEE:mailto:dana@example.com"
    now = "--now 2026-04-06T08:00"
    for count in [2, 1] {
      file = export_of([board, review][..count])
      _ = sync_file("2026-04-06 08:00", file.replace("END:VCALENDAR", "{definition}END:VCALENDAR"))
    }

    expect output("{now} suggest").contains("Offer Tue 7 Apr 10:00-11:00")
    expect refusal("{now} emergency --at 2026-04-07T09:00").ends_with("Board is fixed")
  })
}

test "an all-day series' EXDATE in UTC frees the day that begins then" with scenarios {
  with_tool(() => {
    _ = output("setup --zone Europe/Berlin")
    _ = sync_file("01 08:00", export_of([
      "SUMMARY:Out | DTSTART;VALUE=DATE:20270203 | RRULE:FREQ=DAILY;COUNT=3 | EXDATE:20270203T230000Z",
    ]))
    emergency = "--now 2027-02-01T08:00 emergency --at 2027-02-"
    expect refusal("{emergency}03T10:00").ends_with("Out is fixed")
    expect output("{emergency}04T10:00").contains("is free")
  })
}

test "debts that are listed together are offered a day that does for them all" with scenarios {
  with_tool(() => {
    weekly = meeting("dana", "1:1", "Dana", "2026-03-03 10:00").weekly(4)
    _ = sync("2026-03-02 08:00", [weekly])
    _ = output("standing 1")
    skipped = weekly.skipping("10 17")
    _ = sync("2026-03-09 08:00", [skipped])
    suggest = "--now 2026-03-09T08:00 suggest"
    expect output(suggest).contains("  Also for #2.\n  Offer Wed 18 Mar 09:00")
    expect output("{suggest} --days 8")
      .contains("  Also for #2.\n  Leave it for #4 on Tue 24 Mar 10:00.")

    booked = [skipped, meeting("again", "1:1", "Dana", "2026-03-18 09:00")]
    for day in ["09", "19"] { _ = sync("2026-03-{day} 08:00", booked) }
    expect output("owed") == "Nobody is owed a meeting."
  })
}

table Concurrent | arguments: Str {
  move           | "--now 2027-02-02 sync moved.ics"
  delete         | "--now 2027-02-02 sync empty.ics"
  owed           | "owed"
  drop           | "drop 1"
  setup          | "setup --assistant ea@example.com"
}

fn with_pending_exports(scene: fn()) {
  with_tool(() => {
    _ = sync("01 08:00", [budget("02 10:00")])
    write_export("moved.ics", [budget("03 10:00")])
    write_export("empty.ics", [])
    scene()
  })
}

test "two commands at once act as if one ran after the other" (
  first: Concurrent,
  second: Concurrent,
) with scenarios {
  with_pending_exports(() => check_concurrent(first.arguments, second.arguments))
}

test "whatever fails, a change is saved whole or not at all" with scenarios {
  with_pending_exports(() => check_all_or_nothing(each(Concurrent.move, :drop, :setup).arguments))
}
