// Standing meetings: their bumps in a row, and the times that they're offered.
import server/scenarios
import ../main { output, refusal, sync, sync_file, with_tool, write_export }
import ../samples { export_of }
import ./events { Event, block, budget, meeting, one_to_one }
import ./scenes { plan_of, told, with_skips }

test "an unsettled occurrence counts its series' bumps, wherever its own are printed"
    with scenarios {
  with_skips(() => {
    expect output("--now 2027-02-10T08:00 agenda")
      == "Tue 16 Feb 10:00-11:00  #3 1:1, with Sam  never bumped, after 2 in its series"
    expect output("limit 4 5").ends_with("never bumped, after 2 in its series (limit 5).")
    expect sync("10 09:00", [one_to_one("02 09 16")])
      .contains("It has now been bumped once, after 2 in its series (at its limit).")

    // The list's order still goes by each one's own bumps.
    expect output("owed").lines().filter(line => not line.starts_with("#")) == [
      "  First due Tue 2 Feb 10:00, bumped once, needs a new time.",
      "  First due Tue 9 Feb 10:00, bumped once, after 1 in its series, needs a new time.",
      "  First due Tue 16 Feb 10:00, bumped once, after 2 in its series (at its limit), needs a new time.",
    ]
  })
}

test "a dropped occurrence's bumps count, but not a guest's move or those before a held one"
    with scenarios {
  with_skips(() => {
    (command, ending) = each(
      ("drop 1", ", after 2 in its series."),
      ("guest-asked 1", ", after 1 in its series."),
      ("held 1", ", after 1 in its series."),
      ("held 2", "."),
      ("drop 4", "."),
      ("standing 1 --undo", "."),
    )
    _ = output(command)
    expect output("show 4").ends_with("never bumped{ending}")
  })
}

test "an occurrence whose bumps in a row reach its limit isn't moved" with scenarios {
  with_skips(() => {
    emergency = "--now 2027-02-10T08:00 emergency --at 2027-02-16T10:00"
    expect output(emergency).contains("never bumped, after 2 in its series, a guest has had 2")
    _ = output(each("setup --bump-limit 2", "limit 3 2"))
    expect refusal(emergency).ends_with("#3 1:1 is at its bump limit")
    _ = output("standing 1 --undo")
    expect output(emergency).starts_with("Take Tue 16 Feb 10:00-11:00, and move:\n#3 1:1")
  })
}

test "bumps in a row weigh in an emergency, and decide who picks first" with scenarios {
  with_skips(() => {
    is_marked = each(true, false)
    if not is_marked { _ = output("standing 1 --undo") }
    _ = sync("10 09:00", [one_to_one("02 09"), budget("15 09:00")])
    _ = sync("16 08:00", [one_to_one("02 09"), budget("16 09:00")])
    emergency = "--now 2027-02-16T08:00 emergency"
    expect output("{emergency} --by 2027-02-16T11:00")
      .contains(if is_marked { "move:\n#5 Budget" } else { "move:\n#3 1:1" })
    plan = output("{emergency} --at 2027-02-16T09:00 --length 2h --days 1")
    offers = plan.lines().filter(line => line.starts_with("  Offer"))
    expect offers.size == 2 and offers.is_sorted() == is_marked
  })
}

test "a standing meeting's debts are offered one time, before the day of their next"
    with scenarios {
  with_skips(() => {
    expect plan_of("suggest --choices 9") == """
      #2 1:1, with Sam, bumped once, after 1 in its series
        Also for #1.
        Offer Thu 11 Feb 09:00
        Offer Fri 12 Feb 09:00
        Offer Mon 15 Feb 09:00
      """
  })
}

test "debts that are listed together are offered a day that does for them all" with scenarios {
  with_tool(() => {
    weekly = meeting("dana", "1:1", "Dana", "2026-03-03 10:00").weekly(4)
    _ = sync("2026-03-02 08:00", [weekly])
    _ = output("standing 1")
    skipped = weekly.skipping("10 17")
    _ = sync("2026-03-09 08:00", [skipped])
    suggest = "--now 2026-03-09T08:00 suggest"
    expect output(suggest).contains("  Also for #2.\n  Offer Wed 18 Mar 09:00")
    expect output("{suggest} --days 8")
      .contains("  Also for #2.\n  Leave it for #4 on Tue 24 Mar 10:00.")

    booked = [skipped, meeting("again", "1:1", "Dana", "2026-03-18 09:00")]
    for day in ["09", "19"] { _ = sync("2026-03-{day} 08:00", booked) }
    expect output("owed") == "Nobody is owed a meeting."
  })
}

test "debts with different nexts each get the days after the occurrence before them"
    with scenarios {
  with_skips(() => {
    _ = sync("10 08:00", [one_to_one("02 09 23")])
    expect plan_of("suggest") == """
      #4 1:1, with Sam, bumped once, after 2 in its series (at its limit)
        Offer Wed 17 Feb 09:00
        Offer Thu 18 Feb 09:00
      #2 1:1, with Sam, bumped once, after 1 in its series
        Also for #1.
        Offer Thu 11 Feb 09:00
        Offer Fri 12 Feb 09:00
      """
  })
}

test "a shared time is none that any of the debts lost" with scenarios {
  with_skips(() => {
    _ = output("setup --workday tue --day-starts 10:00 --day-ends 11:00")
    _ = sync("10 08:00", [one_to_one("02 09 16 23")])
    expect plan_of("suggest")
      .ends_with("Also for #1 #2 #3.\n  No free slot was found. Try more --days.")
    expect plan_of("suggest --days 21").ends_with("#3.\n  Offer Tue 2 Mar 10:00")
  })
}

test "debts are left for their next if no slot fits, or if it's owed itself" with scenarios {
  with_skips(() => {
    (event, hour) = each(
      (block("Offsite", "11 00:00", 5 * 24h), 10),
      (one_to_one().exception("16 10:00").moved_to("16 14:00"), 14),
    )
    _ = sync("10 08:00", [one_to_one("02 09"), event])
    expect plan_of("suggest")
      .ends_with("its series\n  Also for #1.\n  Leave it for #3 on Tue 16 Feb {hour}:00.")
  })
}

test "an occurrence that's dropped, declined or lacks a guest is nobody's next" with scenarios {
  with_skips(() => {
    third = one_to_one().exception("16 10:00")
    declined = third.declined_by("Sam")
    event = each(third, declined, third.given_to("Eli"))
    _ = sync("10 08:00", [one_to_one("02 09"), event])
    if event != declined { _ = output("drop 3") }
    _ = output("setup --workday sun")
    expect plan_of("suggest --days 1").ends_with("Leave it for #4 on Tue 23 Feb 10:00.")
  })
}

test "a debt of its own is listed by itself, and offered any day" with scenarios {
  with_skips(() => {
    _ = output("held 3")
    _ = output("reopen 1")
    _ = output("reopen 3")
    expect plan_of("suggest") == """
      #2 1:1, with Sam, bumped once, after 1 in its series
        Leave it for #3 on Tue 16 Feb 10:00.
      #1 1:1, with Sam, bumped once
        Offer Thu 11 Feb 09:00
        Offer Fri 12 Feb 09:00
      """
    expect plan_of("suggest --choices 9").contains("Offer Wed 17 Feb")
  })
}

test "an occurrence that an emergency moves stays between its neighbors" with scenarios {
  with_skips(() => {
    expect plan_of("emergency --at 2027-02-23T10:00").ends_with("""
      in all.
        Offer Wed 17 Feb 09:00
        Offer Thu 18 Feb 09:00
      """)
    _ = output("setup --workday tue")
    expect plan_of("emergency --at 2027-02-16T10:00").ends_with("in all.\n  Offer Tue 16 Feb 09:00")
    expect plan_of("emergency --at 2027-02-16T09:00 --length 8h")
      .ends_with("in all.\n  Leave it for #4 on Tue 23 Feb 10:00.")
  })
}

test "an occurrence that an emergency moves is left for a next that's owed" with scenarios {
  with_skips(() => {
    moved = one_to_one().exception("23 10:00").moved_to("24 10:00")
    _ = sync("10 08:00", [one_to_one("02 09"), moved])
    expect plan_of("emergency --at 2027-02-16T10:00")
      .ends_with("in all.\n  Leave it for #4 on Wed 24 Feb 10:00.")
  })
}

test "an occurrence on the last day of time leaves no day after it" with scenarios {
  with_tool(() => {
    _ = output("setup --zone {each("UTC", "Pacific/Auckland")}")
    events = ["10", "12"].map(
      hour => "UID:a | DTSTART:99991231T{hour}0000Z | RECURRENCE-ID:99991231T{hour}0000Z | DURATION:PT1H | ATTENDEE:mailto:sam@example.com"
    )
    _ = sync_file("01 08:00", export_of(events))
    _ = output("standing 1")
    _ = sync_file("01 09:00", export_of(events[..1]))
    expect plan_of("suggest").ends_with("No free slot was found. Try more --days.")
  })
}

test "three skipped 1:1s share one offer, protect the fourth and are made up by it" with scenarios {
  with_tool(() => {
    sam = meeting("sam", "1:1", "Sam", "2026-03-03 10:00", 30m).weekly(6)
    others: List<Event> = [
      meeting("budget", "Budget review", "Dana", "2026-03-18 09:00"),
      block("Offsite", "2026-03-19 00:00", 5 * 24h),
    ]
    write_export("first.ics", [sam] + others)
    write_export("skipped.ics", [sam.skipping("03 10 17")] + others)
    expect output("sync first.ics --now 2026-03-02T08:00")
      == "Export of Mon 2 Mar 08:00: 7 new meetings, 0 owed."

    now = "--now 2026-03-17T08:00"
    expect output("sync skipped.ics {now}") == """
      #1 1:1, with Sam
        Taken off Tue 3 Mar 10:00: a bump.
      #2 1:1, with Sam
        Taken off Tue 10 Mar 10:00: a bump.
      #3 1:1, with Sam
        Taken off Tue 17 Mar 10:00: a bump.
      Export of Tue 17 Mar 08:00: 0 new meetings, 3 owed.
      """
    expect output("standing 5 {now}") == """
      #5 1:1, with Sam
        It's a standing meeting.
        Now booked for Tue 24 Mar 10:00-10:30, never bumped, after 3 in its series (at its limit).
      """
    expect output("suggest {now}") == """
      #3 1:1, with Sam, bumped once, after 2 in its series (at its limit)
        Also for #1 #2.
        Offer Wed 18 Mar 10:00-10:30 (30% risk of a bump)
      This goes by the export of Tue 17 Mar 08:00.
      """
    expect refusal("emergency --at 2026-03-24T10:00 --length 30m {now}").contains("limit")

    later = "--now 2026-03-25T08:00"
    expect output("sync skipped.ics {later}")
      == "{told([1, 2, 3], "Made up by #5.")}\nExport of Wed 25 Mar 08:00: 0 new meetings, 0 owed."
    expect output("missed 5 {later}") == """
      #5 1:1, with Sam
        It's a standing meeting.
        1. Taken off Tue 24 Mar 10:00: a bump.
        Now needs a new time, bumped once, after 3 in its series (at its limit).
      {told([1, 2, 3], "Owed again.")}
      """
  })
}
