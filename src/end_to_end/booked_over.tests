// Meetings whose time passed with something on top of it, and those that are then sent again.
import server/scenarios
import ../main { output, refusal, sync, with_tool, write_export }
import ../samples { at }
import ./events { Event, block, budget, hiring, meeting }
import ./scenes { tuesday, with_crisis }

test "a meeting that was booked over is owed, with no bump" with scenarios {
  with_crisis(() => {
    expect output("{tuesday} sync third.ics")
      == "Export of Tue 3 Mar 08:00: 0 new meetings, 1 owed."
    expect output("{tuesday} owed") == """
      #3 Budget review, with Dana
        First due Mon 2 Mar 15:00, never bumped, not known to have been held on Mon 2 Mar 15:00-16:00.
      """
    expect output("{tuesday} hours") == """
                  Mon
      10:00  4% (0/1)
      12:00  4% (0/1)
      14:00  4% (0/1)
      15:00  4% (0/1)
      16:00  3% (0/2)
      The estimated chance of a bump, with (bumped/all) so far. Other hours: 6%.
      """
    expect output("{tuesday} suggest") == """
      #3 Budget review, with Dana, never bumped
        Offer Wed 4 Mar 09:00-10:00 (6% risk of a bump)
        Offer Thu 5 Mar 09:00-10:00 (6% risk of a bump)
      This goes by the export of Tue 3 Mar 08:00.
      """
    expect output("{tuesday} missed 3") == """
      #3 Budget review, with Dana
        1. Taken off Mon 2 Mar 15:00: a bump.
        Now needs a new time, bumped once.
      """
  })
}

test "the assistant's word ends the debt of a meeting that was booked over" with scenarios {
  with_crisis(() => {
    (command, standing) = each(("held", "held"), ("drop", "dropped"))
    expect output("{tuesday} {command} 3").ends_with("Now {standing}, never bumped.")
    expect output("{tuesday} sync third.ics")
      == "Export of Tue 3 Mar 08:00: 0 new meetings, 0 owed."
  })
}

test "a meeting that was booked over is bumped once by a move, and can then be held"
    with scenarios {
  with_crisis(() => {
    moved = meeting("budget", "Budget review", "Dana", "2026-03-04 15:00")
    write_export("moved.ics", [moved])
    expect output("{tuesday} sync moved.ics") == """
      #3 Budget review, with Dana
        Moved from Mon 2 Mar 15:00 to Wed 4 Mar 15:00: a bump.
      Export of Tue 3 Mar 08:00: 0 new meetings, 1 owed.
      """
    expect output("--now 2026-03-05 sync moved.ics").contains("Held on Wed 4 Mar 15:00.")
    expect output("show 3").ends_with("Now held, bumped once.")
  })
}

test "a meeting that's booked over and sent again between two syncs keeps its history"
    with scenarios {
  with_tool(() => {
    _ = output("setup --bump-limit 2")
    _ = sync("01 08:00", [budget("02 10:00")])
    _ = sync("02 08:00", [budget("03 10:00")])
    events = [budget("03 10:00"), block("Board call", "03 10:00"), budget("05 10:00", "c")]
    expect sync("04 08:00", events) == """
      #1 Budget, with Dana
        Moved from Wed 3 Feb 10:00 to Fri 5 Feb 10:00: a bump.
        It was recreated under a new identifier.
        It has now been bumped 2 times (at its limit).
      Export of Thu 4 Feb 08:00: 0 new meetings, 1 owed.
      """
    expect sync("04 08:30", events) == "Export of Thu 4 Feb 08:30: 0 new meetings, 1 owed."
    expect output("--now 2027-02-04T08:30 suggest") == "No meeting needs a new time."
    expect refusal("--now 2027-02-04T08:30 emergency --at 2027-02-05T10:00").contains("bump limit")
  })
}

test "a week with a decline, a copy of an old export and two meetings that are sent again"
    with scenarios {
  with_tool(() => {
    _ = output("setup --bump-limit 2")
    plan = meeting("plan", "Hiring plan", "Ann", "03 12:00")
    vendor = meeting("vendor", "Vendor intro", "Tom", "03 14:00")
    chat = meeting("chat", "Career chat", "Eli", "04 11:00")
    design = meeting("design", "Design review", "Bo Cy", "04 14:00")
    planned = [budget("02 10:00"), plan, vendor, chat, design]
    expect sync("01 08:00", planned) == "Export of Mon 1 Feb 08:00: 5 new meetings, 0 owed."

    // Eli and Bo have declined, and Cy hasn't.
    changed: List<Event> = [
      budget("03 10:00").edition(1),
      plan,
      vendor,
      chat.declined_by("Eli").canceled().edition(1),
      design.declined_by("Bo").canceled().edition(1),
    ]
    expect sync("02 08:00", changed) == """
      #1 Budget, with Dana
        Moved from Tue 2 Feb 10:00 to Wed 3 Feb 10:00: a bump.
      #4 Career chat, with Eli
        Taken off Thu 4 Feb 11:00: the guest asked.
      #5 Design review, with Bo, Cy
        Taken off Thu 4 Feb 14:00: a bump.
      Export of Tue 2 Feb 08:00: 0 new meetings, 3 owed.
      """

    write_export("copy.ics", planned)
    expect refusal("--now 2027-02-02T09:00 sync copy.ics").contains("--force")

    // The hiring plan was held, so its look-alike is a new meeting.
    overrun = changed + [
      block("Board call", "03 10:00"),
      block("Press call", "03 14:00"),
      meeting("vendor2", "Vendor intro", "Tom", "03 16:00"),
      budget("05 10:00", "budget2"),
      meeting("plan2", "Hiring plan", "Ann", "10 12:00"),
    ]
    expect sync("04 08:00", overrun) == """
      #1 Budget, with Dana
        Moved from Wed 3 Feb 10:00 to Fri 5 Feb 10:00: a bump.
        It was recreated under a new identifier.
        It has now been bumped 2 times (at its limit).
      #3 Vendor intro, with Tom
        Moved from Wed 3 Feb 14:00 to Wed 3 Feb 16:00: a bump.
        It was recreated under a new identifier.
        Held on Wed 3 Feb 16:00.
      Export of Thu 4 Feb 08:00: 1 new meeting, 3 owed.
      """
    expect sync("04 08:30", overrun) == "Export of Thu 4 Feb 08:30: 0 new meetings, 3 owed."
    expect refusal("--now 2027-02-04T08:30 emergency --at 2027-02-05T10:00").contains("limit")
    expect output("--now 2027-02-04T08:30 owed") == """
      #1 Budget, with Dana
        First due Tue 2 Feb 10:00, bumped 2 times (at its limit), booked again for Fri 5 Feb 10:00-11:00.
      #5 Design review, with Bo, Cy
        First due Thu 4 Feb 14:00, bumped once, needs a new time.
      #4 Career chat, with Eli
        First due Thu 4 Feb 11:00, never bumped, needs a new time.
      """
  })
}

test "moving a series onto another event doesn't book it over, unless it had that time before"
    with scenarios {
  with_tool(() => {
    crisis = block("Crisis", "09 10:00")
    weekly = budget("02 10:00").weekly(2)
    had_time = each(true, false)
    _ = sync("01 08:00", if had_time { [weekly] } else { [weekly, crisis] })
    _ = sync("01 09:00", [weekly.moved_to("02 14:00"), crisis])
    _ = sync("01 10:00", [weekly, crisis])
    expect sync("10 08:00", [weekly, crisis]).contains("Tue 9 Feb 10:00-11:00: something")
      == had_time
  })
}

test "a series overlaps a meeting that's under way, though its own time has passed" with scenarios {
  with_tool(() => {
    standup = block("Standup", "01 10:00", 15m).repeating("FREQ=DAILY")
    was_clear = each(true, false)
    _ = sync("02 10:20", [budget("02 10:00")] + if was_clear { [] } else { [standup] })
    _ = sync("02 10:40", [budget("02 10:00"), standup])
    ended = budget("02 10:00").lasting(each(1h, 30m))
    expect sync("02 12:00", [ended, standup])
      .ends_with(if was_clear { "1 owed." } else { "0 owed." })
  })
}

test "an owed meeting stays so if a series overlapped it before the previous export"
    with scenarios {
  with_tool(() => {
    (start, owed) = each(("01 10:00", 1), ("01 09:45", 0))
    events = [budget("02 10:00"), block("Standup", start, 15m).repeating("FREQ=DAILY")]
    _ = sync("01 08:00", [budget("01 14:00")])
    _ = sync("02 10:20", events)
    expect sync("02 12:00", events).ends_with("{owed} owed.")
  })
}

test "a series overlaps a meeting that's over a year ahead" with scenarios {
  with_tool(() => {
    lunch = block("Lunch", "2025-01-01 12:00").repeating("FREQ=DAILY")
    events = [budget("02 12:00"), hiring("03 12:00")]
    _ = sync("2025-06-01 00:00", events + [Event { ..lunch, excluded: [at("03 12:00")] }])
    expect sync("04 08:00", events + [lunch]) == """
      #2 Hiring, with Eli
        Not known to have been held on Wed 3 Feb 12:00-13:00: something was booked over it.
      Export of Thu 4 Feb 08:00: 0 new meetings, 1 owed.
      """
  })
}
