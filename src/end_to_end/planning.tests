// The times that suggest and emergency propose.
import server/scenarios { move_clock, run_command }
import ../main { output, refusal, sync, sync_file, with_tool }
import ../samples { export_of }
import ./events { Event, block, budget, hiring, meeting }
import ./scenes { with_debts }

test "suggest works around fixed events, meetings and fragile hours" with scenarios {
  with_debts(() => {
    _ = sync("01 11:00", [
      block("Flight", "02 08:00", 2h),
      meeting("c", "Legal", "Fay", "02 12:30"),
    ])
    expect output("--now '2027-02-01 11:00' suggest") == """
      #1 Budget, with Dana, bumped 3 times (at its limit)
        Offer Tue 2 Feb 13:30-14:30 (35% risk of a bump)
        Offer Wed 3 Feb 09:00-10:00 (35% risk of a bump)
      #2 Hiring, with Eli, bumped once
        Offer Tue 2 Feb 14:30-15:30 (35% risk of a bump)
        Offer Wed 3 Feb 11:00-12:00 (35% risk of a bump)
      This goes by the export of Mon 1 Feb 11:00.
      """
    expect output("--now 2027-02-05 suggest --days 2").count("No free slot was found") == 2
  })
}

test "a meeting's choices are on different days, even if one has 25 hours" with scenarios {
  with_tool(() => {
    _ = output("setup --zone America/New_York --workday sun --day-starts 22:00 --day-ends 23:59")
    _ = sync("2026-10-30 00:00", [budget("02 10:00").lasting(30m)])
    _ = sync("2026-10-30 00:00", [])
    expect output("--now 2026-10-30 suggest").count("Offer Sun 1 Nov") == 1
  })
}

test "suggest never looks at times that the latest export doesn't cover" with scenarios {
  with_debts(() => {
    expect output("--now 2027-01-04 suggest --choices 1").contains("Offer Tue 2 Feb 09:00")
    move_clock(400 * 24h)
    expect refusal("suggest").contains("over a year old")
  })
}

test "an emergency moves the least harmful meeting, and never one at its limit" with scenarios {
  with_debts(() => {
    _ = sync("04 08:00", [block("Flight", "04 09:00"), budget("04 10:00"), hiring("04 11:00")])
    emergency = "--now '2027-02-04 08:00' emergency"
    expect output("{emergency} --by 2027-02-04T12:00") == """
      Take Thu 4 Feb 11:00-12:00, and move:
      #2 Hiring, with Eli
        Now Thu 4 Feb 11:00-12:00, bumped once, under a day's notice.
        Offer Fri 5 Feb 09:00-10:00 (30% risk of a bump)
        Offer Mon 8 Feb 09:00-10:00 (30% risk of a bump)
      This goes by the export of Thu 4 Feb 08:00.
      """
    expect output("{emergency} --by 2027-02-04T13:00").starts_with("Thu 4 Feb 12:00-13:00 is free")

    _ = output("limit 2 1")
    expect output("{emergency} --by 2027-02-04T12:00").contains("move:\n#1 Budget")
    expect refusal("{emergency} --at 2027-02-04T09:30 --length 2h")
      == "bumped: no room can be made. At Thu 4 Feb 09:30-11:30, Flight is fixed, and #2 Hiring is at its bump limit"
  })
}

test "new times keep clear of the emergency and of each other" with scenarios {
  with_tool(() => {
    _ = sync("01 08:00", [budget("02 10:00"), hiring("02 11:00")])
    plan = output("--now '2027-02-01 08:00' emergency --at 2027-02-02T09:00 --length 4h --days 1")
    expect plan.lines().filter(line => line.starts_with("  Offer")) == [
      "  Offer Tue 2 Feb 13:00-14:00 (10% risk of a bump)",
      "  Offer Tue 2 Feb 14:00-15:00 (10% risk of a bump)",
    ]
  })
}

test "of the meetings that an emergency moves, the most bumped picks first" with scenarios {
  with_tool(() => {
    _ = sync("01 07:00", [hiring("02 09:00"), budget("02 10:00")])
    _ = sync("01 08:00", [hiring("02 09:00"), budget("02 11:00")])
    expect output("--now '2027-02-01 08:00' emergency --at 2027-02-02T09:00 --length 7h --days 1")
      .contains("bumped once.\n  Offer Tue 2 Feb 16:00-17:00")
  })
}

test "an emergency that can't be placed is refused" with scenarios {
  with_tool(() => {
    expect refusal("emergency --at 2027-03-02T09:00").contains("no export has been synced")
    _ = sync("01 08:00", [])
    expect refusal("emergency --at 2027-02-02T09:00").contains("has already passed")
    expect refusal("emergency --at 2029-02-02T09:00").contains("only known a year ahead")
    expect refusal("emergency --by 2027-03-05 --length 9h").contains("no working hours that long")
    expect run_command(each("emergency", "emergency --by 2027-03-05 --length 0s")).exit_code == 2
  })
}

test "a week with skipped 1:1s, double bookings, a link and an emergency" with scenarios {
  with_tool(() => {
    _ = output("setup --assistant al@example.com --day-ends 12:00 --bump-limit 2")
    weekly = meeting("dana", "1:1", "Dana", "2026-03-03 10:00").weekly(4)
    chat = meeting("chat", "Career chat", "Fay", "2026-03-06 09:00", 30m)
    unchanged: List<Event> = [
      meeting("budget", "Budget", "Eli", "2026-03-04 09:00"),
      Event { ..meeting("prep", "Board prep", "Ivy", "2026-03-04 11:00"), is_marked_fixed: true },
      meeting("hiring", "Hiring", "Bo Cy", "2026-03-05 09:00"),
      meeting("vendor", "Vendor intro", "Tom Al", "2026-03-05 10:00"),
      block("Flight", "2026-03-05 11:00"),
    ]
    expect sync("2026-03-02 08:00", [weekly, chat] + unchanged)
      == "Export of Mon 2 Mar 08:00: 9 new meetings, 0 owed."
    expect output("standing 1 --now 2026-03-02T08:00") == """
      #1 1:1, with Dana
        It's a standing meeting.
        Now booked for Tue 3 Mar 10:00-11:00, never bumped.
      """

    changed: List<Event> = [
      weekly.skipping("10 17"),
      meeting("coffee", "Coffee", "Fay", "2026-03-09 09:00", 30m),
      block("Dentist", "2026-03-04 09:00"),
      block("Press call", "2026-03-04 11:00"),
      block("Audit call", "2026-03-24 10:00"),
    ]
    expect sync("2026-03-02 12:00", changed + unchanged) == """
      #6 Career chat, with Fay
        Taken off Fri 6 Mar 09:00: a bump.
      #7 1:1, with Dana
        Taken off Tue 10 Mar 10:00: a bump.
      #8 1:1, with Dana
        Taken off Tue 17 Mar 10:00: a bump.
        It has now been bumped once, after 1 in its series (at its limit).
      Export of Mon 2 Mar 12:00: 1 new meeting, 3 owed.
      """
    expect output("suggest --days 22 --now 2026-03-02T12:00") == """
      #8 1:1, with Dana, bumped once, after 1 in its series (at its limit)
        Also for #7.
        Offer Wed 18 Mar 09:00-10:00 (30% risk of a bump)
        Offer Thu 19 Mar 09:00-10:00 (30% risk of a bump)
      #9 1:1, with Dana, never bumped, after 2 in its series (at its limit)
        Double-booked at Tue 24 Mar 10:00-11:00.
        It's at its bump limit, so it isn't proposed for moving.
      #6 Career chat, with Fay, bumped once
        Offer Tue 3 Mar 09:00-09:30 (30% risk of a bump)
        Offer Wed 4 Mar 10:00-10:30 (30% risk of a bump)
      #2 Budget, with Eli, never bumped
        Double-booked at Wed 4 Mar 09:00-10:00.
        Offer Tue 3 Mar 11:00-12:00 (30% risk of a bump)
        Offer Fri 6 Mar 10:00-11:00 (30% risk of a bump)
      This goes by the export of Mon 2 Mar 12:00.
      """
    expect output("link 6 10 --now 2026-03-02T12:00") == """
      #6 Coffee, with Fay
        1. Moved from Fri 6 Mar 09:00 to Mon 9 Mar 09:00: a bump.
        Now booked again for Mon 9 Mar 09:00-09:30, bumped once.
      """
    expect output("emergency --by 2026-03-05T12:00 --now 2026-03-05T08:00") == """
      Take Thu 5 Mar 10:00-11:00, and move:
      #5 Vendor intro, with Tom
        Now Thu 5 Mar 10:00-11:00, never bumped, under a day's notice.
        Offer Fri 6 Mar 10:00-11:00 (30% risk of a bump)
        Offer Mon 9 Mar 09:30-10:30 (30% risk of a bump)
      This goes by the export of Mon 2 Mar 12:00.
      """
    expect output("people --now 2026-03-05T08:00") == """
      Guest  Address           Bumps  Own moves  Owed
      Dana   dana@example.com      2          0  #7 #8
      Fay    fay@example.com       1          0  #6
      """
  })
}

// A VTIMEZONE whose clocks go forward and back on these Sundays, such as "3;BYDAY=2SU".
fn defined_zone(name: Str, winter: Str, summer: Str, forward: Str, back: Str) -> Text {
  parts = [("DAYLIGHT", winter, summer, forward), ("STANDARD", summer, winter, back)].map(
    ((
      part,
      from,
      to,
      day,
    )) => "BEGIN:{part}\nDTSTART:19700101T020000\nTZOFFSETFROM:{from}\nTZOFFSETTO:{to}\nRRULE:FREQ=YEARLY;BYMONTH={day}\nEND:{part}\n"
  )
  "BEGIN:VTIMEZONE\nTZID:{name}\n{parts.join("")}END:VTIMEZONE\n"
}

test "a fixed event's hour is taken in summer, in a zone that the export defines" with scenarios {
  with_tool(() => {
    (home, name, definition) = each(
      (
        "America/New_York",
        "EST",
        defined_zone("EST", "-0500", "-0400", "3;BYDAY=2SU", "11;BYDAY=1SU"),
      ),
      (
        "Europe/London",
        "GMT",
        defined_zone("GMT", "+0000", "+0100", "3;BYDAY=-1SU", "10;BYDAY=-1SU"),
      ),
    )
    _ = output("setup --zone {home}")
    board = "SUMMARY:Board | DTSTART;TZID={name}:20260407T090000 | DURATION:PT1H"
    review =
      "UID:a | DTSTART:20260406T150000 | DTEND:20260406T160000 | ATTENDEE:mailto:dana@example.com"
    now = "--now 2026-04-06T08:00"
    for count in [2, 1] {
      file = export_of([board, review][..count])
      _ = sync_file("2026-04-06 08:00", file.replace("END:VCALENDAR", "{definition}END:VCALENDAR"))
    }

    expect output("{now} suggest").contains("Offer Tue 7 Apr 10:00-11:00")
    expect refusal("{now} emergency --at 2026-04-07T09:00").ends_with("Board is fixed")
  })
}

test "an all-day series' EXDATE in UTC frees the day that begins then" with scenarios {
  with_tool(() => {
    _ = output("setup --zone Europe/Berlin")
    _ = sync_file("01 08:00", export_of([
      "SUMMARY:Out | DTSTART;VALUE=DATE:20270203 | RRULE:FREQ=DAILY;COUNT=3 | EXDATE:20270203T230000Z",
    ]))
    emergency = "--now 2027-02-01T08:00 emergency --at 2027-02-"
    expect refusal("{emergency}03T10:00").ends_with("Out is fixed")
    expect output("{emergency}04T10:00").contains("is free")
  })
}
