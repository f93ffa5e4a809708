// The times that suggest and emergency propose.
import server/scenarios { move_clock, run_command }
import ../main { output, refusal, sync, sync_file, with_tool }
import ../samples { export_of }
import ./events { block, budget, hiring, meeting }
import ./scenes { with_debts }

test "suggest works around fixed events, meetings and fragile hours" with scenarios {
  with_debts(() => {
    _ = sync("01 11:00", [
      block("Flight", "02 08:00", 2h),
      meeting("c", "Legal", "Fay", "02 12:30"),
    ])
    expect output("--now '2027-02-01 11:00' suggest") == """
      #1 Budget, with Dana, bumped 3 times (at its limit)
        Offer Tue 2 Feb 13:30-14:30 (35% risk of a bump)
        Offer Wed 3 Feb 09:00-10:00 (35% risk of a bump)
      #2 Hiring, with Eli, bumped once
        Offer Tue 2 Feb 14:30-15:30 (35% risk of a bump)
        Offer Wed 3 Feb 11:00-12:00 (35% risk of a bump)
      This goes by the export of Mon 1 Feb 11:00.
      """
    expect output("--now 2027-02-05 suggest --days 2").count("No free slot was found") == 2
  })
}

test "a meeting's choices are on different days, even if one has 25 hours" with scenarios {
  with_tool(() => {
    _ = output("setup --zone America/New_York --workday sun --day-starts 22:00 --day-ends 23:59")
    _ = sync("2026-10-30 00:00", [budget("02 10:00").lasting(30m)])
    _ = sync("2026-10-30 00:00", [])
    expect output("--now 2026-10-30 suggest").count("Offer Sun 1 Nov") == 1
  })
}

test "suggest never looks at times that the latest export doesn't cover" with scenarios {
  with_debts(() => {
    expect output("--now 2027-01-04 suggest --choices 1").contains("Offer Tue 2 Feb 09:00")
    move_clock(400 * 24h)
    expect refusal("suggest").contains("over a year old")
  })
}

test "an emergency moves the least harmful meeting, and never one at its limit" with scenarios {
  with_debts(() => {
    _ = sync("04 08:00", [block("Flight", "04 09:00"), budget("04 10:00"), hiring("04 11:00")])
    emergency = "--now '2027-02-04 08:00' emergency"
    expect output("{emergency} --by 2027-02-04T12:00") == """
      Take Thu 4 Feb 11:00-12:00, and move:
      #2 Hiring, with Eli
        Now Thu 4 Feb 11:00-12:00, bumped once, under a day's notice.
        Offer Fri 5 Feb 09:00-10:00 (30% risk of a bump)
        Offer Mon 8 Feb 09:00-10:00 (30% risk of a bump)
      This goes by the export of Thu 4 Feb 08:00.
      """
    expect output("{emergency} --by 2027-02-04T13:00").starts_with("Thu 4 Feb 12:00-13:00 is free")

    _ = output("limit 2 1")
    expect output("{emergency} --by 2027-02-04T12:00").contains("move:\n#1 Budget")
    expect refusal("{emergency} --at 2027-02-04T09:30 --length 2h")
      == "bumped: no room can be made. At Thu 4 Feb 09:30-11:30, Flight is fixed, and #2 Hiring is at its bump limit"
  })
}

test "new times keep clear of the emergency and of each other" with scenarios {
  with_tool(() => {
    _ = sync("01 08:00", [budget("02 10:00"), hiring("02 11:00")])
    plan = output("--now '2027-02-01 08:00' emergency --at 2027-02-02T09:00 --length 4h --days 1")
    expect plan.lines().filter(line => line.starts_with("  Offer")) == [
      "  Offer Tue 2 Feb 13:00-14:00 (10% risk of a bump)",
      "  Offer Tue 2 Feb 14:00-15:00 (10% risk of a bump)",
    ]
  })
}

test "of the meetings that an emergency moves, the most bumped picks first" with scenarios {
  with_tool(() => {
    _ = sync("01 07:00", [hiring("02 09:00"), budget("02 10:00")])
    _ = sync("01 08:00", [hiring("02 09:00"), budget("02 11:00")])
    expect output("--now '2027-02-01 08:00' emergency --at 2027-02-02T09:00 --length 7h --days 1")
      .contains("bumped once.\n  Offer Tue 2 Feb 16:00-17:00")
  })
}

test "an emergency that can't be placed is refused" with scenarios {
  with_tool(() => {
    expect refusal("emergency --at 2027-03-02T09:00").contains("no export has been synced")
    _ = sync("01 08:00", [])
    expect refusal("emergency --at 2027-02-02T09:00").contains("has already passed")
    expect refusal("emergency --at 2029-02-02T09:00").contains("only known a year ahead")
    expect refusal("emergency --by 2027-03-05 --length 9h").contains("no working hours that long")
    expect run_command(each("emergency", "emergency --by 2027-03-05 --length 0s")).exit_code == 2
  })
}

// A VTIMEZONE whose clocks go forward and back on these Sundays, such as "3;BYDAY=2SU".
fn defined_zone(name: Str, winter: Str, summer: Str, forward: Str, back: Str) -> Text {
  parts = [("DAYLIGHT", winter, summer, forward), ("STANDARD", summer, winter, back)].map(
    ((
      part,
      from,
      to,
      day,
    )) => "BEGIN:{part}\nDTSTART:19700101T020000\nTZOFFSETFROM:{from}\nTZOFFSETTO:{to}\nRRULE:FREQ=YEARLY;BYMONTH={day}\nEND:{part}\n"
  )
  "BEGIN:VTIMEZONE\nTZID:{name}\n{parts.join("")}END:VTIMEZONE\n"
}

test "a fixed event's hour is taken in summer, in a zone that the export defines" with scenarios {
  with_tool(() => {
    (home, name, definition) = each(
      (
        "America/New_York",
        "EST",
        defined_zone("EST", "-0500", "-0400", "3;BYDAY=2SU", "11;BYDAY=1SU"),
      ),
      (
        "Europe/London",
        "GMT",
        defined_zone("GMT", "+0000", "+0100", "3;BYDAY=-1SU", "10;BYDAY=-1SU"),
      ),
    )
    _ = output("setup --zone {home}")
    board = "SUMMARY:Board | DTSTART;TZID={name}:20260407T090000 | DURATION:PT1H"
    review =
      "UID:a | DTSTART:20260406T150000 | DTEND:20260406T160000 | ATTENDEE:mailto:dana@example.com"
    now = "--now 2026-04-06T08:00"
    for count in [2, 1] {
      file = export_of([board, review][..count])
      _ = sync_file("2026-04-06 08:00", file.replace("END:VCALENDAR", "{definition}END:VCALENDAR"))
    }

    expect output("{now} suggest").contains("Offer Tue 7 Apr 10:00-11:00")
    expect refusal("{now} emergency --at 2026-04-07T09:00").ends_with("Board is fixed")
  })
}

test "an all-day series' EXDATE in UTC frees the day that begins then" with scenarios {
  with_tool(() => {
    _ = output("setup --zone Europe/Berlin")
    _ = sync_file("01 08:00", export_of([
      "SUMMARY:Out | DTSTART;VALUE=DATE:20270203 | RRULE:FREQ=DAILY;COUNT=3 | EXDATE:20270203T230000Z",
    ]))
    emergency = "--now 2027-02-01T08:00 emergency --at 2027-02-"
    expect refusal("{emergency}03T10:00").ends_with("Out is fixed")
    expect output("{emergency}04T10:00").contains("is free")
  })
}
