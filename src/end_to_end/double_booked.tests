// The meetings that suggest lists because something has been booked on top of them.
import server/scenarios { read_file_bytes }
import ../main { output, sync, with_tool, write_export }
import ./events { Event, block, budget, meeting, one_to_one }
import ./scenes { plan_of, tuesday, with_skips }

test "a week in which meetings are double-booked, offered times and moved" with scenarios {
  with_tool(() => {
    vendor = meeting("vendor", "Vendor intro", "Tom", "2026-03-03 15:00")
    review = meeting("budget", "Budget review", "Dana", "2026-03-04 10:00")
    unchanged: List<Event> = [
      block("Lunch", "2026-03-05 12:00"),
      meeting("chat", "Chat", "Bo", "2026-03-05 12:30", 30m),
      meeting("investor", "Investor update", "Ivy", "2026-03-05 15:00").run_by("Ivy"),
      meeting("planning", "Planning", "Cy", "2026-03-09 10:00"),
    ]
    planned =
      unchanged + [meeting("catch-up", "Catch-up", "Eli", "2026-03-03 14:00", 30m), vendor, review]
    write_export("monday.ics", planned)
    expect output("sync monday.ics --now 2026-03-02T08:00")
      .ends_with("Export of Mon 2 Mar 08:00: 6 new meetings, 0 owed.")

    crowded = unchanged + [
      vendor.declined_by("Tom"),
      block("Dentist", "2026-03-03 15:00"),
      block("Board call", "2026-03-04 10:00"),
      block("Travel", "2026-03-05 15:30", 90m),
    ]
    press = meeting("press", "Press interview", "Pat", "2026-03-09 10:30")
    write_export("tuesday.ics", crowded + [review, press])
    expect output("sync tuesday.ics {tuesday}") == """
      #1 Catch-up, with Eli
        Taken off Tue 3 Mar 14:00: a bump.
      Export of Tue 3 Mar 08:00: 1 new meeting, 1 owed.
      """

    synced = read_file_bytes("bumped.ledger")
    expect output("suggest {tuesday}") == """
      #1 Catch-up, with Eli, bumped once
        Offer Wed 4 Mar 09:00-09:30 (18% risk of a bump)
        Offer Thu 5 Mar 09:00-09:30 (18% risk of a bump)
      #3 Budget review, with Dana, never bumped
        Double-booked at Wed 4 Mar 10:00-11:00.
        Offer Wed 4 Mar 11:00-12:00 (18% risk of a bump)
        Offer Thu 5 Mar 09:30-10:30 (18% risk of a bump)
      #6 Planning, with Cy, never bumped
        Double-booked at Mon 9 Mar 10:00-11:00.
        Offer Wed 4 Mar 12:00-13:00 (18% risk of a bump)
        Offer Thu 5 Mar 10:30-11:30 (18% risk of a bump)
      This goes by the export of Tue 3 Mar 08:00.
      """
    expect output("suggest --days 5 --choices 1 {tuesday}") == """
      #1 Catch-up, with Eli, bumped once
        Offer Wed 4 Mar 09:00-09:30 (18% risk of a bump)
      #3 Budget review, with Dana, never bumped
        Double-booked at Wed 4 Mar 10:00-11:00.
        Offer Wed 4 Mar 11:00-12:00 (18% risk of a bump)
      This goes by the export of Tue 3 Mar 08:00.
      """
    expect output("suggest --days 5 --choices 1 --now 2026-03-04T10:15") == """
      #1 Catch-up, with Eli, bumped once
        Offer Thu 5 Mar 09:00-09:30 (18% risk of a bump)
      #6 Planning, with Cy, never bumped
        Double-booked at Mon 9 Mar 10:00-11:00.
        Offer Thu 5 Mar 09:30-10:30 (18% risk of a bump)
      This goes by the export of Tue 3 Mar 08:00.
      """
    expect read_file_bytes("bumped.ledger") == synced

    write_export(
      "wednesday.ics",
      crowded + [
        meeting("budget", "Budget review", "Dana", "2026-03-05 09:00"),
        meeting("catch-up", "Catch-up", "Eli", "2026-03-05 12:00", 30m),
        meeting("press", "Press interview", "Pat", "2026-03-09 09:30", 30m),
      ],
    )
    expect output("sync wednesday.ics --now 2026-03-04T10:30") == """
      #1 Catch-up, with Eli
        Booked again for Thu 5 Mar 12:00-12:30.
      #3 Budget review, with Dana
        Moved from Wed 4 Mar 10:00 to Thu 5 Mar 09:00: a bump.
      #7 Press interview, with Pat
        Moved from Mon 9 Mar 10:30 to Mon 9 Mar 09:30: not a bump.
      Export of Wed 4 Mar 10:30: 0 new meetings, 2 owed.
      """
    expect output("suggest --now 2026-03-04T10:30") == """
      #1 Catch-up, with Eli, bumped once
        Double-booked at Thu 5 Mar 12:00-12:30.
        Offer Thu 5 Mar 10:00-10:30 (25% risk of a bump)
        Offer Fri 6 Mar 09:00-09:30 (25% risk of a bump)
      This goes by the export of Wed 4 Mar 10:30.
      """
  })
}

// Dana's meeting had this start to itself, until the export of the morning of the 10th.
fn double_book(start: Str) {
  _ = sync("09 08:00", [budget(start)])
  _ = sync("10 08:00", [budget(start), block("Call", start)])
}

test "a double-booked meeting is listed until it begins, if it starts by the last day"
    with scenarios {
  with_tool(() => {
    (start, now, is_listed) = each(
      ("10 10:00", "10T10:00", true),
      ("10 10:00", "10T10:01", false),
      ("10 07:30", "09T12:00", false),  // It had begun by the export.
      ("13 23:30", "10T08:00", true),
      ("13 23:30", "09T12:00", true),  // The days count from the export's.
      ("14 00:00", "10T08:00", false),
    )
    double_book(start)
    printed = output("--now 2027-02-{now} suggest --days 3")
    expect printed.contains("Double-booked at") == is_listed
    expect (printed == "No meeting needs a new time.") == not is_listed
  })
}

test "no meeting is double-booked after the day on which the export's year runs out"
    with scenarios {
  with_tool(() => {
    // That's 11 February, or the 10th if the export was made at midnight.
    (made, now, listed) =
      each(("08:00", "2027-02-01", 2), ("00:00", "2027-02-01", 1), ("08:00", "2027-02-11T09:00", 0))
    planned = ["10", "11", "12"].map(day => budget("{day} 10:00", day))
    for events in [planned, planned + [block("Away", "10 00:00", 3 * 24h)]] {
      _ = sync("2026-02-10 {made}", events)
    }

    expect output("--now {now} suggest").count("Double-booked at") == listed
  })
}

test "a double-booked meeting that's at its limit is listed, but offered no time" with scenarios {
  with_tool(() => {
    _ = sync("08 08:00", [budget("11 09:00")])
    double_book("11 10:00")
    _ = output(each("setup --bump-limit 1", "limit 1 1", "limit 1 0"))
    expect plan_of("suggest") == """
      #1 Budget, with Dana, bumped once (at its limit)
        Double-booked at Thu 11 Feb 10:00-11:00.
        It's at its bump limit, so it isn't proposed for moving.
      """
    _ = output("limit 1 2")
    expect plan_of("suggest --choices 1").ends_with("10:00-11:00.\n  Offer Thu 11 Feb 11:00")
  })
}

test "a double-booked occurrence is listed by itself, and stays between its neighbors"
    with scenarios {
  with_skips(() => {
    _ = sync("10 08:00", [one_to_one("02 09"), block("Call", "23 10:00")])
    expect plan_of("suggest --choices 1") == """
      #2 1:1, with Sam, bumped once, after 1 in its series
        Also for #1.
        Offer Thu 11 Feb 09:00
      #4 1:1, with Sam, never bumped, after 2 in its series
        Double-booked at Tue 23 Feb 10:00-11:00.
        Offer Wed 17 Feb 09:00
      """

    _ = sync("10 08:00", [one_to_one("02 09"), block("Away", "11 00:00", 12 * 24h)])
    expect plan_of("suggest")
      .ends_with("Tue 16 Feb 10:00-11:00.\n  Leave it for #4 on Tue 23 Feb 10:00.")
    _ = output("setup --bump-limit 2")
    expect plan_of("suggest")
      .ends_with("10:00-11:00.\n  It's at its bump limit, so it isn't proposed for moving.")
  })
}
