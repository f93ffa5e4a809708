// What a sync says of single meetings: which is which, whose move it was, and who is owed.
import server/scenarios
import ../main { news, output, refusal, sync, sync_file, with_tool }
import ../samples { export_of }
import ./events { budget, hiring, meeting }

test "sync reports moves, deletions, recreated meetings and those that were held" with scenarios {
  with_tool(() => {
    expect sync("01 08:00", [budget("02 10:00"), hiring("02 11:00")])
      == "Export of Mon 1 Feb 08:00: 2 new meetings, 0 owed."
    expect sync("01 12:00", [budget("03 10:00")]) == """
      #1 Budget, with Dana
        Moved from Tue 2 Feb 10:00 to Wed 3 Feb 10:00: a bump.
      #2 Hiring, with Eli
        Taken off Tue 2 Feb 11:00: a bump.
      Export of Mon 1 Feb 12:00: 0 new meetings, 2 owed.
      """

    recreated = [budget("04 10:00", "c"), hiring("05 09:00", "d")]
    expect sync("02 12:00", recreated) == """
      #1 Budget, with Dana
        Moved from Wed 3 Feb 10:00 to Thu 4 Feb 10:00: a bump.
        It was recreated under a new identifier.
        It has now been bumped 2 times.
      #2 Hiring, with Eli
        Booked again for Fri 5 Feb 09:00-10:00.
      Export of Tue 2 Feb 12:00: 0 new meetings, 2 owed.
      """
    expect sync("04 12:00", recreated) == """
      #1 Budget, with Dana
        Held on Thu 4 Feb 10:00.
      Export of Thu 4 Feb 12:00: 0 new meetings, 1 owed.
      """
  })
}

test "an export can show that a move was the guest's" with scenarios {
  with_tool(() => {
    planned = budget("02 10:00")
    _ = sync("01 08:00", [
      each(planned.given_to("ceo").run_by("Dana"), planned.declined_by("Dana")),
    ])
    expect sync("01 09:00", [budget("03 10:00", each("a", "b"))]).contains("the guest asked.")
    expect output("owed").contains("never bumped")
  })
}

test "a decline that first shows on the canceled event is the guest's move" with scenarios {
  with_tool(() => {
    _ = sync("01 08:00", [hiring("04 11:00")])
    canceled = hiring("04 11:00").declined_by("Eli").canceled()
    expect sync("02 08:00", [canceled]) == """
      #1 Hiring, with Eli
        Taken off Thu 4 Feb 11:00: the guest asked.
      Export of Tue 2 Feb 08:00: 0 new meetings, 1 owed.
      """
    expect output("owed").ends_with("never bumped, needs a new time.")
  })
}

test "a deleted meeting doesn't take the event of a look-alike that's recreated" with scenarios {
  with_tool(() => {
    _ = sync("2026-03-02 08:00", [
      meeting("a", "Review", "Ivy", "2026-03-03 14:00"),
      meeting("b", "Review", "Ivy", "2026-03-24 14:00"),
    ])
    _ = output("limit 2 0")
    expect news("2026-03-02 08:00", [meeting("c", "Review", "Ivy", "2026-03-24 13:30")]) == """
      #1 Review, with Ivy
        Taken off Tue 3 Mar 14:00: a bump.
      #2 Review, with Ivy
        Moved from Tue 24 Mar 14:00 to Tue 24 Mar 13:30: not a bump.
        It was recreated under a new identifier.
      """
    expect refusal("--now 2026-03-02T08:00 emergency --at 2026-03-24T13:30").contains("bump limit")
  })
}

test "guests with no email address are told apart by name" with scenarios {
  with_tool(() => {
    _ = sync("2026-03-02 08:00", [
      meeting("a", "Interview", "Ann", "2026-03-03 10:00").with_no_email(),
    ])
    _ = sync("2026-03-02 08:00", [])
    for day in ["02", "05"] {
      expect news("2026-03-{day} 08:00", [
        meeting("b", "Interview", "Eli", "2026-03-04 10:00").with_no_email(),
      ]) == ""
    }

    _ = sync("2026-03-05 08:00", [
      meeting("b", "Interview", "Eli", "2026-03-06 10:00").with_no_email(),
    ])
    expect output("people") == """
      Guest  Address         Bumps  Own moves  Owed
      Ann    invalid:nomail      1          0  #1
      Eli    invalid:nomail      1          0  #2
      """
  })
}

test "a meeting at either end of time doesn't stop a sync" with scenarios {
  with_tool(() => {
    (start, end) = each(
      ("00010101T000000Z", "99991231T235959Z"),
      ("20300101T000000Z", "99991231T235959Z"),
      ("99991231T230000Z", "99991231T235959Z"),
    )
    file = export_of([
      "UID:a | DTSTART:{start} | DTEND:{end} | ATTENDEE:mailto:dana@example.com",
      "UID:b | DTSTART:20270201T100000Z | DURATION:P2D | RRULE:FREQ=YEARLY;BYMONTH=12;BYMONTHDAY=31",
    ])
    expect sync_file("01 08:00", file).ends_with("1 new meeting, 0 owed.")
  })
}
