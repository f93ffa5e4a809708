// Changes to a whole series, and to its occurrences one by one.
import server/scenarios
import ../main { news, output, refusal, sync, with_tool }
import ./events { Event, budget, meeting }

test "moving a whole series is one bump, and so is deleting it" with scenarios {
  with_tool(() => {
    _ = sync("01 08:00", [budget("02 10:00").weekly()])
    later = budget("02 14:00").weekly()
    expect sync("01 09:00", [later]) == """
      #1 Budget, with Dana
        Moved from Tue 2 Feb 10:00 to Tue 2 Feb 14:00: a bump.
      Export of Mon 1 Feb 09:00: 0 new meetings, 1 owed.
      """

    // The new meeting is the occurrence that has come within the horizon.
    expect sync("08 09:00", [later.skipping("16")]) == """
      #1 Budget, with Dana
        Held on Tue 2 Feb 14:00.
      #3 Budget, with Dana
        Taken off Tue 16 Feb 14:00: a bump.
      Export of Mon 8 Feb 09:00: 1 new meeting, 1 owed.
      """
    expect sync("08 10:00", []) == """
      #2 Budget, with Dana
        Taken off Tue 9 Feb 14:00: a bump.
      Export of Mon 8 Feb 10:00: 0 new meetings, 2 owed.
      """
    expect output("show 4").ends_with("Now no longer tracked, never bumped.")
    expect refusal("guest-asked 4").contains("hasn't been moved")
  })
}

test "an occurrence that's settled doesn't answer for a change to its series" with scenarios {
  with_tool(() => {
    weekly = budget("02 10:00").weekly(3)
    _ = sync("02 08:00", [weekly])
    _ = output(each("held 1", "drop 1"))
    _ = sync("02 12:00", if each(true, false) { [] } else { [weekly.moved_to("02 14:00")] })
    expect output("owed")
      .starts_with("#2 Budget, with Dana\n  First due Tue 9 Feb 10:00, bumped once")
  })
}

test "occurrences that the executive declines one by one each count" with scenarios {
  with_tool(() => {
    weekly = budget("02 10:00").weekly(3)
    declined = ["02", "09"].map(day => weekly.exception("{day} 10:00").declined_by("ceo"))
    _ = sync("01 08:00", [weekly])
    expect sync("01 09:00", [weekly] + declined).ends_with("0 new meetings, 2 owed.")
  })
}

test "an occurrence that was taken as held is owed if it's deleted and recreated" with scenarios {
  with_tool(() => {
    weekly = budget("02 10:00").weekly(3)
    _ = sync("02 08:00", [weekly])
    _ = sync("02 12:00", [weekly])
    expect sync("02 13:00", [weekly.skipping("02"), budget("04 10:00", "c")])
      .ends_with("0 new meetings, 1 owed.")
  })
}

test "a series that's deleted and put back is tracked again" with scenarios {
  with_tool(() => {
    weekly = budget("02 10:00").weekly(2)
    _ = sync("01 08:00", [weekly])
    _ = sync("01 09:00", [])
    expect sync("01 10:00", [weekly]).ends_with("0 new meetings, 1 owed.")
    expect output("show 1").contains("Taken off Tue 2 Feb 10:00 and put back: not a bump.")
    expect sync("01 11:00", [weekly.skipping("09")]).ends_with("2 owed.")
  })
}

test "an occurrence that's cut short after a sync during it isn't taken as deleted" with scenarios {
  with_tool(() => {
    weekly = budget("02 10:00").weekly(2)
    _ = sync("02 10:40", [weekly])
    expect sync("02 12:00", [weekly.lasting(30m)])
      == "Export of Tue 2 Feb 12:00: 0 new meetings, 0 owed."
    expect output("show 1").ends_with("Now held, never bumped.")
  })
}

// Dana's weekly 1:1 is #1 to #4, on 3, 10, 17 and 24 March.
const series = meeting("dana", "1:1", "Dana", "2026-03-03 10:00").weekly(4)

const earlier = series.moved_to("2026-03-03 09:30")

const monday = "2026-03-02 08:00"

const second_and_fourth_are_taken_off = """
  #2 1:1, with Dana
    Taken off Tue 10 Mar 10:00: a bump.
  #4 1:1, with Dana
    Taken off Tue 24 Mar 10:00: a bump.
  """

test "two occurrences that one export gives to others, or to nobody, both count" with scenarios {
  with_tool(() => {
    (second, fourth) = each(("Eli", "Tom"), ("ceo", "ceo"))
    _ = sync(monday, [series])
    expect news(monday, [
      series,
      series.exception("2026-03-10 10:00").given_to(second),
      series.exception("2026-03-24 10:00").given_to(fourth),
    ]) == second_and_fourth_are_taken_off
  })
}

test "two occurrences that one export takes back from others both count" with scenarios {
  with_tool(() => {
    _ = sync(monday, [
      series,
      series.exception("2026-03-10 10:00").given_to("Eli"),
      series.exception("2026-03-24 10:00").given_to("Tom"),
    ])
    expect news(monday, [series]) == """
      #2 1:1, with Eli
        Taken off Tue 10 Mar 10:00: a bump.
      #4 1:1, with Tom
        Taken off Tue 24 Mar 10:00: a bump.
      """
  })
}

test "a deleted series doesn't take the occurrences of a look-alike that moves" with scenarios {
  with_tool(() => {
    thursdays = meeting("both", "1:1", "Dana Eli", "2026-03-05 14:00").weekly(4)
    _ = sync(monday, [series, thursdays])
    expect news(monday, [thursdays.moved_to("2026-03-05 13:30")]) == """
      #1 1:1, with Dana
        Taken off Tue 3 Mar 10:00: a bump.
      #2 1:1, with Dana, Eli
        Moved from Thu 5 Mar 14:00 to Thu 5 Mar 13:30: not a bump.
      """
  })
}

test "an occurrence that's displaced as its series moves counts, and the next keeps its limit"
    with scenarios {
  with_tool(() => {
    _ = sync(monday, [series])
    _ = output("limit 4 0")
    (events, said): (List<Event>, Str) = each(
      ([earlier.skipping("17")], "Taken off Tue 17 Mar 10:00"),
      (
        [earlier, earlier.exception("2026-03-17 09:30").moved_to("2026-03-19 09:30")],
        "Moved from Tue 17 Mar 10:00 to Thu 19 Mar 09:30",
      ),
    )
    expect news(monday, events) == """
      #1 1:1, with Dana
        Moved from Tue 3 Mar 10:00 to Tue 3 Mar 09:30: not a bump.
      #3 1:1, with Dana
        {said}: a bump.
      """
    expect output("people").ends_with("1          0  #3")
    expect refusal("--now 2026-03-02T08:00 emergency --at 2026-03-24T09:30")
      .ends_with("#4 1:1 is at its bump limit")
  })
}

test "two occurrences that are deleted from a series as it's split both count" with scenarios {
  with_tool(() => {
    _ = sync(monday, [series])
    rest = series.under("rest").moved_to("2026-03-10 10:00").weekly(3).skipping("10 24")
    expect news(monday, [series.weekly(1), rest]) == second_and_fourth_are_taken_off
  })
}

test "an occurrence that was deleted as its series moved is booked again if it's put back"
    with scenarios {
  with_tool(() => {
    moved = earlier.under(each("dana", "other"))
    _ = sync(monday, [series])
    _ = sync(monday, [moved.skipping("17")])
    expect news(monday, [moved.skipping("17")]) == ""
    expect news(monday, [moved]) == "#3 1:1, with Dana\n  Booked again for Tue 17 Mar 09:30-10:30."
  })
}

test "whose move it is doesn't depend on which of a recreated series' identifiers says so"
    with scenarios {
  with_tool(() => {
    theirs = series.run_by("Dana")
    recreated = series.under("new")
    later = recreated.moved_to("2026-03-03 14:00")
    theirs_earlier = earlier.run_by("Dana")
    (first, events, said): (Event, List<Event>, Str) = each(
      (
        series,
        [series.declined_by("Dana").canceled(), later],
        "to Tue 3 Mar 14:00: the guest asked.",
      ),
      (
        series,
        [recreated, recreated.exception("2026-03-17 10:00").declined_by("Dana").canceled()],
        "Taken off Tue 17 Mar 10:00: the guest asked.",
      ),
      (theirs, [theirs.declined_by("ceo"), later.run_by("Dana")], "to Tue 3 Mar 14:00: a bump."),
      (
        theirs,
        [theirs_earlier, theirs_earlier.exception("2026-03-17 09:30").declined_by("ceo")],
        "Taken off Tue 17 Mar 10:00: a bump.",
      ),
    )
    _ = sync(monday, [first])
    expect news(monday, events).contains(said)
  })
}
