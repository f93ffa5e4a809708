// Standing meetings: which occurrences are marked, and which debts they make up.
import server/scenarios
import ../main { output, refusal, sync, with_tool }
import ./events { Event, block, budget, hiring, meeting, one_to_one }
import ./scenes { standing_numbers, told, with_skips, with_skips_made_up }

test "standing marks a whole series, past and future, and nothing else" with scenarios {
  with_tool(() => {
    others: List<Event> = [budget("24 10:00"), hiring("25 10:00").repeating("FREQ=DAILY;COUNT=1")]
    _ = sync("01 08:00", others + [one_to_one(count: 3)])
    _ = sync("03 08:00", others + [one_to_one(count: 3)])
    expect output("standing 2") == """
      #2 1:1, with Sam
        It's a standing meeting.
        Now booked for Tue 9 Feb 10:00-11:00, never bumped.
      """
    _ = sync("03 09:00", others + [one_to_one()])
    expect standing_numbers(6) == [1, 2, 3, 6]
    expect refusal("standing 4{each("", " --undo")}") == "bumped: #4 isn't in a series"
    expect output("standing 1 --undo") == "#1 1:1, with Sam\n  Now held, never bumped."
    expect standing_numbers(6) == []
  })
}

test "an occurrence stays in its series when it's recreated or linked" with scenarios {
  with_tool(() => {
    _ = sync("01 08:00", [one_to_one()])
    _ = sync("01 09:00", [
      one_to_one("02 09 16"),
      meeting("x", "1:1", "Sam", "03 10:00"),
      meeting("y", "Coffee", "Sam", "10 10:00"),
      meeting("z", "Walk", "Sam", "17 10:00").weekly(2),
    ])
    _ = output("link 2 5")
    _ = output("link 3 6")
    _ = output("standing {each(1, 2, 3, 4)}")
    expect standing_numbers(7) == [1, 2, 3, 4]
  })
}

test "a meeting joins the series of the occurrence that becomes its booking" with scenarios {
  with_tool(() => {
    is_recognized = each(true, false)
    _ = sync("01 08:00", [
      meeting("x", if is_recognized { "1:1" } else { "Hi" }, "Sam", "01 10:00"),
    ])
    _ = sync("01 09:00", [one_to_one()])
    if not is_recognized { _ = output("link 1 2") }
    _ = output("standing 1")
    expect standing_numbers(4) == [1, 2, 3, 4]
  })
}

test "a series stays marked, with its past, under one new identifier after another" with scenarios {
  with_tool(() => {
    _ = sync("01 08:00", [one_to_one(count: 2)])
    _ = sync("03 08:00", [one_to_one(count: 2)])
    is_marked_first = each(true, false)
    if is_marked_first { _ = output("standing 1") }

    // It's recreated at its own time or another, or after it has been off the calendar for a sync.
    (start, was_gone) = each(("02 10:00", false), ("02 14:00", false), ("02 10:00", true))
    if was_gone { _ = sync("03 09:00", []) }
    _ = sync("03 10:00", [one_to_one(uid: "b", count: 2).moved_to(start)])
    _ = sync("03 11:00", [one_to_one(uid: "c", count: 3).moved_to(start)])
    _ = sync("03 12:00", [one_to_one(uid: "c").moved_to(start)])
    if not is_marked_first { _ = output("standing 4") }
    expect standing_numbers(4) == [1, 2, 3, 4]
  })
}

test "another series isn't marked for taking the place of one occurrence" with scenarios {
  with_tool(() => {
    _ = sync("01 08:00", [one_to_one(count: 2)])
    _ = output("standing 1")
    other = meeting("b", "1:1", "Sam", "09 10:00").repeating("FREQ=DAILY;COUNT=2")
    expect sync("01 09:00", [one_to_one("09", count: 2), other]).ends_with("1 new meeting, 0 owed.")
    expect standing_numbers(3) == [1, 2]
  })
}

test "a new identifier goes to the series with the most occurrences under it" with scenarios {
  with_tool(() => {
    mondays = meeting("a", "1:1", "Sam", "01 10:00").weekly(1)
    _ = sync("01 08:00", [mondays, one_to_one(count: 2)])
    _ = output("standing 2")
    both = meeting("b", "1:1", "Sam", "01 10:00").repeating("FREQ=WEEKLY;BYDAY=MO,TU;COUNT=4")
    expect sync("01 09:00", [both]).ends_with("1 new meeting, 0 owed.")
    expect standing_numbers(4) == [2, 3, 4]
  })
}

test "a debt that's made up is settled, and keeps its bumps" with scenarios {
  with_skips_made_up(() => {
    expect output("show 1").ends_with("Now made up by #3, bumped once.")
    expect output("owed") == "Nobody is owed a meeting."
    expect output("suggest") == "No meeting needs a new time."
    expect output("people").ends_with("sam@example.com      2          0")
    expect refusal("{each("held", "drop")} 1") == "bumped: #1 is already settled"
    expect refusal("link 1 4") == "bumped: #1 isn't waiting for a new time"
    expect sync("18 08:00", [one_to_one("02 09"), meeting("x", "1:1", "Sam", "19 10:00")])
      == "Export of Thu 18 Feb 08:00: 1 new meeting, 0 owed."
  })
}

test "debts come back if the occurrence that made them up wasn't held, or it's unmarked"
    with scenarios {
  with_skips_made_up(() => {
    command = each("missed 3", "reopen 3", "standing 3 --undo")
    expect output(command) == "{output("show 3")}\n{told([1, 2], "Owed again.")}"
    expect output("owed").contains("#1 1:1")
  })
}

test "debts come back if a sync finds that their occurrence was put off" with scenarios {
  with_skips_made_up(() => {
    moved = one_to_one().exception("16 10:00").moved_to("18 10:00")
    events: List<Event> = each(
      [one_to_one("02 09"), moved],
      [one_to_one("02 09 16"), meeting("x", "1:1", "Sam", "18 10:00")],
    )
    expect sync("17 09:00", events).starts_with("{told([1, 2], "Owed again.")}\n#3 1:1")
    expect sync("19 08:00", events).starts_with("{told([1, 2], "Made up by #3.")}\n#3 1:1")
  })
}

test "marking a series, or holding an occurrence by hand, makes up its debts" with scenarios {
  with_skips(() => {
    expect output("held 4").ends_with("Now held, never bumped.\n{told([1, 2], "Made up by #4.")}")
    _ = output("standing 1 --undo")
    expect output("standing 1")
      .ends_with("Now made up by #4, bumped once.\n{told([1, 2], "Made up by #4.")}")
    expect output("held 3").ends_with(told([1, 2], "Made up by #3."))
  })
}

test "a debt passes to the next held occurrence, if the first was missed" with scenarios {
  with_skips_made_up(() => {
    expect sync("24 08:00", [one_to_one("02 09")]).starts_with("Export of")
    expect output("missed 3").ends_with(told([1, 2, 3], "Made up by #4."))
  })
}

test "reopening one that was made up makes it a debt of its own" with scenarios {
  with_skips_made_up(() => {
    expect output("reopen 1").ends_with("a new time, bumped once.\n{told([1], "Owed again.")}")
    expect sync("24 08:00", [one_to_one("02 09")])
      == "Export of Wed 24 Feb 08:00: 0 new meetings, 1 owed."
  })
}

test "reopening one that was dropped only undoes that" with scenarios {
  with_skips(() => {
    _ = output("drop 1")
    _ = output("held 3")
    expect output("reopen 1").ends_with(told([1], "Made up by #3."))
  })
}

test "an occurrence only makes up a debt if it has all of its guests" with scenarios {
  with_tool(() => {
    is_debt_with_eli = each(true, false)
    (first, later): (Str, Str) = if is_debt_with_eli {
      ("Sam Eli", "Sam")
    } else {
      ("Sam", "Sam Eli")
    }

    _ = sync("01 08:00", [one_to_one().given_to(first)])
    _ = output("standing 1")
    expect sync("10 08:00", [one_to_one("02").given_to(later)])
        .contains("a bump.\n  Made up by #2.")
      != is_debt_with_eli
  })
}

test "one that was made up is tracked as a debt again if its own event is booked again"
    with scenarios {
  with_skips_made_up(() => {
    moved = one_to_one().exception("02 10:00").moved_to("18 10:00")
    (now, said) = each(("17 09:00", "Owed again."), ("19 08:00", "Held on Thu 18 Feb 10:00."))
    expect sync(now, [one_to_one("09"), moved])
      .starts_with(told([1], "Booked again for Thu 18 Feb 10:00-11:00.\n  {said}\nExport of"))
    expect output("show 1").contains("1. Moved from Tue 2 Feb 10:00 to Thu 18 Feb 10:00: a bump.")
  })
}

test "an occurrence that was booked over is made up, with no bump" with scenarios {
  with_tool(() => {
    _ = sync("01 08:00", [one_to_one()])
    _ = output("standing 1")
    expect sync("10 08:00", [one_to_one(), block("Crisis", "02 10:00")])
      .contains("something was booked over it.\n  Made up by #2.\n")
    expect output("show 1").ends_with("Now made up by #2, never bumped.")
  })
}
