// Exports that leave out the days before `--starts`.
import server/scenarios
import ../main { output, sync, with_tool, write_export }
import ./events { block, budget }

test "for the days that an export leaves out, the one before it decides" with scenarios {
  with_tool(() => {
    is_series = each(true, false)
    review = if is_series { budget("02 10:00").weekly() } else { budget("02 10:00") }
    is_booked_over = each(true, false)
    _ = sync("01 08:00", [review])
    _ = sync("01 09:00", [
      review,
      block("Crisis", if is_booked_over { "02 10:30" } else { "02 11:00" }),
    ])
    write_export("later.ics", if is_series { [review] } else { [] })
    printed = output("--now 2027-02-03 sync later.ics --starts 2027-02-03")
    expect printed.contains("something was booked over it") == is_booked_over
    expect output("show 1").ends_with("Now held, never bumped.") != is_booked_over
  })
}

test "an occurrence on a day that's left out is judged by the length that it was last shown with"
    with scenarios {
  with_tool(() => {
    weekly = budget("02 10:00").weekly(2)
    _ = sync("01 08:00", [weekly])
    _ = sync("02 10:40", [weekly, block("Crisis", "02 10:30")])
    write_export("later.ics", [weekly.lasting(30m)])
    expect output("--now 2027-02-03 sync later.ics --starts 2027-02-03")
      .contains("something was booked over it")
  })
}

test "a meeting that was owed stays so if an export leaves its day out" with scenarios {
  with_tool(() => {
    review = each(budget("02 10:00"), budget("02 10:00").weekly())
    _ = sync("01 08:00", [review.moved_to("02 09:00")])
    _ = sync("01 09:00", [review, block("Crisis", each("02 10:30", "02 11:00"))])
    write_export("later.ics", if review.rule is none { [] } else { [review] })
    expect output("--now 2027-02-03 sync later.ics --starts 2027-02-03").ends_with("1 owed.")
  })
}

test "an occurrence keeps its history if its exception is left out along with its day"
    with scenarios {
  with_tool(() => {
    weekly = budget("02 10:00").weekly(2)
    (exception, standing) = each(
      (weekly.exception("02 10:00").canceled(), "needs a new time, bumped once"),
      (weekly.exception("02 10:00").moved_to("02 09:00"), "held, never bumped"),
    )
    _ = sync("01 08:00", [weekly])
    _ = sync("01 09:00", [weekly, exception])
    write_export("later.ics", [weekly])
    _ = output("--now 2027-02-03 sync later.ics --starts 2027-02-03")
    expect output("show 1").ends_with("Now {standing}.")
  })
}

test "an owed meeting is recognized if it's recreated on a day after those that are left out"
    with scenarios {
  with_tool(() => {
    _ = sync("01 08:00", [budget("02 09:00")])
    _ = sync("01 09:00", [budget("02 10:00")])
    write_export("later.ics", [budget("04 10:00", "c")])
    expect output("--now 2027-02-03 sync later.ics --starts 2027-02-03")
      .ends_with("0 new meetings, 1 owed.")
    expect output("show 1").ends_with("Thu 4 Feb 10:00-11:00, bumped 2 times.")
  })
}
