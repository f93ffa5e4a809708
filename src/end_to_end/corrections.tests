// The commands with which the assistant says what an export can't show.
import server/scenarios
import ../main { output, refusal, sync }
import ./events { budget, hiring, meeting }
import ./scenes { with_crisis, with_debts }

test "a guest's request takes back a bump, but not the debt" with scenarios {
  with_debts(() => {
    expect output("guest-asked 1 --move 1") == """
      #1 Budget, with Dana
        1. Moved from Tue 2 Feb 10:00 to Wed 3 Feb 10:00: the guest asked.
        2. Moved from Wed 3 Feb 10:00 to Thu 4 Feb 10:00: a bump.
        Now booked again for Thu 4 Feb 10:00-11:00, bumped once.
      """
    expect output("guest-asked 1").ends_with("never bumped.")
    expect output("guest-asked 1 --next").contains("Its next move will be the guest's request.")
    expect sync("01 11:00", [budget("05 10:00")]).contains("Fri 5 Feb 10:00: the guest asked.")
    expect output("people").contains("dana@example.com      0          3  #1")
    expect output("guest-asked 1 --undo").ends_with("bumped once.")
    expect refusal("guest-asked 1 --move 4") == "bumped: #1 has no move 4"
  })
}

test "booking a deleted meeting again uses up the guest's request" with scenarios {
  with_debts(() => {
    _ = output("guest-asked 2 --next")
    _ = sync("01 11:00", [budget("04 10:00"), hiring("05 10:00")])
    expect output("show 2") == """
      #2 Hiring, with Eli
        1. Moved from Tue 2 Feb 11:00 to Fri 5 Feb 10:00: a bump.
        Now booked again for Fri 5 Feb 10:00-11:00, bumped once.
      """
    expect sync("01 12:00", [budget("04 10:00"), hiring("08 10:00")])
      .contains("Moved from Fri 5 Feb 10:00 to Mon 8 Feb 10:00: a bump.")
  })
}

test "a debt is settled by hand, and can be reopened" with scenarios {
  with_debts(() => {
    expect output("held 1").ends_with("Now held, bumped 2 times.")
    expect output("drop 2").ends_with("Now dropped, bumped once.")
    expect refusal("held 2") == "bumped: #2 is already settled"
    expect sync("01 11:00", []).ends_with("0 owed.")
    expect output("reopen 2").ends_with("Now needs a new time, bumped once.")
    expect refusal("reopen 2") == "bumped: #2 hasn't been settled"
  })
}

test "a missed meeting is owed until its new time, though its old one stays" with scenarios {
  with_debts(() => {
    expect refusal("missed 1").contains("has no time that had passed")
    _ = sync("04 12:00", [budget("04 10:00")])
    expect output("missed 1").ends_with("Now needs a new time, bumped 3 times (at its limit).")
    expect refusal("missed 1").contains("has no time that had passed")
    expect sync("04 13:00", [budget("04 10:00")]).ends_with("2 owed.")
    expect sync("04 14:00", [budget("04 10:00"), budget("08 10:00", "c")]).contains("Booked again")
    expect output("show 1").ends_with("Mon 8 Feb 10:00-11:00, bumped 3 times (at its limit).")
  })
}

test "a meeting that was recreated beyond recognition can be linked" with scenarios {
  with_debts(() => {
    events = [budget("04 10:00"), meeting("c", "Recruiting", "Eli", "05 09:00")]
    expect sync("01 11:00", events).ends_with("1 new meeting, 2 owed.")
    expect refusal("link 1 3") == "bumped: #1 isn't waiting for a new time"
    expect refusal("link 2 {each(1, 2)}").contains("isn't a booked meeting with no history")
    expect output("link 2 3").ends_with("Now booked again for Fri 5 Feb 09:00-10:00, bumped once.")
    expect sync("05 12:00", events).ends_with("0 new meetings, 0 owed.")
  })
}

test "a guest's request and a limit for the new booking still hold once that's linked"
    with scenarios {
  with_debts(() => {
    _ = sync("01 11:00", [budget("04 10:00"), meeting("c", "Recruiting", "Eli", "05 09:00")])
    _ = output("guest-asked 3 --next")
    _ = output("limit 3 0")
    expect output("link 2 3").contains("Its next move will be the guest's request.")
    _ = sync("01 12:00", [budget("04 10:00"), meeting("c", "Recruiting", "Eli", "08 09:00")])
    expect output("show 2").ends_with("Mon 8 Feb 09:00-10:00, bumped once (at its limit).")
  })
}

test "missing or linking a meeting whose time has passed is a bump, unless the guest asked"
    with scenarios {
  with_crisis(() => {
    is_asked = each(true, false)
    if is_asked { _ = output("guest-asked 3 --next") }
    expect output(each("missed 3", "link 3 4"))
      .ends_with(if is_asked { "never bumped." } else { "bumped once." })
  })
}

test "a meeting's own limit takes the place of the office's" with scenarios {
  with_debts(() => {
    _ = output("setup --bump-limit 2")
    expect output("show 1").ends_with("bumped 2 times (at its limit).")
    expect output("limit 1 5").ends_with("bumped 2 times (limit 5).")
    expect output("limit 1").ends_with("bumped 2 times (at its limit).")
  })
}
