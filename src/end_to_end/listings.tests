// What owed, people, show, agenda and hours print.
import server/scenarios
import ../main { output, refusal, sync, with_tool }
import ./events { budget, hiring }
import ./scenes { with_debts }

test "the listings" with scenarios {
  with_debts(() => {
    expect output("owed") == """
      #1 Budget, with Dana
        First due Tue 2 Feb 10:00, bumped 2 times, booked again for Thu 4 Feb 10:00-11:00.
      #2 Hiring, with Eli
        First due Tue 2 Feb 11:00, bumped once, needs a new time.
      """
    expect output("people") == """
      Guest  Address           Bumps  Own moves  Owed
      Dana   dana@example.com      2          0  #1
      Eli    eli@example.com       1          0  #2
      """
    expect output("show 1") == """
      #1 Budget, with Dana
        1. Moved from Tue 2 Feb 10:00 to Wed 3 Feb 10:00: a bump.
        2. Moved from Wed 3 Feb 10:00 to Thu 4 Feb 10:00: a bump.
        Now booked again for Thu 4 Feb 10:00-11:00, bumped 2 times.
      """
    expect output("--now 2027-02-02 agenda")
      == "Thu 4 Feb 10:00-11:00  #1 Budget, with Dana  bumped 2 times"
    expect output("--now 2027-02-02 agenda --days 1") == "No meetings in the next 1 day."
    expect output("hours") == """
                   Tue        Wed
      10:00  47% (1/1)  47% (1/1)
      11:00  47% (1/1)          -
      The estimated chance of a bump, with (bumped/all) so far. Other hours: 30%.
      """
    expect refusal("show 3") == "bumped: there's no meeting #3"
  })
}

test "people leaves out a move to an earlier time, and a debt that has ended" with scenarios {
  with_tool(() => {
    _ = sync("01 08:00", [budget("03 10:00"), hiring("02 11:00")])
    _ = sync("01 09:00", [budget("02 10:00")])
    _ = output("drop 1")
    expect output("people") == """
      Guest  Address          Bumps  Own moves  Owed
      Eli    eli@example.com      1          0
      """
  })
}

test "the listings of a new ledger" with scenarios {
  with_tool(() => {
    expect output("owed") == "Nobody is owed a meeting."
    expect output("people") == "Nobody has been put off."
    expect output("suggest") == "No meeting needs a new time."
    expect output("hours") == "No meeting has been held or bumped yet."
  })
}
