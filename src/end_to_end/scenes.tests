// Ledgers that the tests of several subjects start from, and ways to read what they print.
import server/scenarios
import ../main { output, sync, with_tool, write_export }
import ./events { Event, block, budget, hiring, meeting, one_to_one }

// Budget, #1, has been bumped twice and is booked for the 4th. Hiring, #2, was deleted.
pub fn with_debts(scene: fn()) {
  with_tool(() => {
    _ = sync("01 08:00", [budget("02 10:00"), hiring("02 11:00")])
    _ = sync("01 09:00", [budget("03 10:00")])
    _ = sync("01 10:00", [budget("04 10:00")])
    scene()
  })
}

pub const tuesday = "--now 2026-03-03T08:00"

// Dana's review, #3, was booked over by a call. The chat never had its time to itself, the hold on
// the vendor's hour went again, and the hiring plan only touches the call.
pub fn with_crisis(scene: fn()) {
  planned: List<Event> = [
    block("Lunch", "2026-03-02 12:00"),
    meeting("vendor", "Vendor intro", "Tom", "2026-03-02 10:00"),
    meeting("career", "Career chat", "Eli", "2026-03-02 12:00", 30m),
    meeting("budget", "Budget review", "Dana", "2026-03-02 15:00"),
    meeting("hiring", "Hiring plan", "Omar", "2026-03-02 16:30", 30m),
  ]
  crisis = planned + [meeting("crisis", "Crisis call", "Ruth", "2026-03-02 14:30", 2h)]
  with_tool(() => {
    write_export("first.ics", planned)
    write_export("second.ics", crisis + [block("Hold", "2026-03-02 10:00")])
    write_export("third.ics", crisis)
    expect output("--now 2026-03-02T08:00 sync first.ics")
      == "Export of Mon 2 Mar 08:00: 4 new meetings, 0 owed."
    expect output("--now 2026-03-02T09:00 sync second.ics")
      == "Export of Mon 2 Mar 09:00: 1 new meeting, 0 owed."
    expect output("{tuesday} sync third.ics") == """
      #3 Budget review, with Dana
        Not known to have been held on Mon 2 Mar 15:00-16:00: something was booked over it.
      Export of Tue 3 Mar 08:00: 0 new meetings, 1 owed.
      """
    scene()
  })
}

// The 1:1 is a standing meeting. #1 and #2 were skipped, and #3 and #4 are still to come.
pub fn with_skips(scene: fn()) {
  with_tool(() => {
    _ = sync("01 08:00", [one_to_one()])
    _ = output("standing 1")
    _ = sync("10 08:00", [one_to_one("02 09")])
    scene()
  })
}

// The same, once #3 has been held on the 16th.
pub fn with_skips_made_up(scene: fn()) {
  with_skips(() => {
    expect sync("17 08:00", [one_to_one("02 09")])
      == "{told([1, 2], "Made up by #3.")}\nExport of Wed 17 Feb 08:00: 0 new meetings, 0 owed."
    scene()
  })
}

pub fn told(numbers: [Int], said: Str) -> Text {
  numbers.map(number => "#{number} 1:1, with Sam\n  {said}").join("\n")
}

// The numbers, up to `last`, of the meetings that `show` calls standing.
pub fn standing_numbers(last: Int) -> List<Int> {
  List
    .filled_by(last, index => index + 1)
    .filter(number => output("show {number}").contains("It's a standing meeting."))
}

// What a planner prints on the morning of the 10th, without the risks or its last line.
pub fn plan_of(command: Str) -> Text {
  lines = output("--now 2027-02-10T08:00 {command}").lines()
  lines[..lines.size - 1]
    .map(line => if line.starts_with("  Offer") { line.cut('-').0 } else { line })
    .join("\n")
}
