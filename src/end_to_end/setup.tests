// The settings, and what a sync makes of a change to them.
import server/scenarios { run_command }
import ../main { output, refusal, sync, with_tool }
import ./events { budget, meeting }

test "setup changes just what it's given" with scenarios {
  with_tool(() => {
    expect output("setup --assistant EA@example.com") == """
      Executive:  ceo@example.com
      Assistants: ea@example.com
      Time zone:  UTC
      Hours:      09:00-17:00 on mon, tue, wed, thu, fri
      Bump limit: 3
      """
    expect output("setup --day-starts 08:30 --workday sun --workday mon")
      .contains("08:30-17:00 on mon, sun")
    expect refusal("setup --day-ends 08:30").contains("has to start before it ends")
    expect refusal("setup --zone Mars").contains("Mars isn't a time zone")
    expect refusal("--ledger other setup").contains("needs --executive")
    expect run_command("setup --executive ceo").exit_code == 2
  })
}

test "naming an assistant later doesn't bump a meeting that was only with them" with scenarios {
  with_tool(() => {
    events = [meeting("c", "Diary", "ea", "02 09:00"), budget("02 10:00")]
    _ = sync("01 08:00", events)
    _ = output("setup --assistant ea@example.com")
    expect sync("01 09:00", events) == "Export of Mon 1 Feb 09:00: 0 new meetings, 0 owed."
    expect output("show 1").ends_with("Now no longer tracked, never bumped.")
  })
}

test "what the executive had declined by an address that's added later isn't a bump"
    with scenarios {
  with_tool(() => {
    events = [budget("02 10:00").run_by("Dana").declined_by("home")]
    _ = sync("01 08:00", events)
    _ = output("setup --executive ceo@example.com --executive home@example.com")
    expect sync("01 09:00", events) == "Export of Mon 1 Feb 09:00: 0 new meetings, 0 owed."
  })
}
