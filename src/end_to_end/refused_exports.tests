// Exports that are damaged, old or mostly empty.
import server/scenarios { write_file }
import ../main { output, refusal, sync, with_tool, write_export }
import ./events { Event, block, budget, hiring }

test "an export that's damaged, old or mostly empty changes nothing" with scenarios {
  with_tool(() => {
    _ = sync("01 08:00", ["a", "b", "c", "d", "e"].map(uid => budget("02 10:00", uid)))
    write_file("cut.ics", "BEGIN:VCALENDAR\n")
    write_export("empty.ics", [])
    expect refusal("sync cut.ics")
      == "bumped: line 1 of the export: the file is cut short in this VCALENDAR"
    expect refusal("sync missing.ics") == `bumped: "missing.ics": no such file or folder`
    expect refusal("--now 2027-01-31 sync calendar.ics").contains("has already been synced")
    expect refusal("--now 2028-02-01 sync calendar.ics").contains("future")
    expect refusal("sync empty.ics --starts 2027-04-01").contains("--starts is after")
    expect refusal("sync empty.ics").contains("5 of 5 meetings are missing")
    expect output("sync empty.ics --force --dry-run").ends_with("5 owed.\nNothing was saved.")
    expect output("sync empty.ics --starts 2027-03-01").ends_with("0 owed.")
  })
}

test "a fresh copy of an old export is refused, so a postponement is counted once" with scenarios {
  with_tool(() => {
    moved = [budget("03 10:00").edition(1)]
    _ = sync("01 08:00", [budget("02 10:00")])
    _ = sync("01 09:00", moved)
    write_export("copy.ics", [budget("02 10:00")])
    expect refusal("--now 2027-02-01T10:00 sync copy.ics{each("", " --dry-run")}")
      == "bumped: this export looks older than the last one. It has #1 Budget, with Dana, at Tue 2 Feb 10:00 instead of Wed 3 Feb 10:00, with a lower SEQUENCE. Export the calendar again, or if this one is right, add --force"
    expect sync("01 11:00", moved) == "Export of Mon 1 Feb 11:00: 0 new meetings, 1 owed."
    expect output("show 1").ends_with("bumped once.")
  })
}

test "an older export is taken with --force, and the next is compared with it" with scenarios {
  with_tool(() => {
    _ = sync("01 08:00", [budget("04 10:00").edition(5)])
    write_export("copy.ics", [budget("03 10:00").edition(2)])
    write_export("older.ics", [budget("02 10:00").edition(1)])
    expect output("--now 2027-02-01T09:00 sync copy.ics --force").contains("10:00: not a bump.")
    expect refusal("--now 2027-02-01T09:00 sync older.ics").contains("instead of Wed 3 Feb 10:00")
    expect sync("01 10:00", [budget("05 10:00").edition(3)]).contains("10:00: a bump.")
  })
}

test "an older export is noticed by the identifier, whatever the meeting would be paired with"
    with scenarios {
  with_tool(() => {
    _ = sync("01 07:00", [budget("02 10:00")])
    _ = sync("01 08:00", [budget("04 10:00").edition(1)])
    events: List<Event> = each(
      [hiring("02 10:00", "a")],
      [budget("02 10:00"), block("Crisis", "02 10:00"), budget("05 10:00", "c")],
    )
    write_export("copy.ics", events)
    expect refusal("--now 2027-02-03 sync copy.ics").contains("looks older")
  })
}

test "a lower SEQUENCE isn't refused unless it comes with another start for that identifier"
    with scenarios {
  with_tool(() => {
    twice = [budget("02 10:00"), hiring("03 10:00", "a")]
    _ = sync("01 08:00", twice.map(event => event.edition(1)))
    events: List<Event> = each(twice, [budget("04 10:00", "c"), hiring("05 10:00", "d")])
    expect sync("01 09:00", events).contains("0 new meetings")
  })
}

test "a sync only needs --force if five meetings, and over half, have gone" with scenarios {
  with_tool(() => {
    (known, gone, is_refused) = each((4, 4, false), (10, 5, false), (9, 5, true))
    events = List.filled_by(known, number => budget("02 10:00", "{number}"))
    _ = sync("01 08:00", events)
    write_export("fewer.ics", events[gone..])
    arguments = "--now 2027-02-02 sync fewer.ics"
    if is_refused { expect refusal(arguments).contains("add --force") }
    expect output(if is_refused { "{arguments} --force" } else { arguments })
      .ends_with(" {gone} owed.")
  })
}

test "old meetings that were declined don't make an empty export believable" with scenarios {
  with_tool(() => {
    declined = List.filled_by(5, number => budget("02 10:00", "old {number}").declined_by("Dana"))
    coming = List.filled_by(5, number => hiring("09 10:00", "new {number}"))
    _ = sync("01 08:00", declined + coming)
    _ = sync("03 08:00", declined + coming)
    write_export("empty.ics", [])
    expect refusal("--now 2027-02-04 sync empty.ics").contains("5 of 5 meetings are missing")
  })
}
