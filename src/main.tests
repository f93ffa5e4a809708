// The tests here and in end_to_end/ run the real main on a simulated machine, whose clock shows
// 1 March 2027. This file has the helpers that run it, and the tests of its output and its file.
import codec
import server/scenarios {
  check_all_or_nothing, check_concurrent, read_file_bytes, run_command, write_file,
}
import ./samples { export_of, in_full }
import ./end_to_end/events { Event, budget, meeting }

// Runs a test on a machine where the ledger has been set up.
pub fn with_tool(scene: fn()) {
  scenarios.run(main, autostart: false, () => {
    _ = output("setup --executive ceo@example.com --zone UTC")
    scene()
  })
}

// What a command prints, without the last newline. It has to succeed.
pub fn output(arguments: Str) -> Text {
  result = run_command(arguments)
  expect result.exit_code == 0 and result.stderr == ""
  result.stdout.trim_suffix("\n")
}

// Why a command is refused. It has to leave the ledger alone.
pub fn refusal(arguments: Str) -> Text {
  before = read_file_bytes("bumped.ledger")
  result = run_command(arguments)
  expect result.exit_code == 1 and result.stdout == ""
  expect read_file_bytes("bumped.ledger") == before
  result.stderr.trim()
}

pub fn write_export(name: Str, events: [Event]) {
  write_file(name, export_of(events.map(event => event.lines())))
}

// Syncs an export that was made at this time, which is written as `samples.at` reads it.
pub fn sync(now: Str, events: [Event]) -> Text {
  write_export("calendar.ics", events)
  output("--now {in_full(now)} sync calendar.ics")
}

// The same for a whole file, which can have what an Event can't.
pub fn sync_file(now: Str, file: Str) -> Text {
  write_file("calendar.ics", file)
  output("--now {in_full(now)} sync calendar.ics")
}

// What a sync says of each meeting, without its totals.
pub fn news(now: Str, events: [Event]) -> Text {
  lines = sync(now, events).lines()
  lines[..lines.size - 1].join("\n")
}

// Replaces the ledger with one that an older build saved, given in base64.
pub fn open_old_ledger(saved: Str) {
  write_file("bumped.ledger", codec.from_base64(saved.replace("\n", "")) else panic("it's base64"))
}

test "a ledger that's missing or damaged isn't replaced by an empty one" with scenarios {
  with_tool(() => {
    _ = sync("01 08:00", [])
    expect refusal("--ledger other sync calendar.ics").contains("no ledger here yet")
    write_file("bumped.ledger", "my notes")
    expect refusal("setup --executive ceo@example.com").contains("damaged")
  })
}

test "an invitation can't send escapes to the terminal" with scenarios {
  with_tool(() => {
    _ = sync("01 08:00", [meeting("a", "\u{1b}[2JHi", "Dana", "02 10:00")])
    expect sync("01 09:00", []).starts_with("#1 \u{FFFD}[2JHi")
  })
}

table Concurrent | arguments: Str {
  move           | "--now 2027-02-02 sync moved.ics"
  delete         | "--now 2027-02-02 sync empty.ics"
  owed           | "owed"
  drop           | "drop 1"
  setup          | "setup --assistant ea@example.com"
}

fn with_pending_exports(scene: fn()) {
  with_tool(() => {
    _ = sync("01 08:00", [budget("02 10:00")])
    write_export("moved.ics", [budget("03 10:00")])
    write_export("empty.ics", [])
    scene()
  })
}

test "two commands at once act as if one ran after the other" (
  first: Concurrent,
  second: Concurrent,
) with scenarios {
  with_pending_exports(() => check_concurrent(first.arguments, second.arguments))
}

test "whatever fails, a change is saved whole or not at all" with scenarios {
  with_pending_exports(() => check_all_or_nothing(each(Concurrent.move, :drop, :setup).arguments))
}
