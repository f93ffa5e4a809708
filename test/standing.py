#!/usr/bin/env python3
"""Runs each command on ten years of daily standing meetings, of which every third was skipped."""
import os
import subprocess
import time
from datetime import datetime, timedelta

FIRST = datetime(2016, 1, 1)
SERIES = 8
YEARS = 10


def bumped(day, *arguments):
    began = time.monotonic()
    command = [os.environ["PROGRAM"], "--now", f"{FIRST + timedelta(days=day):%Y-%m-%d}", *arguments]
    printed = subprocess.run(command, check=True, capture_output=True, text=True).stdout
    print(f"{time.monotonic() - began:.2f} s: {' '.join(arguments)}")
    return printed


def sync(day, skipped=(), uid="first", others=()):
    lines = ["BEGIN:VCALENDAR", *others]
    for number in range(SERIES):
        start = FIRST + timedelta(hours=9 + number)
        lines += ["BEGIN:VEVENT", f"UID:{uid}-{number}", f"SUMMARY:Check-in {number}", "DURATION:PT30M",
                  f"DTSTART:{start:%Y%m%dT%H%M%S}", "RRULE:FREQ=DAILY", "ORGANIZER:mailto:ceo@example.com",
                  f"ATTENDEE:mailto:guest{number}@example.com",
                  *(f"EXDATE:{start + timedelta(days=one):%Y%m%dT%H%M%S}" for one in skipped), "END:VEVENT"]
    with open("calendar.ics", "w") as export:
        export.write("\r\n".join(lines + ["END:VCALENDAR"]))
    return bumped(day, "sync", "calendar.ics")


bumped(0, "setup", "--executive", "ceo@example.com", "--zone", "UTC")
sync(0)
for year in range(1, YEARS + 1):
    today = 360 * year
    sync(today, range(0, today, 3))

for number in range(SERIES):
    assert bumped(today, "standing", str(number + 1)).count("Made up by") == today // 3
assert bumped(today, "owed") == "Nobody is owed a meeting.\n"

# A year away double-books every occurrence, and each is left for its next.
away = ["BEGIN:VEVENT", "UID:away", f"DTSTART;VALUE=DATE:{FIRST + timedelta(days=today):%Y%m%d}",
        "DURATION:P400D", "END:VEVENT"]
sync(today, others=away)
printed = bumped(today, "suggest", "--days", "360")
assert printed.count("Double-booked at") == printed.count("Leave it for") == SERIES * 361

# Two days in every three of the coming year are skipped too, and then each series is recreated.
coming = [day for day in range(today, today + 360) if day % 3 < 2]
assert sync(today, coming).endswith(f" {SERIES * len(coming)} owed.\n")
assert sync(today, coming, "second").endswith(f"0 new meetings, {SERIES * len(coming)} owed.\n")
assert bumped(today, "agenda", "--days", "360").count("(at its limit)") == SERIES * 119
assert bumped(today, "suggest", "--days", "360").count("Also for") == SERIES * len(coming) // 2
assert "is free" in bumped(today, "emergency", "--length", "8h", "--by", "2026-11-01")
kept = f"{FIRST + timedelta(days=today + 2):%Y-%m-%d}T09:00"
assert bumped(today, "emergency", "--length", "8h", "--at", kept).count("after 2 in its series") == SERIES

printed = sync(today + 360, coming, "second")
assert printed.count("Made up by") == SERIES * len(coming) and printed.endswith(" 0 owed.\n")
assert bumped(today + 360, "standing", "1", "--undo").count("Owed again") == today // 3 + len(coming)
