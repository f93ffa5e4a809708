#!/usr/bin/env python3
"""Runs each command on ten years of daily standing meetings, of which every third was skipped."""
from datetime import datetime, timedelta

from harness import bumped, sync_lines

FIRST = datetime(2016, 1, 1)
SERIES = 8
YEARS = 10


def date(day):
    return f"{FIRST + timedelta(days=day):%Y-%m-%d}"


def sync(day, skipped=(), uid="first", others=()):
    lines = list(others)
    for number in range(SERIES):
        start = FIRST + timedelta(hours=9 + number)
        lines += ["BEGIN:VEVENT", f"UID:{uid}-{number}", f"SUMMARY:Check-in {number}", "DURATION:PT30M",
                  f"DTSTART:{start:%Y%m%dT%H%M%S}", "RRULE:FREQ=DAILY", "ORGANIZER:mailto:ceo@example.com",
                  f"ATTENDEE:mailto:guest{number}@example.com",
                  *(f"EXDATE:{start + timedelta(days=one):%Y%m%dT%H%M%S}" for one in skipped), "END:VEVENT"]
    return sync_lines(date(day), lines)


bumped(date(0), "setup", "--executive", "ceo@example.com", "--zone", "UTC")
sync(0)
for year in range(1, YEARS + 1):
    today = 360 * year
    sync(today, range(0, today, 3))

for number in range(SERIES):
    assert bumped(date(today), "standing", str(number + 1)).count("Made up by") == today // 3
assert bumped(date(today), "owed") == "Nobody is owed a meeting.\n"

# A year away double-books every occurrence, and each is left for its next.
away = ["BEGIN:VEVENT", "UID:away", f"DTSTART;VALUE=DATE:{FIRST + timedelta(days=today):%Y%m%d}",
        "DURATION:P400D", "END:VEVENT"]
sync(today, others=away)
printed = bumped(date(today), "suggest", "--days", "360")
assert printed.count("Double-booked at") == printed.count("Leave it for") == SERIES * 361

# Two days in every three of the coming year are skipped too, and then each series is recreated.
coming = [day for day in range(today, today + 360) if day % 3 < 2]
assert sync(today, coming).endswith(f" {SERIES * len(coming)} owed.\n")
assert sync(today, coming, "second").endswith(f"0 new meetings, {SERIES * len(coming)} owed.\n")
assert bumped(date(today), "agenda", "--days", "360").count("(at its limit)") == SERIES * 119
assert bumped(date(today), "suggest", "--days", "360").count("Also for") == SERIES * len(coming) // 2
assert "is free" in bumped(date(today), "emergency", "--length", "8h", "--by", "2026-11-01")
kept = f"{date(today + 2)}T09:00"
assert bumped(date(today), "emergency", "--length", "8h", "--at", kept).count("after 2 in its series") == SERIES

printed = sync(today + 360, coming, "second")
assert printed.count("Made up by") == SERIES * len(coming) and printed.endswith(" 0 owed.\n")
assert bumped(date(today + 360), "standing", "1", "--undo").count("Owed again") == today // 3 + len(coming)
