#!/usr/bin/env python3
"""Moves a year of look-alike series and single meetings in one export, and deletes some of each."""
from datetime import datetime, timedelta

from harness import bumped, sync_lines

TODAY = "2026-03-02"
FIRST = datetime(2026, 3, 3, 8)
SERIES = 30
SINGLES = 3000


def event(uid, title, start, *more):
    return ["BEGIN:VEVENT", f"UID:{uid}", f"SUMMARY:{title}", f"DTSTART:{start:%Y%m%dT%H%M%S}", "DURATION:PT10M",
            "ORGANIZER:mailto:ceo@example.com", "ATTENDEE:mailto:dana@example.com", *more, "END:VEVENT"]


def sync(minutes_earlier, uid, skipped, singles):
    first = FIRST - timedelta(minutes=minutes_earlier)
    lines = []
    for number in range(SERIES):
        start = first + timedelta(minutes=20 * number)
        lines += event(f"{uid}-{number}", "Check-in", start, "RRULE:FREQ=DAILY;COUNT=360",
                       *(f"EXDATE:{start + timedelta(days=day):%Y%m%dT%H%M%S}" for day in skipped))
    for number in singles:
        lines += event(f"single-{minutes_earlier}-{number}", "Interview", first + timedelta(hours=2 * number))
    return sync_lines(TODAY, lines)


def days(left_out):
    """So many days in every six."""
    return [day for day in range(360) if day % 6 < left_out]


bumped(TODAY, "setup", "--executive", "ceo@example.com", "--zone", "UTC")
sync(0, "first", days(1), range(SINGLES))

# The series keep their identifiers, and then get new ones. Only what's deleted is bumped.
for step, uid in [(1, "first"), (2, "second")]:
    printed = sync(5 * step, uid, days(1 + step), [number for number in range(SINGLES) if number % 6 >= step])
    deleted = (SERIES * 360 + SINGLES) // 6
    assert printed.count("Taken off") == printed.count(": a bump.") == deleted
    assert printed.endswith(f" 0 new meetings, {step * deleted} owed.\n")
