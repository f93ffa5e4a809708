#!/usr/bin/env python3
"""Runs each command on ten years of a busy calendar, and checks the counts and the slots."""
import re
import shutil
import subprocess
from datetime import datetime, timedelta

from harness import bumped, sync_lines

NOW = datetime(2026, 1, 1)
TODAY = f"{NOW:%Y-%m-%d}"
SERIES = 40


def event(uid, title, guest, start, *more):
    return ["BEGIN:VEVENT", f"UID:{uid}", f"SUMMARY:{title}", "DURATION:PT30M",
            f"DTSTART;TZID=America/New_York:{start:%Y%m%dT%H%M%S}", f"DESCRIPTION:{'agenda ' * 60}",
            "ORGANIZER:mailto:ceo@example.com", f"ATTENDEE:mailto:guest{guest}@example.com",
            *more, "END:VEVENT"]


def sync(meetings, generation, others=(), *options, now=TODAY):
    """Every event gets a new identifier in each generation. One that's on the half hour has been moved."""
    lines = list(others)
    for number, start in meetings:
        lines += event(f"{generation}-{number}", f"Topic {number}", number % 50, start,
                       f"SEQUENCE:{start.minute // 30}")
    for number in range(SERIES):
        start = datetime(2017, 1, 2 + number % 5, 7) + timedelta(minutes=15 * (number // 5))
        lines += event(f"{generation}-s{number}", f"Check-in {number}", number, start, "RRULE:FREQ=WEEKLY")
    return sync_lines(now, lines, *options)


def offers_in(printed):
    return [datetime.strptime(f"{day} {year or NOW.year} {clock}", "%d %b %Y %H:%M") for day, year, clock
            in re.findall(r"Offer \w+ (\d+ \w+) (?:(\d{4}) )?(\d\d:\d\d)-", printed)]


def are_apart(starts):
    taken = sorted(starts)
    return all(later - earlier >= timedelta(minutes=30) for earlier, later in zip(taken, taken[1:]))


starts = [NOW + timedelta(days=day, hours=hour) for day in range(-9 * 365, 360) for hour in range(9, 17)]
meetings = list(enumerate(starts))
coming = [number for number, start in meetings if start > NOW]
deleted, postponed = set(coming[0::4]), set(coming[1::4])
changed = [(number, start + timedelta(minutes=30 * (number in postponed)))
           for number, start in meetings if number not in deleted]

bumped(TODAY, "setup", "--executive", "ceo@example.com", "--zone", "America/New_York")
sync(meetings, 1)
assert sync(changed, 2).endswith(f"0 new meetings, {len(deleted) + len(postponed)} owed.\n")
assert bumped(TODAY, "owed").count("bumped once") == len(deleted) + len(postponed)
for listing in ["people", "hours", "agenda"]:
    bumped(TODAY, listing)
assert "and move:" in bumped(TODAY, "emergency", "--length", "3h", "--by", "2026-12-01")

offers = offers_in(bumped(TODAY, "suggest", "--days", "360"))
assert len(offers) == 2 * len(deleted), len(offers)

# Everything lasts half an hour, and the last check-in of each morning ends at 09:15.
assert all(offer.weekday() < 5 and "09:15" <= f"{offer:%H:%M}" <= "16:30" for offer in offers)
assert are_apart(offers + [start for _, start in changed])

try:
    sync(meetings, 2)
    raise AssertionError("an export from before the moves was taken in")
except subprocess.CalledProcessError as refusal:
    assert refusal.returncode == 1 and "looks older than the last" in refusal.stderr

# A daily block takes every afternoon, so those meetings compete with the debts for the mornings.
block = ["BEGIN:VEVENT", "UID:block", "DTSTART:20260101T130000", "DURATION:PT4H", "RRULE:FREQ=DAILY", "END:VEVENT"]
shutil.copy("bumped.ledger", "unblocked.ledger")
sync(changed, 2, block)
printed = bumped(TODAY, "suggest", "--days", "366", "--choices", "366")
assert printed.count("Double-booked at") == sum(start > NOW and start.hour >= 13 for _, start in changed)
offers = offers_in(printed)
assert len(offers) > len(deleted) and all(f"{offer:%H:%M}" <= "12:30" for offer in offers)
assert are_apart(offers + [start for _, start in changed])
shutil.move("unblocked.ledger", "bumped.ledger")

# A year away is booked over every meeting. The check-ins never had their times to themselves.
away = ["BEGIN:VEVENT", "UID:away", "DTSTART;VALUE=DATE:20260101", "DURATION:P365D", "END:VEVENT"]

# Each of them may have been sent again for the next year, with the old event left in place.
again = [line for number, start in changed if start > NOW
         for line in event(f"3-{number}", f"Topic {number}", number % 50, start + timedelta(days=365))]
printed = sync(changed, 2, away + again, "--dry-run", now="2026-12-31T12:00")
assert printed.count("It was recreated") == len(coming) - len(deleted)
assert "something was booked over it" not in printed

printed = sync(changed, 2, away, now="2026-12-31T12:00")
assert printed.count("something was booked over it") == len(coming) - len(deleted) - len(postponed)
assert printed.endswith(f" {len(coming)} owed.\n")
