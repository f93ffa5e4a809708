#!/usr/bin/env python3
"""Compares the built program's reading of random repeat rules with dateutil's."""
import os
import random
import re
import sys
from datetime import datetime, timedelta

from harness import bumped, sync_lines

try:
    from dateutil.rrule import rrulestr
except ImportError:
    with open(os.environ["SKIP_FILE"], "w") as skip:
        skip.write("dateutil isn't installed")
    sys.exit(0)

NOW = datetime(2026, 1, 1)
TODAY = f"{NOW:%Y-%m-%d}"
END = datetime(2027, 1, 1)
DAYS = ["MO", "TU", "WE", "TH", "FR", "SA", "SU"]
rng = random.Random(1)


def some(items):
    return ",".join(str(item) for item in rng.sample(items, rng.randint(1, 3)))


def random_rule():
    frequency = rng.choice(["DAILY", "WEEKLY", "MONTHLY", "YEARLY"])
    parts = [f"FREQ={frequency}", f"INTERVAL={rng.randint(1, 3)}", f"WKST={rng.choice(DAYS)}"]
    is_long = frequency in ("MONTHLY", "YEARLY")
    days = rng.choice(["none", "weekdays", "nth", "month days", "positions"])
    if days == "weekdays":
        parts.append(f"BYDAY={some(DAYS)}")
    elif days == "nth" and is_long:
        parts.append(f"BYDAY={rng.choice([1, 2, 4, -1, -2])}{rng.choice(DAYS)}")
    elif days == "month days" and is_long:
        parts.append(f"BYMONTHDAY={some([1, 15, 28, -1, -3])}")
    elif days == "positions" and is_long:
        parts.append(f"BYDAY={some(DAYS)};BYSETPOS={some([1, 2, -1])}")
    if frequency == "YEARLY" and rng.random() < 0.6:
        parts.append(f"BYMONTH={some(range(1, 13))}")
    return ";".join(parts), rng.choice(["", f";COUNT={rng.randint(1, 40)}", ";UNTIL=20260715T100000"])


lines, expected = [], set()
for number in range(500):
    rule, ending = random_rule()
    # RFC 5545 only defines a series whose start fits its rule.
    start = rrulestr(rule, dtstart=datetime(2023, 1, 1, 10) + timedelta(rng.randint(0, 1100)))[0]
    if start > datetime(2026, 7, 15):
        continue
    for moment in rrulestr(rule + ending, dtstart=start).between(NOW, END):
        expected.add((f"{moment:%a} {moment.day} {moment:%b}", rule + ending, number))
    lines += ["BEGIN:VEVENT", f"UID:{number}", f"SUMMARY:{number} {rule}{ending}",
              f"DTSTART:{start:%Y%m%dT%H%M%S}", "DURATION:PT1H", f"RRULE:{rule}{ending}",
              "ATTENDEE:mailto:dana@example.com", "END:VEVENT"]

bumped(TODAY, "setup", "--executive", "ceo@example.com", "--zone", "Europe/Berlin")
sync_lines(TODAY, lines)
agenda = bumped(TODAY, "agenda", "--days", "365")
listed = re.findall(r"^(\w+ \d+ \w+) 10:00-11:00 +#\d+ (\d+) (\S+), with", agenda, re.M)
found = {(day, rule, int(number)) for day, number, rule in listed}
assert len(expected) > 1000 and len(listed) == len(found)
assert found == expected, sorted(found ^ expected)[:10]
