"""What the Python scripts here share. It has no #! line, so it isn't run by itself."""
import os
import subprocess
import time


def bumped(now, *arguments):
    """Runs the built program as of `now`, says how long it took, and returns what it printed."""
    began = time.monotonic()
    command = [os.environ["PROGRAM"], "--now", now, *arguments]
    printed = subprocess.run(command, check=True, capture_output=True, text=True).stdout
    print(f"{time.monotonic() - began:.2f} s: {' '.join(arguments)}")
    return printed


def sync_lines(now, lines, *options):
    """Syncs an export that has these lines between its first and its last."""
    with open("calendar.ics", "w") as export:
        export.write("\r\n".join(["BEGIN:VCALENDAR", *lines, "END:VCALENDAR"]))
    return bumped(now, "sync", "calendar.ics", *options)
