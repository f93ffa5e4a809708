#!/bin/sh
# Tries the built program, $PROGRAM, on real files. It runs in an empty folder.
set -eu

expect_text() {
  grep -qF -- "$1" out || { echo "expected '$1', but got: $(cat out)"; exit 1; }
}

# Writes an export with one meeting on the day $1, as if it was made at the time $2.
export_with_meeting() {
  printf '%s\r\n' BEGIN:VCALENDAR BEGIN:VEVENT UID:a SUMMARY:Budget "DTSTART:$1T100000Z" \
    DURATION:PT1H ORGANIZER:mailto:ceo@example.com ATTENDEE:mailto:dana@example.com \
    END:VEVENT END:VCALENDAR > calendar.ics
  TZ=UTC touch -t "$2" calendar.ics
}

"$PROGRAM" setup --executive ceo@example.com --zone Europe/Berlin > out
expect_text Europe/Berlin

# The meeting is long past, but only an export from after it shows that it was held.
export_with_meeting 20260203 202602020800
"$PROGRAM" sync calendar.ics > out
export_with_meeting 20260205 202602030800
"$PROGRAM" sync calendar.ics > out
expect_text '2026 11:00: a bump.'
expect_text '1 owed'
export_with_meeting 20260205 202602060800
"$PROGRAM" sync calendar.ics > out
expect_text '0 owed'
