# Reviews

## 2027-01-09, of 804585a

I read the code, and ran the built program on handwritten exports. I tried changes to series, alone
and two in one export; double-booking with limits and `link`; Outlook's zones and clock changes; the
years 1 and 9999; text that looks like iCalendar; exports that were doubled, piped or cut short; a
ledger that was linked, cut at each byte or changed by 40 runs at once; and 30 daily series (5 s at
worst). I saw no panic, and no offer overlapped another. The new listing kept to its ticket.

Each case starts from `setup --executive maria@example.com --zone UTC`, and is synced with `--now`
on Mon 2 Mar 2026 unless it says otherwise. Maria organizes every meeting. **S** is Dana's series
"1:1", with `UID:s`, `DTSTART:20260303T100000`, `DTEND:20260303T110000` and
`RRULE:FREQ=WEEKLY;COUNT=4`. Syncing it gives #1 to #4, on 3, 10, 17 and 24 March.

### Bugs, worst first

**1. If a series moves, an occurrence that's deleted in the same export is never owed, and a pinned
one can be proposed for moving.**
- Input: sync S, and run `limit 4 0`. Sync S at 09:30-10:30, with `SEQUENCE:1` and
  `EXDATE:20260317T093000`. Run `owed`, and `emergency --at 2026-03-24T09:30`.
- Right: 17 March is owed, with a bump, and the emergency is refused because 24 March is pinned.
  That's rules 2 and 4, and "Occurrences that are moved or deleted one by one each count". It's also
  what happens if the two changes come in two syncs.
- Seen: "Nobody is owed a meeting." 24 March has become #3, and #4 is "no longer tracked". The
  emergency says "Take Tue 24 Mar 09:30-10:30, and move: #3". In an endless series, each later
  occurrence takes the number and the limit of the one before it.
- Likewise, if the 17th is put off to the 19th by an exception in that export, there's no bump or
  debt. And if the EXDATE is for 3 March, the regular meeting on the 10th ends that debt, though the
  series isn't standing.

**2. Of two occurrences that are displaced one by one in the same export, the second can be lost.**
- Input: sync S. Sync it again with two exceptions at their regular times:
  `RECURRENCE-ID:20260310T100000` with Eli as its only attendee, and `RECURRENCE-ID:20260324T100000`
  with Tom.
- Right: #2 and #4 are both owed, and Dana has 2 bumps, as she does if they come in two syncs.
  NOTES.md says that replacing all the guests counts as deleting, and that each such one counts.
- Seen: only #2 is reported, and Dana has 1 bump. #4 is "no longer tracked, never bumped".
- The same goes if the two exceptions have no guest left. It also goes if S is split, with `COUNT=1`
  and a new UID from 10 March at the same hour, and the new series has EXDATEs for the 17th and the
  24th. Only the 17th is owed.

**3. Guests with no email address are taken as one person, so one's meeting ends another's debt.**
- Input: sync "Interview" on 3 March, with `ATTENDEE;CN="Dana":invalid:nomail`, which is how some
  calendars write a guest who has only a name. Sync without it. On the 3rd and again on the 5th,
  sync an "Interview" on 4 March with a new UID and `ATTENDEE;CN="Eli":invalid:nomail`.
- Right: Dana is still owed (rule 2), and Eli's is a new meeting. Refusing the export would do too.
- Seen: "#1 Interview, with Eli", "Booked again", and then "Held". Nobody is owed.

**4. Moving a whole series earlier can count as a bump.**
- Input: sync S, but starting on Fri 13 March. Sync it starting on Mon 9 March, with `SEQUENCE:1`.
  All four meetings are now four days earlier, under the same UID.
- Right: no bump and no debt, since "A move to an earlier time isn't a bump". NOTES.md's "nearest in
  time wins" gives what's seen, but nobody was put off.
- Seen: "Moved from Fri 13 Mar 10:00 to Mon 16 Mar 10:00: a bump.", and Dana is owed. The last
  occurrence, #4, becomes the first, on 9 March.

**5. An all-day series' EXDATE in UTC frees the wrong day.**
- Input: with `--zone Europe/Berlin`, sync "Out", with no guests, `DTSTART;VALUE=DATE:20260304`,
  `RRULE:FREQ=DAILY;COUNT=3` and `EXDATE:20260304T230000Z`. That instant is when 5 March begins
  there. Run `emergency --at 2026-03-04T10:00`.
- Right: 4 March is fixed, and 5 March is free. An EXDATE with a time is irregular here, so refusing
  the export would do too.
- Seen: "Wed 4 Mar 10:00-11:00 is free", and the 5th is fixed. `suggest` offers the 4th too, against
  rule 3.

### For the owner to decide
I tried these gaps. Most are deliberate, and README.md or NOTES.md names them, but each could hurt.
- **A new invitation that's sent before the old time is over can become impossible to link.** That's
  likelier now that `suggest` lists double-booked meetings. If the old event stays, `suggest` goes
  on offering times, and `link` is refused until the old time has passed. If the new event is moved
  by then, `link` is refused for good. One meeting is then two debts, with separate limits.
- A series that's moved an hour earlier, and is also renamed or loses a guest, gets a bump and a
  debt that needs a new time, though its UID is the same. A single meeting is followed.
- A debt can end at a meeting that its guest declined, if another guest didn't. That goes for making
  up too, though rule 9 says "held with all of its guests".
- A meeting that was booked and then booked over between two syncs is never listed as double-booked,
  and is taken as held.
- A meeting that its guests all declined, and that's left on the calendar, is never owed. `show`
  still says that it's booked, after its time.
- `emergency` says "Leave it for" the next of a standing occurrence that's three weeks off, though
  the days around it are free. They're past the 14 that are searched, and it doesn't suggest
  `--days`.
- A fresh copy of an old export with no SEQUENCE makes one postponement two bumps. Changing `--zone`
  from UTC to New York bumps every meeting whose time has no zone.
- A ledger with one bit changed was read without complaint in 58% of about 9,600 tries. One that was
  cut short was always refused.
