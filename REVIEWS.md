# Reviews

## 2027-01-09, of 804585a

I read the code, and ran the built program on handwritten exports. I tried changes to series, alone
and two in one export; double-booking with limits and `link`; Outlook's zones and clock changes; the
years 1 and 9999; text that looks like iCalendar; exports that were doubled, piped or cut short; a
ledger that was linked, cut at each byte or changed by 40 runs at once; and 30 daily series (5 s at
worst). I saw no panic, and no offer overlapped another. The new listing kept to its ticket.

Each case starts from `setup --executive maria@example.com --zone UTC`, and is synced with `--now`
on Mon 2 Mar 2026 unless it says otherwise. Maria organizes every meeting. **S** is Dana's series
"1:1", with `UID:s`, `DTSTART:20260303T100000`, `DTEND:20260303T110000` and
`RRULE:FREQ=WEEKLY;COUNT=4`. Syncing it gives #1 to #4, on 3, 10, 17 and 24 March.

### Bugs, worst first

**4. Moving a whole series earlier can count as a bump.**
- Input: sync S, but starting on Fri 13 March. Sync it starting on Mon 9 March, with `SEQUENCE:1`.
  All four meetings are now four days earlier, under the same UID.
- Right: no bump and no debt, since "A move to an earlier time isn't a bump". NOTES.md's "nearest in
  time wins" gives what's seen, but nobody was put off.
- Seen: "Moved from Fri 13 Mar 10:00 to Mon 16 Mar 10:00: a bump.", and Dana is owed. The last
  occurrence, #4, becomes the first, on 9 March.

### For the owner to decide
I tried these gaps. Most are deliberate, and README.md or NOTES.md names them, but each could hurt.
- **A new invitation that's sent before the old time is over can become impossible to link.** That's
  likelier now that `suggest` lists double-booked meetings. If the old event stays, `suggest` goes
  on offering times, and `link` is refused until the old time has passed. If the new event is moved
  by then, `link` is refused for good. One meeting is then two debts, with separate limits.
- A debt can end at a meeting that its guest declined, if another guest didn't. That goes for making
  up too, though rule 9 says "held with all of its guests".
- A meeting that was booked and then booked over between two syncs is never listed as double-booked,
  and is taken as held.
- A meeting that its guests all declined, and that's left on the calendar, is never owed. `show`
  still says that it's booked, after its time.
- `emergency` says "Leave it for" the next of a standing occurrence that's three weeks off, though
  the days around it are free. They're past the 14 that are searched, and it doesn't suggest
  `--days`.
- A fresh copy of an old export with no SEQUENCE makes one postponement two bumps. Changing `--zone`
  from UTC to New York bumps every meeting whose time has no zone.
- A ledger with one bit changed was read without complaint in 58% of about 9,600 tries. One that was
  cut short was always refused.

## 2027-01-09, of d6a47cd

I read the code, and looked where the review above didn't. I tried look-alikes that compete for one
event; changes to meetings that are already held or dropped; series that are declined, cut back or
brought back; zone names; alarms; a private ledger and a failed write; and 32,000 events, 3,000
ended series and 1,000 guests (under 1 s each). I also ran 1,500 drawn histories, with corrections,
repeated syncs and garbled exports, about half of them begun by one of three older builds. I saw no
panic, no repeat that changed a listing, and no history lost in an upgrade.

The setup and **S** are as above, and the bugs' numbers go on from there. **R** is Dana's "Review",
with `UID:a`, on 3 March at 10:00-11:00.

### Bugs, worst first

**8. A meeting that was held, and is still on the calendar, is bumped and owed again.**
- Input: sync R on 2 and 4 March, so it's held. On the 5th, sync it with `RRULE:FREQ=WEEKLY;COUNT=4`
  added, and a new "Review prep" with Dana on 9 March.
- Right: #1 stays held, and the prep is a new meeting, as it is without the RRULE. NOTES.md only
  brings a held meeting back if it's moved later, or "deleted or declined, and then recreated".
- Seen: "#1 Review prep", "Moved from Tue 3 Mar 10:00 to Mon 9 Mar 10:00: a bump.", and Dana is
  owed.
- The same goes if R only gets a new UID, as when a calendar is imported again, and Dana's next
  "Review" is booked. The look-alike needn't come in the same export.

**9. A series that's deleted, and recreated in a later export, loses its occurrences' limits.**
- Input: sync S, and run `limit 3 0`. Sync without it. Sync S with `UID:t`, at the same times. Run
  `emergency --at 2026-03-17T10:00`.
- Right: it's refused, as it is if S comes back with `UID:s`. That's rules 4 and 5, and an
  occurrence "replaces a meeting at its own time".
- Seen: only #1 is recognized, and the rest are "3 new meetings". The emergency says "Take Tue 17
  Mar 10:00-11:00, and move: #6".

**10. Declining a whole series is one more bump for each occurrence that was ever edited.**
- Input: sync S with two exceptions, for 10 and 17 March, that keep their times, have another title
  and name no people. Sync it again with `ATTENDEE;PARTSTAT=DECLINED:mailto:maria@example.com` added
  to the series alone.
- Right: one bump and one debt, since nothing was declined one by one. That's what happens without
  the exceptions, or with them if the series is canceled.
- Seen: #1, #2 and #3 are each "Taken off", and Dana has 3 bumps and 3 debts.

**11. A series that's moved to a weekday that it once had is taken as deleted.**
- Input: sync S with `RRULE:FREQ=WEEKLY;UNTIL=20260401T000000Z;BYDAY=TU,TH`. Sync it from 5 March
  with `BYDAY=TH`, and run `drop 1`. Sync that again on the 9th, and then from 3 March with
  `BYDAY=TU`.
- Right: "Moved from Thu 12 Mar 10:00 to Tue 10 Mar 10:00: not a bump.", as for a series that never
  had Tuesdays.
- Seen: "Taken off Thu 12 Mar 10:00: a bump." `suggest` offers it new times, though it's booked for
  the 10th.

**12. Putting a deleted meeting back doesn't undo its bump, if it was dropped in between.**
- Input: sync R, sync without it, run `drop 1`, and sync R again. Run `show 1`.
- Right: "never bumped", as without the `drop`. Booking a deleted meeting again "undoes it if the
  time is no later".
- Seen: "Now booked for Tue 3 Mar 10:00-11:00, bumped once."

### For the owner to decide
I tried these too. None is in the list above.
- **A mistyped `link` can't be undone.** It takes a meeting with quite other guests, without asking.
  Dana's debt becomes Eli's meeting and ends with it, and `reopen` then makes Eli owed.
- **A meeting that was deleted can be taken as held, so its guest is never owed.** One way is to
  sync a fresh copy of an old export after the meeting's time, which the next real export doesn't
  mend. The other is to use `--starts` for a later day than the meeting's.
- A 15-minute "Prep for budget review" ends the same guest's debt for an hour's "Budget review". And
  all titles with no letters or digits are alike, such as emoji, or Cyrillic that isn't in UTF-8.
- `setup --assistant` replaces the list. Naming a second assistant alone makes the first a guest, so
  moves of what they organize become "the guest asked". So do Maria's, if her calendar writes her as
  `ORGANIZER:invalid:nomail`, which `setup` won't take as an address.
- If a yearly series is put off to just past the 366 days, it's "Taken off" and offered tomorrow.
  Its new date later becomes another meeting, and the debt stays. Removing an exception that's past
  the 366 days is a bump too, though the occurrence is still there.
- Deleting a series is no bump at all if the guest had declined just its next occurrence.
- One unsupported event, even from 2015, stops every sync, in spite of `--force` and `--starts`. Nor
  does `--force` take a file that's dated before the last, though its help says "looks older".
- `emergency` moves a live meeting rather than a larger one that was dropped but is still booked.
- `reopen` after a mistaken `drop` leaves a meeting owed, though it was never displaced.
- A meeting with no end or length isn't tracked, and nothing says so. One that's longer than the
  working day is told to "Try more --days.", even at 366.
