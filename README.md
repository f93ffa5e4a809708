# bumped

`bumped` is a command for an executive assistant who moves meetings all day, and can lose track of
someone who has been put off four times. Give it each new export of the calendar (an iCalendar
`.ics` file), and it remembers who has been put off and which hours of the week get overrun. It then
suggests new times that are likely to hold, and what to move for an emergency. It only advises, and
never changes the calendar.

- A **bump** is one time that your office put a meeting off, by moving it later, deleting it,
  canceling it or declining it. A move that the guest asked for is never a bump.
- A **debt** is a meeting that was put off, by either side, and still has to happen. It's *owed*
  until it's held or you drop it, even once it has a new time.
- A meeting that has reached its **bump limit** is never proposed for moving again. The limit is
  three, unless you set another.

## The daily round

Build the program with `stet build -o tmp/bumped`, and put that on your PATH. You can run this
example from the project's folder, since demo/ has three mornings' exports. They're from the past,
so the commands have `--now`, which you don't need for a fresh export.

First say whose calendar it is. The first export is only a starting point.

    $ bumped setup --executive maria@example.com --zone America/New_York --bump-limit 2
    Executive:  maria@example.com
    Assistants: none
    Time zone:  America/New_York
    Hours:      09:00-17:00 on mon, tue, wed, thu, fri
    Bump limit: 2
    $ bumped sync demo/monday.ics --now 2026-11-02T08:00
    Export of Mon 2 Nov 08:00: 12 new meetings, 0 owed.

Each morning, export the calendar and `sync` it, to see what has changed since the last time.

    $ bumped sync demo/tuesday.ics --now 2026-11-03T08:00
    #2 Budget review, with Dana Lee
      Moved from Mon 2 Nov 15:00 to Tue 3 Nov 10:00: a bump.
    #3 Career chat, with Eli Park
      Taken off Tue 3 Nov 15:00: a bump.
    Export of Tue 3 Nov 08:00: 0 new meetings, 2 owed.
    $ bumped sync demo/wednesday.ics --now 2026-11-04T08:00
    #2 Rescheduled: Budget review, with Dana Lee
      Moved from Tue 3 Nov 10:00 to Thu 5 Nov 10:00: a bump.
      It was recreated under a new identifier.
      It has now been bumped 2 times (at its limit).
    Export of Wed 4 Nov 08:00: 0 new meetings, 2 owed.

Then `owed` lists the debts, and `suggest` offers times to those that need one. Book one of the
offers in the calendar, and the next sync will notice it.

    $ bumped owed --now 2026-11-04T08:00
    #2 Rescheduled: Budget review, with Dana Lee
      First due Mon 2 Nov 15:00, bumped 2 times (at its limit), booked again for Thu 5 Nov 10:00-11:00.
    #3 Career chat, with Eli Park
      First due Tue 3 Nov 15:00, bumped once, needs a new time.
    $ bumped suggest --now 2026-11-04T08:00
    #3 Career chat, with Eli Park, bumped once
      Offer Thu 5 Nov 13:00-13:30 (28% risk of a bump)
      Offer Fri 6 Nov 09:00-09:30 (28% risk of a bump)
    This goes by the export of Wed 4 Nov 08:00.

On Thursday, an emergency needs an hour before noon. The board call at 09:00 is fixed, and Dana's
review at 10:00 is at its limit, so the vendor is the one to move.

    $ bumped emergency --by 2026-11-05T12:00 --now 2026-11-05T08:00
    Take Thu 5 Nov 11:00-12:00, and move:
    #5 Vendor intro, with Tom Weber
      Now Thu 5 Nov 11:00-12:00, never bumped, under a day's notice.
      Offer Fri 6 Nov 09:00-10:00 (28% risk of a bump)
      Offer Mon 9 Nov 10:00-11:00 (28% risk of a bump)
    This goes by the export of Wed 4 Nov 08:00.

## Commands

Everything is kept in the *ledger*, which is `bumped.ledger` in the current folder, or the file that
`--ledger` names. N is a meeting's number, as the listings show it. Every command has `--help`.

| Command | What it does |
|-|-|
| `setup` | Sets the executive's and the assistants' addresses, the time zone, the working hours and the bump limit |
| `sync FILE` | Compares an export with the last one. Add `--starts DATE` if it leaves out earlier days, `--dry-run` to save nothing, or `--force` to take one that looks old or mostly empty |
| `owed`, `people` | List the meetings that are owed, and each guest's bumps |
| `agenda`, `show N` | List the coming meetings, and one meeting's history |
| `hours` | Shows the chance of a bump in each hour of the week |
| `suggest` | Offers slots to the owed meetings that have no time, and to those that are double-booked |
| `emergency` | Makes room `--at` a time or `--by` a deadline, for `--length` |
| `guest-asked N` | Says that the guest asked for the latest move, or with `--next` for the coming one |
| `held N`, `drop N` | End a debt, and `reopen N` undoes that |
| `missed N` | Says that a meeting stayed on the calendar but didn't take place |
| `link N M` | Says that M is the new booking of N, if that wasn't recognized |
| `limit N BUMPS` | Gives one meeting a limit of its own. With 0, it's never proposed for moving |
| `standing N` | Marks N's series as a standing meeting. `--undo` unmarks it |

It exits with 1 if a command is refused, which changes nothing, and with 2 for a bad command line.
After changing an address with `setup`, sync the last export again before the next one.

## How it reads the calendar

[NOTES.md](NOTES.md) has the finer points of these rules.

**Meetings and fixed events.** A meeting is a timed event with a guest. Rooms, the executive and the
assistants aren't guests. The fixed events, which every offer and emergency keeps clear of, are busy
events with no guest, busy all-day events, meetings that a guest organizes, and anything in the
category "Fixed".

**Double-booked meetings.** If you book something on top of a meeting, `suggest` lists that meeting
among the debts until it begins. One that's at its bump limit is offered no time, so raise its
`limit` if you want offers for it after all.

**Meetings that were booked over.** A meeting is normally taken as held once an export shows it in
the past. But if it had its time to itself, and is overlapped when that time is over, it's *booked
over*, and becomes owed with no bump. `held` or `drop` ends that debt, and `missed` or a move to a
later time makes one bump.

**Standing meetings.** If a weekly 1:1 is skipped three times, the guest is owed three meetings.
`standing N` is your word that a later occurrence will do, for N's whole series, past included. A
debt that needs a time is then *made up* by the earliest later occurrence that's held with all of
its guests, and `suggest` offers one time for several such debts. An occurrence also counts its
series' *bumps in a row* toward its limit, as in "never bumped, after 3 in its series".

## Known limits

An export doesn't say what was done to the calendar, so when a meeting's identifier has gone, a sync
takes it to be a *look-alike*: a new event with its guests and much the same title. To leave less to
guess, make one change, sync, and then make the next. `sync --dry-run` shows what it would make of a
file. Where it has counted a bump for nothing, `guest-asked N` takes the bump back, though it's then
shown as the guest's move, and `drop N` ends the debt.

**A bump or a debt can be counted for nothing.**
- A weekly series that's moved four days earlier is a bump. Any move of four days or more can be
  lined up a week out, along with an occurrence that's deleted or put off in that export. Move the
  series by three days at most between syncs.
- A held meeting that's made recurring, or gets a new identifier, is bumped and owed again when a
  look-alike is booked in the next week or so. Use `guest-asked`, and the debt ends when the
  look-alike is held.
- Declining a series is a bump for each occurrence that was ever edited, besides the one for the
  series. Use `guest-asked` and `drop` on the extra ones.
- A series that's moved to a weekday that it once had can be taken as deleted. Find the new time's
  number with `agenda`, and `link` the debt to it.
- Putting back a meeting that was dropped doesn't undo its bump. `reopen` it before that sync.
- Changing `--zone` moves every meeting whose time has no zone in the export. The next sync counts
  each as a move, and as a bump if that makes it later. So set the zone before the first sync.

**A debt can be lost.**
- A mistyped `link` gives the debt to someone else's meeting, and can't be undone. Check both
  numbers with `show` first, or keep a copy of the ledger.
- A "Prep for budget review" with the same guests is taken as the missing "Budget review". Give it
  an unrelated title, or `reopen` the debt once the prep has been held.
- A fresh copy of an old export can show a deleted meeting as held. Use `missed` on it.
- A `--starts` that's later than a deleted meeting's day makes it held too. Export from the day of
  the last sync, or use `missed`.
- A meeting can be held without the guest who was owed, if they declined and another guest didn't.
  That can make up a standing meeting's debt too. Use `reopen`. A guest who's taken off an owed
  meeting is no longer owed if another stays, so book them a meeting of their own.
- An overlapped meeting is still taken as held if no export showed it with its time to itself, or if
  the overlap has gone again. Use `missed` if it didn't take place.

**A meeting can be parted from its history.**
- A series that's deleted, and recreated in a later export, loses its occurrences' limits. Do both
  between the same two syncs, or set each `limit` again.
- A new invitation that's synced before the old time is over counts as another meeting, and can't be
  linked while the old event is still to come. Delete the old event, sync, and `link` them. Once the
  new one has moved, it can't be linked at all, so `drop` the old one, whose bumps stay behind.
- Look-alikes go to the nearest meeting. So if you delete Ivy's review on the 24th, and put off her
  other one to the 23rd as a new event, it's read the other way round. Sync between the two.
- A series that isn't recognized under a new identifier is a new series, even if you `link` an
  occurrence to it. Mark it with `standing` too.
- Guests with no email address are told apart by name, ignoring case. Two with the same name, or
  none, are one person, and one whose name is changed is a new guest. Keep their names distinct.

**An old export isn't always noticed.** Syncing one moves meetings back, and the next real export
bumps them again. `sync` refuses a file that's dated before the last, or that moves a meeting and
lowers its SEQUENCE, which calendars raise with each move. Always export afresh, since a copy with a
fresh date gets through if all that has happened since is that:
- Meetings were added, deleted, canceled, declined or put back.
- Meetings were recreated under new identifiers, or moved with no UID or no rise in SEQUENCE.
- Meetings were moved, but were over by the last export, or are on days that `--starts` leaves out.
- A whole series was moved, and was also given to other people or was over by the last export.

## Upgrading

A ledger from an older build opens as it is, though older builds can't read it once it's saved
again. **After upgrading, sync the last export again before the next one.** Depending on its age,
an old ledger may lack some of what's kept now:
- Until that sync, it doesn't know which occurrences were already skipped. It may have no SEQUENCE
  by which to notice an old export, and then takes a meeting as fixed if a fixed event has its title
  and time.
- It may have misread times in a zone such as `EST`, and that sync counts each as a move. Summer
  time makes them earlier, so that's no bump.
- It kept only a meeting's first guest with no email address, so the earlier bumps and debts are
  theirs alone.
- It opens with no series marked, and each meeting in its present event's series. So an occurrence
  that had been recreated as a single event is in none.
- It only knows the overlaps that its last export showed of the future. A meeting that was clear
  there has had its time to itself, and one that was already overlapped is taken as held.

## What's proved, and what's only tested

The numbers are those of the rules in [NOTES.md](NOTES.md). The proofs hold for every ledger, and
for every export once it has been read, but say nothing of a run that crashes.

**All of the proofs rest on these jobs, which are only tested,** and many of the known limits come
from them:
- Reading an export, which includes its time zones, what's fixed and who has declined. Repeat rules
  are compared with Python's dateutil. No sample came from a real calendar service.
- Deciding which event is which meeting, and which series it's in.
- Deciding whether an occurrence changed by itself (10). When a whole series changes, its later
  occurrences *go along* with no bump or debt, and rules 1 and 2 below leave those out.
- Setting aside, before a sync, the meetings that were misread before `setup` had an address, and a
  series' regular times on days that `--starts` leaves out. What's said of a sync starts from there.
- Reading the command line, handing a sync the saved ledger, and putting results into words.

**A guest's move is no bump (1).** It's proved that a sync, `missed` or `link` adds at most one bump
to a meeting, and none if the move is known to be the guest's. Otherwise a sync does count a
postponement, or an unsettled meeting's deletion. `guest-asked` stops the move that it names from
counting. It's only tested that `people`, `hours` and the harm score leave a guest's moves out, and
that a decline is heeded if it first shows on the old event of a meeting that was sent again.

**A displaced meeting stays owed (2, 9).** It's proved that a sync leaves each unsettled meeting
that the export should show booked no later, owed, held or made up, and only matches it with an
event that has one of its guests. A debt only ends by `held`, `drop` or `link`, by being made up, or
when an export shows the meeting as held, as NOTES.md defines that.

**Offers can be booked (3), and a meeting at its limit stays (4).** It's proved that one run's
offers overlap no other offer, fixed event or booked meeting, nor the emergency. No meeting is
proposed for moving if it's at its limit, has begun or is noted as fixed. `suggest` lists just the
debts that need a time and the meetings that the ledger shows as double-booked, and an emergency
gets the lowest harm score of the slots that are tried. The risk and harm scores, the hours and days
that are searched, and the order in which meetings choose are only tested.

**History is kept, and counted once (5).** It's proved that a sync keeps a meeting's own limit and
earlier bumps, except that of a deletion which is booked again for no later a time. Taking the same
events in twice running records no further move. SEQUENCE is checked on every sync without
`--force`. Comparing it is only tested, and so is repeating a whole `sync` of the same file.

**Nothing that was remembered is lost (6).** It's proved that what's saved reads back the same, that
a dry run saves nothing, and that a refused export changes nothing. Noticing a damaged or mostly
empty export, opening old ledgers, and surviving a crash, a full disk or two runs at once are only
tested.

**Being booked over is no bump (7).** It's proved that a sync adds no bump to a meeting that keeps
its start, and never takes one as held where it was found to be booked over, and that `suggest`
saves nothing. Finding the meetings that are booked over or double-booked is only tested.

**Standing meetings (2, 8).** It's proved that a debt that needs a time is made up just when a later
occurrence of its marked series is held with all of its guests invited, unless `reopen` has made it
a debt of its own. Marking and making up change nobody's bumps. It's only tested that debts which
could share a new time always do.

The command line's values, and any index or sum that the compiler couldn't show to be in range, are
checked as the program runs. If such a check fails, the run stops and saves nothing.

## Working on it

`stet prove --thorough` proves the claims, and `stet test --thorough --scripts` runs the tests. To
follow one sync, start at `sync` in src/syncing.stet. `suggest` and `emergency` start in
src/planning.stet. The tests of whole commands are in src/end_to_end/, by subject.
