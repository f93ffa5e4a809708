# Notes

## Rules that must always hold
1. A move that the guest asked for never counts as a bump.
2. A displaced meeting stays owed until it's held or I expressly drop it, or it's made up in a
   series that I've marked as standing. It's only made up by a later meeting of that series that was
   held with all of its guests, and comes back if that one turns out not to have been held.
3. All the offers from one run can be booked together, on the calendar as it stands. So none
   overlaps another, a booked meeting, or a fixed event at the time that the export gives it.
4. A meeting at its bump limit is never proposed for moving, whether it got there by its own bumps
   or by its bumps in a row.
5. A meeting keeps its history when it's recreated or sent again under a new identifier, and one
   postponement is counted once, however often I sync.
6. A damaged export, a crash or a second run at the same time never loses what was remembered. A
   refused export changes nothing.
7. Being booked over never counts as a bump by itself, and such a meeting is never taken as held at
   that time without my word. Being listed as double-booked makes no debt and no bump.
8. Marking, unmarking and making up never change anyone's bumps.
9. A sync never takes other people's event for someone's meeting.
10. An occurrence that's displaced by itself counts, whatever else that export does to its series.

## Other rules that a user would notice
These are the ones that neither SPEC.md nor README.md gives.

### Reading an export
- An export is taken to have been made when its file was last modified, or at `--now`.
- An export that can't be fully understood is refused, with the line. That includes a rule that
  repeats more than daily, BYWEEKNO, EXRULE, RANGE=THISANDFUTURE and an unknown time zone.
- A sync needs `--force` if five or more meetings have gone, and that's over half of the unsettled
  ones that the export should show. A series counts once.
- The check for a lower SEQUENCE, which a dry run makes too, is for each meeting that the export
  should show at another start under the same identifier, settled or not, and even if the event has
  other guests. A missing SEQUENCE is 0, and an occurrence has its exception's, or else its series'.
  A canceled event, or one that the executive has declined, gives no start. After `--force`, the
  next export is compared with the one that was forced.
- An occurrence is under the same identifier once its whole series has moved, if that keeps its UID.
  So a real export needs `--force` if moving a series drops an exception with a higher SEQUENCE.
- An event with no UID is known by its title and its start. Of two events with the same identifier
  and the same time, only the first is read.
- An exception gets the title, people, categories, length and status that it leaves out from its
  series. It's only free if it says so itself.
- An event that's marked free takes no time, unless it's a meeting or is in the category "Fixed".
- A zone that the export defines goes by that definition, even if it's named EST or GMT. If its name
  has a slash, as America/New_York does, the definition is only used if the name is unknown.
- An all-day series' EXDATE, RDATE or RECURRENCE-ID that has a time names the day that begins at
  that instant in the office's zone, if one does, and otherwise the date that's written.
- Series are known for 366 days past the latest export, and nothing is suggested beyond that. They
  still count as overlapping a meeting that's further ahead, for about the first year that it lasts.
- A guest has no email address if it's `invalid:nomail`, which `people` shows for each of them.
- An organizer is taken to be coming unless they've declined. The executive has declined an event if
  one of their addresses has, and no other organizes it or has accepted, even tentatively.
- After `setup` adds an address, the next sync stops tracking, with no move, a meeting that has no
  other guest or that the executive declined by that address. One that was owed stays so. Until that
  sync, the address is still a guest, so a move of a meeting that it organizes is the guest's.

### Which event is which meeting
- A meeting is followed by its identifier while any of its guests is left. If they're all replaced,
  it counts as deleted, and the event is a new meeting.
- A new event is a lost meeting if it has the same title and all of its guests, or exactly its
  guests and a title that has only gained or only lost words. Case, punctuation, the words' order
  and words such as "rescheduled" are ignored. The nearest in time wins. An event that was already
  known never does, and a series' occurrence only replaces a meeting at its own time, or one that
  went in the same export and not as a single occurrence.
- If meetings that went in one export compete for an event, one with its title comes before one
  that's reworded, then the nearest in time, and then the earliest. Those that went before come
  after them, by number. A series' occurrences choose in order, so just its next one competes.
- A series that keeps its UID keeps its occurrences, under any title and with any of their guests.
  Each takes the one that's nearest to its regular time, in order, and another meeting can only have
  one that's left over at its own time. If the UID now has too few, as when it stays with just the
  later part of a series, the earlier ones may take nearer look-alikes.
- When a sync would leave a booked meeting owed with its time passed, it looks for a look-alike that
  was sent again, after every other match. That has to be new in the export, start at or after the
  old event's end, and not be a series' occurrence. If it would leave the meeting the same way, the
  search goes on from there, after the other meetings'. The move is the guest's if the old event has
  its old start and they've all declined it. The old event is no new meeting, unless it's later
  given a time that ends after the previous export.
- `link` hands the new booking's own limit, and a `guest-asked --next` for it, to the meeting.

### Bumps, and whose move it is
- A meeting's time is its start, and a move to an earlier one isn't a bump.
- Booking a deleted meeting again is part of the same bump, and undoes it if the time is no later.
- A meeting that's moved twice between two syncs has one move, from where the last export had it to
  its last event. That includes one that's moved, booked over there and sent again.
- A move is the guest's if a guest organizes the meeting, if every guest had declined the old time,
  or if the assistant says so, before the move or after it. The executive's declining, and `missed`,
  are bumps even if a guest is the organizer.
- If the first export to show a meeting canceled has it at its old start, with every guest that it
  had as declined, the move is the guest's. That includes an occurrence that's canceled by itself or
  with its series, and a meeting that's recreated. If its time had passed, that export still decides
  for the move that's recorded later.
- A decline that first shows on an event that has moved, or after its cancellation, excuses nothing.
  Nor does a canceled event whose start can't be read, which doesn't stop the sync. A canceled
  exception with no start has its regular one, and a series' past occurrences aren't looked at.
- A `guest-asked --next` stands until it's undone, or the meeting is moved, taken off or booked
  again, by a sync or by `link`. It doesn't excuse a deletion that came before it.
- `missed` doesn't stand if the event is then made to end after the previous export. It's taken as
  put back and run late, so the bump is undone and it can be held.
- A guest who's taken off a meeting keeps their bumps.

### Changes to a series
- Moving or deleting a whole series displaces only the first unsettled occurrence affected, and any
  that were already owed. The rest keep their numbers and limits as it moves, and one that was
  already skipped stays so.
- If a series is moved, split or recreated in the export that displaces an occurrence by itself, the
  occurrences are matched first, as if there were no exceptions. That one then has one move, from
  where the last export had it. If it's the first that the series' move affects, it answers for that
  too, unless it already had a time of its own.
- An occurrence that ends up no later than the last export had it is neither bumped nor owed for
  that, as when its series goes from 10:00 to 09:00 in the export that puts it off to 09:30.
- An occurrence that loses all of its guests, or is made all-day or of no length, is deleted by
  itself, unless it just has its series' guests before and after.
- A series has no limit. Each occurrence has its own, so a series that has been moved three times
  can still have its next occurrence proposed for moving, unless it's a standing meeting.

### Held and booked over
- What *overlaps* a meeting is another fixed event, or another meeting that its guests haven't all
  declined. Touching ends don't overlap.
- A meeting was held if an export that was made at or after its end still shows it, and it wasn't
  booked over. One that its guests have all declined is neither held nor booked over.
- A meeting that isn't yet owed or settled is booked over if some export showed it at its present
  start with nothing overlapping it, and the first export made at or after its end shows something
  that does. That can come of making it longer. It isn't taken as held while it has that start.
- A meeting that was already owed stays so if anything overlaps it at its end, even if it never had
  that time to itself. A fixed event with its own title and time, or an event with its identifier,
  doesn't count for that, though either can book a meeting over.
- With `--starts`, an earlier meeting is taken as held, unless it was owed, or the last export that
  showed it has it booked over.
- `--starts` leaves out a series' occurrence too. Its rule is still in the export, but what was
  booked over it may not be. So on those days the export can show that something overlaps it, but
  not that an overlap has gone, or that one that was moved or taken off is back at its regular time.
- A held or dropped meeting is owed again if its event is moved later. So is one that was held in
  the week before the previous export, if it's deleted or declined, and then recreated.

### Offers and emergencies
- An hour's risk is the share of its meetings that were bumped, pulled toward the calendar's overall
  rate while there are few. A slot has the risk of its worst hour.
- Suggestions start tomorrow, within working hours, and never at a time that the meeting has already
  lost. The lowest risk wins, with each day's wait counted as one more percent. The most bumped
  meeting picks first, after an emergency too, and a meeting's choices are on different days.
- Suggestions aren't reserved, so separate runs may offer the same slot.
- A meeting that has begun is never proposed for moving. It has if its start is before now, or
  before the latest export.
- The harm of moving a meeting is 10, plus 20 for each of its bumps, 10 for under a day's notice, 5
  for each bump of its most bumped guest, and 2 for each guest. It's 1 if they've all declined.
  If an emergency displaces several, their harms add up.

### Double-booked meetings
- A meeting is double-booked if it's booked and unsettled, starts by the last day that's searched,
  and has something overlapping it in the latest export. It has to be owed or have had that start to
  itself in some export, and not be fixed or declined by all of its guests.
- It takes its turn among the debts, and its offers follow their rules. Its own time stays taken. A
  standing meeting's occurrence is listed by itself, with its offers bounded as in an emergency.
- The last day that's searched needn't be a working day, and is no later than the one on which the
  366 days run out. So with no export, or one that's older than that, nothing is double-booked.
- After a `link`, a meeting is judged by its new time at once. If that ends over 366 days ahead,
  it's only sure to be judged rightly from the next sync.

### Standing meetings
- `standing` is refused for a meeting that's in no series. Everything below but a series' membership
  is for marked series only.
- An occurrence stays in its series when it's recreated or linked. A meeting that's in no series
  joins that of the occurrence that becomes its booking.
- A series keeps its mark and its history under a new identifier, if a sync recognizes one of its
  occurrences as an occurrence there, other than one that was deleted or declined by itself. Two
  series never become one: a new identifier goes to the one with the most occurrences under it.
- An occurrence's *place* is the start that it has, or last had. It *covers* another of its series
  if it has a later place and all of that one's guests, going by the addresses that are invited.
- A debt that's made up is settled, and takes no look-alike. It's owed again once no held occurrence
  covers it, its series is unmarked, or its own event is booked again.
- `reopen` makes one that was made up a debt of its own for good. That's never made up, and is
  offered slots like any other meeting. On one that was held or dropped it only undoes that, so a
  later occurrence may make the debt up at once.
- A command says "Made up by #5." when it makes one up, or changes which occurrence does, and "Owed
  again." when it brings one back. That goes for the meeting that the command names too.
- An unsettled occurrence's *bumps in a row* are its own, and those of the rest of its series,
  dropped or not, from starts before its place and after that of the last held one before it. They
  decide its limit, its harm of 20 a bump and its turn for a slot, and nothing else.
- An occurrence's *next* is the earliest unsettled one that covers it, is booked for a time that
  hadn't passed by the latest export, and isn't declined by all of its guests.
- `suggest` lists the debts with the same series, guests and next once, as the one with the latest
  place, or the highest number in a tie, and offers none of the times that they lost. Two or more
  are only offered days after all of their places.
- An occurrence's offers, in an emergency too, are on days before its next's, and after that of the
  last one before its own place that's held or still to come, which means unsettled and booked for a
  time that hadn't passed. It's left for its next if that's owed itself, or if no slot fits.
- An occurrence can be left for a next that the same emergency moves, or that's double-booked, since
  that one is still booked. "Leave it for" gives its present time, and it has its own offers.
