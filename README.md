# bumped

For an executive assistant who moves meetings all day. Give it each new export of the calendar
(an iCalendar `.ics` file), and it remembers who has been put off and how often, who is still owed
a meeting, and which hours of the week get overrun. Then it suggests new times that are likely to
hold, and what to move for an emergency. It only advises, and never changes the calendar.

## Try it

Build it with `stet build -o tmp/bumped`, and put that on your PATH. demo/ has three mornings'
exports. They're from the past, hence `--now`, which you don't need for a fresh export.

    bumped setup --executive maria@example.com --zone America/New_York --bump-limit 2
    bumped sync demo/monday.ics --now 2026-11-02T08:00
    bumped sync demo/tuesday.ics --now 2026-11-03T08:00
    bumped sync demo/wednesday.ics --now 2026-11-04T08:00
    bumped people
    bumped suggest --now 2026-11-04T08:00
    bumped emergency --by 2026-11-05T12:00 --now 2026-11-05T08:00

By Wednesday, Dana's review has been bumped twice, once under a new identifier, and Eli's chat has
been deleted. Thursday morning has a board call, Dana at her limit and a vendor, so the last prints:

    Take Thu 5 Nov 11:00-12:00, and move:
    #5 Vendor intro, with Tom Weber
      Now Thu 5 Nov 11:00-12:00, never bumped, under a day's notice.
      Offer Fri 6 Nov 09:00-10:00 (28% risk of a bump)
      Offer Mon 9 Nov 10:00-11:00 (28% risk of a bump)
    This goes by the export of Wed 4 Nov 08:00.

## Commands

Everything is kept in `bumped.ledger` in the current folder, or the file that `--ledger` names.
N is a meeting's number, as the listings show it. Every command has `--help`.

| Command | What it does |
|-|-|
| `setup` | Sets the executive's and the assistants' addresses, the time zone, the working hours and the bump limit |
| `sync FILE` | Compares an export with the last one. Add `--starts DATE` if it leaves out earlier days, `--dry-run` to save nothing, or `--force` to take one that looks old or mostly empty |
| `owed`, `people` | List the meetings that are owed, and each guest's bumps |
| `agenda`, `show N` | List the coming meetings, and one meeting's history |
| `hours` | Shows the chance of a bump in each hour of the week |
| `suggest` | Offers slots to the owed meetings that have no time, and to those that are double-booked |
| `emergency` | Makes room `--at` a time or `--by` a deadline, for `--length` |
| `guest-asked N` | Says that the guest asked for the latest move, or with `--next` for the coming one |
| `held N`, `drop N` | End a debt, and `reopen N` undoes that |
| `missed N` | Says that a meeting stayed on the calendar but didn't take place |
| `link N M` | Says that M is the new booking of N, if that wasn't recognized |
| `limit N BUMPS` | Gives one meeting a limit of its own. With 0, it's never proposed for moving |
| `standing N` | Marks N's series as a standing meeting, in which a later occurrence will do for a skipped one. `--undo` unmarks it |

It exits with 1 if a command is refused, which changes nothing, and with 2 for a bad command line.
After changing an address with `setup`, sync the last export again before the next one.
[NOTES.md](NOTES.md) says exactly what counts as a bump, as held and as fixed.

**Changing `--zone` moves every meeting whose time has no zone in the export.** The next sync counts
each as a move, and as a bump if that makes it later.

A time zone that the export defines goes by that definition, unless its name has a slash. A ledger
from before this may have misread times in a zone such as `EST`, and the next sync counts each as a
move too. Summer time makes them earlier, so that's no bump.

**Guests with no email address** (`invalid:nomail`) are told apart by name, ignoring case. So two
who have the same name, or none, are one person, and one whose name is changed is a new guest. A
ledger from before this kept only the first such guest of each meeting, so its earlier bumps and
debts are theirs alone.

## Which event is which meeting

A meeting is followed by its identifier, so long as one of its guests is left. A series that keeps
its identifier keeps its own occurrences, even if it's moved and renamed. **The rest is a guess,**
since an export doesn't say what was done to the calendar:

- A meeting whose identifier has gone is taken to be the nearest new event with its title and
  guests. If several go in one export and compete for an event, the nearest in time gets it, though
  one with the same title comes before one that's reworded. So if you delete Ivy's review on the
  24th and put off her other one to the 23rd as a new event, it's read the other way round.
- When a series moves, each occurrence is taken to have gone to the nearest new time that's left, in
  order. That can be a week out if a weekly series moves by four days or more, and then so can an
  occurrence that's deleted or put off in the same export. Otherwise that one counts, and the rest
  keep their numbers and limits.
- An occurrence that was already skipped is taken to stay so when its series moves. A ledger from
  before this doesn't know which those are, so sync the last export again before the next one.

To leave less to guess, make one change, sync, and then make the other.

## Standing meetings

If a weekly 1:1 is skipped three times, the guest is owed three meetings. `standing N` is your word
that a later occurrence will do. It goes for N's whole series, past included:

- **Making up.** A debt that needs a time is made up by the earliest later occurrence that's held
  with all of its guests. It keeps its bumps, and comes back if that one turns out not to have been
  held. `reopen` makes one that was made up a debt of its own, which nothing makes up.
- **Bumps in a row.** An unsettled occurrence also counts its series' bumps since the last held one
  before it, as in "never bumped, after 3 in its series (at its limit)". That total decides whether
  `emergency` may move it, how much harm that does, and its turn for a slot.
- **One new time for all.** `suggest` lists together the debts that have the same guests and the
  same next occurrence. Their offers are on the days between their neighbors in the series, and so
  are an emergency's. Debts that are listed together are only offered days after all of them. If
  none fits, or the next has itself been put off, it says to leave it for that.

An occurrence stays in its series when it's recreated or linked, and a series stays marked when a
sync recognizes it under a new identifier. **One that isn't recognized is a new series,** even if
you `link` an occurrence to it, so mark that too. A ledger from before this knows only each
meeting's present event, so an occurrence that had already been recreated as a single event is in no
series.

## Double-booked meetings

If you book something on top of a meeting, `suggest` lists it among the debts until it begins:

    #3 Budget review, with Dana, never bumped
      Double-booked at Wed 4 Mar 10:00-11:00.
      Offer Wed 4 Mar 11:00-12:00 (18% risk of a bump)

That's for an unsettled meeting that starts by the last day that's searched, and is owed or had that
start to itself in some export. So the call that was booked on top isn't listed, and nor is a chat
that was booked into lunch, unless it's owed. Nor is a meeting that's fixed, or that its guests have
all declined. Its present time stays taken, and being listed makes no debt and no bump. A standing
meeting's occurrence is listed by itself, and kept between its neighbors.

**One that's at its bump limit is listed, but offered no time,** since it's never proposed for
moving. To get offers for it after all, raise its `limit`.

## Meetings that were booked over

An export can't tell which of two overlapping events took place, so there's one rule. A meeting
that isn't yet owed or settled is booked over if some export showed it at its present start with
nothing overlapping it, and the first export made at or after its end shows something overlapping
it. If `--starts` leaves it out of that export, the last one that showed it decides. "Something" is
another fixed event, or another meeting that its guests haven't all declined. Touching ends don't
overlap, and a meeting that its own guests have all declined is neither held nor booked over.

That sync makes the meeting owed, with no bump, and says so. `held` or `drop` ends the debt, and
`missed` or a move to a later time makes one bump.

If you've already sent a new invitation and left the old one, that sync takes it as the move. So it
does for any meeting that it would leave owed with its time passed. The new event has to have the
meeting's title and guests, start at or after the old one's end, and not be part of a series. It
also has to be new in that export: **one that an earlier sync already knew needs `link`**, and until
then it counts as another meeting, never bumped. That happens if you send it and sync before the old
time is over.

The rule has a limit. A meeting that no export showed with its time to itself is still taken as
held, such as the call that was booked on top, a chat booked into lunch, or a meeting that was both
booked and booked over between two syncs. So is one whose overlap has gone again. Use `missed` if
it didn't take place. And a meeting that did take place in spite of an overlap needs `held`.
A ledger from before this rule only remembers its last export, so a meeting that was already
overlapped in that one is taken as held too.

## Copies of old exports

Syncing an old export would move meetings back, and the next real one would bump them again. So
`sync` refuses a file that's dated before the last, and also one that gives a meeting both another
start and a lower SEQUENCE than the last export did, under the same identifier. Calendars raise that
number when they move an event. If an export with a lower one is right after all, add `--force`.

This **can't notice** an old export with a fresh date, if all that has happened since is that:
- Meetings were added, deleted, canceled or declined, or were put back after that.
- Meetings were recreated under new identifiers, or have no UID.
- Meetings were moved, but the calendar didn't raise their SEQUENCE, or doesn't write one.
- Meetings were moved, but were over by the last export, or are on days that `--starts` leaves out.
- A whole series was moved, and its old occurrences aren't recognized as the same meetings, because
  it was also given to other people, or they were all over by the last export.

Nor can it notice any in the first sync of a ledger from before this check, which has no SEQUENCE to
compare. If you're unsure of a file, look at `sync --dry-run` first.

## What's proved, and what's tested

The numbers are those of the rules in [NOTES.md](NOTES.md). The proofs hold for every ledger, and
for every export once it has been read. These gaps are shared by all the rules, and are only tested:
- **Which event is which meeting.** Debts, bumps and limits go with the event that a sync takes to
  be the meeting. Guests are told apart by their addresses, or their names if they have none. Drawn
  look-alikes test that the nearest gets an event, and that a series keeps its own occurrences.
- **Whether an occurrence changed by itself or with its whole series (10).** A change to a series
  should displace just its next occurrence, and the rest *go along*, with no bump or debt. The
  proofs let any occurrence go along unless it's already owed, or is found to have been displaced by
  itself. They do require that another unsettled one of that series doesn't go along. Changing an
  occurrence as its series moves is compared with syncing the move first.
- **The command around the rules:** reading the command line, handing a sync the saved ledger and
  the export, saving its result, and putting it into words.

[REVIEWS.md](REVIEWS.md) has cases in which the first two go wrong, so that someone is bumped for
nothing or an occurrence loses its limit. The proofs also say nothing of a run that crashes.

A sync first sets aside two things: meetings that were misread before `setup` was given an address,
and a series' regular times on days that `--starts` leaves out, where an exception had changed them.
It's proved that this touches nothing else that's still to come, records no move and ends no debt.
That it sets aside all that it should is only tested. It then gives the occurrences of a series that
has moved their new identifiers, and notes cancellations, which is proved to change nothing else
about any meeting. What's said below of a sync starts from there.

A sync ends by putting occurrences in their series and making debts up, which is proved to change
nothing else about any meeting. Commands such as `held` make debts up too. So wherever a debt is
said below to stay owed, one in a standing meeting may be made up instead.

**A guest's move is no bump (1).** Proved:
- A sync adds at most one bump to a meeting, and none if the move is known to be the guest's.
  Otherwise, postponing a meeting or deleting an unsettled one adds a bump, unless it's an
  occurrence that goes along with its series.
- A cancellation is known to be the guest's if the first export to show it canceled at its start has
  all of its guests declined. A decline on a canceled event with another start, or in a later
  export, makes no difference.
- `missed` and `link` add at most one, and none if the guest had asked or the guests had all
  declined. Nor does `link` if a guest organizes the meeting.
- `guest-asked` stops the move that it names from counting, and changes no other. With `--next`, it
  stands until it's undone or the meeting is moved, taken off or booked again, and no longer. `link`
  hands over one that was made for the new booking.

Only tested: telling from an export who organizes a meeting, what's canceled and who has declined,
heeding a decline that first shows on the old event of a meeting that was sent again, and that
`people`, `hours` and the harm score leave a guest's moves out.

**A displaced meeting stays owed (2), and only takes an event with one of its guests (9).** Proved:
- After a sync, an unsettled meeting that the export should show is still booked for no later a
  time, is owed, or is shown to have taken place. This leaves out an occurrence that goes along with
  its series. A sync only matches a meeting with an event that has one of its guests.
- A sync only ends a debt if an export that was made after the meeting's end shows it, not declined
  by all of its guests, and with nothing else overlapping it. An event with its identifier, or a
  fixed one with its title and time, doesn't count as overlapping. Such an export does end the debt,
  unless the meeting had been booked over there, or `--starts` leaves its day out. A series' rule
  alone never ends a debt on such a day.
- Only `held`, `drop` and `link` can also end one, and only for the meeting that they name. No
  meeting is ever removed from the ledger.

**Slots are free (3), and a meeting at its limit isn't moved (4).** Proved of the `suggest` and
`emergency` commands, with the ledger and the bump limit as they were saved:
- The slots from one run never overlap each other, a fixed event, a booked meeting or the
  emergency's slot. Each is as long as its meeting, and within the year that the export covers. A
  sync puts on the ledger every fixed event and meeting that isn't over.
- Each meeting that needs a time gets its choices, unless the hours that are searched have no room
  for another, apart from times that it has lost and days that it's already offered. The search is
  given those with the most bumps in a row first, and offers none a time that it has lost. A
  standing meeting's occurrence may share its choices, be kept to some days or be left for its next,
  as below.
- An emergency's slot is at the time or by the deadline that was given, and overlaps no fixed event.
  Every meeting in it is listed for moving, and none of those has begun or is at its bump limit.
- An emergency gets the slot with the lowest harm score of those that are tried, and gets one
  whenever any of them can be cleared. A time in the searched hours is only left untried if one
  that's tried starts no later and displaces nothing more.

Only tested: the risk score, that the search takes the meetings in order, that a meeting's choices
are on different days, and where a day begins and ends. So are the hours that are searched, the harm
score and the printed times, which are compared with a model of the calendar, in several time zones.

**History is kept, and counted once (5).** Proved:
- A sync keeps a meeting's earlier moves and bumps, and its own limit. The one change is that a
  deletion gets its new time when the meeting is booked again, which undoes its bump if that time is
  no later. Only `guest-asked` can change an earlier move in any other way.
- A sync records at most one move for a meeting, and only if it has left its start.
- Syncing the same events again as of the same time changes nothing at all. As of a later time, it
  records no move and no new meeting. The same *file* can add meetings then, since a series is
  always read for 366 days ahead.

Checked on every sync without `--force`, by a search that's proved to miss none and invent none:
that no meeting that the export should show goes to another start with a lower SEQUENCE, under the
same identifier.

Only tested: reading and comparing each SEQUENCE, that a file is read the same way twice, that the
first and last steps of a sync change nothing on a repeat, and a repeat that comes after a command
such as `held`.

**Nothing that was remembered is lost (6).** Proved: what's saved reads back the same, every write
goes through one function, a dry run saves nothing, and an export that's refused, for any reason,
changes nothing.

Only tested: that a damaged or mostly empty export is noticed, that a crash, a full disk or two runs
at once leave the ledger whole, and that an old ledger opens, with the overlaps that its last export
showed and each meeting in its present event's series.

**A meeting that was booked over isn't held or bumped (7).** Proved:
- Once a meeting is found to be booked over, no sync takes it as held at that start. A sync adds no
  bump to a meeting that stays booked at the same start, whatever overlaps it.
- A meeting that was noted as having its start to itself, and isn't yet owed or settled, becomes
  owed if it's still there after its end with something overlapping it. That's unless its guests
  have all declined, or it has been sent again as a new event. The search for overlaps misses none,
  and invents none.
- An event is only taken as a meeting sent again if it starts at or after the old one's end, which
  has passed. It has one of the meeting's guests, and isn't another meeting or in a series.

Only tested: the rule as a whole, which is compared with a model that keeps every export. That
includes which export decides with `--starts`, and that other meetings are still taken as held.

**Standing meetings (2, 4 and 8).** Proved:
- After every sync, and every command such as `held`, a debt is made up if and only if it needs a
  time, isn't a debt of its own, and a later occurrence of its marked series is held with all of its
  guests invited. They needn't all have accepted. The earliest such occurrence is the one named.
- Making up changes nothing else, and marking or unmarking changes no meeting's moves. The only
  command that makes a debt of its own is `reopen`, on one that was made up.
- No occurrence leaves its series, and only `standing` marks or unmarks one.
- `emergency` never moves an occurrence whose bumps in a row have reached its limit.
- `suggest` lists every debt that needs a time. Debts are only listed together if they have the same
  marked series, guests and next occurrence, and then under the latest of them. No offer is at a
  time that any of them lost.
- An occurrence's offers are on the days between the last one before it that's held or still to
  come, and its next. For debts that are listed together, they start after the day of the latest. It
  gets none if its next is owed. A debt of its own has no such bounds.

Only tested: which series a meeting is put in, recognizing a series under a new identifier, that a
new event isn't taken as the booking of one that's made up, that debts which could share a time
always do, and the harm of bumps in a row. The output of `show`, `suggest` and `emergency`, and the
news of making up, are compared with a plain model of the rules.

**Double-booked meetings (3, 4 and 7).** Proved:
- `suggest` lists just the debts that need a time, and the meetings that the ledger shows as
  double-booked by the last day that's searched. It only says that no meeting needs a new time if
  there are none. A double-booked one never shares its offers with another.
- Their offers keep to all that's said above of slots and of a standing meeting's occurrences, so
  none overlaps another or any meeting's present time. Each gets its choices as a debt does, unless
  it's at its limit.
- A meeting that still has a time is offered no other if it has begun, is noted as fixed, or is at
  its limit, by its own bumps or those in a row.
- `suggest` saves nothing, so it makes no debt and counts no bump.

Only tested: which day is the last, and that one at its limit isn't told to wait for its next. So is
the rule as a whole, starting from the exports, which is compared with a model that keeps them all.

**Reading exports** is only tested, which includes telling which events are fixed, and their time
zones. Repeat rules are compared with Python's dateutil. The samples are handwritten, and none came
from a real calendar service.

**Checked at run time** are the command line's values, that each stretch of time ends after it
starts, and any index or sum that the compiler couldn't show to be in range. If one of those fails,
the run stops and saves nothing.
