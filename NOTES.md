# Notes

## Open questions about the spec
- **How do we know that the guest asked for a move?** An export doesn't say. A move is taken to be
  the guest's if a guest organizes the meeting, if every guest had declined the old time, or if the
  assistant says so, before the move or after it.
- **Is a meeting owed when its guest put it off?** Taken as yes. It isn't a bump, but the meeting
  still has to happen, so it stays on the list until it's held or dropped.
- **Is a move to an earlier time a bump?** Taken as no, since nobody was postponed.
- **How do we know that a meeting was held?** An export that was made after its end still shows it,
  its guests hadn't all declined, and nothing else was booked over it. The assistant can overrule
  this either way.
- **What is the bump limit?** Three, unless it's set for the whole calendar or for one meeting.
- **Which events are fixed?** Busy events with no guest, busy all-day events, meetings that a guest
  organizes, and anything in the category "Fixed".

## Rules that must always hold
1. A move that the guest asked for never counts as a bump.
2. A displaced meeting stays owed until it's held or I expressly drop it.
3. Suggested slots never overlap each other, or a fixed event.
4. A meeting at its bump limit is never proposed for moving.
5. A meeting keeps its history when it's recreated under a new identifier, and one postponement is
   counted once, however often I sync.
6. A damaged export, a crash or a second run at the same time never loses what was remembered.
