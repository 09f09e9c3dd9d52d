# Notes

## Open questions about the spec
- **Does a search in vain outlast its day?** The spec says that a room "searched in vain today" drops "until the item is seen there again". Here the drop ends at that sighting or at the school's midnight, whichever comes first. Otherwise one search would keep the ladder's favorite room below rooms where it has never been, perhaps for weeks. After midnight the room has its place back, with a warning if the thing hasn't been seen anywhere since.
- **May a custodian retract someone else's report?** The spec only speaks of staff. Here nobody may.

## Rules that must always hold
Who may see and do what:
- A visitor sees nothing but the sign-in form. People join by a custodian's invitation.
- Staff see every thing, room and report, with the name of whoever made it. They report a sighting or a search in vain.
- A custodian does all that too. Only a custodian changes the things, the rooms, the time zone and people's accounts, or sees email addresses and the advice on better homes.

Reports:
- Nobody retracts anyone else's report, and nobody rewrites one.
- A report carries the name of whoever made it, and the time when it arrived.
- A new report is about a thing that's in use and a room that's open.
- A retracted report counts for nothing.

Where to look:
- Everyone gets the same list, and it has every open room exactly once.
- A room that was searched in vain today is below all that weren't, until the thing is seen there again. Seeing it somewhere else doesn't lift that room.
- The room of the latest sighting comes first, unless it has dropped.
- The other rooms follow in order of past finds.

Things and rooms:
- Every thing in use has a home, which is an open room.
- Things are retired and rooms are closed, but neither is deleted, so no report is lost with them.
- No two things share a name, and no two rooms do.
- The custodian is never advised to move a thing to a room where it has lately turned up less than at home.
