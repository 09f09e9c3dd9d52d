# Where to Look First

This is a web app for a school whose ladders, carts and projectors wander. You pick a thing, and it tells you which rooms to search: first where the thing was last seen, and then where it most often turns up. One tap says "Found it" or "Not here", and everyone's list follows at once.

Whoever carries a thing off says where to and until when, and others can join its line. One tap returns it or keeps it for another hour. The custodian lists the rooms and the things, invites the staff, and sees which things would be better kept somewhere else.

## A first hunt
Run this in the project's folder. It starts an empty school, and saves it in data/.

    ADMIN_EMAIL=custodian@example.com ADMIN_PASSWORD=ladder-in-the-hall stet run

1. Open http://127.0.0.1:8080, and sign in with that address and password.
2. Press "List the rooms" and then "Add rooms". Type Gym, Hall and Store, with Enter after each, and press "Add".
3. Open the Things tab, and press "Add a thing". Name it Ladder, choose Store under "Where it's kept", and press "Add".
4. Press "Find", and then the ladder. Nobody has seen it yet, so its home comes first, and the order is **Store, Gym, Hall**.
5. Press "Not here" beside the Store. That room drops to the bottom, and the order is **Gym, Hall, Store**.
6. Press "Found it" beside the Hall. Whoever hunts next today gets **Hall, Gym, Store**.

For a real school, set the time zone and invite the staff under Setup. `stet run` prints each invitation instead of mailing it.

## Limits
- A report counts from when it arrives, even if a weak signal held it up or its screen was out of date. So a late "Not here" can end a colleague's newer taking, until its author retracts it.
- The server refuses a person with 429 after about 100,000 changes in a day, and has no other limit on their reports. So a script with someone's password could slow the lists, and in the end fill the server. The remedy is to disable that account, though its reports stay.
- Any custodian can demote or disable another. That withdraws the invitations that they sent, but whoever has already joined stays, so look over the accounts that People says they invited.
- Names that differ only in case count as the same, and case is compared alike for every language. So the Turkish "IŞIK" and "Işık" are two names.

## Reading the code
The server is in src/, and the page is in site/src/. [NOTES.md](NOTES.md) has the rules that this page doesn't give. Begin with src/search_order.stet for the order of rooms, and src/takings.stet for taking a thing. Then read src/state.stet for what's saved, and src/access.stet for who may read it.

## What's proved and what's tested
Run `stet prove --thorough` and `stet test --thorough --scripts`. The tests need Node 22.15 or later, Chromium and Python 3.

A *report* is a sighting, a search in vain, a taking or a return, and the last two count as sightings too. A *repeat* is a sighting in the same room and on the same day as the one before it. A *find* is a sighting that's neither a repeat nor a return.

The proofs cover what the server saves and sends. What the page shows, and that it sends what was typed, is only tested.

### The brief's three rules
These are from [SPEC.md](SPEC.md), and all three are proved.
1. **A room that was searched in vain today drops to the bottom of everyone's list, until the thing is seen there again.** The latest search is last. "Today" runs from midnight to midnight at the school.
2. **The other rooms follow the latest sighting in order of past finds.** Ties go to the later find, then to home, and then by area and name. Each open room is listed once, with its true count.
3. **Only its author can retract a report.** That report alone goes, and then counts for nothing.

### Reports and cards
It's proved that:
- A sighting, a search or a return is accepted exactly when its thing is in use and its room is open. It's saved as it was sent, with its real author and time, and is never rewritten.
- Every thing in use has a card, which names the room of its latest sighting. It's "Missing" exactly when that room has since been searched in vain, or its home has if it has never been seen. The card agrees with the list.

The lists of reports are only tested. So are the author, time and hint that are shown with one, the search that's shown beside a room, and which room expects a thing.

### Taking a thing
It's proved that:
- A taking is accepted as a sighting is, but has to end after now, by midnight, and at a time that the clocks don't skip. Unless that's 00:00, it ends at the date and time that were sent.
- The latest taker has a thing until their time runs out, or anyone returns it, sees it elsewhere or searches that room in vain. Exactly then its card says "Taken", with their name and room.
- If their time ran out today, and none of those has happened, they alone are reminded, unless the thing is retired.
- Whoever has a thing in use or is reminded of it is offered "Another hour", if their time ends before midnight. It needs an open room, and keeps the room and hint. It runs from their end time, or from the present minute if that has passed, and stops at midnight.
- Whoever has a thing has priority, or else the first in line does. Anyone else has to confirm going ahead of that very person, even for another hour, and nobody is asked otherwise.

The end time that's offered or shown is only tested. So are the day that a typed time keeps, the meaning of 00:00 and of a time that the clocks show twice, and the reason that "Go ahead of …?" gives.

### Lines
It's proved that someone can join a line exactly when the thing is in use and they don't have it. The first in line is the earliest to join today who hasn't since left or taken the thing. A place has its real owner and time, and waiting never changes a list, a count or the advice.

It's only tested that joining gives someone a place, that their other lines are left alone, and that disabling or retiring ends places. So are the line that's shown, its count, and who is told that it's their turn.

### The custodian's work
It's proved that:
- Only a custodian changes the things, the rooms, the time zone or someone else's name, and an invitation is saved with its real sender.
- No thing or room is deleted, and changing one loses no report and changes no other in its list. Every thing in use has an open room for a home.
- A move is advised exactly when an open room has had at least three finds in the last 60 days, and twice as many as home. The advised room has the most. The move is refused once those counts no longer hold, or the thing is retired.

It's only tested that a good change is accepted and saved as it was typed, how names compare and sort, and which of two equally good homes is advised.

### Who may do what
The compiler checks that only four requests can add a report and only one can retract it, and that the four queries which show reports to staff can't reach the email addresses. Otherwise, who may read what is only tested, and so are accounts and invitations.

### Where the proofs stop
- Three rules are checked on every save, and not proved. No room or thing is given another's name, a new name can be seen, and only disabling or retiring removes someone else's place.
- It's only tested that a query answers at all, and that a new report or place counts as the latest, since the proofs order those by their ids.
- Lost replies, crashes and people acting at once are only tested, and the races run in only some of their possible orders.
- The proofs trust Stet's store, its sign-in and its time zones. The store may refuse any change, as when its disk is full.
- A new time zone can leave a taking running past midnight.
- The clock has to be in the years 1970 to 8999. If it was once set ahead, the sightings from then stay in "the last 60 days" for longer, and a taking from then can last for days.
- Rows that another release saved are only checked for their homes, as the server starts.

### The larger tests
src/model.tests compares the whole server with a plain model, and src/access.tests looks for a reply that gives away a secret or gets a 500. test/large_school.py tries the built server with 400 rooms and 150 things. Other scenes try the searches, leaving the page after a report, and long words on screens from 320 pixels up.

## Stet's parts
The page uses the starter's look, data_table, dialog, toasts, tabs, menus, combobox, relative_time, avatar and icons. It leaves out tooltips and shortcuts, since people hunt with a phone in one hand. The order of rooms is a numbered list and not a data_table, since nobody should be able to sort it another way. The ladder's icon is drawn here, since Lucide's is a swimming pool's.

## Putting it online
Stet's pages are experimental, and these have only been tried in Chromium.

A release from before takings won't start on data that has a taking, a return or a place in a line. Nor will one from before senders were saved, on data that has a sender. `stet doc STORE-MIGRATIONS.back` says how to go back anyway. When you upgrade from a release that saved no senders, look over its open invitations, since no removal ends those.

For a hosting service, run `stet release --verify --target x86_64-linux-gnu` and then `stet deploy docker`, which adds a Dockerfile and out/backup. Ship everything in out/, and give it these settings.
- HOST=0.0.0.0 serves other machines, and PORT is 8080 by default. HOSTS lists the names that people call it by, separated by commas, such as finder.school.example. The server refuses any other, apart from an address or a local name such as localhost.
- STET_BEHIND_PROXY=https says that a proxy in front of it handles TLS. With no proxy, as on a local network, set it to `none`. Passwords and cookies then travel unencrypted.
- DATA is the folder that it saves in, which has to be on a disk that lasts. After the first start, set DATA_THERE=1, so that it won't start empty if that disk is missing. Back it up with `out/backup --from FOLDER --to NEW_FOLDER`, and never with cp.
- ADMIN_EMAIL and ADMIN_PASSWORD add the first custodian. Use an address that's yours, since its mail can reset the password. If no custodian can sign in, a new address adds another.
- SMTP is the mail relay's HOST:PORT, and SMTP_LOGIN is user:password@HOST if it needs a login. MAIL_FROM is the sender's address, and SITE_URL is where a mail's links lead. Nobody can be invited without them. To try it with no relay, SMTP=log prints the mail.
