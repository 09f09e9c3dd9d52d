# Where to Look First

A finder for a school's wandering ladders, carts and projectors. Pick a thing, and get an order of rooms: where it was last seen, and then where it most often turns up. One tap says "Found it" or "Not here", and everyone's list follows at once. Someone who is passing through a room can say what's in it. The custodian lists the things and the rooms, invites the staff, and sees which things would be better kept somewhere else.

    ADMIN_EMAIL=you@example.com ADMIN_PASSWORD=… stet run --watch

Then sign in at http://127.0.0.1:8081 as that first custodian, and the page leads you through the setup. Invite staff under Setup, People. `stet run` prints each invitation instead of mailing it. Any custodian can demote or disable another.

[NOTES.md](NOTES.md) has the rules, and the open questions about the spec. To read the code, begin with src/search_order.stet, and then src/state.stet and src/access.stet. The other files in src/ serve the screens in site/src/.

## What's proved and what's tested
Run `stet prove --thorough` and `stet test --thorough --scripts`. The tests need Node 22.15 or later, Chromium and Python 3.

Proved of every change that the server can save, trusting Stet's store:
- Only its author can retract a report, and nobody can rewrite one.
- A new report has its real author and time, and is about a thing in use and an open room.
- Only a custodian changes the things, the rooms or the time zone. No thing or room is deleted, and nothing in use is left with a closed room for a home.

Proved of the functions that decide, for whatever they're given:
- The order has each room once. Those that were searched in vain today, with no sighting there since, come after all the rest. Of the rest, the last known room is first, and the others follow by their finds.
- A move is advised exactly when some open room has at least three finds and twice as many as home. The room that's advised has the most finds of any that's open.
- The function that retracts a report refuses only someone who isn't its author.

Only tested: that those functions get the right rooms, reports, user and day; how ties are broken; that names are unique; who may read what; accounts; all that the page shows; and lost replies, crashes and people acting at once. The table of reports is private to one module, which only gives rows out for a signed-in user. test/large_school.py tries the built server with 400 rooms and 150 things.

## Stet's parts
The page uses the starter's look, data_table, dialog, toasts, tabs, menus, combobox, relative_time, avatar and icons. It leaves out tooltips and shortcuts, since people hunt with a phone in one hand. The order of rooms is a numbered list and not a data_table, since nobody should be able to sort it another way. The ladder's icon is drawn here, since Lucide's is a swimming pool's.

## Putting it online
Stet's pages are experimental, and `stet doc KNOWN.pages` lists their known bugs.

For a hosting service, run `stet release --verify --target x86_64-linux-gnu` and then `stet deploy docker`, which adds a Dockerfile and out/backup. Ship everything in out/, and give it these settings. `stet doc DEPLOY BACKUPS` has the rest.
- HOST=0.0.0.0 serves other machines, and PORT is 8080 by default. HOSTS lists the names that people call it by, separated by commas, such as notes.example.com or a router's nas.lan or nas.fritz.box. The server refuses any other, apart from an address or a local name such as localhost.
- STET_BEHIND_PROXY=https says that a proxy in front of it handles TLS. With no proxy, as on a local network, set it to `none`. Passwords and cookies then travel unencrypted.
- DATA is the folder that it saves in, which has to be on a disk that lasts. After the first start, set DATA_THERE=1, so that it won't start empty if that disk is missing. Back it up with `out/backup --from FOLDER --to NEW_FOLDER`, and never with cp.
- ADMIN_EMAIL and ADMIN_PASSWORD add the first custodian. Use an address that's yours, since its mail can reset the password. If no custodian can sign in, a new address adds another.
- SMTP is the mail relay's HOST:PORT, and SMTP_LOGIN is user:password@HOST if it needs a login. MAIL_FROM is the sender's address, and SITE_URL is where a mail's links lead. Nobody can be invited without them. To try it with no relay, SMTP=log prints the mail.
