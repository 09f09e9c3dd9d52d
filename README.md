# Where to Look First

A finder for a school's wandering ladders, carts and projectors. Pick a thing, and get an order of rooms: where it was last seen, and then where it most often turns up. One tap says "Found it" or "Not here", and everyone's list follows at once. Someone who is passing through a room can say what's in it. Whoever carries a thing off says where to and until when, others can join its line, and one tap returns it or keeps it for another hour. If their time runs out, their first screen reminds them. The custodian lists the things and the rooms, invites the staff, and sees which things would be better kept somewhere else.

    ADMIN_EMAIL=you@example.com ADMIN_PASSWORD=… stet run --watch

Then sign in at http://127.0.0.1:8081 as that first custodian, and the page leads you through the setup. Invite staff under Setup, People. `stet run` prints each invitation instead of mailing it. Any custodian can demote or disable another. That withdraws the invitations that they sent, but whoever has already joined stays, so look over the accounts that People says they invited.

One person's reports aren't limited, so a script with a member's password could slow the lists and in the end fill the server. The remedy is to disable that account. Its reports stay.

[NOTES.md](NOTES.md) has the rules. To read the code, begin with src/search_order.stet, src/repeats.stet and src/takings.stet, and then src/state.stet and src/access.stet. The other files in src/ serve the screens in site/src/.

## What's proved and what's tested
Run `stet prove --thorough` and `stet test --thorough --scripts`. The tests need Node 22.15 or later, Chromium and Python 3.

Proved of every change that the server can save:
- Only its author can retract a report, and nobody can rewrite one.
- A new report has its real author and time, and is about a thing in use and an open room.
- Only a custodian changes the things, the rooms, the time zone or someone else's name.
- The sender that's saved for an invitation is the custodian who made that change.
- A place in a line has its real owner and time, is for a thing in use, and is never rewritten.
- No thing or room is deleted, and changing one loses no report. Every thing in use has an open room for a home.

Proved of what people send:
- A sighting, a search or a return is accepted exactly when its thing is in use and its room is open. It's saved as it was sent, and nothing else changes.
- A taking also needs an end that's after now and no later than the school's midnight. It's then saved in the same way, unless someone else has priority and isn't the very person who was confirmed. In that case nothing is saved, and the answer names them.
- "Another hour" is accepted exactly when the thing is in use, and that person has it or is reminded of it, in a room that's open and with an end time before midnight. It's saved as a taking with the same room and hint, until an hour after that end time, or after the present minute if it has run out. It never runs past the school's midnight. Priority counts as it does for any taking, and nothing else changes.
- Priority belongs to whoever has the thing. Failing that, it belongs to the owner of the earliest saved place that was made today and that no taking of theirs has followed.
- Joining a line is accepted exactly when the thing is in use and that person doesn't have it. Whoever leaves is then out of that line. Neither changes anything but that person's own places, so waiting never changes a list, a count or the advice.
- A retraction is refused only if the report is someone else's. It removes that report and no other.
- Editing a room or a thing saves the details that the reply shows, and doesn't reopen, close or retire it. Closing or retiring one, or undoing that, changes none of its details. No other row of that list changes.
- A move is accepted only if the thing is still in use, and the room still has three finds and twice as many as home. The thing then gets the home that was shown, and nothing else about any thing changes.

Proved of the server's answers. Each is tied to the reports that are saved at that moment, so a retracted one counts for nothing in any of them:
- A thing in use has a list with every open room once, under its own name and area, and no other. Those that were searched in vain today, with no sighting there since, come after all the rest, with the latest search at the very bottom. Of the rest, the last known room is first, and the others follow by their finds. Ties go to the later find, then to home, and then by area and name. None of that depends on who asks.
- Every count of finds leaves out just the returns and the repeats, which are the sightings in the same room and on the same day as the one before. That also goes for the advice, and for the check when a move is accepted. With or without a repeat, the same other reports give the same finds.
- "Today" runs from one midnight to the next in the school's time zone, and has the present moment in it, if the clock is in the years 1970 to 8999.
- Every thing in use has a card, with its own name, description and home. "Last seen in" names the room of its latest sighting. It's "Missing" exactly when that room has since been searched in vain, or its home has if it has never been seen.
- A card says "Taken" exactly when the time of the thing's latest taking hasn't come, and nobody has since returned it, seen it elsewhere or searched its room in vain. It then names that taking's author and room, which is the last known one. So at most one person has a thing, and only by their own taking.
- The first screen and a thing's own are sent a reminder exactly when the thing is in use, its latest taking is the reader's, that taking's time ran out today, and nobody has since returned it, seen it elsewhere or searched its room in vain. It names that room. Nobody has the thing then, and nobody else is reminded of it. "Another hour" is offered only to whoever has the thing or is reminded of it, and to them exactly when their end time is before midnight.
- The card and the list agree. If the room where it was last seen is open, either that heads the list, or it has dropped and the card says "Missing". The first screen is then sent the room that does head the list.
- A move is advised exactly when some open room has had at least three finds in the last 60 days, and twice as many as home. The room that's advised has the most of any that's open, and the counts beside it are right.

Where the proofs stop:
- They trust Stet's libraries: the store, who is signed in, and the time zones. How names compare and sort, and which characters are invisible, is only tested.
- They cover what the server saves and sends, and not what the page makes of it.
- They say what's in an answer. That a query does answer, or that a move is accepted, is only tested. The store may also refuse any change, as when its disk is full.
- "Latest" and "earliest" go by the ids of reports and places. That a new one gets the highest is only tested.
- Turning a time on the school's clocks into a moment, and back, is only tested.
- "The last 60 days" has no end, so if the server's clock was once ahead, the sightings from that time count for longer.
- Rows that another release saved are only checked for their homes, as the server starts.

The compiler checks that the table of reports is private to src/state.stet and its parts, whose functions for adding and retracting are used only by the four mutations that add a report and the one that retracts it. It also checks that the four queries which show reports to staff can't reach the accounts, where the email addresses are. Three rules are checked at run time, on every save: no room or thing is given another's name, a new name can be seen, and only disabling or retiring removes someone else's place.

Only tested: who may read what; accounts, including that a removed custodian's invitations end and whom People shows as a sender; which room expects a thing; that joining gives someone a place, and that disabling or retiring ends it; the line that's shown, its count and who is told that it's their turn; whether the reader is the one who has a thing, and the end time that's shown, offered or given in a reminder; that a new or edited room or thing is saved as it was typed; which search is shown beside a room; the author, time and hint that are shown with a report; the lists of reports; which of two equally good homes is advised; all that the page shows; and lost replies, crashes and people acting at once. The races run in only some of their possible orders.
- src/model.tests compares the whole server with a plain model, through generated reports, takings, further hours, returns, lines, retractions, changes to the setup and the time zone, moves of the clock and restarts.
- src/access.tests looks for a reply that tells a visitor anything of the school, or tells staff an email address or who sent an invitation, and for a request that gets a 500.
- src/invitations.tests tries every link that was mailed, through generated invitations, removals and restarts.
- src/names.tests adds and renames rooms and things in generated spellings, and src/searching.tests tries each search field.
- test/large_school.py tries the built server with 400 rooms and 150 things, most of which go missing and all of which are kept for another hour, and then checks that no kind of history makes a list much slower than another.

## Stet's parts
The page uses the starter's look, data_table, dialog, toasts, tabs, menus, combobox, relative_time, avatar and icons. It leaves out tooltips and shortcuts, since people hunt with a phone in one hand. The order of rooms is a numbered list and not a data_table, since nobody should be able to sort it another way. The ladder's icon is drawn here, since Lucide's is a swimming pool's.

## Putting it online
Stet's pages are experimental, and `stet doc KNOWN.pages` lists their known bugs.

A release from before takings won't start on data that has a taking, a return or a place in a line. Nor will one from before senders were saved, on data that has a sender. `stet doc STORE-MIGRATIONS.back` says how to go back anyway. When you upgrade from a release that saved no senders, look over its open invitations, since no removal ends those.

For a hosting service, run `stet release --verify --target x86_64-linux-gnu` and then `stet deploy docker`, which adds a Dockerfile and out/backup. Ship everything in out/, and give it these settings. `stet doc DEPLOY BACKUPS` has the rest.
- HOST=0.0.0.0 serves other machines, and PORT is 8080 by default. HOSTS lists the names that people call it by, separated by commas, such as notes.example.com or a router's nas.lan or nas.fritz.box. The server refuses any other, apart from an address or a local name such as localhost.
- STET_BEHIND_PROXY=https says that a proxy in front of it handles TLS. With no proxy, as on a local network, set it to `none`. Passwords and cookies then travel unencrypted.
- DATA is the folder that it saves in, which has to be on a disk that lasts. After the first start, set DATA_THERE=1, so that it won't start empty if that disk is missing. Back it up with `out/backup --from FOLDER --to NEW_FOLDER`, and never with cp.
- ADMIN_EMAIL and ADMIN_PASSWORD add the first custodian. Use an address that's yours, since its mail can reset the password. If no custodian can sign in, a new address adds another.
- SMTP is the mail relay's HOST:PORT, and SMTP_LOGIN is user:password@HOST if it needs a login. MAIL_FROM is the sender's address, and SITE_URL is where a mail's links lead. Nobody can be invited without them. To try it with no relay, SMTP=log prints the mail.
