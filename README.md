# Where to Look First

A finder for a school's wandering ladders, carts and projectors. Pick a thing, and get an order of rooms: where it was last seen, and then where it most often turns up. One tap says "Found it" or "Not here", and everyone's list follows at once. Someone who is passing through a room can say what's in it. Whoever carries a thing off says where to and until when, others can join its line, and one tap returns it or keeps it for another hour. If their time runs out, their first screen reminds them. The custodian lists the things and the rooms, invites the staff, and sees which things would be better kept somewhere else.

    ADMIN_EMAIL=you@example.com ADMIN_PASSWORD=… stet run --watch

Then sign in at http://127.0.0.1:8081 as that first custodian, and the page leads you through the setup. Invite staff under Setup, People. `stet run` prints each invitation instead of mailing it. Any custodian can demote or disable another. That withdraws the invitations that they sent, but whoever has already joined stays, so look over the accounts that People says they invited.

One person's reports aren't limited, so a script with a member's password could slow the lists and in the end fill the server. The remedy is to disable that account. Its reports stay.

A report counts from when it arrives, even if a weak signal held it up or its screen was out of date. It can then overrule a newer one, as when a late "Not here" ends a colleague's taking. Its author can retract it.

Names that differ only in case count as the same, and case is compared alike for every language. So the Turkish "IŞIK" and "Işık" are two names.

[NOTES.md](NOTES.md) has the rules. To read the code, begin with src/search_order.stet, src/repeats.stet and src/takings.stet, and then src/state.stet and src/access.stet. The other files in src/ serve the screens in site/src/.

## What's proved and what's tested
Run `stet prove --thorough` and `stet test --thorough --scripts`. The tests need Node 22.15 or later, Chromium and Python 3.

A *report* is a sighting, a search in vain, a taking or a return. Takings and returns count as sightings too. A *find* is a sighting that's neither a return nor a repeat, and a *repeat* is one in the same room and on the same day as the sighting before it.

Proved of every change that the server can save:
- Only its author can retract a report, and nobody can rewrite one.
- A new report has its real author and time, and is about a thing in use and an open room.
- Only a custodian changes the things, the rooms, the time zone or someone else's name.
- The sender that's saved for an invitation is the custodian who made that change.
- A place in a line has its real owner and time, is for a thing in use, and is never rewritten.
- No thing or room is deleted, and changing one loses no report. Every thing in use has an open room for a home.

Proved of what people send:
- A sighting, a search or a return is accepted exactly when its thing is in use and its room is open. It's saved as it was sent, and nothing else changes.
- The same goes for a taking, which also has to end after now, by the school's midnight, and at a time that the clocks don't skip. Unless that time is 00:00, the taking ends when the school's clocks show the very date and time that were sent.
- "Another hour" is accepted exactly when that person has the thing or is reminded of it, their end time is before midnight, the thing is in use and the room is open. It's saved as a new taking with the same room and hint, and nothing else changes.
- That hour runs from their end time, or from the present minute if their time has run out. It stops at the school's midnight.
- Whoever has a thing has priority. If nobody has it, the first in line does: the earliest to join today who hasn't since left the line or taken the thing.
- If someone else has priority, a taking or another hour is saved only once its author has confirmed going ahead of that very person. Until then nothing is saved, and the answer names them. Nobody is asked in any other case.
- Joining a line is accepted exactly when the thing is in use and that person doesn't have it. Whoever leaves is then out of that line. Both change only that person's own places, so waiting never changes a list, a count or the advice.
- A retraction is refused only if the report is someone else's. It removes that report and no other.
- Editing a room or a thing changes only its details, and the reply shows them as they're saved. Closing or retiring one, or undoing that, leaves its details alone. No other room or thing in that list changes.
- A move to a better home is accepted only if the thing is still in use, and the room still has at least three finds and twice as many as home. The thing then gets the home that was shown, and nothing else about any thing changes.

Proved of the server's answers. Each goes by the reports that are saved at that moment, so a retracted one counts for nothing:
- A thing in use has a list with every open room once, under its own name and area, and no other room. Everyone gets the same list.
- Rooms that were searched in vain today, with no sighting there since, drop below all the rest. The latest search is at the very bottom.
- Of the rest, the last known room is first, and the others follow by their finds. Ties go to the later find, then to home, and then by area and name.
- Every count of finds is right, in the lists, the advice and the check on a move. A repeat never changes one.
- "Today" is the day that has the present moment in it, from midnight to midnight in the school's time zone.
- Every thing in use has a card, with its own name, description and home. "Last seen in" names the room of its latest sighting. It's "Missing" exactly when that room has since been searched in vain, or its home has if it has never been seen.
- A card says "Taken" exactly when the thing's latest taking hasn't run out, and nobody has since returned it, seen it elsewhere or searched that room in vain. It names who took it and to which room, and that's the last known room. So at most one person has a thing, and only by their own taking.
- If that taking ran out today, and nobody has since done any of those three, its author gets a reminder that names the room. It's sent to the first screen and the thing's own, unless the thing is retired. There's no reminder for anyone else or in any other case, and nobody has the thing meanwhile.
- "Another hour" is offered exactly when the thing is in use, the reader has it or is reminded of it, and their end time is before midnight.
- The card and the list agree. If the room where it was last seen is open, either that heads the list, or it has dropped and the card says "Missing". For a missing thing, the first screen is sent the room that does head the list.
- A move is advised exactly when some open room has had at least three finds in the last 60 days, and twice as many as home. The room that's advised has the most of any that's open, and the counts beside it are right.

Where the proofs stop:
- They cover what the server saves and sends. What the page shows, and that it sends what was typed, is only tested.
- They trust Stet's libraries: the store, who is signed in, and the time zones. The store may refuse any change, as when its disk is full.
- A taking or another hour ends by midnight in the time zone that's set when it's saved. A new zone can leave it running past midnight.
- They assume a clock in the years 1970 to 8999. If it was once set ahead, the sightings from that time stay in "the last 60 days" for longer, and a taking from then can last for days.
- Rows that another release saved are only checked for their homes, as the server starts.

The compiler also checks that only four requests can add a report, and only one can retract it. The four queries that show reports to staff can't reach the accounts, where the email addresses are.

Three rules are checked on every save, and not proved: no room or thing is given another's name, a new name can be seen, and only disabling or retiring removes someone else's place.

Only tested:
- Who may read what, and accounts. That includes whom People shows as a sender, and that a removed custodian's invitations end.
- That a query answers at all, and that the server accepts a good change to the setup or a move.
- That a room, a thing or a time zone is saved as it was typed or chosen. Also how names compare and sort, and which characters are invisible.
- That a new report or place counts as the latest. The proofs order them by their ids.
- That a typed end time stays in the form and keeps its day, that 00:00 is the day's end, and which is meant of a time that the clocks show twice. Also the end time that's offered, shown or given in a reminder.
- When leaving the page brings a warning, what a search finds, and that long words fit the screen.
- Whether a card says "You have" to the right reader, and whether "Go ahead of …?" says that the other person has the thing or is first in line.
- That joining gives someone a place, that joining or leaving one line keeps their places in the others, and that disabling or retiring ends them. Also the line that's shown, its count and who is told that it's their turn.
- The lists of reports, the author, time and hint that are shown with one, and which search is shown beside a room.
- Which room expects a thing, and which of two equally good homes is advised.
- Lost replies, crashes and people acting at once. The races run in only some of their possible orders.

The larger tests:
- src/model.tests compares the whole server with a plain model, through generated reports, takings, further hours, returns, lines, retractions, changes to the setup and the time zone, moves of the clock and restarts.
- src/access.tests looks for a reply that tells a visitor anything of the school, or tells staff an email address or who sent an invitation, and for a request that gets a 500.
- src/invitations.tests tries every link that was mailed, through generated invitations, removals and restarts.
- src/names.tests adds and renames rooms and things in generated spellings, and src/spelling.tests tries every character in a name.
- src/searching.tests tries each search field, and each word that Setup's tables show.
- src/taking_form.tests types end times while the clock moves on, and src/leaving.tests reloads and signs out after each way of reporting.
- src/long_words.tests measures the screens, dialogs and toasts of a school whose every text is one long word, at five widths from 320 pixels up.
- test/large_school.py tries the built server with 400 rooms and 150 things, most of which go missing and all of which are kept for another hour, and then checks that no kind of history makes a list much slower than another.

## Stet's parts
The page uses the starter's look, data_table, dialog, toasts, tabs, menus, combobox, relative_time, avatar and icons. It leaves out tooltips and shortcuts, since people hunt with a phone in one hand. The order of rooms is a numbered list and not a data_table, since nobody should be able to sort it another way. The ladder's icon is drawn here, since Lucide's is a swimming pool's.

## Putting it online
Stet's pages are experimental, and `stet doc KNOWN.pages` lists their known bugs.

A release from before takings won't start on data that has a taking, a return or a place in a line. Nor will one from before senders were saved, on data that has a sender. `stet doc STORE-MIGRATIONS.back` says how to go back anyway. When you upgrade from a release that saved no senders, look over its open invitations, since no removal ends those.

For a hosting service, run `stet release --verify --target x86_64-linux-gnu` and then `stet deploy docker`, which adds a Dockerfile and out/backup. Ship everything in out/, and give it these settings. `stet doc DEPLOY BACKUPS` has the rest.
- HOST=0.0.0.0 serves other machines, and PORT is 8080 by default. HOSTS lists the names that people call it by, separated by commas, such as notes.example.com or a router's nas.lan or nas.fritz.box. The server refuses any other, apart from an address or a local name such as localhost.
- STET_BEHIND_PROXY=https says that a proxy in front of it handles TLS. With no proxy, as on a local network, set it to `none`. Passwords and cookies then travel unencrypted.
- DATA is the folder that it saves in, which has to be on a disk that lasts. After the first start, set DATA_THERE=1, so that it won't start empty if that disk is missing. Back it up with `out/backup --from FOLDER --to NEW_FOLDER`, and never with cp.
- ADMIN_EMAIL and ADMIN_PASSWORD add the first custodian. Use an address that's yours, since its mail can reset the password. If no custodian can sign in, a new address adds another.
- SMTP is the mail relay's HOST:PORT, and SMTP_LOGIN is user:password@HOST if it needs a login. MAIL_FROM is the sender's address, and SITE_URL is where a mail's links lead. Nobody can be invited without them. To try it with no relay, SMTP=log prints the mail.
