# Reviews

## 2027-01-08, at 8bd7303 (after "Another hour")
Three bugs, all in the page and none of them grave. I found no wrong answer or lost data in the server. The examples use the ticket's school: Gym, Hall and Store, a ladder, and staff A and B.

### Bugs, worst first
**1. A report that was saved is treated as unsaved for as long as its Undo shows.** Seen in Chromium against the built server, and the reload also in a scene.
- Input: A has the ladder until 10:00, and taps "Another hour". The card says 11:00, and the toast says "Everyone can now see that you're keeping Ladder." Three seconds later A reloads.
- Right: the page reloads with no question or warning, as it does after 15 seconds. The server has answered, and nothing is left to send.
- What it did: the browser asked "Leave site?". The next page said "Your last change may not have been saved before you left. Please check.", and that was still up 15 seconds later. "Not here" and "Left it here" do the same. Someone who heeds it by tapping again adds a second hour.
- If A taps "Sign out" in place of reloading, the page says "Signing out. Please keep this page open while your changes are sent." for about 8 seconds, during which the session still works. With no toast, signing out is immediate.

**2. An end time that was typed can change by itself, and the changed time is saved.** Seen in a scene, and with real keys in Chromium against the built server.
- Input: at 09:00 A opens "I'm taking it", chooses the Gym and types 10:05 under "Until". A is interrupted, and presses "Take it" at 09:10.
- Right: A has it until 10:05, which is what A typed, and is still a time that's allowed.
- What it did: the field said 10:06 at 09:06, and went on a minute at a time. The taking was saved until 10:10, with no warning. A one-minute gap is enough: 13:35, typed at 12:34, was saved as 13:36 at 12:36. A time that was typed three hours ahead stayed as it was.

**3. On a phone, a room whose name is one long word pushes Undo off the screen.** Seen in Chromium, 390 pixels wide.
- Input: a room that's named with 60 Ws, which the form allows. A takes the ladder there, and taps "Left it here".
- Right: the toast wraps the name, as the cards do, and its Undo can be pressed.
- What it did: Undo's right edge was at 973 pixels, and the page doesn't scroll sideways. With "Naturwissenschaftsvorbereitungsraum", Undo stuck out of the toast and the × was off the screen. A long name with spaces is fine.

### For the owner to decide
I saw each of these. NOTES.md allows them, but they could hurt someone.
- **Should a stale "Left it here" end someone else's taking?** A's reminder is on a screen that hasn't caught up, and B has just taken the ladder to the Hall. A taps "Left it here". B no longer has it, everyone is sent to the Gym, and neither of them is warned.
- **Should a stale "Another hour" add to a different taking?** A's screen says Gym until 10:00, but A has since taken it to the Hall until 15:00. The tap gives Hall until 16:00.
- **Should a form that's left open over midnight take the thing for the whole next day?** A types 23:59 at 23:58, and presses "Take it" at 00:01. A then has it for almost 24 hours. Only a taking that's waiting at "Go ahead of …?" is refused after midnight.
- **May a new time zone leave "Another hour" running past midnight?** A keeps the ladder until midnight in UTC, and the custodian then sets Asia/Tokyo. A has it until 09:00 the next morning. The ticket's "never" holds only for the zone at the time of the tap.
- **Should a reminder offer buttons that can't work?** Once the Gym is closed, it still shows "Another hour" and "Left it here", and both are refused.
- **Should someone who is disabled keep a thing?** B is still asked to go ahead of A, until A's time runs out or someone returns it.

### What I tried, and found right
- The built server: a stranger's calls, one request repeated at once and after a kill, 30 taps of "Another hour" at once, and two custodians demoting each other at once. Also inviting an address that has an account, and a member's address as ADMIN_EMAIL.
- 4,000 random reports, takings, further hours, returns, places and retractions, with kills, against a model of my own. It agreed on who has the thing, who is asked, the line, the finds and the drops. The clock didn't move in that run.
- A taking in each of the 598 time zones. In 13 the time offered differs by an hour from Node's, whose zone data is older (2026a against 2026f). I couldn't check those against anything newer.
- 400 rooms, 150 things and 100,000 reports, with the things missing. The first screen, a thing's list and the advice each took under 30 ms, and a restart under half a second. After about 100,000 changes in a day, the server library refuses that one person with 429.
- The page: double taps, lost and late replies, Undo while offline or behind a slow report, a confirmation whose card goes, a second person signing in on the same tab, a screen left open over the end time and midnight, and a browser in another time zone.

## 2027-01-08, at 1e3e9c6 (a second look, at the same code)
This one looked at the setup, accounts, mail, upgrades and the other screens on a phone. It found three more bugs, all small, and no lost data or wrong order of rooms. The three above are still open. Each new one was seen in Chromium against the built server.

### Bugs, worst first
**1. An invisible character can still make a second room or thing with the same name.**
- Input: the school has a Gym. Under "Add rooms", the custodian enters "Gym" followed by U+2800, Braille's blank.
- Right: "There's already a room called Gym.", as it says for U+200B. NOTES.md says that names which differ only in invisible characters are the same, and that those "include control codes and Braille's blank".
- What it did: it added a second room that reads "Gym". After "Not here" in the first, the ladder's screen had a Gym under "Searched in vain today" and a Gym as the second place to look. "Ladder" with U+2800 makes a second Ladder too.
- Sent straight to the server, "Gym" with U+0001, U+001F, U+007F or U+FFF9 was also accepted. So were "IŞIK" beside "Işık" and "ingilizce" beside "İngilizce", which in Turkish differ only in case.

**2. The search fields in Setup don't find a row by the status that it shows.**
- Input: close the Hall, and type "closed" in the search field of Setup, Rooms.
- Right: the Hall, whose row says "Closed". NOTES.md says that a search field finds whatever has all of the words, and the other columns are searched.
- What it did: "No results". "open" finds no room either, "retired" and "in use" find no thing, and "invited" and "disabled" find nobody in People. So a custodian who searches for open invitations is told that there are none.

**3. On a phone, a room whose name has a long word breaks the Rooms screen.** It's like the third bug above, but on another screen, and it lasts as long as the name does.
- Input: an area with the rooms "Chemievorbereitungsraum" and "Naturwissenschaftsvorbereitungsraum". Open Rooms, 390 pixels wide, with Chromium emulating a phone.
- Right: each name wraps inside its tile, as it does in a thing's list, and the navigation stays at the foot of the screen.
- What it did: the end of the first name was hidden under the next tile, and the second ran off the screen. That made the page 492 pixels wide, and the navigation began 1,007 pixels down a screen of 844. Homes also overflows with the second name, at 320 pixels.

### For the owner to decide
I saw each of these. Nothing rules them out, but they could hurt someone.
- **Should a report that was held up overrule a newer one?** A taps "Not here" for the Gym with no signal. Fifteen seconds later B takes the ladder to the Gym, and then A's signal comes back. The ladder is "Missing", the Gym has dropped, and B no longer has it.
- **Should a colleague's "Found it" hide the hint of whoever has the thing?** A has it in the Hall, with "Knock first". B taps "Found it" there. A still has it, but the hint leaves the list of rooms, and is only under "Latest reports".
- **Should People say that an invitation couldn't be delivered?** The relay refused an address with 550. The form had succeeded, and People went on saying "Invited". The log said only that two jobs were given up, and not for whom. The other was for jörg@example.com, which the server accepts but didn't send through my plain relay.
- **Should a wrong clock make an old sighting look fresh?** A took the ladder until 10:00 while the server's clock was three days ahead. Thirty hours after it was put right, at 15:00, the screen said that A has it "until 10:00 AM" and that it was seen "just now". README.md names the long taking, but not the "just now". A device whose own clock is an hour slow also went on saying "just now" after the first minute.
- **Should areas be compared as names are?** "Ground floor", "ground floor" and "Ground  floor" with two spaces give three headings on the Rooms screen. A trailing space gives a fourth choice in Setup's Area filter.

### What I tried, and found right
- Setup: pasting 400 names, with repeats, blank lines, quotes and one that's too long. Two custodians editing one thing, a home that's closed during the edit, and time zones that are typed, cleared or suggested under an old name.
- Accounts: odd addresses, withdrawing someone who has joined, a link after disabling and enabling, and a password that's too short. Also changing a password with a second session open, being demoted or disabled with a screen open, signing in again over a half-filled form, and Back after signing out.
- Mail, through a relay of my own: good addresses among refused and slow ones, a kill while it was down, and an invitation that was withdrawn meanwhile. Each link that arrived worked, and the withdrawn one wasn't sent.
- Data: an upgrade from 04de8c2, with an old page and an invitation still open, kept everything. The server refused to start on going back after a taking, on a folder that was in use, and on a journal that was cut in half. Reports and places kept their order when the clock was set back over a restart.
- The page: picking between "Büro" and "Buro", a room that's renamed or moves in the list while it's being picked, and searching with curly quotes or wide spaces. Also nine tabs at once, bad addresses, two taps that an outage held up, and 20 minutes offline. "My reports" lost no row when reports were retracted between its pages.
- 400 rooms, 150 things and 10,000 reports, with the browser slowed four times. The first screen, Rooms, a room and a thing's whole list never froze for as long as a second.
