# Reviews

## 2027-01-08, at 8bd7303 (after "Another hour")
Three bugs, all in the page and none of them grave. I found no wrong answer or lost data in the server. The examples use the ticket's school: Gym, Hall and Store, a ladder, and staff A and B.

### Bugs, worst first
**1. A report that was saved is treated as unsaved for as long as its Undo shows.** Seen in Chromium against the built server, and the reload also in a scene.
- Input: A has the ladder until 10:00, and taps "Another hour". The card says 11:00, and the toast says "Everyone can now see that you're keeping Ladder." Three seconds later A reloads.
- Right: the page reloads with no question or warning, as it does after 15 seconds. The server has answered, and nothing is left to send.
- What it did: the browser asked "Leave site?". The next page said "Your last change may not have been saved before you left. Please check.", and that was still up 15 seconds later. "Not here" and "Left it here" do the same. Someone who heeds it by tapping again adds a second hour.
- If A taps "Sign out" in place of reloading, the page says "Signing out. Please keep this page open while your changes are sent." for about 8 seconds, during which the session still works. With no toast, signing out is immediate.

**2. An end time that was typed can change by itself, and the changed time is saved.** Seen in a scene, and with real keys in Chromium against the built server.
- Input: at 09:00 A opens "I'm taking it", chooses the Gym and types 10:05 under "Until". A is interrupted, and presses "Take it" at 09:10.
- Right: A has it until 10:05, which is what A typed, and is still a time that's allowed.
- What it did: the field said 10:06 at 09:06, and went on a minute at a time. The taking was saved until 10:10, with no warning. A one-minute gap is enough: 13:35, typed at 12:34, was saved as 13:36 at 12:36. A time that was typed three hours ahead stayed as it was.

**3. On a phone, a room whose name is one long word pushes Undo off the screen.** Seen in Chromium, 390 pixels wide.
- Input: a room that's named with 60 Ws, which the form allows. A takes the ladder there, and taps "Left it here".
- Right: the toast wraps the name, as the cards do, and its Undo can be pressed.
- What it did: Undo's right edge was at 973 pixels, and the page doesn't scroll sideways. With "Naturwissenschaftsvorbereitungsraum", Undo stuck out of the toast and the × was off the screen. A long name with spaces is fine.

### For the owner to decide
I saw each of these. NOTES.md allows them, but they could hurt someone.
- **Should a stale "Left it here" end someone else's taking?** A's reminder is on a screen that hasn't caught up, and B has just taken the ladder to the Hall. A taps "Left it here". B no longer has it, everyone is sent to the Gym, and neither of them is warned.
- **Should a stale "Another hour" add to a different taking?** A's screen says Gym until 10:00, but A has since taken it to the Hall until 15:00. The tap gives Hall until 16:00.
- **Should a form that's left open over midnight take the thing for the whole next day?** A types 23:59 at 23:58, and presses "Take it" at 00:01. A then has it for almost 24 hours. Only a taking that's waiting at "Go ahead of …?" is refused after midnight.
- **May a new time zone leave "Another hour" running past midnight?** A keeps the ladder until midnight in UTC, and the custodian then sets Asia/Tokyo. A has it until 09:00 the next morning. The ticket's "never" holds only for the zone at the time of the tap.
- **Should a reminder offer buttons that can't work?** Once the Gym is closed, it still shows "Another hour" and "Left it here", and both are refused.
- **Should someone who is disabled keep a thing?** B is still asked to go ahead of A, until A's time runs out or someone returns it.

### What I tried, and found right
- The built server: a stranger's calls, one request repeated at once and after a kill, 30 taps of "Another hour" at once, and two custodians demoting each other at once. Also inviting an address that has an account, and a member's address as ADMIN_EMAIL.
- 4,000 random reports, takings, further hours, returns, places and retractions, with kills, against a model of my own. It agreed on who has the thing, who is asked, the line, the finds and the drops. The clock didn't move in that run.
- A taking in each of the 598 time zones. In 13 the time offered differs by an hour from Node's, whose zone data is older (2026a against 2026f). I couldn't check those against anything newer.
- 400 rooms, 150 things and 100,000 reports, with the things missing. The first screen, a thing's list and the advice each took under 30 ms, and a restart under half a second. After about 100,000 changes in a day, the server library refuses that one person with 429.
- The page: double taps, lost and late replies, Undo while offline or behind a slow report, a confirmation whose card goes, a second person signing in on the same tab, a screen left open over the end time and midnight, and a browser in another time zone.
