# Notes

## Open questions about the spec
- Should a typed time that the clocks skip be refused? 02:30 on the night when they go forward could be taken as 03:30, but a taking has to end at the time that was typed. So it's refused with the reason.

## Rules that must always hold
Who may see and do what:
- A visitor sees nothing but the forms for signing in and choosing a password. People join by a custodian's invitation.
- Staff see every thing, room and report, with the name of whoever made it. They also see who has each thing and who is waiting for it. They report a sighting, a search in vain, a taking or a return.
- A custodian does all that too. Only a custodian changes the things, the rooms, the time zone and people's accounts, or sees email addresses, who invited whom and the advice on better homes.
- No invitation with a known sender can be accepted once that sender has been disabled or demoted.

Reports:
- Nobody retracts anyone else's report, and nobody rewrites one.
- A report carries the name of whoever made it, and the time when it arrived.
- A new report is about a thing that's in use and a room that's open.
- After a retraction, every list and all advice are as if that report had never been made.
- A repeated sighting never changes a count of finds or the advice.
- Nobody is warned of an unsaved change, or kept from signing out, unless the server has yet to answer it. That goes for an Undo too, and whatever offers are showing.
- Takings and returns are reports, and each is a sighting in its room. A return is never a find.

Having a thing, and waiting for it:
- At most one person has a thing at any moment, and only by their own taking.
- No taking is saved ahead of someone with priority, unless its author confirmed that very person.
- A taking ends at the time that its author typed, or isn't saved.
- "Another hour" never runs past the school's midnight.
- A reminder that time has run out is shown only to the person whose time it was, and doesn't mean that they still have the thing.
- Nobody removes another's place in a line, except by disabling them or retiring the thing.
- Waiting never changes the order of rooms, a count of finds or the advice.

Where to look:
- Everyone gets the same list, and it has every open room exactly once.
- A room that was searched in vain today is below all that weren't, until the thing is seen there again. Seeing it somewhere else doesn't lift that room.
- The room of the latest sighting comes first, unless it has dropped.
- The other rooms follow in order of past finds.

Things and rooms:
- Every thing in use has a home, which is an open room.
- Things are retired and rooms are closed, but neither is deleted, so no report is lost with them.
- No thing is given another thing's name, and no room another room's, nor one that differs from it only in invisible characters.
- The custodian is never advised to move a thing to a room where it has lately turned up less than at home.

## Other rules that a user would notice
The owner has decided these:
- A drop ends at the next sighting in that room, or at the school's midnight.
- Nobody retracts another's report, not even a custodian for a leaver.
- "Another hour" asks "Go ahead of …?" when the time has run out and someone else is first in line. It's refused in a room that has since been closed.
- One person's reports aren't limited. The remedy is to disable the account.
- "Missing" depends on the one room. So a thing that has never been seen goes back to "Not seen yet" if it gets a home that nobody has searched, and one that was last seen in a room that's now closed stays "Wandered".

Taking and returning:
- The author of a thing's latest taking has it until its end time, unless someone has since returned it, seen it in another room or searched that room in vain. That goes by the reports that stand. Meanwhile it's "Taken", and not "At home" or "Wandered".
- Nothing else ends that, not even disabling that person, closing the room, retiring the thing or changing the time zone.
- The end time is after now and no later than the school's midnight. The form offers an hour ahead, or midnight if that's sooner, and that follows the clock until a time is typed.
- A typed time stays as it is, and belongs to the school's day on which it was typed. If it has passed when it's sent, it's refused, and the form stays open for another.
- The page gets that day from the server, so a time can't be typed until the offer has come. A page that has been cut off since before midnight still has the old day, and a time that's typed there has to be typed again.
- Times are in the school's zone, and 00:00 is the midnight that ends the day. A time that the clocks show twice is the first that's still to come, and one that they skip is refused. A taking that's only confirmed after midnight is refused.
- "I'm taking it" is on a thing's screen. It's also offered for as long as Undo is, after a sighting that isn't itself a taking or a return.
- "Put it back" is offered to everyone while a thing isn't "At home" or "Not seen yet", and reports the home that was shown. "Left it here" is offered to whoever has it or is reminded of it, and reports the room that they took it to. Like any sighting, each is accepted from a screen that's out of date.
- The first screen begins with the things that the reader has. Next come those whose time has run out, and then those that nobody has and that they're first in line for.

Another hour, and reminders:
- Whoever has a thing is offered "Another hour", on the first screen and on the thing's own. It's a new taking, with the room and hint of their last one, and has Undo.
- It ends an hour after their end time, or an hour after the present minute if that has run out, and at midnight if that's sooner. The hour is 60 real minutes, also when the clocks change.
- It isn't offered if their end time is midnight already, or is after it because the time zone has changed.
- The author of a thing's latest taking is reminded from its end time until the school's midnight, unless someone has returned it, seen it in another room or searched that room in vain since it was taken. That goes by the reports that stand and the present time zone. A taking that lasts until midnight leaves no reminder.
- The reminder is on the first screen and on the thing's own, with "Another hour" and the ways to return it. A retired thing has none, unless it's put back in use that day.
- From a screen that's out of date, "Another hour" adds to the taking that the person has by then. It's refused if they neither have the thing nor are reminded of it.

Lines and priority:
- Anyone but the person who has a thing can join its line. Joining twice changes nothing.
- A place ends when that person leaves the line, takes the thing or is disabled, when the thing is retired, and at midnight. As with a room's drop, its day goes by the school's present time zone. So a new zone can end a place, or bring back one whose owner has joined no line since.
- Retracting a taking gives back the place that it ended, unless that would have ended anyway. Someone who had joined again then has just the earlier place.
- Someone who is in line keeps their place if a retraction means that they have the thing again.
- Priority belongs to whoever has the thing, or else to the first in line. Anyone else has to confirm that person to take it, and is asked again if priority has passed to a third. Nothing else needs confirming, and no mail is sent.

The rest:
- A "Missing" thing's card stresses the room that heads its list. That can be one that was searched in vain, after midnight or once every room has been.
- A sighting is a repeat if that thing's previous sighting, by anyone, was in the same room on the same day. Every other sighting is a find, unless it's a return. Searches in vain between the two make no difference.
- That goes by the reports that stand and the school's present time zone, so a retraction or a new zone can turn a repeat into a find, or a find into a repeat. A repeat stays one when the find before it falls out of the advice's 60 days.
- In every other way a repeat is a sighting. It's saved and listed, gives "Last seen" its author, time and hint, lifts its room from the bottom, and ends "Missing".
- Finds count toward the order for good.
- Of rooms with as many finds, the one with the later find comes first. Of those with none, home comes first, and the rest go by area and name.
- Of the rooms that have dropped, the one that was searched last is at the very bottom.
- After midnight a room that had dropped has its place back, with a warning if the thing hasn't been seen anywhere since.
- "Today" is the day in the school's time zone, which is UTC until a custodian sets it. If the clocks go back across midnight, the new day begins at the first midnight.
- A thing is "Missing" once its last known room has been searched in vain, or its present home if it has never been seen. Midnight doesn't end that, and a sighting anywhere does.
- A room's screen and its tile expect each thing that was last seen there, and each that's kept there and "Not seen yet". A "Missing" thing is expected nowhere.
- The advice on better homes counts the last 60 days. Of rooms with as many finds, it picks the one where the thing turned up first in that time. Accepting it changes a thing's home, and not where it was last seen. That's refused if the thing has since been retired, or the room no longer has enough finds against home, but not just because another room has drawn ahead.
- A closed room is in nobody's list, though a thing still says that it was last seen there. Reopening a room, or putting a thing back in use, brings its finds back.
- A report can be retracted at any age.
- Names that differ only in case, in spare spaces, in the kind of space or in invisible characters count as the same. Tabs, line breaks and Braille's blank count as a space, and the other invisible characters as nothing. If another release saved such a pair, both stay and can be edited.
- If one of several new rooms has a name that's taken, or that's in the list twice, none is added, and the refusal says which.
- A new name for a room, a thing or a person is refused if it has only spaces and invisible characters, which include control codes and Braille's blank. A room or thing that already has one keeps it until it's renamed, and can be edited, closed or retired.
- Disabling or demoting a custodian withdraws every invitation of theirs that nobody has accepted, whatever its role. Enabling or promoting them brings none back, and people who have joined stay.
- An invitation belongs to the custodian who sent it last. Changing its role, or asking for its link by "Forgot your password?", doesn't change that. People shows that sender's name and address, also after the person has joined.
- An invitation or account from before senders were saved shows none. Such an invitation lasts out its week, whoever is removed.
- A search field finds whatever has all of the words that are typed, in any order. In Setup's tables that includes the status that a row shows.
- Every name, area, description and hint wraps within its place, in the middle of a word if it has to, on any screen from 320 pixels up. Only a field that's being typed in keeps it on one line.
