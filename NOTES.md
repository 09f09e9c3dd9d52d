# Notes

## Rules that must always hold
Who may see and do what:
- A visitor sees nothing but the forms for signing in and choosing a password. People join by a custodian's invitation.
- Staff see every thing, room and report, with the name of whoever made it, and who has each thing and who is waiting for it. They report a sighting, a search in vain, a taking or a return.
- A custodian does all that too. Only a custodian changes the things, the rooms, the time zone and people's accounts, or sees email addresses, who invited whom and the advice on better homes.
- No invitation with a known sender can be accepted once that sender has been disabled or demoted.

Reports:
- Nobody retracts anyone else's report, not even a custodian for someone who has left, and nobody rewrites one.
- A new report is about a thing that's in use and a room that's open. It carries the name of whoever made it, and the time when it arrived.
- After a retraction, every list and all advice are as if that report had never been made.
- Takings and returns are reports, and each is a sighting in its room. Neither a return nor a repeated sighting ever counts as a find, in a list or in the advice.
- Nobody is warned of an unsaved change, or kept from signing out, unless the server has yet to answer it. That goes for an Undo too, and whatever offers are showing.

Having a thing, and waiting for it:
- At most one person has a thing at any moment, and only by their own taking.
- No taking is saved ahead of someone with priority, unless its author confirmed that very person.
- A taking ends at the time that its author typed, or isn't saved.
- "Another hour" never runs past the school's midnight.
- A reminder that time has run out is shown only to the person whose time it was, and doesn't mean that they still have the thing.
- Nobody removes another's place in a line, except by disabling them or retiring the thing.
- Waiting never changes the order of rooms, a count of finds or the advice.

Where to look:
- Everyone gets the same list, and it has every open room exactly once.
- A room that was searched in vain today is below all that weren't, until the thing is seen there again. Seeing it somewhere else doesn't lift that room.
- The room of the latest sighting comes first, unless it has dropped, and the others follow in order of past finds.

Things and rooms:
- Every thing in use has a home, which is an open room.
- Things are retired and rooms are closed, but neither is deleted, so no report is lost with them.
- No thing is given another thing's name, and no room another room's, nor one that differs from it only in invisible characters.
- The custodian is never advised to move a thing to a room where it has lately turned up less than at home.

## Other rules that a user would notice
Days and times:
- Days and times go by the school's present time zone, which is UTC until a custodian sets it. So a new zone can change what's a repeat, a drop or a reminder, end a place in a line, or bring back one whose owner has joined no line since.
- Midnight ends drops, places in line and reminders. A room that had dropped then has a warning, if the thing hasn't been seen anywhere since. If the clocks go back across midnight, the new day begins at the first one.
- An end time of 00:00 is the midnight that ends the day, and leaves no reminder. A time that the clocks show twice is the first that's still to come, and one that they skip is refused.

Hunting:
- A repeat is one whoever made the sighting before it, whatever searches came between, and even once that sighting is too old for the advice. It's still listed, gives "Last seen" its author, time and hint, and lifts its room. A retraction can turn a repeat into a find, or a find into a repeat.
- "Missing" goes by one room: the last known one, even if it's closed, or else the thing's present home. Midnight doesn't end it, and any sighting does. The card stresses the room that heads the list, even one that has been searched.
- A room's screen and its tile expect each thing that was last seen there, or is kept there and has never been seen, unless it's "Missing".
- A find counts toward the order at any age, and a report can be retracted at any age. Reopening a room, or putting a thing back in use, brings its finds back.

Taking and returning:
- The form offers an hour ahead, or midnight if that's sooner, and follows the clock until a time is typed. It has the room chosen only for whoever has the thing.
- A typed time stays as it is, and belongs to the school's day on which it was typed. If it has passed when it's sent or confirmed, it's refused, and the form stays open. The page gets that day from the server, so nothing can be typed until the offer has come, and a page that has been cut off since before midnight needs the time typed again.
- "I'm taking it" is on a thing's screen. It's also offered for as long as Undo is, after a sighting that isn't itself a taking or a return.
- Someone still has a thing after they're disabled, its room is closed, it's retired or the time zone changes.
- "Put it back" is offered to everyone while a thing in use isn't "At home" or "Not seen yet", and reports the home that was shown. "Left it here" is offered to whoever has it or is reminded of it, and reports the room that they took it to.
- "Another hour" and a reminder are on the first screen and on the thing's own. The hour is a new taking, with Undo, and is 60 real minutes even when the clocks change. From a screen that's out of date, it adds to the taking that the person has by then, and is refused if they neither have the thing nor are reminded of it.
- The first screen begins with the things that the reader has. Next come those whose time has run out, and then those that nobody has and that they're first in line for.

Lines:
- Joining twice changes nothing, and nobody is mailed when it's their turn.
- Retracting a taking gives back the place that it ended, unless that would have ended anyway. Someone who had joined again then has just the earlier place.
- Someone who is in line keeps their place if a retraction means that they have the thing again.

The custodian's work:
- Of equally good homes, the advice picks the one where the thing turned up first in its 60 days. A move doesn't change where the thing was last seen, and isn't refused just because another room has drawn ahead.
- Names count as the same if they differ only in case, in spare spaces, in the kind of space or in invisible characters, such as control codes. Tabs, line breaks and Braille's blank count as spaces. A new name for a room, a thing or a person needs a character that can be seen. A room or a thing that another release saved against these rules keeps its name until it's renamed, and can be edited, closed or retired.
- If one of several new rooms has a name that's taken, or that's in the list twice, none is added, and the refusal says which.
- An invitation belongs to the custodian who sent it last. Changing its role, or asking for its link by "Forgot your password?", doesn't change that. People shows that sender's name and address, also after the person has joined. One from before senders were saved shows none, and lasts out its week.
- Enabling or promoting a former custodian brings back none of their invitations.

On every screen:
- A search field finds whatever has all of the words that are typed, in any order. In Setup's tables that includes the status that a row shows.
- Every name, area, description and hint wraps within its place, in the middle of a word if it has to, on any screen from 320 pixels up. Only a field that's being typed in keeps it on one line.
