// Sends a report, from whichever screen. That takes one tap, so each can be undone with another.
import widgets/toasts
import /src/finder { ThingCard }
import /src/reports { Note, Outcome }
import ./taking

pub fn send(thing: ThingCard, room_id: Text, room: Text, outcome: Outcome, note: Note = "") {
  id = await Server.reports.add(thing.id, room_id, outcome, note)
  thanks = match outcome {
    :seen => "Everyone will now look in {room} first."
    :not_there => "{room} has dropped to the bottom for today."
  }

  offer_undo(thanks, thing.id, id, sighted: if outcome is :seen { thing } else { none })
}

data SavedReport { thanks: Text, thing_id: Text, id: Text, sighted: ThingCard? }

// Only the latest report has toasts, so there's no doubt about what Undo takes back.
var latest: SavedReport? = none

// A thing that's been `sighted` is offered for taking too.
pub fn offer_undo(thanks: Text, thing_id: Text, id: Text, sighted: ThingCard? = none) {
  @latest = SavedReport { thanks, thing_id, id, sighted }
}

// If an action waited for the button, the page would count that as a change that isn't saved yet.
task wait_for_undo {
  restart on @latest

  report = @latest else return
  if await toasts.show_with_button(report.thanks, "Undo", kind: :success) { undo(report) }
}

action undo(report: SavedReport) {
  overlap if running

  @latest = none
  await Server.reports.retract(report.thing_id, report.id)
}

// A toast has room for one button, so this has its own.
task offer_taking {
  restart on @latest

  thing = @latest?.sighted else return
  if await toasts.show_with_button("Carrying {thing.name} off?", "I'm taking it") {
    taking.open_form(thing)
  }
}
