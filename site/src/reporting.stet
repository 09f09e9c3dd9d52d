// Sends a report, from whichever screen. That takes one tap, so each can be undone with another.
import widgets/toasts
import /src/finder { ThingCard }
import /src/reports { Note, Outcome }
import ./taking

pub fn send(thing: ThingCard, room_id: Text, room: Text, outcome: Outcome, note: Note = "") {
  id = await Server.reports.add(thing.id, room_id, outcome, note)
  thanks = match outcome {
    :seen => "Everyone will now look in {room} first."
    :not_there => "{room} has dropped to the bottom for today."
  }

  offer_undo(thanks, thing.id, id)
  if outcome is :seen { offer_taking(thing) }
}

// Only the latest report has a toast, so there's no doubt about what Undo takes back.
pub action offer_undo(message: Text, thing_id: Text, report_id: Text) {
  restart if running

  offer_taking.stop()
  if await toasts.show_with_button(message, "Undo", kind: :success) {
    offer_taking.stop()
    await Server.reports.retract(thing_id, report_id)
  }
}

// A toast has room for one button, so this has its own.
action offer_taking(thing: ThingCard) {
  restart if running

  if await toasts.show_with_button("Carrying {thing.name} off?", "I'm taking it") {
    taking.open_form(thing)
  }
}
