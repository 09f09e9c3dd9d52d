// Sends a report, from whichever screen. That takes one tap, so each can be undone with another.
import widgets/toasts
import /src/finder { ThingCard }
import /src/reports { Note, Outcome }

pub fn send(thing: ThingCard, room_id: Text, room: Text, outcome: Outcome, note: Note = "") {
  id = await Server.reports.add(thing.id, room_id, outcome, note)
  thanks = match outcome {
    :seen => "Everyone will now look in {room} first."
    :not_there => "{room} has dropped to the bottom for today."
  }

  offer_undo(thanks, thing.id, id)
}

// Only the latest report has a toast, so there's no doubt about what Undo takes back.
action offer_undo(message: Text, thing_id: Text, report_id: Text) {
  restart if running

  if await toasts.show_with_button(message, "Undo", kind: :success) {
    await Server.reports.retract(thing_id, report_id)
  }
}
