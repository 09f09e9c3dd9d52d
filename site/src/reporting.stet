// Sends a sighting, a search in vain or a return, from whichever screen.
import /src/finder { ThingCard }
import /src/records { Return }
import /src/reports { Note, Outcome }
import /src/takings
import ./undo

pub fn send(thing: ThingCard, room_id: Text, room: Text, outcome: Outcome, note: Note = "") {
  id = await Server.reports.add(thing.id, room_id, outcome, note)
  sighted = if outcome is :seen { some(thing) } else { none }
  undo.offer(thanks(outcome, room), thing.id, id, sighted: sighted)
}

pub fn send_return(thing: ThingCard, room_id: Text, room: Text, way: Return) {
  id = await Server.takings.add_return(thing.id, room_id, way)
  undo.offer(thanks(:seen, room), thing.id, id)
}

fn thanks(outcome: Outcome, room: Str) -> Text {
  match outcome {
    :seen => "Everyone will now look in {room} first."
    :not_there => "{room} has dropped to the bottom for today."
  }
}
