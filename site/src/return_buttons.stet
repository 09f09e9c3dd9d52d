// The ways in which the reader can return a thing, each by one tap.
import /src/finder { ThingCard }
import /src/records { Return }
import /src/shown_taking { ShownTaking }
import /src/takings
import ./reporting

// `own` is the taking by which the reader has the thing, or of which they're reminded.
pub view ReturnButtons(thing: ThingCard, own: ShownTaking?) {
  fn send(room_id: Text, room: Text, way: Return) {
    id = await Server.takings.add_return(thing.id, room_id, way)
    reporting.offer_undo("Everyone will now look in {room} first.", thing.id, id)
  }

  if thing.whereabouts is not :at_home | :unseen {
    <button on.click={await send(thing.home_id, thing.home, :put_back)}>
      "Put it back in {thing.home}"
    </button>
  }
  if own is some(taken) {
    <button on.click={await send(taken.room_id, taken.room, :left_here)}>"Left it here"</button>
  }
}
