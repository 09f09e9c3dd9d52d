// The ways in which the reader can return a thing, each by one tap.
import /src/finder { ThingCard }
import /src/shown_taking { ShownTaking }
import ./reporting

// `own` is the taking by which the reader has the thing, or of which they're reminded.
pub view ReturnButtons(thing: ThingCard, own: ShownTaking?) {
  if thing.whereabouts is not :at_home | :unseen {
    <button on.click={await reporting.send_return(thing, thing.home_id, thing.home, :put_back)}>
      "Put it back in {thing.home}"
    </button>
  }
  if own is some(taken) {
    <button on.click={await reporting.send_return(thing, taken.room_id, taken.room, :left_here)}>
      "Left it here"
    </button>
  }
}
