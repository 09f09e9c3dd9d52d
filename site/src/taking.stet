// "I'm taking it" and "Another hour". Any screen may offer the first, so its form is drawn once, in
// the Shell.
import time
import widgets/combobox { Option }
import widgets/dialog
import widgets/toasts
import /src/end_time { EndTime }
import /src/finder { ThingCard }
import /src/reports { Note }
import /src/rounds
import /src/shown_taking { ShownTaking }
import /src/takings { Answer, Priority }
import ./forms { FormButtons, FormDialog }
import ./report_fields { HintField, RoomField }
import ./thing_parts { held_by_me }
import ./undo

var chosen: ThingCard? = none

pub fn open_form(thing: ThingCard) { @chosen = thing }

// A sighting's toast has room for just its Undo, so this offer has a toast of its own.
task offer_taking {
  restart on undo.latest

  thing = undo.latest?.sighted else return
  if await toasts.show_with_button("Carrying {thing.name} off?", "I'm taking it") {
    open_form(thing)
  }
}

pub view TakingDialog() {
  if @chosen is some(thing) {
    <TakingForm key={thing.id} thing={thing} on.close={@chosen = none}/>
  }
}

view TakingForm(thing: ThingCard, on.close) {
  live rooms = Server.rounds.open_rooms()
  live offered = Server.takings.offered_end()
  var typed_end: EndTime? = none
  live shown_end = @typed_end else @offered
  live options = @rooms.map(all => all.map(room => Option { value: room.id, label: room.name }))

  // A time belongs to the school's day on which it's typed, and only the offer says which that is.
  fn keep_end(until: time.TimeOfDay?) {
    if @offered is some(today) and until is some(clock) {
      @typed_end = EndTime { date: today.date, time: clock }
    }
  }

  fn send(room_id: Text, note: Note) {
    end = @shown_end else await Server.takings.offered_end()
    thanks = "Everyone can now see that you have {thing.name}."
    await send_taking(
      thing,
      thanks,
      ahead_of => await Server.takings.add(thing.id, room_id, end, note, ahead_of),
    )
  }

  <FormDialog title="Taking {thing.name}" on.close={on.close()}>
    <form
      on.submit={
        // allow(unchecked-edit): This adds a report, and replaces nothing.
        await send(form)
        on.close()
      }
    >
      <RoomField
        label="Where is it going?"
        placeholder="Type the room's name or number"
        rooms={@options}
        initial={held_by_me(thing).map(own => Option { value: own.room_id, label: own.room })}
      />
      <div>
        <label>
          "Until"
          <input
            name="until"
            type="time"
            value={@shown_end?.time}
            required
            disabled={@offered is none}
            on.input={keep_end(value)}
          />
          <small>"By the school's clocks, and midnight at the latest."</small>
        </label>
      </div>
      <HintField example="Knock first"/>
      <FormButtons submit="Take it" on.cancel={on.close()}/>
    </form>
  </FormDialog>
}

pub view AnotherHour(thing: ThingCard, own: ShownTaking?) {
  fn send() {
    thanks = "Everyone can now see that you're keeping {thing.name}."
    await send_taking(thing, thanks, ahead_of => await Server.takings.extend(thing.id, ahead_of))
  }

  if own?.may_extend == true { <button on.click={await send()}>"Another hour"</button> }
}

// `attempt` is given the id of whomever the reader has confirmed going ahead of.
fn send_taking<E>(thing: ThingCard, thanks: Text, attempt: fn(Text?) -> Answer fails E) {
  var ahead_of: Text? = none
  loop {
    match await attempt(ahead_of) {
      :confirm(first) => {
        if not await wants_to_go_ahead(first, thing.name) {
          toasts.show("You haven't taken {thing.name}.")
          return
        }

        ahead_of = first.person_id
      }
      :saved(id) => {
        undo.offer(thanks, thing.id, id)
        return
      }
    }
  }
}

fn wants_to_go_ahead(first: Priority, thing: Str) -> Bool {
  detail = if first.has_it {
    "{first.name} has {thing} now."
  } else {
    "{first.name} is first in line for {thing}."
  }

  await dialog.confirm("Go ahead of {first.name}?", detail: detail, accept: "Take it anyway")
}
