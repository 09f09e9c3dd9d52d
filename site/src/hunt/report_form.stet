// A report on any room, for someone who wasn't following the list or has something to add.
import widgets/combobox { Option }
import /src/finder { ThingCard }
import /src/hunt { Stop }
import /src/reports { Note, Outcome }
import ../forms { FormButtons, FormDialog }
import ../report_fields { HintField, RoomField }
import ../reporting

pub view ReportForm(thing: ThingCard, stops: [Stop], on.close) {
  live options = stops.map(stop => Option { value: stop.room_id, label: stop.name })

  fn send(room_id: Text, outcome: Outcome, note: Note) {
    room = stops.first_where(stop => stop.room_id == room_id)?.name else "that room"
    await reporting.send(thing, room_id, room, outcome, note)
  }

  <FormDialog title="Report on {thing.name}" on.close={on.close()}>
    <form
      on.submit={
        // allow(unchecked-edit): This adds a report, and replaces nothing.
        await send(form)
        on.close()
      }
    >
      <RoomField label="Room" placeholder="Type its name or number" rooms={@options}/>
      <fieldset>
        <legend>"What did you find?"</legend>
        <label><input type="radio" name="outcome" value="seen" checked/>"It's there"</label>
        <label><input type="radio" name="outcome" value="not_there"/>"It isn't there"</label>
      </fieldset>
      <HintField example="Behind the stage curtain"/>
      <FormButtons submit="Send" on.cancel={on.close()}/>
    </form>
  </FormDialog>
}
