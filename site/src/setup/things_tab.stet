// Where the custodian adds, edits and retires things.
import editing { Draft }
import fields
import icons { Icon }
import extra/data_table { DataTable }
import widgets/menus { Menu, MenuItem }
import /share/kinds { Kind }
import /src/rooms { ListedRoom }
import /src/things { ListedThing, ThingDetails }
import ../forms { Field, FormButtons, FormDialog }
import ./frame { Setup }

// The table searches a row's fields, and not what's drawn from them.
data ThingRow { thing: ListedThing, status: Text }

ThingRow is fields.Fields

fn ThingRow.new(thing: ListedThing) -> ThingRow {
  ThingRow { thing, status: if thing.is_in_use { "In use" } else { "Retired" } }
}

view ThingsTab() at "/setup/things" in Setup {
  live all_things = await Server.things.list()
  live all_rooms = await Server.rooms.list()
  live columns = [
    data_table.column("thing.details.name", "Thing", cell_class: "wrap"),
    data_table.column("thing.details.kind", "Kind", filter: true),
    data_table.column("thing.home", "Home", cell_class: "wrap"),
    data_table.column("thing.is_in_use", "Status", also_shows: ["status"]),
    data_table.actions_column("Actions"),
  ]
  live rows = @all_things.map(thing => ThingRow(thing))
  live table = data_table.table(@rows, row => row.thing.id, @columns)
  live has_rooms = @all_rooms.any(room => room.is_open)
  var is_adding = false
  var edited_id: Text? = none

  <title>"Set up the things"</title>
  if not @has_rooms {
    <p class="alert">
      <span>
        "Each thing needs a home, so " <a href="/setup/rooms">"list the rooms first"</a> "."
      </span>
    </p>
  }
  <DataTable
    table={@table}
    label="All things"
    empty="List the ladders, carts and projectors that wander."
  >
    view buttons() {
      <button class="primary" disabled={not @has_rooms} on.click={@is_adding = true}>
        <Icon name={icons.plus}/>"Add a thing"
      </button>
    }
    view cell(row, field) {
      thing = row.thing
      match field {
        "thing.details.kind" => "{thing.details.kind.label}"
        "thing.is_in_use" => <span class.badge={not thing.is_in_use}>{row.status}</span>
        "actions" => <ThingMenu thing={thing} on.change={@edited_id = thing.id}/>
        else => "{@table.cell_text(row, field)}"
      }
    }
  </DataTable>
  if @is_adding {
    <NewThingForm homes={@all_rooms} on.close={@is_adding = false}/>
  }
  if @all_things.first_where(it => it.id == @edited_id) is some(thing) {
    <ThingEditor thing={thing} homes={@all_rooms} on.close={@edited_id = none}/>
  }
}

view ThingMenu(thing: ListedThing, on.change) {
  <Menu class="ghost icon" aria-label="Change {thing.details.name}">
    view label() { <Icon name={icons.ellipsis}/> }
    <MenuItem on.click={on.change()}>"Edit"</MenuItem>
    <MenuItem on.click={await Server.things.set_in_use(thing.id, not thing.is_in_use)}>
      if thing.is_in_use { "Retire" } else { "Put back in use" }
    </MenuItem>
  </Menu>
}

view NewThingForm(homes: [ListedRoom], on.close) {
  var draft = Draft<ThingDetails>.blank()

  <FormDialog title="New thing" on.close={on.close()}>
    <form
      edits={edit @draft}
      key={1}
      on.submit={
        await Server.things.add(form)
        on.close()
      }
    >
      <ThingFields thing={edit @draft} homes={homes}/>
      <FormButtons submit="Add" on.cancel={on.close()}/>
    </form>
  </FormDialog>
}

view ThingEditor(thing: ListedThing, homes: [ListedRoom], on.close) {
  var draft = Draft.of(thing.details)

  <FormDialog title="Edit {thing.details.name}" on.close={on.close()}>
    <form
      edits={edit @draft}
      key={thing.id}
      on.submit={
        await Server.things.update(thing.id, form)
        on.close()
      }
    >
      <ThingFields thing={edit @draft} homes={homes}/>
      <FormButtons submit="Save" on.cancel={on.close()}/>
    </form>
  </FormDialog>
}

view ThingFields(edit thing: Draft<ThingDetails>, homes: [ListedRoom]) {
  <Field label="Name" value={edit @thing.name} placeholder="Tall ladder" required/>
  <label>
    "What it is"
    <select value={edit @thing.kind}>
      for kind in Kind.all { <option value={kind.name}>{kind.label}</option> }
    </select>
  </label>
  <label>
    "Where it's kept"
    <select value={edit @thing.home_id} required>
      <option value="">"Choose a room"</option>
      // A retired thing's home may have been closed since.
      for room in homes if room.is_open or room.id == @thing.home_id.text() {
        <option value={room.id}>{room.details.name}</option>
      }
    </select>
  </label>
  <Field label="How to recognize it" value={edit @thing.description} placeholder="Yellow, 12 feet"/>
}
