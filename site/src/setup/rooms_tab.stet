// Where the custodian adds, renames and closes rooms.
import editing { Draft }
import fields
import icons { Icon }
import extra/data_table { DataTable }
import widgets/combobox
import widgets/menus { Menu, MenuItem }
import /src/rooms { ListedRoom }
import ../forms { Field, FormButtons, FormDialog }
import ./frame { Setup }

// The table searches a row's fields, and not what's drawn from them.
data RoomRow { room: ListedRoom, status: Text }

RoomRow is fields.Fields

fn RoomRow.new(room: ListedRoom) -> RoomRow {
  RoomRow { room, status: if room.is_open { "Open" } else { "Closed" } }
}

view RoomsTab() at "/setup/rooms" in Setup {
  live all_rooms = await Server.rooms.list()
  live columns = [
    data_table.column("room.details.name", "Room", cell_class: "wrap"),
    data_table.column("room.details.area", "Area", filter: true, cell_class: "wrap"),
    data_table.column("room.is_open", "Status", also_shows: ["status"]),
    data_table.actions_column("Actions"),
  ]
  live rows = @all_rooms.map(room => RoomRow(room))
  live table = data_table.table(@rows, row => row.room.id, @columns)
  var is_adding = false
  var edited_id: Text? = none

  <title>"Set up the rooms"</title>
  <DataTable
    table={@table}
    label="All rooms"
    empty="List every place where a ladder could be left, corridors too."
  >
    view buttons() {
      <button class="primary" on.click={@is_adding = true}>
        <Icon name={icons.plus}/>"Add rooms"
      </button>
    }
    view cell(row, field) {
      room = row.room
      match field {
        "room.is_open" => <span class.badge={not room.is_open}>{row.status}</span>
        "actions" => <RoomMenu room={room} on.change={@edited_id = room.id}/>
        else => "{@table.cell_text(row, field)}"
      }
    }
  </DataTable>
  if @is_adding { <NewRoomsForm on.close={@is_adding = false}/> }
  if @all_rooms.first_where(it => it.id == @edited_id) is some(room) {
    <RoomEditor room={room} on.close={@edited_id = none}/>
  }
}

view RoomMenu(room: ListedRoom, on.change) {
  <Menu class="ghost icon" aria-label="Change {room.details.name}">
    view label() { <Icon name={icons.ellipsis}/> }
    <MenuItem on.click={on.change()}>"Edit"</MenuItem>
    <MenuItem on.click={await Server.rooms.set_open(room.id, not room.is_open)}>
      if room.is_open { "Close the room" } else { "Reopen the room" }
    </MenuItem>
  </Menu>
}

view NewRoomsForm(on.close) {
  var names: List<combobox.Option> = []

  <FormDialog title="New rooms" on.close={on.close()}>
    <form
      on.submit={
        // allow(unchecked-edit): The chips are new names, and replace nothing.
        await Server.rooms.add(form)
        on.close()
      }
    >
      <div class="field">
        <label for="room-names">"Names"</label>
        <combobox.MultiSelect
          id="room-names"
          name="names"
          allows_custom={true}
          no_options=""
          options={[]}
          chosen={@names}
          on.change={@names = value}
        />
        <small class="muted">
          "Press Enter after each, or paste a column from a spreadsheet. A comma or a semicolon ends a name too."
        </small>
      </div>
      <Field label="Floor or wing" name="area" placeholder="Ground floor"/>
      <FormButtons submit="Add" on.cancel={on.close()}/>
    </form>
  </FormDialog>
}

view RoomEditor(room: ListedRoom, on.close) {
  var draft = Draft.of(room.details)

  <FormDialog title="Edit {room.details.name}" on.close={on.close()}>
    <form
      edits={edit @draft}
      key={room.id}
      on.submit={
        await Server.rooms.update(room.id, form)
        on.close()
      }
    >
      <Field label="Name" value={edit @draft.name} required/>
      <Field label="Floor or wing" value={edit @draft.area}/>
      <FormButtons submit="Save" on.cancel={on.close()}/>
    </form>
  </FormDialog>
}
