// The school's rooms.
import ../../src/rooms
import ./layout { Layout }

view RoomsScreen() at "/" in Layout {
  live all_rooms = await Server.rooms.list()

  <header>
    <h1>"Rooms"</h1>
    <button on.click={Server.sign_out("/")}>"Sign out"</button>
  </header>
  <ul class="list">
    for room in @all_rooms { <li>{room.name}</li> }
  </ul>
}
