// The school's rooms.
import ../../src/rooms
import ./layout { Shell }

view RoomsScreen() at "/" in Shell {
  live all_rooms = await Server.rooms.list()

  <header>
    <h1>"Rooms"</h1>
  </header>
  <ul class="list">
    for room in @all_rooms { <li>{room.name}</li> }
  </ul>
}
