// Every open room, area by area, with what should be in it.
import /src/finder { ThingCard }
import /src/rounds { OpenRoom }
import ../layout { Shell }
import ../thing_parts { KindPicture }
import ../word_search { has_all_words }

view RoomsScreen(edit search: Text = "") at "/rooms" in Shell {
  live rooms = await Server.rounds.open_rooms()
  live things = await Server.finder.cards()
  live shown = @rooms.filter(room => has_all_words("{room.name} {room.area}", @search))

  <title>"Rooms"</title>
  <header><h1>"Where are you?"</h1></header>
  <input
    class="big-search"
    type="search"
    aria-label="Search the rooms"
    placeholder="Room, floor or wing…"
    value={edit @search}
  />
  if @shown.is_empty() {
    <p class="empty">"The custodian hasn't listed such a room."</p>
  }
  for area, in_area in by_area(@shown) {
    <section>
      if not area.is_blank() { <h2>{area}</h2> }
      <div class="tiles">
        for room in in_area {
          <RoomTile room={room} things={@things.filter(thing => should_be_in(thing, room))}/>
        }
      </div>
    </section>
  }
}

pub fn should_be_in(thing: ThingCard, room: OpenRoom) -> Bool {
  (thing.last_seen?.room_id else thing.home_id) == room.id and thing.whereabouts is not :missing
}

fn by_area(rooms: [OpenRoom]) -> Map<Text, List<OpenRoom>> {
  var areas = Map<Text, List<OpenRoom>>()
  for room in rooms { areas.get_or_insert(room.area.trim(), []).push(room) }
  areas
}

view RoomTile(room: OpenRoom, things: [ThingCard]) {
  <a class="tile" class.occupied={not things.is_empty()} href="/rooms/{room.id}">
    <strong>{room.name}</strong>
    for thing in things {
      <span class="occupant"><KindPicture kind={thing.kind}/>{thing.name}</span>
    }
  </a>
}
