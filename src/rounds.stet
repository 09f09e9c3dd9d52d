// The school room by room, for someone who is walking through it and notices what's there.
import server/backend { User }
import ./state { State }

pub data OpenRoom { key id: Text, name: Text, area: Text }

export query open_rooms(_: User, db: State) -> List<OpenRoom> {
  db.open_room_ids().map(id => OpenRoom(db, id))
}

export query room(_: User, db: State, id: Text) -> OpenRoom { OpenRoom(db, id) }

fn OpenRoom.new(db: State, id: Str) -> OpenRoom {
  saved = db.open_room(id)
  OpenRoom { id, name: saved.name, area: saved.area }
}
