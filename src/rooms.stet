// The custodian's list of rooms.
import calls
import unicode
import server/backend { Tx, User }
import ./records { Area, Name, Room }
import ./roles { Custodian }
import ./state { State }

pub data ListedRoom { key id: Text, name: Name, area: Area, is_open: Bool }

pub fn ListedRoom.new(id: Str, room: Room) -> ListedRoom {
  ListedRoom { id, name: room.name, area: room.area, is_open: room.is_open }
}

export query list(user: User, db: State) -> List<ListedRoom> {
  db.all_rooms(user).map(((id, room)) => ListedRoom(id, room))
}

// Adds all of the rooms, or none of them.
export mutation add(_: Custodian, edit db: State, edit tx: Tx, names: List<Name>, area: Area) {
  if names.is_empty() {
    fail calls.invalid("Enter at least one room.", field: "names")
  }

  for name in names {
    id = tx.new_id()
    check_name_is_free(db, id, name)
    db.rooms.insert(id, Room { name, area })
  }
}

fn check_name_is_free(db: State, id: Str, name: Str) {
  (holder_id, holder) = db.rooms.find(it => it.name, unicode.name_key(name)) else return
  if holder_id != id {
    fail calls.invalid("There's already a room called {holder.name}.")
  }
}
