// The custodian's list of rooms.
import calls { Edit }
import fields
import server/backend { Tx }
import ./naming
import ./records { Area, Name, Room }
import ./roles { Custodian }
import ./spelling
import ./state { State }

pub data RoomDetails { name: Name, area: Area }
pub data ListedRoom { key id: Text, details: RoomDetails, is_open: Bool }

pub RoomDetails is fields.Fields
pub ListedRoom is fields.Fields

fn RoomDetails.new(room: Room) -> RoomDetails { RoomDetails { name: room.name, area: room.area } }

export query list(_: Custodian, db: State) -> List<ListedRoom> {
  db.all_rooms()
    .map(((id, room)) => ListedRoom { id, details: RoomDetails(room), is_open: room.is_open })
}

// Adds all of the rooms, or none of them.
export mutation add(_: Custodian, edit db: State, edit tx: Tx, names: List<Name>, area: Area) {
  if names.is_empty() {
    fail calls.invalid("Enter at least one room.", field: "names")
  }

  var earlier = Map<Text, Text>()  // the names so far, by their keys
  for name in names {
    key = spelling.key(name)
    if earlier.get(key) is some(twin) {
      fail calls.invalid("{twin} is in the list twice.", field: "names")
    }

    earlier[key] = name
    id = tx.new_id()
    naming.check(db, :room, id, name, field: "names")
    db.rooms.insert(id, Room { name, area })
  }
}

export mutation update(
  _: Custodian,
  edit db: State,
  id: Text,
  change: Edit<RoomDetails>,
) -> RoomDetails {
  claim if succeeds {
    (old db).rooms.row(id) is some(was)
      and db.rooms.row(id) == Room { name: result.name, area: result.area, is_open: was.is_open }
      and db.rooms.differs_only_at((old db).rooms, id)
  }

  saved = db.room(id)
  details = change.over(RoomDetails(saved))
  naming.check(db, :room, id, details.name)
  db.rooms.put(id, Room { ..saved, name: details.name, area: details.area })
  details
}

export mutation set_open(_: Custodian, edit db: State, id: Text, is_open: Bool) {
  claim if succeeds {
    (old db).rooms.row(id) is some(was)
      and db.rooms.row(id) == Room { ..was, is_open }
      and db.rooms.differs_only_at((old db).rooms, id)
  }

  saved = db.room(id)
  if not is_open and db.things.count_by(it => it.kept_in, id) > 0 {
    resident = db.things.all_with_key(it => it.kept_in, id).values()[0].name
    fail calls.invalid("{resident} is kept in {saved.name}. Give it another home first.")
  }

  db.rooms.put(id, Room { ..saved, is_open })
}
