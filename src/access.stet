// Who may see and do what. Queries and mutations get their rows from these functions.
part of state

// ## Rooms and things
// Everyone who is signed in may read these, and an export that changes one takes a Custodian.

// Every room with its id, area by area, with "Room 9" before "Room 10".
pub fn State.all_rooms(self) -> List<(Text, Room)> {
  var rooms = @rooms.all().to_list()
  rooms.sort_by(((_, room)) => (text_order.sort_key(room.area), text_order.sort_key(room.name)))
  rooms
}

pub fn State.room(self, id: Str) -> Room {
  @rooms.get(id) else fail calls.not_found("There's no such room.")
}

// Every thing with its id, in order of their names.
pub fn State.all_things(self) -> List<(Text, Thing)> {
  var things = @things.all().to_list()
  text_order.sort_by(edit things, ((_, thing)) => thing.name)
  things
}

pub fn State.thing(self, id: Str) -> Thing {
  @things.get(id) else fail calls.not_found("There's no such thing.")
}
