// Finding rooms and things, whose tables any module may read.
part of state

// Every room with its id, area by area, with "Room 9" before "Room 10".
pub fn State.all_rooms(self) -> List<(Text, Room)> {
  claim every (id, room) in result { identical(@rooms.row(id), some(room)) }
  claim every id: Text {
    @rooms.row(id) is none or any listed in result { listed.0 == id }
  }

  claim every j in 0..result.size {
    every i in 0..j { are_in_order(result[i].1, result[j].1) }
  }

  var rooms = @rooms.all().to_list()
  rooms.sort_by(((_, room)) => (spelling.sort_key(room.area), spelling.sort_key(room.name)))
  rooms
}

pub fn State.open_room_ids(self) -> List<Text> {
  // These are just the open rooms, each once, by area and name.
  claim every id: Text { result.has(id) == (@rooms.row(id)?.is_open == true) }
  claim result.all_distinct(id => id)
  claim every j in 0..result.size {
    every i in 0..j {
      @rooms.row(result[i]) is some(earlier)
        and @rooms.row(result[j]) is some(later)
        and are_in_order(earlier, later)
    }
  }

  @all_rooms().filter(((_, room)) => room.is_open).map(((id, _)) => id)
}

spec fn are_in_order(earlier: Room, later: Room) -> Bool {
  opaque

  (spelling.sort_key(earlier.area), spelling.sort_key(earlier.name))
    <= (spelling.sort_key(later.area), spelling.sort_key(later.name))
}

pub fn State.room(self, id: Str) -> Room {
  @rooms.get(id) else fail calls.not_found("There's no such room.")
}

pub fn State.open_room(self, id: Str) -> Room {
  room = @room(id)
  if not room.is_open { fail calls.invalid("The custodian has closed {room.name}.") }
  room
}

// Every thing with its id, in order of their names.
pub fn State.all_things(self) -> List<(Text, Thing)> {
  var things = @things.all().to_list()
  things.sort_by(((_, thing)) => spelling.sort_key(thing.name))
  things
}

pub fn State.things_in_use(self) -> List<(Text, Thing)> {
  claim every (id, thing) in result { @things.row(id) == thing and thing.is_in_use }
  claim every id: Text {
    if @things.row(id)?.is_in_use == true { result.any(listed => listed.0 == id) }
  }

  @all_things().filter(((_, thing)) => thing.is_in_use)
}

pub fn State.thing(self, id: Str) -> Thing {
  @things.get(id) else fail calls.not_found("There's no such thing.")
}

pub fn State.thing_in_use(self, id: Str) -> Thing {
  thing = @thing(id)
  if not thing.is_in_use {
    fail calls.invalid("The custodian has retired {thing.name}.")
  }

  thing
}

pub fn State.check_open_to_reports(self, thing_id: Str, room_id: Str) {
  _ = @thing_in_use(thing_id)
  _ = @open_room(room_id)
}
