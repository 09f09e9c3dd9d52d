// Who may see and do what. Queries and mutations get their rows from these functions. Each takes a
// User, which only a sign-in can supply, so none of them can serve a visitor.
part of state

// ## Rooms

// Every room with its id, area by area, with "Room 9" before "Room 10".
pub fn State.all_rooms(self, _user: User) -> List<(Text, Room)> {
  var rooms = @rooms.all().to_list()
  rooms.sort_by(((_, room)) => (text_order.sort_key(room.area), text_order.sort_key(room.name)))
  rooms
}
