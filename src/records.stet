// The rows that the server saves. A form shows the message that follows each `where`.
import unicode
import server/store

pub type Name = Text
  where not it.is_blank() and it.char_count() <= 60, "Enter a name of up to 60 characters."

// A part of the school, such as a floor or a wing. It may be empty.
pub type Area = Text where it.char_count() <= 60, "Keep the area to 60 characters."

pub data Room { name: Name, area: Area, is_open: Bool = true }

pub data RoomIndexes { name: store.Index<Text> }

pub RoomIndexes is store.Indexes<Text, Room> {
  fn add_keys(edit self, _id: Text, room: Room) { @name.add_unique(unicode.name_key(room.name)) }
}
