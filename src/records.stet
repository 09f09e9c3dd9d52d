// The rows that the server saves. A form shows the message that follows each `where`.
import server/store
import ../share/kinds { Kind }
import ./spelling

pub type Name = Text
  where not it.is_blank() and it.char_count() <= 60, "Enter a name of up to 60 characters."

// A part of the school, such as a floor or a wing. It may be empty.
pub type Area = Text where it.char_count() <= 60, "Keep the area to 60 characters."

pub type Note = Text where it.char_count() <= 140, "Keep it to 140 characters."

pub data Room { name: Name, area: Area, is_open: Bool = true }

pub data RoomIndexes { name: store.Index<Text> }

pub RoomIndexes is store.Indexes<Text, Room> {
  fn add_keys(edit self, _id: Text, room: Room) { @name.add(spelling.key(room.name)) }
}

// `home_id` is the room where it's meant to be kept.
pub data Thing { name: Name, kind: Kind, description: Note, home_id: Text, is_in_use: Bool = true }

pub data ThingIndexes { name: store.Index<Text>, kept_in: store.Index<Text> }

pub ThingIndexes is store.Indexes<Text, Thing> {
  fn add_keys(edit self, _id: Text, thing: Thing) {
    @name.add(spelling.key(thing.name))
    if thing.is_in_use { @kept_in.add(thing.home_id) }
  }
}

pub type Outcome = seen | not_there

pub type Return = put_back | left_here

// What the author did with the thing.
pub type Handling = taken(until: Moment) | returned(Return)

pub data Report {
  room_id: Text,
  outcome: Outcome,
  note: Note,
  author_id: Text,
  at: Moment,
  handling: Handling? = none,
} where handling is none or outcome is :seen

// The thing's id, and then the report's. Ids sort in the order that they were made, so a thing's
// reports stay in order even if the clock is set back.
pub type ReportKey = (Text, Text)

pub type Reports = store.Table<ReportKey, Report, store.InMemory, ReportIndexes>

pub data ReportIndexes {
  author: store.Index<(Text, Text)>,      // the author's id, and the report's
  sighting: store.Index<(Text, Moment)>,  // the thing's id, and when it was seen
  taking: store.Index<Text>,              // the thing's id
  taker: store.Index<(Text, Text)>,       // the thing's id, and that of a taking's author
}

pub ReportIndexes is store.Indexes<ReportKey, Report> {
  fn add_keys(edit self, key: ReportKey, report: Report) {
    (thing_id, report_id) = key
    @author.add((report.author_id, report_id))
    if report.outcome is :seen { @sighting.add((thing_id, report.at)) }
    if report.handling is some(:taken(_)) {
      @taking.add(thing_id)
      @taker.add((thing_id, report.author_id))
    }
  }
}

// A place in a thing's line. It stays saved when its owner takes the thing, since they may retract
// that.
pub data Place { person_id: Text, at: Moment }

// The thing's id, and then the place's, which sorts among those of the reports.
pub type PlaceKey = (Text, Text)

pub type Places = store.Table<PlaceKey, Place, store.InMemory, PlaceIndexes>

pub data PlaceIndexes { person: store.Index<Text> }

pub PlaceIndexes is store.Indexes<PlaceKey, Place> {
  fn add_keys(edit self, _key: PlaceKey, place: Place) { @person.add(place.person_id) }
}

// It's kept once it has been accepted. The accounts say whether it has, and hold its link.
pub data Invitation { sender_id: Text }

pub data InvitationIndexes { sender: store.Index<Text> }

pub InvitationIndexes is store.Indexes<Text, Invitation> {
  fn add_keys(edit self, _id: Text, invitation: Invitation) { @sender.add(invitation.sender_id) }
}
