// Gives rooms and things names that read as "No 8", "No 9", "No 10" or nothing at all, in generated
// spellings.
import calls { Edit }
import test_tabs
import server/scenarios { TestClient }
import ./helpers { room_id, signed_in }
import ./main { play }
import ./people
import ./records { Name }
import ./rooms { RoomDetails }
import ./school { at_school }
import ./things { ThingDetails }

table Padding | text: Str {
  nothing     | ""
  space       | " "
  zero_width  | "\u{200b}"
  direction   | "\u{200e}"
  control     | "\u{1f}"
  annotation  | "\u{fff9}"
  braille     | "\u{2800}"
}

table Gap  | text: Str {
  space    | " "
  no_break | "\u{a0}"
  tab      | "\t"
  new_line | "\n"
  braille  | "\u{2800}"
}

type Number = Int where 8 <= it <= 10

data Spelling { number: Number, is_upper: Bool, gap: Gap, paddings: [Padding; 3] }

fn Spelling.name(self) -> Name {
  [start, middle, end] = @paddings
  word = if @is_upper { "NO" } else { "No" }
  "{start.text}{word}{middle.text}{@gap.text}{@number}{end.text}"
}

type Table = rooms | things

// `place` picks the row to rename. If the list has no such row, one is added.
type Place = Int where 0 <= it <= 3
data Step { place: Place, spelling: Spelling }
type Steps = List<Step> where 4 <= it.size <= 12

fn listed_names(custodian: TestClient, of: Table) -> List<Name> {
  match of {
    :rooms => custodian.send(Server.rooms.list()).map(room => room.details.name)
    :things => custodian.send(Server.things.list()).map(thing => thing.details.name)
  }
}

fn name_a_room(custodian: TestClient, place: Place, name: Name) -> Int {
  listed = custodian.send(Server.rooms.list())
  room = listed.get(place) else return custodian.post_call(Server.rooms.add([name], "")).status()
  change = Edit.of(room.details, RoomDetails { ..room.details, name })
  custodian.post_call(Server.rooms.update(room.id, change)).status()
}

fn name_a_thing(custodian: TestClient, place: Place, name: Name) -> Int {
  details = ThingDetails { name, home_id: room_id(custodian, "Store") }
  listed = custodian.send(Server.things.list())
  thing = listed.get(place) else return custodian.post_call(Server.things.add(details)).status()
  custodian.post_call(Server.things.update(thing.id, Edit.of(thing.details, details))).status()
}

test "names clash and sort by how they read, and not by how they're typed" (steps: Steps)
    with scenarios {
  of = each(Table.rooms, Table.things)
  play(() => {
    custodian = signed_in("admin")
    if of is :things { custodian.send(Server.rooms.add(["Store"], "")) }

    var saved = List<Spelling>()
    for Step { place, spelling } in steps {
      var others = copy saved
      if place < others.size { _ = others.remove(place) }
      is_free = others.all(other => other.number != spelling.number)
      if is_free { saved = (others + [spelling]).sorted_by(it => it.number) }

      status = match of {
        :rooms => name_a_room(custodian, place, spelling.name())
        :things => name_a_thing(custodian, place, spelling.name())
      }

      expect status == if is_free { 200 } else { 400 }
      expect listed_names(custodian, of) == saved.map(it => it.name())
    }
  })
}

type Batch = List<Spelling> where 1 <= it.size <= 3

test "a list of new rooms is added whole, or refused for a reason that's true" (batch: Batch)
    with scenarios {
  play(() => {
    custodian = signed_in("admin")
    custodian.send(Server.rooms.add(["No 8"], ""))

    var reasons = List<Text>()
    for spelling in batch {
      if spelling.number == 8 { reasons.push("There's already a room called No 8.") }
      if batch.count(other => other.number == spelling.number) > 1 {
        reasons.push("{spelling.name()} is in the list twice.")
      }
    }

    adding = Server.rooms.add(batch.map(spelling => spelling.name()), "")
    if reasons.is_empty() {
      custodian.send(adding)
    } else {
      expect custodian.send(adding) fails e and reasons.has(e.message)
    }

    expect listed_names(custodian, :rooms).size
      == 1 + if reasons.is_empty() { batch.size } else { 0 }
  })
}

const no_name = "Enter a name of up to 60 characters."

test "a name that can't be seen is refused, as an empty one is" with scenarios, test_tabs {
  at_school(school => {
    expect school.custodian.send(Server.rooms.add(["\u{ad}"], "")) fails e and e.message == no_name
    school.custodian.send(Server.rooms.add(["Lab\u{200e}"], ""))

    tab = school.custodian.open_tab("/setup/things")
    tab.click("Change Ladder")
    tab.click("Edit")
    tab.type("Name", "\u{200e} \u{fe0f}")
    tab.click("Save")
    expect tab.is_visible(no_name)
    expect listed_names(school.custodian, :things) == ["Ladder", "Projector"]
  })
}

test "a name that can't be seen is refused at its field, and one that's taken at the form's end"
    with scenarios {
  at_school(school => {
    (custodian, hall) = (school.custodian, RoomDetails { name: "Hall", area: "" })
    expect custodian.send(Server.rooms.add(["\u{ad}"], "")) fails e and e.field == "names"
    expect custodian.send(Server.rooms.add(["Gym"], "")) fails e and e.field is none

    rename = Edit.of(hall, RoomDetails { ..hall, name: "\u{ad}" })
    expect custodian.send(Server.rooms.update(school.room("Hall"), rename)) fails e
      and e.field == "name"

    thing = ThingDetails { name: "\u{ad}", home_id: school.room("Gym") }
    expect custodian.send(Server.things.add(thing)) fails e and e.field == "name"
    expect custodian.send(Server.things.add(ThingDetails { ..thing, name: "Ladder" })) fails e
      and e.field is none
    custodian.send(Server.things.add(ThingDetails { ..thing, name: "Gym" }))
  })
}

table Invisible      | text: Str {
  space              | " "
  control            | "\u{1}"
  delete             | "\u{7f}"
  no_break           | "\u{a0}"
  soft_hyphen        | "\u{ad}"
  grapheme_joiner    | "\u{34f}"
  arabic_direction   | "\u{61c}"
  zero_width         | "\u{200b}"
  direction          | "\u{200e}"
  direction_override | "\u{202e}"
  separator          | "\u{2063}"
  braille_blank      | "\u{2800}"
  wide_space         | "\u{3000}"
  hangul_filler      | "\u{3164}"
  emoji_selector     | "\u{fe0f}"
  byte_order         | "\u{feff}"
  annotation         | "\u{fff9}"
  lost_picture       | "\u{fffc}"
  tag                | "\u{e0041}"
}

type Picks = List<Invisible> where 1 <= it.size <= 4

test "wherever a name is given, it needs one character that can be seen" (picks: Picks)
    with scenarios {
  marks = picks.map(pick => pick.text).join("")
  play(() => {
    custodian = signed_in("admin")
    custodian.send(Server.rooms.add(["Attic", "Store"], ""))
    expect name_a_thing(custodian, 0, "Ladder") == 200

    // Place 3 adds a row, and place 0 renames one. A name that's blank can't even be sent from
    // here.
    for (place, visible) in [(3, ""), (0, ""), (3, "7"), (0, "🪜")] {
      name = Name.of("{marks}{visible}{marks}") else continue
      expected = if visible == "" { 400 } else { 200 }
      expect name_a_room(custodian, place, name) == expected
      expect name_a_thing(custodian, place, name) == expected
      inviting = Server.people.invite(name, "ann@example.com", :staff)
      expect custodian.post_call(inviting).status() == expected
    }
  })
}

test "an invisible character doesn't make another room or thing" with scenarios {
  at_school(school => {
    custodian = school.custodian
    custodian.send(Server.rooms.add(["Room 1"], ""))
    hall = RoomDetails { name: "Hall", area: "" }
    twins: List<(Name, Text)> = [
      ("Gym\u{2800}", "Gym"),
      ("Gym\u{1}", "Gym"),
      ("Gym\u{1f}", "Gym"),
      ("Gym\u{7f}", "Gym"),
      ("Gym\u{fff9}", "Gym"),
      ("Room\u{2800}1", "Room 1"),
    ]
    for (name, taken) in twins {
      refusal = "There's already a room called {taken}."
      expect custodian.send(Server.rooms.add([name], "")) fails e and e.message == refusal
      renaming =
        Server.rooms.update(school.room("Hall"), Edit.of(hall, RoomDetails { ..hall, name }))
      expect custodian.send(renaming) fails e and e.message == refusal
    }

    ladder = ThingDetails { name: "Ladder\u{2800}", home_id: school.room("Store") }
    expect custodian.send(Server.things.add(ladder)) fails e
      and e.message == "There's already a thing called Ladder."
    custodian.send(Server.rooms.add(["Room1", "IŞIK", "Işık"], ""))
  })
}
