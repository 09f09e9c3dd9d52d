// The small school in which most scenes are set, and what people do there. Its helpers go by names,
// and look up the ids. Whatever is reported, taken or waited for is the ladder.
import server/scenarios { TestClient }
import ./helpers { end_time, joined, monday, person_id, room_id, signed_in }
import ./hunt { Hunt }
import ./lines
import ./main { play }
import ./records { Note, Outcome, Return }
import ./reports
import ./rooms
import ./takings { Answer }
import ./things { ThingDetails }

// Ann, Bo and Cy are staff. `ladder` and `projector` are ids.
pub data School {
  custodian: TestClient,
  ann: TestClient,
  bo: TestClient,
  cy: TestClient,
  ladder: Text,
  projector: Text,
}

// The ladder is kept in the Store, and the projector in the Library.
pub fn at_school(scene: fn(School)) {
  play(() => {
    custodian = signed_in("admin")
    custodian.send(Server.rooms.add(["Art", "Gym", "Hall", "Library", "Store"], ""))
    (store, library) = (room_id(custodian, "Store"), room_id(custodian, "Library"))
    custodian.send(Server.things.add(ThingDetails {
      name: "Ladder",
      description: "Yellow",
      home_id: store,
    }))

    custodian.send(Server.things.add(ThingDetails {
      name: "Projector",
      kind: :projector,
      home_id: library,
    }))

    listed = custodian.send(Server.things.list())
    (ann, bo, cy) = (joined("ann"), joined("bo"), joined("cy"))
    scene(School { custodian, ann, bo, cy, ladder: listed[0].id, projector: listed[1].id })
  })
}

pub fn School.room(self, name: Str) -> Text { room_id(@custodian, name) }
pub fn School.person(self, name: Str) -> Text { person_id(@custodian, name) }

// ## What people do
// Where one of these returns a Text, it's the new report's id.

pub fn School.reports(
  self,
  person: TestClient,
  outcome: Outcome,
  room: Str,
  note: Note = "",
) -> Text {
  person.send(Server.reports.add(@ladder, @room(room), outcome, note))
}

pub fn School.reports_each(self, person: TestClient, outcome: Outcome, room_names: [Str]) {
  for room in room_names { _ = @reports(person, outcome, room) }
}

pub fn School.retracts(self, person: TestClient, id: Text) {
  person.send(Server.reports.retract(@ladder, id))
}

// `ahead_of` names whomever they've confirmed going ahead of.
pub fn School.tries_to_take(
  self,
  person: TestClient,
  room: Str,
  until: Str = "12:00",
  note: Note = "",
  ahead_of: Text? = none,
) -> Answer {
  (end, confirmed) = (end_time(monday, until), ahead_of.map(name => @person(name)))
  person.send(Server.takings.add(@ladder, @room(room), end, note, confirmed))
}

pub fn School.takes(
  self,
  person: TestClient,
  room: Str,
  until: Str = "12:00",
  note: Note = "",
  ahead_of: Text? = none,
) -> Text {
  saved_id(@tries_to_take(person, room, until: until, note: note, ahead_of: ahead_of))
}

pub fn School.extends(self, person: TestClient, ahead_of: Text? = none) -> Text {
  saved_id(person.send(Server.takings.extend(@ladder, ahead_of.map(name => @person(name)))))
}

pub fn School.returns(self, person: TestClient, way: Return, room: Str) {
  _ = person.send(Server.takings.add_return(@ladder, @room(room), way))
}

pub fn School.joins(self, person: TestClient) { person.send(Server.lines.join(@ladder)) }
pub fn School.leaves(self, person: TestClient) { person.send(Server.lines.leave(@ladder)) }

fn saved_id(answer: Answer) -> Text {
  :saved(id) = answer else panic("they were asked to confirm")
  id
}

pub fn asked_about(answer: Answer) -> Text? {
  if answer is :confirm(first) { first.name } else { none }
}

// ## What the ladder's screen is sent

pub fn School.plan(self) -> Hunt { @custodian.send(Server.hunt.plan(@ladder)) }

// Who is waiting, as in "bo cy".
pub fn School.line(self) -> Text { @plan().line.map(waiter => waiter.name).join(" ") }

// Who has it, as in "ann Gym 12:00".
pub fn School.holder(self) -> Text {
  holder = copy (@plan().thing.holder else return "nobody")
  "{holder.name} {holder.room} {holder.until.hour}:{holder.until.minute.zero_pad(2)}"
}

// Each room with its finds, as in "Gym 1, Art 0, Hall 0, Library 0, Store 0 dropped".
pub fn School.list(self) -> Text {
  @plan().stops
    .map(stop => "{stop.name} {stop.finds}{if stop.is_ruled_out { " dropped" } else { "" }}")
    .join(", ")
}
