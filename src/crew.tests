// A smaller school, for scenes in which three of the staff want the same ladder.
import server/scenarios { TestClient }
import ./helpers { end_time, joined, monday, person_id, room_id, signed_in }
import ./hunt { Hunt }
import ./lines
import ./main { play }
import ./records { Outcome, Return }
import ./reports
import ./rooms
import ./takings { Answer }
import ./things { ThingDetails }

pub data Hand { client: TestClient, id: Text }
pub data Crew { custodian: TestClient, ann: Hand, bo: Hand, cy: Hand, ladder: Text }

fn Hand.new(name: Str) -> Hand {
  Hand { client: joined(name), id: person_id(signed_in("admin"), name) }
}

// The ladder is kept in the Store.
pub fn with_crew(scene: fn(Crew)) {
  play(() => {
    custodian = signed_in("admin")
    custodian.send(Server.rooms.add(["Gym", "Hall", "Store"], ""))
    details = ThingDetails { name: "Ladder", home_id: room_id(custodian, "Store") }
    custodian.send(Server.things.add(details))
    ladder = copy custodian.send(Server.things.list())[0].id
    scene(Crew { custodian, ann: Hand("ann"), bo: Hand("bo"), cy: Hand("cy"), ladder })
  })
}

pub fn Crew.room(self, name: Str) -> Text { room_id(@custodian, name) }

pub fn Crew.reports(self, person: Hand, outcome: Outcome, room: Str) -> Text {
  person.client.send(Server.reports.add(@ladder, @room(room), outcome))
}

pub fn Crew.retracts(self, person: Hand, id: Text) {
  person.client.send(Server.reports.retract(@ladder, id))
}

pub fn Crew.tries(
  self,
  person: Hand,
  room: Str,
  until: Str = "12:00",
  ahead_of: Text? = none,
) -> Answer {
  person.client.send(
    Server.takings.add(@ladder, @room(room), end_time(monday, until), "", ahead_of)
  )
}

// Returns the report's id.
pub fn Crew.takes(
  self,
  person: Hand,
  room: Str,
  until: Str = "12:00",
  ahead_of: Text? = none,
) -> Text {
  :saved(id) =
    @tries(person, room, until: until, ahead_of: ahead_of) else panic("they were asked to confirm")
  id
}

pub fn Crew.tries_to_extend(self, person: Hand, ahead_of: Text? = none) -> Answer {
  person.client.send(Server.takings.extend(@ladder, ahead_of))
}

// Returns the report's id.
pub fn Crew.extends(self, person: Hand) -> Text {
  :saved(id) = @tries_to_extend(person) else panic("they were asked to confirm")
  id
}

pub fn Crew.returns(self, person: Hand, way: Return, room: Str) {
  _ = person.client.send(Server.takings.add_return(@ladder, @room(room), way))
}

pub fn Crew.joins(self, person: Hand) { person.client.send(Server.lines.join(@ladder)) }
pub fn Crew.leaves(self, person: Hand) { person.client.send(Server.lines.leave(@ladder)) }

pub fn asked_about(answer: Answer) -> Text? {
  if answer is :confirm(first) { first.name } else { none }
}

pub fn Crew.plan(self) -> Hunt { @custodian.send(Server.hunt.plan(@ladder)) }

pub fn Crew.line(self) -> Text { @plan().line.map(waiter => waiter.name).join(" ") }

// Who has the ladder, as in "ann Gym 12:00".
pub fn Crew.holder(self) -> Text {
  holder = copy (@plan().thing.holder else return "nobody")
  "{holder.name} {holder.room} {holder.until.hour}:{holder.until.minute.zero_pad(2)}"
}

// Each room with its finds, as in "Gym 1, Store 0 dropped".
pub fn Crew.list(self) -> Text {
  @plan().stops
    .map(stop => "{stop.name} {stop.finds}{if stop.is_ruled_out { " dropped" } else { "" }}")
    .join(", ")
}
