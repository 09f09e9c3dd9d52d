// The small school in which most scenes are set. Its helpers go by names, and look up the ids.
import server/scenarios { TestClient }
import ./helpers { joined, room_id, signed_in }
import ./main { play }
import ./records { Outcome }
import ./reports
import ./rooms
import ./things { ThingDetails }

// Ann and Bo are staff. `ladder` and `projector` are ids.
pub data School {
  custodian: TestClient,
  ann: TestClient,
  bo: TestClient,
  ladder: Text,
  projector: Text,
}

// The ladder is kept in the Store, and the projector in the Library.
pub fn at_school(scene: fn(School)) {
  play(() => {
    custodian = signed_in("admin")
    custodian.send(Server.rooms.add(["Art", "Gym", "Hall", "Library", "Store"], ""))
    (store, library) = (room_id(custodian, "Store"), room_id(custodian, "Library"))
    custodian.send(Server.things.add(ThingDetails {
      name: "Ladder",
      description: "Yellow",
      home_id: store,
    }))

    custodian.send(Server.things.add(ThingDetails {
      name: "Projector",
      kind: :projector,
      home_id: library,
    }))

    listed = custodian.send(Server.things.list())
    (ann, bo) = (joined("ann"), joined("bo"))
    scene(School { custodian, ann, bo, ladder: listed[0].id, projector: listed[1].id })
  })
}

pub fn School.room(self, name: Str) -> Text { room_id(@custodian, name) }

// Has someone report on the ladder in each of these rooms in turn.
pub fn School.report(self, person: TestClient, outcome: Outcome, room_names: [Str]) {
  for name in room_names {
    _ = person.send(Server.reports.add(@ladder, @room(name), outcome))
  }
}
