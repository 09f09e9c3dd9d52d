// These tests break each rule in `State.rules` on purpose. The mutations never do, so nothing else
// would notice if a rule were weakened or removed.

const custodian = Role.custodian.rank()

fn ladder_in(home_id: Str) -> Thing {
  Thing { name: "Ladder", kind: :ladder, description: "", home_id }
}

fn sighting_by(author_id: Str) -> Report {
  Report { room_id: "gym", outcome: :seen, note: "", author_id, at: Moment.epoch() }
}

fn place_of(person_id: Str) -> Place { Place { person_id, at: Moment.epoch() } }

// The ladder is kept in the gym, where Ann has seen it and is waiting for it.
// The attic is closed, and the stool retired.
pub fn sample_state() -> State {
  var sample = State {}
  sample.rooms.insert("gym", Room { name: "Gym", area: "" })
  sample.rooms.insert("attic", Room { name: "Attic", area: "", is_open: false })
  sample.things.insert("ladder", ladder_in("gym"))
  sample.things.insert("stool", Thing { ..ladder_in("gym"), name: "Stool", is_in_use: false })
  sample.reports.insert(("ladder", "1"), sighting_by("ann"))
  sample.places.insert(("ladder", "2"), place_of("ann"))
  sample
}

// For `forget_senders` in main.tests, which can't reach the table.
pub fn remove_senders(edit db: State) {
  for id in db.invitations.all().keys() { db.invitations.remove(id) }
}

fn is_allowed(user_id: Str, role: Int = 0, make_edit: fn(edit State)) -> Bool {
  before = sample_state()
  var after = copy before, tx = saved_state.fake_tx(user_id, Moment.epoch(), role)
  make_edit(edit after)
  saved_state.run_rules(before, after, edit tx)
  tx.broken_rule is none  // It's an Error, whose text() is the rule's message, or else its name.
}

test "only a custodian can set someone else's name" {
  expect is_allowed("ann", current => current.names.put("ann", "Ann"))
  expect not is_allowed("bo", current => current.names.put("ann", "Ann"))
  expect is_allowed("bo", custodian, current => current.names.put("ann", "Ann"))
}

test "only a custodian changes the rooms" {
  (id, hall) = (each("gym", "new"), Room { name: "Hall", area: "" })
  expect is_allowed("cus", custodian, current => current.rooms.put(id, hall))
  expect not is_allowed("ann", current => current.rooms.put(id, hall))
}

test "only a custodian changes the things" {
  (id, steps) = (each("ladder", "new"), Thing { ..ladder_in("gym"), name: "Steps" })
  expect is_allowed("cus", custodian, current => current.things.put(id, steps))
  expect not is_allowed("ann", current => current.things.put(id, steps))
}

test "only a custodian changes the time zone" {
  expect is_allowed("cus", custodian, current => { current.time_zone = "Asia/Tokyo" })
  expect not is_allowed("ann", current => { current.time_zone = "Asia/Tokyo" })
}

test "no room or thing is deleted" {
  expect not is_allowed("cus", custodian, current => current.rooms.remove("attic"))
  expect not is_allowed("cus", custodian, current => current.things.remove("ladder"))
}

test "no room or thing is given another's name" {
  room = Room { name: "GYM ", area: "" }
  expect not is_allowed("cus", custodian, current => current.rooms.put(each("attic", "new"), room))

  thing = Thing { ..ladder_in("gym"), name: "LADDER " }
  expect not is_allowed(
    "cus",
    custodian,
    current => current.things.put(each("stool", "new"), thing),
  )
}

test "a new name can be seen" {
  (room, thing) = (Room { name: "\u{ad}", area: "" }, Thing { ..ladder_in("gym"), name: "\u{ad}" })
  expect not is_allowed("cus", custodian, current => current.rooms.put("gym", room))
  expect not is_allowed("cus", custodian, current => current.things.put("new", thing))
  expect not is_allowed("cus", custodian, current => current.names.put("ann", "\u{ad}"))
}

test "no report is lost by a change to the setup, not even the custodian's own" {
  retired = Thing { ..ladder_in("gym"), is_in_use: false }
  expect is_allowed("ann", custodian, current => current.things.put("ladder", retired))
  expect not is_allowed("ann", custodian, current => {
    current.things.put("ladder", retired)
    current.reports.remove(("ladder", "1"))
  })
}

test "a thing in use has an open room for a home" {
  homeless = ladder_in(each("attic", "nowhere"))
  expect not is_allowed("cus", custodian, current => current.things.put("ladder", homeless))

  closed = Room { name: "Gym", area: "", is_open: false }
  expect not is_allowed("cus", custodian, current => current.rooms.put("gym", closed))
}

fn may_save(user_id: Str, key: ReportKey, report: Report) -> Bool {
  is_allowed(user_id, current => current.reports.put(key, report))
}

test "a report stands as it was made until its author retracts it" {
  expect is_allowed("ann", current => current.reports.remove(("ladder", "1")))
  expect not is_allowed(
    "bo",
    each(0, custodian),
    current => current.reports.remove(("ladder", "1")),
  )
  expect not may_save("bo", ("ladder", "1"), sighting_by("bo"))
  expect not may_save("ann", ("ladder", "1"), Report { ..sighting_by("ann"), outcome: :not_there })
}

test "a report has its real author and time" {
  expect may_save("bo", ("ladder", "2"), sighting_by("bo"))
  expect not may_save("bo", ("ladder", "2"), sighting_by("ann"))
  expect not may_save("bo", ("ladder", "2"), Report {
    ..sighting_by("bo"),
    at: Moment.epoch() + 1h,
  })
}

test "a new report is about a thing in use and an open room" {
  expect not may_save("bo", (each("stool", "nothing"), "2"), sighting_by("bo"))
  expect not may_save("bo", ("ladder", "2"), Report {
    ..sighting_by("bo"),
    room_id: each("attic", "nowhere"),
  })
}

test "an invitation names the custodian who sent it" {
  anns = Invitation { sender_id: "ann" }
  expect is_allowed("ann", custodian, current => current.invitations.put("cy", anns))
  expect not is_allowed("bo", custodian, current => current.invitations.put("cy", anns))
  expect not is_allowed("ann", current => current.invitations.put("cy", anns))
}

fn may_join(user_id: Str, key: PlaceKey, place: Place) -> Bool {
  is_allowed(user_id, current => current.places.put(key, place))
}

test "a place is made once, by its owner, for a thing in use" {
  expect may_join("bo", ("ladder", "3"), place_of("bo"))
  expect not may_join("bo", ("ladder", "3"), place_of("cy"))
  expect not may_join("bo", ("ladder", "2"), place_of("bo"))
  expect not may_join("bo", ("stool", "3"), place_of("bo"))
  expect not may_join("bo", ("ladder", "3"), Place { person_id: "bo", at: Moment.epoch() + 24h })
}

test "only disabling or retiring removes someone else's place" {
  expect is_allowed("ann", current => current.places.remove(("ladder", "2")))
  expect not is_allowed("bo", each(0, custodian), current => current.places.remove(("ladder", "2")))
}
