import tasks
import test_tabs { css }
import server/saved_state
import server/scenarios
import ./helpers { room_id, signed_in }
import ./main { play }
import ./roles { Role }
import ./rooms
import ./school { at_school }

with scenarios

test "the custodian adds a thing, edits it and retires it" with test_tabs {
  at_school(school => {
    tab = school.custodian.open_tab("/setup/things")
    tab.click("Add a thing")
    tab.type("Name", "ladder")
    tab.type("What it is", "Cart")
    tab.type("Where it's kept", "Hall")
    tab.click("Add")
    expect tab.is_visible("There's already a thing called Ladder.")
    tab.type("Name", "Book cart")
    tab.click("Add")
    expect tab.texts(css("tbody tr:first-child > *")) == ["Book cart", "Cart", "Hall", "In use", ""]

    tab.click("Change Book cart")
    tab.click("Edit")
    tab.type("Where it's kept", "Gym")
    tab.click("Save")
    tab.click("Change Book cart")
    tab.click("Retire")
    expect tab.texts(css("tbody tr:first-child > *")) == ["Book cart", "Cart", "Gym", "Retired", ""]
  })
}

test "a new school is sent to list its rooms first" with test_tabs {
  play(() => {
    tab = signed_in("admin").open_tab("/setup/things")
    expect tab.is_disabled("Add a thing") and tab.is_visible("list the rooms first")
  })
}

test "nothing in use is left with a closed room for a home" {
  at_school(school => {
    closing = Server.rooms.set_open(school.room("Store"), false)
    expect school.custodian.send(closing) fails e
      and e.message == "Ladder is kept in Store. Give it another home first."

    school.custodian.send(Server.things.set_in_use(school.ladder, false))
    school.custodian.send(closing)
    expect school.custodian.send(Server.things.set_in_use(school.ladder, true)) fails e
      and e.message == "Store is closed, so Ladder needs another home."
  })
}

test "an edit from a screen that's behind doesn't undo a newer one" {
  at_school(school => {
    shown = copy school.custodian.send(Server.things.list())[0].details
    moved = Edit.of(shown, ThingDetails { ..shown, home_id: school.room("Gym") })
    renamed = Edit.of(shown, ThingDetails { ..shown, name: "Tall ladder" })
    _ = school.custodian.send(Server.things.update(school.ladder, moved))
    expect school.custodian.send(Server.things.update(school.ladder, renamed)) fails e
      and e.code == "changed_elsewhere"
  })
}

test "a thing can't take another's name, even a retired one's" {
  at_school(school => {
    school.custodian.send(Server.things.set_in_use(school.projector, each(true, false)))
    shown = copy school.custodian.send(Server.things.list())[0].details
    renamed = Edit.of(shown, ThingDetails { ..shown, name: " PROJECTOR " })
    expect school.custodian.send(Server.things.update(school.ladder, renamed)) fails e
      and e.message == "There's already a thing called Projector."
  })
}

test "a thing can be retired even if another release saved a second with its name" {
  var db = state.sample_state()
  ladder = Thing { name: "Tall ladder", kind: :ladder, description: "", home_id: "gym" }
  db.things.insert("first", ladder)
  db.things.insert("second", Thing { ..ladder, name: "Tall  ladder" })
  save(edit db, "first", Thing { ..ladder, is_in_use: false })
  expect db.things.get("first")?.is_in_use == false
}

test "a thing whose name an earlier release left invisible can be retired or renamed" {
  var before = state.sample_state()
  nameless = Thing { name: "\u{ad}", kind: :ladder, description: "", home_id: "gym" }
  before.things.insert("nameless", nameless)

  var after = copy before, tx = saved_state.fake_tx("cus", Moment.epoch(), Role.custodian.rank())
  changed = each(Thing { ..nameless, is_in_use: false }, Thing { ..nameless, name: "Steps" })
  save(edit after, "nameless", changed)
  saved_state.run_rules(before, after, edit tx)
  expect after.things.get("nameless") == changed and tx.broken_rule is none
}

test "if a room is closed just as it's made a home, exactly one of those happens" {
  play(() => {
    custodian = signed_in("admin")
    custodian.send(Server.rooms.add(["Gym"], ""))
    gym = room_id(custodian, "Gym")
    requests = [
      custodian.new_call(Server.rooms.set_open(gym, false)),
      custodian.new_call(Server.things.add(ThingDetails { name: "Ladder", home_id: gym })),
    ]
    statuses = simulate(only: [], () => tasks.map_index(2, i => requests[i].send().status()))
    expect statuses.sorted() == [200, 400]

    is_a_home = statuses[1] == 200
    expect custodian.send(Server.rooms.list())[0].is_open == is_a_home
    expect custodian.send(Server.things.list()).is_empty() != is_a_home
  })
}
