import tasks
import test_tabs { css }
import server/saved_state
import server/scenarios
import ./helpers { joined, signed_in }
import ./main { play }
import ./roles { Role }

test "rooms are listed area by area, with their numbers in order" with scenarios, test_tabs {
  play(() => {
    tab = signed_in("admin").open_tab("/setup/rooms")
    for (names, area) in [("Room 10\nRoom 9\n", "Upstairs"), ("Store\n", "Basement")] {
      tab.click("Add rooms")
      tab.paste("Names", names)
      tab.type("Floor or wing", area)
      tab.click("Add")
    }

    expect tab.texts(css("tbody tr > :first-child")) == ["Store", "Room 9", "Room 10"]
  })
}

test "if one name is taken, none of the rooms is added" with scenarios {
  play(() => {
    custodian = signed_in("admin")
    custodian.send(Server.rooms.add(["Gym"], ""))
    expect custodian.send(Server.rooms.add(["Hall", " gym "], "")) fails e
      and e.message == "There's already a room called Gym."
    expect custodian.send(Server.rooms.add(["Hall", "hall"], "")) fails e and e.kind is :invalid
    expect custodian.send(Server.rooms.list()).size == 1
  })
}

test "a name that's in the list twice is refused as that" with scenarios, test_tabs {
  play(() => {
    custodian = signed_in("admin")
    tab = custodian.open_tab("/setup/rooms")
    tab.click("Add rooms")
    tab.paste("Names", "Lab\nlab\n")
    tab.click("Add")
    expect tab.is_visible("Lab is in the list twice.")
    expect custodian.send(Server.rooms.list()).is_empty()
  })
}

test "a second space in a room's name doesn't make it another room" with scenarios {
  play(() => {
    custodian = signed_in("admin")
    custodian.send(Server.rooms.add(["Room 12"], ""))
    expect custodian.send(Server.rooms.add(["Room  12"], "")) fails e
      and e.message == "There's already a room called Room 12."
  })
}

test "either of two rooms that an earlier release saved as twins can be edited, closed or renamed" {
  var before = state.sample_state()
  before.rooms.insert("twin", Room { name: "Gym\u{2800}", area: "" })
  (id, changed) = each(
    ("gym", Room { name: "Gym", area: "Annex" }),
    ("twin", Room { name: "Gym\u{2800}", area: "Annex" }),
    ("twin", Room { name: "Gym\u{2800}", area: "", is_open: false }),
    ("twin", Room { name: "Small gym", area: "" }),
  )

  var after = copy before, tx = saved_state.fake_tx("cus", Moment.epoch(), Role.custodian.rank())
  naming.check(before, :room, id, changed.name)
  after.rooms.put(id, changed)
  saved_state.run_rules(before, after, edit tx)
  expect tx.broken_rule is none
}

test "a stray space doesn't take a room out of its place in the list" with scenarios {
  play(() => {
    custodian = signed_in("admin")
    custodian.send(Server.rooms.add(["Room 1", " Room 3"], "Upstairs"))
    custodian.send(Server.rooms.add(["Room 2"], "Upstairs "))
    expect custodian.send(Server.rooms.list()).map(room => Text(room.details.name.trim()))
      == ["Room 1", "Room 2", "Room 3"]
  })
}

test "a name that's added from several devices at once makes one room" with scenarios {
  play(() => {
    custodian = signed_in("admin")
    adding = Server.rooms.add(["Gym"], "")
    statuses =
      simulate(only: [], () => tasks.map_index(3, _ => custodian.post_call(adding).status()))
    expect statuses.sorted() == [200, 400, 400]
    expect custodian.send(Server.rooms.list()).size == 1
  })
}

test "a room is renamed, though not to another's name, and closed and reopened"
    with scenarios, test_tabs {
  play(() => {
    custodian = signed_in("admin")
    custodian.send(Server.rooms.add(["Gym", "Hall"], ""))
    tab = custodian.open_tab("/setup/rooms")
    tab.click("Change Gym")
    tab.click("Edit")
    tab.type("Name", "HALL")
    tab.click("Save")
    expect tab.is_visible("There's already a room called Hall.")
    tab.type("Name", "Big gym")
    tab.click("Save")

    tab.click("Change Big gym")
    tab.click("Close the room")
    expect tab.texts(css("tbody tr > :nth-child(3)")) == ["Closed", "Open"]
    tab.click("Change Big gym")
    tab.click("Reopen the room")
    expect tab.texts(css("tbody tr > :nth-child(3)")) == ["Open", "Open"]
  })
}

test "a room is moved to another area" with scenarios, test_tabs {
  play(() => {
    custodian = signed_in("admin")
    custodian.send(Server.rooms.add(["Gym"], "Basement"))
    tab = custodian.open_tab("/setup/rooms")
    tab.click("Change Gym")
    tab.click("Edit")
    tab.type("Floor or wing", "Annex")
    tab.click("Save")
    expect tab.texts(css("tbody tr > *")) == ["Gym", "Annex", "Open", ""]
  })
}

test "staff don't get the setup screen" with scenarios, test_tabs {
  play(() => {
    expect not joined("ann").open_tab("/setup/rooms").is_visible("Add rooms")
  })
}
