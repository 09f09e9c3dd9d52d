import test_tabs { css }
import server/scenarios
import ./account { joined, signed_in }
import ./main { play }

test "rooms are listed area by area, with their numbers in order" with scenarios, test_tabs {
  play(() => {
    custodian = signed_in("admin")
    custodian.send(Server.rooms.add(["Room 10", "Room 9"], "Upstairs"))
    custodian.send(Server.rooms.add(["Store"], "Basement"))
    expect joined("ann").open_tab("/").texts(css("li")) == ["Store", "Room 9", "Room 10"]
  })
}

test "if one name is taken, none of the rooms is added" with scenarios {
  play(() => {
    custodian = signed_in("admin")
    custodian.send(Server.rooms.add(["Gym"], ""))
    expect custodian.send(Server.rooms.add(["Hall", " gym "], "")) fails e
      and e.message == "There's already a room called Gym."
    expect custodian.send(Server.rooms.list()).size == 1
  })
}
