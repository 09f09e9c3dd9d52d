import test_tabs { BrowserTab, css }
import server/scenarios { wait }
import ./helpers { room_id, set_zone, signed_in }
import ./main { play }
import ./rooms
import ./school { at_school }
import ./things { ThingDetails }

with scenarios

fn ladder_card(tab: BrowserTab) -> List<Text> {
  tab.reload()
  tab.texts(css(".things li:first-child .place :is(small, strong, .badge)"))
}

test "a thing's card says where it was last seen, and whether it has gone from there"
    with test_tabs {
  at_school(school => {
    tab = school.bo.open_tab("/")
    expect ladder_card(tab) == ["Kept in", "Store", "Not seen yet"]
    _ = school.reports(school.ann, :not_there, "Store")
    expect ladder_card(tab) == ["Look first in", "Art", "Kept in Store", "Missing"]
    _ = school.reports(school.ann, :seen, "Store")
    expect ladder_card(tab) == ["Last seen just now", "Store", "At home"]
    _ = school.reports(school.ann, :seen, "Gym")
    wait(5m)
    _ = school.reports(school.ann, :not_there, "Store")
    expect ladder_card(tab) == ["Last seen 5 minutes ago", "Gym", "Wandered"]
    school.reports_each(school.ann, :not_there, ["Gym", "Hall"])
    expect ladder_card(tab)
      == ["Look first in", "Art", "Last seen in Gym, 5 minutes ago", "Missing"]
    expect tab.texts(css(".things .badge")) == ["Missing", "Not seen yet"]
  })
}

test "a card goes back to what it said before each report that's retracted" with test_tabs {
  at_school(school => {
    _ = school.reports(school.bo, :seen, "Store")
    sighting = school.reports(school.ann, :seen, "Gym")
    search = school.reports(school.ann, :not_there, "Gym")
    tab = school.bo.open_tab("/")
    expect ladder_card(tab) == ["Look first in", "Store", "Last seen in Gym, just now", "Missing"]
    school.retracts(school.ann, search)
    expect ladder_card(tab) == ["Last seen just now", "Gym", "Wandered"]
    school.retracts(school.ann, sighting)
    expect ladder_card(tab) == ["Last seen just now", "Store", "At home"]
  })
}

test "things are found by their words or their kind, unless they're retired" with test_tabs {
  at_school(school => {
    tab = school.ann.open_tab("/")
    tab.type("Search the things", "yellow lad")
    expect tab.texts(css(".things h2")) == ["Ladder"]
    tab.click("Projectors")
    expect tab.is_visible("Nothing on the custodian's list matches that.")
    tab.type("Search the things", "")
    expect tab.texts(css(".things h2")) == ["Projector"]

    school.custodian.send(Server.things.set_in_use(school.projector, false))
    tab.visit("/")
    expect tab.texts(css(".things h2")) == ["Ladder"]
  })
}

test "a new school's custodian is led through the setup" with test_tabs {
  play(() => {
    custodian = signed_in("admin")
    expect custodian.open_tab("/").is_visible("List the rooms")
    custodian.send(Server.rooms.add(["Gym"], ""))
    expect custodian.open_tab("/").is_visible("List the things")
    custodian.send(Server.things.add(ThingDetails {
      name: "Ladder",
      home_id: room_id(custodian, "Gym"),
    }))

    expect custodian.open_tab("/").is_visible("Set the time zone")
    set_zone(custodian, "UTC")
    expect not custodian.open_tab("/").has_text(css("main"), "Step")
  })
}

test "a sighting is \"just now\" for its first minute, on a screen that stays open" with test_tabs {
  at_school(school => {
    tab = school.bo.open_tab("/")
    for room in ["Gym", "Hall"] {
      _ = school.reports(school.ann, :seen, room)
      var readings = List<Text>()
      for _ in 0..25 {
        wait(3s)
        [reading] = tab.texts(css(".things time")) else never
        if readings.last() != reading { readings.push(reading) }
      }

      expect readings == ["just now", "1 minute ago"]
    }
  })
}
