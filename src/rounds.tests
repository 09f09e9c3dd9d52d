import test_tabs { css }
import server/scenarios
import ./hunt
import ./records { Outcome }
import ./rooms
import ./school { at_school }

with scenarios

test "the rooms are shown by area, each with what should be in it" with test_tabs {
  at_school(school => {
    school.custodian.send(Server.rooms.add(["Attic"], "Upstairs"))
    school.custodian.send(Server.rooms.set_open(school.room("Art"), false))
    school.reports_each(school.ann, :seen, ["Hall", "Gym"])
    tab = school.bo.open_tab("/rooms")
    expect tab.texts(css("section :is(h2, strong)"))
      == ["Gym", "Hall", "Library", "Store", "Upstairs", "Attic"]
    expect tab.texts(css(".occupied > *")) == ["Gym", "Ladder", "Library", "Projector"]
    tab.type("Search the rooms", "upst")
    expect tab.texts(css(".tile")) == ["Attic"]
    tab.visit("/rooms/{school.room("Art")}")
    expect tab.is_visible("The custodian has closed Art.")
  })
}

test "someone in a room says what has come and what has gone" with test_tabs {
  at_school(school => {
    _ = school.reports(school.ann, :seen, "Gym")
    tab = school.bo.open_tab("/rooms/{school.room("Gym")}")
    expect tab.texts(css(".expected a")) == ["Ladder"]
    tab.click("Ladder: Still here")
    tab.click("Projector: It's here")
    expect tab.texts(css(".expected a")) == ["Ladder", "Projector"]
    tab.click("Ladder: Gone")
    expect tab.texts(css(".expected a")) == ["Projector"]

    plan = school.ann.send(Server.hunt.plan(school.ladder))
    expect plan.latest.map(report => report.outcome) == [:not_there, :seen, :seen]
    last = plan.stops[4]
    expect last.name == "Gym" and last.finds == 1 and last.is_ruled_out
  })
}

test "a thing that's not seen yet is expected in its home, until it's gone" with test_tabs {
  at_school(school => {
    tiles = school.bo.open_tab("/rooms")
    store = school.bo.open_tab("/rooms/{school.room("Store")}")
    expect tiles.texts(css(".occupied > *")) == ["Library", "Projector", "Store", "Ladder"]
    expect store.texts(css(".expected :is(a, button)")) == ["Ladder", "Still here", "Gone"]

    store.click("Ladder: Gone")
    tiles.reload()
    expect school.ann.send(Server.hunt.plan(school.ladder)).thing.whereabouts is :missing
    expect tiles.texts(css(".occupied > *")) == ["Library", "Projector"]
    expect store.count(css(".expected a")) == 0
  })
}

table Place | label: Str {
  gym       | "Gym"
  store     | "Store"
}

test "a thing is expected in just the room that its card names, unless it's missing"
    with test_tabs {
  set_time_limit(5m)
  var reports = List<(Place, Outcome)>()
  for _ in 0..each(0, 1, 2) {
    reports.push((each(Place.gym, Place.store), each(Outcome.seen, Outcome.not_there)))
  }

  at_school(school => {
    for (place, outcome) in reports { _ = school.reports(school.ann, outcome, place.label) }
    tab = school.bo.open_tab("/")
    [named, badge] = tab.texts(css(".things li:first-child .place :is(strong, .badge)")) else never
    for place in Place.all {
      is_expected = place.label == named and badge != "Missing"
      tab.visit("/rooms?search={place.label}")
      expect tab.texts(css(".occupant")).has("Ladder") == is_expected
      tab.click(css(".tile"))
      expect tab.texts(css(".expected a")).has("Ladder") == is_expected
      expect tab.is_visible("Ladder: It's here") != is_expected
    }
  })
}
