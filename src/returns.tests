import calls { Edit }
import test_tabs { BrowserTab, css }
import server/scenarios { becomes_true, move_clock }
import ./homes
import ./school { at_school }
import ./things { ThingDetails }

with scenarios

test "a return is no find, and nor is the next sighting there that day" {
  at_school(school => {
    for _ in 0..3 {
      _ = school.takes(school.ann, "Gym")
      school.returns(school.ann, :put_back, "Store")
    }

    expect school.plan().thing.whereabouts is :at_home
      and school.list() == "Store 0, Gym 3, Art 0, Hall 0, Library 0"
    expect school.custodian.send(Server.homes.review())[0].suggestion?.room == "Gym"
    _ = school.reports(school.bo, :seen, "Store")
    expect school.list() == "Store 0, Gym 3, Art 0, Hall 0, Library 0"
    move_clock(24h)
    _ = school.reports(school.bo, :seen, "Store")
    expect school.list() == "Store 1, Gym 3, Art 0, Hall 0, Library 0"
  })
}

fn ways_to_return(tab: BrowserTab) -> List<Text> {
  tab.reload()
  tab.texts(css("main > header button"))
    .filter(label => label.starts_with("Put") or label.starts_with("Left"))
}

test "anyone can put back a thing that's out, and whoever has it can leave it" with test_tabs {
  at_school(school => {
    tab = school.bo.open_tab("/things/{school.ladder}")
    expect ways_to_return(tab).is_empty()
    _ = school.reports(school.ann, :not_there, "Store")
    expect ways_to_return(tab) == ["Put it back in Store"]
    _ = school.takes(school.ann, "Store")
    expect ways_to_return(tab) == ["Put it back in Store"]
    _ = school.takes(school.bo, "Gym", ahead_of: "ann")
    expect ways_to_return(tab) == ["Put it back in Store", "Left it here"]

    tab.click("Left it here")
    expect tab.is_visible("Everyone will now look in Gym first.")
    expect ways_to_return(tab) == ["Put it back in Store"] and tab.is_visible("Wandered")
    tab.click("Put it back in Store")
    expect ways_to_return(tab).is_empty() and tab.is_visible("At home")
    tab.visit("/reports")
    expect tab.texts(css(".reports strong")) == ["Put back in Store", "Left in Gym", "Taken to Gym"]
  })
}

test "a thing is put back in the home that was shown, even if it has just got another"
    with test_tabs {
  at_school(school => {
    _ = school.takes(school.ann, "Gym")
    shown = copy school.custodian.send(Server.things.list())[0].details
    moved = Edit.of(shown, ThingDetails { ..shown, home_id: school.room("Hall") })
    tab = school.bo.open_tab("/things/{school.ladder}")
    tab.set_network(:late_request(1s))
    tab.click("Put it back in Store")
    _ = school.custodian.send(Server.things.update(school.ladder, moved))
    expect becomes_true(
      5s,
      () => tab.is_visible("Put back in Store") and tab.is_visible("Wandered"),
    )
  })
}

test "the first screen begins with what I have, and a return there can be undone" with test_tabs {
  (button, badge) = each(("Put it back in Store", "At home"), ("Left it here", "Wandered"))
  at_school(school => {
    _ = school.takes(school.ann, "Gym")
    expect school.bo.open_tab("/").count(css(".notice")) == 0
    tab = school.ann.open_tab("/")
    expect tab.texts(css("main > :first-child :is(a, small, button)")) == [
      "You have Ladder",
      "In Gym until 12:00 PM",
      "Another hour",
      "Put it back in Store",
      "Left it here",
    ]
    tab.click(button)
    expect tab.count(css(".notice")) == 0
      and tab.texts(css(".things .badge")) == [badge, "Not seen yet"]
    tab.click("Undo")
    expect tab.is_visible("You have Ladder")
  })
}
