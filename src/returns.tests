import calls { Edit }
import test_tabs { BrowserTab, css }
import server/scenarios { becomes_true, move_clock }
import ./crew { with_crew }
import ./homes
import ./things { ThingDetails }

with scenarios

test "a return is no find, and nor is the next sighting there that day" {
  with_crew(crew => {
    for _ in 0..3 {
      _ = crew.takes(crew.ann, "Gym")
      crew.returns(crew.ann, :put_back, "Store")
    }

    expect crew.plan().thing.whereabouts is :at_home and crew.list() == "Store 0, Gym 3, Hall 0"
    expect crew.custodian.send(Server.homes.review())[0].suggestion?.room == "Gym"
    _ = crew.reports(crew.bo, :seen, "Store")
    expect crew.list() == "Store 0, Gym 3, Hall 0"
    move_clock(24h)
    _ = crew.reports(crew.bo, :seen, "Store")
    expect crew.list() == "Store 1, Gym 3, Hall 0"
  })
}

fn ways_to_return(tab: BrowserTab) -> List<Text> {
  tab.reload()
  tab.texts(css("main > header button"))
    .filter(label => label.starts_with("Put") or label.starts_with("Left"))
}

test "anyone can put back a thing that's out, and whoever has it can leave it" with test_tabs {
  with_crew(crew => {
    tab = crew.bo.client.open_tab("/things/{crew.ladder}")
    expect ways_to_return(tab).is_empty()
    _ = crew.reports(crew.ann, :not_there, "Store")
    expect ways_to_return(tab) == ["Put it back in Store"]
    _ = crew.takes(crew.ann, "Store")
    expect ways_to_return(tab) == ["Put it back in Store"]
    _ = crew.takes(crew.bo, "Gym", ahead_of: crew.ann.id)
    expect ways_to_return(tab) == ["Put it back in Store", "Left it here"]

    tab.click("Left it here")
    expect ways_to_return(tab) == ["Put it back in Store"] and tab.is_visible("Wandered")
    tab.click("Put it back in Store")
    expect ways_to_return(tab).is_empty() and tab.is_visible("At home")
    tab.visit("/reports")
    expect tab.texts(css(".reports strong")) == ["Put back in Store", "Left in Gym", "Taken to Gym"]
  })
}

test "a thing is put back in the home that was shown, even if it has just got another"
    with test_tabs {
  with_crew(crew => {
    _ = crew.takes(crew.ann, "Gym")
    shown = copy crew.custodian.send(Server.things.list())[0].details
    moved = Edit.of(shown, ThingDetails { ..shown, home_id: crew.room("Hall") })
    tab = crew.bo.client.open_tab("/things/{crew.ladder}")
    tab.set_network(:late_request(1s))
    tab.click("Put it back in Store")
    _ = crew.custodian.send(Server.things.update(crew.ladder, moved))
    expect becomes_true(
      5s,
      () => tab.is_visible("Put back in Store") and tab.is_visible("Wandered"),
    )
  })
}

test "the first screen begins with what I have, and a return there can be undone" with test_tabs {
  (button, badge) = each(("Put it back in Store", "At home"), ("Left it here", "Wandered"))
  with_crew(crew => {
    _ = crew.takes(crew.ann, "Gym")
    expect crew.bo.client.open_tab("/").count(css(".reminder")) == 0
    tab = crew.ann.client.open_tab("/")
    expect tab.texts(css("main > :first-child :is(a, small, button)")) == [
      "You have Ladder",
      "In Gym until 12:00 PM",
      "Another hour",
      "Put it back in Store",
      "Left it here",
    ]
    tab.click(button)
    expect tab.count(css(".reminder")) == 0 and tab.texts(css(".things .badge")) == [badge]
    tab.click("Undo")
    expect tab.is_visible("You have Ladder")
  })
}
