import tasks
import test_tabs { BrowserTab, css }
import server/scenarios { becomes_true, move_clock, wait }
import ./crew { asked_about, with_crew }
import ./first_screen
import ./helpers { choose_room, end_time, monday, set_clock, set_zone, until_field }
import ./reports
import ./rooms

with scenarios

test "a taking is a find, and its author has the thing until its time comes" {
  with_crew(crew => {
    _ = crew.reports(crew.ann, :seen, "Hall")
    _ = crew.takes(crew.ann, "Gym", until: "10:00")
    set_clock("09:59")
    expect crew.holder() == "ann Gym 10:00" and crew.plan().thing.whereabouts is :taken
    expect crew.list() == "Gym 1, Hall 1, Store 0"

    set_clock("10:00")
    expect crew.holder() == "nobody" and crew.plan().thing.whereabouts is :away
    expect crew.list() == "Gym 1, Hall 1, Store 0"
  })
}

test "nobody has a thing once it's gone from its room, or is seen in another" {
  with_crew(crew => {
    for room in ["Store", "Gym"] { _ = crew.reports(crew.bo, :not_there, room) }
    _ = crew.takes(crew.ann, "Gym")
    expect crew.plan().thing.whereabouts is :taken
    expect crew.list() == "Gym 1, Hall 0, Store 0 dropped"
    _ = crew.reports(crew.bo, :seen, "Gym")
    _ = crew.reports(crew.bo, :not_there, "Store")
    expect crew.holder() == "ann Gym 12:00" and crew.list() == "Gym 1, Hall 0, Store 0 dropped"

    search = crew.reports(crew.cy, :not_there, "Gym")
    expect crew.holder() == "nobody" and crew.list() == "Hall 0, Store 0 dropped, Gym 1 dropped"
    [listing] = crew.bo.client.send(Server.first_screen.listings()) else never
    expect listing.thing.whereabouts is :missing and listing.look_first == "Hall"

    crew.retracts(crew.cy, search)
    expect crew.holder() == "ann Gym 12:00"
    _ = crew.reports(crew.bo, :seen, "Hall")
    expect crew.holder() == "nobody"
    _ = crew.reports(crew.bo, :seen, "Gym")
    expect crew.holder() == "nobody"
  })
}

test "going ahead of whoever has it needs confirming, and a retraction gives it back" {
  with_crew(crew => {
    _ = crew.takes(crew.ann, "Gym")
    expect asked_about(crew.tries(crew.bo, "Hall", until: "10:00")) == "ann"
    expect crew.holder() == "ann Gym 12:00" and crew.plan().latest.size == 1
    taking = crew.takes(crew.bo, "Hall", until: "10:00", ahead_of: crew.ann.id)
    expect crew.holder() == "bo Hall 10:00"
    set_clock("10:30")
    expect crew.holder() == "nobody"

    for other in [copy crew.ann.client, copy crew.custodian] {
      expect other.send(Server.reports.retract(crew.ladder, taking)) fails e
        and e.kind is :forbidden
    }

    crew.retracts(crew.bo, taking)
    expect crew.holder() == "ann Gym 12:00" and crew.list() == "Gym 1, Store 0, Hall 0"
  })
}

test "of two takings at the same moment, one is saved and the other is questioned" {
  with_crew(crew => {
    (pair, names) = ([copy crew.ann.client, copy crew.bo.client], ["ann", "bo"])
    taking = Server.takings.add(crew.ladder, crew.room("Gym"), end_time(monday, "12:00"))
    answers = simulate(only: [], () => tasks.map_index(2, i => pair[i].send(taking)))
    winner = answers.find_where(answer => answer is :saved(_)) else panic("neither was saved")
    expect asked_about(answers[1 - winner]) == names[winner]
    expect crew.holder() == "{names[winner]} Gym 12:00" and crew.plan().latest.size == 1
  })
}

test "a confirmation is for one person, and isn't needed once the thing is back" {
  with_crew(crew => {
    _ = crew.takes(crew.ann, "Gym")
    expect asked_about(crew.tries(crew.bo, "Hall")) == "ann"
    expect asked_about(crew.tries(crew.cy, "Gym")) == "ann"
    _ = crew.takes(crew.cy, "Gym", ahead_of: crew.ann.id)
    expect asked_about(crew.tries(crew.bo, "Hall", ahead_of: crew.ann.id)) == "cy"
    expect crew.holder() == "cy Gym 12:00" and crew.plan().latest.size == 2

    crew.returns(crew.cy, :put_back, "Store")
    _ = crew.takes(crew.bo, "Hall", ahead_of: crew.cy.id)
    expect crew.holder() == "bo Hall 12:00"
  })
}

test "a taking ends after now, and by the school's midnight" {
  with_crew(crew => {
    set_zone(crew.custodian, "America/New_York")
    set_clock("22:30", offset: "-05:00")
    expect crew.ann.client.send(Server.takings.offered_end()) == end_time(monday, "23:30")
    set_clock("23:30", offset: "-05:00")
    expect crew.ann.client.send(Server.takings.offered_end()) == end_time(monday, "00:00")

    refusal = "Choose a time after now, and no later than midnight."
    for end in [
      end_time(monday, "23:30"),
      end_time(monday, "00:01"),
      end_time("2027-03-02", "00:01"),
    ] {
      expect crew.ann.client.send(Server.takings.add(crew.ladder, crew.room("Gym"), end)) fails e
        and e.message == refusal
    }

    crew.custodian.send(Server.rooms.set_open(crew.room("Hall"), false))
    expect crew.tries(crew.ann, "Hall", until: "00:00") fails e
      and e.message == "The custodian has closed Hall."
    _ = crew.takes(crew.ann, "Gym", until: "00:00")
    set_clock("23:59", offset: "-05:00")
    expect crew.holder() == "ann Gym 0:00"

    // Bo filled in the form before midnight, and confirms after it.
    move_clock(1m)
    expect crew.holder() == "nobody"
    expect crew.tries(crew.bo, "Gym", until: "00:00", ahead_of: crew.ann.id) fails e
      and e.message == refusal
  })
}

test "a taking until the first or the last of all dates is refused in words" {
  end = end_time(each("0000-01-01", "9999-12-31"), each("00:00", "23:59"))
  with_crew(crew => {
    set_zone(crew.custodian, "America/New_York")
    expect crew.ann.client.send(Server.takings.add(crew.ladder, crew.room("Gym"), end)) fails e
      and e.message == "Choose a time after now, and no later than midnight."
  })
}

// ## On the page

test "every screen says who has a thing, where and until when, by the school's clocks"
    with test_tabs {
  with_crew(crew => {
    set_zone(crew.custodian, "America/New_York")
    set_clock("09:00", offset: "-05:00")
    ann = crew.ann.client.open_tab("/things/{crew.ladder}")
    ann.click("Found it in Hall")
    expect crew.list() == "Hall 1, Store 0, Gym 0"
    ann.click(css(".toast button", text: "I'm taking it"))
    expect ann.value(css(until_field)) == "10:00"
    choose_room(ann, "Gym")
    ann.type("A hint for the next person", "Hanging banners")
    ann.click("Take it")
    expect ann.texts(css(".reports :is(strong, q)"))
      == ["Taken to Gym", "Hanging banners", "Seen in Hall"]

    told: List<Text> = ["Taken", "ann has it in Gym until 10:00 AM"]
    expect ann.texts(css(".heading :is(.badge, .holder)")) == told
    overview = crew.custodian.open_tab("/homes")
    expect overview.texts(css("tbody :is(.badge, small)")) == told
    expect overview.texts(css(".stats dd")) == ["0", "0", "0"]
    bo = crew.bo.client.open_tab("/rooms")
    expect bo.texts(css(".occupied > *")) == ["Gym", "Ladder"]
    bo.click(css(".occupied"))
    expect bo.texts(css(".expected :is(.badge, small)")) == told
    bo.visit("/")
    expect bo.texts(css(".place :is(small, strong, .badge)"))
      == ["ann has it until 10:00 AM", "Gym", "Taken"]

    set_clock("10:00", offset: "-05:00")
    expect becomes_true(
      5s,
      () => bo.texts(css(".place :is(strong, .badge)")) == ["Gym", "Wandered"],
    )
  })
}

test "taking it is offered after a sighting, until that's undone or followed by a search"
    with test_tabs {
  with_crew(crew => {
    tab = crew.ann.client.open_tab("/rooms/{crew.room("Hall")}")
    for next in ["Undo", "Ladder: Gone"] {
      tab.click("Ladder: It's here")
      expect tab.is_visible("I'm taking it")
      tab.click(next)
      expect not tab.is_visible("I'm taking it")
    }

    tab.click("Ladder: It's here")
    tab.click("I'm taking it")
    choose_room(tab, "Gym")
    tab.click("Take it")
    expect crew.holder() == "ann Gym 10:00"
    tab.click("Undo")
    expect crew.holder() == "nobody" and crew.list() == "Hall 1, Store 0, Gym 0"
  })
}

test "late in the evening the form offers midnight, and refuses a time after that" with test_tabs {
  with_crew(crew => {
    set_zone(crew.custodian, "America/New_York")
    set_clock("23:30", offset: "-05:00")
    tab = crew.ann.client.open_tab("/things/{crew.ladder}")
    tab.click("I'm taking it")
    expect tab.value(css(until_field)) == "00:00"
    choose_room(tab, "Gym")
    for refused in ["23:30", "00:01"] {
      tab.type(css(until_field), refused)
      tab.click("Take it")
      expect tab.is_visible("Choose a time after now, and no later than midnight.")
    }

    tab.type(css(until_field), "00:00")
    tab.click("Take it")
    expect tab.texts(css(".holder")) == ["ann has it in Gym until midnight"]

    // Whoever has it needn't choose the room again.
    tab.click("I'm taking it")
    tab.type(css(until_field), "23:45")
    tab.click("Take it")
    expect crew.holder() == "ann Gym 23:45" and crew.list() == "Gym 1, Store 0, Hall 0"
  })
}

test "the page asks before going ahead of someone, and again if that's now a third" with test_tabs {
  with_crew(crew => {
    _ = crew.takes(crew.ann, "Gym")
    tab = crew.bo.client.open_tab("/things/{crew.ladder}")
    tab.click("I'm taking it")
    choose_room(tab, "Hall")
    tab.click("Take it")
    tab.click(css(".confirm button", text: "Cancel"))
    expect crew.holder() == "ann Gym 12:00" and tab.is_visible("You haven't taken Ladder.")

    tab.click("I'm taking it")
    choose_room(tab, "Hall")
    tab.click("Take it")
    expect tab.is_visible("Go ahead of ann?") and tab.is_visible("ann has Ladder now.")
    _ = crew.takes(crew.cy, "Store", ahead_of: crew.ann.id)
    wait(5s)
    tab.click("Take it anyway")
    expect tab.is_visible("Go ahead of cy?") and crew.holder() == "cy Store 12:00"
    tab.click("Take it anyway")
    expect crew.holder() == "bo Hall 10:00" and not tab.is_visible("Take it")
  })
}

test "a taking whose time passes while it's being confirmed stays in the form" with test_tabs {
  with_crew(crew => {
    _ = crew.takes(crew.ann, "Gym")
    tab = crew.bo.client.open_tab("/things/{crew.ladder}")
    tab.click("I'm taking it")
    choose_room(tab, "Hall")
    tab.type(css(until_field), "09:05")
    tab.click("Take it")
    set_clock("09:05")
    tab.click("Take it anyway")
    expect tab.is_visible("Choose a time after now, and no later than midnight.")
    expect tab.value("Where is it going?") == "Hall" and tab.value(css(until_field)) == "09:05"
  })
}

test "a taking is saved once, whatever the network does" with test_tabs {
  with_crew(crew => {
    tab = crew.ann.client.open_tab("/things/{crew.ladder}")
    tab.click("I'm taking it")
    choose_room(tab, "Gym")
    tab.set_network(each(:lost_request(1), :lost_reply(1), :repeat(5s)))
    tab.click("Take it")
    wait(45s)
    expect tab.texts(css(".reports strong")) == ["Taken to Gym"]
  })
}
