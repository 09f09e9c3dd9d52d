import tasks
import test_tabs { BrowserTab, css }
import server/scenarios { becomes_true, move_clock, wait }
import ./first_screen
import ./helpers { choose_room, end_time, monday, set_clock, set_zone, until_field }
import ./rooms
import ./school { asked_about, at_school }

with scenarios

test "a taking is a find, and its author has the thing until its time comes" {
  at_school(school => {
    _ = school.reports(school.ann, :seen, "Hall")
    _ = school.takes(school.ann, "Gym", until: "10:00")
    set_clock("09:59")
    expect school.holder() == "ann Gym 10:00" and school.plan().thing.whereabouts is :taken
    expect school.list() == "Gym 1, Hall 1, Store 0, Art 0, Library 0"

    set_clock("10:00")
    expect school.holder() == "nobody" and school.plan().thing.whereabouts is :away
    expect school.list() == "Gym 1, Hall 1, Store 0, Art 0, Library 0"
  })
}

test "nobody has a thing once it's gone from its room, or is seen in another" {
  at_school(school => {
    school.reports_each(school.bo, :not_there, ["Store", "Gym"])
    _ = school.takes(school.ann, "Gym")
    expect school.plan().thing.whereabouts is :taken
    expect school.list() == "Gym 1, Art 0, Hall 0, Library 0, Store 0 dropped"
    _ = school.reports(school.bo, :seen, "Gym")
    _ = school.reports(school.bo, :not_there, "Store")
    expect school.holder() == "ann Gym 12:00"
      and school.list() == "Gym 1, Art 0, Hall 0, Library 0, Store 0 dropped"

    search = school.reports(school.cy, :not_there, "Gym")
    expect school.holder() == "nobody"
      and school.list() == "Art 0, Hall 0, Library 0, Store 0 dropped, Gym 1 dropped"
    [listing, _] = school.bo.send(Server.first_screen.listings()) else never
    expect listing.thing.whereabouts is :missing and listing.look_first == "Art"

    school.retracts(school.cy, search)
    expect school.holder() == "ann Gym 12:00"
    _ = school.reports(school.bo, :seen, "Hall")
    expect school.holder() == "nobody"
    _ = school.reports(school.bo, :seen, "Gym")
    expect school.holder() == "nobody"
  })
}

test "going ahead of whoever has it needs confirming, and a retraction gives it back" {
  at_school(school => {
    _ = school.takes(school.ann, "Gym")
    expect asked_about(school.tries_to_take(school.bo, "Hall", until: "10:00")) == "ann"
    expect school.holder() == "ann Gym 12:00" and school.plan().latest.size == 1
    taking = school.takes(school.bo, "Hall", until: "10:00", ahead_of: "ann")
    expect school.holder() == "bo Hall 10:00"
    set_clock("10:30")
    expect school.holder() == "nobody"

    for other in [copy school.ann, copy school.custodian] {
      expect school.retracts(other, taking) fails e and e.kind is :forbidden
    }

    school.retracts(school.bo, taking)
    expect school.holder() == "ann Gym 12:00"
      and school.list() == "Gym 1, Store 0, Art 0, Hall 0, Library 0"
  })
}

test "of two takings at the same moment, one is saved and the other is questioned" {
  at_school(school => {
    (pair, names) = ([copy school.ann, copy school.bo], ["ann", "bo"])
    taking = Server.takings.add(school.ladder, school.room("Gym"), end_time(monday, "12:00"))
    answers = simulate(only: [], () => tasks.map_index(2, i => pair[i].send(taking)))
    winner = answers.find_where(answer => answer is :saved(_)) else panic("neither was saved")
    expect asked_about(answers[1 - winner]) == names[winner]
    expect school.holder() == "{names[winner]} Gym 12:00" and school.plan().latest.size == 1
  })
}

test "a confirmation is for one person, and isn't needed once the thing is back" {
  at_school(school => {
    _ = school.takes(school.ann, "Gym")
    expect asked_about(school.tries_to_take(school.bo, "Hall")) == "ann"
    expect asked_about(school.tries_to_take(school.cy, "Gym")) == "ann"
    _ = school.takes(school.cy, "Gym", ahead_of: "ann")
    expect asked_about(school.tries_to_take(school.bo, "Hall", ahead_of: "ann")) == "cy"
    expect school.holder() == "cy Gym 12:00" and school.plan().latest.size == 2

    school.returns(school.cy, :put_back, "Store")
    _ = school.takes(school.bo, "Hall", ahead_of: "cy")
    expect school.holder() == "bo Hall 12:00"
  })
}

test "a taking ends after now, and by the school's midnight" {
  at_school(school => {
    set_zone(school.custodian, "America/New_York")
    set_clock("22:30", offset: "-05:00")
    expect school.ann.send(Server.takings.offered_end()) == end_time(monday, "23:30")
    set_clock("23:30", offset: "-05:00")
    expect school.ann.send(Server.takings.offered_end()) == end_time(monday, "00:00")

    refusal = "Choose a time after now, and no later than midnight."
    for end in [
      end_time(monday, "23:30"),
      end_time(monday, "00:01"),
      end_time("2027-03-02", "00:01"),
    ] {
      expect school.ann.send(Server.takings.add(school.ladder, school.room("Gym"), end)) fails e
        and e.message == refusal
    }

    school.custodian.send(Server.rooms.set_open(school.room("Hall"), false))
    expect school.tries_to_take(school.ann, "Hall", until: "00:00") fails e
      and e.message == "The custodian has closed Hall."
    _ = school.takes(school.ann, "Gym", until: "00:00")
    set_clock("23:59", offset: "-05:00")
    expect school.holder() == "ann Gym 0:00"

    // Bo filled in the form before midnight, and confirms after it.
    move_clock(1m)
    expect school.holder() == "nobody"
    expect school.tries_to_take(school.bo, "Gym", until: "00:00", ahead_of: "ann") fails e
      and e.message == refusal
  })
}

test "a taking until the first or the last of all dates is refused in words" {
  end = end_time(each("0000-01-01", "9999-12-31"), each("00:00", "23:59"))
  at_school(school => {
    set_zone(school.custodian, "America/New_York")
    expect school.ann.send(Server.takings.add(school.ladder, school.room("Gym"), end)) fails e
      and e.message == "Choose a time after now, and no later than midnight."
  })
}

// ## On the page

test "every screen says who has a thing, where and until when, by the school's clocks"
    with test_tabs {
  at_school(school => {
    set_zone(school.custodian, "America/New_York")
    set_clock("09:00", offset: "-05:00")
    ann = school.ann.open_tab("/things/{school.ladder}")
    ann.click("Found it in Hall")
    expect school.list() == "Hall 1, Store 0, Art 0, Gym 0, Library 0"
    ann.click(css(".toast button", text: "I'm taking it"))
    expect ann.value(css(until_field)) == "10:00"
    choose_room(ann, "Gym")
    ann.type("A hint for the next person", "Hanging banners")
    ann.click("Take it")
    expect ann.texts(css(".reports :is(strong, q)"))
      == ["Taken to Gym", "Hanging banners", "Seen in Hall"]

    told: List<Text> = ["Taken", "ann has it in Gym until 10:00 AM"]
    expect ann.texts(css(".heading :is(.badge, .holder)")) == told
    overview = school.custodian.open_tab("/homes")
    expect overview.texts(css("tbody :is(.badge, small)")) == told + ["Not seen yet"]
    expect overview.texts(css(".stats dd")) == ["0", "0", "0"]
    bo = school.bo.open_tab("/rooms")
    expect bo.texts(css(".occupied > *")) == ["Gym", "Ladder", "Library", "Projector"]
    bo.click(css(".occupied strong", text: "Gym"))
    expect bo.texts(css(".expected :is(.badge, small)")) == told
    bo.visit("/")
    expect bo.texts(css(".things li:first-child .place :is(small, strong, .badge)"))
      == ["ann has it until 10:00 AM", "Gym", "Taken"]

    set_clock("10:00", offset: "-05:00")
    expect becomes_true(
      5s,
      () => bo.texts(css(".things li:first-child .place :is(strong, .badge)"))
        == ["Gym", "Wandered"],
    )
  })
}

test "taking it is offered after a sighting, until that's undone or followed by a search"
    with test_tabs {
  at_school(school => {
    tab = school.ann.open_tab("/rooms/{school.room("Hall")}")
    for next in ["Undo", "Ladder: Gone"] {
      tab.click("Ladder: It's here")
      expect tab.is_visible("I'm taking it")
      tab.click(next)
      expect not tab.is_visible("I'm taking it")
    }

    tab.click("Ladder: It's here")
    tab.click("I'm taking it")
    choose_room(tab, "Gym")
    tab.click("Take it")
    expect school.holder() == "ann Gym 10:00"
    tab.click("Undo")
    expect school.holder() == "nobody"
      and school.list() == "Hall 1, Store 0, Art 0, Gym 0, Library 0"
  })
}

test "late in the evening the form offers midnight, and refuses a time after that" with test_tabs {
  at_school(school => {
    set_zone(school.custodian, "America/New_York")
    set_clock("23:30", offset: "-05:00")
    tab = school.ann.open_tab("/things/{school.ladder}")
    tab.click("I'm taking it")
    expect tab.value(css(until_field)) == "00:00"
    choose_room(tab, "Gym")
    for refused in ["23:30", "00:01"] {
      tab.type(css(until_field), refused)
      tab.click("Take it")
      expect tab.is_visible("Choose a time after now, and no later than midnight.")
    }

    tab.type(css(until_field), "00:00")
    tab.click("Take it")
    expect tab.texts(css(".holder")) == ["ann has it in Gym until midnight"]

    // Whoever has it needn't choose the room again.
    tab.click("I'm taking it")
    tab.type(css(until_field), "23:45")
    tab.click("Take it")
    expect school.holder() == "ann Gym 23:45"
      and school.list() == "Gym 1, Store 0, Art 0, Hall 0, Library 0"
  })
}

test "the page asks before going ahead of someone, and again if that's now a third" with test_tabs {
  at_school(school => {
    _ = school.takes(school.ann, "Gym")
    tab = school.bo.open_tab("/things/{school.ladder}")
    tab.click("I'm taking it")
    choose_room(tab, "Hall")
    tab.click("Take it")
    tab.click(css(".confirm button", text: "Cancel"))
    expect school.holder() == "ann Gym 12:00" and tab.is_visible("You haven't taken Ladder.")

    tab.click("I'm taking it")
    choose_room(tab, "Hall")
    tab.click("Take it")
    expect tab.is_visible("Go ahead of ann?") and tab.is_visible("ann has Ladder now.")
    _ = school.takes(school.cy, "Store", ahead_of: "ann")
    wait(5s)
    tab.click("Take it anyway")
    expect tab.is_visible("Go ahead of cy?") and school.holder() == "cy Store 12:00"
    tab.click("Take it anyway")
    expect school.holder() == "bo Hall 10:00" and not tab.is_visible("Take it")
  })
}

test "a taking whose time passes while it's being confirmed stays in the form" with test_tabs {
  at_school(school => {
    _ = school.takes(school.ann, "Gym")
    tab = school.bo.open_tab("/things/{school.ladder}")
    tab.click("I'm taking it")
    choose_room(tab, "Hall")
    tab.type(css(until_field), "09:05")
    tab.click("Take it")
    set_clock("09:05")
    tab.click("Take it anyway")
    expect tab.is_visible("Choose a time after now, and no later than midnight.")
    expect tab.value("Where is it going?") == "Hall" and tab.value(css(until_field)) == "09:05"
  })
}

test "a search that a weak signal held up ends a newer taking, until it's retracted"
    with test_tabs {
  at_school(school => {
    tab = school.ann.open_tab("/things/{school.ladder}")
    tab.set_network(:offline)
    tab.click("Not here in Gym")
    wait(15s)
    _ = school.takes(school.bo, "Gym")
    tab.set_network(:ok)
    expect becomes_true(15s, () => tab.is_visible("Missing"))
    expect school.holder() == "nobody"

    tab.click("Retract Ladder: Not in Gym")
    tab.click("Retract it")
    expect school.holder() == "bo Gym 12:00"
  })
}

test "a taking is saved once, whatever the network does" with test_tabs {
  at_school(school => {
    tab = school.ann.open_tab("/things/{school.ladder}")
    tab.click("I'm taking it")
    choose_room(tab, "Gym")
    tab.set_network(each(:lost_request(1), :lost_reply(1), :repeat(5s)))
    tab.click("Take it")
    wait(45s)
    expect tab.texts(css(".reports strong")) == ["Taken to Gym"]
  })
}
