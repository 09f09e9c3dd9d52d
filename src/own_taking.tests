// Keeping a thing for another hour, and the reminder once its time has run out.
import tasks
import test_tabs { BrowserTab, css }
import server/scenarios { TestClient, becomes_true, kill, move_clock, start, wait }
import ./first_screen
import ./helpers { at, end_time, monday, set_clock, set_zone, signed_in }
import ./hunt
import ./lines
import ./rooms
import ./school { School, at_school }
import ./takings
import ./things { ThingDetails }

with scenarios

// Ann has taken the ladder to the Gym until 10:00.
fn with_ann_up_the_ladder(scene: fn(School)) {
  at_school(school => {
    _ = school.takes(school.ann, "Gym", until: "10:00", note: "Knock first")
    scene(school)
  })
}

// ## Another hour

test "each tap adds an hour to the end time, is listed, and can be undone" with test_tabs {
  is_on_first_screen = each(true, false)
  with_ann_up_the_ladder(school => {
    set_clock("09:50")
    ann = school.ann.open_tab(if is_on_first_screen { "/" } else { "/things/{school.ladder}" })
    ann.click("Another hour")

    bo = school.bo.open_tab("/things/{school.ladder}")
    expect bo.texts(css(".heading :is(.badge, .holder)"))
      == ["Taken", "ann has it in Gym until 11:00 AM"]
    expect bo.texts(css(".stop q")) == ["Knock first"] and not bo.is_visible("Another hour")
    expect bo.texts(css(".reports strong")) == ["Taken to Gym", "Taken to Gym"]
    expect school.list() == "Gym 1, Store 0, Art 0, Hall 0, Library 0"
    bo.visit("/")
    expect not bo.is_visible("Another hour")

    ann.click("Another hour")
    expect school.holder() == "ann Gym 12:00"
    ann.click("Undo")
    expect school.holder() == "ann Gym 11:00"
  })
}

test "whoever has it keeps it unasked, and the line stays as it was" {
  with_ann_up_the_ladder(school => {
    school.joins(school.bo)
    set_clock("09:50")
    _ = school.extends(school.ann)
    expect school.holder() == "ann Gym 11:00" and school.line() == "bo"
  })
}

test "the hint is that of my taking, and not of a later sighting" {
  with_ann_up_the_ladder(school => {
    _ = school.reports(school.bo, :seen, "Gym")
    _ = school.extends(school.ann)
    expect school.plan().thing.last_seen?.note == "Knock first"
  })
}

test "another hour stops at the school's midnight" with test_tabs {
  at_school(school => {
    set_zone(school.custodian, "America/New_York")
    set_clock("22:00", offset: "-05:00")
    _ = school.takes(school.ann, "Gym", until: "23:30")
    tab = school.ann.open_tab("/")
    tab.click("Another hour")
    expect tab.is_visible("In Gym until midnight") and not tab.is_visible("Another hour")
    tab.click("You have Ladder")
    expect tab.is_visible("Left it here") and not tab.is_visible("Another hour")
    expect school.extends(school.ann) fails e
      and e.message == "You can't keep Ladder past midnight."

    move_clock(2h + 5m)
    tab.visit("/")
    expect school.holder() == "nobody" and tab.count(css(".notice")) == 0
    expect school.extends(school.ann) fails e and e.message == "You no longer have Ladder."
  })
}

test "it doesn't cut short a taking that a new time zone has left past midnight" with test_tabs {
  at_school(school => {
    _ = school.takes(school.ann, "Gym", until: "17:00")
    set_zone(school.custodian, "Asia/Tokyo")
    tab = school.ann.open_tab("/")
    expect tab.is_visible("In Gym until 2:00 AM") and not tab.is_visible("Another hour")
    expect school.extends(school.ann) fails e
      and e.message == "You can't keep Ladder past midnight."
  })
}

test "the hour is 60 minutes when the clocks go forward or back" {
  (date, offset, first, second) =
    each(("2027-03-14", "-05:00", "3:30", "4:30"), ("2027-11-07", "-04:00", "1:30", "2:30"))
  at_school(school => {
    set_zone(school.custodian, "America/New_York")
    gym = school.room("Gym")
    set_clock("00:45", offset: offset, date: date)
    ann = signed_in("ann")
    _ = ann.send(Server.takings.add(school.ladder, gym, end_time(date, "01:30")))
    later = School { ..school, custodian: signed_in("admin") }
    for shown in [first, second] {
      _ = ann.send(Server.takings.extend(school.ladder))
      expect later.holder() == "ann Gym {shown}"
    }
  })
}

test "it's refused to anyone else, in a closed room and for a retired thing" {
  with_ann_up_the_ladder(school => {
    expect school.extends(school.bo, ahead_of: "ann") fails e
      and e.message == "You no longer have Ladder."
    school.custodian.send(Server.rooms.set_open(school.room("Gym"), false))
    expect school.extends(school.ann) fails e and e.message == "The custodian has closed Gym."
    school.custodian.send(Server.things.set_in_use(school.ladder, false))
    expect school.extends(school.ann) fails e and e.message == "The custodian has retired Ladder."
    expect school.holder() == "ann Gym 10:00"
  })
}

test "I still have a thing that's retired, but am offered nothing for it" with test_tabs {
  with_ann_up_the_ladder(school => {
    school.custodian.send(Server.things.set_in_use(school.ladder, false))
    tab = school.ann.open_tab("/things/{school.ladder}")
    expect tab.texts(css(".heading :is(.badge, .holder)"))
      == ["Taken", "ann has it in Gym until 10:00 AM"]
    expect tab.texts(css("main button")) == ["Retract"]
    tab.visit("/")
    expect not tab.is_visible("You have Ladder")
  })
}

test "from a screen that's out of date, it adds to the taking that I have by then" with test_tabs {
  with_ann_up_the_ladder(school => {
    tab = school.ann.open_tab("/things/{school.ladder}")
    tab.set_network(:offline)
    _ = school.takes(signed_in("ann"), "Hall", until: "15:00")
    expect tab.texts(css(".holder")) == ["ann has it in Gym until 10:00 AM"]
    tab.click("Another hour")
    tab.set_network(:ok)
    expect becomes_true(30s, () => school.holder() == "ann Hall 16:00")
  })
}

test "one tap adds one hour, whatever the network does" with test_tabs {
  with_ann_up_the_ladder(school => {
    tab = school.ann.open_tab("/")
    tab.set_network(each(:lost_request(1), :lost_reply(1), :repeat(5s)))
    tab.click("Another hour")
    wait(45s)
    expect school.holder() == "ann Gym 11:00"
  })
}

// ## When the time has run out

// The time in that person's reminder, as in "10:00", on which both screens have to agree.
fn reminder(school: School, person: TestClient) -> Text? {
  sent = copy person.send(Server.hunt.plan(school.ladder)).reminder
  listings = person.send(Server.first_screen.listings())
  expect listings.first_where(listing => listing.id == school.ladder)?.reminder == sent
  taken = try sent
  "{taken.until.hour}:{taken.until.minute.zero_pad(2)}"
}

const ran_out = "Your time with Ladder ran out at 10:00 AM"

fn notices(tab: BrowserTab) -> List<Text> { tab.texts(css(".notice :is(a, button)")) }

test "only I am told that my time ran out, and another hour runs from the present minute"
    with test_tabs {
  is_on_first_screen = each(true, false)
  with_ann_up_the_ladder(school => {
    set_clock("10:20")
    kill()
    start([])
    path = if is_on_first_screen { "/" } else { "/things/{school.ladder}" }
    (ann, bo) = (school.ann.open_tab(path), school.bo.open_tab(path))
    expect ann.is_visible("Wandered") and ann.is_visible(ran_out)
    expect bo.is_visible("Wandered") and not bo.screen().contains("ran out")
    expect not bo.is_visible("Another hour") and not bo.is_visible("Left it here")

    move_clock(40s)
    ann.click("Another hour")
    expect school.holder() == "ann Gym 11:20" and not ann.is_visible(ran_out)
    plan = school.plan()
    expect plan.thing.last_seen?.note == "Knock first"
    expect plan.latest[0].handling == some(:taken(at("{monday}T11:20:00Z")))

    ann.click("Undo")
    expect school.holder() == "nobody" and ann.is_visible(ran_out)
  })
}

test "a reminder goes once the thing is seen elsewhere, or its room is searched in vain" {
  with_ann_up_the_ladder(school => {
    set_clock("10:20")
    _ = school.reports(school.bo, :seen, "Gym")
    expect reminder(school, school.ann) == "10:00" and reminder(school, school.bo) is none
    sighting = school.reports(school.bo, :seen, "Hall")
    expect reminder(school, school.ann) is none
    expect school.extends(school.ann) fails e and e.message == "You no longer have Ladder."
    school.retracts(school.bo, sighting)
    expect reminder(school, school.ann) == "10:00"
    _ = school.reports(school.bo, :not_there, "Store")
    expect reminder(school, school.ann) == "10:00"
    _ = school.reports(school.bo, :not_there, "Gym")
    expect reminder(school, school.ann) is none
  })
}

test "a thing that was returned in time leaves no reminder" {
  with_ann_up_the_ladder(school => {
    school.returns(school.bo, :put_back, "Store")
    set_clock("10:20")
    expect reminder(school, school.ann) is none
  })
}

test "from the reminder I can leave the thing or put it back" with test_tabs {
  with_ann_up_the_ladder(school => {
    set_clock("10:20")
    tab = school.ann.open_tab("/")
    expect notices(tab) == [ran_out, "Another hour", "Put it back in Store", "Left it here"]
    tab.click("Left it here")
    expect notices(tab).is_empty() and school.list() == "Gym 1, Store 0, Art 0, Hall 0, Library 0"
    tab.click("Undo")
    expect tab.is_visible(ran_out)
    tab.click("Put it back in Store")
    expect notices(tab).is_empty() and tab.is_visible("At home")
  })
}

test "once my time has run out, the form has no room chosen for me, and I can join the line"
    with test_tabs {
  with_ann_up_the_ladder(school => {
    expect offers(school, school.ann) == ("Gym", false)
    expect offers(school, school.bo) == ("", true)
    set_clock("10:20")
    expect offers(school, school.ann) == ("", true)
  })
}

// The room that's chosen under "I'm taking it", and whether there's an "I need it next".
fn offers(school: School, person: TestClient) -> (Text, Bool) {
  tab = person.open_tab("/things/{school.ladder}")
  may_join = tab.is_visible("I need it next")
  tab.click("I'm taking it")
  (tab.value("Where is it going?"), may_join)
}

test "the form that a room's screen offers also has my room chosen, until my time runs out"
    with test_tabs {
  (clock, chosen) = each(("09:30", "Gym"), ("10:20", ""))
  with_ann_up_the_ladder(school => {
    set_clock(clock)
    tab = school.ann.open_tab("/rooms/{school.room("Gym")}")
    tab.click("Ladder: Still here")
    tab.click("I'm taking it")
    expect tab.value("Where is it going?") == chosen
  })
}

test "I can be reminded of a thing and be first in line for it" with test_tabs {
  with_ann_up_the_ladder(school => {
    set_clock("10:20")
    school.joins(school.ann)
    expect notices(school.ann.open_tab("/")) == [
      ran_out, "Another hour", "Put it back in Store", "Left it here",
      "Nobody has Ladder", "Leave the line",
    ]
  })
}

test "from the reminder I can't leave a thing in a closed room, but can put it back"
    with test_tabs {
  with_ann_up_the_ladder(school => {
    school.custodian.send(Server.rooms.set_open(school.room("Gym"), false))
    set_clock("10:20")
    tab = school.ann.open_tab("/")
    tab.click("Left it here")
    expect tab.is_visible("The custodian has closed Gym.") and school.plan().latest.size == 1
    tab.click("Put it back in Store")
    expect notices(tab).is_empty() and tab.is_visible("At home")
  })
}

test "a reminder passes to the next taker, and goes at midnight" {
  with_ann_up_the_ladder(school => {
    set_clock("10:20")
    _ = school.takes(school.bo, "Hall", until: "10:30")
    expect reminder(school, school.ann) is none and reminder(school, school.bo) is none
    for clock in ["10:30", "10:40", "23:59"] {
      set_clock(clock)
      expect reminder(school, school.ann) is none and reminder(school, school.bo) == "10:30"
    }

    move_clock(1m)
    expect reminder(school, school.bo) is none
    expect school.extends(school.bo) fails e and e.message == "You no longer have Ladder."
  })
}

test "a reminder and its hour go by the school's midnight" {
  at_school(school => {
    set_zone(school.custodian, "America/New_York")
    _ = school.takes(school.ann, "Gym", until: "10:00")
    set_clock("23:59", offset: "-05:00")
    expect reminder(school, school.ann) == "10:00"
    _ = school.extends(school.ann)
    expect school.holder() == "ann Gym 0:00"
    move_clock(1m)
    expect school.holder() == "nobody" and reminder(school, school.ann) is none
  })
}

test "a retired thing has no reminder" {
  with_ann_up_the_ladder(school => {
    set_clock("10:20")
    school.custodian.send(Server.things.set_in_use(school.ladder, false))
    expect reminder(school, school.ann) is none
    school.custodian.send(Server.things.set_in_use(school.ladder, true))
    expect reminder(school, school.ann) == "10:00"
  })
}

test "reminders come below what I have, and none offers to put back what's at home" with test_tabs {
  at_school(school => {
    store = school.room("Store")
    for name in ["Cart", "Trolley"] {
      school.custodian.send(Server.things.add(ThingDetails { name, home_id: store }))
    }

    [cart, _, _, trolley] = school.custodian.send(Server.things.list()) else never
    school.ann.send(Server.lines.join(cart.id))
    _ = school.takes(school.ann, "Store", until: "10:00")
    _ = school.ann.send(Server.takings.add(trolley.id, store, end_time(monday, "12:00")))
    tab = school.ann.open_tab("/")
    set_clock("10:00")
    expect becomes_true(5s, () => tab.is_visible(ran_out))
    expect notices(tab) == [
      "You have Trolley", "Another hour", "Put it back in Store", "Left it here",
      ran_out, "Another hour", "Left it here",
      "Nobody has Cart", "Leave the line",
    ]
  })
}

test "once my time has run out, I'm asked before going ahead of the first in line" with test_tabs {
  with_ann_up_the_ladder(school => {
    school.joins(school.bo)
    set_clock("09:59")
    tab = school.ann.open_tab("/")

    // This tap is made in time, but arrives too late.
    tab.set_network(:late_request(2s))
    tab.click("Another hour")
    set_clock("10:00")
    tab.set_network(:ok)
    expect becomes_true(10s, () => tab.screen().contains("Go ahead of bo?"))
    wait(10s)
    tab.click("Take it anyway")
    expect school.holder() == "ann Gym 11:00" and school.line() == "bo"
    tab.click("Undo")

    tab.click("Another hour")
    expect tab.is_visible("bo is first in line for Ladder.")
    tab.click(css(".confirm button", text: "Cancel"))
    expect school.holder() == "nobody" and tab.is_visible(ran_out)
  })
}

test "if I keep a thing just as someone else takes it, only one of us has it" {
  with_ann_up_the_ladder(school => {
    set_clock("10:20")
    taking = Server.takings.add(school.ladder, school.room("Hall"), end_time(monday, "12:00"))
    requests = [
      school.ann.new_call(Server.takings.extend(school.ladder)),
      school.bo.new_call(taking),
    ]
    statuses = simulate(only: [], () => tasks.map_index(2, i => requests[i].send().status()))
    expect statuses[1] == 200 and school.plan().latest.size == 2
    expect school.holder() == if statuses[0] == 200 { "ann Gym 11:20" } else { "bo Hall 12:00" }
  })
}
