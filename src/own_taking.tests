import tasks
import test_tabs { css }
import time
import server/scenarios { move_clock, wait }
import ./account
import ./crew { Crew, asked_about, monday, set_clock, with_crew }
import ./end_time { end_time }
import ./rooms
import ./takings
import ./things

with scenarios

// Ann has taken the ladder to the Gym until 10:00.
fn with_ann_up_the_ladder(scene: fn(Crew)) {
  with_crew(crew => {
    end = end_time(monday, "10:00")
    _ = crew.ann.client.send(Server.takings.add(crew.ladder, crew.room("Gym"), end, "Knock first"))
    scene(crew)
  })
}

// ## Another hour

test "each tap adds an hour to the end time, is listed, and can be undone" with test_tabs {
  is_on_first_screen = each(true, false)
  with_ann_up_the_ladder(crew => {
    set_clock("09:50")
    ann = crew.ann.client.open_tab(if is_on_first_screen { "/" } else { "/things/{crew.ladder}" })
    ann.click("Another hour")

    bo = crew.bo.client.open_tab("/things/{crew.ladder}")
    expect bo.texts(css(".heading :is(.badge, .holder)"))
      == ["Taken", "ann has it in Gym until 11:00 AM"]
    expect bo.texts(css(".stop q")) == ["Knock first"] and not bo.is_visible("Another hour")
    expect bo.texts(css(".reports strong")) == ["Taken to Gym", "Taken to Gym"]
    expect crew.list() == "Gym 1, Store 0, Hall 0"
    bo.visit("/")
    expect not bo.is_visible("Another hour")

    ann.click("Another hour")
    expect crew.holder() == "ann Gym 12:00"
    ann.click("Undo")
    expect crew.holder() == "ann Gym 11:00"
  })
}

test "whoever has it keeps it unasked, and the line stays as it was" {
  with_ann_up_the_ladder(crew => {
    crew.joins(crew.bo)
    set_clock("09:50")
    _ = crew.extends(crew.ann)
    expect crew.holder() == "ann Gym 11:00" and crew.line() == "bo"
  })
}

test "the hint is that of my taking, and not of a later sighting" {
  with_ann_up_the_ladder(crew => {
    _ = crew.reports(crew.bo, :seen, "Gym")
    _ = crew.extends(crew.ann)
    expect crew.plan().thing.last_seen?.note == "Knock first"
  })
}

test "another hour stops at the school's midnight" with test_tabs {
  with_crew(crew => {
    crew.set_zone("America/New_York")
    set_clock("22:00", offset: "-05:00")
    _ = crew.takes(crew.ann, "Gym", until: "23:30")
    tab = crew.ann.client.open_tab("/")
    tab.click("Another hour")
    expect tab.is_visible("In Gym until midnight") and not tab.is_visible("Another hour")
    tab.click("You have Ladder")
    expect tab.is_visible("Left it here") and not tab.is_visible("Another hour")
    expect crew.extends(crew.ann) fails e and e.message == "You can't keep Ladder past midnight."

    move_clock(2h + 5m)
    tab.visit("/")
    expect crew.holder() == "nobody" and tab.count(css(".reminder")) == 0
    expect crew.extends(crew.ann) fails e and e.message == "You no longer have Ladder."
  })
}

test "it doesn't cut short a taking that a new time zone has left past midnight" with test_tabs {
  with_crew(crew => {
    _ = crew.takes(crew.ann, "Gym", until: "17:00")
    crew.set_zone("Asia/Tokyo")
    tab = crew.ann.client.open_tab("/")
    expect tab.is_visible("In Gym until 2:00 AM") and not tab.is_visible("Another hour")
    expect crew.extends(crew.ann) fails e and e.message == "You can't keep Ladder past midnight."
  })
}

test "the hour is 60 minutes when the clocks go forward or back" {
  (date, offset, first, second) =
    each(("2027-03-14", "-05:00", "3:30", "4:30"), ("2027-11-07", "-04:00", "1:30", "2:30"))
  with_crew(crew => {
    crew.set_zone("America/New_York")
    gym = crew.room("Gym")
    move_clock((time.parse("{date}T00:45:00{offset}") else never) - Clock.now())
    ann = account.signed_in("ann")
    _ = ann.send(Server.takings.add(crew.ladder, gym, end_time(date, "01:30")))
    later = Crew { ..crew, custodian: account.signed_in("admin") }
    for shown in [first, second] {
      _ = ann.send(Server.takings.extend(crew.ladder))
      expect later.holder() == "ann Gym {shown}"
    }
  })
}

test "it's refused to anyone else, in a closed room and for a retired thing" {
  with_ann_up_the_ladder(crew => {
    expect crew.tries_to_extend(crew.bo, ahead_of: crew.ann.id) fails e
      and e.message == "You no longer have Ladder."
    crew.custodian.send(Server.rooms.set_open(crew.room("Gym"), false))
    expect crew.extends(crew.ann) fails e and e.message == "The custodian has closed Gym."
    crew.custodian.send(Server.things.set_in_use(crew.ladder, false))
    expect crew.extends(crew.ann) fails e and e.message == "The custodian has retired Ladder."
    expect crew.holder() == "ann Gym 10:00"
  })
}

test "one tap adds one hour, whatever the network does" with test_tabs {
  with_ann_up_the_ladder(crew => {
    tab = crew.ann.client.open_tab("/")
    tab.set_network(each(:lost_request(1), :lost_reply(1), :repeat(5s)))
    tab.click("Another hour")
    wait(45s)
    expect crew.holder() == "ann Gym 11:00"
  })
}
