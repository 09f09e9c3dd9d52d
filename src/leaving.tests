// Reloading and signing out, just after a report.
import test_tabs { BrowserTab, css }
import server/scenarios { becomes_true, wait }
import ./helpers { choose_room }
import ./school { School, at_school }

with scenarios, test_tabs

const warning = "Your last change may not have been saved before you left. Please check."

fn has_ladder_until_ten(school: School) -> BrowserTab {
  _ = school.takes(school.ann, "Gym", until: "10:00")
  school.ann.open_tab("/things/{school.ladder}")
}

test "a reload after another hour brings no question and no warning" {
  at_school(school => {
    tab = has_ladder_until_ten(school)
    tab.click("Another hour")
    wait(3s)
    tab.reload()
    expect tab.browser_messages().is_empty() and not tab.is_visible(warning)
    expect tab.texts(css(".holder")) == ["ann has it in Gym until 11:00 AM"]
  })
}

test "signing out doesn't wait for Undo to go" {
  at_school(school => {
    tab = has_ladder_until_ten(school)
    tab.click("Another hour")
    wait(3s)
    tab.click("Sign out")
    expect becomes_true(1s, () => tab.is_visible("Sign in"))
    expect school.holder() == "ann Gym 11:00"
  })
}

test "a report whose reply is lost keeps its warning" {
  at_school(school => {
    tab = has_ladder_until_ten(school)
    tab.set_network(:lost_reply(1))
    tab.click("Not here in Gym")
    tab.reload()
    expect tab.browser_messages() == ["Leave site?"] and tab.is_visible(warning)
  })
}

test "Undo retracts a report three seconds later, and keeps its warning until it's answered" {
  is_answered = each(true, false)
  at_school(school => {
    tab = has_ladder_until_ten(school)
    tab.click("Not here in Gym")
    wait(3s)
    if not is_answered { tab.set_network(:lost_reply(1)) }
    tab.click("Undo")
    expect school.holder() == "ann Gym 10:00"
    tab.reload()
    expect tab.browser_messages().is_empty() == is_answered
    expect tab.is_visible(warning) != is_answered
  })
}

// Each button that sends a report, and each offer or question that one can leave on the screen.
type Way =
  | found_it
  | not_here
  | another_hour
  | left_it_here
  | put_it_back
  | any_room
  | in_the_room
  | taking
  | offered_taking
  | undone
  | retracted

fn report_by(way: Way, school: School, tab: BrowserTab) {
  match way {
    :found_it => tab.click("Found it in Hall")
    :not_here => tab.click("Not here in Gym")
    :another_hour => tab.click("Another hour")
    :left_it_here => tab.click("Left it here")
    :put_it_back => tab.click("Put it back in Store")
    :any_room => {
      tab.click("Report on any room")
      tab.type("Room", "Hall")
      tab.click(css("[role=option]", text: "Hall"))
      tab.click("Send")
    }
    :in_the_room => {
      tab.visit("/rooms/{school.room("Gym")}")
      tab.click("Ladder: Still here")
    }
    :taking => {
      tab.click("I'm taking it")
      tab.click("Take it")
    }
    :offered_taking => {
      tab.click("Found it in Hall")
      tab.click(css(".toast button", text: "I'm taking it"))
      choose_room(tab, "Store")
      tab.click("Take it")
    }
    :undone => {
      tab.click("Found it in Hall")
      tab.click("Undo")
    }
    :retracted => {
      tab.click("Another hour")
      tab.click(css(".reports li:last-child button"))
      tab.click("Retract it")
    }
  }
}

test "once any report is answered, nothing holds up leaving or signing out, and it stands" {
  set_time_limit(120s)
  (way, signs_out) = (each(Way.all), each(false, true))
  at_school(school => {
    tab = has_ladder_until_ten(school)
    report_by(way, school, tab)
    wait(3s)
    expect tab.is_visible("Undo") == (way != :undone)
    saved = school.plan().latest

    if signs_out {
      tab.click("Sign out")
      expect becomes_true(1s, () => tab.is_visible("Sign in"))
    } else {
      tab.reload()
    }

    expect tab.browser_messages().is_empty() and not tab.is_visible(warning)
    expect school.plan().latest == saved
  })
}

test "a taking that's answered with a question brings no warning either" {
  at_school(school => {
    _ = school.takes(school.bo, "Gym")
    tab = school.ann.open_tab("/things/{school.ladder}")
    tab.click("I'm taking it")
    choose_room(tab, "Hall")
    tab.click("Take it")
    expect tab.is_visible("Go ahead of bo?")
    tab.reload()
    expect tab.browser_messages().is_empty() and not tab.is_visible(warning)
  })
}

test "a sighting has both of its offers, and an Undo that can't be sent says so" {
  at_school(school => {
    tab = has_ladder_until_ten(school)
    tab.click("Found it in Hall")
    expect tab.texts(css(".toast button")) == ["I'm taking it", "×", "Undo", "×"]
    tab.set_network(:offline)
    tab.click("Undo")
    wait(40s)
    expect tab.is_visible("The server can't be reached. Please try again.")
  })
}
