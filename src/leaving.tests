// Reloading and signing out, just after a report.
import test_tabs { BrowserTab, css }
import server/scenarios { becomes_true, wait }
import ./crew { Crew, with_crew }

with scenarios, test_tabs

const warning = "Your last change may not have been saved before you left. Please check."

fn has_ladder_until_ten(crew: Crew) -> BrowserTab {
  _ = crew.takes(crew.ann, "Gym", until: "10:00")
  crew.ann.client.open_tab("/things/{crew.ladder}")
}

test "a reload after another hour brings no question and no warning" {
  with_crew(crew => {
    tab = has_ladder_until_ten(crew)
    tab.click("Another hour")
    wait(3s)
    tab.reload()
    expect tab.browser_messages().is_empty() and not tab.is_visible(warning)
    expect tab.texts(css(".holder")) == ["ann has it in Gym until 11:00 AM"]
  })
}

test "signing out doesn't wait for Undo to go" {
  with_crew(crew => {
    tab = has_ladder_until_ten(crew)
    tab.click("Another hour")
    wait(3s)
    tab.click("Sign out")
    expect becomes_true(1s, () => tab.is_visible("Sign in"))
    expect crew.holder() == "ann Gym 11:00"
  })
}

test "a report whose reply is lost keeps its warning" {
  with_crew(crew => {
    tab = has_ladder_until_ten(crew)
    tab.set_network(:lost_reply(1))
    tab.click("Not here in Gym")
    tab.reload()
    expect tab.browser_messages() == ["Leave site?"] and tab.is_visible(warning)
  })
}

test "Undo retracts a report three seconds later, and keeps its warning until it's answered" {
  is_answered = each(true, false)
  with_crew(crew => {
    tab = has_ladder_until_ten(crew)
    tab.click("Not here in Gym")
    wait(3s)
    if not is_answered { tab.set_network(:lost_reply(1)) }
    tab.click("Undo")
    expect crew.holder() == "ann Gym 10:00"
    tab.reload()
    expect tab.browser_messages().is_empty() == is_answered
    expect tab.is_visible(warning) != is_answered
  })
}
