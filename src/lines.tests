import tasks
import test_tabs { css }
import server/scenarios { TestClient, becomes_true, kill, move_clock, start }
import ./first_screen
import ./helpers { choose_room, joined, set_clock, signed_in }
import ./people
import ./school { School, asked_about, at_school }
import ./things

with scenarios

fn is_told(person: TestClient) -> Bool { person.send(Server.first_screen.listings())[0].is_my_turn }

fn disable_and_enable(school: School, name: Str) {
  for is_disabled in [true, false] {
    school.custodian.send(Server.people.set_disabled(school.person(name), is_disabled))
  }
}

test "people wait in order of joining, until they take the thing or it's midnight" {
  at_school(school => {
    _ = school.takes(school.ann, "Gym")
    for person in [copy school.bo, copy school.cy, copy school.bo] { school.joins(person) }
    expect school.line() == "bo cy" and not is_told(school.bo)
    expect school.joins(school.ann) fails e and e.message == "You already have Ladder."
    expect asked_about(school.tries_to_take(school.bo, "Hall")) == "ann"
    _ = school.takes(school.ann, "Gym", until: "13:00")
    expect school.holder() == "ann Gym 13:00"

    school.returns(school.ann, :left_here, "Gym")
    expect school.list() == "Gym 1, Store 0, Art 0, Hall 0, Library 0"
      and is_told(school.bo)
      and not is_told(school.cy)
    expect asked_about(school.tries_to_take(school.cy, "Hall", ahead_of: "ann")) == "bo"
    taking = school.takes(school.cy, "Hall", ahead_of: "bo")
    expect school.line() == "bo"
    school.retracts(school.cy, taking)
    expect school.line() == "bo cy"

    kill()
    start([])
    set_clock("23:59")
    expect school.line() == "bo cy"
    move_clock(1m)
    expect school.line() == "" and not is_told(school.bo)
    for person in [copy school.cy, copy school.bo] { school.joins(person) }
    expect school.line() == "cy bo"
  })
}

test "disabling someone or retiring a thing ends places for good" {
  at_school(school => {
    for person in [copy school.bo, copy school.cy] { school.joins(person) }
    school.retracts(school.bo, school.takes(school.bo, "Gym"))
    expect school.line() == "bo cy"
    disable_and_enable(school, "bo")
    expect school.line() == "cy"

    school.custodian.send(Server.things.set_in_use(school.ladder, false))
    refusal = "The custodian has retired Ladder."
    expect school.tries_to_take(school.cy, "Gym") fails e and e.message == refusal
    expect school.returns(school.cy, :put_back, "Store") fails e and e.message == refusal
    expect school.joins(school.ann) fails e and e.message == refusal
    school.custodian.send(Server.things.set_in_use(school.ladder, true))
    expect school.line() == ""
  })
}

type Ending = leaving | taking_again | disabling | retiring | midnight

test "a retraction gives back no place that would have ended anyway" {
  ending = Ending.all[each(0..Ending.all.size)]
  at_school(school => {
    school.joins(school.bo)
    taking = school.takes(school.bo, "Gym")
    match ending {
      :leaving => {
        school.returns(school.bo, :put_back, "Store")
        school.joins(school.bo)
        school.leaves(school.bo)
      }
      :taking_again => _ = school.takes(school.bo, "Hall")
      :disabling => disable_and_enable(school, "bo")
      :retiring => for is_in_use in [false, true] {
        school.custodian.send(Server.things.set_in_use(school.ladder, is_in_use))
      }
      :midnight => move_clock(15h)
    }

    school.retracts(signed_in("bo"), taking)
    expect school.line() == ""
  })
}

test "someone who has joined again gets back just their earlier place" {
  at_school(school => {
    for person in [copy school.bo, copy school.cy] { school.joins(person) }
    taking = school.takes(school.bo, "Gym")
    school.returns(school.bo, :put_back, "Store")
    school.joins(school.bo)
    expect school.line() == "cy bo"
    school.retracts(school.bo, taking)
    expect school.line() == "bo cy"
  })
}

test "confirming one person is no leave to go ahead of their namesake" {
  at_school(school => {
    joined("ann", mailbox: "ann2").send(Server.lines.join(school.ladder))
    expect asked_about(school.tries_to_take(school.bo, "Gym", ahead_of: "ann")) == "ann"
  })
}

test "nobody is left in line who joins just as they're disabled, or as the thing is retired" {
  is_retiring = each(false, true)
  at_school(school => {
    requests = [
      school.bo.new_call(Server.lines.join(school.ladder)),
      school.cy.new_call(Server.lines.join(school.ladder)),
      if is_retiring {
        school.custodian.new_call(Server.things.set_in_use(school.ladder, false))
      } else {
        school.custodian.new_call(Server.people.set_disabled(school.person("bo"), true))
      },
    ]
    statuses = simulate(only: [], () => tasks.map_index(3, i => requests[i].send().status()))
    expect statuses[2] == 200
    expect school.line() == if is_retiring { "" } else { "cy" }
  })
}

// ## On the page

test "a thing's screen names those in line, and its card counts them" with test_tabs {
  at_school(school => {
    _ = school.takes(school.ann, "Gym")
    ann = school.ann.open_tab("/things/{school.ladder}")
    expect ann.is_visible("Nobody is waiting for it.") and not ann.is_visible("I need it next")

    school.joins(school.cy)
    bo = school.bo.open_tab("/things/{school.ladder}")
    bo.click("I need it next")
    expect bo.texts(css(".line :is(li, button)")) == ["cy", "bo", "Leave the line"]
    ann.visit("/")
    expect ann.texts(css(".things .badge")) == ["2 waiting", "Taken", "Not seen yet"]
    bo.reload()
    bo.click("Leave the line")
    expect bo.texts(css(".line :is(li, button)")) == ["cy", "I need it next"]
  })
}

test "the first in line is told once nobody has the thing, and others are asked about them"
    with test_tabs {
  at_school(school => {
    _ = school.takes(school.ann, "Gym")
    for person in [copy school.bo, copy school.cy] { school.joins(person) }
    (bo, cy) = (school.bo.open_tab("/"), school.cy.open_tab("/"))
    expect bo.count(css(".notice")) == 0
    set_clock("12:00")
    expect becomes_true(5s, () => bo.is_visible("Wandered") and cy.is_visible("Wandered"))
    expect bo.texts(css(".notice :is(a, small)")) == ["Nobody has Ladder", "You're first in line."]
    expect cy.count(css(".notice")) == 0

    cy.click(css(".thing h2", text: "Ladder"))
    cy.click("I'm taking it")
    choose_room(cy, "Hall")
    cy.click("Take it")
    expect cy.is_visible("Go ahead of bo?") and cy.is_visible("bo is first in line for Ladder.")
    cy.click("Take it anyway")
    expect cy.texts(css(".line li")) == ["bo"]
    expect becomes_true(5s, () => bo.count(css(".notice")) == 0)
  })
}
