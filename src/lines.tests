import tasks
import test_tabs { css }
import server/scenarios { becomes_true, kill, move_clock, start }
import ./crew { Crew, Hand, asked_about, with_crew }
import ./first_screen
import ./helpers { choose_room, joined, set_clock, signed_in }
import ./people
import ./things

with scenarios

fn is_told(person: Hand) -> Bool {
  person.client.send(Server.first_screen.listings())[0].is_my_turn
}

fn disable_and_enable(crew: Crew, person: Hand) {
  for is_disabled in [true, false] {
    crew.custodian.send(Server.people.set_disabled(person.id, is_disabled))
  }
}

test "people wait in order of joining, until they take the thing or it's midnight" {
  with_crew(crew => {
    _ = crew.takes(crew.ann, "Gym")
    for person in [copy crew.bo, copy crew.cy, copy crew.bo] { crew.joins(person) }
    expect crew.line() == "bo cy" and not is_told(crew.bo)
    expect crew.joins(crew.ann) fails e and e.message == "You already have Ladder."
    expect asked_about(crew.tries(crew.bo, "Hall")) == "ann"
    _ = crew.takes(crew.ann, "Gym", until: "13:00")
    expect crew.holder() == "ann Gym 13:00"

    crew.returns(crew.ann, :left_here, "Gym")
    expect crew.list() == "Gym 1, Store 0, Hall 0" and is_told(crew.bo) and not is_told(crew.cy)
    expect asked_about(crew.tries(crew.cy, "Hall", ahead_of: crew.ann.id)) == "bo"
    taking = crew.takes(crew.cy, "Hall", ahead_of: crew.bo.id)
    expect crew.line() == "bo"
    crew.retracts(crew.cy, taking)
    expect crew.line() == "bo cy"

    kill()
    start([])
    set_clock("23:59")
    expect crew.line() == "bo cy"
    move_clock(1m)
    expect crew.line() == "" and not is_told(crew.bo)
    for person in [copy crew.cy, copy crew.bo] { crew.joins(person) }
    expect crew.line() == "cy bo"
  })
}

test "disabling someone or retiring a thing ends places for good" {
  with_crew(crew => {
    for person in [copy crew.bo, copy crew.cy] { crew.joins(person) }
    crew.retracts(crew.bo, crew.takes(crew.bo, "Gym"))
    expect crew.line() == "bo cy"
    disable_and_enable(crew, crew.bo)
    expect crew.line() == "cy"

    crew.custodian.send(Server.things.set_in_use(crew.ladder, false))
    refusal = "The custodian has retired Ladder."
    expect crew.tries(crew.cy, "Gym") fails e and e.message == refusal
    expect crew.returns(crew.cy, :put_back, "Store") fails e and e.message == refusal
    expect crew.joins(crew.ann) fails e and e.message == refusal
    crew.custodian.send(Server.things.set_in_use(crew.ladder, true))
    expect crew.line() == ""
  })
}

type Ending = leaving | taking_again | disabling | retiring | midnight

test "a retraction gives back no place that would have ended anyway" {
  ending = Ending.all[each(0..Ending.all.size)]
  with_crew(crew => {
    crew.joins(crew.bo)
    taking = crew.takes(crew.bo, "Gym")
    match ending {
      :leaving => {
        crew.returns(crew.bo, :put_back, "Store")
        crew.joins(crew.bo)
        crew.leaves(crew.bo)
      }
      :taking_again => _ = crew.takes(crew.bo, "Hall")
      :disabling => disable_and_enable(crew, crew.bo)
      :retiring => for is_in_use in [false, true] {
        crew.custodian.send(Server.things.set_in_use(crew.ladder, is_in_use))
      }
      :midnight => move_clock(15h)
    }

    crew.retracts(Hand { ..crew.bo, client: signed_in("bo") }, taking)
    expect crew.line() == ""
  })
}

test "someone who has joined again gets back just their earlier place" {
  with_crew(crew => {
    for person in [copy crew.bo, copy crew.cy] { crew.joins(person) }
    taking = crew.takes(crew.bo, "Gym")
    crew.returns(crew.bo, :put_back, "Store")
    crew.joins(crew.bo)
    expect crew.line() == "cy bo"
    crew.retracts(crew.bo, taking)
    expect crew.line() == "bo cy"
  })
}

test "confirming one person is no leave to go ahead of their namesake" {
  with_crew(crew => {
    joined("ann", mailbox: "ann2").send(Server.lines.join(crew.ladder))
    expect asked_about(crew.tries(crew.bo, "Gym", ahead_of: crew.ann.id)) == "ann"
  })
}

test "nobody is left in line who joins just as they're disabled, or as the thing is retired" {
  is_retiring = each(false, true)
  with_crew(crew => {
    requests = [
      crew.bo.client.new_call(Server.lines.join(crew.ladder)),
      crew.cy.client.new_call(Server.lines.join(crew.ladder)),
      if is_retiring {
        crew.custodian.new_call(Server.things.set_in_use(crew.ladder, false))
      } else {
        crew.custodian.new_call(Server.people.set_disabled(crew.bo.id, true))
      },
    ]
    statuses = simulate(only: [], () => tasks.map_index(3, i => requests[i].send().status()))
    expect statuses[2] == 200
    expect crew.line() == if is_retiring { "" } else { "cy" }
  })
}

// ## On the page

test "a thing's screen names those in line, and its card counts them" with test_tabs {
  with_crew(crew => {
    _ = crew.takes(crew.ann, "Gym")
    ann = crew.ann.client.open_tab("/things/{crew.ladder}")
    expect ann.is_visible("Nobody is waiting for it.") and not ann.is_visible("I need it next")

    crew.joins(crew.cy)
    bo = crew.bo.client.open_tab("/things/{crew.ladder}")
    bo.click("I need it next")
    expect bo.texts(css(".line :is(li, button)")) == ["cy", "bo", "Leave the line"]
    ann.visit("/")
    expect ann.texts(css(".things .badge")) == ["2 waiting", "Taken"]
    bo.reload()
    bo.click("Leave the line")
    expect bo.texts(css(".line :is(li, button)")) == ["cy", "I need it next"]
  })
}

test "the first in line is told once nobody has the thing, and others are asked about them"
    with test_tabs {
  with_crew(crew => {
    _ = crew.takes(crew.ann, "Gym")
    for person in [copy crew.bo, copy crew.cy] { crew.joins(person) }
    (bo, cy) = (crew.bo.client.open_tab("/"), crew.cy.client.open_tab("/"))
    expect bo.count(css(".reminder")) == 0
    set_clock("12:00")
    expect becomes_true(5s, () => bo.is_visible("Wandered") and cy.is_visible("Wandered"))
    expect bo.texts(css(".reminder :is(a, small)"))
      == ["Nobody has Ladder", "You're first in line."]
    expect cy.count(css(".reminder")) == 0

    cy.click(css(".thing"))
    cy.click("I'm taking it")
    choose_room(cy, "Hall")
    cy.click("Take it")
    expect cy.is_visible("Go ahead of bo?") and cy.is_visible("bo is first in line for Ladder.")
    cy.click("Take it anyway")
    expect cy.texts(css(".line li")) == ["bo"]
    expect becomes_true(5s, () => bo.count(css(".reminder")) == 0)
  })
}
