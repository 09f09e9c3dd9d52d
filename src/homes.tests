import calls { Edit }
import test_tabs { css }
import server/scenarios { move_clock, wait }
import ./helpers { signed_in }
import ./reports
import ./rooms
import ./school { School, at_school }
import ./things { ThingDetails }

with scenarios

fn ladder_suggestion() -> Suggestion? {
  signed_in("admin").send(Server.homes.review())[0].suggestion
}

fn ladder_haunts_the_gym(school: School) {
  school.reports_each(school.ann, :seen, ["Gym", "Store", "Gym"])
  move_clock(24h)
  school.reports_each(school.ann, :seen, ["Gym", "Art", "Gym"])
  move_clock(24h)
  school.reports_each(school.ann, :seen, ["Gym", "Hall"])
  school.reports_each(school.bo, :not_there, ["Store", "Store", "Gym"])
  _ = school.bo.send(Server.reports.add(school.projector, school.room("Library"), :seen))
}

test "the custodian sees the case for a better home, and accepts it" with test_tabs {
  at_school(school => {
    ladder_haunts_the_gym(school)
    tab = school.custodian.open_tab("/")
    tab.click("Homes")
    expect tab.texts(css(".stats dd")) == ["1", "1", "0"]
    expect tab.texts(css("article h2")) == ["Ladder keeps turning up in Gym"]
    expect tab.texts(css(".shares strong")) == ["5 finds", "1 find", "2 finds"]
    expect (tab.attribute(css(".best .bar span"), "style") else "").contains("62%")
    expect tab.texts(css("tbody tr:first-child > *"))
      == ["Ladder", "Wandered", "Hall", "Store", "1", "7"]

    _ = school.reports(school.bo, :not_there, "Hall")
    tab.reload()
    tab.click("Keep Ladder in Gym")
    expect tab.texts(css(".stats dd")) == ["0", "0", "1"]
    expect tab.texts(css("tbody tr:first-child > *"))
      == ["Ladder", "Missing", "Hall", "Gym", "5", "3"]
    expect tab.is_visible("Ladder is now kept in Gym.")
  })
}

test "finds stop counting toward a move after 60 days" {
  at_school(school => {
    ladder_haunts_the_gym(school)
    move_clock(24h * 57)
    expect ladder_suggestion() is some(all) and all.room == "Gym" and all.finds == 5
    move_clock(25h)
    expect ladder_suggestion()?.finds == 3
    move_clock(25h)
    expect ladder_suggestion() is none
  })
}

test "a retracted sighting counts for nothing in the advice, for a move or against one" {
  at_school(school => {
    school.reports_each(school.bo, :seen, ["Gym", "Store", "Gym"])
    move_clock(24h)
    in_gym = school.reports(school.ann, :seen, "Gym")
    at_home = school.reports(school.ann, :seen, "Store")
    expect ladder_suggestion() is none

    school.retracts(school.ann, at_home)
    expect ladder_suggestion() is some(suggestion) and suggestion.room == "Gym"
    school.retracts(school.ann, in_gym)
    ladder = copy school.custodian.send(Server.homes.review())[0]
    expect ladder.finds == 3 and ladder.finds_at_home == 1 and ladder.suggestion is none
  })
}

test "advice that's out of date can't be accepted" {
  at_school(school => {
    ladder_haunts_the_gym(school)
    accepting = Server.homes.accept(Seen.of((ladder_suggestion() else never).move))
    school.custodian.send(Server.rooms.set_open(school.room("Gym"), false))
    expect ladder_suggestion() is none
    expect school.custodian.send(accepting) fails e and e.message.starts_with("Gym is closed")

    shown = copy school.custodian.send(Server.things.list())[0].details
    moved = Edit.of(shown, ThingDetails { ..shown, home_id: school.room("Art") })
    _ = school.custodian.send(Server.things.update(school.ladder, moved))
    expect school.custodian.send(accepting) fails e and e.code == "changed_elsewhere"
  })
}

test "a move isn't made if its sightings are retracted while it's on its way" with test_tabs {
  at_school(school => {
    _ = school.reports(school.bo, :seen, "Store")
    sighting = Server.reports.add(school.ladder, school.room("Gym"), :seen)
    mistakes = List.filled_by(3, _ => {
      move_clock(24h)
      school.ann.send(sighting)
    })

    tab = school.custodian.open_tab("/homes")
    tab.set_network(:late_request(1s))
    tab.click("Keep Ladder in Gym")
    for id in mistakes { school.retracts(school.ann, id) }
    wait(3s)
    expect school.custodian.send(Server.things.list())[0].home == "Store"
    expect tab.is_visible("The finds no longer favor moving Ladder to Gym.")
  })
}

test "a move is still made after more finds, if its room has twice as many as home" {
  at_school(school => {
    ladder_haunts_the_gym(school)
    accepting = Server.homes.accept(Seen.of((ladder_suggestion() else never).move))
    _ = school.reports(school.bo, :seen, "Store")
    for _ in 0..5 { school.reports_each(school.bo, :seen, ["Art", "Library"]) }
    expect ladder_suggestion()?.room == "Art"
    school.custodian.send(accepting)
    expect school.custodian.send(Server.things.list())[0].home == "Gym"
  })
}

test "a move isn't made once the thing has been retired" {
  at_school(school => {
    ladder_haunts_the_gym(school)
    accepting = Server.homes.accept(Seen.of((ladder_suggestion() else never).move))
    school.custodian.send(Server.things.set_in_use(school.ladder, false))
    expect school.custodian.send(accepting) fails e
      and e.message == "The custodian has retired Ladder."
  })
}

test "staff aren't offered the advice, and can't read or accept it" with test_tabs {
  at_school(school => {
    ladder_haunts_the_gym(school)
    tab = school.ann.open_tab("/")
    expect not tab.is_visible("Homes") and not tab.is_visible("Setup")
    accepting = Server.homes.accept(Seen.of((ladder_suggestion() else never).move))
    expect school.ann.send(Server.homes.review()) fails e and e.kind is :forbidden
    expect school.ann.send(accepting) fails e and e.kind is :forbidden
  })
}
