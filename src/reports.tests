import tasks
import test_tabs { css }
import server/scenarios { TestClient, anonymous, kill, start }
import ./rooms
import ./school { at_school }
import ./things

with scenarios

fn own_rooms(person: TestClient) -> List<Text> {
  person.send(Server.reports.mine(none)).reports.map(report => report.room)
}

test "someone sees just their own reports, newest first, and retracts one" with test_tabs {
  at_school(school => {
    _ = school.reports(school.ann, :seen, "Gym")
    _ = school.reports(school.bo, :seen, "Art")
    _ = school.reports(school.ann, :not_there, "Hall")
    tab = school.ann.open_tab("/reports")
    expect tab.texts(css(".reports strong")) == ["Not in Hall", "Seen in Gym"]
    tab.click("Retract Ladder: Seen in Gym")
    tab.click("Retract it")
    expect tab.texts(css(".reports strong")) == ["Not in Hall"]
  })
}

test "nobody else can retract a report, not even a custodian" {
  at_school(school => {
    sighting = Server.reports.add(school.ladder, school.room("Gym"), :seen)
    retraction = Server.reports.retract(school.ladder, school.ann.send(sighting))
    for other in [copy school.bo, copy school.custodian] {
      expect other.send(retraction) fails e
        and e.message == "You can only retract your own reports."
    }

    expect anonymous().send(retraction) fails e and e.kind is :signed_out
    expect anonymous().send(sighting) fails e and e.kind is :signed_out
    expect own_rooms(school.ann) == ["Gym"]

    // The second could come from another of Ann's devices.
    for _ in 0..2 { school.ann.send(retraction) }
    expect own_rooms(school.ann).is_empty()
  })
}

test "a report about a closed room or a retired thing is refused, with the reason" {
  at_school(school => {
    sighting = Server.reports.add(school.ladder, school.room("Gym"), :seen)
    school.custodian.send(Server.rooms.set_open(school.room("Gym"), false))
    expect school.ann.send(sighting) fails e and e.message == "The custodian has closed Gym."
    school.custodian.send(Server.things.set_in_use(school.ladder, false))
    expect school.ann.send(sighting) fails e and e.message == "The custodian has retired Ladder."
    expect school.ann.send(Server.reports.add(school.projector, "nowhere", :seen)) fails e
      and e.kind is :not_found
  })
}

test "older reports are on the next page" with test_tabs {
  at_school(school => {
    school.reports_each(school.ann, :seen, ["Art", "Hall"])
    for _ in 0..30 { _ = school.reports(school.ann, :seen, "Gym") }
    tab = school.ann.open_tab("/reports")
    tab.click("Older reports")
    expect tab.texts(css(".reports strong")) == ["Seen in Hall", "Seen in Art"]
  })
}

test "reports that are made at the same moment are all kept, through a restart" {
  at_school(school => {
    staff = [copy school.ann, copy school.bo, copy school.custodian]
    sighting = Server.reports.add(school.ladder, school.room("Gym"), :seen)
    _ = simulate(only: [], () => tasks.map_index(staff.size, i => staff[i].post_call(sighting)))
    kill()
    start([])
    for person in staff { expect own_rooms(person) == ["Gym"] }
  })
}

test "a report is saved once, even if the server crashes or its disk fails" {
  at_school(school => {
    sighting = Server.reports.add(school.ladder, school.room("Gym"), :seen)
    same_call = school.ann.with_header("idempotency-key", "first-sighting")
    _ = simulate(() => same_call.post_call(sighting))
    _ = same_call.send(sighting)
    expect own_rooms(school.ann) == ["Gym"]
  })
}
