import server/scenarios
import ./crew { asked_about, monday, set_clock, with_crew }
import ./end_time { end_time }
import ./first_screen
import ./reports
import ./rooms

with scenarios

test "a taking is a find, and its author has the thing until its time comes" {
  with_crew(crew => {
    _ = crew.reports(crew.ann, :seen, "Hall")
    _ = crew.takes(crew.ann, "Gym", until: "10:00")
    set_clock("09:59")
    expect crew.holder() == "ann Gym 10:00" and crew.plan().thing.whereabouts is :taken
    expect crew.list() == "Gym 1, Hall 1, Store 0"

    set_clock("10:00")
    expect crew.holder() == "nobody" and crew.plan().thing.whereabouts is :away
    expect crew.list() == "Gym 1, Hall 1, Store 0"
  })
}

test "nobody has a thing once it's gone from its room, or is seen in another" {
  with_crew(crew => {
    for room in ["Store", "Gym"] { _ = crew.reports(crew.bo, :not_there, room) }
    _ = crew.takes(crew.ann, "Gym")
    expect crew.plan().thing.whereabouts is :taken
    expect crew.list() == "Gym 1, Hall 0, Store 0 dropped"
    _ = crew.reports(crew.bo, :seen, "Gym")
    _ = crew.reports(crew.bo, :not_there, "Store")
    expect crew.holder() == "ann Gym 12:00" and crew.list() == "Gym 1, Hall 0, Store 0 dropped"

    search = crew.reports(crew.cy, :not_there, "Gym")
    expect crew.holder() == "nobody" and crew.list() == "Hall 0, Store 0 dropped, Gym 1 dropped"
    [listing] = crew.bo.client.send(Server.first_screen.listings()) else never
    expect listing.thing.whereabouts is :missing and listing.look_first == "Hall"

    crew.retracts(crew.cy, search)
    expect crew.holder() == "ann Gym 12:00"
    _ = crew.reports(crew.bo, :seen, "Hall")
    expect crew.holder() == "nobody"
    _ = crew.reports(crew.bo, :seen, "Gym")
    expect crew.holder() == "nobody"
  })
}

test "going ahead of whoever has it needs confirming, and a retraction gives it back" {
  with_crew(crew => {
    _ = crew.takes(crew.ann, "Gym")
    expect asked_about(crew.tries(crew.bo, "Hall", until: "10:00")) == "ann"
    expect crew.holder() == "ann Gym 12:00" and crew.plan().latest.size == 1
    taking = crew.takes(crew.bo, "Hall", until: "10:00", ahead_of: crew.ann.id)
    expect crew.holder() == "bo Hall 10:00"
    set_clock("10:30")
    expect crew.holder() == "nobody"

    for other in [copy crew.ann.client, copy crew.custodian] {
      expect other.send(Server.reports.retract(crew.ladder, taking)) fails e
        and e.kind is :forbidden
    }

    crew.retracts(crew.bo, taking)
    expect crew.holder() == "ann Gym 12:00" and crew.list() == "Gym 1, Store 0, Hall 0"
  })
}

test "a taking ends after now, and by the school's midnight" {
  with_crew(crew => {
    crew.set_zone("America/New_York")
    set_clock("22:30", offset: "-05:00")
    expect crew.ann.client.send(Server.takings.offered_end()) == end_time(monday, "23:30")
    set_clock("23:30", offset: "-05:00")
    expect crew.ann.client.send(Server.takings.offered_end()) == end_time(monday, "00:00")

    refusal = "Choose a time after now, and no later than midnight."
    for end in [
      end_time(monday, "23:30"),
      end_time(monday, "00:01"),
      end_time("2027-03-02", "00:01"),
    ] {
      expect crew.ann.client.send(Server.takings.add(crew.ladder, crew.room("Gym"), end)) fails e
        and e.message == refusal
    }

    crew.custodian.send(Server.rooms.set_open(crew.room("Hall"), false))
    expect crew.tries(crew.ann, "Hall", until: "00:00") fails e
      and e.message == "The custodian has closed Hall."
    _ = crew.takes(crew.ann, "Gym", until: "00:00")
    set_clock("23:59", offset: "-05:00")
    expect crew.holder() == "ann Gym 0:00"

    // Bo filled in the form before midnight, and confirms after it.
    scenarios.move_clock(1m)
    expect crew.holder() == "nobody"
    expect crew.tries(crew.bo, "Gym", until: "00:00", ahead_of: crew.ann.id) fails e
      and e.message == refusal
  })
}
