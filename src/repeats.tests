// A sighting in the same room and on the same day as the one before it is a repeat, and not a find.
import calls { Seen }
import test_tabs { css }
import server/scenarios { move_clock, wait }
import ./helpers { set_clock, set_zone, signed_in }
import ./homes { HomeReview, Move }
import ./hunt
import ./reports
import ./school { School, at_school }

with scenarios

// The rooms where the ladder has been found, in the list's order, as in "Gym 2, Hall 1".
fn counts(school: School) -> Text {
  stops = signed_in("bo").send(Server.hunt.plan(school.ladder)).stops
  stops.filter(stop => stop.finds > 0).map(stop => "{stop.name} {stop.finds}").join(", ")
}

fn ladder_review() -> HomeReview { signed_in("admin").send(Server.homes.review())[0] }

test "three sightings in a row are three reports, and one find" with test_tabs {
  at_school(school => {
    (first, _) =
      (school.reports(school.ann, :seen, "Hall"), school.reports(school.ann, :seen, "Hall"))
    wait(5m)
    _ = school.reports(school.bo, :seen, "Hall", note: "On stage")
    expect counts(school) == "Hall 1"
    expect ladder_review().finds == 1 and ladder_review().suggestion is none

    tab = school.ann.open_tab("/things/{school.ladder}")
    expect tab.count(css(".reports li")) == 3
    expect tab.texts(css(".last-seen")) == ["Last seen in Hall by bo, just now"]
    expect tab.texts(css(".first :is(q, .finds)")) == ["On stage", "1 find"]

    school.retracts(school.ann, first)
    expect counts(school) == "Hall 1"
  })
}

test "repeats are no grounds for accepting a move" {
  at_school(school => {
    school.reports_each(school.ann, :seen, ["Hall", "Hall", "Hall"])
    (from_id, to_id) = (school.room("Store"), school.room("Hall"))
    accepting = Server.homes.accept(Seen.of(Move { thing_id: school.ladder, from_id, to_id }))
    expect school.custodian.send(accepting) fails e
      and e.message == "The finds no longer favor moving Ladder to Hall."
  })
}

test "four trips outrank one stay that's reported ten times" {
  at_school(school => {
    for _ in 0..4 { school.reports_each(school.ann, :seen, ["Gym", "Store"]) }
    for _ in 0..10 { _ = school.reports(school.ann, :seen, "Hall") }
    _ = school.reports(school.ann, :seen, "Store")
    expect counts(school) == "Store 5, Gym 4, Hall 1"
    expect ladder_review().suggestion is none
  })
}

test "a retraction can make a repeat, and a repeat lifts its room and ends \"Missing\"" {
  at_school(school => {
    ids = ["Hall", "Gym", "Hall"].map(room => school.reports(school.ann, :seen, room))
    expect counts(school) == "Hall 2, Gym 1"
    school.retracts(school.ann, ids[1])
    expect counts(school) == "Hall 1"

    _ = school.reports(school.bo, :not_there, "Hall")
    expect ladder_review().thing.whereabouts is :missing
    _ = school.reports(school.bo, :seen, "Hall")
    plan = school.ann.send(Server.hunt.plan(school.ladder))
    expect plan.stops[0].name == "Hall" and plan.stops[0].finds == 1
    expect plan.thing.whereabouts is :away
  })
}

test "days go by the school's present time zone" {
  at_school(school => {
    sighting = Server.reports.add(school.ladder, school.room("Hall"), :seen)
    set_zone(signed_in("admin"), "America/New_York")
    for clock in ["18:00", "20:00"] {
      set_clock(clock, offset: "-05:00", date: "2028-01-03")
      _ = signed_in("ann").send(sighting)
    }

    expect counts(school) == "Hall 1"
    set_zone(signed_in("admin"), "UTC")
    expect counts(school) == "Hall 2" and ladder_review().finds == 2
    set_zone(signed_in("admin"), "America/New_York")
    expect counts(school) == "Hall 1" and ladder_review().finds == 1

    for (date, clock) in [("2028-01-04", "00:01"), ("2028-01-05", "09:00")] {
      set_clock(clock, offset: "-05:00", date: date)
      _ = signed_in("ann").send(sighting)
    }

    expect counts(school) == "Hall 3" and ladder_review().suggestion?.room == "Hall"
  })
}

test "a repeat stays one when the find before it falls out of the 60 days" {
  at_school(school => {
    _ = school.reports(school.ann, :seen, "Hall")
    _ = school.reports(school.ann, :not_there, "Gym")
    move_clock(2h)
    school.reports_each(school.bo, :seen, ["Hall", "Gym"])
    move_clock(24h * 60 - 3h)
    expect ladder_review().finds == 2
    move_clock(2h)
    expect ladder_review().finds == 1
  })
}

test "a recent find counts even if the clock was then set back past the 60 days" {
  at_school(school => {
    _ = school.reports(school.ann, :seen, "Hall")
    move_clock(-10h)
    school.reports_each(school.ann, :seen, ["Gym", "Art"])
    move_clock(24h * 60 + 5h)
    expect ladder_review().finds == 1
  })
}
