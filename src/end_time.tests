import tzdata
import ./helpers { at, end_time }

test "a time that the clocks show twice is the first that's still to come" {
  (new_york, end) = (tzdata.load("America/New_York") else never, end_time("2027-11-07", "01:30"))
  expect end.moment(at("2027-11-07T01:29:00-04:00"), new_york) == at("2027-11-07T01:30:00-04:00")
  expect end.moment(at("2027-11-07T01:30:00-04:00"), new_york) == at("2027-11-07T01:30:00-05:00")
}

test "a time that the clocks skip is no moment" {
  (new_york, end) = (tzdata.load("America/New_York") else never, end_time("2027-03-14", "02:30"))
  expect end.moment(at("2027-03-14T01:00:00-05:00"), new_york) is none
}

// Chile's clocks change at midnight.
test "any time within the hour reads back as itself, while the clocks change" {
  (name, date) = each(
    ("America/New_York", "2027-03-14"),
    ("America/New_York", "2027-11-07"),
    ("America/Santiago", "2027-04-04"),
    ("America/Santiago", "2027-09-05"),
  )
  school_zone = tzdata.load(name) else never
  for quarter in 0..96 {
    now = at("{date}T00:00:00Z") + 15m * quarter
    for until in [now + 1m, now + 1h] {
      expect EndTime(until, school_zone).moment(now, school_zone) == until
    }
  }
}
