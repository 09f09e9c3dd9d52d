// When the school's day begins and ends. It goes by the school's time zone, and not the reader's or
// the server's, so that everyone agrees on which rooms have been searched today.
import calls { Edit }
import tzdata
import zone { Zone }
import ./roles { Custodian }
import ./state { State }

pub data Day { start: Moment, end: Moment }

pub fn Day.has(self, moment: Moment) -> Bool { @start <= moment < @end }

pub fn today(db: State, now: Moment) -> Day {
  day_around(now, tzdata.load(db.time_zone else "UTC") else Zone.new_utc())
}

fn day_around(moment: Moment, school_zone: Zone) -> Day {
  date = school_zone.to_local(moment).date
  next_date = date.plus_days(1) else panic("the clock is at the end of the year 9999")
  Day { start: school_zone.start_of_day(date), end: school_zone.start_of_day(next_date) }
}

// It's none until a custodian has chosen one.
export query time_zone(_: Custodian, db: State) -> Text? { db.time_zone }

export query time_zones(_: Custodian) -> List<Text> { tzdata.names() }

export mutation set_time_zone(_: Custodian, edit db: State, change: Edit<Text?>) -> Text? {
  chosen = change.over(db.time_zone)
  if tzdata.load(chosen else "") is none { fail calls.invalid("Choose a time zone from the list.") }
  db.time_zone = chosen
  db.time_zone
}
