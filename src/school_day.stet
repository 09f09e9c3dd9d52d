// When the school's day begins and ends. It goes by the school's time zone, and not the reader's or
// the server's, so that everyone agrees on which rooms have been searched today.
import calls { Edit }
import time
import tzdata
import zone { Zone }
import ./roles { Custodian }
import ./state { State }

pub data Day { start: Moment, end: Moment }

pub fn Day.has(self, moment: Moment) -> Bool { @start <= moment < @end }

pub fn today(db: State, now: Moment) -> Day {
  claim if tzdata.load(db.time_zone else "UTC") is some(school_zone) {
    is_one_day(result, school_zone)
  }

  // Otherwise a search that's reported now wouldn't drop its room. Dates end at the years 0 and
  // 9999.
  claim if 1970 <= time.date(now).year < 9000 { result.start <= now < result.end }

  day_around(now, present_zone(db))
}

pub fn present_zone(db: State) -> Zone {
  claim if tzdata.load(db.time_zone else "UTC") is some(chosen) { identical(result, chosen) }

  tzdata.load(db.time_zone else "UTC") else Zone.new_utc()
}

fn day_around(moment: Moment, school_zone: Zone) -> Day {
  claim if 0 < school_zone.to_local(moment).date.year < 9999 { result.start <= moment < result.end }
  claim is_one_day(result, school_zone)

  date = date_at(moment, school_zone)
  Day { start: school_zone.start_of_day(date), end: school_zone.start_of_day(day_after(date)) }
}

pub fn date_at(moment: Moment, school_zone: Zone) -> time.Date {
  claim if 0 < school_zone.to_local(moment).date.year < 9999 {
    school_zone.start_of_day(result) <= moment
  }

  claim if result.plus_days(1) is some(next) { moment < school_zone.start_of_day(next) }

  var date = school_zone.to_local(moment).date

  // If the clocks go back across midnight, they show yesterday again after today has begun.
  while date.plus_days(1) is some(next) and school_zone.start_of_day(next) <= moment { date = next }
  date
}

fn day_after(date: time.Date) -> time.Date {
  date.plus_days(1) else panic("the clock is at the end of the year 9999")
}

// It runs from one midnight in that zone to the next.
spec fn is_one_day(day: Day, school_zone: Zone) -> Bool {
  any date: time.Date {
    day.start == school_zone.start_of_day(date)
      and date.plus_days(1) is some(next)
      and day.end == school_zone.start_of_day(next)
  }
}

// It's none until a custodian has chosen one.
export query time_zone(_: Custodian, db: State) -> Text? { db.time_zone }

export query time_zones(_: Custodian) -> List<Text> { tzdata.names() }

export mutation set_time_zone(_: Custodian, edit db: State, change: Edit<Text?>) -> Text? {
  chosen = change.over(db.time_zone)
  if tzdata.load(chosen else "") is none { fail calls.invalid("Choose a time zone from the list.") }
  db.time_zone = chosen
  db.time_zone
}
