// When a taking ends, as the school's clocks show it.
import time
import zone { LocalTime, Zone }
import ./school_day { Day }

// 00:00 is the midnight that ends the day. The date keeps a time that's typed before midnight, and
// sent or confirmed after it, from lasting through the next day.
pub data EndTime { date: time.Date, time: time.TimeOfDay }

const midnight = time.TimeOfDay.from_ms_since_midnight(0)

// This drops the seconds. A day's end is 00:00, even where the clocks skip that.
pub fn EndTime.new(until: Moment, school_zone: Zone) -> EndTime {
  date = school_day.date_at(until - 1ms, school_zone)
  if school_day.date_at(until, school_zone) != date { return EndTime { date, time: midnight } }
  EndTime { date, time: time.TimeOfDay { ..school_zone.to_local(until).time, second: 0, ms: 0 } }
}

// It's none if the clocks skip that time.
pub fn EndTime.moment(self, now: Moment, school_zone: Zone) -> Moment? {
  // It's a moment when the school's clocks show that very time, on that date.
  claim if result is some(until) and 0 < @date.year < 9999 and @time != midnight {
    school_zone.to_local(until) == LocalTime { date: @date, time: @time }
  }

  // That would hold if every time were refused, so this claims that only a skipped one is.
  claim if result is none and 0 < @date.year < 9999 {
    every shown_at: Moment {
      not school_zone.shows(shown_at, LocalTime { date: @date, time: @time })
    }
  }

  if @time == midnight and @date.plus_days(1) is some(next) {
    return school_zone.start_of_day(next)
  }

  match school_zone.to_moment(LocalTime { date: @date, time: @time }) {
    :unique(moment) => moment
    :ambiguous(first, second) => if first > now { first } else { second }
    :skipped(..) => none
  }
}

// When another hour would end. A new time zone can leave `until` after midnight.
pub fn after_another_hour(until: Moment, now: Moment, today: Day) -> Moment? {
  if until >= today.end { return none }
  start = if now < until { until } else { now.round_down(1m) }
  min(start + 1h, today.end)
}
