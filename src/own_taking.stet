// A person's own taking of a thing, which they may keep for another hour, and are reminded of once
// its time has run out.
import server/backend { User }
import ./possession { is_own }
import ./records { Report }
import ./school_day { Day }
import ./state { State }

// The user's taking and its end time, if no report has ended it and its time didn't run out before
// today.
pub fn find(db: State, user: User, today: Day, thing_id: Str) -> (Report, Moment)? {
  spec history = db.saved_history(thing_id)
  claim if result is some((own, end)) {
    own.handling == some(:taken(end))
      and any i in 0..history.size { is_own(history, i, user.id, today) and history[i] == own }
  } else {
    every i in 0..history.size { not is_own(history, i, user.id, today) }
  }

  (taking, until) = try db.holding(user, thing_id, today.start)
  if taking.author_id == user.id { (taking, until) } else { none }
}

// When another hour would end. A new time zone can leave `until` after midnight.
pub fn later_end(until: Moment, now: Moment, today: Day) -> Moment? {
  if until >= today.end { return none }
  start = if now < until { until } else { now.round_down(1m) }
  min(start + 1h, today.end)
}
