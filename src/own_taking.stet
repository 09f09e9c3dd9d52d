// A person's own taking of a thing, which they may keep for another hour.
import server/backend { User }
import ./records { Report }
import ./school_day { Day }
import ./state { State }

// What the reader's screens say of it. Nobody else is sent this.
pub data OwnTaking { may_extend: Bool }

pub fn shown(db: State, user: User, now: Moment, today: Day, thing_id: Str) -> OwnTaking? {
  (_, until) = try find(db, user, now, thing_id)
  OwnTaking { may_extend: later_end(until, today) is not none }
}

// The taking by which the user has the thing, and its end time.
pub fn find(db: State, user: User, now: Moment, thing_id: Str) -> (Report, Moment)? {
  (taking, until) = try db.holding(user, thing_id, now)
  if taking.author_id == user.id { (taking, until) } else { none }
}

// When another hour would end. A new time zone can leave `until` after midnight.
pub fn later_end(until: Moment, today: Day) -> Moment? {
  if until >= today.end { return none }
  min(until + 1h, today.end)
}
