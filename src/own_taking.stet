// A person's own taking of a thing, which they may keep for another hour, and are reminded of once
// its time has run out.
import time
import server/backend { User }
import ./end_time { EndTime }
import ./possession { has_it, has_run_out, is_own }
import ./records { Report }
import ./school_day { Day }
import ./state { State }

// What the reader's screens say of it. Nobody else is sent this. `until` is by the school's clocks.
pub data OwnTaking {
  room_id: Text,
  room: Text,
  until: time.TimeOfDay,
  has_run_out: Bool,
  may_extend: Bool,
}

pub fn shown(db: State, user: User, now: Moment, today: Day, thing_id: Str) -> OwnTaking? {
  claim if succeeds { is_true(result, db, thing_id, user.id, now, today) }

  (taking, until) = try find(db, user, today, thing_id)
  OwnTaking {
    room_id: taking.room_id,
    room: db.room(taking.room_id).name,
    until: EndTime(until, school_day.present_zone(db)).time,
    has_run_out: until <= now,
    may_extend: later_end(until, now, today) is not none,
  }
}

// The user's taking and its end time, if no report has ended it and its time didn't run out before
// today.
pub fn find(db: State, user: User, today: Day, thing_id: Str) -> (Report, Moment)? {
  spec history = db.saved_history(thing_id)
  claim if result is some((own, end)) {
    own.handling == some(:taken(end))
      and any i in 0..history.size { is_own(history, i, user.id, today) and history[i] == own }
  } else {
    every i in 0..history.size { not is_own(history, i, user.id, today) }
  }

  (taking, until) = try db.holding(user, thing_id, today.start)
  if taking.author_id == user.id { (taking, until) } else { none }
}

// When another hour would end. A new time zone can leave `until` after midnight.
pub fn later_end(until: Moment, now: Moment, today: Day) -> Moment? {
  if until >= today.end { return none }
  start = if now < until { until } else { now.round_down(1m) }
  min(start + 1h, today.end)
}

// ## The spec's words

pub spec fn is_true(
  sent: OwnTaking?,
  db: State,
  thing_id: Str,
  reader_id: Str,
  now: Moment,
  today: Day,
) -> Bool {
  history = db.saved_history(thing_id)
  (sent?.has_run_out == true) == has_run_out(history, reader_id, now, today)
    and (if today.start <= now {
      (sent?.has_run_out == false) == has_it(history, reader_id, now)
    })
    and if sent is some(own) {
      any i in 0..history.size {
        is_own(history, i, reader_id, today)
          and own.room_id == history[i].room_id
          and db.rooms.row(own.room_id)?.name == own.room
          and history[i].handling is some(:taken(until))
          and own.may_extend == (until < today.end)
      }
    }
}
