// What claims mean by having a thing. No code can call these. A `history` is one thing's reports,
// oldest first.
import ./records { Report }
import ./school_day { Day }

// Someone has the thing by the report at that position.
pub spec fn is_held_by(history: [Report], position: Int, now: Moment) -> Bool {
  0 <= position < history.size
    and history[position].handling is some(:taken(until))
    and now < until
    and every later in position + 1..history.size { not ends(history[later], history[position]) }
}

// It's another taking, a return, a sighting elsewhere or a search of that room.
pub spec fn ends(later: Report, taking: Report) -> Bool {
  later.handling is not none
    or (later.outcome is :seen and later.room_id != taking.room_id)
    or (later.outcome is :not_there and later.room_id == taking.room_id)
}

pub spec fn is_held(history: [Report], now: Moment) -> Bool {
  any i in 0..history.size { is_held_by(history, i, now) }
}

pub spec fn has_it(history: [Report], person_id: Str, now: Moment) -> Bool {
  any i in 0..history.size {
    is_held_by(history, i, now) and history[i].author_id == person_id
  }
}

pub proof fn at_most_one_has_it(history: [Report], one: Text, other: Text, now: Moment) {
  claim if has_it(history, one, now) and has_it(history, other, now) { one == other }
}

// The report at that position is that person's taking, and no other report has ended it. Either its
// time is still to come, or it ran out today.
pub spec fn is_own(history: [Report], position: Int, person_id: Str, today: Day) -> Bool {
  is_held_by(history, position, today.start) and history[position].author_id == person_id
}

pub spec fn has_run_out(history: [Report], person_id: Str, now: Moment, today: Day) -> Bool {
  any i in 0..history.size {
    is_own(history, i, person_id, today)
      and history[i].handling is some(:taken(until))
      and until <= now
  }
}

// Being reminded of a thing isn't having it.
pub proof fn nobody_has_what_ran_out(history: [Report], person_id: Text, now: Moment, today: Day) {
  require has_run_out(history, person_id, now, today)
  claim not is_held(history, now)
}

pub proof fn at_most_one_ran_out(
  history: [Report],
  one: Text,
  other: Text,
  now: Moment,
  today: Day,
) {
  require has_run_out(history, one, now, today), has_run_out(history, other, now, today)
  claim one == other
}
