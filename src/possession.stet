// What claims mean by having a thing. No code can call these. A `history` is one thing's reports,
// oldest first.
import ./records { Report }
import ./school_day { Day }

// The report at that position is a taking, and no later report has ended it. Its time may have run
// out.
pub spec fn stands(history: [Report], position: Int) -> Bool {
  0 <= position < history.size
    and history[position].handling is some(:taken(_))
    and every later in position + 1..history.size { not ends(history[later], history[position]) }
}

pub spec fn lasts_past(taking: Report, moment: Moment) -> Bool {
  taking.handling is some(:taken(until)) and moment < until
}

// Someone has the thing by the report at that position.
pub spec fn is_held_by(history: [Report], position: Int, now: Moment) -> Bool {
  stands(history, position) and lasts_past(history[position], now)
}

// It's another taking, a return, a sighting elsewhere or a search of that room.
pub spec fn ends(later: Report, taking: Report) -> Bool {
  later.handling is not none
    or (later.outcome is :seen and later.room_id != taking.room_id)
    or (later.outcome is :not_there and later.room_id == taking.room_id)
}

pub spec fn is_held(history: [Report], now: Moment) -> Bool {
  any i in 0..history.size { is_held_by(history, i, now) }
}

pub spec fn has_it(history: [Report], person_id: Str, now: Moment) -> Bool {
  any i in 0..history.size {
    is_held_by(history, i, now) and history[i].author_id == person_id
  }
}

pub proof fn at_most_one_has_it(history: [Report], one: Text, other: Text, now: Moment) {
  claim if has_it(history, one, now) and has_it(history, other, now) { one == other }
}

// That person has the thing by the report at that position, or had it until their time ran out
// today. So the taking didn't run out before the day's start.
pub spec fn is_own(history: [Report], position: Int, person_id: Str, today: Day) -> Bool {
  stands(history, position)
    and history[position].author_id == person_id
    and lasts_past(history[position], today.start)
}

pub spec fn has_run_out(history: [Report], person_id: Str, now: Moment, today: Day) -> Bool {
  any i in 0..history.size {
    is_own(history, i, person_id, today)
      and history[i].handling is some(:taken(until))
      and until <= now
  }
}

// Being reminded of a thing isn't having it.
pub proof fn nobody_has_what_ran_out(history: [Report], person_id: Text, now: Moment, today: Day) {
  require has_run_out(history, person_id, now, today)
  claim not is_held(history, now)
}

pub proof fn at_most_one_ran_out(
  history: [Report],
  one: Text,
  other: Text,
  now: Moment,
  today: Day,
) {
  require has_run_out(history, one, now, today), has_run_out(history, other, now, today)
  claim one == other
}
