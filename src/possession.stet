// What claims mean by having a thing. No code can call these. A `history` is one thing's reports,
// oldest first.
import ./records { Report }

// Someone has the thing by the report at that position.
pub spec fn is_held_by(history: [Report], position: Int, now: Moment) -> Bool {
  0 <= position < history.size
    and history[position].handling is some(:taken(until))
    and now < until
    and every later in position + 1..history.size { not ends(history[later], history[position]) }
}

// It's another taking, a return, a sighting elsewhere or a search of that room.
pub spec fn ends(later: Report, taking: Report) -> Bool {
  later.handling is not none
    or (later.outcome is :seen and later.room_id != taking.room_id)
    or (later.outcome is :not_there and later.room_id == taking.room_id)
}

pub spec fn is_held(history: [Report], now: Moment) -> Bool {
  any i in 0..history.size { is_held_by(history, i, now) }
}

pub spec fn has_it(history: [Report], person_id: Str, now: Moment) -> Bool {
  any i in 0..history.size {
    is_held_by(history, i, now) and history[i].author_id == person_id
  }
}

pub proof fn at_most_one_has_it(history: [Report], one: Text, other: Text, now: Moment) {
  claim if has_it(history, one, now) and has_it(history, other, now) { one == other }
}
