// What the screens say of a taking: who has a thing, or that the reader's time with it has run out.
import time
import server/backend { User }
import ./account
import ./end_time { EndTime }
import ./possession { has_it, has_run_out, is_held, is_held_by, is_own }
import ./records { Report }
import ./school_day { Day }
import ./standing { Taking }
import ./state { State }

// `name` and `is_me` are about its author, and `until` is by the school's clocks. `may_extend` says
// whether the reader is offered another hour.
pub data ShownTaking {
  name: Text,
  is_me: Bool,
  room_id: Text,
  room: Text,
  until: time.TimeOfDay,
  may_extend: Bool,
}

// The taking by which someone has the thing, even if it's retired. Everyone is sent this.
pub fn holder(db: State, user: User, now: Moment, today: Day, thing_id: Str) -> ShownTaking? {
  claim if succeeds { is_true_holder(result, db, db.saved_history(thing_id), now) }
  claim if succeeds { is_true_to_reader(result, db, thing_id, user.id, now, today) }

  taking = try db.holding(user, thing_id, now)
  ShownTaking(db, user, now, today, thing_id, taking)
}

// The reader's own taking, if it ran out today and the thing is in use. Nobody else is sent this.
pub fn reminder(db: State, user: User, now: Moment, today: Day, thing_id: Str) -> ShownTaking? {
  claim if succeeds { is_true_reminder(result, db, thing_id, user.id, now, today) }

  taking = try db.own_taking(user, thing_id, today)
  if now < taking.until or not db.thing(thing_id).is_in_use { return none }
  ShownTaking(db, user, now, today, thing_id, taking)
}

fn ShownTaking.new(
  db: State,
  user: User,
  now: Moment,
  today: Day,
  thing_id: Str,
  taking: Taking,
) -> ShownTaking {
  Report { author_id, room_id, .. } = taking.report
  is_me = author_id == user.id
  ShownTaking {
    name: account.name_of(db, author_id),
    is_me,
    room_id,
    room: db.room(room_id).name,
    until: EndTime(taking.until, school_day.present_zone(db)).time,
    may_extend: is_me
      and db.thing(thing_id).is_in_use
      and end_time.after_another_hour(taking.until, now, today) is not none,
  }
}

// ## The spec's words

pub spec fn is_true_holder(sent: ShownTaking?, db: State, history: [Report], now: Moment) -> Bool {
  shown = sent else return not is_held(history, now)
  any i in 0..history.size {
    is_held_by(history, i, now) and describes(shown, history[i], db)
  }
}

// It says whether the reader has the thing, and nobody else is offered another hour.
pub spec fn is_true_to_reader(
  sent: ShownTaking?,
  db: State,
  thing_id: Str,
  reader_id: Str,
  now: Moment,
  today: Day,
) -> Bool {
  history = db.saved_history(thing_id)
  (sent?.is_me == true) == has_it(history, reader_id, now)
    and if sent is some(shown) {
      any i in 0..history.size {
        is_held_by(history, i, now)
          and shown.may_extend
            == (shown.is_me and is_in_use(db, thing_id) and ends_before_midnight(history[i], today))
      }
    }
}

pub spec fn is_true_reminder(
  sent: ShownTaking?,
  db: State,
  thing_id: Str,
  reader_id: Str,
  now: Moment,
  today: Day,
) -> Bool {
  history = db.saved_history(thing_id)
  is_due = is_in_use(db, thing_id) and has_run_out(history, reader_id, now, today)
  shown = sent else return not is_due
  is_due and any i in 0..history.size {
    is_own(history, i, reader_id, today)
      and describes(shown, history[i], db)
      and shown.may_extend == ends_before_midnight(history[i], today)
  }
}

spec fn describes(shown: ShownTaking, taking: Report, db: State) -> Bool {
  shown.name == (db.names.row(taking.author_id) else "")
    and shown.room_id == taking.room_id
    and db.rooms.row(taking.room_id)?.name == shown.room
}

spec fn is_in_use(db: State, thing_id: Str) -> Bool { db.things.row(thing_id)?.is_in_use == true }

spec fn ends_before_midnight(taking: Report, today: Day) -> Bool {
  taking.handling is some(:taken(until)) and until < today.end
}
