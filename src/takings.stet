// Saying that one is taking a thing, or has returned it.
import calls
import server/backend { Now, Tx, User }
import ./account
import ./end_time { EndTime }
import ./records { Note, Report, Return }
import ./school_day
import ./state { State }

// Someone with priority. They're confirmed by their id, since two people may have the same name.
pub data Priority { person_id: Text, name: Text, has_it: Bool }

// `saved` has the report's id, so that the page can offer to undo it.
pub type Answer = saved(Text) | confirm(Priority)

export query offered_end(_: User, db: State, now: Now) -> EndTime {
  EndTime(min(now + 1h, school_day.today(db, now).end), school_day.present_zone(db))
}

// `ahead_of` is the id of the person whom the author has confirmed going ahead of.
export mutation add(
  user: User,
  edit db: State,
  edit tx: Tx,
  thing_id: Text,
  room_id: Text,
  end: EndTime,
  note: Note = "",
  ahead_of: Text? = none,
) -> Answer {
  _ = db.thing_in_use(thing_id)
  _ = db.open_room(room_id)
  until = end.moment(tx.now, school_day.present_zone(db))
  if until <= tx.now or until > school_day.today(db, tx.now).end {
    fail calls.invalid("Choose a time after now, and no later than midnight.", field: "until")
  }

  if priority(db, user, thing_id, tx.now) is some(first)
      and first.person_id != tx.user_id
      and ahead_of != first.person_id {
    return :confirm(first)
  }

  id = tx.new_id()
  db.add_report((thing_id, id), Report {
    room_id,
    outcome: :seen,
    note,
    author_id: tx.user_id,
    at: tx.now,
    handling: some(:taken(until)),
  })

  :saved(id)
}

// The room is the one that was shown, since that's where the thing now is, even if its home has
// changed or the author's time has run out. This returns the report's id.
export mutation add_return(
  _: User,
  edit db: State,
  edit tx: Tx,
  thing_id: Text,
  room_id: Text,
  way: Return,
) -> Text {
  _ = db.thing_in_use(thing_id)
  _ = db.open_room(room_id)

  id = tx.new_id()
  db.add_report((thing_id, id), Report {
    room_id,
    outcome: :seen,
    note: "",
    author_id: tx.user_id,
    at: tx.now,
    handling: some(:returned(way)),
  })

  id
}

// Priority belongs to whoever has the thing, or else to the first in line.
fn priority(db: State, user: User, thing_id: Str, now: Moment) -> Priority? {
  if db.holding(user, thing_id, now) is some((taking, _)) {
    return Priority(db, taking.author_id, has_it: true)
  }

  line = db.line(user, thing_id, school_day.today(db, now))
  Priority(db, try line.first(), has_it: false)
}

fn Priority.new(db: State, person_id: Str, has_it: Bool) -> Priority {
  Priority { person_id, name: account.name_of(db, person_id), has_it }
}
