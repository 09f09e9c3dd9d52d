// Saying that one is taking a thing, is keeping it longer, or has returned it.
import calls
import server/backend { Now, Tx, User }
import ./account
import ./end_time { EndTime }
import ./possession
import ./records { Note, Report, Return }
import ./school_day { Day }
import ./state { State }

// Someone with priority. They're confirmed by their id, since two people may have the same name.
pub data Priority { person_id: Text, name: Text, has_it: Bool }

// `saved` has the report's id, so that the page can offer to undo it.
pub type Answer = saved(Text) | confirm(Priority)

export query offered_end(_: User, db: State, now: Now) -> EndTime {
  EndTime(min(now + 1h, school_day.today(db, now).end), school_day.present_zone(db))
}

// `ahead_of` is the id of the person whom the author has confirmed going ahead of.
export mutation add(
  user: User,
  edit db: State,
  edit tx: Tx,
  thing_id: Text,
  room_id: Text,
  end: EndTime,
  note: Note = "",
  ahead_of: Text? = none,
) -> Answer {
  spec author_id = (old tx).user_id
  spec at = (old tx).now
  spec ends_at = end.moment(at, school_day.present_zone(old db))
  claim succeeds
    == ((old db).is_open_to_reports(thing_id, room_id)
      and ends_at is some(moment)
      and at < moment <= school_day.today(old db, at).end)
  claim if succeeds {
    respects_priority(result, db, old db, thing_id, author_id, at, ahead_of)
  }

  claim if succeeds and result is :saved(saved_id) {
    ends_at is some(moment) and db.has_only_gained(old db, (thing_id, saved_id), Report {
      room_id,
      outcome: :seen,
      note,
      author_id,
      at,
      handling: some(:taken(moment)),
    })
  }

  db.check_open_to_reports(thing_id, room_id)
  until = end.moment(tx.now, school_day.present_zone(db))
    else fail calls.invalid("The clocks skip that time. Choose another.", field: "until")
  if until <= tx.now or until > school_day.today(db, tx.now).end {
    fail calls.invalid("Choose a time after now, and no later than midnight.", field: "until")
  }

  save_or_ask(edit db, edit tx, user, thing_id, room_id, until, note, ahead_of)
}

// "Another hour", which is a new taking with the room and hint of the author's last one. Once their
// time has run out, the first in line has priority, so this may ask too.
export mutation extend(
  user: User,
  edit db: State,
  edit tx: Tx,
  thing_id: Text,
  ahead_of: Text? = none,
) -> Answer {
  spec author_id = (old tx).user_id
  spec at = (old tx).now
  spec day = school_day.today(old db, at)
  spec history = (old db).saved_history(thing_id)
  claim succeeds == any i in 0..history.size {
    possession.is_own(history, i, user.id, day)
      and (old db).is_open_to_reports(thing_id, history[i].room_id)
      and history[i].handling is some(:taken(end))
      and end < day.end
  }

  claim if succeeds and result is :saved(saved_id) {
    any i in 0..history.size {
      possession.is_own(history, i, user.id, day)
        and db.saved_report((thing_id, saved_id)) is some(saved)
        and db.has_only_gained(old db, (thing_id, saved_id), saved)
        and (saved.author_id, saved.at) == (author_id, at)
        and is_another_hour(saved, history[i], day)
    }
  }

  // It never runs past midnight, and hasn't run out by the time that it's saved.
  claim if succeeds and result is :saved(saved_id) {
    db.saved_report((thing_id, saved_id))?.handling is some(:taken(end))
      and end <= day.end
      and if at < day.end { at < end }
  }

  claim if succeeds {
    respects_priority(result, db, old db, thing_id, author_id, at, ahead_of)
  }

  thing = db.thing_in_use(thing_id)
  today = school_day.today(db, tx.now)
  taking =
    db.own_taking(user, thing_id, today) else fail calls.invalid("You no longer have {thing.name}.")
  Report { room_id, note, .. } = taking.report
  _ = db.open_room(room_id)
  until = end_time.after_another_hour(taking.until, tx.now, today)
    else fail calls.invalid("You can't keep {thing.name} past midnight.")

  save_or_ask(edit db, edit tx, user, thing_id, room_id, until, note, ahead_of)
}

fn save_or_ask(
  edit db: State,
  edit tx: Tx,
  user: User,
  thing_id: Text,
  room_id: Text,
  until: Moment,
  note: Note,
  ahead_of: Text?,
) -> Answer {
  if priority(db, user, thing_id, tx.now) is some(first)
      and first.person_id != tx.user_id
      and ahead_of != first.person_id {
    return :confirm(first)
  }

  :saved(db.add_report(edit tx, thing_id, room_id, :seen, note, handling: some(:taken(until))))
}

// The room is the one that was shown, since that's where the thing now is, even if its home has
// changed or the author's time has run out. This returns the report's id.
export mutation add_return(
  _: User,
  edit db: State,
  edit tx: Tx,
  thing_id: Text,
  room_id: Text,
  way: Return,
) -> Text {
  claim succeeds == (old db).is_open_to_reports(thing_id, room_id)
  claim if succeeds {
    db.has_only_gained(old db, (thing_id, result), Report {
      room_id,
      outcome: :seen,
      note: "",
      author_id: old tx.user_id,
      at: old tx.now,
      handling: some(:returned(way)),
    })
  }

  db.check_open_to_reports(thing_id, room_id)
  db.add_report(edit tx, thing_id, room_id, :seen, handling: some(:returned(way)))
}

// Priority belongs to whoever has the thing, or else to the first in line.
fn priority(db: State, user: User, thing_id: Str, now: Moment) -> Priority? {
  claim every id: Text {
    (result?.person_id == id) == has_priority(db, thing_id, id, now)
  }

  claim if result is some(first) { first.name == (db.names.row(first.person_id) else "") }

  if db.holding(user, thing_id, now) is some(taking) {
    return Priority(db, taking.report.author_id, has_it: true)
  }

  line = db.line(user, thing_id, school_day.today(db, now))
  Priority(db, try line.first(), has_it: false)
}

fn Priority.new(db: State, person_id: Str, has_it: Bool) -> Priority {
  Priority { person_id, name: account.name_of(db, person_id), has_it }
}

// ## The spec's words

// `answer` is to a taking or another hour, which has changed `was` into `db`.
spec fn respects_priority(
  answer: Answer,
  db: State,
  was: State,
  thing_id: Str,
  author_id: Str,
  at: Moment,
  ahead_of: Text?,
) -> Bool {
  match answer {
    // Nobody with priority is passed over, unless the author confirmed that very person.
    :saved(_) => every person_id: Text {
      if has_priority(was, thing_id, person_id, at) {
        person_id == author_id or ahead_of == person_id
      }
    }
    // That would hold if everyone were always asked, so this says when they are.
    :confirm(asked) => has_priority(was, thing_id, asked.person_id, at)
      and asked.person_id != author_id
      and ahead_of != asked.person_id
      and asked.name == (db.names.row(asked.person_id) else "")
      and identical(db, was)
  }
}

spec fn has_priority(db: State, thing_id: Str, person_id: Str, now: Moment) -> Bool {
  history = db.saved_history(thing_id)
  if possession.is_held(history, now) {
    possession.has_it(history, person_id, now)
  } else {
    db.is_first_in_line(thing_id, person_id, school_day.today(db, now))
  }
}

spec fn is_another_hour(report: Report, taking: Report, today: Day) -> Bool {
  (report.room_id, report.note) == (taking.room_id, taking.note)
    and taking.handling is some(:taken(old_end))
    and report.handling is some(:taken(end))
    and end == min(
      today.end,
      (if old_end <= report.at { report.at.round_down(1m) } else { old_end }) + 1h,
    )
}
