// Waiting for a thing.
import calls
import server/backend { Tx, User }
import ./account
import ./possession
import ./records { Place }
import ./school_day
import ./state { State }

pub data Waiter { name: Text, is_me: Bool }

pub fn waiters(db: State, user: User, now: Moment, thing_id: Str) -> List<Waiter> {
  db.line(user, thing_id, school_day.today(db, now))
    .map(id => Waiter { name: account.name_of(db, id), is_me: id == user.id })
}

export mutation join(user: User, edit db: State, edit tx: Tx, thing_id: Text) {
  claim succeeds
    == ((old db).things.row(thing_id)?.is_in_use == true
      and not possession.has_it((old db).saved_history(thing_id), old tx.user_id, old tx.now))
  claim db.differs_only_in_places_of(old db, old tx.user_id)

  thing = db.thing_in_use(thing_id)
  if db.holding(user, thing_id, tx.now)?.report.author_id == tx.user_id {
    fail calls.invalid("You already have {thing.name}.")
  }

  today = school_day.today(db, tx.now)
  if db.line(user, thing_id, today).has(tx.user_id) { return }
  id = tx.new_id()
  db.add_place((thing_id, id), Place { person_id: tx.user_id, at: tx.now }, today)
}

// It's no mistake to leave a line that one isn't in.
export mutation leave(user: User, edit db: State, thing_id: Text) {
  claim every day: school_day.Day { not db.is_in_line(thing_id, user.id, day) }
  claim db.differs_only_in_places_of(old db, user.id)

  db.leave_line(user.id, thing_id)
}
