// Where each thing was last seen, and who has it.
import server/backend { Now, User }
import server/saved_state
import ../share/kinds { Kind }
import ./account
import ./possession { is_held, is_held_by }
import ./records { Report, Thing }
import ./school_day { Day }
import ./search_order { is_last_known, is_ruled_out }
import ./shown_taking { ShownTaking, is_true_holder, is_true_to_reader }
import ./state { State }

// A thing is missing if it wasn't where it was last seen, or at home if it's never been seen.
pub type Whereabouts = unseen | at_home | away | missing | taken

pub data Sighting { room_id: Text, room: Text, note: Text, author: Text, at: Moment }

pub data ThingCard {
  key id: Text,
  name: Text,
  kind: Kind,
  description: Text,
  home_id: Text,
  home: Text,
  last_seen: Sighting?,
  holder: ShownTaking?,
  whereabouts: Whereabouts,
}

pub fn ThingCard.new(
  db: State,
  user: User,
  now: Moment,
  today: Day,
  id: Str,
  thing: Thing,
) -> ThingCard {
  claim if succeeds {
    result.id == id and is_true_card(result, db, thing.home_id, now)
  }

  claim if succeeds { describes(result, thing, db) }
  claim if succeeds {
    is_true_to_reader(result.holder, db, id, user.id, now, today)
  }

  (sighting, searches) = db.trail(user, id)
  holder = shown_taking.holder(db, user, now, today, id)
  ThingCard {
    id,
    name: thing.name,
    kind: thing.kind,
    description: thing.description,
    home_id: thing.home_id,
    home: db.room(thing.home_id).name,
    last_seen: sighting.map(report => Sighting(db, report)),
    whereabouts: if holder is none {
      whereabouts(thing.home_id, sighting?.room_id, searches)
    } else {
      :taken
    },
    holder,
  }
}

fn Sighting.new(db: State, report: Report) -> Sighting {
  Report { room_id, note, author_id, at, .. } = report
  Sighting {
    room_id,
    room: db.room(room_id).name,
    note,
    author: account.name_of(db, author_id),
    at,
  }
}

fn whereabouts(home_id: Str, last_known: Text?, searches_since: [Report]) -> Whereabouts {
  expected = last_known else home_id
  if searches_since.any(search => search.room_id == expected) { return :missing }
  if last_known is none { :unseen } else if expected == home_id { :at_home } else { :away }
}

export query cards(user: User, db: State, now: Now) -> List<ThingCard> {
  claim never uses saved_state.Store  // It reads only `db`, which has no email addresses.

  claim if succeeds {
    every card in result {
      db.things.row(card.id) is some(thing)
        and thing.is_in_use
        and is_true_card(card, db, thing.home_id, now)
        and describes(card, thing, db)
    }
  }

  claim if succeeds {
    every id: Text {
      if db.things.row(id)?.is_in_use == true {
        any card in result { card.id == id }
      }
    }
  }

  today = school_day.today(db, now)
  db.things_in_use().map(((id, thing)) => ThingCard(db, user, now, today, id, thing))
}

// ## The spec's words
// The claims on the order of rooms use the same `is_last_known`, so a card agrees with that.

pub spec fn is_true_card(card: ThingCard, db: State, home_id: Str, now: Moment) -> Bool {
  history = db.saved_history(card.id)
  (every room_id: Text {
    (card.last_seen?.room_id == room_id) == is_last_known(history, room_id)
  })
    and (if card.last_seen is some(seen) { db.rooms.row(seen.room_id)?.name == seen.room })
    and card.whereabouts == true_whereabouts(history, home_id, now)
    and is_true_holder(card.holder, db, history, now)
}

pub spec fn describes(card: ThingCard, thing: Thing, db: State) -> Bool {
  card.name == thing.name
    and card.kind == thing.kind
    and card.description == thing.description
    and card.home_id == thing.home_id
    and db.rooms.row(thing.home_id)?.name == card.home
}

spec fn true_whereabouts(history: [Report], home_id: Str, now: Moment) -> Whereabouts {
  if is_missing(history, home_id) { return :missing }
  if was_never_seen(history) { return :unseen }
  if is_held(history, now) { return :taken }
  if is_last_known(history, home_id) { :at_home } else { :away }
}

// It wasn't where it was expected, and hasn't been seen anywhere since.
spec fn is_missing(history: [Report], home_id: Str) -> Bool {
  any i in 0..history.size {
    (is_last_known(history, history[i].room_id)
        or (was_never_seen(history) and history[i].room_id == home_id))
      and every j in i..history.size { history[j].outcome is :not_there }
  }
}

spec fn was_never_seen(history: [Report]) -> Bool {
  every report in history { report.outcome is :not_there }
}

pub proof fn is_missing_once_dropped(history: [Report], room_id: Str, home_id: Str, today: Day) {
  require is_last_known(history, room_id), is_ruled_out(history, room_id, today)
  claim is_missing(history, home_id)
}

// Nobody is sent to one room by "Taken" and to another by the list.
pub proof fn is_where_it_was_taken(history: [Report], position: Int, home_id: Str, now: Moment) {
  require is_held_by(history, position, now)
  claim is_last_known(history, history[position].room_id)
  claim true_whereabouts(history, home_id, now) is :taken
}
