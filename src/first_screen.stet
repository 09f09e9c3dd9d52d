// What the first screen adds to each thing's card. The other screens do without, since it takes a
// missing thing's whole history.
import server/backend { Now, User }
import server/saved_state
import ./finder { ThingCard }
import ./school_day { Day }
import ./search_order
import ./state { State }

// If the thing is missing, `look_first` names the room that heads its list. It's the reader's
// turn if nobody has it and they're first in line.
pub data Listing {
  key id: Text,
  thing: ThingCard,
  look_first: Text?,
  waiting: Int,
  is_my_turn: Bool,
}

export query listings(user: User, db: State, now: Now) -> List<Listing> {
  claim never uses saved_state.Store  // It reads only `db`, which has no email addresses.

  cards = db.things_in_use().map(((id, thing)) => ThingCard(db, user, now, id, thing))

  // Sorting the rooms is slow, so it's done once at most.
  is_any_missing = cards.any(card => card.whereabouts is :missing)
  room_ids = if is_any_missing { db.open_room_ids() } else { List<Text>() }
  today = school_day.today(db, now)
  cards.map(card => Listing(db, user, today, card, room_ids))
}

fn Listing.new(db: State, user: User, today: Day, card: ThingCard, room_ids: [Text]) -> Listing {
  is_missing = card.whereabouts is :missing
  line = db.line(user, card.id, today)
  Listing {
    id: card.id,
    thing: card,
    look_first: if is_missing { first_room(db, user, today, card, room_ids) } else { none },
    waiting: line.size,
    is_my_turn: card.holder is none and line.first() == user.id,
  }
}

fn first_room(db: State, user: User, today: Day, card: ThingCard, room_ids: [Text]) -> Text? {
  history = db.history(user, card.id)
  leads = search_order.leads(room_ids, card.home_id, history, today, school_day.present_zone(db))
  db.room((try leads.first()).room_id).name
}
