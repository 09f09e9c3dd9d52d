// What the first screen adds to each thing's card. The other screens do without, since it takes a
// missing thing's whole history.
import server/backend { Now, User }
import server/saved_state
import ./finder { ThingCard }
import ./school_day
import ./search_order
import ./state { State }

// If the thing is missing, `look_first` names the room that heads its list.
pub data Listing { key id: Text, thing: ThingCard, look_first: Text? }

export query listings(user: User, db: State, now: Now) -> List<Listing> {
  claim never uses saved_state.Store  // It reads only `db`, which has no email addresses.

  cards = db.things_in_use().map(((id, thing)) => ThingCard(db, user, now, id, thing))

  // Sorting the rooms is slow, so it's done once at most.
  is_any_missing = cards.any(card => card.whereabouts is :missing)
  room_ids = if is_any_missing { db.open_room_ids() } else { List<Text>() }
  cards.map(card => Listing {
    id: card.id,
    thing: card,
    look_first: if card.whereabouts is :missing {
      first_room(db, user, now, card, room_ids)
    } else {
      none
    },
  })
}

fn first_room(db: State, user: User, now: Moment, card: ThingCard, room_ids: [Text]) -> Text? {
  (today, school_zone) = (school_day.today(db, now), school_day.present_zone(db))
  leads = search_order.leads(room_ids, card.home_id, db.history(user, card.id), today, school_zone)
  db.room((try leads.first()).room_id).name
}
