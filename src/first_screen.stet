// What the first screen adds to each thing's card. The other screens do without, since it takes a
// missing thing's whole history.
import server/backend { Now, User }
import server/saved_state
import ./finder { ThingCard }
import ./school_day { Day }
import ./search_order
import ./shown_taking { ShownTaking, is_true_reminder, is_true_to_reader }
import ./state { State }

// If the thing is missing, `look_first` names the room that heads its list. It's the reader's
// turn if nobody has it and they're first in line.
pub data Listing {
  key id: Text,
  thing: ThingCard,
  reminder: ShownTaking?,
  look_first: Text?,
  waiting: Int,
  is_my_turn: Bool,
}

export query listings(user: User, db: State, now: Now) -> List<Listing> {
  claim never uses saved_state.Store  // It reads only `db`, which has no email addresses.

  claim if succeeds {
    every listing in result {
      db.things.row(listing.thing.id) is some(thing)
        and thing.is_in_use
        and finder.is_true_card(listing.thing, db, thing.home_id, now)
        and finder.describes(listing.thing, thing, db)
        and if listing.thing.whereabouts is :missing {
          heads_the_list(
            listing.look_first,
            db,
            school_day.today(db, now),
            listing.thing,
            db.open_room_ids(),
          )
        }
    }
  }

  claim if succeeds {
    every id: Text {
      if db.things.row(id)?.is_in_use == true {
        any listing in result { listing.thing.id == id }
      }
    }
  }

  claim if succeeds {
    every listing in result {
      (card, day) = (listing.thing, school_day.today(db, now))
      is_true_to_reader(card.holder, db, card.id, user.id, now, day)
        and is_true_reminder(listing.reminder, db, card.id, user.id, now, day)
    }
  }

  today = school_day.today(db, now)
  cards = db.things_in_use().map(((id, thing)) => ThingCard(db, user, now, today, id, thing))

  // Sorting the rooms is slow, so it's done once at most.
  is_any_missing = cards.any(card => card.whereabouts is :missing)
  room_ids = if is_any_missing { db.open_room_ids() } else { List<Text>() }
  cards.map(card => Listing(db, user, now, today, card, room_ids))
}

fn Listing.new(
  db: State,
  user: User,
  now: Moment,
  today: Day,
  card: ThingCard,
  room_ids: [Text],
) -> Listing {
  claim if succeeds { identical(result.thing, card) }
  claim if succeeds {
    is_true_reminder(result.reminder, db, card.id, user.id, now, today)
  }

  claim if succeeds and card.whereabouts is :missing {
    heads_the_list(result.look_first, db, today, card, room_ids)
  }

  is_missing = card.whereabouts is :missing
  line = db.line(user, card.id, today)
  Listing {
    id: card.id,
    thing: card,
    reminder: shown_taking.reminder(db, user, now, today, card.id),
    look_first: if is_missing { first_room(db, user, today, card, room_ids) } else { none },
    waiting: line.size,
    is_my_turn: card.holder is none and line.first() == user.id,
  }
}

fn first_room(db: State, user: User, today: Day, card: ThingCard, room_ids: [Text]) -> Text? {
  claim if succeeds { heads_the_list(result, db, today, card, room_ids) }

  history = db.history(user, card.id)
  leads = search_order.leads(room_ids, card.home_id, history, today, school_day.present_zone(db))
  prove every room_id in room_ids {
    any lead in leads { lead.room_id == room_id }
  }

  db.room((try leads.first()).room_id).name
}

// This goes by the same `comes_before` as the claims on the list itself.
spec fn heads_the_list(
  name: Text?,
  db: State,
  today: Day,
  card: ThingCard,
  room_ids: [Text],
) -> Bool {
  (history, school_zone) = (db.saved_history(card.id), school_day.present_zone(db))
  room_ids.is_empty() or any head in room_ids {
    db.rooms.row(head) is some(room) and name == room.name and every other in room_ids {
      other == head
        or search_order.comes_before(
          head, other, room_ids, card.home_id, history, today, school_zone,
        )
    }
  }
}
