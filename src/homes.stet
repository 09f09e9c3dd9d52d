// The custodian's review of where things are kept.
import calls { Seen }
import server/backend { Now, User }
import ../share/advice_limits { days_considered }
import ./advice { finds_in, is_clearly_better }
import ./finder { ThingCard }
import ./records { Thing }
import ./repeats
import ./roles { Custodian }
import ./school_day { Day }
import ./state { State }
import ./things

// What the custodian agrees to. The counts are left out, since `accept` takes them afresh.
pub data Move { thing_id: Text, from_id: Text, to_id: Text }

pub data Suggestion { move: Move, room: Text, finds: Int }

pub data HomeReview {
  key id: Text,
  thing: ThingCard,
  finds: Int,
  finds_at_home: Int,
  suggestion: Suggestion?,
}

export query review(custodian: Custodian, db: State, now: Now) -> List<HomeReview> {
  // The advice rests on just the sightings that are saved, so a retracted one counts for nothing.
  claim if succeeds {
    every shown in result {
      db.things.row(shown.id) is some(thing)
        and thing.is_in_use
        and finder.describes(shown.thing, thing, db)
        and is_true_review(shown, db, thing.home_id, saved_finds(db, shown.id, now), now)
    }
  }

  claim if succeeds {
    every id: Text {
      if db.things.row(id)?.is_in_use == true {
        any shown in result { shown.id == id }
      }
    }
  }

  (user, today) = (User.of_staff(custodian), school_day.today(db, now))
  open_ids = Set.of(db.open_room_ids())
  db.things_in_use().map(((id, thing)) => HomeReview(db, user, id, thing, now, today, open_ids))
}

fn HomeReview.new(
  db: State,
  user: User,
  id: Str,
  thing: Thing,
  now: Moment,
  today: Day,
  open_ids: Set<Text>,
) -> HomeReview {
  proved require are_the_open_rooms(open_ids, db)
  claim if succeeds {
    result.id == id
      and finder.describes(result.thing, thing, db)
      and is_true_review(result, db, thing.home_id, saved_finds(db, id, now), now)
  }

  finds = recent_finds(db, user, id, now)
  HomeReview {
    id,
    thing: ThingCard(db, user, now, today, id, thing),
    finds: finds.size,
    finds_at_home: finds.count(room_id => room_id == thing.home_id),
    suggestion: suggest(db, id, thing, finds, open_ids),
  }
}

fn recent_finds(db: State, user: User, id: Str, now: Moment) -> List<Text> {
  spec saved = saved_finds(db, id, now)
  claim result.size == saved.size
  claim every room_id: Text { finds_in(room_id, result) == finds_in(room_id, saved) }

  (since, school_zone) = (now - 24h * days_considered, school_day.present_zone(db))
  history = db.recent_history(user, id, since)
  proof repeats.the_recent_part_is_enough(history, db.saved_history(id), since, school_zone)
  repeats.rooms_found_in(history, since, school_zone)
}

fn suggest(db: State, id: Str, thing: Thing, finds: [Text], open_ids: Set<Text>) -> Suggestion? {
  proved require are_the_open_rooms(open_ids, db)
  claim if succeeds { is_sound_suggestion(result, db, id, thing.home_id, finds) }

  to_id = try advice.better_home(thing.home_id, finds, open_ids)
  Suggestion {
    move: Move { thing_id: id, from_id: thing.home_id, to_id },
    room: db.room(to_id).name,
    finds: finds.count(room_id => room_id == to_id),
  }
}

export mutation accept(custodian: Custodian, edit db: State, now: Now, seen: Seen<Move>) {
  // It makes just the move that was shown, and changes nothing else about any thing.
  claim if succeeds {
    (old db).things.row(seen.value.thing_id) is some(was)
      and was.home_id == seen.value.from_id
      and db.things.row(seen.value.thing_id) == Thing { ..was, home_id: seen.value.to_id }
      and db.things.differs_only_at((old db).things, seen.value.thing_id)
  }

  // However old the screen is, a thing only moves to a room that the saved sightings favor now.
  claim if succeeds { has_grounds(seen.value, old db, now) }

  move = seen.value
  thing = db.thing_in_use(move.thing_id)
  seen.check_unchanged(Move { ..move, from_id: thing.home_id })

  // The room only has to beat the home, since the move still helps if another room has drawn ahead.
  finds = recent_finds(db, User.of_staff(custodian), move.thing_id, now)
  if advice.better_home(thing.home_id, finds, Set.of([move.to_id])) is none {
    room = db.room(move.to_id)
    fail calls.invalid("The finds no longer favor moving {thing.name} to {room.name}.")
  }

  things.save(edit db, move.thing_id, Thing { ..thing, home_id: move.to_id })
}

// ## The spec's words

// The room of each find that the saved reports give a thing in the last 60 days.
spec fn saved_finds(db: State, id: Str, now: Moment) -> [Text] {
  repeats.finds_after(now - 24h * 60, db.saved_history(id), school_day.present_zone(db))
    .map(find => find.room_id)
}

spec fn are_the_open_rooms(ids: Set<Text>, db: State) -> Bool {
  every id: Text { ids.has(id) == (db.rooms.row(id)?.is_open == true) }
}

spec fn has_grounds(move: Move, db: State, now: Moment) -> Bool {
  db.things.row(move.thing_id) is some(thing)
    and thing.is_in_use
    and is_clearly_better(move.to_id, thing.home_id, saved_finds(db, move.thing_id, now))
}

spec fn is_true_review(
  shown: HomeReview,
  db: State,
  home_id: Str,
  finds: [Text],
  now: Moment,
) -> Bool {
  finder.is_true_card(shown.thing, db, home_id, now)
    and shown.thing.id == shown.id
    and shown.finds == finds.size
    and shown.finds_at_home == finds_in(home_id, finds)
    and is_sound_suggestion(shown.suggestion, db, shown.id, home_id, finds)
}

spec fn is_sound_suggestion(
  suggestion: Suggestion?,
  db: State,
  id: Str,
  home_id: Str,
  finds: [Text],
) -> Bool {
  if suggestion is some(given) {
    best = given.move.to_id
    given.move.thing_id == id
      and given.move.from_id == home_id
      and db.rooms.row(best) is some(room)
      and room.is_open
      and room.name == given.room
      and given.finds == finds_in(best, finds)
      and is_clearly_better(best, home_id, finds)
      and every other: Text {
        if db.rooms.row(other)?.is_open == true { finds_in(other, finds) <= given.finds }
      }
  } else {
    every other: Text {
      if db.rooms.row(other)?.is_open == true { not is_clearly_better(other, home_id, finds) }
    }
  }
}
