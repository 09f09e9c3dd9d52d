// The custodian's review of where things are kept.
import calls { Seen }
import server/backend { Now, User }
import ../share/advice_limits { days_considered }
import ./advice
import ./finder { ThingCard }
import ./records { Thing }
import ./roles { Custodian }
import ./state { State }
import ./things

// What the custodian agrees to. The counts are left out, since another find doesn't change that.
pub data Move { thing_id: Text, from_id: Text, to_id: Text }

pub data Suggestion { move: Move, room: Text, finds: Int }

pub data HomeReview {
  key id: Text,
  thing: ThingCard,
  finds: Int,
  finds_at_home: Int,
  suggestion: Suggestion?,
}

export query review(custodian: Custodian, db: State, now: Now) -> List<HomeReview> {
  user = User.of_staff(custodian)
  open_ids = Set.of(db.open_room_ids())
  db.things_in_use().map(((id, thing)) => {
    finds = db.rooms_seen_in(user, id, now - 24h * days_considered)
    HomeReview {
      id,
      thing: ThingCard(db, user, id, thing),
      finds: finds.size,
      finds_at_home: finds.count(room_id => room_id == thing.home_id),
      suggestion: suggest(db, id, thing, finds, open_ids),
    }
  })
}

fn suggest(db: State, id: Str, thing: Thing, finds: [Text], open_ids: Set<Text>) -> Suggestion? {
  to_id = try advice.better_home(thing.home_id, finds, open_ids)
  Suggestion {
    move: Move { thing_id: id, from_id: thing.home_id, to_id },
    room: db.room(to_id).name,
    finds: finds.count(room_id => room_id == to_id),
  }
}

export mutation accept(_: Custodian, edit db: State, seen: Seen<Move>) {
  move = seen.value
  thing = db.thing(move.thing_id)
  seen.check_unchanged(Move { ..move, from_id: thing.home_id })
  things.save(edit db, move.thing_id, Thing { ..thing, home_id: move.to_id })
}
