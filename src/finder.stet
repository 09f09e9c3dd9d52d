// Where each thing was last seen.
import server/backend { User }
import ../share/kinds { Kind }
import ./account
import ./records { Report, Thing }
import ./state { State }

// A thing is missing if it wasn't where it was last seen, or at home if it's never been seen.
pub type Whereabouts = unseen | at_home | away | missing

pub data Sighting { room_id: Text, room: Text, note: Text, author: Text, at: Moment }

pub data ThingCard {
  key id: Text,
  name: Text,
  kind: Kind,
  description: Text,
  home: Text,
  last_seen: Sighting?,
  whereabouts: Whereabouts,
}

pub fn ThingCard.new(db: State, user: User, id: Str, thing: Thing) -> ThingCard {
  (sighting, searches) = db.trail(user, id)
  ThingCard {
    id,
    name: thing.name,
    kind: thing.kind,
    description: thing.description,
    home: db.room(thing.home_id).name,
    last_seen: sighting.map(report => Sighting(db, report)),
    whereabouts: whereabouts(thing.home_id, sighting?.room_id, searches),
  }
}

fn Sighting.new(db: State, report: Report) -> Sighting {
  Report { room_id, note, author_id, at, .. } = report
  Sighting {
    room_id,
    room: db.room(room_id).name,
    note,
    author: account.name_of(db, author_id),
    at,
  }
}

fn whereabouts(home_id: Str, last_known: Text?, searches_since: [Report]) -> Whereabouts {
  expected = last_known else home_id
  if searches_since.any(search => search.room_id == expected) { return :missing }
  if last_known is none { :unseen } else if expected == home_id { :at_home } else { :away }
}

export query cards(user: User, db: State) -> List<ThingCard> {
  db.things_in_use().map(((id, thing)) => ThingCard(db, user, id, thing))
}
