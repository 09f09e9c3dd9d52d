// The custodian's list of things.
import calls { Edit }
import fields
import server/backend { Tx }
import ../share/kinds { Kind }
import ./naming
import ./records { Name, Note, Thing }
import ./roles { Custodian }
import ./state { State }

pub data ThingDetails { name: Name, kind: Kind = :ladder, description: Note = "", home_id: Text }
pub data ListedThing { key id: Text, details: ThingDetails, home: Text, is_in_use: Bool }

pub ThingDetails is fields.Fields
pub ListedThing is fields.Fields

fn ThingDetails.new(thing: Thing) -> ThingDetails {
  Thing { name, kind, description, home_id, .. } = thing
  ThingDetails { name, kind, description, home_id }
}

fn ThingDetails.as_thing(self, is_in_use: Bool) -> Thing {
  Thing { name: @name, kind: @kind, description: @description, home_id: @home_id, is_in_use }
}

export query list(_: Custodian, db: State) -> List<ListedThing> {
  db.all_things().map(((id, thing)) => ListedThing {
    id,
    details: ThingDetails(thing),
    home: db.room(thing.home_id).name,
    is_in_use: thing.is_in_use,
  })
}

export mutation add(_: Custodian, edit db: State, edit tx: Tx, details: ThingDetails) {
  save(edit db, tx.new_id(), details.as_thing(is_in_use: true))
}

export mutation update(
  _: Custodian,
  edit db: State,
  id: Text,
  change: Edit<ThingDetails>,
) -> ThingDetails {
  claim if succeeds {
    ThingDetails { name, kind, description, home_id } = result
    (old db).things.row(id) is some(was)
      and db.things.row(id) == Thing { name, kind, description, home_id, is_in_use: was.is_in_use }
      and db.things.differs_only_at((old db).things, id)
  }

  saved = db.thing(id)
  details = change.over(ThingDetails(saved))
  save(edit db, id, details.as_thing(saved.is_in_use))
  details
}

export mutation set_in_use(custodian: Custodian, edit db: State, id: Text, is_in_use: Bool) {
  claim if succeeds {
    (old db).things.row(id) is some(was)
      and db.things.row(id) == Thing { ..was, is_in_use }
      and db.things.differs_only_at((old db).things, id)
  }

  thing = Thing { ..db.thing(id), is_in_use }
  save(edit db, id, thing)
  if not is_in_use { db.clear_line(custodian, id) }
}

pub fn save(edit db: State, id: Str, take thing: Thing) {
  naming.check(db, :thing, id, thing.name)
  home = db.room(thing.home_id)
  if thing.is_in_use and not home.is_open {
    fail calls.invalid("{home.name} is closed, so {thing.name} needs another home.")
  }

  db.things.put(id, thing)
}
