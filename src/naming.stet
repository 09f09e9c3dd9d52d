// Which names a room or a thing may be given.
import calls
import ./spelling
import ./state { State }

// A room may have the same name as a thing.
pub type Named = room | thing

// A name that can't be seen is refused at its `field`, just as its type refuses an empty one. A
// name that's taken is refused with no field, at the form's end, since the message says which it
// is.
pub fn check(db: State, named: Named, id: Str, name: Str, field: Str = "name") {
  // It may keep the name that it has, even if only an earlier release would have allowed it.
  if saved_name(db, named, id) == name { return }

  spelling.check_is_visible(name, field: field)
  for (other_id, taken) in namesakes(db, named, spelling.key(name)) {
    if other_id != id {
      fail calls.invalid("There's already a {named.name} called {taken}.")
    }
  }
}

fn saved_name(db: State, named: Named, id: Str) -> Text? {
  match named {
    :room => db.rooms.get(id)?.name
    :thing => db.things.get(id)?.name
  }
}

// The id and the name of each whose name has that key.
fn namesakes(db: State, named: Named, key: Text) -> List<(Text, Text)> {
  match named {
    :room => db.rooms.all_with_key(it => it.name, key).map(row => (row.key(), row.value().name))
    :thing => db.things.all_with_key(it => it.name, key).map(row => (row.key(), row.value().name))
  }
}
