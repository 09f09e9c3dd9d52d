// Whether a thing would be better kept somewhere else.
import ../share/advice_limits { least_finds }

// `finds` has the room of each recent sighting. Asking for twice as many as at home keeps the
// advice from swinging between two rooms that get the thing about equally often.
pub fn better_home(home_id: Str, finds: [Text], open_ids: Set<Text>) -> Text? {
  claim if result is some(best) {
    open_ids.has(best)
      and is_clearly_better(best, home_id, finds)
      and every other in open_ids { finds_in(other, finds) <= finds_in(best, finds) }
  } else {
    every other in open_ids { not is_clearly_better(other, home_id, finds) }
  }

  // Following the advice never takes a thing away from where it's wanted more.
  claim if result is some(best) { finds_in(best, finds) > finds_in(home_id, finds) }

  counts = tally(finds)
  favorite = try counts.keys().filter(id => open_ids.has(id)).max_by(id => counts.get(id) else 0)
  (there, at_home) = (counts.get(favorite) else 0, counts.get(home_id) else 0)
  if there >= least_finds and there >= 2 * at_home { favorite } else { none }
}

fn tally(finds: [Text]) -> Map<Text, Int> {
  claim every id: Text { (result.get(id) else 0) == finds_in(id, finds) }

  var counts = Map<Text, Int>()
  for done, room_id in finds {
    invariant every id: Text { (counts.get(id) else 0) == finds_in(id, finds[..done]) }

    counts.get_or_insert(room_id, 0) += 1
  }

  counts
}

pub spec fn finds_in(room_id: Str, finds: [Text]) -> Int { finds.count(it => it == room_id) }

pub spec fn is_clearly_better(room_id: Str, home_id: Str, finds: [Text]) -> Bool {
  finds_in(room_id, finds) >= max(3, 2 * finds_in(home_id, finds))
}
