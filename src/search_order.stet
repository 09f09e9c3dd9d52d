// The order in which to search the rooms for one thing. A `history` is that thing's reports, oldest
// first, and a report is known here by its position in that.
import zone { Zone }
import ./records { Report }
import ./repeats
import ./school_day { Day }

// What the history says of one room. `ruled_out_by` is the search that dropped it to the bottom.
pub data Clues { finds: Int = 0, latest_find: Size? = none, ruled_out_by: Size? = none }

pub data Lead { room_id: Text, clues: Clues }

// Rooms that nothing tells apart stay in the order of `room_ids`.
pub fn leads(
  room_ids: [Text],
  home_id: Str,
  history: [Report],
  today: Day,
  school_zone: Zone,
) -> List<Lead> {
  // No room is left out or listed twice, so whoever follows the list to its end has been
  // everywhere.
  claim is_permutation(result.map(lead => lead.room_id), room_ids)

  // Nobody is sent to a room that's been searched in vain while there's another left to try.
  claim every j in 0..result.size {
    every i in 0..j {
      if is_ruled_out(history, result[i].room_id, today) {
        is_ruled_out(history, result[j].room_id, today)
      }
    }
  }

  // The last known room comes first, unless it's been searched in vain.
  claim every lead in result {
    if is_last_known(history, lead.room_id) and not is_ruled_out(history, lead.room_id, today) {
      result[0].room_id == lead.room_id
    }
  }

  // The others follow in order of past finds.
  claim every j in 0..result.size {
    every i in 0..j {
      is_last_known(history, result[i].room_id)
        or is_ruled_out(history, result[j].room_id, today)
        or finds(history, result[i].room_id, school_zone)
          >= finds(history, result[j].room_id, school_zone)
    }
  }

  // This settles every place, including ties and the order of the rooms that have dropped.
  claim every j in 0..result.size {
    every i in 0..j {
      comes_before(
        result[i].room_id,
        result[j].room_id,
        room_ids,
        home_id,
        history,
        today,
        school_zone,
      )
    }
  }

  claim every lead in result {
    agrees(lead.clues, history, lead.room_id, today, school_zone)
  }

  by_room = gather_clues(history, today, school_zone)
  last_known = last_known_room(history)
  var ordered = room_ids.map(room_id => Lead { room_id, clues: clues_for(by_room, room_id) })
  ordered.sort_by(lead => sort_key(lead, last_known, home_id))
  prove every lead in ordered {
    agrees(lead.clues, history, lead.room_id, today, school_zone)
  }

  prove every j in 0..ordered.size {
    every i in 0..j {
      comes_before(
        ordered[i].room_id,
        ordered[j].room_id,
        room_ids,
        home_id,
        history,
        today,
        school_zone,
      )
    }
  } by {
    key_follows_the_spec(ordered[i], ordered[j], last_known, home_id, history, today, school_zone)
    key_follows_the_spec(ordered[j], ordered[i], last_known, home_id, history, today, school_zone)
  }

  ordered
}

// A lower key comes earlier, and each part only breaks the ties of the parts before it.
fn sort_key(lead: Lead, last_known: Text?, home_id: Str) -> (Int, Bool, Int, Int, Bool) {
  Clues { finds: find_count, latest_find, ruled_out_by } = lead.clues
  (
    ruled_out_by else -1,
    last_known != lead.room_id,
    -find_count,
    -(latest_find else 0),
    lead.room_id != home_id,
  )
}

fn last_known_room(history: [Report]) -> Text? {
  claim every room_id: Text { (result == room_id) == is_last_known(history, room_id) }

  history.last_where(report => report.outcome is :seen)?.room_id
}

fn clues_for(by_room: Map<Text, Clues>, room_id: Str) -> Clues {
  by_room.get(room_id) else Clues {}
}

fn gather_clues(history: [Report], today: Day, school_zone: Zone) -> Map<Text, Clues> {
  claim every room_id: Text {
    agrees(clues_for(result, room_id), history, room_id, today, school_zone)
  }

  var by_room = Map<Text, Clues>()
  for position, report in history {
    invariant every room_id: Text {
      agrees(clues_for(by_room, room_id), history[..position], room_id, today, school_zone)
    }

    clues = clues_for(by_room, report.room_id)
    if repeats.is_find(report, history[..position], school_zone) {
      by_room[report.room_id] = Clues {
        finds: clues.finds + 1,
        latest_find: position,
        ruled_out_by: none,
      }
    } else if report.outcome is :seen {
      by_room[report.room_id] = Clues { ..clues, ruled_out_by: none }
    } else if today.has(report.at) {
      by_room[report.room_id] = Clues { ..clues, ruled_out_by: position }
    }
  }

  by_room
}

// ## The spec's words
// Only claims use these. They share nothing with the code above, so one slip can't change both.

pub spec fn finds(history: [Report], room_id: Str, school_zone: Zone) -> Int {
  repeats.all_finds(history, school_zone).count(find => find.room_id == room_id)
}

// The room was searched in vain today, and the thing hasn't been seen there since.
pub spec fn is_ruled_out(history: [Report], room_id: Str, today: Day) -> Bool {
  any i in 0..history.size {
    history[i].outcome is :not_there
      and history[i].room_id == room_id
      and today.start <= history[i].at < today.end
      and every j in i + 1..history.size {
        history[j].outcome is :not_there or history[j].room_id != room_id
      }
  }
}

// The thing was seen in the room, and hasn't been seen anywhere since.
pub spec fn is_last_known(history: [Report], room_id: Str) -> Bool {
  any i in 0..history.size {
    history[i].outcome is :seen
      and history[i].room_id == room_id
      and every j in i + 1..history.size { history[j].outcome is :not_there }
  }
}

// The position of the room's latest find, or -1 if it has none.
spec fn latest_find_in(history: [Report], room_id: Str, school_zone: Zone) -> Int {
  claim result == -1 or (0 <= result < history.size and history[result].room_id == room_id)
  claim (result == -1) == (finds(history, room_id, school_zone) == 0)

  last = history.last() else return -1
  earlier = history[..history.size - 1]
  is_find = repeats.counts(last, earlier, school_zone)
  if is_find and last.room_id == room_id { return earlier.size }
  latest_find_in(earlier, room_id, school_zone)
}

// The position of the room's latest search today, or -1 if it has none.
spec fn latest_search(history: [Report], room_id: Str, today: Day) -> Int {
  claim result == -1 or (0 <= result < history.size and history[result].room_id == room_id)

  last = history.last() else return -1
  if last.outcome is :not_there and last.room_id == room_id and today.start <= last.at < today.end {
    return history.size - 1
  }

  latest_search(history[..history.size - 1], room_id, today)
}

// The whole of the order in NOTES.md. Two rooms tie if neither belongs above the other.
spec fn belongs_above(
  a: Str,
  b: Str,
  home_id: Str,
  history: [Report],
  today: Day,
  school_zone: Zone,
) -> Bool {
  if is_ruled_out(history, a, today) != is_ruled_out(history, b, today) {
    is_ruled_out(history, b, today)
  } else if is_ruled_out(history, a, today) {
    latest_search(history, a, today) < latest_search(history, b, today)
  } else if is_last_known(history, a) != is_last_known(history, b) {
    is_last_known(history, a)
  } else if finds(history, a, school_zone) != finds(history, b, school_zone) {
    finds(history, a, school_zone) > finds(history, b, school_zone)
  } else if finds(history, a, school_zone) > 0 {
    latest_find_in(history, a, school_zone) > latest_find_in(history, b, school_zone)
  } else {
    a == home_id and b != home_id
  }
}

// Rooms that tie stay as they were in `room_ids`.
pub spec fn comes_before(
  a: Text,
  b: Text,
  room_ids: [Text],
  home_id: Str,
  history: [Report],
  today: Day,
  school_zone: Zone,
) -> Bool {
  not belongs_above(b, a, home_id, history, today, school_zone)
    and (belongs_above(a, b, home_id, history, today, school_zone)
      or appears_before(room_ids, a, b))
}

spec fn agrees(
  clues: Clues,
  history: [Report],
  room_id: Str,
  today: Day,
  school_zone: Zone,
) -> Bool {
  clues.finds == finds(history, room_id, school_zone)
    and (clues.ruled_out_by is not none) == is_ruled_out(history, room_id, today)
    and (clues.latest_find else -1) == latest_find_in(history, room_id, school_zone)
    and (if clues.ruled_out_by is some(position) {
      position == latest_search(history, room_id, today)
    })
}

proof fn key_follows_the_spec(
  a: Lead,
  b: Lead,
  last_known: Text?,
  home_id: Str,
  history: [Report],
  today: Day,
  school_zone: Zone,
) {
  require agrees(a.clues, history, a.room_id, today, school_zone),
    agrees(b.clues, history, b.room_id, today, school_zone)
  require every room_id: Text { (last_known == room_id) == is_last_known(history, room_id) }
  claim belongs_above(a.room_id, b.room_id, home_id, history, today, school_zone)
    == (sort_key(a, last_known, home_id) < sort_key(b, last_known, home_id))
}
