// Works out who is in a thing's line. This only sees the tables when access.stet passes them in.
import ./records { Place, PlaceKey, Places, ReportKey, Reports }
import ./school_day { Day }
import ./standing

// The ids of those who are waiting for a thing, in order of joining. A retraction can leave someone
// with two places, and then the earlier one counts.
pub fn line(places: Places, reports: Reports, thing_id: Str, today: Day) -> List<Text> {
  claim result.all_distinct(id => id)
  claim every id: Text {
    result.has(id) == is_in_line(places, reports, thing_id, id, today)
  }

  claim every id: Text {
    (result.first() == id) == is_first_in_line(places, reports, thing_id, id, today)
  }

  first_of_each(open_places(places, reports, thing_id, today).map(((_, place)) => place.person_id))
}

fn open_places(
  places: Places,
  reports: Reports,
  thing_id: Str,
  today: Day,
) -> List<(PlaceKey, Place)> {
  claim every (key, place) in result {
    key.0 == thing_id and places.row(key) == place and is_open_place(places, reports, key, today)
  }

  claim every key: PlaceKey {
    if key.0 == thing_id and is_open_place(places, reports, key, today) {
      any row in result { row.0 == key }
    }
  }

  claim every j in 0..result.size {
    every i in 0..j { result[i].0 < result[j].0 }
  }

  rows = places.all().under(thing_id).to_list()
  prove every j in 0..rows.size {
    every i in 0..j { rows[i].0 < rows[j].0 }
  }

  rows.filter(
    ((key, place)) => today.has(place.at) and not has_taken_since(reports, place.person_id, key)
  )
}

fn first_of_each(ids: [Text]) -> List<Text> {
  claim result.all_distinct(id => id) and result.first() == ids.first()
  claim every id: Text { result.has(id) == ids.has(id) }

  var firsts = List<Text>(), met = Set<Text>()
  for done, id in ids {
    invariant every other: Text {
      met.has(other) == firsts.has(other) and met.has(other) == ids[..done].has(other)
    }

    if met.add(id) { firsts.push(id) }
  }

  firsts
}

fn has_taken_since(reports: Reports, person_id: Text, key: PlaceKey) -> Bool {
  claim result == has_later_taking(reports, person_id, key)

  latest_taking_by(reports, person_id, key.0) is some(latest) and latest > key
}

fn latest_taking_by(reports: Reports, person_id: Text, thing_id: Text) -> ReportKey? {
  claim if result is some(latest) {
    latest.0 == thing_id and is_taking_by(reports, latest, person_id)
  }

  claim every key: ReportKey {
    if key.0 == thing_id and is_taking_by(reports, key, person_id) {
      result is some(latest) and key <= latest
    }
  }

  for row in reports.all_with_key(it => it.taker, (thing_id, person_id)).reversed() {
    return row.key()
  }

  none
}

// ## The spec's words

pub spec fn is_in_line(
  places: Places,
  reports: Reports,
  thing_id: Str,
  person_id: Str,
  today: Day,
) -> Bool {
  any key: PlaceKey {
    key.0 == thing_id and waits_by(places, reports, key, person_id, today)
  }
}

pub spec fn is_first_in_line(
  places: Places,
  reports: Reports,
  thing_id: Str,
  person_id: Str,
  today: Day,
) -> Bool {
  any key: PlaceKey {
    key.0 == thing_id
      and waits_by(places, reports, key, person_id, today)
      and every other: PlaceKey {
        if other.0 == thing_id and is_open_place(places, reports, other, today) { key <= other }
      }
  }
}

spec fn waits_by(
  places: Places,
  reports: Reports,
  key: PlaceKey,
  person_id: Str,
  today: Day,
) -> Bool {
  is_open_place(places, reports, key, today) and places.row(key)?.person_id == person_id
}

// It was made today, and its owner hasn't taken the thing since.
spec fn is_open_place(places: Places, reports: Reports, key: PlaceKey, today: Day) -> Bool {
  places.row(key) is some(place)
    and today.start <= place.at < today.end
    and not has_later_taking(reports, place.person_id, key)
}

spec fn has_later_taking(reports: Reports, person_id: Str, key: PlaceKey) -> Bool {
  any later: ReportKey {
    later.0 == key.0 and later > key and is_taking_by(reports, later, person_id)
  }
}

spec fn is_taking_by(reports: Reports, key: ReportKey, person_id: Str) -> Bool {
  standing.is_taking(reports, key) and reports.row(key)?.author_id == person_id
}
