// What claims may say of the table of places, which is private. No code can call these.
part of state

// Nothing else has changed, so every list, count and piece of advice is as it was.
pub spec fn State.differs_only_in_places_of(self, was: State, person_id: Str) -> Bool {
  identical(self, State { ..was, places: @places }) and every key: PlaceKey {
    @places.row(key) == was.places.row(key)
      or (was.places.row(key) else @places.row(key))?.person_id == person_id
  }
}

pub spec fn State.is_in_line(self, thing_id: Str, person_id: Str, today: Day) -> Bool {
  any key: PlaceKey { key.0 == thing_id and @waits_by(key, person_id, today) }
}

pub spec fn State.is_first_in_line(self, thing_id: Str, person_id: Str, today: Day) -> Bool {
  any key: PlaceKey {
    key.0 == thing_id and @waits_by(key, person_id, today) and every other: PlaceKey {
      if other.0 == thing_id and @is_open_place(other, today) { key <= other }
    }
  }
}

spec fn State.waits_by(self, key: PlaceKey, person_id: Str, today: Day) -> Bool {
  @is_open_place(key, today) and @places.row(key)?.person_id == person_id
}

// It was made today, and its owner hasn't taken the thing since.
spec fn State.is_open_place(self, key: PlaceKey, today: Day) -> Bool {
  @places.row(key) is some(place)
    and today.start <= place.at < today.end
    and not @has_later_taking(place.person_id, key)
}

spec fn State.has_later_taking(self, person_id: Str, key: PlaceKey) -> Bool {
  any later: ReportKey {
    later.0 == key.0 and later > key and @is_taking_by(later, person_id)
  }
}

spec fn State.is_taking_by(self, key: ReportKey, person_id: Str) -> Bool {
  standing.is_taking(@reports, key) and @reports.row(key)?.author_id == person_id
}
