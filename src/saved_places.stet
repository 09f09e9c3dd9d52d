// What claims may say of the table of places, which is private. No code can call these.
part of state

// Nothing else has changed, so every list, count and piece of advice is as it was.
pub spec fn State.differs_only_in_places_of(self, was: State, person_id: Str) -> Bool {
  identical(self, State { ..was, places: @places }) and every key: PlaceKey {
    @places.row(key) == was.places.row(key)
      or (was.places.row(key) else @places.row(key))?.person_id == person_id
  }
}

pub spec fn State.is_in_line(self, thing_id: Str, person_id: Str, today: Day) -> Bool {
  waiting.is_in_line(@places, @reports, thing_id, person_id, today)
}

pub spec fn State.is_first_in_line(self, thing_id: Str, person_id: Str, today: Day) -> Bool {
  waiting.is_first_in_line(@places, @reports, thing_id, person_id, today)
}
