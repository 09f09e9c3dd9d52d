// The rooms are a, b, c and d, and the thing's home is c.

const rooms: List<Text> = ["a", "b", "c", "d"]
const day = Day { start: Moment.epoch() + 24h, end: Moment.epoch() + 48h }
const yesterday = day.start - 1ms

fn seen(room_id: Str, at: Moment = day.start) -> Report {
  Report { room_id, outcome: :seen, note: "", author_id: "ann", at }
}

fn searched(room_id: Str, at: Moment = day.start) -> Report {
  Report { ..seen(room_id), outcome: :not_there, at }
}

fn order(history: [Report]) -> Text {
  leads(rooms, "c", history, day, Zone.new_utc()).map(lead => lead.room_id).join("")
}

test "with nothing to go on, home comes first" {
  expect order([]) == "cabd"
  expect leads([], "c", [seen("a")], day, Zone.new_utc()).is_empty()
}

test "the last known room comes first, and then those with the most finds" {
  expect order([seen("d", at: yesterday), seen("d"), seen("a"), seen("b")]) == "bdac"
}

test "of rooms with as many finds, the one with the later find comes first" {
  expect order([seen("a"), seen("d"), seen("b")]) == "bdac"
}

test "each room that's searched in vain goes to the very bottom" {
  expect order([seen("a"), seen("b"), searched("a")]) == "bcda"
  expect order([seen("a"), seen("b"), searched("a"), searched("b")]) == "cdab"
}

test "a room that's searched again goes below the others that have dropped" {
  expect order([searched("a"), searched("b"), searched("a")]) == "cdba"
  expect order([searched("a"), searched("b"), searched("a", at: day.end)]) == "cdab"
}

test "only a sighting in that same room lifts it" {
  expect order([seen("a"), searched("a"), seen("b")]) == "bcda"
  expect order([seen("a"), searched("a"), seen("a"), seen("b")]) == "bacd"
}

test "a search on any other day doesn't count, even one that a wrong clock put in the future" {
  other_day = each(day.start - 1ms, day.end, day.end + 9_000h)
  expect order([seen("a"), searched("a", at: other_day)]) == "acbd"
}

test "a room that's no longer listed leaves the others in order of finds" {
  expect order([seen("d", at: yesterday), seen("d"), seen("a"), seen("closed")]) == "dacb"
}
