// Each word is a sighting's room. The thing is kept in the store, and the attic is closed.
fn advised(finds: Str) -> Text? {
  open_ids: List<Text> = ["gym", "hall", "store"]
  better_home("store", finds.split(' ').list().map(word => Text(word)), Set.of(open_ids))
}

test "a move takes three finds" {
  expect advised("gym gym") is none
  expect advised("gym gym gym") == "gym"
}

test "a move takes twice as many finds as at home" {
  expect advised("gym gym gym store store") is none
  expect advised("gym gym gym gym store store") == "gym"
  expect advised("store store store") is none
}

test "a closed room is passed over for the next best" {
  expect advised("attic attic attic attic hall hall hall gym") == "hall"
}

test "of rooms with as many finds, the one where it turned up first is advised" {
  expect advised("hall gym gym gym hall hall") == "hall"
  expect advised("gym hall hall gym gym hall") == "gym"
}
