// These tests break each rule in `State.rules` on purpose. The mutations never do, so nothing else
// would notice if a rule were weakened or removed. The same works for a rule that you add.

// Returns whether the rules let `user_id` make this edit, starting from a State in which the school
// has one room.
fn is_allowed(user_id: Str, role: Int = 0, make_edit: fn(edit State)) -> Bool {
  var before = State {}
  before.rooms.insert("gym", Room { name: "Gym", area: "" })
  var after = copy before, tx = saved_state.fake_tx(user_id, Moment.epoch(), role)
  make_edit(edit after)
  saved_state.run_rules(before, after, edit tx)
  tx.broken_rule is none  // It's an Error, whose text() is the rule's message, or else its name.
}

test "only a custodian can set someone else's name" {
  expect is_allowed("ann", current => current.names.put("ann", "Ann"))
  expect not is_allowed("bo", current => current.names.put("ann", "Ann"))
  expect is_allowed("bo", Role.custodian.rank(), current => current.names.put("ann", "Ann"))
}

test "only a custodian changes the rooms" {
  (id, hall) = (each("gym", "new"), Room { name: "Hall", area: "" })
  expect is_allowed("cus", Role.custodian.rank(), current => current.rooms.put(id, hall))
  expect not is_allowed("ann", current => current.rooms.put(id, hall))
}

test "no room is deleted" {
  expect not is_allowed("cus", Role.custodian.rank(), current => current.rooms.remove("gym"))
}
