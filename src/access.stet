// Who may see and do what. Queries and mutations get their rows from these functions.
part of state

// ## Rooms and things
// Everyone who is signed in may read these, and an export that changes one takes a Custodian.

// Every room with its id, area by area, with "Room 9" before "Room 10".
pub fn State.all_rooms(self) -> List<(Text, Room)> {
  claim every (id, room) in result { identical(@rooms.row(id), some(room)) }
  claim every id: Text {
    @rooms.row(id) is none or any listed in result { listed.0 == id }
  }

  claim every j in 0..result.size {
    every i in 0..j { are_in_order(result[i].1, result[j].1) }
  }

  var rooms = @rooms.all().to_list()
  rooms.sort_by(((_, room)) => (spelling.sort_key(room.area), spelling.sort_key(room.name)))
  rooms
}

pub fn State.open_room_ids(self) -> List<Text> {
  // These are just the open rooms, each once, by area and name.
  claim every id: Text { result.has(id) == (@rooms.row(id)?.is_open == true) }
  claim result.all_distinct(id => id)
  claim every j in 0..result.size {
    every i in 0..j {
      @rooms.row(result[i]) is some(earlier)
        and @rooms.row(result[j]) is some(later)
        and are_in_order(earlier, later)
    }
  }

  @all_rooms().filter(((_, room)) => room.is_open).map(((id, _)) => id)
}

spec fn are_in_order(earlier: Room, later: Room) -> Bool {
  opaque

  (spelling.sort_key(earlier.area), spelling.sort_key(earlier.name))
    <= (spelling.sort_key(later.area), spelling.sort_key(later.name))
}

pub fn State.room(self, id: Str) -> Room {
  @rooms.get(id) else fail calls.not_found("There's no such room.")
}

pub fn State.open_room(self, id: Str) -> Room {
  room = @room(id)
  if not room.is_open { fail calls.invalid("The custodian has closed {room.name}.") }
  room
}

// Every thing with its id, in order of their names.
pub fn State.all_things(self) -> List<(Text, Thing)> {
  var things = @things.all().to_list()
  things.sort_by(((_, thing)) => spelling.sort_key(thing.name))
  things
}

pub fn State.things_in_use(self) -> List<(Text, Thing)> {
  claim every (id, thing) in result { @things.row(id) == thing and thing.is_in_use }
  claim every id: Text {
    if @things.row(id)?.is_in_use == true { result.any(listed => listed.0 == id) }
  }

  @all_things().filter(((_, thing)) => thing.is_in_use)
}

pub fn State.thing(self, id: Str) -> Thing {
  @things.get(id) else fail calls.not_found("There's no such thing.")
}

pub fn State.thing_in_use(self, id: Str) -> Thing {
  thing = @thing(id)
  if not thing.is_in_use {
    fail calls.invalid("The custodian has retired {thing.name}.")
  }

  thing
}

pub fn State.check_open_to_reports(self, thing_id: Str, room_id: Str) {
  _ = @thing_in_use(thing_id)
  _ = @open_room(room_id)
}

// ## Reports
// Everyone who is signed in may read these. Each function that gives one out takes a User, which
// only a sign-in can supply, so no export can show one to a visitor.

// All of a thing's reports, oldest first.
pub fn State.history(self, _user: User, thing_id: Str) -> List<Report> {
  histories.whole(@reports, thing_id)
}

// As much of that as it takes to tell its finds after `since`.
pub fn State.recent_history(self, _user: User, thing_id: Str, since: Moment) -> List<Report> {
  histories.recent(@reports, thing_id, since)
}

// A thing's latest sighting, and the searches in vain that have come after it, newest first.
pub fn State.trail(self, _user: User, thing_id: Str) -> (Report?, List<Report>) {
  histories.trail(@reports, thing_id)
}

pub fn State.latest_reports(
  self,
  _user: User,
  thing_id: Str,
  count: Size,
) -> List<(ReportKey, Report)> {
  @reports.all().under(thing_id).reversed().limit(count).to_list()
}

// The taking by which someone has the thing now.
pub fn State.holding(self, _user: User, thing_id: Str, now: Moment) -> Taking? {
  standing.taking(@reports, thing_id, lasting_past: now)
}

// The taking by which the user has the thing, or had it until their time ran out today. Either one
// lasts past the day's start, and nobody else may be reminded of it.
pub fn State.own_taking(self, user: User, thing_id: Str, today: Day) -> Taking? {
  taking = try standing.taking(@reports, thing_id, lasting_past: today.start)
  if taking.report.author_id == user.id { taking } else { none }
}

// One page of the user's reports, newest first.
pub fn State.own_reports(
  self,
  user: User,
  cursor: Str,
  size: Int,
) -> store.Page<(ReportKey, Report)> {
  newest_first = @reports.all_by(it => it.author).under(user.id).reversed()
  newest_first.page(cursor, size, (key, report) => some((copy key, copy report)))
}

// This signs and saves any kind of report, and returns its id.
pub fn State.add_report(
  edit self,
  edit tx: Tx,
  thing_id: Text,
  room_id: Text,
  outcome: Outcome,
  note: Note = "",
  handling: Handling? = none,
) -> Text {
  proved require handling is none or outcome is :seen

  id = tx.new_id()
  report = Report { room_id, outcome, note, author_id: tx.user_id, at: tx.now, handling }
  @reports.insert((thing_id, id), report)
  id
}

// The page is told this too, so it offers only what the server would allow.
pub fn may_retract(user_id: Str, report: Report) -> Bool { report.author_id == user_id }

// It's no mistake to retract a report that has already gone.
pub fn State.retract_report(edit self, user: User, key: ReportKey) {
  // The rules would hold if every retraction were refused, so this claims exactly when one is.
  claim fails == ((old self).reports.row(key) is some(saved) and saved.author_id != user.id)
  claim if succeeds { @reports.row(key) is none }
  claim @differs_only_at_report(old self, key)

  report = @reports.get(key) else return
  if not may_retract(user.id, report) {
    fail calls.forbidden("You can only retract your own reports.")
  }

  @reports.remove(key)
}

// ## Lines
// Everyone who is signed in may read these.

// The ids of those who are waiting for a thing, in order of joining. A retraction can leave someone
// with two places, and then the earlier one counts.
pub fn State.line(self, _user: User, thing_id: Str, today: Day) -> List<Text> {
  claim result.all_distinct(id => id)
  claim every id: Text { result.has(id) == @is_in_line(thing_id, id, today) }
  claim every id: Text {
    (result.first() == id) == @is_first_in_line(thing_id, id, today)
  }

  first_of_each(@open_places(thing_id, today).map(((_, place)) => place.person_id))
}

fn State.open_places(self, thing_id: Str, today: Day) -> List<(PlaceKey, Place)> {
  claim every (key, place) in result {
    key.0 == thing_id and @places.row(key) == place and @is_open_place(key, today)
  }

  claim every key: PlaceKey {
    if key.0 == thing_id and @is_open_place(key, today) {
      any row in result { row.0 == key }
    }
  }

  claim every j in 0..result.size {
    every i in 0..j { result[i].0 < result[j].0 }
  }

  rows = @places.all().under(thing_id).to_list()
  prove every j in 0..rows.size {
    every i in 0..j { rows[i].0 < rows[j].0 }
  }

  rows.filter(((key, place)) => today.has(place.at) and not @has_taken_since(place.person_id, key))
}

fn first_of_each(ids: [Text]) -> List<Text> {
  claim result.all_distinct(id => id) and result.first() == ids.first()
  claim every id: Text { result.has(id) == ids.has(id) }

  var firsts = List<Text>(), met = Set<Text>()
  for done, id in ids {
    invariant every other: Text {
      met.has(other) == firsts.has(other) and met.has(other) == ids[..done].has(other)
    }

    if met.add(id) { firsts.push(id) }
  }

  firsts
}

fn State.has_taken_since(self, person_id: Text, key: PlaceKey) -> Bool {
  claim result == @has_later_taking(person_id, key)

  @latest_taking_by(person_id, key.0) is some(latest) and latest > key
}

fn State.latest_taking_by(self, person_id: Text, thing_id: Text) -> ReportKey? {
  claim if result is some(latest) { latest.0 == thing_id and @is_taking_by(latest, person_id) }
  claim every key: ReportKey {
    if key.0 == thing_id and @is_taking_by(key, person_id) {
      result is some(latest) and key <= latest
    }
  }

  for row in @reports.all_with_key(it => it.taker, (thing_id, person_id)).reversed() {
    return row.key()
  }

  none
}

// This also clears out its owner's places from other days, so that they don't pile up.
pub fn State.add_place(edit self, key: PlaceKey, take place: Place, today: Day) {
  claim @differs_only_in_places_of(old self, place.person_id)
  claim (old self).places.row(key) is none
  claim every other: PlaceKey {
    @places.row(other) is none
      or @places.row(other) == if other == key { some(place) } else { (old self).places.row(other) }
  }

  old_keys = @places.all_with_key(it => it.person, place.person_id).keys()
  @places.insert(key, place)
  for old_key in old_keys {
    if @places.get(old_key) is some(old_place) and not today.has(old_place.at) {
      @places.remove(old_key)
    }
  }
}

// These three also remove the places that a taking has ended, so no retraction brings one back.
pub fn State.leave_line(edit self, person_id: Str, thing_id: Str) {
  for key in @places.all_with_key(it => it.person, person_id).keys() {
    if key.0 == thing_id { @places.remove(key) }
  }
}

pub fn State.remove_from_lines(edit self, _custodian: Custodian, person_id: Str) {
  for key in @places.all_with_key(it => it.person, person_id).keys() { @places.remove(key) }
}

pub fn State.clear_line(edit self, _custodian: Custodian, thing_id: Str) {
  for key in @places.all().under(thing_id).keys() { @places.remove(key) }
}

// ## Invitations
// Only a custodian may know who invited whom, so each of these takes one.

pub fn State.sender_id(self, _custodian: Custodian, invitee_id: Str) -> Text? {
  @invitations.get(invitee_id)?.sender_id
}

// The ids of those whom that person was the last to invite, whether or not they've joined.
pub fn State.invitees_of(self, _custodian: Custodian, sender_id: Str) -> List<Text> {
  @invitations.all_with_key(it => it.sender, sender_id).keys()
}

pub fn State.set_sender(edit self, _custodian: Custodian, invitee_id: Str, sender_id: Str) {
  @invitations.put(invitee_id, Invitation { sender_id })
}

pub fn State.forget_invitee(edit self, _custodian: Custodian, invitee_id: Str) {
  @invitations.remove(invitee_id)
  @names.remove(invitee_id)
}
