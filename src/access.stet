// Who may see and do what. The tables of reports, places and invitations are private, and only the
// functions here give out their rows or change them. Each one that gives any out takes a User or a
// Custodian, which only a sign-in can supply, so no export can show a row to a visitor.
//
// The rooms, the things and people's names aren't private. Everyone who is signed in may read them
// (lookups.stet), and `State.rules` checks who makes each change to any table.
part of state

// ## Reports
// Everyone who is signed in may read these, and add their own.

// All of a thing's reports, oldest first.
pub fn State.history(self, _user: User, thing_id: Str) -> List<Report> {
  histories.whole(@reports, thing_id)
}

// As much of that as it takes to tell its finds after `since`.
pub fn State.recent_history(self, _user: User, thing_id: Str, since: Moment) -> List<Report> {
  histories.recent(@reports, thing_id, since)
}

// A thing's latest sighting, and the searches in vain that have come after it, newest first.
pub fn State.trail(self, _user: User, thing_id: Str) -> (Report?, List<Report>) {
  histories.trail(@reports, thing_id)
}

pub fn State.latest_reports(
  self,
  _user: User,
  thing_id: Str,
  count: Size,
) -> List<(ReportKey, Report)> {
  @reports.all().under(thing_id).reversed().limit(count).to_list()
}

// The taking by which someone has the thing now.
pub fn State.holding(self, _user: User, thing_id: Str, now: Moment) -> Taking? {
  standing.taking(@reports, thing_id, lasting_past: now)
}

// The taking by which the user has the thing, or had it until their time ran out today. Either one
// lasts past the day's start, and nobody else may be reminded of it.
pub fn State.own_taking(self, user: User, thing_id: Str, today: Day) -> Taking? {
  taking = try standing.taking(@reports, thing_id, lasting_past: today.start)
  if taking.report.author_id == user.id { taking } else { none }
}

// One page of the user's reports, newest first.
pub fn State.own_reports(
  self,
  user: User,
  cursor: Str,
  size: Int,
) -> store.Page<(ReportKey, Report)> {
  newest_first = @reports.all_by(it => it.author).under(user.id).reversed()
  newest_first.page(cursor, size, (key, report) => some((copy key, copy report)))
}

// This signs and saves any kind of report, and returns its id.
pub fn State.add_report(
  edit self,
  edit tx: Tx,
  thing_id: Text,
  room_id: Text,
  outcome: Outcome,
  note: Note = "",
  handling: Handling? = none,
) -> Text {
  proved require handling is none or outcome is :seen

  id = tx.new_id()
  report = Report { room_id, outcome, note, author_id: tx.user_id, at: tx.now, handling }
  @reports.insert((thing_id, id), report)
  id
}

// The page is told this too, so it offers only what the server would allow.
pub fn may_retract(user_id: Str, report: Report) -> Bool { report.author_id == user_id }

// It's no mistake to retract a report that has already gone.
pub fn State.retract_report(edit self, user: User, key: ReportKey) {
  // The rules would hold if every retraction were refused, so this claims exactly when one is.
  claim fails == ((old self).reports.row(key) is some(saved) and saved.author_id != user.id)
  claim if succeeds { @reports.row(key) is none }
  claim @differs_only_at_report(old self, key)

  report = @reports.get(key) else return
  if not may_retract(user.id, report) {
    fail calls.forbidden("You can only retract your own reports.")
  }

  @reports.remove(key)
}

// ## Lines
// Everyone who is signed in may read these.

// The ids of those who are waiting for a thing, in order of joining.
pub fn State.line(self, _user: User, thing_id: Str, today: Day) -> List<Text> {
  waiting.line(@places, @reports, thing_id, today)
}

// This also clears out its owner's places from other days, so that they don't pile up.
pub fn State.add_place(edit self, key: PlaceKey, take place: Place, today: Day) {
  claim @differs_only_in_places_of(old self, place.person_id)
  claim (old self).places.row(key) is none
  claim every other: PlaceKey {
    @places.row(other) is none
      or @places.row(other) == if other == key { some(place) } else { (old self).places.row(other) }
  }

  old_keys = @places.all_with_key(it => it.person, place.person_id).keys()
  @places.insert(key, place)
  for old_key in old_keys {
    if @places.get(old_key) is some(old_place) and not today.has(old_place.at) {
      @places.remove(old_key)
    }
  }
}

// These three also remove the places that a taking has ended, so no retraction brings one back.
pub fn State.leave_line(edit self, person_id: Str, thing_id: Str) {
  for key in @places.all_with_key(it => it.person, person_id).keys() {
    if key.0 == thing_id { @places.remove(key) }
  }
}

pub fn State.remove_from_lines(edit self, _custodian: Custodian, person_id: Str) {
  for key in @places.all_with_key(it => it.person, person_id).keys() { @places.remove(key) }
}

pub fn State.clear_line(edit self, _custodian: Custodian, thing_id: Str) {
  for key in @places.all().under(thing_id).keys() { @places.remove(key) }
}

// ## Invitations
// Only a custodian may know who invited whom, so each of these takes one.

pub fn State.sender_id(self, _custodian: Custodian, invitee_id: Str) -> Text? {
  @invitations.get(invitee_id)?.sender_id
}

// The ids of those whom that person was the last to invite, whether or not they've joined.
pub fn State.invitees_of(self, _custodian: Custodian, sender_id: Str) -> List<Text> {
  @invitations.all_with_key(it => it.sender, sender_id).keys()
}

pub fn State.set_sender(edit self, _custodian: Custodian, invitee_id: Str, sender_id: Str) {
  @invitations.put(invitee_id, Invitation { sender_id })
}

pub fn State.forget_invitee(edit self, _custodian: Custodian, invitee_id: Str) {
  @invitations.remove(invitee_id)
  @names.remove(invitee_id)
}
