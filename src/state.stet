// What the server saves, and the rules that it follows. Rows are held in memory, and each change is
// synced to a log on disk before the reply is sent.
part access
part lookups
part saved_places
part saved_reports

import calls
import server/backend { Tx, User }
import server/members
import server/saved_state
import server/store
import ./histories
import ./records {
  Handling, Invitation, InvitationIndexes, Note, Outcome, Place, PlaceIndexes, PlaceKey, Report,
  ReportIndexes, ReportKey, Room, RoomIndexes, Thing, ThingIndexes,
}
import ./roles { Custodian, Role }
import ./school_day { Day }
import ./spelling
import ./standing { Taking }
import ./waiting

// A form shows the message that follows each `where`.
pub type UserName = Text
  where not it.is_blank() and it.char_count() <= 100, "Enter a name of up to 100 characters."

pub type State {
  // By user id. Show these to others, and not email addresses.
  pub names: store.Table<Text, UserName> = store.Table(),
  pub rooms: store.Table<Text, Room, store.InMemory, RoomIndexes> = store.Table(),  // by id
  pub things: store.Table<Text, Thing, store.InMemory, ThingIndexes> = store.Table(),  // by id
  pub time_zone: Text? = none,  // such as "America/Chicago"

  // Reports say who was where and when, so only access.stet can reach this table.
  reports: store.Table<ReportKey, Report, store.InMemory, ReportIndexes> = store.Table(),

  // By the invited person's id. Someone who was invited before senders were saved has no row.
  invitations: store.Table<Text, Invitation, store.InMemory, InvitationIndexes> = store.Table(),

  // Some of these have ended. `State.line` says who is still waiting.
  places: store.Table<PlaceKey, Place, store.InMemory, PlaceIndexes> = store.Table(),
}

pub State is store.Tables

pub const database = saved_state.Database<State>.new()

// Users sign in with an email address that they've shown is theirs. Their session is in a cookie.
pub const store_options: saved_state.Options = saved_state.Options {
  members: members.Options {
    token_transport: :cookie,
    names: :confirmed_emails,
    // This lets one custodian remove another who has left.
    top_role: Role.custodian.rank(),
  },
}

pub State is saved_state.Stored {
  keeps_members = true
  keeps_jobs = true
  staff_role = Role.custodian.rank()  // The rank for an export that takes `Custodian`.

  // This runs after every change, whichever mutation or job made it. If a rule is broken,
  // nothing is saved. To add a rule, copy one of these, and test it in state.tests.
  fn rules(before: State, after: State, edit tx: saved_state.Tx) {
    // A new table won't compile until it's listed here. Give it a rule, or write `name: _`.
    State { names, rooms, things, time_zone, reports, invitations, places } = after

    is_custodian = tx.role >= Role.custodian.rank()

    only_own_name = names.all_changes(before.names, (member_id, _, _) => member_id == tx.user_id)
    kept_names =
      tx.keeps_rule("only a custodian can set someone else's name", only_own_name or is_custodian)
    proved require kept_names

    setup_is_untouched = rooms.all_changes(before.rooms, (_, _, _) => false)
      and things.all_changes(before.things, (_, _, _) => false)
      and time_zone == before.time_zone
    kept_setup =
      tx.keeps_rule("only a custodian changes the setup", is_custodian or setup_is_untouched)
    proved require kept_setup

    kept_apart = tx.keeps_rule(
      "no report is lost by a change to the setup",
      setup_is_untouched or reports.all_old_rows(before.reports, _ => false),
    )
    proved require kept_apart

    nothing_is_deleted = rooms.all_changes(before.rooms, (_, _, room) => room is not none)
      and things.all_changes(before.things, (_, _, thing) => thing is not none)
    kept_rows = tx.keeps_rule("no room or thing is deleted", nothing_is_deleted)
    proved require kept_rows

    // Unlike a unique index, this lets the server start if another release saved a name twice.
    room_names_are_free = rooms.all_new_values(
      before.rooms,
      room => room.name,
      name => rooms.count_by(it => it.name, spelling.key(name)) == 1,
    )
    tx.guard_rule("no room is given another's name", room_names_are_free)

    thing_names_are_free = things.all_new_values(
      before.things,
      thing => thing.name,
      name => things.count_by(it => it.name, spelling.key(name)) == 1,
    )
    tx.guard_rule("no thing is given another's name", thing_names_are_free)

    names_are_visible = rooms.all_new_values(
      before.rooms,
      room => room.name,
      name => spelling.is_visible(name),
    )
      and things.all_new_values(
        before.things,
        thing => thing.name,
        name => spelling.is_visible(name),
      )
      and names.all_new_values(before.names, name => name, name => spelling.is_visible(name))
    tx.guard_rule("a new name can be seen", names_are_visible)

    only_retracted_by_author = reports.all_changes(before.reports, (_, old_report, report) => {
      old_report is none or (report is none and old_report?.author_id == tx.user_id)
    })

    kept_reports = tx.keeps_rule(
      "a report stands as it was made until its author retracts it",
      only_retracted_by_author,
    )
    proved require kept_reports

    is_signed = reports.all_new_values(
      before.reports,
      report => (report.author_id, report.at),
      ((author_id, at)) => author_id == tx.user_id and at == tx.now,
    )
    kept_signatures = tx.keeps_rule("a report has its real author and time", is_signed)
    proved require kept_signatures

    has_subject = reports.all_changes(before.reports, (key, _, added) => {
      report = added else return true
      things.get(key.0)?.is_in_use == true and rooms.get(report.room_id)?.is_open == true
    })

    kept_subjects =
      tx.keeps_rule("a new report is about a thing in use and an open room", has_subject)
    proved require kept_subjects

    has_real_sender = invitations.all_new_values(
      before.invitations,
      invitation => invitation.sender_id,
      sender_id => sender_id == tx.user_id and is_custodian,
    )
    kept_senders = tx.keeps_rule("an invitation names the custodian who sent it", has_real_sender)
    proved require kept_senders

    joins_in_person = places.all_changes(before.places, (key, old_place, added) => {
      place = added else return true
      old_place is none
        and place.person_id == tx.user_id
        and place.at == tx.now
        and things.get(key.0)?.is_in_use == true
    })

    kept_joins =
      tx.keeps_rule("a place is made once, by its owner, for a thing in use", joins_in_person)
    proved require kept_joins

    leaves_in_person = places.all_changes(before.places, (key, old_place, _) => {
      place = old_place else return true
      place.person_id == tx.user_id
        or things.get(key.0)?.is_in_use == false
        or tx.members.get(place.person_id)?.disabled == true
    })

    tx.guard_rule("only disabling or retiring removes someone else's place", leaves_in_person)
  }

  // These are also tested on the rows that a new release starts with.
  fn invariants(before: State, after: State, edit checks: saved_state.Checks) {
    State { rooms, things, .. } = after

    homes_are_open = things.all_changes(before.things, (_, _, changed) => {
      thing = changed else return true
      rooms.get(thing.home_id) is some(home) and (home.is_open or not thing.is_in_use)
    })

    kept_homes = checks.keeps_rule("a thing in use has an open room for a home", homes_are_open)
    proved require kept_homes

    homes_stay_open = rooms.all_changes(before.rooms, (id, old_room, room) => {
      is_closing = old_room?.is_open != false and room?.is_open != true
      not is_closing or things.count_by(it => it.kept_in, id) == 0
    })

    kept_homes_open = checks.keeps_rule("a room stays open while it's a home", homes_stay_open)
    proved require kept_homes_open

    // Those two only look at the rows that changed, and the second trusts an index that closing a
    // room uses too. This says that they're enough.
    proved require if before.has_open_homes() and checks.have_passed() { after.has_open_homes() }
  }
}

spec fn State.has_open_homes(self) -> Bool {
  every id: Text {
    if @things.row(id) is some(thing) and thing.is_in_use {
      @rooms.row(thing.home_id)?.is_open == true
    }
  }
}

pub proof fn a_new_school_has_open_homes() { claim State {}.has_open_homes() }
