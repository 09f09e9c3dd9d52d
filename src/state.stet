// What the server saves, and the rules that it follows. Rows are held in memory, and each change is
// synced to a log on disk before the reply is sent.
part access

import calls
import extra/text_order
import server/members
import server/saved_state
import server/store
import ./records { Room, RoomIndexes, Thing, ThingIndexes }
import ./roles { Role }

// A form shows the message that follows each `where`.
pub type UserName = Text
  where not it.is_blank() and it.char_count() <= 100, "Enter a name of up to 100 characters."

pub type State {
  // By user id. Show these to others, and not email addresses.
  pub names: store.Table<Text, UserName> = store.Table(),
  pub rooms: store.Table<Text, Room, store.InMemory, RoomIndexes> = store.Table(),     // by id
  pub things: store.Table<Text, Thing, store.InMemory, ThingIndexes> = store.Table(),  // by id
}

pub State is store.Tables

pub const database = saved_state.Database<State>.new()

// Users sign in with an email address that they've shown is theirs. Their session is in a cookie.
pub const store_options: saved_state.Options = saved_state.Options {
  members: members.Options {
    token_transport: :cookie,
    names: :confirmed_emails,
    // This lets one custodian remove another who has left.
    top_role: Role.custodian.rank(),
  },
}

pub State is saved_state.Stored {
  keeps_members = true
  keeps_jobs = true
  staff_role = Role.custodian.rank()  // The rank for an export that takes `Custodian`.

  // This runs after every change, whichever mutation, job or sign-up made it. If a rule is broken,
  // nothing is saved. To add a rule, copy one of these, and test it in state.tests.
  fn rules(before: State, after: State, edit tx: saved_state.Tx) {
    // A new table won't compile until it's listed here. Give it a rule, or write `name: _`.
    State { names, rooms, things } = after

    is_custodian = tx.role >= Role.custodian.rank()

    only_own_name = names.all_changes(before.names, (member_id, _, _) => member_id == tx.user_id)
    tx.guard_rule("only a custodian can set someone else's name", only_own_name or is_custodian)

    setup_is_untouched = rooms.all_changes(before.rooms, (_, _, _) => false)
      and things.all_changes(before.things, (_, _, _) => false)
    kept_setup =
      tx.keeps_rule("only a custodian changes the setup", is_custodian or setup_is_untouched)
    proved require kept_setup

    nothing_is_deleted = rooms.all_changes(before.rooms, (_, _, room) => room is not none)
      and things.all_changes(before.things, (_, _, thing) => thing is not none)
    kept_rows = tx.keeps_rule("no room or thing is deleted", nothing_is_deleted)
    proved require kept_rows
  }

  // These are also tested on the rows that a new release starts with.
  fn invariants(before: State, after: State, edit checks: saved_state.Checks) {
    State { rooms, things, .. } = after

    homes_are_open = things.all_changes(before.things, (_, _, changed) => {
      thing = changed else return true
      rooms.get(thing.home_id) is some(home) and (home.is_open or not thing.is_in_use)
    })

    kept_homes = checks.keeps_rule("a thing in use has an open room for a home", homes_are_open)
    proved require kept_homes

    homes_stay_open = rooms.all_changes(before.rooms, (id, old_room, room) => {
      is_closing = old_room?.is_open != false and room?.is_open != true
      not is_closing or things.count_by(it => it.kept_in, id) == 0
    })

    kept_homes_open = checks.keeps_rule("a room stays open while it's a home", homes_stay_open)
    proved require kept_homes_open
  }
}
