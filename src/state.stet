// What the server saves, and the rules that it follows. Rows are held in memory, and each change is
// synced to a log on disk before the reply is sent.
part access

import calls
import extra/text_order
import server/members
import server/saved_state
import server/store
import ./records { Room, RoomIndexes }
import ./roles { Role }

// A form shows the message that follows each `where`.
pub type UserName = Text
  where not it.is_blank() and it.char_count() <= 100, "Enter a name of up to 100 characters."

pub type State {
  // By user id. Show these to others, and not email addresses.
  pub names: store.Table<Text, UserName> = store.Table(),
  pub rooms: store.Table<Text, Room, store.InMemory, RoomIndexes> = store.Table(),  // by id
}

pub State is store.Tables

pub const database = saved_state.Database<State>.new()

// Users sign in with an email address that they've shown is theirs. Their session is in a cookie.
pub const store_options: saved_state.Options = saved_state.Options {
  members: members.Options {
    token_transport: :cookie,
    names: :confirmed_emails,
    // This lets one custodian remove another who has left.
    top_role: Role.custodian.rank(),
  },
}

pub State is saved_state.Stored {
  keeps_members = true
  keeps_jobs = true
  staff_role = Role.custodian.rank()  // The rank for an export that takes `Custodian`.

  // This runs after every change, whichever mutation, job or sign-up made it. If a rule is broken,
  // nothing is saved. To add a rule, copy one of these, and test it in state.tests.
  fn rules(before: State, after: State, edit tx: saved_state.Tx) {
    // A new table won't compile until it's listed here. Give it a rule, or write `name: _`.
    State { names, rooms } = after

    only_own_name = names.all_changes(before.names, (member_id, _, _) => member_id == tx.user_id)
    tx.guard_rule(
      "only a custodian can set someone else's name",
      only_own_name or tx.role >= Role.custodian.rank(),
    )

    rooms_are_untouched = rooms.all_changes(before.rooms, (_, _, _) => false)
    kept_rooms = tx.keeps_rule(
      "only a custodian changes the rooms",
      tx.role >= Role.custodian.rank() or rooms_are_untouched,
    )
    proved require kept_rooms

    rooms_stay = rooms.all_changes(before.rooms, (_, _, room) => room is not none)
    kept_rooms_stay = tx.keeps_rule("no room is deleted", rooms_stay)
    proved require kept_rooms_stay
  }
}
