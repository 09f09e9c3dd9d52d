// What custodians do to other people's accounts, including each other's. Nobody can change their
// own, so a custodian is always left.
//
// Nothing here sets a password or an address, since whoever can do that can sign in as anyone, and
// report in their name. People choose their own passwords, by a link that's mailed to them.
import fields
import server/backend { After, Tx }
import server/members
import server/password_reset
import ./account
import ./account { UserName }
import ./account_mail
import ./roles
import ./roles { Custodian, Role }
import ./spelling
import ./state { database, State }

// Nobody can invite the first custodian, so the settings name them. If no custodian can sign in, a
// new ADMIN_EMAIL adds another, who can then disable the old ones.
pub fn add_first_custodian() {
  members.add_admin_from_env_with(
    "ADMIN_EMAIL",
    "ADMIN_PASSWORD",
    database,
    Role.custodian.rank(),
    (draft, first) => { draft.state.names.insert(first.id, "Custodian") },
  )
}

pub data Person {
  key id: Text,
  name: Text,
  email: Text,
  role: Role,
  is_invited: Bool,
  is_disabled: Bool,
  may_change: Bool,
  inviter: Text?,
  inviter_email: Text?,  // since two custodians may have the same name
}

pub Person is fields.Fields

export query list(custodian: Custodian) -> List<Person> {
  database.members().list().items.map(member => {
    sender_id = database.state().sender_id(custodian, member.id)
    Person {
      id: member.id,
      name: account.name_of(database.state(), member.id),
      email: member.name,
      role: roles.with_rank(member.role),
      is_invited: member.invited,
      is_disabled: member.disabled,
      may_change: member.id != custodian.id,
      inviter: sender_id.map(id => account.name_of(database.state(), id)),
      inviter_email: if sender_id is some(id) { database.members().get(id)?.name } else { none },
    }
  })
}

// Adds a member, and mails them a link. Until they've used it, inviting them again sends a new one,
// which belongs to whoever sent that.
//
// Checking the mail settings needs a port, which a transaction can't use. So this returns `After`,
// and NewInvitation's `save` is the transaction.
export mutation invite(
  _: Custodian,
  name: UserName,
  email: Text,
  role: Role,
) -> After<NewInvitation, ()> {
  spelling.check_is_visible(name, longest: 100)
  account_mail.check_can_send()
  After(NewInvitation { name, email, role })
}

data NewInvitation { name: UserName, email: Text, role: Role }

NewInvitation is backend.Change {
  fn save(self, custodian: Custodian, edit db: State, edit tx: Tx) {
    member = password_reset.invite(edit tx, @email, members.as_staff(custodian), database)
    members.set_role(edit tx, member.id, @role.rank(), members.as_staff(custodian), database)
    db.names.put(member.id, @name)
    db.set_sender(custodian, member.id, tx.user_id)
  }
}

// Removes someone who hasn't accepted, which ends their link and frees their address.
export mutation withdraw(custodian: Custodian, edit db: State, edit tx: Tx, id: Text) {
  remove_invitee(custodian, edit db, edit tx, id)
}

export mutation set_role(custodian: Custodian, edit db: State, edit tx: Tx, id: Text, role: Role) {
  members.set_role(edit tx, id, role.rank(), members.as_staff(custodian), database)
  if role is not :custodian { withdraw_all_from(custodian, edit db, edit tx, id) }
}

// For someone who has left. They're signed out and can't sign in, and their reports stay.
export mutation set_disabled(
  custodian: Custodian,
  edit db: State,
  edit tx: Tx,
  id: Text,
  is_disabled: Bool,
) {
  if is_disabled {
    members.disable(edit tx, id, members.as_staff(custodian), database)
    withdraw_all_from(custodian, edit db, edit tx, id)
    db.remove_from_lines(custodian, id)
  } else {
    members.enable(edit tx, id, members.as_staff(custodian), database)
  }
}

// Otherwise a custodian who is removed could come back by an invitation to a spare address.
fn withdraw_all_from(custodian: Custodian, edit db: State, edit tx: Tx, sender_id: Str) {
  for id in db.invitees_of(custodian, sender_id) {
    if tx.members.get(id)?.invited == true { remove_invitee(custodian, edit db, edit tx, id) }
  }
}

fn remove_invitee(custodian: Custodian, edit db: State, edit tx: Tx, id: Str) {
  members.withdraw_invitation(edit tx, id, members.as_staff(custodian), database)
  db.forget_invitee(custodian, id)
}
