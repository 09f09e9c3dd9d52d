// The helpers that tests share, for accounts, times and forms. school.tests has the school in which
// most scenes are set, and main.tests has `play`, which starts an empty one.
//
// `Server.FILE.NAME(…)` makes the call that the page would. A client's `send` sends it and returns
// the result, or fails as it would on the page. `post_call` returns the whole reply.
import calls { Edit }
import test_tabs { BrowserTab, css }
import time
import server/scenarios {
  Checkpoint, TestClient, anonymous, as_user, becomes_true, checkpoint, last_as_reply, move_clock,
}
import ./account
import ./end_time { EndTime }
import ./people
import ./reset
import ./roles { Role }
import ./rooms
import ./school_day

// ## Accounts
// Someone's address is their mailbox at example.com, and the mailbox is usually their name.

// The first custodian is `signed_in("admin")`.
pub fn signed_in(mailbox: Str) -> TestClient {
  signing_in = Server.account.sign_in("{mailbox}@example.com", "a-password")
  as_user(mailbox).with_login(anonymous().post_call(signing_in))
}

// Someone who has been invited, has chosen a password and has signed in. Unless there's another
// `sender`, the first custodian invites them.
pub fn joined(
  name: Str,
  role: Role = :staff,
  mailbox: Text? = none,
  sender: TestClient? = none,
) -> TestClient {
  choose_password(invite(sender else signed_in("admin"), name, role, mailbox: mailbox))
  signed_in(mailbox else name)
}

// Returns the code in their link.
pub fn invite(sender: TestClient, name: Str, role: Role = :staff, mailbox: Text? = none) -> Text {
  since = checkpoint()
  sender.send(Server.people.invite(name, "{mailbox else name}@example.com", role))
  mailed_code(mailbox else name, since)
}

pub fn choose_password(code: Text) {
  anonymous().send(Server.reset.set_password(code, "a-password"))
}

// Returns the code at the end of the link in the newest mail to them.
pub fn mailed_code(mailbox: Str, since: Checkpoint) -> Text {
  to_them: Text = "MAIL {mailbox.lower_ascii()}@example.com"
  expect becomes_true(20s, () => not since.outgoing_calls(to_them).is_empty())
  link = copy last_as_reply(since.outgoing_calls(to_them)).body.lines()[0]
  Text(link.cut('#').1 else panic("the mail has no link"))
}

// ## Ids

pub fn person_id(custodian: TestClient, mailbox: Str) -> Text {
  listed = custodian.send(Server.people.list())
  listed.first_where(it => it.email == "{mailbox}@example.com")?.id else panic("they aren't listed")
}

pub fn room_id(custodian: TestClient, name: Str) -> Text {
  listed = custodian.send(Server.rooms.list())
  listed.first_where(room => room.details.name == name)?.id else panic("there's no such room")
}

// ## Times

// Scenes begin on this day, at 09:00 in UTC.
pub const monday = "2027-03-01"

// Reads a moment such as "2027-03-01T09:00:00Z".
pub fn at(text: Str) -> Moment { time.parse(text) else panic("that isn't a time") }

pub fn end_time(date: Str, clock: Str) -> EndTime {
  EndTime { date: time.Date.parse(date) else never, time: time.TimeOfDay.parse(clock) else never }
}

// `clock` is such as "10:20", and `offset` such as "-05:00".
pub fn set_clock(clock: Str, offset: Str = "Z", date: Str = monday) {
  move_clock(at("{date}T{clock}:00{offset}") - Clock.now())
}

pub fn set_zone(custodian: TestClient, name: Text) {
  change = Edit<Text?>.of(custodian.send(Server.school_day.time_zone()), name)
  _ = custodian.send(Server.school_day.set_time_zone(change))
}

// ## Forms

pub fn sign_in_by_form(tab: BrowserTab, mailbox: Str, password: Str) {
  tab.type("Email", "{mailbox}@example.com")
  tab.type("Password", password)
  tab.click("Sign in")
}

// These two are for the form that "I'm taking it" opens.
pub fn choose_room(tab: BrowserTab, room: Str) {
  tab.type("Where is it going?", room)
  tab.click(css("[role=option]", text: room))
}

pub const until_field = "[name=until]"
