import calls { Edit, Seen }
import server/access_test { Customer }
import server/request_search
import server/scenarios { Reply, TestClient, anonymous }
import server/two_worlds
import ./account
import ./finder
import ./first_screen
import ./helpers { joined, person_id, room_id, set_zone, signed_in }
import ./homes { Move }
import ./hunt
import ./lines
import ./main { play }
import ./people
import ./records { Note }
import ./reports
import ./rooms
import ./rounds
import ./school { at_school }
import ./school_day
import ./takings
import ./things { ThingDetails }

// This fails if a user can see or change what's another's, or use what's only for custodians. It
// finds each export by itself, so list only what the app means to share.
test "each route keeps users apart" with scenarios {
  set_time_limit(5m)
  access_test.run(with_a_ladder, set_up_users, [
    :shared("/_calls/account/join"),
    :shared("/_calls/reset/*"),
    :shared("/_calls/finder/cards"),
    :shared("/_calls/first_screen/listings"),
    :shared("/_calls/hunt/plan"),
    :shared("/_calls/rounds/*"),
    :shared("/_calls/takings/add"),  // Its question names whoever has priority.
  ])
}

// A query's claims only cover the calls that it answers, so this looks for one that panics.
// Each seed takes seconds, so it has only a few.
test "no request breaks a rule or gets a 500" with scenarios {
  set_time_limit(5m)
  for_invitees: [Str] = [
    "POST /_calls/account/join",
    "POST /_calls/people/withdraw",
    "POST /_calls/reset/set_password",
  ]
  request_search.run(with_a_ladder, u8(each(0..12)), set_up_for_search, except: for_invitees)
}

// The search copies these requests, which it can't make up by itself. The move and the change of
// zone are undone, so that their copies aren't out of date.
fn set_up_for_search(name: Str) -> Customer {
  admin = signed_in("admin")
  ladder = copy admin.send(Server.things.list())[0]
  admin.send(Server.rooms.add(["Hall {name}", "Yard {name}"], ""))
  (from_id, to_id) = (ladder.details.home_id, room_id(admin, "Hall {name}"))
  yard = room_id(admin, "Yard {name}")
  for number, stop in [to_id, yard, to_id, yard, to_id, yard, to_id] {
    _ = admin.send(Server.reports.add(ladder.id, stop, :seen, "Find {number}"))
  }

  admin.send(Server.homes.accept(Seen.of(Move { thing_id: ladder.id, from_id, to_id })))
  moved = ThingDetails { ..ladder.details, home_id: to_id }
  _ = admin.send(Server.things.update(ladder.id, Edit.of(moved, ladder.details)))

  for chosen in ["Asia/Tokyo", "UTC", "Asia/Tokyo"] { set_zone(admin, chosen) }
  _ = joined("deputy-{name}")
  admin.send(Server.people.set_role(person_id(admin, "deputy-{name}"), :custodian))
  set_up_users(name)
}

// The first test lets a `:shared` route send anything. This one plays a scene twice, changing only
// a secret, and fails if any route then sends an outsider something different.
test "only a custodian can tell what someone's email address is" with scenarios {
  set_time_limit(5m)
  two_worlds.run(play, worlds => {
    (admin, bo) = (signed_in("admin"), joined("bo"))
    _ = worlds.secretly_either(
      owner: admin,
      outsiders: [bo, anonymous()],
      () => admin.post_call(Server.people.invite("Ann", "ann@example.com", :staff)),
      () => admin.post_call(Server.people.invite("Ann", "amy@example.com", :staff)),
    )
    expect bo.send(Server.school_day.set_time_zone(Edit<Text?>.of(none, "UTC"))) fails e
      and e.kind is :forbidden
  })
}

test "only a custodian can tell who sent an invitation" with scenarios {
  set_time_limit(5m)
  two_worlds.run(play, worlds => {
    (admin, bo, deputy) = (signed_in("admin"), joined("bo"), joined("di", :custodian))
    _ = worlds.secretly_either(
      owner: admin,
      outsiders: [bo, anonymous()],
      () => ann_is_invited(admin, sender: admin),
      () => ann_is_invited(admin, sender: deputy),
    )
    expect bo.send(Server.school_day.set_time_zone(Edit<Text?>.of(none, "UTC"))) fails e
      and e.kind is :forbidden
  })
}

fn ann_is_invited(admin: TestClient, sender: TestClient) -> Reply {
  sender.send(Server.people.invite("Ann", "ann@example.com", :staff))
  admin.post_call(Server.people.list())
}

// Outsiders try every word of a scene, which in the next two includes the insider's own password.
const signing_in = "POST /_calls/account/sign_in"

test "a report doesn't give away its author's email address" with scenarios {
  set_time_limit(5m)
  two_worlds.run(
    with_a_ladder,
    worlds => {
      (admin, bo) = (signed_in("admin"), joined("bo"))
      _ = worlds.secretly_either(
        owner: admin,
        outsiders: [bo, anonymous()],
        () => ann_joins_and_reports(admin, mailbox: "ann"),
        () => ann_joins_and_reports(admin, mailbox: "amy"),
      )
      ladder = copy bo.send(Server.finder.cards())[0].id
      anns = copy bo.send(Server.hunt.plan(ladder)).latest[0]
      expect anns.author == "Ann"
      expect bo.send(Server.reports.retract(ladder, anns.id)) fails e and e.kind is :forbidden
      take_the_ladder(admin, bo)
      put_the_ladder_back(admin, bo)
      join_the_line(admin, bo)
      expect bo.send(Server.school_day.set_time_zone(Edit<Text?>.of(none, "UTC"))) fails e
        and e.kind is :forbidden
    },
    except: [signing_in],
  )
}

fn ann_joins_and_reports(admin: TestClient, mailbox: Str) -> Reply {
  ann = joined("Ann", mailbox: mailbox, sender: admin)
  report_a_sighting(admin, ann, "By the door")
  take_the_ladder(admin, ann)
  admin.post_call(Server.people.list())
}

// Unlike the next test, this also covers a route that's opened to visitors later.
test "no route tells a visitor anything of the rooms, the things or the reports" with scenarios {
  set_time_limit(5m)
  two_worlds.run(
    play,
    worlds => {
      admin = signed_in("admin")
      _ = worlds.secretly(owner: admin, outsiders: [anonymous()], () => {
        add_a_ladder(admin)
        report_a_sighting(admin, admin, "By the door")
        join_the_line(admin, admin)
        admin.post_call(Server.finder.cards())
      })

      expect anonymous().send(Server.finder.cards()) fails e and e.kind is :signed_out
      _ = joined("bo")  // This has a visitor choose a password.
    },
    except: [signing_in],
  )
}

test "a visitor can't see where anything is, or let themselves in" with scenarios {
  at_school(school => {
    visitor = anonymous()
    expect visitor.send(Server.finder.cards()) fails e and e.kind is :signed_out
    expect visitor.send(Server.first_screen.listings()) fails e and e.kind is :signed_out
    expect visitor.send(Server.hunt.plan(school.ladder)) fails e and e.kind is :signed_out
    expect visitor.send(Server.rounds.open_rooms()) fails e and e.kind is :signed_out
    joining = Server.account.join("Mal", "mal@example.com", "a-password", none)
    expect visitor.send(joining) fails e and e.message == "You need an invitation to join."
  })
}

// This is called for each of two users, on one server. If the test can't make an export work, it
// prints a line to add here, and a release waits for that.
fn set_up_users(name: Str) -> Customer {
  (user, signed_out, admin) = (joined(name), joined("old-{name}"), signed_in("admin"))
  expect signed_out.post("/_calls/sign_out", "").status() == 204
  leaver = joined("left-{name}", :custodian)
  leaver_id = person_id(admin, "left-{name}")
  report_a_sighting(admin, user, name)
  join_the_line(admin, admin)
  take_the_ladder(admin, user)
  put_the_ladder_back(admin, user)
  join_the_line(admin, user)
  close_and_retire_something(admin, name)
  admin.send(Server.people.invite("Guest", "guest-{name}@example.com", :staff))  // for withdrawing
  Customer {
    people: [user],
    staff: [copy admin],  // They may see every user's data.
    staff_only: [
      "/_calls/homes/*", "/_calls/people/*", "/_calls/rooms/*", "/_calls/school_day/*",
      "/_calls/things/*",
    ],
    refused: [(signed_out, "/_calls/account/my_name")],
    leavers: [(leaver, admin.new_call(Server.people.set_disabled(leaver_id, true)))],
  }
}

fn report_a_sighting(admin: TestClient, user: TestClient, note: Note) {
  ladder = copy admin.send(Server.things.list())[0].id
  _ = user.send(Server.reports.add(ladder, room_id(admin, "Gym"), :seen, note))
}

fn take_the_ladder(admin: TestClient, user: TestClient) {
  (ladder, gym) = (copy admin.send(Server.things.list())[0].id, room_id(admin, "Gym"))
  end = user.send(Server.takings.offered_end())
  if user.send(Server.takings.add(ladder, gym, end)) is :confirm(first) {
    expect user.send(Server.takings.add(ladder, gym, end, "", first.person_id)) is :saved(_)
  }

  expect user.send(Server.takings.extend(ladder)) is :saved(_)
}

fn put_the_ladder_back(admin: TestClient, user: TestClient) {
  ladder = copy admin.send(Server.things.list())[0].id
  _ = user.send(Server.takings.add_return(ladder, room_id(admin, "Gym"), :put_back))
}

fn join_the_line(admin: TestClient, user: TestClient) {
  user.send(Server.lines.join(admin.send(Server.things.list())[0].id))
}

fn close_and_retire_something(admin: TestClient, name: Str) {
  admin.send(Server.rooms.add(["Attic {name}"], ""))
  attic = room_id(admin, "Attic {name}")
  admin.send(Server.things.add(ThingDetails { name: "Stool {name}", home_id: attic }))
  stool = admin.send(Server.things.list()).first_where(it => it.details.home_id == attic)?.id
  admin.send(Server.things.set_in_use(stool else never, false))
  admin.send(Server.rooms.set_open(attic, false))
}

fn with_a_ladder(scene: fn()) {
  play(() => {
    add_a_ladder(signed_in("admin"))
    scene()
  })
}

fn add_a_ladder(admin: TestClient) {
  admin.send(Server.rooms.add(["Gym"], ""))
  admin.send(Server.things.add(ThingDetails { name: "Ladder", home_id: room_id(admin, "Gym") }))
}
