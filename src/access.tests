import calls { Edit }
import server/access_test { Customer }
import server/scenarios { TestClient, anonymous }
import server/two_worlds
import ./account { joined, signed_in }
import ./finder
import ./hunt
import ./main { play }
import ./people { invited }
import ./records { Note }
import ./reports
import ./rooms
import ./rounds
import ./school { at_school, room_id }
import ./school_day
import ./things { ThingDetails }

// This fails if a user can see or change what's another's, or use what's only for custodians. It
// finds each export by itself, so list only what the app means to share.
test "each route keeps users apart" with scenarios {
  set_time_limit(5m)
  access_test.run(with_a_ladder, set_up_users, [
    :shared("/_calls/account/join"),
    :shared("/_calls/reset/*"),
    :shared("/_calls/finder/cards"),
    :shared("/_calls/hunt/plan"),
    :shared("/_calls/rounds/*"),
  ])
}

// The test above lets a `:shared` route send anything. This one plays a scene twice, changing only
// a secret, and fails if any route then sends an outsider something different. Copy it for each
// thing that your app hides, such as a private title or a bid.
test "only a custodian can tell what someone's email address is" with scenarios {
  set_time_limit(5m)
  two_worlds.run(play, worlds => {
    (admin, (bo, _)) = (signed_in("admin"), invited("bo"))
    _ = worlds.secretly_either(
      owner: admin,
      outsiders: [bo, anonymous()],
      () => admin.post_call(Server.people.invite("Ann", "ann@example.com", :staff)),
      () => admin.post_call(Server.people.invite("Ann", "amy@example.com", :staff)),
    )
    expect bo.send(Server.school_day.set_time_zone(Edit<Text?>.of(none, "UTC"))) fails e
      and e.kind is :forbidden
  })
}

test "a visitor can't see where anything is, or let themselves in" with scenarios {
  at_school(school => {
    visitor = anonymous()
    expect visitor.send(Server.finder.cards()) fails e and e.kind is :signed_out
    expect visitor.send(Server.hunt.plan(school.ladder)) fails e and e.kind is :signed_out
    expect visitor.send(Server.rounds.open_rooms()) fails e and e.kind is :signed_out
    joining = Server.account.join("Mal", "mal@example.com", "a-password", none)
    expect visitor.send(joining) fails e and e.message == "You need an invitation to join."
  })
}

// This is called for each of two users, on one server. If the test can't make an export work, it
// prints a line to add here, and a release waits for that.
fn set_up_users(name: Str) -> Customer {
  (user, signed_out, admin) = (joined(name), joined("old-{name}"), signed_in("admin"))
  expect signed_out.post("/_calls/sign_out", "").status() == 204
  (leaver, leaver_id) = invited("left-{name}", :custodian)
  report_a_sighting(admin, user, name)
  Customer {
    people: [user],
    staff: [copy admin],  // They may see every user's data.
    staff_only: [
      "/_calls/homes/*", "/_calls/people/*", "/_calls/rooms/*", "/_calls/school_day/*",
      "/_calls/things/*",
    ],
    refused: [(signed_out, "/_calls/account/my_name")],
    leavers: [(leaver, admin.new_call(Server.people.set_disabled(leaver_id, true)))],
  }
}

fn report_a_sighting(admin: TestClient, user: TestClient, note: Note) {
  ladder = copy admin.send(Server.things.list())[0].id
  _ = user.send(Server.reports.add(ladder, room_id(admin, "Gym"), :seen, note))
}

fn with_a_ladder(scene: fn()) {
  play(() => {
    admin = signed_in("admin")
    admin.send(Server.rooms.add(["Gym"], ""))
    admin.send(Server.things.add(ThingDetails { name: "Ladder", home_id: room_id(admin, "Gym") }))
    scene()
  })
}
