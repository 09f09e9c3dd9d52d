import test_tabs { open_tab }
import server/scenarios { checkpoint }
import ./helpers { choose_password, invite, joined, mailed_code, person_id, signed_in }
import ./main { play }
import ./people

test "a custodian invites another, demotes them, and disables them" with scenarios, test_tabs {
  play(() => {
    (office, since) = (signed_in("admin").open_tab("/setup/people"), checkpoint())
    office.click("Invite someone")
    office.type("Their name", "ann")
    office.type("Their email", "ann@example.com")
    office.type("Their role", "custodian")
    office.click("Invite")
    choose_password(mailed_code("ann", since))

    ann = signed_in("ann")
    expect ann.send(Server.people.list()).size == 2
    office.click("Change ann@example.com")
    office.click("Make staff")
    expect ann.send(Server.people.list()) fails e and e.kind is :forbidden
    office.click("Change ann@example.com")
    office.click("Disable")
    expect ann.send(Server.people.list()) fails e and e.kind is :signed_out
  })
}

test "an invitation that's withdrawn lets nobody in" with scenarios {
  play(() => {
    admin = signed_in("admin")
    code = invite(admin, "ann")
    admin.send(Server.people.withdraw(person_id(admin, "ann")))
    expect choose_password(code) fails e and e.kind is :invalid
    expect admin.send(Server.people.list()).size == 1
  })
}

test "staff can't invite anyone, give a role or disable an account" with scenarios {
  play(() => {
    (ann, _) = (joined("ann"), joined("bo"))
    inviting = Server.people.invite("cy", "cy@example.com", :staff)
    expect ann.send(inviting) fails e and e.kind is :forbidden
    for person in signed_in("admin").send(Server.people.list()) {
      expect ann.send(Server.people.set_role(person.id, :custodian)) fails e
        and e.kind is :forbidden
      expect ann.send(Server.people.set_disabled(person.id, true)) fails e and e.kind is :forbidden
    }
  })
}

test "a custodian can disable another, even the first, but not themselves" with scenarios {
  play(() => {
    (ann, first) = (joined("ann", :custodian), signed_in("admin"))
    ann_id = person_id(first, "ann")
    ann.send(Server.people.set_disabled(person_id(ann, "admin"), true))
    expect first.send(Server.people.list()) fails e and e.kind is :signed_out
    expect ann.send(Server.people.set_disabled(ann_id, true)) fails e and e.kind is :forbidden
  })
}
