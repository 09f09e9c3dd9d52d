// What becomes of an invitation when its sender stops being a custodian.
import tasks
import test_tabs { css }
import server/scenarios { TestClient, anonymous, checkpoint, kill, start, wait }
import ./account
import ./helpers { choose_password, invite, joined, mailed_code, person_id, signed_in }
import ./main { forget_senders, play }
import ./people
import ./reset
import ./roles { Role }

with scenarios

fn joins_by(code: Text) -> Bool {
  choose_password(code) catch refusal {
    expect refusal.code == "bad-link"
    return false
  }

  true
}

fn listed_names(custodian: TestClient) -> List<Text> {
  custodian.send(Server.people.list()).map(person => person.name)
}

type Removal = disable | demote

fn set_removed(custodian: TestClient, id: Text, removal: Removal, is_removed: Bool) {
  match removal {
    :disable => custodian.send(Server.people.set_disabled(id, is_removed))
    :demote =>
      custodian.send(Server.people.set_role(id, if is_removed { :staff } else { :custodian }))
  }
}

test "a removed custodian's invitations end for good, and whoever has joined stays" {
  removal = each(Removal.disable, Removal.demote)
  play(() => {
    (admin, bea) = (signed_in("admin"), joined("bea", :custodian))
    bea_id = person_id(admin, "bea")
    codes = [invite(bea, "xan", :custodian), invite(bea, "yu", :staff)]
    expect joins_by(invite(bea, "zoe", :staff))
    for is_removed in [true, false] {
      set_removed(admin, bea_id, removal, is_removed)
      for code in codes { expect not joins_by(code) }
      expect listed_names(admin) == ["Custodian", "bea", "zoe"]
      expect signed_in("zoe").send(Server.account.my_name()) == "zoe"
      expect admin.send(Server.people.list())[2].inviter == "bea"
    }
  })
}

test "People shows who sent each invitation last, and nobody for the first custodian"
    with test_tabs {
  play(() => {
    (admin, bea) = (signed_in("admin"), joined("bea", :custodian))
    bea_id = person_id(admin, "bea")
    (first, second) = (invite(bea, "xan", :custodian), invite(admin, "xan", :custodian))
    expect joins_by(invite(bea, "zoe", :staff))
    set_removed(admin, bea_id, :disable, true)
    expect not joins_by(first) and joins_by(second)

    tab = admin.open_tab("/setup/people")
    expect tab.texts(css("tbody tr > :first-child")) == ["bea", "Custodian", "xan", "zoe"]
    expect tab.texts(css("tbody tr > :nth-child(4)"))
      == ["Custodian admin@example.com", "", "Custodian admin@example.com", "bea bea@example.com"]
  })
}

test "an invitation from before senders were saved shows none, and outlasts its sender"
    with test_tabs {
  play(() => {
    (admin, bea) = (signed_in("admin"), joined("bea", :custodian))
    code = invite(bea, "xan")
    forget_senders()
    set_removed(admin, person_id(admin, "bea"), :disable, true)

    tab = admin.open_tab("/setup/people")
    expect tab.texts(css("tbody tr:last-child > *"))
      == ["xan", "xan@example.com", "staff Invited", "", ""]
    expect joins_by(code)
  })
}

test "a link that's asked for by \"Forgot your password?\" ends with its invitation" {
  play(() => {
    (admin, bea) = (signed_in("admin"), joined("bea", :custodian))
    bea_id = person_id(admin, "bea")
    _ = invite(bea, "xan", :custodian)
    wait(11m)
    since = checkpoint()
    anonymous().send(Server.reset.send_link("xan@example.com"))
    code = mailed_code("xan", since)
    set_removed(admin, bea_id, :disable, true)
    expect not joins_by(code)
  })
}

test "an invitation can't be saved by disabling its account for a while" {
  play(() => {
    (admin, bea) = (signed_in("admin"), joined("bea", :custodian))
    bea_id = person_id(admin, "bea")
    _ = invite(bea, "xan", :custodian)
    bea.send(Server.people.set_disabled(person_id(bea, "xan"), true))
    set_removed(admin, bea_id, :demote, true)
    expect listed_names(admin) == ["Custodian", "bea"]
  })
}

test "an invitation that's sent or accepted just as its sender is removed is never left open" {
  removal = each(Removal.disable, Removal.demote)
  play(() => {
    (admin, bea) = (signed_in("admin"), joined("bea", :custodian))
    bea_id = person_id(admin, "bea")
    requests = [
      match removal {
        :disable => admin.new_call(Server.people.set_disabled(bea_id, true))
        :demote => admin.new_call(Server.people.set_role(bea_id, :staff))
      },
      anonymous().new_call(Server.reset.set_password(invite(bea, "xan", :custodian), "a-password")),
      bea.new_call(Server.people.invite("yu", "yu@example.com", :custodian)),
    ]
    statuses = simulate(only: [], () => tasks.map_index(3, i => requests[i].send().status()))
    expect statuses[0] == 200
    expect listed_names(admin).has("xan") == (statuses[1] == 200)
    expect admin.send(Server.people.list()).all(person => not person.is_invited)
  })
}

// ## Generated comings and goings

type Sender = bea | cy
type Guest = xan | yu | zoe

type Step =
  | invite(Sender, Guest, Role)
  | try_links(Guest)
  | withdraw(Guest)
  | set_removed(Sender, Removal, Bool)
  | restart

type Steps = List<Step> where 10 <= it.size <= 20

data Sent { sender: Sender, code: Text, is_accepted: Bool = false }

data Model {
  standing: Map<Guest, Sent> = Map(),
  mailed: List<(Guest, Text)> = [],  // every code, including those that have ended
  removals: List<(Sender, Removal)> = [],
}

fn take_step(edit model: Model, admin: TestClient, step: Step) {
  match step {
    :invite(sender, guest, role) => {
      if model.removals.any(((removed, _)) => removed == sender) { return }
      if model.standing.get(guest)?.is_accepted == true { return }
      code = invite(signed_in(sender.name), guest.name, role)
      model.standing[guest] = Sent { sender, code }
      model.mailed.push((guest, code))
    }
    :try_links(guest) => for (_, code) in model.mailed.filter(((to, _)) => to == guest) {
      if edit model.standing.get(guest) is some(sent)
          and sent.code == code
          and not sent.is_accepted {
        expect joins_by(code)
        sent.is_accepted = true
      } else {
        expect not joins_by(code)
      }
    }
    :withdraw(guest) => if model.standing.get(guest)?.is_accepted == false {
      admin.send(Server.people.withdraw(person_id(admin, guest.name)))
      _ = model.standing.swap_remove(guest)
    }
    :set_removed(sender, removal, is_removed) => {
      set_removed(admin, person_id(admin, sender.name), removal, is_removed)
      if is_removed {
        model.removals.push((sender, removal))
        model.standing.retain((_, sent) => sent.sender != sender or sent.is_accepted)
      } else {
        model.removals.retain(it => it != (sender, removal))
      }
    }
    :restart => {
      kill()
      start([])
    }
  }
}

fn check_people(model: Model, admin: TestClient) {
  everyone = admin.send(Server.people.list())
  for guest in Guest.all {
    listed = everyone.first_where(person => person.name == guest.name)
    expect listed?.is_invited == model.standing.get(guest).map(sent => not sent.is_accepted)
    expect listed?.inviter == model.standing.get(guest)?.sender.name
  }
}

test "a link works until it's used, replaced or withdrawn, or its sender is removed" (
  steps: Steps,
) {
  set_time_limit(2m)
  play(() => {
    admin = signed_in("admin")
    for sender in Sender.all { _ = joined(sender.name, :custodian) }
    var model = Model {}
    for step in steps + Guest.all.map(guest => Step.try_links(guest)) {
      take_step(edit model, admin, step)
      check_people(model, admin)
    }
  })
}
