// What becomes of an invitation when its sender stops being a custodian.
import server/scenarios { TestClient, anonymous, checkpoint }
import ./account { mailed_code, signed_in }
import ./main { play }
import ./people { invited }
import ./reset
import ./roles { Role }

with scenarios

// Returns the code in their link.
fn invite(sender: TestClient, name: Str, role: Role) -> Text {
  since = checkpoint()
  sender.send(Server.people.invite(name, "{name}@example.com", role))
  mailed_code(name, since)
}

fn joins_by(code: Text) -> Bool {
  anonymous().send(Server.reset.set_password(code, "a-password")) catch refusal {
    expect refusal.code == "bad-link"
    return false
  }

  true
}

fn listed_names(custodian: TestClient) -> List<Text> {
  custodian.send(Server.people.list()).map(person => person.name)
}

type Removal = disable | demote

fn set_removed(custodian: TestClient, id: Text, removal: Removal, is_removed: Bool) {
  match removal {
    :disable => custodian.send(Server.people.set_disabled(id, is_removed))
    :demote =>
      custodian.send(Server.people.set_role(id, if is_removed { :staff } else { :custodian }))
  }
}

test "a removed custodian's invitations end for good, and whoever has joined stays" {
  removal = each(Removal.disable, Removal.demote)
  play(() => {
    (admin, (bea, bea_id)) = (signed_in("admin"), invited("bea", :custodian))
    codes = [invite(bea, "xan", :custodian), invite(bea, "yu", :staff)]
    expect joins_by(invite(bea, "zoe", :staff))
    for is_removed in [true, false] {
      set_removed(admin, bea_id, removal, is_removed)
      for code in codes { expect not joins_by(code) }
      expect listed_names(admin) == ["Custodian", "bea", "zoe"]
      expect signed_in("zoe").send(Server.account.my_name()) == "zoe"
    }
  })
}
