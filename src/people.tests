import calls { Seen }
import test_tabs { css }
import server/scenarios { TestClient, anonymous, checkpoint }
import ./account { mailed_code, signed_in }
import ./main { play }
import ./people
import ./reset
import ./roles { Role }
import ./stages

// Returns someone whom the admin has invited, and their account's id.
pub fn invited(name: Str, role: Role = :clerk, stage_id: Int? = none) -> (TestClient, Text) {
  (admin, since) = (signed_in("admin"), checkpoint())
  admin.send(Server.people.invite(name, "{name}@example.com", role, stage_id))
  anonymous().send(Server.reset.set_password(mailed_code(name, since), "a-password"))
  (signed_in(name), id_of(admin, name))
}

pub fn id_of(staff: TestClient, name: Str) -> Text {
  everyone = staff.send(Server.people.list())
  copy (everyone.first_where(it => it.email == "{name}@example.com") else panic("not listed")).id
}

test "an admin invites someone as a supervisor, demotes them, and disables them"
    with scenarios, test_tabs {
  play(() => {
    (office, since) = (signed_in("admin").open_tab("/"), checkpoint())
    office.click("Team")
    office.click("Invite someone")
    office.type("Their name", "ann")
    office.type("Their email", "ann@example.com")
    office.type("Their role", "supervisor")
    office.click("Invite")
    anonymous().send(Server.reset.set_password(mailed_code("ann", since), "a-password"))

    ann = signed_in("ann")
    expect ann.send(Server.people.list()).size == 2
    office.click("Account of ann")
    office.click("Make clerk")
    expect ann.send(Server.people.list()) fails e and e.kind is :forbidden
    office.click("Account of ann")
    office.click("Disable")
    expect ann.send(Server.people.list()) fails e and e.kind is :signed_out
  })
}

test "a supervisor can't give a role, or change their equals or an admin" with scenarios {
  play(() => {
    ((ann, _), _) = (invited("ann", :supervisor), invited("bo", :supervisor))
    inviting = Server.people.invite("cy", "cy@example.com", :supervisor)
    expect ann.send(inviting) fails e and e.kind is :forbidden
    for person in ann.send(Server.people.list()) {
      expect ann.send(Server.people.set_disabled(person.id, true)) fails e and e.kind is :forbidden
    }
  })
}

test "an admin can disable another, even the first, but not themselves" with scenarios {
  play(() => {
    ((ann, ann_id), first) = (invited("ann", :admin), signed_in("admin"))
    ann.send(Server.people.set_disabled(id_of(ann, "admin"), true))
    expect first.send(Server.people.list()) fails e and e.kind is :signed_out
    expect ann.send(Server.people.set_disabled(ann_id, true)) fails e and e.kind is :forbidden
  })
}

test "a supervisor assigns people, and is told which stages have nobody" with scenarios, test_tabs {
  play(() => {
    (sue, _) = invited("sue", :supervisor)
    tab = sue.open_tab("/people")
    tab.click("Invite someone")
    tab.type("Their name", "ann")
    tab.type("Their email", "ann@example.com")
    tab.type("Their stage", "Arrivals")
    tab.click("Invite")
    tab.type("Stage of sue", "Release")
    expect tab.texts(css(".alert")) == ["Nobody is assigned to Document checks and Declaration."]

    tab.type("Stage of ann", "No stage")
    expect sue.send(Server.people.list()).filter_map(person => person.stage_id) == [3]

    sue.send(Server.people.set_disabled(invited("bo", stage_id: 2).1, true))
    tab.reload()
    expect tab.texts(css(".alert"))
      == ["Nobody is assigned to Arrivals, Document checks, and Declaration."]
  })
}

test "nobody is left assigned to a stage that isn't there" with scenarios {
  play(() => {
    (admin, (ann, ann_id)) = (signed_in("admin"), invited("ann", stage_id: 3))
    removing = Server.stages.remove(Seen.of(admin.send(Server.stages.list())[2]))
    expect admin.send(removing) fails e and e.message.contains("People are assigned to Release")
    expect ann.send(Server.people.assign(ann_id, 1)) fails e and e.kind is :forbidden

    admin.send(Server.people.assign(ann_id, 1))
    admin.send(removing)
    expect admin.send(Server.people.assign(ann_id, 3)) fails e and e.message.contains("removed")
    expect admin.send(Server.people.assign("nobody", 1)) fails e and e.kind is :not_found
  })
}

test "a withdrawn invitation doesn't keep its stage from being removed" with scenarios {
  play(() => {
    admin = signed_in("admin")
    admin.send(Server.people.invite("ann", "ann@example.com", :clerk, stage_id: 3))
    admin.send(Server.people.withdraw(id_of(admin, "ann")))
    admin.send(Server.stages.remove(Seen.of(admin.send(Server.stages.list())[2])))
    expect admin.send(Server.stages.list()).size == 2
  })
}
