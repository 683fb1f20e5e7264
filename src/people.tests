import calls { Seen }
import tasks
import test_tabs { BrowserTab, css }
import server/scenarios { TestClient, anonymous, becomes_true, checkpoint, kill, start, wait }
import ./account { mailed_code, signed_in }
import ./main { play }
import ./people
import ./reset
import ./roles { Role }
import ./stages

// Returns someone whom the admin has invited, and their account's id.
pub fn invited(name: Str, role: Role = :clerk, stage_id: Int? = none) -> (TestClient, Text) {
  admin = signed_in("admin")
  accept(send_invitation(admin, name, role, stage_id))
  (signed_in(name), id_of(admin, name))
}

// Returns the code in the link that's mailed.
fn send_invitation(sender: TestClient, name: Str, role: Role, stage_id: Int? = none) -> Text {
  since = checkpoint()
  sender.send(Server.people.invite(name, "{name}@example.com", role, stage_id))
  mailed_code(name, since)
}

fn accept(code: Str) {
  anonymous().send(Server.reset.set_password(code, "a-password"))
}

pub fn id_of(staff: TestClient, name: Str) -> Text {
  everyone = staff.send(Server.people.list())
  copy (everyone.first_where(it => it.email == "{name}@example.com") else panic("not listed")).id
}

test "an admin invites someone as a supervisor, demotes them, and disables them"
    with scenarios, test_tabs {
  play(() => {
    (office, since) = (signed_in("admin").open_tab("/"), checkpoint())
    office.click("Team")
    office.click("Invite someone")
    office.type("Their name", "ann")
    office.type("Their email", "ann@example.com")
    office.type("Their role", "supervisor")
    office.click("Invite")
    anonymous().send(Server.reset.set_password(mailed_code("ann", since), "a-password"))

    ann = signed_in("ann")
    expect ann.send(Server.people.list()).size == 2
    office.click("Account of ann")
    office.click("Make clerk")
    expect ann.send(Server.people.list()) fails e and e.kind is :forbidden
    office.click("Account of ann")
    office.click("Disable")
    expect ann.send(Server.people.list()) fails e and e.kind is :signed_out
  })
}

test "a supervisor can't give a role, or change their equals or an admin" with scenarios {
  play(() => {
    ((ann, _), _) = (invited("ann", :supervisor), invited("bo", :supervisor))
    inviting = Server.people.invite("cy", "cy@example.com", :supervisor)
    expect ann.send(inviting) fails e and e.kind is :forbidden
    for person in ann.send(Server.people.list()) {
      expect ann.send(Server.people.set_disabled(person.id, true)) fails e and e.kind is :forbidden
    }
  })
}

test "an admin can disable another, even the first, but not themselves" with scenarios {
  play(() => {
    ((ann, ann_id), first) = (invited("ann", :admin), signed_in("admin"))
    _ = ann.send(Server.people.set_disabled(id_of(ann, "admin"), true))
    expect first.send(Server.people.list()) fails e and e.kind is :signed_out
    expect ann.send(Server.people.set_disabled(ann_id, true)) fails e and e.kind is :forbidden
  })
}

test "a supervisor assigns people, and is told which stages have nobody" with scenarios, test_tabs {
  play(() => {
    (sue, _) = invited("sue", :supervisor)
    tab = sue.open_tab("/people")
    tab.click("Invite someone")
    tab.type("Their name", "ann")
    tab.type("Their email", "ann@example.com")
    tab.type("Their stage", "Arrivals")
    tab.click("Invite")
    tab.type("Stage of sue", "Release")
    expect tab.texts(css(".alert")) == ["Nobody is assigned to Document checks and Declaration."]

    tab.type("Stage of ann", "No stage")
    expect sue.send(Server.people.list()).filter_map(person => person.stage_id) == [3]

    _ = sue.send(Server.people.set_disabled(invited("bo", stage_id: 2).1, true))
    tab.reload()
    expect tab.texts(css(".alert"))
      == ["Nobody is assigned to Arrivals, Document checks, and Declaration."]
  })
}

test "nobody is left assigned to a stage that isn't there" with scenarios {
  play(() => {
    (admin, (ann, ann_id)) = (signed_in("admin"), invited("ann", stage_id: 3))
    removing = Server.stages.remove(Seen.of(admin.send(Server.stages.list())[2]))
    expect admin.send(removing) fails e and e.message.contains("People are assigned to Release")
    expect ann.send(Server.people.assign(ann_id, 1)) fails e and e.kind is :forbidden

    admin.send(Server.people.assign(ann_id, 1))
    admin.send(removing)
    expect admin.send(Server.people.assign(ann_id, 3)) fails e and e.message.contains("removed")
    expect admin.send(Server.people.assign("nobody", 1)) fails e and e.kind is :not_found
  })
}

test "a withdrawn invitation doesn't keep its stage from being removed" with scenarios {
  play(() => {
    admin = signed_in("admin")
    admin.send(Server.people.invite("ann", "ann@example.com", :clerk, stage_id: 3))
    admin.send(Server.people.withdraw(id_of(admin, "ann")))
    admin.send(Server.stages.remove(Seen.of(admin.send(Server.stages.list())[2])))
    expect admin.send(Server.stages.list()).size == 2
  })
}

fn still_invited(staff: TestClient) -> List<Text> {
  staff.send(Server.people.list()).filter(it => it.is_invited).map(it => copy it.name).sorted()
}

fn change_account(tab: BrowserTab, name: Str, choice: Str) {
  tab.click("Account of {name}")
  tab.click(choice)
}

test "disabling someone withdraws the invitations that they sent, for good"
    with scenarios, test_tabs {
  play(() => {
    (admin, al, sue) = (signed_in("admin"), invited("al", :admin).0, invited("sue", :supervisor).0)
    (eve, fay) = (send_invitation(al, "eve", :admin), send_invitation(al, "fay", :clerk, 3))
    accept(send_invitation(al, "gus", :clerk))
    hal = send_invitation(sue, "hal", :clerk)
    kill()
    start([])

    tab = admin.open_tab("/people")
    change_account(tab, "al", "Disable")
    expect accept(eve) fails e and e.code == "bad-link"
    expect tab.is_visible("2 invitations that al sent were withdrawn.")
    expect not tab.is_visible("Account of eve") and not tab.is_visible("Account of fay")

    change_account(tab, "al", "Enable")
    expect still_invited(admin) == ["hal"]
    for code in [eve, fay] { expect accept(code) fails e and e.code == "bad-link" }
    accept(hal)
    accept(send_invitation(admin, "eve", :clerk))
    for name in ["gus", "hal", "eve"] {
      expect signed_in(name).send(Server.account.me()).name == name
    }

    // Fay is no longer assigned to Release, so it can go.
    admin.send(Server.stages.remove(Seen.of(admin.send(Server.stages.list())[2])))
  })
}

test "demoting someone withdraws the invitations that they could no longer send"
    with scenarios, test_tabs {
  play(() => {
    (admin, al, sue) = (signed_in("admin"), invited("al", :admin).0, invited("sue", :supervisor).0)
    (eve, fay) = (send_invitation(al, "eve", :supervisor), send_invitation(al, "fay", :clerk))
    _ = send_invitation(al, "gus", :clerk)
    gus = send_invitation(sue, "gus", :clerk)

    tab = admin.open_tab("/people")
    for (role, left) in [("supervisor", "fay gus"), ("clerk", "gus")] {
      change_account(tab, "al", "Make {role}")
      expect still_invited(admin).join(" ") == left
      expect tab.is_visible("1 invitation that al sent was withdrawn.")
      wait(1m)
    }

    for code in [eve, fay] { expect accept(code) fails e and e.code == "bad-link" }
    accept(gus)

    // Nothing is said if none go.
    change_account(tab, "sue", "Disable")
    expect tab.is_visible("Disabled") and not tab.screen().contains("withdrawn")
  })
}

test "an expired invitation goes too, and so does one whose link was asked for again"
    with scenarios, test_tabs {
  play(() => {
    _ = send_invitation(invited("sue", :supervisor).0, "eve", :clerk)
    wait(192h)
    first_link = send_invitation(signed_in("sue"), "fay", :clerk)
    wait(10m)
    since = checkpoint()
    anonymous().send(Server.reset.send_link("fay@example.com"))
    second_link = mailed_code("fay", since)

    tab = signed_in("admin").open_tab("/people")
    change_account(tab, "sue", "Disable")
    expect tab.is_visible("2 invitations that sue sent were withdrawn.")
    expect tab.texts(css(".person small")) == ["admin@example.com", "sue@example.com"]
    for code in [first_link, second_link] { expect accept(code) fails e and e.code == "bad-link" }
  })
}

test "raising an invitation's role doesn't change whose it is" with scenarios {
  play(() => {
    (al, al_id) = invited("al", :admin)
    code = send_invitation(invited("sue", :supervisor).0, "eve", :clerk)
    _ = al.send(Server.people.set_role(id_of(al, "eve"), :admin))
    expect signed_in("admin").send(Server.people.set_disabled(al_id, true)) == 0
    accept(code)
    expect signed_in("eve").send(Server.account.me()).is_admin
  })
}

test "the count is right even if the reply is lost" with scenarios, test_tabs {
  play(() => {
    _ = send_invitation(invited("al", :admin).0, "eve", :admin)
    tab = signed_in("admin").open_tab("/people")
    tab.set_network(:lost_reply(1))
    change_account(tab, "al", "Disable")
    expect becomes_true(30s, () => tab.is_visible("1 invitation that al sent was withdrawn."))
  })
}

test "an invitation that's sent or accepted as its sender loses the right is never left open"
    with scenarios {
  play(() => {
    (admin, (al, al_id)) = (signed_in("admin"), invited("al", :admin))
    code = send_invitation(al, "eve", :admin)
    change =
      each(Server.people.set_disabled(al_id, true), Server.people.set_role(al_id, :supervisor))
    statuses = simulate(only: [], () => tasks.map_index(3, i => match i {
      0 => anonymous().post_call(Server.reset.set_password(code, "a-password")).status()
      1 => al.post_call(Server.people.invite("fay", "fay@example.com", :admin)).status()
      else => admin.post_call(change).status()
    }))

    expect statuses[0] is 200 | 400 and statuses[1] is 200 | 401 | 403 and statuses[2] == 200
    expect still_invited(admin) == []
    expect admin.send(Server.people.list()).any(it => it.name == "eve") == (statuses[0] == 200)
  })
}

// The rest of this file compares the server with a plain list of accounts, after each of some
// generated steps. Al starts as an admin and Sue as a supervisor, and the first admin makes every
// change to an account.
type Someone = al | sue | eve | fay

type Step =
  | invite(by: Someone, whom: Someone, role: Role)
  | accept(Someone)
  | withdraw(Someone)
  | set_role(Someone, Role)
  | disable(Someone)
  | enable(Someone)
  | restart

type Steps = List<Step> where it.size <= 16

// `sender` is none once they've accepted. `link` is the one code that should work for them.
data Account { role: Role, is_disabled: Bool = false, sender: Someone? = none, link: Text? = none }

// `mailed` has every code that has been sent.
type Team { admin: TestClient, accounts: Map<Someone, Account>, mailed: List<Text> = [] }

table could_give(sender: Role, given: Role) -> Bool {
  :admin      | _      => true
  :supervisor | :clerk => true
  _           | _      => false
}

fn Team.take_step(edit self, step: Step) {
  size_before = @accounts.size
  match step {
    :invite(by, whom, role) => @invite(by, whom, role)
    :accept(whom) => if edit @accounts.get(whom) is some(it) and it.link.take() is some(code) {
      accept(code)
      it.sender = none
    }
    :withdraw(whom) => if @accounts.get(whom)?.sender is not none {
      @admin.send(Server.people.withdraw(id_of(@admin, whom.name)))
      _ = @accounts.swap_remove(whom)
    }
    :set_role(whom, role) => if @accounts.has(whom) {
      was = @accounts[whom].role
      if was is :admin and role is :admin { return }
      told = @admin.send(Server.people.set_role(id_of(@admin, whom.name), role))
      @accounts[whom].role = role
      if role.rank() < was.rank() {
        @accounts.retain((_, it) => it.sender != whom or could_give(role, it.role))
      }

      expect told == size_before - @accounts.size
    }
    :disable(whom) => if @accounts.has(whom) {
      told = @admin.send(Server.people.set_disabled(id_of(@admin, whom.name), true))
      @accounts[whom] = Account { ..@accounts[whom], is_disabled: true, link: none }
      @accounts.retain((_, it) => it.sender != whom)
      expect told == size_before - @accounts.size
    }
    :enable(whom) => if @accounts.has(whom) {
      expect @admin.send(Server.people.set_disabled(id_of(@admin, whom.name), false)) == 0
      @accounts[whom].is_disabled = false
    }
    :restart => {
      kill()
      start([])
    }
  }
}

fn Team.invite(edit self, by: Someone, whom: Someone, role: Role) {
  sender = copy @accounts.get(by) else return
  if sender.is_disabled or sender.sender is not none { return }
  is_free = if @accounts.get(whom) is some(it) {
    it.sender is not none and not it.is_disabled and could_give(sender.role, it.role)
  } else {
    true
  }

  if not is_free or not could_give(sender.role, role) {
    expect send_invitation(signed_in(by.name), whom.name, role) fails _
    return
  }

  code = send_invitation(signed_in(by.name), whom.name, role)
  @mailed.push(code)
  @accounts[whom] = Account { role, sender: by, link: code }
}

fn compare_after_each(steps: [Step]) {
  play(() => {
    var team = Team { admin: signed_in("admin"), accounts: Map() }
    for (whom, role) in [(Someone.al, Role.admin), (:sue, :supervisor)] {
      _ = invited(whom.name, role)
      team.accounts[whom] = Account { role }
    }

    for step in [Step.invite(:al, :eve, :supervisor), :invite(:sue, :fay, :clerk)] + steps {
      team.take_step(step)
      listed = team.admin.send(Server.people.list())
      for whom in Someone.all {
        found = listed.first_where(it => it.name == whom.name)
        expect found.map(it => (it.role, it.is_disabled, it.is_invited))
          == team.accounts.get(whom).map(it => (it.role, it.is_disabled, it.sender is not none))
      }
    }

    for code in team.mailed {
      status = anonymous().post_call(Server.reset.set_password(code, "a-password")).status()
      expect status == if team.accounts.any((_, it) => it.link == code) { 200 } else { 400 }
    }
  })
}

test "an invitation lasts just until its sender is disabled, or demoted too far to send it" (
  steps: Steps,
) with scenarios {
  set_time_limit(2m)
  compare_after_each(steps)
}

test "that goes by the role that it has now, and by who sent it last" with scenarios {
  steps: List<Step> = each(
    [:set_role(:eve, :clerk), :set_role(:al, :supervisor)],
    [:invite(:al, :fay, :clerk), :set_role(:fay, :admin), :set_role(:al, :supervisor)],
    [:set_role(:fay, :admin), :set_role(:sue, :supervisor), :disable(:sue)],
    [
      :invite(:al, :eve, :admin), :set_role(:sue, :admin), :invite(:sue, :eve, :admin),
      :disable(:al),
    ],
    [:disable(:eve), :disable(:al), :enable(:al), :invite(:sue, :eve, :clerk)],
    [:accept(:eve), :invite(:eve, :fay, :clerk), :disable(:al), :disable(:sue), :disable(:eve)],
  )

  compare_after_each(steps)
}
