import test_tabs { css }
import server/scenarios { TestClient }
import ./account { signed_in }
import ./helpers { clerk, send_tally, this_shift, withdraw_from }
import ./main { play }
import ./people { invited }

fn stage_names(supervisor: TestClient) -> List<Text> {
  supervisor.send(Server.stages.list()).map(stage => Text(stage.name))
}

test "a supervisor adds, renames, moves and removes stages" with scenarios, test_tabs {
  play(() => {
    admin = signed_in("admin")
    tab = admin.open_tab("/setup")
    tab.type("New stage", "Inspection")
    tab.click("Add stage")
    tab.click("Rename Declaration")
    tab.type("Stage name", "Entry")
    tab.click("Save name")
    tab.click("Remove Document checks")
    tab.focus(css("[aria-label*=Inspection]:not(.ghost)"))
    for key in ["space", "arrowup", "space"] { tab.press(key) }
    expect stage_names(admin) == ["Entry", "Inspection", "Release"]
    expect tab.texts(css(".stage-row strong")) == ["Entry", "Inspection", "Release"]
  })
}

test "stages need different names, and there are from one to eight" with scenarios {
  play(() => {
    admin = signed_in("admin")
    for name in ["release", "Arrivals"] {
      expect admin.send(Server.stages.add(name)) fails e and e.message.contains("already has")
      expect admin.send(Server.stages.rename(1, Edit.of("Document checks", name))) fails e
        and e.message.contains("already has")
    }

    for number in 4..=8 { admin.send(Server.stages.add("Stage {number}")) }
    expect admin.send(Server.stages.add("Ninth")) fails e and e.message.contains("at most 8")

    all = admin.send(Server.stages.list())
    for stage in all[1..] { admin.send(Server.stages.remove(Seen.of(stage))) }
    expect admin.send(Server.stages.remove(Seen.of(all[0]))) fails e
      and e.message.contains("at least one")
  })
}

test "a screen that's out of date can't undo another supervisor's change" with scenarios {
  play(() => {
    (admin, (sue, _)) = (signed_in("admin"), invited("sue", :supervisor))
    seen = sue.send(Server.stages.list())
    _ = admin.send(Server.stages.rename(1, Edit.of("Document checks", "Papers")))
    admin.send(Server.stages.remove(Seen.of(seen[2])))

    expect sue.send(Server.stages.rename(1, Edit.of("Document checks", "Docs"))) fails _
    expect sue.send(Server.stages.remove(Seen.of(seen[0]))) fails _
    expect sue.send(Server.stages.move(1, 3)) fails e and e.message.contains("has been removed")
    expect stage_names(sue) == ["Papers", "Declaration"]
  })
}

test "while there's a tally, the stages can only be renamed" with scenarios {
  play(() => {
    (ann, admin) = (clerk("ann", 0), signed_in("admin"))
    send_tally(ann, this_shift, 1)
    release = Seen.of(Stage { id: 3, name: "Release" })
    for call in [
      Server.stages.add("X-ray"),
      Server.stages.move(3, 1),
      Server.stages.remove(release),
    ] {
      expect admin.send(call) fails e and e.message.contains("order is fixed")
    }

    _ = admin.send(Server.stages.rename(1, Edit.of("Document checks", "Papers")))
    withdraw_from(ann, this_shift)
    admin.send(Server.stages.add("X-ray"))
  })
}

test "once there's a tally, the page only offers to rename" with scenarios, test_tabs {
  play(() => {
    send_tally(clerk("ann", 0), this_shift, 1)
    tab = signed_in("admin").open_tab("/setup")
    expect tab.is_enabled("Rename Release")
    expect not tab.is_visible("Remove Release") and not tab.is_visible("Add stage")
  })
}
