import test_tabs { BrowserTab, css }
import server/scenarios { TestClient }
import ./account { signed_in }
import ./helpers {
  cancelling, clerk, last_shift, listed_in, removing, send_tally, slot, this_shift, withdraw_from,
}
import ./main { play }
import ./people { invited }

fn stage_names(supervisor: TestClient) -> List<Text> {
  supervisor.send(Server.stages.list()).map(stage => Text(stage.name))
}

test "a supervisor adds, renames, moves and removes stages" with scenarios, test_tabs {
  play(() => {
    admin = signed_in("admin")
    tab = admin.open_tab("/setup")
    tab.type("New stage", "Inspection")
    tab.click("Add stage")
    tab.click("Rename Declaration")
    tab.type("Stage name", "Entry")
    tab.click("Save name")
    tab.click("Remove Document checks")
    tab.focus(css("[aria-label*=Inspection]:not(.ghost)"))
    for key in ["space", "arrowup", "space"] { tab.press(key) }
    expect stage_names(admin) == ["Entry", "Inspection", "Release"]
    expect tab.texts(css(".stage-row strong")) == ["Entry", "Inspection", "Release"]
  })
}

test "stages need different names, and there are from one to eight" with scenarios {
  play(() => {
    admin = signed_in("admin")
    for name in ["release", "Arrivals"] {
      expect admin.send(Server.stages.add(name)) fails e and e.message.contains("already has")
      expect admin.send(Server.stages.rename(1, Edit.of("Document checks", name))) fails e
        and e.message.contains("already has")
    }

    for number in 4..=8 { admin.send(Server.stages.add("Stage {number}")) }
    expect admin.send(Server.stages.add("Ninth")) fails e and e.message.contains("at most 8")

    all = admin.send(Server.stages.list())
    for stage in all[1..] { admin.send(Server.stages.remove(Seen.of(stage))) }
    expect admin.send(Server.stages.remove(Seen.of(all[0]))) fails e
      and e.message.contains("at least one")
  })
}

test "a screen that's out of date can't undo another supervisor's change" with scenarios {
  play(() => {
    (admin, (sue, _)) = (signed_in("admin"), invited("sue", :supervisor))
    seen = sue.send(Server.stages.list())
    _ = admin.send(Server.stages.rename(1, Edit.of("Document checks", "Papers")))
    admin.send(Server.stages.remove(Seen.of(seen[2])))

    expect sue.send(Server.stages.rename(1, Edit.of("Document checks", "Docs"))) fails _
    expect sue.send(Server.stages.remove(Seen.of(seen[0]))) fails _
    expect sue.send(Server.stages.move(1, 3)) fails e and e.message.contains("has been removed")
    expect stage_names(sue) == ["Papers", "Declaration"]
  })
}

test "while there's a tally, the stages can only be renamed" with scenarios {
  play(() => {
    (ann, admin) = (clerk("ann", 0), signed_in("admin"))
    send_tally(ann, this_shift, 1)
    release = Seen.of(Stage { id: 3, name: "Release" })
    for call in [
      Server.stages.add("X-ray"),
      Server.stages.move(3, 1),
      Server.stages.remove(release),
    ] {
      expect admin.send(call) fails e and e.message.contains("order is fixed")
    }

    _ = admin.send(Server.stages.rename(1, Edit.of("Document checks", "Papers")))
    withdraw_from(ann, this_shift)
    admin.send(Server.stages.add("X-ray"))
  })
}

test "once there's a tally, the page only offers to rename" with scenarios, test_tabs {
  play(() => {
    send_tally(clerk("ann", 0), this_shift, 1)
    tab = signed_in("admin").open_tab("/setup")
    expect tab.is_enabled("Rename Release")
    expect not tab.is_visible("Remove Release") and not tab.is_visible("Add stage")
  })
}

// ## Long names

test "a long word as a stage's name leaves each screen no wider than a phone"
    with scenarios, test_tabs {
  set_time_limit(2m)
  play(() => {
    (sue, _) = invited("sue", :supervisor, stage_id: 1)
    name: StageName = "Einfuhrzollanmeldungsdokumentenkontrolle"
    _ = sue.send(Server.stages.rename(1, Edit.of("Document checks", name)))
    send_tally(clerk("ann", 0), this_shift, 900)
    send_tally(sue, this_shift, 100)
    (tab, starts) = (sue.open_tab("/"), slot(sue, this_shift).shift.starts)
    tab.resize(390, 800)
    expect tab.texts(css("h1")) == ["900 parcels waiting, with the most at {name}"]
    for address in [
      "/",
      "/report",
      "/shifts/{starts}",
      "/shifts",
      "/removals",
      "/people",
      "/setup",
    ] {
      tab.visit(address)
      expect (address, tab.overflows_horizontally(css("html"))) == (address, false)
    }
  })
}

test "a supervisor's links fit across a tablet" with scenarios, test_tabs {
  play(() => {
    tab = invited("susanna", :supervisor, stage_id: 1).0.open_tab("/removals")
    for width in [767, 768, 800, 1023, 1024] {
      tab.resize(width, 800)
      expect (width, tab.overflows_horizontally(css("html"))) == (width, false)
    }
  })
}

// Returns the kinds of box whose contents spill out or are cut off. A table's frame may scroll, and
// a row's menu button always reaches a little past its cell.
fn spills(tab: BrowserTab) -> List<Text> {
  boxes: List<Text> = [
    "html", "main", "h1", "h2", "p", "main li", "td:not(:has(button))", "form", ".alert", "dialog",
  ]
  boxes
    .filter(box => tab.is_visible(css(box)) and tab.overflows_horizontally(css(box)))
    .map(box => "{box} at {tab.address()}")
}

fn spills_on(tab: BrowserTab, addresses: [Text]) -> List<Text> {
  addresses.flat_map(address => {
    tab.visit(address)
    spills(tab)
  })
}

test "eight stages with the longest names fit every screen, notice and dialog"
    with scenarios, test_tabs {
  set_time_limit(5m)
  play(() => {
    (letters, width) = each(("W", 390), ("W", 1100), ("関", 390), ("WWWWWWWWWWWW ", 390))
    (sue, sue_id) = invited("sue", :supervisor, stage_id: 1)
    stem = letters.repeat(39 / letters.char_count())
    for stage in sue.send(Server.stages.list()) {
      _ = sue.send(
        Server.stages.rename(stage.id, Edit<StageName>.of(stage.name, "{stem}{stage.id}"))
      )
    }

    for id in 4..=8 { sue.send(Server.stages.add("{stem}{id}")) }
    tab = sue.open_tab("/setup")
    tab.resize(width, 800)
    var found = spills(tab)
    tab.click("Rename {stem}1")
    found += spills(tab)
    tab.visit("/people")
    tab.click("Invite someone")
    found += spills(tab)

    // These give the board its bars and a reminder, and then a gap.
    send_tally(clerk("ann", 0), last_shift, 900)
    starts = slot(sue, last_shift).shift.starts
    for count in [100, 1000] {
      send_tally(sue, last_shift, count)
      found += spills_on(tab, ["/", "/report", "/shifts/{starts}", "/shifts", "/people", "/setup"])
    }

    // The longest notes and reasons go with the longest names.
    for stage_id in [1, 8] {
      sue.send(removing(sue, last_shift, stage_id, 1_000_000, note: "W".repeat(200)))
    }

    sue.send(cancelling(listed_in(sue, "2027-02")[0], "W".repeat(200)))
    found += spills_on(tab, ["/", "/shifts/{starts}", "/shifts", "/removals?month=2027-02"])
    tab.click(css(".removals tbody button"))
    found += spills(tab)
    tab.click("Keep it")
    tab.click("Record a removal")
    tab.type("Stage", "{stem}8")
    found += spills(tab)
    tab.click("Close")

    // Someone who has moved is told which stage they reported for.
    sue.send(Server.people.assign(sue_id, 2))
    expect found + spills_on(tab, ["/report"]) == []
  })
}
