import calls { Edit, Seen }
import json
import tasks
import test_tabs { BrowserTab, css }
import server/scenarios { TestClient, anonymous, kill, start, wait }
import ./account { signed_in }
import ./helpers {
  busy_depot, cancelling, change_schedule, clerk, last_shift, listed_in, move_depot, remove,
  removing, send_tally, slot, supervisor, this_shift, withdraw_from,
}
import ./main { play }
import ./people { invited }
import ./rota
import ./stages
import ./board

with scenarios

fn counts_in(staff: TestClient, month: Str) -> List<Int> {
  listed_in(staff, month).map(it => it.count)
}

fn totals_in(staff: TestClient, month: Str) -> List<List<Int>> {
  staff.send(Server.removals.list(YearMonth.parse(month))).totals.map(it => it.by_cause)
}

test "a month lists its shifts' removals, latest first, and adds up the uncancelled ones" {
  play(() => {
    sue = supervisor()
    expect counts_in(sue, "2027-03") == []
    remove(sue, last_shift, 2, 1)
    remove(sue, "2027-02-01 Early", 2, 2)
    remove(sue, "2027-01-31 Night", 2, 4)
    remove(sue, last_shift, 2, 8)
    remove(sue, this_shift, 2, 16)
    remove(sue, "2027-02-28 Late", 1, 32, cause: :not_found)
    remove(sue, last_shift, 3, 64, cause: :sent_back)
    remove(sue, "2026-02-10 Late", 3, 128)
    sue.send(cancelling(listed_in(sue, "2027-02")[1], "Typo"))

    expect sue.send(Server.removals.list(none)).removals.map(it => it.count) == [16]
    expect counts_in(sue, "2027-02") == [64, 8, 1, 32, 2] and counts_in(sue, "2027-01") == [4]
    expect totals_in(sue, "2027-02") == [[0, 0, 0, 32], [3, 0, 0, 0], [0, 64, 0, 0]]
    expect counts_in(sue, each("0000-01", "9999-12")) == []
  })
}

test "the current month is the depot's" {
  play(() => {
    sue = supervisor()
    move_depot(sue, "Pacific/Pago_Pago")
    expect "{sue.send(Server.removals.list(none)).month}" == "2027-02"
  })
}

test "a removal that makes no sense is refused, and saves nothing" {
  play(() => {
    sue = supervisor()
    early = slot(sue, this_shift).shift
    late = copy rota.round_the_clock.shifts_on(early.day)[1]
    for (shift, stage_id, why) in [
      (copy early, 0, "Choose a stage after Arrivals."),
      (copy early, 9, "That stage has been removed."),
      (late, 2, "That shift hasn't begun yet."),
      (Shift { ..early, name: "Dawn" }, 2, "The shifts have been changed. Choose one again."),
    ] {
      expect sue.send(Server.removals.record(shift, stage_id, 5, :seized, none)) fails e
        and e.message == why
    }

    expect sue.send(Server.removals.cancel(early.day.year_month(), 0, "Typo")) fails e
      and e.kind is :not_found
    expect counts_in(sue, "2027-03") == [] and not sue.send(Server.stages.is_order_fixed())
  })
}

test "the server itself refuses a count, a note or a reason that doesn't fit" {
  play(() => {
    sue = supervisor()
    shift = json.encode(slot(sue, this_shift).shift)
    for (count, note_size, status) in [
      (0, 1, 400), (1_000_001, 1, 400), (1, 201, 400), (1, 200, 200),
    ] {
      note = "x".repeat(note_size)
      body = "\{\"shift\":{shift},\"stage_id\":2,\"count\":{count},\"cause\":\"seized\",\"note\":\"{note}\"}"
      expect sue.post("/_calls/removals/record", body).status() == status
    }

    expect counts_in(sue, "2027-03") == [1]
    for (reason, status) in [(" ", 400), ("Typo", 200)] {
      body = "\{\"month\":\"2027-03\",\"number\":0,\"reason\":\"{reason}\"}"
      expect sue.post("/_calls/removals/cancel", body).status() == status
    }
  })
}

test "only a supervisor or an admin records, cancels or lists, even if they were its author" {
  play(() => {
    (admin, (sue, sue_id)) = (signed_in("admin"), invited("sue", :supervisor))
    remove(sue, this_shift, 2, 130)
    saved = listed_in(sue, "2027-03")[0]
    recording = removing(sue, this_shift, 2, 5)
    _ = admin.send(Server.people.set_role(sue_id, :clerk))
    for client in [clerk("cy", 2), signed_in("sue")] {
      expect client.send(recording) fails e and e.kind is :forbidden
      expect client.send(cancelling(saved, "Mine")) fails e and e.kind is :forbidden
      expect client.send(Server.removals.list(none)) fails e and e.kind is :forbidden
    }

    expect anonymous().send(Server.removals.list(none)) fails e and e.kind is :signed_out
    expect listed_in(admin, "2027-03") == [saved]
  })
}

test "when people record and cancel at once, each is saved, and only one cancellation" {
  play(() => {
    staff = [supervisor(), signed_in("admin")]
    remove(staff[0], this_shift, 2, 100)
    (saved, recording) = (listed_in(staff[0], "2027-03")[0], removing(staff[0], this_shift, 2, 7))
    statuses = simulate(only: [], () => tasks.map_index(4, i => {
      if i >= 2 { return staff[i % 2].post_call(recording).status() }
      staff[i].post_call(cancelling(saved, "Reason {i}")).status()
    }))

    expect statuses[..2].sorted() == [200, 400] and statuses[2..] == [200, 200]
    expect counts_in(staff[0], "2027-03") == [7, 7, 100]
      and totals_in(staff[0], "2027-03")[1][0] == 14
    expect listed_in(staff[0], "2027-03")[2].cancelled?.reason
      == "Reason {statuses.find(200) else -1}"
  })
}

test "a removal keeps its shift reported when its last tally goes, but doesn't keep it open" {
  play(() => {
    (sue, ann, old_shift) =
      (invited("sue", :supervisor, stage_id: 0).0, clerk("ann", 0), "2027-01-05 Late")
    send_tally(sue, old_shift, 9)
    remove(sue, old_shift, 1, 5)
    expect not slot(ann, old_shift).needs_supervisor
    withdraw_from(sue, old_shift)
    expect slot(ann, old_shift).is_reported and slot(ann, old_shift).needs_supervisor

    // Nor does cancelling it take away a shift that has a tally.
    send_tally(sue, old_shift, 9)
    sue.send(cancelling(listed_in(sue, "2027-01")[0], "Typo"))
    expect slot(ann, old_shift).is_reported and not slot(ann, old_shift).needs_supervisor
  })
}

test "a removal is listed under its stage's new name, and outlasts its stage and its shift" {
  play(() => {
    sue = supervisor()
    remove(sue, this_shift, 3, 5)
    _ = sue.send(Server.stages.rename(3, Edit.of("Release", "Exit")))
    expect listed_in(sue, "2027-03")[0].stage.name == "Exit"

    sue.send(cancelling(listed_in(sue, "2027-03")[0], "Typo"))
    sue.send(Server.stages.remove(Seen.of(Stage { id: 3, name: "Exit" })))
    change_schedule(sue, it => it.plans = it.plans[1..])
    kill()
    start([])
    expect listed_in(sue, "2027-03").map(it => "{it.shift.name} {it.stage.name}")
      == ["Early Release"]
  })
}

// ## The screen

const early_option = "Mon Mar 1 · Early 06:00–14:00"

fn fill_in(
  tab: BrowserTab,
  shift: Str,
  stage: Str,
  count: Str,
  cause: Str,
  day: Str = "2027-03-01",
) {
  tab.click("Record a removal")
  tab.type("Day", day)
  for (field, text) in [("Shift", shift), ("Stage", stage), ("Parcels", count), ("Cause", cause)] {
    tab.type(field, text)
  }
}

fn cancel_on(tab: BrowserTab, what: Str, reason: Str) {
  tab.click("Cancel {what}")
  tab.type("Reason", reason)
  tab.click("Cancel it")
}

fn rows_on(tab: BrowserTab) -> List<Text> { tab.texts(css(".removals tbody tr")) }
fn totals_on(tab: BrowserTab) -> List<Text> { tab.texts(css(".totals tbody tr")) }

test "the screen opens on this month, and lists each removal in its shift's month" with test_tabs {
  play(() => {
    (_, sue) = (busy_depot(), supervisor())
    tab = sue.open_tab("/")
    tab.click("Removals")
    expect rows_on(tab) == [] and tab.is_visible("There are none for this month's shifts.")
    fill_in(tab, "Sun Feb 28 · Late 14:00–22:00", "Document checks", "40", "Sent back")
    tab.type("Note (optional)", "No invoice")
    tab.click("Record")
    expect tab.is_visible("Removals in February 2027")
    fill_in(tab, early_option, "Release", "10", "Not found")
    tab.click("Record")
    fill_in(tab, "Sun Feb 28 · Night 22:00–06:00", "Declaration", "20", "Abandoned")
    tab.click("Record")
    expect sue.send(Server.board.backlogs()).map(it => it.backlog.size) == [160, 500, 120]

    tab.click("Removals")
    expect tab.is_visible("Totals for March 2027")
    expect rows_on(tab) == ["{early_option} Release 10 Not found sue Mar 1, 2027, 9:00 AM Cancel"]
    expect totals_on(tab)
      == ["Document checks 0 0 0 0 0", "Declaration 0 0 0 0 0", "Release 0 0 0 10 10"]
    tab.click("Earlier month")
    expect rows_on(tab) == [
      "Sun Feb 28 · Night 22:00–06:00 Declaration 20 Abandoned sue Mar 1, 2027, 9:00 AM Cancel",
      "Sun Feb 28 · Late 14:00–22:00 Document checks 40 Sent back No invoice sue Mar 1, 2027, 9:00 AM Cancel",
    ]

    expect totals_on(tab)
      == ["Document checks 0 40 0 0 40", "Declaration 0 0 20 0 20", "Release 0 0 0 0 0"]
    tab.click("Later month")
    expect tab.is_visible("Removals in March 2027")
  })
}

test "a cancelled removal counts for nothing, and an older screen can't cancel it again"
    with test_tabs {
  play(() => {
    (_, sue, admin) = (busy_depot(), supervisor(), signed_in("admin"))
    at_first = sue.send(Server.board.current(:day))
    remove(sue, this_shift, 3, 131)
    (older, what) = (sue.open_tab("/removals"), "131 Seized at Release in {early_option}")
    older.click("Cancel {what}")
    cancel_on(admin.open_tab("/removals"), what, "Typo")
    expect sue.send(Server.board.current(:day)) == at_first

    older.type("Reason", "Wrong")
    older.click("Cancel it")
    expect older.is_visible("Admin has already cancelled that removal.")
    kill()
    start([])
    tab = sue.open_tab("/removals")
    expect rows_on(tab) == [
      "{early_option} Release 131 Seized sue Mar 1, 2027, 9:00 AM Cancelled by Admin: Typo Mar 1, 2027, 9:00 AM",
    ]

    expect totals_on(tab)[2] == "Release 0 0 0 0 0"
    remove(sue, this_shift, 3, 130)
    expect sue.send(Server.board.backlogs())[2].backlog.standing is :clear
  })
}

test "the forms refuse a count, a note or a reason that doesn't fit" with test_tabs {
  play(() => {
    sue = supervisor()
    tab = sue.open_tab("/removals")
    fill_in(tab, early_option, "Release", each("0", "1000001"), "Seized")
    expect tab.texts(css("[name=stage_id] option"))[1..]
      == ["Document checks", "Declaration", "Release"]
    expect tab.texts(css("[name=starts] option"))[1] == early_option
    tab.type("Note (optional)", "é".repeat(201))
    tab.click("Record")
    expect tab.texts(css(".field-error"))
      == ["Enter a whole number from 1 to 1,000,000.", "Keep the note to 200 characters."]
    expect counts_in(sue, "2027-03") == []

    tab.type("Parcels", "1000000")
    tab.type("Note (optional)", "é".repeat(200))
    tab.click("Record")
    cancel_on(tab, "1,000,000 Seized at Release in {early_option}", " ")
    expect tab.is_visible("Give a reason, in up to 200 characters.")
    expect totals_in(sue, "2027-03")[2] == [1_000_000, 0, 0, 0]
  })
}

test "changing the day asks for the shift again, and keeps the rest" with test_tabs {
  play(() => {
    sue = supervisor()
    tab = sue.open_tab("/removals")
    fill_in(tab, early_option, "Release", "5", "Seized")
    tab.type("Day", "2027-02-10")
    tab.click("Record")
    expect tab.count(css(".field-error")) == 1 and not sue.send(Server.stages.is_order_fixed())
    tab.type("Shift", "Wed Feb 10 · Late 14:00–22:00")
    tab.click("Record")
    expect totals_in(sue, "2027-02")[2] == [5, 0, 0, 0]
  })
}

test "a month can be typed a key at a time, and a long one has pages" with test_tabs {
  play(() => {
    sue = supervisor()
    for count in 1..=26 { remove(sue, "2026-11-30 Night", 1, count) }
    tab = sue.open_tab("/removals")
    tab.focus("Month")
    for key in ["1", "1", "tab", "2", "0", "2", "6"] { tab.press(key) }
    expect tab.is_visible("Removals in November 2026") and rows_on(tab).size == 25
    expect totals_on(tab)[0] == "Document checks 351 0 0 0 351"
    tab.click("Next page")
    expect tab.texts(css(".removals tbody b")) == ["1"]
  })
}

test "a removal that's sent again is counted once" with test_tabs {
  play(() => {
    sue = supervisor()
    tab = sue.open_tab("/removals")
    fill_in(tab, early_option, "Release", "5", "Seized")
    tab.set_network(each(:lost_request(1), :lost_reply(1), :repeat(5s)))
    tab.click("Record")
    wait(45s)
    expect counts_in(sue, "2027-03") == [5] and tab.count(css("dialog")) == 0

    // The same again, on purpose, is another removal.
    tab.set_network(:ok)
    fill_in(tab, early_option, "Release", "5", "Seized")
    tab.click("Record")
    expect counts_in(sue, "2027-03") == [5, 5]
  })
}

test "a shift with only a removal is reported, until that's cancelled" with test_tabs {
  play(() => {
    (_, sue) = (busy_depot(), supervisor())
    wait(6h)
    remove(sue, "2027-03-01 Late", 2, 130, cause: :not_found)
    change_schedule(sue, it => {
      for edit plan in it.plans { plan.name = "Shift {plan.id}" }
    })

    tab = sue.open_tab("/shifts")
    expect tab.texts(css("tbody tr"))[0]
      == "Mon Mar 1 · Late 2027 · 14:00–22:00 On now No tally No tally 200 waiting No tally 130 removed 390 waiting No tally 130 waiting"

    wait(8h)
    tab.visit("/")
    expect tab.texts(css(".reminders li"))[0]
      == "No tally from Arrivals, Document checks, Declaration, and Release for Mon Mar 1 · Late."
    sue.send(cancelling(listed_in(sue, "2027-03")[0], "Found them"))
    tab.visit("/shifts")
    expect tab.texts(css("tbody a"))[0] == "Mon Mar 1 · Early"
  })
}

test "a clerk sees how many were removed, and nothing else about it" with test_tabs {
  play(() => {
    (cy, sue) = (copy busy_depot()[2], invited("susanna", :supervisor).0)
    sue.send(removing(sue, this_shift, 2, 130, note: "Case 4471"))
    (tab, starts) = (cy.open_tab("/"), slot(cy, this_shift).shift.starts)
    for address in ["/", "/shifts/{starts}", "/report"] {
      tab.visit(address)
      expect tab.texts(css(".pool.stage-2 :is(.size, .sum)"))
        == ["390 waiting", "1,000 in − 480 finished − 130 removed"]
      expect not ["Seized", "4471", "susanna"].any(secret => tab.screen().contains(secret))
    }

    expect tab.value("Parcels in Mon Mar 1 · Early") == "180" and not tab.is_visible("Removals")
    tab.visit("/removals")
    expect tab.texts(css("h1")) == ["You don't have permission to do that."]
  })
}

test "an old removal fixes the stages and opens nothing, and stays listed when they change"
    with test_tabs {
  play(() => {
    (sue, ann) = (supervisor(), clerk("ann", 0))
    (tab, shift) = (sue.open_tab("/removals"), "Tue Jan 5 · Late 14:00–22:00")
    fill_in(tab, shift, "Release", "5", "Abandoned", day: "2027-01-05")
    tab.click("Record")
    expect sue.send(Server.board.backlogs()).map(it => it.backlog.size) == [0, 0, -5]

    removing_release = Server.stages.remove(Seen.of(Stage { id: 3, name: "Release" }))
    for call in [Server.stages.add("X-ray"), Server.stages.move(1, none), copy removing_release] {
      expect sue.send(call) fails e and e.message.contains("order is fixed")
    }

    expect send_tally(ann, "2027-01-05 Late", 5) fails e
      and e.message.contains("more than 14 days old")
    cancel_on(tab, "5 Abandoned at Release in {shift}", "Typo")
    sue.send(removing_release)
    tab.visit("/removals")
    tab.type("Month", "2027-01")
    expect rows_on(tab).size == 1 and rows_on(tab)[0].starts_with("{shift} Release 5 Abandoned sue")
  })
}
