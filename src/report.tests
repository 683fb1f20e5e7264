import csv
import tasks
import test_tabs { BrowserTab, css }
import server/scenarios { TestClient, anonymous, becomes_true, kill, start, wait }
import ../share/shift { ShiftPlan }
import ./account { signed_in }
import ./board
import ./helpers {
  busy_depot, change_schedule, clerk, last_shift, move_depot, reporting, send_tally, set_shifts,
  slot, this_shift, withdraw_from,
}
import ./main { play }
import ./people { id_of, invited }
import ./rota
import ./stages

with scenarios

test "a second report replaces the first, and colleagues' tallies add up" {
  play(() => {
    (ann, bo, cy) = (clerk("ann", 1), clerk("bo", 1), clerk("cy", 2))
    send_tally(ann, this_shift, 100)
    send_tally(bo, this_shift, 30)
    send_tally(cy, this_shift, 7)
    send_tally(ann, last_shift, 500)
    send_tally(ann, this_shift, 80)
    expect slot(ann, this_shift).own?.count == 80 and slot(ann, this_shift).stage_total == 110

    withdraw_from(bo, this_shift)
    expect slot(bo, this_shift).own is none and slot(bo, this_shift).stage_total == 80
    send_tally(ann, this_shift, 0)
    expect slot(bo, this_shift).stage_total == 0
    withdraw_from(ann, this_shift)
    expect slot(bo, this_shift).stage_total is none
  })
}

test "nobody reports for a stage that isn't theirs" {
  play(() => {
    (ann, (bo, _), admin) = (clerk("ann", 1), invited("bo"), signed_in("admin"))
    call = Server.report.save(slot(ann, this_shift).shift, 2, Edit.of(none, some(5)))
    expect ann.send(call) fails e and e.message.contains("You're assigned to Document checks")
    for unassigned in [bo, admin] {
      expect unassigned.send(call) fails e and e.message.contains("You aren't assigned")
    }

    expect anonymous().send(call) fails e and e.kind is :signed_out
  })
}

test "a clerk who is moved keeps their one tally, and can't change it from the new stage" {
  play(() => {
    (ann, admin) = (clerk("ann", 1), signed_in("admin"))
    send_tally(ann, this_shift, 100)
    from_old_screen = reporting(ann, last_shift, 40)
    admin.send(Server.people.assign(id_of(admin, "ann"), 2))

    expect ann.send(from_old_screen) fails e and e.message.contains("assigned to Declaration")
    expect send_tally(ann, this_shift, 5) fails e and e.message.contains("already reported")
    expect withdraw_from(ann, this_shift) fails e and e.kind is :forbidden
    expect slot(ann, this_shift).own?.stage.id == 1 and slot(ann, this_shift).own?.count == 100
  })
}

test "a shift has to be a real one that has begun" {
  play(() => {
    ann = clerk("ann", 1)
    early = slot(ann, this_shift).shift
    saving = Edit<Count?>.of(none, 5)
    day = early.day.plus_days(1) else never
    tomorrow = Shift { ..early, day, starts: early.starts + 24h, ends: early.ends + 24h }
    expect ann.send(Server.report.save(tomorrow, 1, saving)) fails e
      and e.message == "That shift hasn't begun yet."
    expect ann.send(Server.report.save(Shift { ..early, name: "Mine" }, 1, saving)) fails e
      and e.message == "The shifts have been changed. Choose yours again."

    send_tally(invited("sue", :supervisor, stage_id: 1).0, "2026-01-05 Late", 5)
    for edge in ["0000-01-01", "9999-12-31"] { _ = ann.send(Server.report.sheet(Date.parse(edge))) }
  })
}

const needs_supervisor =
  "This shift is more than 14 days old, so a supervisor has to report it first."

test "a clerk can't be the first to report a shift that's more than 14 days old" {
  play(() => {
    ann = clerk("ann", 1)
    send_tally(ann, "2027-02-15 Early", 5)
    expect send_tally(ann, "2027-02-14 Night", 5) fails e and e.message == needs_supervisor
    expect send_tally(ann, "2026-03-01 Early", 500) fails e and e.message == needs_supervisor
    expect ann.send(Server.board.backlogs())[0].backlog.finished == 5
  })
}

test "the 14 days end at the depot's midnight, even on a screen that's open, but not for an admin" {
  play(() => {
    (ann, admin) = (clerk("ann", 1), invited("al", :admin, stage_id: 1).0)
    move_depot(admin, "Asia/Tokyo")
    from_old_screen = reporting(ann, "2027-02-15 Late", 7)

    // Midnight in Tokyo is at 15:00 UTC.
    wait(5h + 59m)
    send_tally(ann, "2027-02-15 Early", 5)
    wait(1m)
    expect ann.send(from_old_screen) fails e and e.message == needs_supervisor
    expect admin.send(from_old_screen) == 7
  })
}

test "when a report meets the withdrawal of an old shift's last tally, it's saved or refused" {
  play(() => {
    (ann, (sue, _)) = (clerk("ann", 1), invited("sue", :supervisor, stage_id: 0))
    send_tally(sue, "2027-01-05 Late", 50)
    (own, call) =
      (slot(sue, "2027-01-05 Late").own else never, reporting(ann, "2027-01-05 Late", 30))
    withdrawing = Server.report.withdraw(Seen.of(own))
    statuses = simulate(only: [], () => tasks.map_index(2, i => {
      if i == 0 { ann.post_call(call).status() } else { sue.post_call(withdrawing).status() }
    }))

    expect statuses == [200, 200] or statuses == [400, 200]
    expect slot(ann, "2027-01-05 Late").stage_total
      == if statuses[0] == 200 { some(30) } else { none }
  })
}

test "an old shift is open to clerks for just as long as it has a tally" {
  play(() => {
    (ann, (sue, _)) = (clerk("ann", 1), invited("sue", :supervisor, stage_id: 0))
    old_shift = "2027-01-05 Late"
    send_tally(sue, old_shift, 50)
    for count in [30, 35] { send_tally(ann, old_shift, count) }
    withdraw_from(sue, old_shift)
    send_tally(ann, old_shift, 36)
    expect slot(ann, old_shift).stage_total == 36
    withdraw_from(ann, old_shift)
    expect send_tally(ann, old_shift, 36) fails e and e.message == needs_supervisor
  })
}

test "the largest tally, in the calendar's first shift, is saved and shown" with test_tabs {
  play(() => {
    (ann, admin) = (clerk("ann", 0), signed_in("admin"))
    move_depot(admin, each("UTC", "Asia/Tokyo", "Pacific/Pago_Pago"))
    send_tally(invited("sue", :supervisor, stage_id: 0).0, "0000-01-01 Early", 0)
    send_tally(ann, "0000-01-01 Early", 1_000_000)
    kill()
    start([])
    expect ann.open_tab("/").texts(css(".pool .size"))[0] == "1,000,000 waiting"
  })
}

// Reports this many Early shifts, a day apart, going back from yesterday's.
fn report_old_shifts(client: TestClient, count: Int) {
  latest = slot(client, this_shift).shift
  for back in 1..=count {
    (day, ago) = (latest.day.plus_days(-back) else never, 24h * back)
    shift = Shift { ..latest, day, starts: latest.starts - ago, ends: latest.ends - ago }
    _ = client.send(Server.report.save(shift, 1, Edit<Count?>.of(none, 5)))
  }
}

test "a clerk can save 500 tallies in a day, and no more until the next" {
  set_time_limit(2m)
  play(() => {
    (ann, bo) = (clerk("ann", 1), clerk("bo", 1))
    report_old_shifts(invited("sue", :supervisor, stage_id: 1).0, 499)
    report_old_shifts(ann, 499)
    send_tally(ann, "2027-02-28 Early", 6)
    for shift in [this_shift, "2027-02-28 Early"] {
      expect send_tally(ann, shift, 7) fails e and e.message.contains("500 tallies today")
    }

    withdraw_from(ann, "2027-02-28 Early")
    expect send_tally(ann, this_shift, 7) fails e and e.message.contains("500 tallies today")
    send_tally(bo, this_shift, 30)
    wait(15h)
    send_tally(ann, this_shift, 7)
    expect slot(ann, this_shift).stage_total == 37
  })
}

test "a supervisor can type in any number of old tallies" {
  set_time_limit(2m)
  play(() => {
    (sue, _) = invited("sue", :supervisor, stage_id: 1)
    report_old_shifts(sue, 501)
    expect sue.send(Server.board.backlogs())[0].backlog.finished == 2505
  })
}

test "a tally from one device isn't overwritten or withdrawn from another that's behind" {
  play(() => {
    ann = clerk("ann", 1)
    send_tally(ann, this_shift, 10)
    (seen, late_save) = (slot(ann, this_shift).own else never, reporting(ann, this_shift, 11))
    send_tally(ann, this_shift, 90)
    expect ann.send(late_save) fails e and e.code == "changed_elsewhere"
    expect ann.send(Server.report.withdraw(Seen.of(seen))) fails e and e.code == "changed_elsewhere"
  })
}

test "clerks who report at the same moment are all counted, and still are after a restart" {
  play(() => {
    clerks = ["ann", "bo", "cy", "di"].map(name => clerk(name, 1))
    reports = List.filled_by(4, i => reporting(clerks[i], this_shift, 10.pow(i)))
    simulate(only: [], () => { _ = tasks.map_index(4, i => clerks[i].post_call(reports[i])) })
    kill()
    start([])
    expect slot(clerks[0], this_shift).stage_total == 1111
  })
}

test "of two devices that report one clerk's shift at once, just one is counted" {
  play(() => {
    ann = clerk("ann", 1)
    reports = [10, 300].map(count => reporting(ann, this_shift, count))
    saved = simulate(only: [], () => tasks.map_index(2, i => ann.post_call(reports[i]).status()))
    expect saved.sorted() == [200, 400]
    expect slot(ann, this_shift).stage_total == if saved[0] == 200 { 10 } else { 300 }
  })
}

test "a first tally that meets a change of the setup is counted where it was meant, or refused" {
  play(() => {
    (ann, admin) = (clerk("ann", 1), signed_in("admin"))
    (call, ann_id) = (reporting(ann, this_shift, 70), id_of(admin, "ann"))
    statuses = simulate(only: [], () => tasks.map_index(3, i => match i {
      0 => ann.post_call(call).status()
      1 => admin.post_call(Server.people.assign(ann_id, 2)).status()
      else => admin.post_call(Server.stages.move(1, none)).status()
    }))

    (is_saved, is_moved) = (statuses[0] == 200, statuses[2] == 200)
    expect (is_saved or statuses[0] == 403) and statuses[1] == 200
    expect is_moved or (is_saved and statuses[2] == 400)

    finished = if is_saved { 70 } else { 0 }
    expect ann.send(Server.board.backlogs()).map(it => (it.stage.id, it.backlog.finished))
      == if is_moved { [(2, 0), (3, 0), (1, finished)] } else { [(1, finished), (2, 0), (3, 0)] }
  })
}

test "a tally is counted once, even if the server crashes or its disk fails" {
  play(() => {
    ann = clerk("ann", 1)
    (same_call, call) = (ann.with_header("idempotency-key", "k1"), reporting(ann, this_shift, 70))
    _ = simulate(() => same_call.post_call(call))
    _ = same_call.send(call)
    expect slot(ann, this_shift).stage_total == 70
  })
}

test "new shift times leave a reported shift alone, and don't overlap it" {
  play(() => {
    (ann, admin) = (clerk("ann", 1), signed_in("admin"))
    send_tally(ann, last_shift, 40)
    move_depot(admin, "Etc/GMT-1")

    // Night ran from 22:00 to 06:00 UTC, so today's Early starts at 06:00 and not at 05:00.
    starts = ann.send(Server.report.sheet(none)).slots.map(it => time.time_of_day(it.shift.starts))
    expect starts.map(it => Int(it.hour)) == [6, 22, 13, 5]
    expect slot(ann, last_shift).own?.count == 40
  })
}

test "a new shift that surrounds a reported one keeps the part that's still being worked" {
  play(() => {
    (ann, admin) = (clerk("ann", 1), signed_in("admin"))
    send_tally(ann, this_shift, 40)
    wait(6h)
    set_shifts(admin, [ShiftPlan { id: 1, name: "Day", from: rota.hour(5), to: rota.hour(18) }])

    // It's 15:00, and Early ran from 06:00 to 14:00.
    day = slot(ann, "2027-03-01 Day")
    expect (day.shift.from, day.shift.to) == (rota.hour(14), rota.hour(18)) and day.is_on_now
  })
}

// Returns the day's shifts on a clerk's sheet, earliest first, each with any tally of theirs.
fn offered_on(client: TestClient, day: Str) -> List<Text> {
  slots = client.send(Server.report.sheet(Date.parse(day))).slots
  slots.reversed().filter(it => Date.parse(day) == it.shift.day).map(it => {
    (from, to) = ("{it.shift.from}", "{it.shift.to}")
    tally = if it.own is some(own) { " with {own.count}" } else { "" }
    "{it.shift.name} {from[..5]}-{to[..5]}{tally}"
  })
}

// Early, Late and Night become Early, Middle and Late.
fn rename_shifts(admin: TestClient) {
  change_schedule(admin, it => {
    it.plans[1].name = "Middle"
    it.plans[2].name = "Late"
  })
}

test "the night can still be reported after it's given a reported shift's name" {
  play(() => {
    ann = clerk("ann", 1)
    send_tally(ann, "2027-02-28 Late", 100)
    rename_shifts(signed_in("admin"))
    expect offered_on(ann, "2027-02-28")
      == ["Early 06:00-14:00", "Late 14:00-22:00 with 100", "Late 22:00-06:00"]

    // This goes to the later of the two.
    send_tally(ann, "2027-02-28 Late", 40)
    expect offered_on(ann, "2027-02-28")[1..]
      == ["Late 14:00-22:00 with 100", "Late 22:00-06:00 with 40"]
    expect csv.rows(ann.get("/shifts.csv").body, ',')[1..].map(row => row.join(",")) == [
      "2027-02-28,Late,Reporting gap,,100,-100,,100,,0,0,0,0",
      "2027-02-28,Late,Reporting gap,,40,-140,,140,,0,0,0,0",
    ]

    expect ann.send(Server.board.backlogs())[0].backlog.finished == 140
  })
}

test "a longer shift that starts with a reported one keeps the afternoon" {
  play(() => {
    (ann, admin) = (clerk("ann", 1), signed_in("admin"))
    send_tally(ann, this_shift, 40)
    wait(6h)
    set_shifts(admin, [ShiftPlan { id: 1, name: "Day", from: rota.hour(6), to: rota.hour(18) }])
    expect offered_on(ann, "2027-03-01") == ["Early 06:00-14:00 with 40", "Day 14:00-18:00"]
    expect slot(ann, "2027-03-01 Day").is_on_now
  })
}

test "a new time zone doesn't offer a reported shift a second time" {
  play(() => {
    ann = clerk("ann", 1)
    send_tally(ann, "2027-02-28 Early", 100)
    move_depot(signed_in("admin"), "Asia/Tokyo")

    // Her Early ran from 15:00 to 23:00 in Tokyo.
    expect offered_on(ann, "2027-02-28")
      == ["Late 14:00-15:00", "Early 06:00-14:00 with 100", "Night 23:00-06:00"]
  })
}

test "a tally can still be corrected after the time zone is moved back into yesterday" {
  play(() => {
    (ann, admin) = (clerk("ann", 1), signed_in("admin"))
    send_tally(ann, this_shift, 4000)
    move_depot(admin, "Pacific/Honolulu")

    // It's 23:00 on Sunday there, and Monday's Early shift is still on.
    newest = copy ann.send(Server.report.sheet(none)).slots[0]
    expect newest.own?.count == 4000 and newest.is_on_now
    send_tally(ann, this_shift, 400)
    expect slot(ann, this_shift).stage_total == 400
  })
}

// These go from 11 hours behind UTC to 14 hours ahead.
const far_zones: List<Text> = [
  "Pacific/Pago_Pago", "America/New_York", "UTC", "Asia/Kolkata", "Pacific/Kiritimati",
]

type Hours = Int where 0 <= it < 24

test "however the time zone changes, a clerk finds each tally by asking for its day" (
  pause: Hours,
) {
  set_time_limit(2m)
  play(() => {
    (ann, admin) = (clerk("ann", 1), signed_in("admin"))
    for (from, to) in far_zones.flat_map(from => far_zones.map(to => (copy from, copy to))) {
      move_depot(admin, from)
      newest = copy ann.send(Server.report.sheet(none)).slots[0]
      _ = ann.send(Server.report.save(newest.shift, 1, Edit<Count?>.of(newest.own?.count, 7)))

      move_depot(admin, to)
      slots = ann.send(Server.report.sheet(newest.shift.day)).slots
      expect slots.any(it => it.shift == newest.shift and it.own?.count == 7)
      wait(1h * pause)
    }
  })
}

test "a tally is still on the sheet if the calendar goes back by two days" {
  // A shift starts at midnight on Tuesday in Kiritimati, when it's 23:00 on Sunday in Pago Pago.
  play(() => {
    (ann, admin) = (clerk("ann", 1), signed_in("admin"))
    set_shifts(admin, [ShiftPlan { id: 1, name: "Day", from: rota.hour(0), to: rota.hour(0) }])
    move_depot(admin, "Pacific/Kiritimati")
    wait(1h)
    send_tally(ann, "2027-03-02 Day", 7)
    move_depot(admin, "Pacific/Pago_Pago")
    expect ann.send(Server.report.sheet(none)).slots[0].own?.count == 7
  })
}

test "while there's a tally, the stages can only be renamed" {
  play(() => {
    (ann, admin) = (clerk("ann", 0), signed_in("admin"))
    send_tally(ann, this_shift, 1)
    release = Seen.of(Stage { id: 3, name: "Release" })
    for call in [
      Server.stages.add("X-ray"),
      Server.stages.move(3, 1),
      Server.stages.remove(release),
    ] {
      expect admin.send(call) fails e and e.message.contains("order is fixed")
    }

    _ = admin.send(Server.stages.rename(1, Edit.of("Document checks", "Papers")))
    withdraw_from(ann, this_shift)
    admin.send(Server.stages.add("X-ray"))
  })
}

// ## Through the page

const early_title = "Mon Mar 1 · Early"

test "a clerk reports, replaces and withdraws a tally" with test_tabs {
  play(() => {
    send_tally(clerk("bo", 1), this_shift, 1000)
    send_tally(clerk("cy", 0), last_shift, 9)
    tab = clerk("ann", 1).open_tab("/report")
    expect tab.texts(css(".slot h2")) == [
      "Mon Mar 1 · Early On now",
      "Sun Feb 28 · Night Unreported",
      "Sun Feb 28 · Late",
      "Sun Feb 28 · Early",
    ]

    tab.type("Parcels in {early_title}", "120")
    tab.click("Report {early_title}")
    expect tab.is_visible("06:00–14:00 · Stage total 1,120")
    tab.type("Parcels in {early_title}", "90")
    tab.click("Replace {early_title}")
    expect tab.is_visible("06:00–14:00 · Stage total 1,090")
    tab.click("Withdraw {early_title}")
    tab.click("Withdraw it")
    expect tab.is_visible("06:00–14:00 · Stage total 1,000")
    expect tab.value("Parcels in {early_title}") == ""
  })
}

const early_field: Text = "Parcels in {early_title}"

test "withdrawing a tally empties its field, and the next report is saved at once" with test_tabs {
  play(() => {
    ann = copy busy_depot()[0]
    tab = ann.open_tab("/report")
    tab.type("Parcels in Sun Feb 28 · Night", "210")
    tab.type(early_field, "6000")
    tab.click("Replace {early_title}")
    tab.click("Change it")
    tab.click("Withdraw {early_title}")
    tab.click("Cancel")
    expect tab.value(early_field) == "6000"

    tab.click("Withdraw {early_title}")
    tab.click("Withdraw it")
    expect tab.value(early_field) == "" and tab.value("Parcels in Sun Feb 28 · Night") == "210"
    tab.type(early_field, "610")
    tab.click("Report {early_title}")
    expect ann.send(Server.board.backlogs())[0].backlog.size == 210

    tab.visit("/shifts/{slot(ann, this_shift).shift.starts}")
    expect tab.texts(css(".history div")) == [
      "ann reported 610 for Arrivals",
      "ann withdrew 600 for Arrivals",
      "ann reported 600 for Arrivals",
    ]
  })
}

// What a clerk may do in their tab, around a withdrawal.
type Doing =
  | type_count
  | type_slip
  | type_nonsense
  | erase
  | submit
  | reload
  | look_away
  | change_day

type Doings = List<Doing> where it.size <= 3
type Trouble = fine | lost_request | lost_reply | late_request | late_reply | never_answered

// This skips whatever the screen doesn't allow just now.
fn try_doing(tab: BrowserTab, doing: Doing) {
  may_type = tab.is_enabled(early_field)
  match doing {
    :type_count => if may_type { tab.type(early_field, "620") }
    :type_slip => if may_type { tab.type(early_field, "6000") }
    :type_nonsense => if may_type { tab.type(early_field, "lots") }
    :erase => if may_type { tab.type(early_field, "") }
    :submit => if may_type {
      tab.press_in(early_field, "enter")
      if tab.is_visible("Change it") { tab.click("Change it") }
    }
    :reload => tab.reload()
    :look_away => {
      tab.click("Board")
      tab.back()
    }
    :change_day => for button in ["Earlier shifts", "Report"] { tab.click(button) }
  }
}

fn report_after_withdrawing(before: [Doing], trouble: Trouble, meanwhile: [Doing]) {
  play(() => {
    ann = clerk("ann", 0)
    send_tally(ann, last_shift, 400)
    send_tally(ann, this_shift, 600)
    tab = ann.open_tab("/report")
    for doing in before { try_doing(tab, doing) }
    tab.click("Withdraw {early_title}")
    tab.set_network(match trouble {
      :fine => :ok
      :lost_request => :lost_request(1)
      :lost_reply => :lost_reply(1)
      :late_request => :late_request(5s)
      :late_reply => :late_reply(5s)
      :never_answered => :lost_reply(1000)
    })

    tab.click("Withdraw it")
    for doing in meanwhile { try_doing(tab, doing) }
    wait(1m)
    tab.set_network(:ok)
    wait(1m)
    if meanwhile.is_empty() { expect tab.value(early_field) == "" }

    tab.type(early_field, "610")
    tab.press_in(early_field, "enter")
    expect slot(ann, this_shift).own?.count == 610
  })
}

test "whatever a clerk did around their own withdrawal, their next report is saved" (
  before: Doings,
  trouble: Trouble,
  meanwhile: Doings,
) with test_tabs {
  set_time_limit(2m)
  report_after_withdrawing([Doing.type_slip] + before, trouble, meanwhile)
}

test "it's saved even if they reloaded, or tried to report, while that was on its way"
    with test_tabs {
  meanwhile: List<Doing> = each([:reload, :type_count], [:type_count, :submit], [:look_away])
  report_after_withdrawing([:type_slip], each(:late_request, :never_answered), meanwhile)
}

test "a withdrawal that fails leaves the typing, and a later one from elsewhere isn't taken for it"
    with test_tabs {
  play(() => {
    ann = clerk("ann", 0)
    send_tally(ann, this_shift, 600)
    tab = ann.open_tab("/report")
    tab.type(early_field, "620")
    tab.click("Withdraw {early_title}")
    tab.set_network(:offline)
    tab.click("Withdraw it")
    wait(1m)
    tab.set_network(:ok)
    withdraw_from(ann, this_shift)
    wait(1m)
    expect tab.value(early_field) == "620"
    tab.click("Report {early_title}")
    expect tab.is_visible("Keep mine") and slot(ann, this_shift).own is none
  })
}

test "a change from another device isn't overwritten by what was being typed" with test_tabs {
  play(() => {
    ann = copy busy_depot()[0]
    phone = ann.open_tab("/report")
    phone.type(early_field, "620")
    is_withdrawn = each(false, true)
    if is_withdrawn { withdraw_from(ann, this_shift) } else { send_tally(ann, this_shift, 650) }
    wait(1m)
    phone.click(if is_withdrawn { "Report {early_title}" } else { "Replace {early_title}" })
    expect phone.is_visible("Keep mine") and phone.is_visible("Use theirs")
    expect slot(ann, this_shift).own?.count == if is_withdrawn { none } else { 650 }
  })
}

test "two shifts with one name are told apart by their hours" with test_tabs {
  play(() => {
    (ann, late) = (clerk("ann", 1), "Sun Feb 28 · Late")
    send_tally(ann, "2027-02-28 Late", 100)
    rename_shifts(signed_in("admin"))
    tab = ann.open_tab("/report")
    tab.type("Parcels in {late} 22:00–06:00", "40")
    tab.click("Report {late} 22:00–06:00")
    expect tab.is_visible("Your tally for {late} 22:00–06:00 is saved.")
    expect tab.texts(css(".slot .about"))[1..3]
      == ["{late} 22:00–06:00 · Stage total 40", "{late} 14:00–22:00 · Stage total 100"]

    tab.visit("/shifts")
    expect tab.texts(css("tbody tr > :first-child"))
      == ["{late} 2027 · 22:00–06:00", "{late} 2027 · 14:00–22:00"]
  })
}

test "a shift that's too old has no field, and says why, until a supervisor reports it"
    with test_tabs {
  play(() => {
    tab = clerk("ann", 1).open_tab("/report?day=2027-02-15")
    expect tab.count(css(".slot input")) == 3 and tab.is_visible("Parcels in Mon Feb 15 · Early")
    tab.click("Earlier shifts")
    expect tab.count(css(".slot input")) == 0
    expect tab.texts(css(".slot > p")) == List.filled(6, Text(needs_supervisor))

    send_tally(invited("sue", :supervisor, stage_id: 0).0, "2027-02-14 Night", 50)
    expect becomes_true(15s, () => tab.is_visible("Parcels in Sun Feb 14 · Night"))
    expect tab.count(css(".slot input")) == 1
  })
}

test "a clerk sees at once what their tally does to the backlogs on either side" with test_tabs {
  play(() => {
    send_tally(clerk("cy", 0), this_shift, 100)
    tab = clerk("ann", 1).open_tab("/report")
    tab.type("Parcels in {early_title}", "600")
    tab.click("Report {early_title}")
    expect tab.texts(css(".pool h2")) == ["Document checks", "Declaration"]
    expect tab.texts(css(".pool .size")) == ["−500", "600 waiting"]
      and tab.is_visible("Reporting gap")
  })
}

test "a count that's out of range is explained, and stays in its field" with test_tabs {
  play(() => {
    (tab, typed) = (clerk("ann", 1).open_tab("/report"), each("-3", "1000001"))
    tab.type("Parcels in {early_title}", typed)
    tab.click("Report {early_title}")
    expect tab.is_visible("Enter a whole number from 0 to 1,000,000.")
    expect tab.value("Parcels in {early_title}") == typed
  })
}

test "a tally is saved once, whatever the network does" with test_tabs {
  play(() => {
    ann = clerk("ann", 1)
    tab = ann.open_tab("/report")
    tab.type("Parcels in {early_title}", "120")
    tab.set_network(each(:lost_request(1), :lost_reply(1), :repeat(5s)))
    tab.click("Report {early_title}")
    wait(45s)
    expect slot(ann, this_shift).stage_total == 120 and tab.is_enabled("Replace {early_title}")
  })
}

test "a clerk goes back to an earlier day, and a new shift appears by itself" with test_tabs {
  play(() => {
    tab = clerk("ann", 1).open_tab("/report")
    tab.click("Earlier shifts")
    expect tab.texts(css(".slot h2"))[5] == "Sat Feb 27 · Early"
    tab.type("Day", "2027-03-01")
    tab.hide()
    wait(5h)
    tab.show()
    expect tab.texts(css(".slot h2"))[0] == "Mon Mar 1 · Late On now"
  })
}

test "a clerk who is moved or taken off their stage is told so" with test_tabs {
  play(() => {
    (ann, admin) = (clerk("ann", 1), signed_in("admin"))
    send_tally(ann, this_shift, 100)
    tab = ann.open_tab("/report")
    admin.send(Server.people.assign(id_of(admin, "ann"), 2))
    expect becomes_true(15s, () => tab.is_visible("Report for Declaration"))
    expect tab.is_visible("You reported 100 for Document checks.")
    admin.send(Server.people.assign(id_of(admin, "ann"), none))
    expect becomes_true(15s, () => tab.has_text(css("main"), "You aren't assigned to a stage."))
  })
}

// The keys go to the month, the day and the year in turn.
fn type_day(tab: BrowserTab, day: Date) {
  tab.focus("Day")
  for digit in "{day.month.zero_pad(2)}{day.day.zero_pad(2)}{day.year}".chars {
    tab.press("{digit}")
    wait(200ms)
  }
}

test "a clerk who types a day in last December is given that day" with test_tabs {
  play(() => {
    tab = clerk("ann", 1).open_tab("/report")
    type_day(tab, Date { year: 2026, month: 12, day: 15 })
    expect tab.value("Day") == "2026-12-15"
    expect tab.texts(css(".slot h2"))[0] == "Tue Dec 15 · Night"
  })
}

test "whatever a date passes through as it's typed, the clerk is given the day that they typed"
    with test_tabs {
  set_time_limit(2m)
  play(() => {
    tab = clerk("ann", 1).open_tab("/report")
    tab.set_network(:late_reply(each(1ms, 300ms)), only: "report/sheet")

    // Each starts from the one before. On the way they're blank, in the future, and not a date.
    for text in ["2026-10-31", "2027-02-09", "2024-02-29", "2027-03-01", "2025-03-20"] {
      day = Date.parse(text) else never
      type_day(tab, day)
      tab.focus("Earlier shifts")
      wait(2s)
      expect tab.value("Day") == text
      expect tab.address() == if text == "2027-03-01" { "/report" } else { "/report?day={text}" }
    }
  })
}

test "the Day field goes back to the day that's shown, if it's left in the future" with test_tabs {
  play(() => {
    tab = clerk("ann", 1).open_tab("/report")
    tab.click("Earlier shifts")
    expect tab.value("Day") == "2027-02-28"
    tab.type("Day", "2027-06-01")
    tab.focus("Earlier shifts")
    expect tab.value("Day") == "2027-03-01" and tab.address() == "/report"
  })
}
