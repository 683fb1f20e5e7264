// Which reports the server saves. The page's side is in report_screen.tests, withdrawal.tests and
// day_picker.tests, and new shift times are in rota_change.tests.
import tasks
import test_tabs { css }
import server/scenarios { TestClient, anonymous, becomes_true, kill, start, wait }
import ./account { signed_in }
import ./board
import ./helpers {
  clerk, last_shift, move_depot, reporting, send_tally, slot, this_shift, withdraw_from,
}
import ./main { play }
import ./people { id_of, invited }
import ./stages

with scenarios

test "a second report replaces the first, and colleagues' tallies add up" {
  play(() => {
    (ann, bo, cy) = (clerk("ann", 1), clerk("bo", 1), clerk("cy", 2))
    send_tally(ann, this_shift, 100)
    send_tally(bo, this_shift, 30)
    send_tally(cy, this_shift, 7)
    send_tally(ann, last_shift, 500)
    send_tally(ann, this_shift, 80)
    expect slot(ann, this_shift).own?.count == 80 and slot(ann, this_shift).stage_total == 110

    withdraw_from(bo, this_shift)
    expect slot(bo, this_shift).own is none and slot(bo, this_shift).stage_total == 80
    send_tally(ann, this_shift, 0)
    expect slot(bo, this_shift).stage_total == 0
    withdraw_from(ann, this_shift)
    expect slot(bo, this_shift).stage_total is none
  })
}

test "nobody reports for a stage that isn't theirs" {
  play(() => {
    (ann, (bo, _), admin) = (clerk("ann", 1), invited("bo"), signed_in("admin"))
    call = Server.report.save(slot(ann, this_shift).shift, 2, Edit.of(none, some(5)))
    expect ann.send(call) fails e and e.message.contains("You're assigned to Document checks")
    for unassigned in [bo, admin] {
      expect unassigned.send(call) fails e and e.message.contains("You aren't assigned")
    }

    expect anonymous().send(call) fails e and e.kind is :signed_out
  })
}

test "a clerk who is moved keeps their one tally, and can't change it from the new stage" {
  play(() => {
    (ann, admin) = (clerk("ann", 1), signed_in("admin"))
    send_tally(ann, this_shift, 100)
    from_old_screen = reporting(ann, last_shift, 40)
    admin.send(Server.people.assign(id_of(admin, "ann"), 2))

    expect ann.send(from_old_screen) fails e and e.message.contains("assigned to Declaration")
    expect send_tally(ann, this_shift, 5) fails e and e.message.contains("already reported")
    expect withdraw_from(ann, this_shift) fails e and e.kind is :forbidden
    expect slot(ann, this_shift).own?.stage.id == 1 and slot(ann, this_shift).own?.count == 100
  })
}

test "a shift has to be a real one that has begun" {
  play(() => {
    ann = clerk("ann", 1)
    early = slot(ann, this_shift).shift
    saving = Edit<Count?>.of(none, 5)
    day = early.day.plus_days(1) else never
    tomorrow = Shift { ..early, day, starts: early.starts + 24h, ends: early.ends + 24h }
    expect ann.send(Server.report.save(tomorrow, 1, saving)) fails e
      and e.message == "That shift hasn't begun yet."
    expect ann.send(Server.report.save(Shift { ..early, name: "Mine" }, 1, saving)) fails e
      and e.message == "The shifts have been changed. Choose yours again."

    send_tally(invited("sue", :supervisor, stage_id: 1).0, "2026-01-05 Late", 5)
    for edge in ["0000-01-01", "9999-12-31"] { _ = ann.send(Server.report.sheet(Date.parse(edge))) }
  })
}

// ## Old shifts

const needs_supervisor =
  "This shift is more than 14 days old, so a supervisor has to report it first."

test "a clerk can't be the first to report a shift that's more than 14 days old" {
  play(() => {
    ann = clerk("ann", 1)
    send_tally(ann, "2027-02-15 Early", 5)
    expect send_tally(ann, "2027-02-14 Night", 5) fails e and e.message == needs_supervisor
    expect send_tally(ann, "2026-03-01 Early", 500) fails e and e.message == needs_supervisor
    expect ann.send(Server.board.backlogs())[0].backlog.finished == 5
  })
}

test "the 14 days end at the depot's midnight, even on a screen that's open, but not for an admin" {
  play(() => {
    (ann, admin) = (clerk("ann", 1), invited("al", :admin, stage_id: 1).0)
    move_depot(admin, "Asia/Tokyo")
    from_old_screen = reporting(ann, "2027-02-15 Late", 7)

    // Midnight in Tokyo is at 15:00 UTC.
    wait(5h + 59m)
    send_tally(ann, "2027-02-15 Early", 5)
    wait(1m)
    expect ann.send(from_old_screen) fails e and e.message == needs_supervisor
    expect admin.send(from_old_screen) == 7
  })
}

test "when a report meets the withdrawal of an old shift's last tally, it's saved or refused" {
  play(() => {
    (ann, (sue, _)) = (clerk("ann", 1), invited("sue", :supervisor, stage_id: 0))
    send_tally(sue, "2027-01-05 Late", 50)
    (own, call) =
      (slot(sue, "2027-01-05 Late").own else never, reporting(ann, "2027-01-05 Late", 30))
    withdrawing = Server.report.withdraw(Seen.of(own))
    statuses = simulate(only: [], () => tasks.map_index(2, i => {
      if i == 0 { ann.post_call(call).status() } else { sue.post_call(withdrawing).status() }
    }))

    expect statuses == [200, 200] or statuses == [400, 200]
    expect slot(ann, "2027-01-05 Late").stage_total
      == if statuses[0] == 200 { some(30) } else { none }
  })
}

test "an old shift is open to clerks for just as long as it has a tally" {
  play(() => {
    (ann, (sue, _)) = (clerk("ann", 1), invited("sue", :supervisor, stage_id: 0))
    old_shift = "2027-01-05 Late"
    send_tally(sue, old_shift, 50)
    for count in [30, 35] { send_tally(ann, old_shift, count) }
    withdraw_from(sue, old_shift)
    send_tally(ann, old_shift, 36)
    expect slot(ann, old_shift).stage_total == 36
    withdraw_from(ann, old_shift)
    expect send_tally(ann, old_shift, 36) fails e and e.message == needs_supervisor
  })
}

test "a shift that's too old has no field, and says why, until a supervisor reports it"
    with test_tabs {
  play(() => {
    tab = clerk("ann", 1).open_tab("/report?day=2027-02-15")
    expect tab.count(css(".slot input")) == 3 and tab.is_visible("Parcels in Mon Feb 15 · Early")
    tab.click("Earlier shifts")
    expect tab.count(css(".slot input")) == 0
    expect tab.texts(css(".slot > p")) == List.filled(6, Text(needs_supervisor))

    send_tally(invited("sue", :supervisor, stage_id: 0).0, "2027-02-14 Night", 50)
    expect becomes_true(15s, () => tab.is_visible("Parcels in Sun Feb 14 · Night"))
    expect tab.count(css(".slot input")) == 1
  })
}

test "the largest tally, in the calendar's first shift, is saved and shown" with test_tabs {
  play(() => {
    (ann, admin) = (clerk("ann", 0), signed_in("admin"))
    move_depot(admin, each("UTC", "Asia/Tokyo", "Pacific/Pago_Pago"))
    send_tally(invited("sue", :supervisor, stage_id: 0).0, "0000-01-01 Early", 0)
    send_tally(ann, "0000-01-01 Early", 1_000_000)
    kill()
    start([])
    expect ann.open_tab("/").texts(css(".pool .size"))[0] == "1,000,000 waiting"
  })
}

// ## The day's limit

// Reports this many Early shifts, a day apart, going back from yesterday's.
fn report_old_shifts(client: TestClient, count: Int) {
  latest = slot(client, this_shift).shift
  for back in 1..=count {
    (day, ago) = (latest.day.plus_days(-back) else never, 24h * back)
    shift = Shift { ..latest, day, starts: latest.starts - ago, ends: latest.ends - ago }
    _ = client.send(Server.report.save(shift, 1, Edit<Count?>.of(none, 5)))
  }
}

test "a clerk can save 500 tallies in a day, and no more until the next" {
  set_time_limit(2m)
  play(() => {
    (ann, bo) = (clerk("ann", 1), clerk("bo", 1))
    report_old_shifts(invited("sue", :supervisor, stage_id: 1).0, 499)
    report_old_shifts(ann, 499)
    send_tally(ann, "2027-02-28 Early", 6)
    for shift in [this_shift, "2027-02-28 Early"] {
      expect send_tally(ann, shift, 7) fails e and e.message.contains("500 tallies today")
    }

    withdraw_from(ann, "2027-02-28 Early")
    expect send_tally(ann, this_shift, 7) fails e and e.message.contains("500 tallies today")
    send_tally(bo, this_shift, 30)
    wait(15h)
    send_tally(ann, this_shift, 7)
    expect slot(ann, this_shift).stage_total == 37
  })
}

test "a supervisor can type in any number of old tallies" {
  set_time_limit(2m)
  play(() => {
    (sue, _) = invited("sue", :supervisor, stage_id: 1)
    report_old_shifts(sue, 501)
    expect sue.send(Server.board.backlogs())[0].backlog.finished == 2505
  })
}

// ## People at once, and crashes

test "a tally from one device isn't overwritten or withdrawn from another that's behind" {
  play(() => {
    ann = clerk("ann", 1)
    send_tally(ann, this_shift, 10)
    (seen, late_save) = (slot(ann, this_shift).own else never, reporting(ann, this_shift, 11))
    send_tally(ann, this_shift, 90)
    expect ann.send(late_save) fails e and e.code == "changed_elsewhere"
    expect ann.send(Server.report.withdraw(Seen.of(seen))) fails e and e.code == "changed_elsewhere"
  })
}

test "clerks who report at the same moment are all counted, and still are after a restart" {
  play(() => {
    clerks = ["ann", "bo", "cy", "di"].map(name => clerk(name, 1))
    reports = List.filled_by(4, i => reporting(clerks[i], this_shift, 10.pow(i)))
    simulate(only: [], () => { _ = tasks.map_index(4, i => clerks[i].post_call(reports[i])) })
    kill()
    start([])
    expect slot(clerks[0], this_shift).stage_total == 1111
  })
}

test "of two devices that report one clerk's shift at once, just one is counted" {
  play(() => {
    ann = clerk("ann", 1)
    reports = [10, 300].map(count => reporting(ann, this_shift, count))
    saved = simulate(only: [], () => tasks.map_index(2, i => ann.post_call(reports[i]).status()))
    expect saved.sorted() == [200, 400]
    expect slot(ann, this_shift).stage_total == if saved[0] == 200 { 10 } else { 300 }
  })
}

test "a first tally that meets a change of the setup is counted where it was meant, or refused" {
  play(() => {
    (ann, admin) = (clerk("ann", 1), signed_in("admin"))
    (call, ann_id) = (reporting(ann, this_shift, 70), id_of(admin, "ann"))
    statuses = simulate(only: [], () => tasks.map_index(3, i => match i {
      0 => ann.post_call(call).status()
      1 => admin.post_call(Server.people.assign(ann_id, 2)).status()
      else => admin.post_call(Server.stages.move(1, none)).status()
    }))

    (is_saved, is_moved) = (statuses[0] == 200, statuses[2] == 200)
    expect (is_saved or statuses[0] == 403) and statuses[1] == 200
    expect is_moved or (is_saved and statuses[2] == 400)

    finished = if is_saved { 70 } else { 0 }
    expect ann.send(Server.board.backlogs()).map(it => (it.stage.id, it.backlog.finished))
      == if is_moved { [(2, 0), (3, 0), (1, finished)] } else { [(1, finished), (2, 0), (3, 0)] }
  })
}

test "a tally is counted once, even if the server crashes or its disk fails" {
  play(() => {
    ann = clerk("ann", 1)
    (same_call, call) = (ann.with_header("idempotency-key", "k1"), reporting(ann, this_shift, 70))
    _ = simulate(() => same_call.post_call(call))
    _ = same_call.send(call)
    expect slot(ann, this_shift).stage_total == 70
  })
}
