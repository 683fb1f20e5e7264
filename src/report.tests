import tasks
import server/scenarios { TestClient, anonymous, kill, start }
import ./account { signed_in }
import ./helpers { clerk, last_shift, reporting, send_tally, slot, this_shift }
import ./main { play }
import ./people { id_of, invited }
import ./schedule { Schedule }
import ./stages

with scenarios

fn withdraw_from(client: TestClient, shift: Str) {
  client.send(Server.report.withdraw(Seen.of(slot(client, shift).own else panic("no tally"))))
}

test "a second report replaces the first, and colleagues' tallies add up" {
  play(() => {
    (ann, bo, cy) = (clerk("ann", 1), clerk("bo", 1), clerk("cy", 2))
    send_tally(ann, this_shift, 100)
    send_tally(bo, this_shift, 30)
    send_tally(cy, this_shift, 7)
    send_tally(ann, last_shift, 500)
    send_tally(ann, this_shift, 80)
    expect slot(ann, this_shift).own?.count == 80 and slot(ann, this_shift).stage_total == 110

    withdraw_from(bo, this_shift)
    expect slot(bo, this_shift).own is none and slot(bo, this_shift).stage_total == 80
    send_tally(ann, this_shift, 0)
    expect slot(bo, this_shift).stage_total == 0
    withdraw_from(ann, this_shift)
    expect slot(bo, this_shift).stage_total is none
  })
}

test "nobody reports for a stage that isn't theirs" {
  play(() => {
    (ann, (bo, _), admin) = (clerk("ann", 1), invited("bo"), signed_in("admin"))
    call = Server.report.save(slot(ann, this_shift).shift, 2, Edit.of(none, some(5)))
    expect ann.send(call) fails e and e.message.contains("You're assigned to Document checks")
    for unassigned in [bo, admin] {
      expect unassigned.send(call) fails e and e.message.contains("You aren't assigned")
    }

    expect anonymous().send(call) fails e and e.kind is :signed_out
  })
}

test "a clerk who is moved keeps their one tally, and can't change it from the new stage" {
  play(() => {
    (ann, admin) = (clerk("ann", 1), signed_in("admin"))
    send_tally(ann, this_shift, 100)
    from_old_screen = reporting(ann, last_shift, 40)
    admin.send(Server.people.assign(id_of(admin, "ann"), 2))

    expect ann.send(from_old_screen) fails e and e.message.contains("assigned to Declaration")
    expect send_tally(ann, this_shift, 5) fails e and e.message.contains("already reported")
    expect withdraw_from(ann, this_shift) fails e and e.kind is :forbidden
    expect slot(ann, this_shift).own?.stage.id == 1 and slot(ann, this_shift).own?.count == 100
  })
}

test "a shift has to be a real one that has begun, however long ago" {
  play(() => {
    ann = clerk("ann", 1)
    early = slot(ann, this_shift).shift
    saving = Edit<Count?>.of(none, 5)
    day = early.day.plus_days(1) else never
    tomorrow = Shift { ..early, day, starts: early.starts + 24h, ends: early.ends + 24h }
    expect ann.send(Server.report.save(tomorrow, 1, saving)) fails e
      and e.message == "That shift hasn't begun yet."
    expect ann.send(Server.report.save(Shift { ..early, name: "Mine" }, 1, saving)) fails e
      and e.message.contains("Choose yours again")

    send_tally(ann, "2026-01-05 Late", 5)
    for edge in ["0000-01-01", "9999-12-31"] { _ = ann.send(Server.report.sheet(Date.parse(edge))) }
  })
}

test "a tally from one device isn't overwritten or withdrawn from another that's behind" {
  play(() => {
    ann = clerk("ann", 1)
    send_tally(ann, this_shift, 10)
    (seen, late_save) = (slot(ann, this_shift).own else never, reporting(ann, this_shift, 11))
    send_tally(ann, this_shift, 90)
    expect ann.send(late_save) fails e and e.code == "changed_elsewhere"
    expect ann.send(Server.report.withdraw(Seen.of(seen))) fails e and e.code == "changed_elsewhere"
  })
}

test "clerks who report at the same moment are all counted, and still are after a restart" {
  play(() => {
    clerks = ["ann", "bo", "cy", "di"].map(name => clerk(name, 1))
    reports = List.filled_by(4, i => reporting(clerks[i], this_shift, 10.pow(i)))
    simulate(only: [], () => { _ = tasks.map_index(4, i => clerks[i].post_call(reports[i])) })
    kill()
    start([])
    expect slot(clerks[0], this_shift).stage_total == 1111
  })
}

test "a tally is counted once, even if the server crashes or its disk fails" {
  play(() => {
    ann = clerk("ann", 1)
    (same_call, call) = (ann.with_header("idempotency-key", "k1"), reporting(ann, this_shift, 70))
    _ = simulate(() => same_call.post_call(call))
    _ = same_call.send(call)
    expect slot(ann, this_shift).stage_total == 70
  })
}

test "new shift times leave a reported shift alone, and don't overlap it" {
  play(() => {
    (ann, admin) = (clerk("ann", 1), signed_in("admin"))
    send_tally(ann, last_shift, 40)
    seen = admin.send(Server.schedule.current())
    _ = admin.send(Server.schedule.save(Edit.of(seen, Schedule { ..seen, zone_name: "Etc/GMT-1" })))

    // Night ran from 22:00 to 06:00 UTC, so today's Early starts at 06:00 and not at 05:00.
    starts = ann.send(Server.report.sheet(none)).slots.map(it => time.time_of_day(it.shift.starts))
    expect starts.map(it => Int(it.hour)) == [6, 22, 13, 5]
    expect slot(ann, last_shift).own?.count == 40
  })
}

test "while there's a tally, the stages can only be renamed" {
  play(() => {
    (ann, admin) = (clerk("ann", 0), signed_in("admin"))
    send_tally(ann, this_shift, 1)
    release = Seen.of(Stage { id: 3, name: "Release" })
    for call in [
      Server.stages.add("X-ray"),
      Server.stages.move(3, 1),
      Server.stages.remove(release),
    ] {
      expect admin.send(call) fails e and e.message.contains("order is fixed")
    }

    _ = admin.send(Server.stages.rename(1, Edit.of("Document checks", "Papers")))
    withdraw_from(ann, this_shift)
    admin.send(Server.stages.add("X-ray"))
  })
}
