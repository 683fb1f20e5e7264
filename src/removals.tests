import calls { Edit, Seen }
import tasks
import server/scenarios { TestClient, anonymous, kill, start, wait }
import ./account { signed_in }
import ./helpers {
  cancelling, clerk, last_shift, listed_in, remove, removing, send_tally, slot, supervisor,
  this_shift, withdraw_from,
}
import ./main { play }
import ./people { invited }
import ./rota
import ./schedule
import ./stages

with scenarios

fn counts_in(staff: TestClient, month: Str) -> List<Int> {
  listed_in(staff, month).map(it => it.count)
}

fn totals_in(staff: TestClient, month: Str) -> List<List<Int>> {
  staff.send(Server.removals.list(YearMonth.parse(month))).totals.map(it => it.by_cause)
}

test "a month lists its shifts' removals, latest first, and adds up the uncancelled ones" {
  play(() => {
    sue = supervisor()
    expect counts_in(sue, "2027-03") == []
    remove(sue, last_shift, 2, 1)
    remove(sue, "2027-02-01 Early", 2, 2)
    remove(sue, "2027-01-31 Night", 2, 4)
    remove(sue, last_shift, 2, 8)
    remove(sue, this_shift, 2, 16)
    remove(sue, "2027-02-28 Late", 1, 32, cause: :not_found)
    remove(sue, last_shift, 3, 64, cause: :sent_back)
    remove(sue, "2026-02-10 Late", 3, 128)
    sue.send(cancelling(listed_in(sue, "2027-02")[1], "Typo"))

    expect sue.send(Server.removals.list(none)).removals.map(it => it.count) == [16]
    expect counts_in(sue, "2027-02") == [64, 8, 1, 32, 2] and counts_in(sue, "2027-01") == [4]
    expect totals_in(sue, "2027-02") == [[0, 0, 0, 32], [3, 0, 0, 0], [0, 64, 0, 0]]
    expect counts_in(sue, each("0000-01", "9999-12")) == []
  })
}

test "the current month is the depot's" {
  play(() => {
    sue = supervisor()
    seen = sue.send(Server.schedule.current())
    moved = schedule.Schedule { ..seen, zone_name: "Pacific/Pago_Pago" }
    _ = sue.send(Server.schedule.save(Edit.of(seen, moved)))
    expect "{sue.send(Server.removals.list(none)).month}" == "2027-02"
  })
}

test "a removal that makes no sense is refused, and saves nothing" {
  play(() => {
    sue = supervisor()
    early = slot(sue, this_shift).shift
    late = copy rota.round_the_clock.shifts_on(early.day)[1]
    for (shift, stage_id, why) in [
      (copy early, 0, "Choose a stage after Arrivals."),
      (copy early, 9, "That stage has been removed."),
      (late, 2, "That shift hasn't begun yet."),
      (Shift { ..early, name: "Dawn" }, 2, "The shifts have been changed. Choose one again."),
    ] {
      expect sue.send(Server.removals.record(shift, stage_id, 5, :seized, none)) fails e
        and e.message == why
    }

    expect sue.send(Server.removals.cancel(early.day, 0, "Typo")) fails e and e.kind is :not_found
    expect counts_in(sue, "2027-03") == [] and not sue.send(Server.stages.is_order_fixed())
  })
}

test "only a supervisor or an admin records, cancels or lists, even if they were its author" {
  play(() => {
    (admin, (sue, sue_id)) = (signed_in("admin"), invited("sue", :supervisor))
    remove(sue, this_shift, 2, 130)
    saved = listed_in(sue, "2027-03")[0]
    recording = removing(sue, this_shift, 2, 5)
    admin.send(Server.people.set_role(sue_id, :clerk))
    for client in [clerk("cy", 2), signed_in("sue")] {
      expect client.send(recording) fails e and e.kind is :forbidden
      expect client.send(cancelling(saved, "Mine")) fails e and e.kind is :forbidden
      expect client.send(Server.removals.list(none)) fails e and e.kind is :forbidden
    }

    expect anonymous().send(Server.removals.list(none)) fails e and e.kind is :signed_out
    expect listed_in(admin, "2027-03") == [saved]
  })
}

test "when people record and cancel at once, each is saved, and only one cancellation" {
  play(() => {
    staff = [supervisor(), signed_in("admin")]
    remove(staff[0], this_shift, 2, 100)
    (saved, recording) = (listed_in(staff[0], "2027-03")[0], removing(staff[0], this_shift, 2, 7))
    statuses = simulate(only: [], () => tasks.map_index(4, i => {
      if i >= 2 { return staff[i % 2].post_call(recording).status() }
      staff[i].post_call(cancelling(saved, "Reason {i}")).status()
    }))

    expect statuses[..2].sorted() == [200, 400] and statuses[2..] == [200, 200]
    expect counts_in(staff[0], "2027-03") == [7, 7, 100]
      and totals_in(staff[0], "2027-03")[1][0] == 14
    expect listed_in(staff[0], "2027-03")[2].cancelled?.reason
      == "Reason {statuses.find(200) else -1}"
  })
}

test "a removal keeps its shift reported when its last tally goes, but doesn't keep it open" {
  play(() => {
    (sue, ann, old_shift) =
      (invited("sue", :supervisor, stage_id: 0).0, clerk("ann", 0), "2027-01-05 Late")
    send_tally(sue, old_shift, 9)
    remove(sue, old_shift, 1, 5)
    expect not slot(ann, old_shift).needs_supervisor
    withdraw_from(sue, old_shift)
    expect slot(ann, old_shift).is_reported and slot(ann, old_shift).needs_supervisor

    // Nor does cancelling it take away a shift that has a tally.
    send_tally(sue, old_shift, 9)
    sue.send(cancelling(listed_in(sue, "2027-01")[0], "Typo"))
    expect slot(ann, old_shift).is_reported and not slot(ann, old_shift).needs_supervisor
  })
}

test "a removal is listed under its stage's new name, and outlasts its stage and its shift" {
  play(() => {
    sue = supervisor()
    remove(sue, this_shift, 3, 5)
    _ = sue.send(Server.stages.rename(3, Edit.of("Release", "Exit")))
    expect listed_in(sue, "2027-03")[0].stage.name == "Exit"

    sue.send(cancelling(listed_in(sue, "2027-03")[0], "Typo"))
    sue.send(Server.stages.remove(Seen.of(Stage { id: 3, name: "Exit" })))
    seen = sue.send(Server.schedule.current())
    _ = sue.send(Server.schedule.save(Edit.of(seen, schedule.Schedule {
      ..seen,
      plans: seen.plans[1..],
    })))

    kill()
    start([])
    expect listed_in(sue, "2027-03").map(it => "{it.shift.name} {it.stage.name}")
      == ["Early Release"]
  })
}
