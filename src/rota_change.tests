// What a clerk is offered after the shifts or the time zone have changed.
import calls { Edit }
import csv
import test_tabs { css }
import time { Date }
import server/scenarios { TestClient, wait }
import ../share/line { Count }
import ../share/shift { ShiftPlan }
import ./account { signed_in }
import ./board
import ./helpers {
  change_schedule, clerk, last_shift, move_depot, send_tally, set_shifts, slot, this_shift,
}
import ./main { play }
import ./report
import ./rota

with scenarios

test "new shift times leave a reported shift alone, and don't overlap it" {
  play(() => {
    (ann, admin) = (clerk("ann", 1), signed_in("admin"))
    send_tally(ann, last_shift, 40)
    move_depot(admin, "Etc/GMT-1")

    // Night ran from 22:00 to 06:00 UTC, so today's Early starts at 06:00 and not at 05:00.
    starts = ann.send(Server.report.sheet(none)).slots.map(it => time.time_of_day(it.shift.starts))
    expect starts.map(it => Int(it.hour)) == [6, 22, 13, 5]
    expect slot(ann, last_shift).own?.count == 40
  })
}

test "a new shift that surrounds a reported one keeps the part that's still being worked" {
  play(() => {
    (ann, admin) = (clerk("ann", 1), signed_in("admin"))
    send_tally(ann, this_shift, 40)
    wait(6h)
    set_shifts(admin, [ShiftPlan { id: 1, name: "Day", from: rota.hour(5), to: rota.hour(18) }])

    // It's 15:00, and Early ran from 06:00 to 14:00.
    day = slot(ann, "2027-03-01 Day")
    expect (day.shift.from, day.shift.to) == (rota.hour(14), rota.hour(18)) and day.is_on_now
  })
}

// Returns the day's shifts on a clerk's sheet, earliest first, each with any tally of theirs.
fn offered_on(client: TestClient, day: Str) -> List<Text> {
  slots = client.send(Server.report.sheet(Date.parse(day))).slots
  slots.reversed().filter(it => Date.parse(day) == it.shift.day).map(it => {
    (from, to) = ("{it.shift.from}", "{it.shift.to}")
    tally = if it.own is some(own) { " with {own.count}" } else { "" }
    "{it.shift.name} {from[..5]}-{to[..5]}{tally}"
  })
}

// Early, Late and Night become Early, Middle and Late.
fn rename_shifts(admin: TestClient) {
  change_schedule(admin, it => {
    it.plans[1].name = "Middle"
    it.plans[2].name = "Late"
  })
}

test "the night can still be reported after it's given a reported shift's name" {
  play(() => {
    ann = clerk("ann", 1)
    send_tally(ann, "2027-02-28 Late", 100)
    rename_shifts(signed_in("admin"))
    expect offered_on(ann, "2027-02-28")
      == ["Early 06:00-14:00", "Late 14:00-22:00 with 100", "Late 22:00-06:00"]

    // This goes to the later of the two.
    send_tally(ann, "2027-02-28 Late", 40)
    expect offered_on(ann, "2027-02-28")[1..]
      == ["Late 14:00-22:00 with 100", "Late 22:00-06:00 with 40"]
    expect csv.rows(ann.get("/shifts.csv").body, ',')[1..].map(row => row.join(",")) == [
      "2027-02-28,Late,Reporting gap,,100,-100,,100,,0,0,0,0",
      "2027-02-28,Late,Reporting gap,,40,-140,,140,,0,0,0,0",
    ]

    expect ann.send(Server.board.backlogs())[0].backlog.finished == 140
  })
}

test "two shifts with one name are told apart by their hours" with test_tabs {
  play(() => {
    (ann, late) = (clerk("ann", 1), "Sun Feb 28 · Late")
    send_tally(ann, "2027-02-28 Late", 100)
    rename_shifts(signed_in("admin"))
    tab = ann.open_tab("/report")
    tab.type("Parcels in {late} 22:00–06:00", "40")
    tab.click("Report {late} 22:00–06:00")
    expect tab.is_visible("Your tally for {late} 22:00–06:00 is saved.")
    expect tab.texts(css(".slot .about"))[1..3]
      == ["{late} 22:00–06:00 · Stage total 40", "{late} 14:00–22:00 · Stage total 100"]

    tab.visit("/shifts")
    expect tab.texts(css("tbody tr > :first-child"))
      == ["{late} 2027 · 22:00–06:00", "{late} 2027 · 14:00–22:00"]
  })
}

test "a longer shift that starts with a reported one keeps the afternoon" {
  play(() => {
    (ann, admin) = (clerk("ann", 1), signed_in("admin"))
    send_tally(ann, this_shift, 40)
    wait(6h)
    set_shifts(admin, [ShiftPlan { id: 1, name: "Day", from: rota.hour(6), to: rota.hour(18) }])
    expect offered_on(ann, "2027-03-01") == ["Early 06:00-14:00 with 40", "Day 14:00-18:00"]
    expect slot(ann, "2027-03-01 Day").is_on_now
  })
}

test "a new time zone doesn't offer a reported shift a second time" {
  play(() => {
    ann = clerk("ann", 1)
    send_tally(ann, "2027-02-28 Early", 100)
    move_depot(signed_in("admin"), "Asia/Tokyo")

    // Her Early ran from 15:00 to 23:00 in Tokyo.
    expect offered_on(ann, "2027-02-28")
      == ["Late 14:00-15:00", "Early 06:00-14:00 with 100", "Night 23:00-06:00"]
  })
}

test "a tally can still be corrected after the time zone is moved back into yesterday" {
  play(() => {
    (ann, admin) = (clerk("ann", 1), signed_in("admin"))
    send_tally(ann, this_shift, 4000)
    move_depot(admin, "Pacific/Honolulu")

    // It's 23:00 on Sunday there, and Monday's Early shift is still on.
    newest = copy ann.send(Server.report.sheet(none)).slots[0]
    expect newest.own?.count == 4000 and newest.is_on_now
    send_tally(ann, this_shift, 400)
    expect slot(ann, this_shift).stage_total == 400
  })
}

// These go from 11 hours behind UTC to 14 hours ahead.
const far_zones: List<Text> = [
  "Pacific/Pago_Pago", "America/New_York", "UTC", "Asia/Kolkata", "Pacific/Kiritimati",
]

type Hours = Int where 0 <= it < 24

test "however the time zone changes, a clerk finds each tally by asking for its day" (
  pause: Hours,
) {
  set_time_limit(2m)
  play(() => {
    (ann, admin) = (clerk("ann", 1), signed_in("admin"))
    for (from, to) in far_zones.flat_map(from => far_zones.map(to => (copy from, copy to))) {
      move_depot(admin, from)
      newest = copy ann.send(Server.report.sheet(none)).slots[0]
      _ = ann.send(Server.report.save(newest.shift, 1, Edit<Count?>.of(newest.own?.count, 7)))

      move_depot(admin, to)
      slots = ann.send(Server.report.sheet(newest.shift.day)).slots
      expect slots.any(it => it.shift == newest.shift and it.own?.count == 7)
      wait(1h * pause)
    }
  })
}

test "a tally is still on the sheet if the calendar goes back by two days" {
  // A shift starts at midnight on Tuesday in Kiritimati, when it's 23:00 on Sunday in Pago Pago.
  play(() => {
    (ann, admin) = (clerk("ann", 1), signed_in("admin"))
    set_shifts(admin, [ShiftPlan { id: 1, name: "Day", from: rota.hour(0), to: rota.hour(0) }])
    move_depot(admin, "Pacific/Kiritimati")
    wait(1h)
    send_tally(ann, "2027-03-02 Day", 7)
    move_depot(admin, "Pacific/Pago_Pago")
    expect ann.send(Server.report.sheet(none)).slots[0].own?.count == 7
  })
}
