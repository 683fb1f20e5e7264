import test_tabs { BrowserTab, css }
import time { Date }
import server/scenarios { TestClient, anonymous, becomes_true, wait }
import ../share/line { arrivals, usual_stages }
import ./account { signed_in }
import ./helpers {
  busy_depot, clerk, supervisor, full_team, last_shift, remove, report_shift, send_tally,
  this_shift,
}
import ./ledger { ShiftFigures, StageFigures }
import ./main { play }
import ./people { invited }
import ./rota { round_the_clock }

with scenarios, test_tabs

fn standings(tab: BrowserTab) -> List<Text> { tab.texts(css(".pool .standing")) }

test "each card has its stage's backlog, and the shift that it's handling" {
  play(() => {
    tab = busy_depot()[0].open_tab("/")
    expect tab.texts(css("h1")) == ["850 parcels waiting, with the most at Declaration"]
    expect tab.texts(css(".pool h2")) == ["Document checks", "Declaration", "Release"]
    expect tab.texts(css(".pool .size")) == ["200 waiting", "520 waiting", "130 waiting"]
    expect tab.texts(css(".pool .sum"))
      == ["1,200 in − 1,000 finished", "1,000 in − 480 finished", "480 in − 350 finished"]

    // It's 09:00. Parcel 1,001 is two thirds of the way through Early's 600, so it came just after
    // 08:00. Parcel 481 is 0.4 through Night, at 01:13, and 351 is 7/8 through Late, at 21:01.
    expect standings(tab) == [
      "Oldest: under 1 h (up to 3 h) Handling arrivals of Mon Mar 1 · Early",
      "Oldest: about 8 h (3 h to 11 h) Handling arrivals of Sun Feb 28 · Night",
      "Oldest: about 12 h (11 h to 19 h) Handling arrivals of Sun Feb 28 · Late",
    ]
  })
}

test "waits grow as time passes, and the board stops asking for an old tally" {
  play(() => {
    team = busy_depot()
    expect team[0].open_tab("/").texts(css(".reminders li"))
      == ["No tally from Release for Sun Feb 28 · Night."]

    wait(40h)
    tab = team[0].open_tab("/")
    expect standings(tab)[2]
      == "Oldest: about 2 d 4 h (2 d 3 h to 2 d 11 h) Handling arrivals of Sun Feb 28 · Late"
    expect tab.count(css(".reminders li")) == 0
  })
}

test "a missing tally is asked for from the end of its shift for 24 hours, and 0 isn't missing" {
  shifts = round_the_clock.shifts_on(Date { year: 2027, month: 3, day: 1 })
  tallies: List<List<Size?>> = [[0, none, 0, none], [0, 0, 0, 0], [none, 0, 0, 0]]
  reported = List.filled_by(3, i => ShiftFigures {
    shift: shifts[i],
    stages: tallies[i].map(tally => StageFigures(tally)),
  })

  saved = Ledger { stages: [arrivals] + usual_stages, reported }
  (early, night) = ("Early: Document checks, Release", "Night: Arrivals")
  ends = shifts[0].ends
  expect reminders_at(saved, ends - 1m).is_empty()
  expect reminders_at(saved, ends) == [early]
  expect reminders_at(saved, ends + 24h - 1m) == [night, early]
  expect reminders_at(saved, ends + 24h) == [night]
}

fn reminders_at(saved: Ledger, now: Moment) -> List<Text> {
  Board(saved, "UTC", :day, now).unreported.map(it => {
    names = it.stages.map(stage => Text(stage.name)).join(", ")
    "{it.shift.name}: {names}"
  })
}

test "the board's time is the same all through a minute, on a clock that counts microseconds" {
  minute = Moment.from_seconds(1_803_891_600)
  now = Moment.checked_from_micros(minute.micros() + each(0, 225, 30_000_567, 59_999_999))
  expect to_the_minute(now else never) == minute
}

test "a negative backlog is a gap with no waiting time, until the tally is corrected" {
  play(() => {
    team = busy_depot()
    tab = team[0].open_tab("/")
    send_tally(team[2], last_shift, 2000)
    expect becomes_true(15s, () => tab.is_visible("The tallies don't add up"))
    expect tab.texts(css(".pool .size")) == ["200 waiting", "−1,280", "1,930 waiting"]
    expect standings(tab)[1]
      == "Reporting gap More went out than came in, so there's no waiting time."
    expect tab.texts(css(".alert.danger")) == [
      "Reporting gap. Declaration has finished 1,280 parcels more than Document checks has reported. A tally is missing or wrong. The gap opened in Sun Feb 28 · Night.",
    ]

    send_tally(team[2], last_shift, 200)
    expect becomes_true(15s, () => tab.count(css(".alert.danger")) == 0)
  })
}

test "a gap dates from when it last opened, and a stage that's clear has none" {
  play(() => {
    team = full_team()
    report_shift(team, "2027-02-28 Late", [0, 5, 5, 5])
    report_shift(team, last_shift, [5, 0, 0, 0])
    report_shift(team, this_shift, [0, 1, 1, 1])
    expect team[0].open_tab("/").texts(css(".alert.danger a")) == ["Mon Mar 1 · Early"]
  })
}

test "parcels that were never seen to arrive have no waiting time" {
  play(() => {
    team = full_team()
    report_shift(team, this_shift, [none, 50, 20, 20])
    tab = team[0].open_tab("/")
    expect tab.texts(css(".pool .standing b")) == ["Reporting gap", "Wait unknown", "Clear"]

    // The shift is still on, so Arrivals isn't late.
    expect tab.count(css(".reminders li")) == 0
  })
}

test "the headline names every stage in a tie, and none when all are clear" {
  play(() => {
    team = full_team()
    report_shift(team, this_shift, [10, 5, 5, 0])
    tab = team[0].open_tab("/")
    expect tab.is_visible("10 parcels waiting, with the most at Document checks and Release")
    report_shift(team, this_shift, [5, 5, 5, 5])
    expect becomes_true(15s, () => tab.is_visible("Every stage is clear"))
  })
}

test "an empty board says what to do first, and a visitor sees no board" {
  play(() => {
    expect signed_in("admin").open_tab("/").count(css(".first-steps li")) == 3
    expect clerk("ann", 0).open_tab("/").texts(css(".first-steps a")) == ["Report the first shift"]
    expect anonymous().send(Server.board.current(:day)) fails e and e.kind is :signed_out
  })
}

test "the example shows Declaration falling behind, and saves nothing" {
  play(() => {
    tab = clerk("ann", 0).open_tab("/")
    tab.click("See an example")
    expect tab.has_text(css("h1"), "with the most at Declaration")
    expect tab.count(css(".alert")) == 0 and tab.count(css(".wait-line")) == 3
    tab.click("Back to your board")
    expect tab.is_visible("No tallies yet")
  })
}

test "each shift's arrivals are shared among the stages, unless there's a gap" {
  play(() => {
    team = busy_depot()
    tab = team[0].open_tab("/")
    expect tab.texts(css(".batch")) == [
      "Sun Feb 28 · Late 400 arrived 50 at Release 350 cleared",
      "Sun Feb 28 · Night 200 arrived 120 at Declaration 80 at Release",
      "Mon Mar 1 · Early 600 arrived 200 at Document checks 400 at Declaration",
    ]

    send_tally(team[3], last_shift, 50)
    expect becomes_true(15s, () => tab.count(css(".batch")) == 2)
    send_tally(team[3], last_shift, 131)
    expect becomes_true(15s, () => tab.count(css(".batch")) == 0)
  })
}

test "a long list of arrivals shows the oldest, and the rest on request" {
  play(() => {
    ann = invited("ann", :supervisor, stage_id: 0).0
    for day in 10..20 { send_tally(ann, "2027-02-{day} Early", 5) }
    tab = ann.open_tab("/")
    expect tab.count(css(".batch")) == 8 and tab.texts(css(".batch b"))[0] == "Wed Feb 10 · Early"
    expect tab.is_visible("Nothing was reported in this time.")
    tab.click("Show all 10 shifts")
    expect tab.count(css(".batch")) == 10
  })
}

// ## The chart

test "the chart draws the running totals, and a line for each wait" {
  play(() => {
    tab = busy_depot()[0].open_tab("/")

    // It covers the 19 hours since 14:00, and goes from 0 up to 1,200.
    expect tab.texts(css(".y-tick")) == ["0", "200", "400", "600", "800", "1,000", "1,200"]
    expect tab.texts(css(".x-tick")) == ["Late 14:00", "Night 22:00", "Early 06:00"]
    expect tab.attribute(css(".curve.stage-0"), "points")
      == "0.00,100.00 42.11,66.67 84.21,50.00 100.00,0.00"
    expect tab.attribute(css(".curve.stage-3"), "points")
      == "0.00,100.00 42.11,95.83 84.21,95.83 100.00,70.83"
    expect tab.texts(css(".wait-line > span")) == ["under 1 h", "about 8 h", "about 12 h"]

    // Parcel 481 came at 01:13, which is 59% of the way along.
    style = tab.attribute(css(".wait-line.stage-2"), "style") else ""
    expect style.contains("top: 60%") and style.contains("left: 59.0")

    // This goes up to 1,000, and the backlogs came to 350, 550 and 850.
    tab.click("Backlogs only")
    expect tab.attribute(css(".curve.stage-0"), "points")
      == "0.00,100.00 42.11,65.00 84.21,45.00 100.00,15.00"
  })
}

test "the longest wait keeps its label, however close the lines are" {
  play(() => {
    team = busy_depot()
    tab = team[0].open_tab("/?span=three_days")
    expect tab.texts(css(".wait-line.stage-3 > span")) == ["about 12 h"]

    // These leave the waits as they are, and squeeze Declaration's line up against Release's.
    report_shift(team, "2027-02-28 Early", [5000, 5000, 5000, 5000])
    tab.reload()
    expect tab.texts(css(".wait-line > span")) == ["under 1 h", "about 12 h"]
    report_shift(team, "2027-02-28 Early", [90_000, 90_000, 90_000, 90_000])
    tab.reload()
    expect tab.texts(css(".wait-line > span")) == ["about 12 h"]
  })
}

test "of two waits that are the same, one is labelled" {
  play(() => {
    team = full_team()

    // In a shift's first minute, nothing has waited yet.
    wait(5h)
    report_shift(team, "2027-03-01 Late", [100, 1, 0, 0])
    tab = team[0].open_tab("/")
    expect tab.count(css(".wait-line")) == 2 and tab.count(css(".wait-line > span")) == 1
  })
}

test "the readout follows the slider and the pointer" {
  play(() => {
    tab = busy_depot()[0].open_tab("/")
    expect tab.texts(css(".readout > div")) == ["So far in Mon Mar 1 · Early"]
    tab.type("Shift to read", "1")
    expect tab.texts(css(".readout > div")) == ["At the end of Sun Feb 28 · Night"]
    expect tab.texts(css(".readout li")) == [
      "Arrivals 600 arrived in all",
      "Document checks 550 finished in all 50 waiting",
      "Declaration 300 finished in all 250 waiting",
      "Release 50 finished in all 250 waiting",
    ]

    tab.hover(css(".plot > :nth-last-child(3)"))
    expect tab.texts(css(".readout h3")) == ["Sun Feb 28 · Late"]
  })
}

test "a shorter period draws fewer shifts, and leaves the backlogs as they are" {
  play(() => {
    team = busy_depot()
    report_shift(team, "2027-02-26 Late", [70, 0, 0, 0])
    tab = team[0].open_tab("/")
    expect tab.count(css(".column")) == 4
    expect tab.texts(css(".x-tick")) == ["Sat Feb 27", "Sun Feb 28", "Mon Mar 1"]
    tab.click("24 hours")
    expect tab.count(css(".column")) == 3 and tab.texts(css(".pool .size"))[0] == "270 waiting"
  })
}

test "the bands lie between their curves, and only a gap is red" {
  play(() => {
    team = full_team()
    report_shift(team, this_shift, [100, 60, 80, 20])
    tab = team[0].open_tab("/")
    outline = css(".backlog.stage-1")
    expect tab.attribute(outline, "points") == "0.00,100.00 100.00,0.00 100.00,40.00 0.00,100.00"
    expect tab.attribute(css(".backlog.stage-2"), "points") == ""
    expect tab.attribute(css("polygon.gap:not([points=''])"), "points")
      == "0.00,100.00 100.00,20.00 100.00,40.00 0.00,100.00"
  })
}

test "the tanks and the bars are drawn to scale" {
  play(() => {
    tab = busy_depot()[0].open_tab("/")
    tanks = tab.bounding_boxes(css(".tank > div")).map(box => box.height)
    expect percents_of(tanks[1], tanks) == [38, 100, 25]

    // The last shift's 600 parcels fill the whole width.
    parts = tab.bounding_boxes(css(".bar > span")).map(box => box.width)
    expect percents_of(parts[4] + parts[5], parts) == [8, 58, 20, 13, 33, 67]
  })
}

fn percents_of(whole: F64, parts: [F64]) -> List<Int> {
  parts.map(part => (100.0 * part / whole).round().to_int() else -1)
}

// ## Removals

test "removed parcels leave their stage's backlog and its band, and don't reach the next" {
  play(() => {
    (team, sue) = (busy_depot(), supervisor())
    remove(sue, this_shift, 2, 100)
    remove(sue, this_shift, 2, 30, cause: :abandoned)
    tab = team[0].open_tab("/")
    expect tab.texts(css("h1")) == ["720 parcels waiting, with the most at Declaration"]
    expect tab.texts(css(".pool .size")) == ["200 waiting", "390 waiting", "130 waiting"]
    expect tab.texts(css(".pool .sum"))[1..]
      == ["1,000 in − 480 finished − 130 removed", "480 in − 350 finished"]
    expect tab.texts(css(".readout li"))[2..] == [
      "Declaration 480 finished in all 130 removed in all 390 waiting",
      "Release 350 finished in all 130 waiting",
    ]

    expect last_bands(tab, 1200) == [200, 390, 130]
    tab.click("Backlogs only")
    expect tab.texts(css(".y-tick")).last() == "800" and last_bands(tab, 800) == [200, 390, 130]
  })
}

test "a removal from before the chart's period is in its opening and its readout" {
  play(() => {
    team = busy_depot()
    report_shift(team, "2027-02-26 Late", [100, 100, 40, 40])
    remove(supervisor(), "2027-02-26 Late", 2, 60)
    tab = team[0].open_tab("/")
    tab.click("24 hours")
    expect tab.count(css(".column")) == 3
    expect tab.texts(css(".readout li"))[2]
      == "Declaration 520 finished in all 60 removed in all 520 waiting"

    // Each curve begins at 100, on a scale from 0 to 1,400.
    expect tab.texts(css(".y-tick")).first() == "0" and tab.texts(css(".y-tick")).last() == "1,400"
    for position in 0..4 {
      points = tab.attribute(css(".curve.stage-{position}"), "points") else ""
      expect points.starts_with("0.00,92.86 ")
    }
  })
}

// Measures the bands at the right edge of a chart that goes from 0 to `top`.
fn last_bands(tab: BrowserTab, top: Int) -> List<Int> {
  ends = List.filled_by(4, position => {
    points = tab.attribute(css(".curve.stage-{position}"), "points") else ""
    points.cut_last(',').1?.to_float() else panic("no points")
  })

  List.filled_by(3, i => ((ends[i + 1] - ends[i]) * F64(top) / 100.0).round().to_int() else -1)
}

test "a removal that exceeds the backlog is a gap, whose message mentions it" {
  play(() => {
    (team, sue) = (busy_depot(), supervisor())
    remove(sue, this_shift, 3, 131)
    tab = sue.open_tab("/")
    expect tab.texts(css(".pool .size"))[2] == "−1" and tab.count(css(".batch")) == 0
    expect standings(tab)[2]
      == "Reporting gap More went out than came in, so there's no waiting time."
    expect tab.texts(css(".alert.danger")) == [
      "Reporting gap. Release has finished 350 and had 131 removed, which is 1 parcel more than Declaration has reported. A tally is missing, or a tally or a removal is wrong. The gap opened in Mon Mar 1 · Early.",
    ]

    // A late tally closes it.
    send_tally(team[2], this_shift, 181)
    tab.reload()
    expect standings(tab)[2] == "Clear Everything that reached it is finished or removed."
  })
}

// Works back from each wait to the number of the oldest parcel, counting arrivals from 1.
fn oldest_parcels(client: TestClient) -> List<Text> {
  client.send(Server.board.backlogs()).map(pool => {
    :waiting(shift, wait) = pool.backlog.standing else return "none"
    (before, count) = match shift.name {
      "Late" => (0, 400)
      "Night" => (400, 200)
      else => (600, 600)
    }

    ahead = (wait.at_most_ms - wait.likely_ms) * count / (wait.at_most_ms - wait.at_least_ms)
    "{before + ahead + 1} from {shift.name}"
  })
}

test "later stages skip the removed parcels, which a bar shows apart from the cleared" {
  play(() => {
    (team, sue) = (busy_depot(), supervisor())
    remove(sue, this_shift, 2, 100)
    remove(sue, this_shift, 2, 30, cause: :abandoned)
    expect oldest_parcels(sue) == ["1001 from Early", "611 from Early", "481 from Night"]
    tab = team[0].open_tab("/")
    expect standings(tab)[1..] == [
      "Oldest: about 3 h (up to 3 h) Handling arrivals of Mon Mar 1 · Early",
      "Oldest: about 8 h (3 h to 11 h) Handling arrivals of Sun Feb 28 · Night",
    ]

    expect tab.texts(css(".batch")) == [
      "Sun Feb 28 · Night 200 arrived 120 at Release 30 removed 50 cleared",
      "Mon Mar 1 · Early 600 arrived 200 at Document checks 390 at Declaration 10 at Release",
    ]

    // Release's line is level with its curve, which ends at 480 of 1,200.
    style = tab.attribute(css(".wait-line.stage-3"), "style") else ""
    expect style.contains("top: 60%") and style.contains("left: 59.0")
  })
}

test "a later shift's removal takes later parcels, so the next stage's oldest stays" {
  play(() => {
    (_, sue) = (busy_depot(), supervisor())
    wait(6h)
    remove(sue, "2027-03-01 Late", 2, 130, cause: :not_found)
    expect sue.send(Server.board.backlogs()).map(it => it.backlog.size) == [200, 390, 130]
    expect oldest_parcels(sue)[1..] == ["611 from Early", "351 from Late"]
  })
}

test "removals at every stage add up on the way down the line" {
  play(() => {
    (_, sue) = (busy_depot(), supervisor())
    remove(sue, "2027-02-28 Late", 1, 40, cause: :sent_back)
    remove(sue, last_shift, 2, 20, cause: :abandoned)
    remove(sue, this_shift, 3, 10, cause: :not_found)
    expect sue.send(Server.board.backlogs()).map(it => it.backlog.size) == [160, 500, 120]
    expect oldest_parcels(sue) == ["1041 from Early", "541 from Night", "421 from Night"]
  })
}

type Few = Int where 0 <= it <= 6

// What arrives in a shift, and the most that each of three stages then removes and finishes.
data Work { arriving: Few, stages: [(Few, Few); 3] }

data Parcel { batch: Int, ahead: Int }

test "the board agrees with queues of single parcels, some of which are removed" (
  work: List<Work>,
) {
  monday = Date { year: 2027, month: 3, day: 1 }
  shifts = round_the_clock.shifts_in(monday.through(monday.plus_days(work.size / 3) else never))
  var queues = List.filled(4, Deque<Parcel>()), taken = List<Parcel>()
  var reported = List<ShiftFigures>()
  for batch, it in work {
    for ahead in 0..it.arriving { queues[0].push_back(Parcel { batch, ahead }) }
    var stages: List<StageFigures> = [StageFigures(it.arriving)]
    for at, (may_remove, may_finish) in it.stages {
      removed = min(may_remove, queues[at].size)
      for _ in 0..removed { taken.push(queues[at].pop_front() else never) }
      finished = min(may_finish, queues[at].size)
      for _ in 0..finished {
        parcel = queues[at].pop_front() else never
        queues[at + 1].push_back(parcel)
      }

      stages.push(StageFigures(finished, removed: removed))
    }

    reported.push(ShiftFigures { shift: shifts[batch], stages })
  }

  now = shifts[shifts.size - 1].ends
  shown = Board(Ledger { stages: [arrivals] + usual_stages, reported }, "UTC", :month, now)
  var held = List.filled(work.size, List.filled(3, 0))
  for at, pool in shown.pools {
    expect pool.backlog.size == queues[at].size
    oldest = queues[at].pop_front() else continue
    shift = shifts[oldest.batch]
    came = shift.starts + 8h * (2 * oldest.ahead + 1) / (2 * work[oldest.batch].arriving)
    expect pool.backlog.standing is :waiting(arrived_in, wait)
      and arrived_in == shift
      and (wait.likely_ms - (now - came).ms()).abs() <= 1
    held[oldest.batch][at] += 1
    while queues[at].pop_front() is some(parcel) { held[parcel.batch][at] += 1 }
  }

  expected = List.filled_by(work.size, i => Batch {
    shift: shifts[i],
    arrived: work[i].arriving,
    held: held[i],
    removed: taken.count(parcel => parcel.batch == i),
  })

  expect shown.batches == expected.filter(batch => batch.held.sum() > 0)
}
