import calls { Edit }
import test_tabs { BrowserTab, css, role }
import time { Date }
import server/scenarios { anonymous, wait }
import ./helpers {
  busy_depot, last_shift, remove, report_shift, send_tally, slot, supervisor, this_shift,
  withdraw_from,
}
import ./main { play }
import ./people { invited }
import ./rota { round_the_clock }
import ./stages

with scenarios, test_tabs

test "the table has each shift's counts and backlogs, and can be filtered and reversed" {
  play(() => {
    team = busy_depot()
    report_shift(team, "2027-02-28 Early", [10, 30, 0, 0])
    tab = team[0].open_tab("/shifts")
    expect tab.texts(css("tbody tr")) == [
      "Mon Mar 1 · Early 2027 · 06:00–14:00 On now 600 450 180 waiting 180 550 waiting 300 130 waiting",
      "Sun Feb 28 · Night 2027 · 22:00–06:00 Tally missing 200 250 30 waiting 200 280 waiting No tally 250 waiting",
      "Sun Feb 28 · Late 2027 · 14:00–22:00 Complete 400 300 80 waiting 100 230 waiting 50 50 waiting",
      "Sun Feb 28 · Early 2027 · 06:00–14:00 Reporting gap 10 30 Gap of 20 0 30 waiting 0 0 waiting",
    ]

    tab.click(role(:button, "Shift"))
    expect tab.texts(css("tbody a"))[0] == "Sun Feb 28 · Early"
    tab.visit("/shifts?filter=status:gap,status:unreported")
    expect tab.texts(css("tbody a")) == ["Sun Feb 28 · Night", "Sun Feb 28 · Early"]
    tab.click("Sun Feb 28 · Night")
    expect tab.is_visible("Backlogs when the shift ended")
  })
}

// Returns each row's shift and status, as in "Late: Complete".
fn filtered(tab: BrowserTab, statuses: [Text]) -> List<Text> {
  tab.visit("/shifts?filter={statuses.map(name => "status:{name}").join(",")}")
  (titles, labels) = (tab.texts(css("tbody a")), tab.texts(css("tbody .status")))
  List.filled_by(titles.size, i => "{titles[i].cut_text(" · ").1 else ""}: {labels[i]}")
}

test "a shift with a missing tally is found, even if that has opened a gap" {
  play(() => {
    (ann, tab) = (copy busy_depot()[0], supervisor().open_tab("/"))
    withdraw_from(ann, "2027-02-28 Late")
    expect filtered(tab, ["unreported"]) == ["Night: Reporting gap", "Late: Reporting gap"]
    expect filtered(tab, ["unreported", "gap"])
      == ["Early: Reporting gap", "Night: Reporting gap", "Late: Reporting gap"]
    expect tab.is_visible("1–3 of 3")

    send_tally(ann, "2027-02-28 Late", 400)
    expect filtered(tab, ["unreported"]) == ["Night: Tally missing"]
  })
}

test "a shift with a gap is found while it's on, and has a tally missing once it has ended" {
  play(() => {
    (ann, sue) = (copy busy_depot()[0], supervisor())
    withdraw_from(ann, this_shift)
    morning = sue.open_tab("/")
    expect filtered(morning, ["on_now"]) == ["Early: Reporting gap"]
    expect filtered(morning, ["unreported"]) == ["Night: Tally missing"]
    expect filtered(morning, ["complete"]) == ["Late: Complete"]
    morning.close()

    wait(5h)
    afternoon = sue.open_tab("/")
    expect filtered(afternoon, ["on_now"]) == []
    expect filtered(afternoon, ["unreported"]) == ["Early: Reporting gap", "Night: Tally missing"]
    expect filtered(afternoon, ["complete"]) == ["Late: Complete"]
  })
}

test "a shift is on until the moment that it ends, and a tally of 0 is a report" {
  early = round_the_clock.shifts_on(Date { year: 2027, month: 3, day: 1 })[0]
  zeros = [Cell { count: 0, removed: 0, backlog: none }, Cell { count: 0, removed: 0, backlog: 0 }]
  expect status_of(early, zeros, early.ends - 1ms) is :on_now
  expect status_of(early, zeros, early.ends) is :complete
  expect status_of(early, [zeros[0], Cell { count: none, removed: 0, backlog: 0 }], early.ends)
    is :unreported
}

test "the second page's backlogs count the shifts that aren't on it" {
  play(() => {
    ann = invited("ann", :supervisor, stage_id: 0).0
    expect ann.open_tab("/shifts").is_visible("No shift has been reported yet.")
    for day in 10..23 { send_tally(ann, "2027-02-{day} Early", 5) }
    page = ann.send(Server.shift_log.list(Query { page: 2, page_size: 10 })).page
    expect page.total == 13 and page.rows.map(row => row.cells[1].backlog else 0) == [15, 10, 5]
  })
}

test "the spreadsheet has the same figures, and is only for those who are signed in" {
  play(() => {
    expect busy_depot()[0].get("/shifts.csv").body.lines() == [
      "Day,Shift,Status,Arrived,Document checks finished,Document checks backlog,Declaration finished,Declaration backlog,Release finished,Release backlog,Document checks removed,Declaration removed,Release removed",
      "2027-02-28,Late,Complete,400,300,100,100,200,50,50,0,0,0",
      "2027-02-28,Night,Tally missing,200,250,50,200,250,,250,0,0,0",
      "2027-03-01,Early,On now,600,450,200,180,520,300,130,0,0,0",
    ]

    expect anonymous().get("/shifts.csv").status() == 401
  })
}

test "a stage's name can't add a column to the spreadsheet, or be read as a formula" {
  play(() => {
    (_, sue) = (busy_depot(), supervisor())
    at_first = csv.rows(sue.get("/shifts.csv").body, ',')
    _ = sue.send(Server.stages.rename(1, Edit.of("Document checks", `Papers, "red" lane`)))
    _ = sue.send(Server.stages.rename(2, Edit.of("Declaration", "=Entry")))
    rows = csv.rows(sue.get("/shifts.csv").body, ',')
    expect rows.map(row => row.size) == [13, 13, 13, 13] and rows[1..] == at_first[1..]
    expect rows[0][4] == `Papers, "red" lane finished` and rows[0][6] == "'=Entry finished"
  })
}

test "the table, the spreadsheet and each shift's screen count the removals up to that shift" {
  play(() => {
    (ann, sue) = (copy busy_depot()[0], supervisor())
    remove(sue, "2027-02-28 Late", 1, 40, cause: :sent_back)
    remove(sue, last_shift, 2, 20, cause: :abandoned)
    remove(sue, this_shift, 3, 10, cause: :not_found)
    expect ann.get("/shifts.csv").body.lines()[1..] == [
      "2027-02-28,Late,Complete,400,300,60,100,200,50,50,40,0,0",
      "2027-02-28,Night,Tally missing,200,250,10,200,230,,250,0,20,0",
      "2027-03-01,Early,On now,600,450,160,180,500,300,120,0,0,10",
    ]

    tab = ann.open_tab("/shifts")
    expect tab.texts(css("tbody tr")) == [
      "Mon Mar 1 · Early 2027 · 06:00–14:00 On now 600 450 160 waiting 180 500 waiting 300 10 removed 120 waiting",
      "Sun Feb 28 · Night 2027 · 22:00–06:00 Tally missing 200 250 10 waiting 200 20 removed 230 waiting No tally 250 waiting",
      "Sun Feb 28 · Late 2027 · 14:00–22:00 Complete 400 300 40 removed 60 waiting 100 200 waiting 50 50 waiting",
    ]

    for (shift, backlogs, card) in [
      ("2027-02-28 Late", [60, 200, 50], "Document checks 300 finished 40 removed"),
      ("2027-02-28 Night", [10, 230, 250], "Declaration 200 finished 20 removed"),
      ("2027-03-01 Early", [160, 500, 120], "Release 300 finished 10 removed"),
    ] {
      tab.visit("/shifts/{slot(ann, shift).shift.starts}")
      expect tab.texts(css(".pool .size")) == backlogs.map(size => "{size} waiting")
      expect tab.texts(css(".report:has(.removed)")) == [card]
    }
  })
}
