import calls { Edit }
import test_tabs { BrowserTab, css }
import server/scenarios { TestClient, becomes_true, wait }
import ./helpers {
  busy_depot, clerk, last_shift, remove, send_tally, slot, striking, supervisor, this_shift,
}
import ./main { play }
import ./people { id_of, invited }
import ./board
import ./shift_detail
import ./report

with scenarios, test_tabs

const early = "Mon Mar 1 · Early"
const night = "Sun Feb 28 · Night"
const late = "Sun Feb 28 · Late"

// Types a count and presses Report or Replace. Returns the question, or none if there isn't one.
fn enter(tab: BrowserTab, title: Str, typed: Str) -> Text? {
  tab.type("Parcels in {title}", typed)
  tab.click(if tab.is_visible("Replace {title}") { "Replace {title}" } else { "Report {title}" })
  question = tab.texts(css("dialog[open] :is(h2, p)"))
  if question.is_empty() { none } else { question.join(" ") }
}

fn asking(count: Str, largest: Str, title: Str) -> Text {
  "Save {count}? The largest recent tally here is {largest}, in {title}."
}

fn saved(client: TestClient, shift: Str) -> Int? { slot(client, shift).own?.count }

fn waiting(client: TestClient) -> List<Int> {
  client.send(Server.board.backlogs()).map(it => it.backlog.size)
}

// Returns the changes to the client's tally for today's Early shift, newest first.
fn history(client: TestClient) -> List<(Int?, Int?)> {
  detail = client.send(Server.shift_detail.get(slot(client, this_shift).shift.starts))
  detail.events.map(it => (it.was, it.became))
}

test "6,000 for 600 is questioned, and is only saved by Save it" {
  play(() => {
    ann = copy busy_depot()[0]
    tab = ann.open_tab("/report")
    expect enter(tab, early, "6000")
      == "Save 6,000? The largest recent tally here is 400, in Sun Feb 28 · Late."
    tab.click("Change it")
    expect tab.value("Parcels in {early}") == "6000" and saved(ann, this_shift) == 600
    expect waiting(ann).sum() == 850 and history(ann) == [(none, 600)]
    expect not tab.is_visible("Your tally for {early} is saved.")

    tab.click("Replace {early}")
    tab.click("Save it")
    expect tab.is_visible("Your tally for {early} is saved.")
    expect waiting(ann)[0] == 5600 and history(ann) == [(600, 6000), (none, 600)]
  })
}

test "only a count that's in range, and more than three times the largest, is questioned" {
  play(() => {
    cy = copy busy_depot()[2]
    tab = cy.open_tab("/report")
    expect enter(tab, early, "600") is none and saved(cy, this_shift) == 600
    expect enter(tab, early, "601") == asking("601", "200", night)
    tab.press("escape")
    expect tab.value("Parcels in {early}") == "601" and saved(cy, this_shift) == 600
    expect enter(tab, early, "1000001") is none and saved(cy, this_shift) == 600
    expect tab.is_visible("Enter a whole number from 0 to 1,000,000.")
    expect enter(tab, early, "1") is none and saved(cy, this_shift) == 1

    expect enter(tab, early, "1000000") == asking("1,000,000", "200", night)
    tab.click("Save it")
    expect saved(cy, this_shift) == 1_000_000
  })
}

test "a later tally doesn't count, and nor does one that was withdrawn" {
  play(() => {
    di = copy busy_depot()[3]
    tab = di.open_tab("/report")
    expect enter(tab, night, "151") == asking("151", "50", late)
    tab.click("Change it")
    tab.click("Withdraw {late}")
    tab.click("Withdraw it")
    expect enter(tab, night, "151") is none and saved(di, last_shift) == 151
  })
}

test "a tally of 0 counts, but a count under 100 is never questioned" {
  play(() => {
    di = copy busy_depot()[3]
    tab = di.open_tab("/report")
    expect enter(tab, late, "0") is none
    expect enter(tab, night, "99") is none and saved(di, last_shift) == 99
    expect enter(tab, night, "100") == asking("100", "0", late)
  })
}

test "a tally is recent for exactly 168 hours" {
  play(() => {
    cy = copy busy_depot()[2]
    (tab, last_week) = (cy.open_tab("/report"), cy.open_tab("/report?day=2027-02-22"))
    expect enter(last_week, "Sun Feb 21 · Night", "1000") is none
    expect saved(cy, "2027-02-21 Night") == 1000
    expect enter(tab, early, "3000") == asking("3,000", "200", night)
    tab.click("Change it")
    expect enter(last_week, "Mon Feb 22 · Early", "1000") is none
    expect enter(tab, early, "3000") is none and saved(cy, this_shift) == 3000
  })
}

test "a tie goes to the latest shift, and struck tallies and removals don't count" {
  play(() => {
    (bo, sue) = (copy busy_depot()[1], supervisor())
    tab = bo.open_tab("/report")
    expect enter(tab, night, "300") is none
    expect enter(tab, early, "901") == asking("901", "300", night)
    tab.click("Change it")

    sue.send(striking(sue, "bo", last_shift, 1, 300, "Wrong shift"))
    remove(sue, "2027-02-28 Late", 1, 500)
    expect enter(tab, early, "901") == asking("901", "300", late)
  })
}

test "a supervisor or an admin is asked too, and the question fits a phone" {
  play(() => {
    _ = busy_depot()
    (sue, _) = invited("sue", each(:supervisor, :admin), stage_id: 2)
    tab = sue.open_tab("/report")
    tab.resize(390, 800)
    expect enter(tab, early, "700") == asking("700", "200", night)
    box = tab.bounding_box(css("dialog[open]"))
    expect box.x >= 0.0 and box.x + box.width <= 390.0
    expect box.y >= 0.0 and box.y + box.height <= 800.0
    expect not tab.overflows_horizontally(css("dialog[open]"))
    tab.click("Save it")
    expect tab.is_visible("06:00–14:00 · Stage total 880")
  })
}

// ## Stages that are shared

test "a supervisor's count is compared with single tallies, and not with their total" {
  play(() => {
    (ann, bo, (sue, _)) =
      (clerk("ann", 1), clerk("bo", 1), invited("sue", :supervisor, stage_id: 1))
    send_tally(ann, last_shift, 437)
    send_tally(bo, last_shift, 300)
    tab = sue.open_tab("/report")
    expect enter(tab, early, "1311") is none
    expect enter(tab, early, "1312") == asking("1,312", "437", night)
  })
}

test "a clerk is given their own largest tally, and is told if a colleague's may be larger" {
  play(() => {
    (ann, bo, cy) = (clerk("ann", 1), clerk("bo", 1), clerk("cy", 1))
    send_tally(ann, last_shift, 400)
    send_tally(bo, last_shift, 400)
    tab = ann.open_tab("/report")
    expect enter(tab, early, "1201") == asking("1,201", "400", night)
    tab.click("Change it")

    send_tally(cy, last_shift, 4370)
    expect enter(tab, early, "1200") is none
    expect enter(tab, early, "1201")
      == asking("1,201", "400", night)
        + " That leaves out your colleagues' tallies, which are private."
  })
}

test "a clerk who is new to a stage is compared with its totals, and not with their old tallies" {
  play(() => {
    (ann, bo, (cy, cy_id)) = (clerk("ann", 1), clerk("bo", 1), invited("cy", stage_id: 2))
    send_tally(ann, last_shift, 437)
    send_tally(bo, last_shift, 300)
    send_tally(cy, "2027-02-28 Late", 10)
    supervisor().send(Server.people.assign(cy_id, 1))
    tab = cy.open_tab("/report")
    expect enter(tab, early, "2211") is none
    expect enter(tab, early, "2212")
      == "Save 2,212? The largest recent stage total here is 737, in Sun Feb 28 · Night."
  })
}

// ## What the question leaves alone

test "questions use none of the day's 500 saves, and Save it is refused once they're gone" {
  set_time_limit(2m)
  play(() => {
    ann = clerk("ann", 0)
    shift = slot(ann, last_shift).shift
    for count in 1..=499 {
      was = if count > 1 { Count.of(count - 1) } else { none }
      _ = ann.send(Server.report.save(shift, 0, Edit<Count?>.of(was, Count.of(count))))
    }

    tab = ann.open_tab("/report")
    for answer in ["Change it", "Change it", "Save it"] {
      expect enter(tab, early, "6000") == asking("6,000", "499", night)
      tab.click(answer)
    }

    expect history(ann) == [(none, 6000)]
    expect enter(tab, early, "7000") == asking("7,000", "499", night)
    tab.click("Save it")
    expect tab.has_text(css("main"), "500 tallies today") and saved(ann, this_shift) == 6000
  })
}

test "Save it doesn't overwrite what another device saved while the question was open" {
  play(() => {
    ann = copy busy_depot()[0]
    tab = ann.open_tab("/report")
    expect enter(tab, early, "6000") is not none
    send_tally(ann, this_shift, 650)
    wait(each(0s, 15s))
    tab.click("Save it")
    expect saved(ann, this_shift) == 650 and tab.value("Parcels in {early}") == "6000"
    expect not tab.is_visible("Your tally for {early} is saved.")
  })
}

test "a clerk who is moved while the question is open has nothing saved at their new stage" {
  play(() => {
    (ann, sue) = (clerk("ann", 0), supervisor())
    send_tally(ann, last_shift, 200)
    tab = ann.open_tab("/report")
    expect enter(tab, early, "6000") is not none
    sue.send(Server.people.assign(id_of(sue, "ann"), 1))
    expect becomes_true(15s, () => tab.has_text(css("main"), "Report for Document checks"))
    if tab.is_visible("Save it") { tab.click("Save it") }
    expect saved(ann, this_shift) is none
  })
}

test "a questioned tally is saved once, whatever the network does" {
  play(() => {
    ann = copy busy_depot()[0]
    tab = ann.open_tab("/report")
    tab.set_network(
      each(:lost_request(1), :lost_reply(1)),
      only: each("slips/check", "report/save"),
    )
    _ = enter(tab, early, "6000")
    expect becomes_true(45s, () => tab.is_visible("Save it"))
    tab.click("Save it")
    wait(45s)
    expect history(ann) == [(600, 6000), (none, 600)] and tab.is_enabled("Replace {early}")
  })
}

test "an outage of under 30 seconds neither loses a tally nor lets a slip through" {
  play(() => {
    (ann, is_slip) = (copy busy_depot()[0], each(false, true))
    tab = ann.open_tab("/report")
    tab.set_network(:offline)
    _ = enter(tab, early, if is_slip { "6000" } else { "650" })
    wait(each(5s, 29s))
    tab.set_network(:ok)
    wait(15s)
    expect tab.is_visible("Save it") == is_slip
    expect saved(ann, this_shift) == if is_slip { 600 } else { 650 }
  })
}

test "a count that needs no question is saved, even if the clerk moves on while it's checked" {
  play(() => {
    ann = copy busy_depot()[0]
    tab = ann.open_tab("/report")
    tab.set_network(:late_reply(5s), only: "slips/check")
    expect enter(tab, early, "650") is none
    tab.click(each("Board", "Earlier shifts"))
    wait(10s)
    expect saved(ann, this_shift) == 650
  })
}

test "pressing Enter twice doesn't save a slip" {
  play(() => {
    ann = copy busy_depot()[0]
    tab = ann.open_tab("/report")
    tab.type("Parcels in {early}", "6000")
    tab.press("enter")
    expect tab.is_visible("Save it")
    tab.press("enter")
    expect saved(ann, this_shift) == 600 and tab.is_focused("Parcels in {early}")
  })
}
