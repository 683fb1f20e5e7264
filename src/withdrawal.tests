// What the report screen does when a clerk withdraws a tally.
import test_tabs { BrowserTab, css }
import server/scenarios { wait }
import ./board
import ./helpers {
  busy_depot, clerk, early_field, early_title, last_shift, send_tally, slot, this_shift,
  withdraw_from,
}
import ./main { play }

with scenarios, test_tabs

test "withdrawing a tally empties its field, and the next report is saved at once" {
  play(() => {
    ann = copy busy_depot()[0]
    tab = ann.open_tab("/report")
    tab.type("Parcels in Sun Feb 28 · Night", "210")
    tab.type(early_field, "6000")
    tab.click("Replace {early_title}")
    tab.click("Change it")
    tab.click("Withdraw {early_title}")
    tab.click("Cancel")
    expect tab.value(early_field) == "6000"

    tab.click("Withdraw {early_title}")
    tab.click("Withdraw it")
    expect tab.value(early_field) == "" and tab.value("Parcels in Sun Feb 28 · Night") == "210"
    tab.type(early_field, "610")
    tab.click("Report {early_title}")
    expect ann.send(Server.board.backlogs())[0].backlog.size == 210

    tab.visit("/shifts/{slot(ann, this_shift).shift.starts}")
    expect tab.texts(css(".history div")) == [
      "ann reported 610 for Arrivals",
      "ann withdrew 600 for Arrivals",
      "ann reported 600 for Arrivals",
    ]
  })
}

test "a slip that follows a withdrawal is questioned, and one press of Save it saves it" {
  play(() => {
    tab = busy_depot()[0].open_tab("/report")
    tab.type(early_field, "620")
    tab.click("Withdraw {early_title}")
    tab.click("Withdraw it")
    tab.type(early_field, "1201")
    tab.click("Report {early_title}")
    expect tab.is_visible("Save 1,201? The largest recent tally here is 400, in Sun Feb 28 · Late.")
    tab.click("Save it")
    expect tab.texts(css(".pool :is(h2, .size)")) == ["Document checks", "801 waiting"]
  })
}

// What a clerk may do in their tab, around a withdrawal.
type Doing =
  | type_count
  | type_slip
  | type_nonsense
  | erase
  | submit
  | reload
  | look_away
  | change_day

type Doings = List<Doing> where it.size <= 3
type Trouble = fine | lost_request | lost_reply | late_request | late_reply | never_answered

// This skips whatever the screen doesn't allow just now.
fn try_doing(tab: BrowserTab, doing: Doing) {
  may_type = tab.is_enabled(early_field)
  match doing {
    :type_count => if may_type { tab.type(early_field, "620") }
    :type_slip => if may_type { tab.type(early_field, "6000") }
    :type_nonsense => if may_type { tab.type(early_field, "lots") }
    :erase => if may_type { tab.type(early_field, "") }
    :submit => if may_type {
      tab.press_in(early_field, "enter")
      if tab.is_visible("Change it") { tab.click("Change it") }
    }
    :reload => tab.reload()
    :look_away => {
      tab.click("Board")
      tab.back()
    }
    :change_day => for button in ["Earlier shifts", "Report"] { tab.click(button) }
  }
}

fn report_after_withdrawing(before: [Doing], trouble: Trouble, meanwhile: [Doing]) {
  play(() => {
    ann = clerk("ann", 0)
    send_tally(ann, last_shift, 400)
    send_tally(ann, this_shift, 600)
    tab = ann.open_tab("/report")
    for doing in before { try_doing(tab, doing) }
    tab.click("Withdraw {early_title}")
    tab.set_network(match trouble {
      :fine => :ok
      :lost_request => :lost_request(1)
      :lost_reply => :lost_reply(1)
      :late_request => :late_request(5s)
      :late_reply => :late_reply(5s)
      :never_answered => :lost_reply(1000)
    })

    tab.click("Withdraw it")
    for doing in meanwhile { try_doing(tab, doing) }
    wait(1m)
    tab.set_network(:ok)
    wait(1m)
    if meanwhile.is_empty() { expect tab.value(early_field) == "" }

    tab.type(early_field, "610")
    tab.press_in(early_field, "enter")
    expect slot(ann, this_shift).own?.count == 610
  })
}

test "whatever a clerk did around their own withdrawal, their next report is saved" (
  before: Doings,
  trouble: Trouble,
  meanwhile: Doings,
) {
  set_time_limit(2m)
  report_after_withdrawing([Doing.type_slip] + before, trouble, meanwhile)
}

test "it's saved even if they reloaded, or tried to report, while that was on its way" {
  meanwhile: List<Doing> = each([:reload, :type_count], [:type_count, :submit], [:look_away])
  report_after_withdrawing([:type_slip], each(:late_request, :never_answered), meanwhile)
}

test "a withdrawal that fails leaves the typing, and a later one from elsewhere isn't taken for it" {
  play(() => {
    ann = clerk("ann", 0)
    send_tally(ann, this_shift, 600)
    tab = ann.open_tab("/report")
    tab.type(early_field, "620")
    tab.click("Withdraw {early_title}")
    tab.set_network(:offline)
    tab.click("Withdraw it")
    wait(1m)
    tab.set_network(:ok)
    withdraw_from(ann, this_shift)
    wait(1m)
    expect tab.value(early_field) == "620"
    tab.click("Report {early_title}")
    expect tab.is_visible("Keep mine") and slot(ann, this_shift).own is none
  })
}
