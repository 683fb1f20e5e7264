// Reporting through the page.
import test_tabs { css }
import server/scenarios { becomes_true, wait }
import ./account { signed_in }
import ./helpers {
  busy_depot, clerk, early_field, early_title, last_shift, send_tally, slot, this_shift,
  withdraw_from,
}
import ./main { play }
import ./people { id_of }

with scenarios, test_tabs

test "a clerk reports, replaces and withdraws a tally" {
  play(() => {
    send_tally(clerk("bo", 1), this_shift, 1000)
    send_tally(clerk("cy", 0), last_shift, 9)
    tab = clerk("ann", 1).open_tab("/report")
    expect tab.texts(css(".slot h2")) == [
      "Mon Mar 1 · Early On now",
      "Sun Feb 28 · Night Unreported",
      "Sun Feb 28 · Late",
      "Sun Feb 28 · Early",
    ]

    tab.type(early_field, "120")
    tab.click("Report {early_title}")
    expect tab.is_visible("06:00–14:00 · Stage total 1,120")
    tab.type(early_field, "90")
    tab.click("Replace {early_title}")
    expect tab.is_visible("06:00–14:00 · Stage total 1,090")
    tab.click("Withdraw {early_title}")
    tab.click("Withdraw it")
    expect tab.is_visible("06:00–14:00 · Stage total 1,000")
    expect tab.value(early_field) == ""
  })
}

test "a change from another device isn't overwritten by what was being typed" {
  play(() => {
    ann = copy busy_depot()[0]
    phone = ann.open_tab("/report")
    phone.type(early_field, "620")
    is_withdrawn = each(false, true)
    if is_withdrawn { withdraw_from(ann, this_shift) } else { send_tally(ann, this_shift, 650) }
    wait(1m)
    phone.click(if is_withdrawn { "Report {early_title}" } else { "Replace {early_title}" })
    expect phone.is_visible("Keep mine") and phone.is_visible("Use theirs")
    expect slot(ann, this_shift).own?.count == if is_withdrawn { none } else { 650 }
  })
}

test "a clerk sees at once what their tally does to the backlogs on either side" {
  play(() => {
    send_tally(clerk("cy", 0), this_shift, 100)
    tab = clerk("ann", 1).open_tab("/report")
    tab.type(early_field, "600")
    tab.click("Report {early_title}")
    expect tab.texts(css(".pool h2")) == ["Document checks", "Declaration"]
    expect tab.texts(css(".pool .size")) == ["−500", "600 waiting"]
      and tab.is_visible("Reporting gap")
  })
}

test "a count that's out of range is explained, and stays in its field" {
  play(() => {
    (tab, typed) = (clerk("ann", 1).open_tab("/report"), each("-3", "1000001"))
    tab.type(early_field, typed)
    tab.click("Report {early_title}")
    expect tab.is_visible("Enter a whole number from 0 to 1,000,000.")
    expect tab.value(early_field) == typed
  })
}

test "a tally is saved once, whatever the network does" {
  play(() => {
    ann = clerk("ann", 1)
    tab = ann.open_tab("/report")
    tab.type(early_field, "120")
    tab.set_network(each(:lost_request(1), :lost_reply(1), :repeat(5s)))
    tab.click("Report {early_title}")
    wait(45s)
    expect slot(ann, this_shift).stage_total == 120 and tab.is_enabled("Replace {early_title}")
  })
}

test "a clerk who is moved or taken off their stage is told so" {
  play(() => {
    (ann, admin) = (clerk("ann", 1), signed_in("admin"))
    send_tally(ann, this_shift, 100)
    tab = ann.open_tab("/report")
    admin.send(Server.people.assign(id_of(admin, "ann"), 2))
    expect becomes_true(15s, () => tab.is_visible("Report for Declaration"))
    expect tab.is_visible("You reported 100 for Document checks.")
    admin.send(Server.people.assign(id_of(admin, "ann"), none))
    expect becomes_true(15s, () => tab.has_text(css("main"), "You aren't assigned to a stage."))
  })
}
