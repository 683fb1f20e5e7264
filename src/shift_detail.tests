import test_tabs { BrowserTab, css }
import server/scenarios { TestClient, wait }
import ./account { signed_in }
import ./helpers {
  busy_depot, change_schedule, clerk, last_shift, send_tally, slot, this_shift, withdraw_from,
}
import ./main { play }

with scenarios, test_tabs

fn open_shift(client: TestClient, shift: Str) -> BrowserTab {
  client.open_tab("/shifts/{slot(client, shift).shift.starts}")
}

test "a past shift shows its tallies, and the backlogs and waits when it ended" {
  play(() => {
    _ = busy_depot()
    send_tally(clerk("al", 0), last_shift, 40)
    tab = signed_in("admin").open_tab("/")
    tab.click("Sun Feb 28 · Night")
    expect tab.texts(css(".report")) == [
      "Arrivals 240 arrived al 40 Strike ann 200 Strike",
      "Document checks 250 finished bo 250 Strike",
      "Declaration 200 finished cy 200 Strike",
      "Release No tally",
    ]

    // At 06:00, parcel 551 had been there since 03:01, 301 since 20:01, and 51 since 15:01.
    expect tab.texts(css(".pool .size")) == ["90 waiting", "250 waiting", "250 waiting"]
    expect tab.texts(css(".pool .standing b"))
      == ["Oldest: about 3 h", "Oldest: about 10 h", "Oldest: about 15 h"]

    tab.click("Earlier")
    expect tab.texts(css("h1")) == ["Sun Feb 28 · Late"] and not tab.is_visible("Earlier")
    tab.click("Later")
    tab.click("Later")
    expect tab.is_visible("Backlogs so far") and not tab.is_visible("Later")
  })
}

test "a clerk sees the totals, but only their own tally and its history" {
  play(() => {
    ann = busy_depot()[0]
    send_tally(clerk("al", 0), this_shift, 40)
    tab = open_shift(ann, this_shift)
    expect tab.texts(css(".report"))[..2]
      == ["Arrivals 640 arrived ann 600", "Document checks 450 finished"]
    expect tab.texts(css(".history div")) == ["ann reported 600 for Arrivals"]
  })
}

test "a supervisor strikes a shift's only tally, and its history stays" {
  play(() => {
    ann = clerk("ann", 1)
    for count in [50, 50, 60] { send_tally(ann, this_shift, count) }
    withdraw_from(ann, this_shift)
    send_tally(ann, this_shift, 7000)

    tab = open_shift(signed_in("admin"), this_shift)
    tab.click("Strike the tally of ann")
    tab.type("Reason", " ")
    tab.click("Strike it")
    expect tab.is_visible("Give a reason, in up to 200 characters.")
    tab.type("Reason", "A typo")
    tab.click("Strike it")
    expect tab.count(css(".tally")) == 0
    expect tab.texts(css(".history div")) == [
      "Admin struck ann's 7,000 for Document checks: A typo",
      "ann reported 7,000 for Document checks",
      "ann withdrew 60 for Document checks",
      "ann replaced 50 with 60 for Document checks",
      "ann reported 50 for Document checks",
    ]
  })
}

test "an emptied shift keeps the name that it was last reported under, whoever reported it" {
  play(() => {
    (clerks, admin) = ([clerk("ann", 1), clerk("bo", 1)], signed_in("admin"))
    (first, starts) = (each(0, 1), slot(admin, this_shift).shift.starts)
    report_and_withdraw(clerks[first], this_shift)

    change_schedule(admin, it => it.plans[0].name = "Morning")
    wait(1m)
    report_and_withdraw(clerks[1 - first], "2027-03-01 Morning")
    expect admin.send(Server.shift_detail.get(starts)).shift.name == "Morning"
  })
}

fn report_and_withdraw(client: TestClient, shift: Str) {
  send_tally(client, shift, 5)
  withdraw_from(client, shift)
}

test "a shift that nobody has reported says so" {
  play(() => {
    tab = open_shift(clerk("ann", 1), this_shift)
    expect tab.is_visible("Nothing has been reported for that shift.")
  })
}
