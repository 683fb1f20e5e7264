// Choosing the report screen's day.
import test_tabs { BrowserTab, css }
import time { Date }
import server/scenarios { wait }
import ./helpers { clerk }
import ./main { play }

with scenarios, test_tabs

test "a clerk goes back to an earlier day, and a new shift appears by itself" {
  play(() => {
    tab = clerk("ann", 1).open_tab("/report")
    tab.click("Earlier shifts")
    expect tab.texts(css(".slot h2"))[5] == "Sat Feb 27 · Early"
    tab.type("Day", "2027-03-01")
    tab.hide()
    wait(5h)
    tab.show()
    expect tab.texts(css(".slot h2"))[0] == "Mon Mar 1 · Late On now"
  })
}

// The keys go to the month, the day and the year in turn.
fn type_day(tab: BrowserTab, day: Date) {
  tab.focus("Day")
  for digit in "{day.month.zero_pad(2)}{day.day.zero_pad(2)}{day.year}".chars {
    tab.press("{digit}")
    wait(200ms)
  }
}

test "a clerk who types a day in last December is given that day" {
  play(() => {
    tab = clerk("ann", 1).open_tab("/report")
    type_day(tab, Date { year: 2026, month: 12, day: 15 })
    expect tab.value("Day") == "2026-12-15"
    expect tab.texts(css(".slot h2"))[0] == "Tue Dec 15 · Night"
  })
}

test "whatever a date passes through as it's typed, the clerk is given the day that they typed" {
  set_time_limit(2m)
  play(() => {
    tab = clerk("ann", 1).open_tab("/report")
    tab.set_network(:late_reply(each(1ms, 300ms)), only: "report/sheet")

    // Each starts from the one before. On the way they're blank, in the future, and not a date.
    for text in ["2026-10-31", "2027-02-09", "2024-02-29", "2027-03-01", "2025-03-20"] {
      day = Date.parse(text) else never
      type_day(tab, day)
      tab.focus("Earlier shifts")
      wait(2s)
      expect tab.value("Day") == text
      expect tab.address() == if text == "2027-03-01" { "/report" } else { "/report?day={text}" }
    }
  })
}

test "the Day field goes back to the day that's shown, if it's left in the future" {
  play(() => {
    tab = clerk("ann", 1).open_tab("/report")
    tab.click("Earlier shifts")
    expect tab.value("Day") == "2027-02-28"
    tab.type("Day", "2027-06-01")
    tab.focus("Earlier shifts")
    expect tab.value("Day") == "2027-03-01" and tab.address() == "/report"
  })
}
