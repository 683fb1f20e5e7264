import test_tabs { BrowserTab, css, role }
import text_search
import server/scenarios { wait }
import ./account { signed_in }
import ./helpers { change_schedule, set_shifts, supervisor }
import ./main { play }

test "a supervisor changes the shifts and the time zone, after a mistake"
    with scenarios, test_tabs {
  play(() => {
    admin = signed_in("admin")
    tab = admin.open_tab("/setup")
    tab.click("Remove shift 3")
    tab.click("Add a shift")
    tab.type("Name of shift 3", "Dawn")
    tab.type("Start of shift 3", "03:00")
    tab.type("End of shift 3", "06:30")
    tab.type("Time zone", "hong k")
    tab.click(role(:option, "Asia/Hong Kong"))
    tab.click("Save shifts")
    expect tab.is_visible("Early and Dawn overlap. One has to end before the other starts.")

    tab.type("End of shift 3", "06:00")
    tab.click("Save shifts")
    saved = admin.send(Server.schedule.current())
    expect saved.zone_name == "Asia/Hong_Kong"
    expect saved.plans.map(plan => Text(plan.name)) == ["Dawn", "Early", "Late"]
  })
}

fn errors_on(tab: BrowserTab) -> List<Text> { tab.texts(css(".field-error, .form-error")) }

test "a time zone that's typed in full is saved at the first press, and other words aren't"
    with scenarios, test_tabs {
  play(() => {
    sue = supervisor()
    tab = sue.open_tab("/setup")
    refusal: List<Text> = ["Choose one of the options."]
    for (typed, errors, saved) in [
      ("Europe/Oslo", [], "Europe/Oslo"),
      ("Asia/Hong Kong", [], "Asia/Hong_Kong"),
      ("Oslo", refusal, "Asia/Hong_Kong"),
      ("Mars/Olympus", refusal, "Asia/Hong_Kong"),
    ] {
      tab.type("Time zone", typed)
      wait(5s)
      tab.click("Save shifts")
      expect errors_on(tab) == errors
      expect sue.send(Server.schedule.current()).zone_name == saved
    }
  })
}

type Sending = click | enter | tab_and_click

test "any zone's whole name is saved at once, however it's spelled and sent"
    with scenarios, test_tabs {
  set_time_limit(3m)
  play(() => {
    // These are a spread of the names, and all that are part of many others.
    names = tzdata.names()
    tried = List.filled_by(6, i => copy names[i * names.size / 6])
      + names.filter(name => names.count(other => text_search.contains(other, name)) > 10)
      + ["America/Port_of_Spain"]
    spellings = tried.map(name => (copy name, copy name))
      + tried.map(name => (copy name, name.replace("_", " ").lower_ascii()))

    sue = supervisor()
    tab = sue.open_tab("/setup")
    var unsaved = List<Text>()
    for i, (name, typed) in spellings {
      tab.reload()
      tab.type("Time zone", typed)
      match Sending.all[i % 3] {
        :click => tab.click("Save shifts")
        :enter => tab.press("enter")
        :tab_and_click => {
          tab.press("tab")
          tab.click("Save shifts")
        }
      }

      if sue.send(Server.schedule.current()).zone_name != name { unsaved.push(typed) }
    }

    expect unsaved == []
  })
}

test "a schedule that makes no sense is refused, and so is one from an old screen" with scenarios {
  play(() => {
    admin = signed_in("admin")
    seen = admin.send(Server.schedule.current())
    (early, late) = (seen.plans[0], seen.plans[1])
    mistakes = [
      (Schedule { ..seen, zone_name: "Mars/Olympus" }, "Choose a time zone"),
      (Schedule { ..seen, plans: [] }, "from 1 to 6"),
      (Schedule { ..seen, plans: [early, ShiftPlan { ..late, id: early.id }] }, "listed twice"),
      (Schedule { ..seen, plans: [early, ShiftPlan { ..late, name: "EARLY" }] }, "different name"),
    ]

    for (wanted, reason) in mistakes {
      expect change_schedule(admin, it => it = wanted) fails e and e.message.contains(reason)
    }

    set_shifts(admin, [early])
    from_old_screen = Server.schedule.save(Edit.of(seen, Schedule { ..seen, plans: [late] }))
    expect admin.send(from_old_screen) fails e and e.code == "changed_elsewhere"
  })
}

test "a day has up to six shifts" {
  plans = List.filled_by(7, i => ShiftPlan {
    id: i,
    name: "Shift {i}",
    from: rota.hour(i),
    to: rota.hour(i + 1),
  })

  expect check_plans(plans[..6]) succeeds
  expect check_plans(plans) fails e and e.message == "A day needs from 1 to 6 shifts."
}
