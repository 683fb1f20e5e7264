import tasks
import test_tabs { css, in_row }
import server/scenarios { TestClient, kill, start, wait }
import ./account { signed_in }
import ./helpers {
  busy_depot, clerk, reporting, send_tally, slot, striking, supervisor, this_shift, withdraw_from,
}
import ./main { play }
import ./people { id_of, invited }

with scenarios

test "a clerk is told why their tally was struck, and can report again" with test_tabs {
  play(() => {
    (ann, admin) = (clerk("ann", 1), signed_in("admin"))
    send_tally(ann, this_shift, 5000)
    admin.send(striking(admin, "ann", this_shift, 1, 5000, "One zero too many"))
    expect slot(ann, this_shift).stage_total is none and slot(admin, this_shift).strike is none
    expect ann.open_tab("/report").texts(css(".strike"))
      == ["Admin struck your tally of 5,000: One zero too many"]

    send_tally(ann, this_shift, 500)
    expect slot(ann, this_shift).strike is none
  })
}

test "a clerk can't strike a tally, and nobody strikes one that has since been corrected" {
  play(() => {
    (ann, bo, admin) = (clerk("ann", 1), clerk("bo", 1), signed_in("admin"))
    send_tally(ann, this_shift, 5000)
    strike_call = striking(admin, "ann", this_shift, 1, 5000, "Too many")
    expect bo.send(strike_call) fails e and e.kind is :forbidden

    send_tally(ann, this_shift, 500)
    expect admin.send(strike_call) fails e and e.code == "changed_elsewhere"
    admin.send(striking(admin, "ann", this_shift, 1, 500, "Wrong shift"))
    expect admin.send(strike_call) fails e and e.message == "That tally has already been removed."
  })
}

test "when a strike meets a correction, just one of them happens" {
  play(() => {
    (ann, admin) = (clerk("ann", 1), signed_in("admin"))
    send_tally(ann, this_shift, 5000)
    correcting = reporting(ann, this_shift, 500)
    strike_call = striking(admin, "ann", this_shift, 1, 5000, "Too many")
    statuses = simulate(only: [], () => tasks.map_index(2, i => {
      if i == 0 {
        ann.post_call(correcting).status()
      } else {
        admin.post_call(strike_call).status()
      }
    }))

    expect statuses.sorted() == [200, 400]
    left = slot(ann, this_shift)
    expect left.stage_total == if statuses[0] == 200 { some(500) } else { none }
    expect (left.strike is none) == (statuses[0] == 200)
  })
}

test "a disabled clerk's tally counts, under their name, until it's struck" with test_tabs {
  play(() => {
    (_, sue) = (busy_depot(), supervisor())
    _ = sue.send(Server.people.set_disabled(id_of(sue, "cy"), true))
    tab = sue.open_tab("/")
    expect tab.texts(css(".pool .size")) == ["200 waiting", "520 waiting", "130 waiting"]

    tab.visit("/shifts/{slot(sue, this_shift).shift.starts}")
    expect tab.texts(css(".report"))[2] == "Declaration 180 finished cy 180 Strike"
    tab.click("Strike the tally of cy")
    tab.type("Reason", "Cy has left")
    tab.click("Strike it")
    tab.click("Board")
    expect tab.texts(css(".pool .size")) == ["200 waiting", "700 waiting", "−50"]
    expect tab.texts(css(".alert.danger a")) == ["Mon Mar 1 · Early"]
  })
}

// ## Strikes on other days

// Has the admin strike a clerk's tally.
fn strike_from(client: TestClient, name: Str, shift: Str, reason: Reason) {
  (admin, own) = (signed_in("admin"), slot(client, shift).own else panic("no tally"))
  admin.send(striking(admin, name, shift, own.stage.id, own.count, reason))
}

test "today's screen begins with a strike on an older day, until it's reported again"
    with test_tabs {
  play(() => {
    (ann, bo) = (clerk("ann", 1), clerk("bo", 1))
    send_tally(ann, "2027-02-25 Early", 1800)
    strike_from(ann, "ann", "2027-02-25 Early", "Did you mean 180?")
    if each(false, true) {
      kill()
      start([])
    }

    (tab, title) = (ann.open_tab("/report"), "Thu Feb 25 · Early")
    notice = "Admin struck your tally of 1,800: Did you mean 180?"
    expect tab.texts(css("main > :first-child li")) == ["{title} 2027 · 06:00–14:00 {notice}"]
    expect not bo.open_tab("/report").screen().contains("struck")

    tab.click(title)
    expect tab.texts(css(".strike")) == [notice] and tab.is_visible(in_row(title, css(".strike")))
    expect tab.count(css(".strikes")) == 0
    tab.type("Parcels in {title}", "180")
    tab.click("Report {title}")
    tab.visit("/report")
    expect not tab.screen().contains("struck")
  })
}

test "the latest strike is listed first, and each for 168 hours" with test_tabs {
  play(() => {
    ann = clerk("ann", 1)
    for shift in ["2027-02-25 Early", "2027-02-24 Early"] {
      wait(1h)
      send_tally(ann, shift, 1800)
      strike_from(ann, "ann", shift, "Too many")
    }

    expect listed_for(ann) == ["Wed Feb 24 · Early", "Thu Feb 25 · Early"]
    wait(167h + 30m)
    expect listed_for(ann) == ["Wed Feb 24 · Early"]
    wait(1h)
    expect listed_for(ann).is_empty()
  })
}

fn listed_for(client: TestClient) -> List<Text> {
  client.open_tab("/report").texts(css(".strikes a"))
}

type Clerk = Int where 0 <= it < 2
type DayNumber = Int where 0 <= it < 4

// To strike a tally that isn't there, the clerk reports it first.
type Step =
  | strike(Clerk, DayNumber)
  | report(Clerk, DayNumber, is_withdrawn: Bool)
  | assign(Clerk, has_stage: Bool)
  | wait_half_a_week

type Steps = List<Step> where it.size <= 10

data Notice { clerk: Int, day: Int, hour: Int, text: Text }

const names: List<Text> = ["ann", "bo"]
const days: List<Text> = ["2027-03-01", "2027-02-25", "2027-02-24", "2025-06-01"]

fn check_screens_after_each(steps: [Step]) {
  play(() => {
    // Sue's tallies keep the shifts open, however old they get.
    (sue, _) = invited("sue", :supervisor, stage_id: 0)
    for day in days { send_tally(sue, "{day} Early", 1) }
    for name in names { _ = clerk(name, 1) }

    var unanswered = List<Notice>(), hour = 0, has_stage = [true, true]
    for number, step in steps {
      match step {
        :strike(who, day) => if has_stage[who] {
          (client, shift) = (signed_in(names[who]), "{days[day]} Early")
          send_tally(client, shift, number)
          strike_from(client, names[who], shift, "Step {number}")
          unanswered.retain(it => it.clerk != who or it.day != day)
          text = "Admin struck your tally of {number}: Step {number}"
          unanswered.push(Notice { clerk: who, day, hour, text })
        }
        :report(who, day, is_withdrawn) => if has_stage[who] {
          (client, shift) = (signed_in(names[who]), "{days[day]} Early")
          send_tally(client, shift, number)
          if is_withdrawn { withdraw_from(client, shift) }
          unanswered.retain(it => it.clerk != who or it.day != day)
        }
        :assign(who, is_assigned) => {
          admin = signed_in("admin")
          admin.send(
            Server.people.assign(id_of(admin, names[who]), if is_assigned { 1 } else { none })
          )
          has_stage[who] = is_assigned
        }
        :wait_half_a_week => {
          wait(84h)
          hour += 84
        }
      }

      // Until time has passed, the first day's shift is on the screen of a clerk who has a stage.
      for who, name in names {
        own = unanswered.filter(it => it.clerk == who and hour - it.hour < 168).reversed()
        beside = own.filter(it => it.day == 0 and hour == 0 and has_stage[who])
        tab = signed_in(name).open_tab("/report")
        expect tab.texts(css(".slot .strike")) == beside.map(it => copy it.text)
        expect tab.texts(css(".strikes .strike"))
          == own.filter(it => not beside.has(it)).map(it => copy it.text)
        tab.close()
      }
    }
  })
}

test "each clerk sees just their own unanswered strikes of the last week, each once" (steps: Steps)
    with test_tabs {
  set_time_limit(2m)
  check_screens_after_each(steps)
}

test "they do so through a second strike, a withdrawal and the loss of their stage" with test_tabs {
  check_screens_after_each([
    :strike(0, 0),
    :strike(0, 1),
    :strike(1, 1),
    :assign(0, false),
    :assign(0, true),
    :wait_half_a_week,
    :strike(0, 3),
    :strike(0, 1),
    :report(1, 1, true),
    :wait_half_a_week,
  ])
}
