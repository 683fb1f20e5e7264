// At any width from 320 to 1,280 pixels, nothing runs off either side of any screen.
import calls { Edit }
import test_tabs { BrowserTab, css, open_blank_tab }
import server/scenarios { TestClient, anonymous, checkpoint, wait }
import ../share/line { StageName }
import ../share/shift { ShiftPlan }
import ./account { mailed_code, sign_in_by_form, signed_in }
import ./helpers {
  busy_depot, cancelling, listed_in, removing, send_tally, set_shifts, slot, supervisor,
  withdraw_from,
}
import ./main { play }
import ./people { id_of, invited }
import ./rota
import ./stages
import ./reset

with scenarios, test_tabs

test "every shift's name, times and Remove button are whole and in sight on Setup" {
  play(() => {
    _ = busy_depot()
    tab = supervisor().open_tab("/setup")
    whole_time = tab.bounding_box("End of shift 1").width
    for width in [320, 412, 430, 600, 768, 800] {
      tab.resize(width, 800)
      expect (width, tab.overflows_horizontally(css("html"))) == (width, false)
      expect (width, tab.overflows_horizontally(css(".plan, .plan input"))) == (width, false)
      for box in tab.bounding_boxes(css(".plan :is(input, button)")) {
        expect box.x >= 0.0 and box.x + box.width <= F64(width)
      }

      // A time's field doesn't say when it has cut its text short.
      for box in tab.bounding_boxes(css(".plan [type=time]")) { expect box.width >= whole_time }
    }
  })
}

// The narrowest width of each layout, and some between them.
const all_widths: List<Int> = [320, 412, 480, 560, 640, 768, 832, 930, 1024, 1280]

// What's inside a table may scroll in its frame. Some of the widgets' divs have no box to measure.
const everything = "body *:not(.data-table *, option, div), .data-table, [popover], [role=listbox]"

// These hold text that could spill out of them, or would scroll it sideways. A row's menu button
// always reaches a little past its cell.
const holders = """
  html, header, nav, main, h1, h2, h3, p, li, form, dialog, .alert, [popover], #notices,
  td:not(:has(button))
  """

fn fits(tab: BrowserTab, width: Int) -> Bool {
  tab.bounding_boxes(css(everything))
      .all(box => box.x > -0.5 and box.x + box.width < F64(width) + 0.5)
    and not tab.overflows_horizontally(css(holders))
}

// Says at which widths something that the tab now shows runs off the side. At each, it first
// presses `opener`, if there is one, and afterwards closes what that has opened.
fn misfits(tab: BrowserTab, widths: [Int], title: Str, opener: Text? = none) -> List<Text> {
  var found = List<Text>()
  for width in widths {
    tab.resize(width, 800)
    if opener is some(button) { tab.click(button) }
    if not fits(tab, width) { found.push("{width}") }
    if opener is not none { tab.press("escape") }
  }

  if found.is_empty() { [] } else { ["{title} at {found.join(" ")}"] }
}

fn misfits_on(tab: BrowserTab, widths: [Int], addresses: [Text]) -> List<Text> {
  addresses.flat_map(address => {
    tab.visit(address)
    misfits(tab, widths, address)
  })
}

fn misfits_behind(tab: BrowserTab, widths: [Int], button: Str) -> List<Text> {
  misfits(tab, widths, button, opener: button)
}

test "the usual screens fit every width, with a mouse or by touch" {
  set_time_limit(5m)
  play(() => {
    (_, tab) = (invited("sue", :admin, stage_id: 1), open_blank_tab())
    if each(false, true) { tab.add_touch_screen() }
    var found = misfits_on(tab, all_widths, ["/forgot-password", "/reset", "/"])
    sign_in_by_form(tab, "sue", "a-password")
    found += misfits_on(tab, all_widths, ["/", "/example", "/setup"])
    early = slot(busy_depot()[0], "2027-03-01 Early").shift.starts
    found += misfits_on(tab, all_widths, [
      "/",
      "/?span=day",
      "/report",
      "/shifts/{early}",
      "/shifts",
    ])
    found += misfits(tab, all_widths, "the filter", opener: css("main header button"))
    found += misfits_on(tab, all_widths, ["/removals", "/people", "/account", "/nowhere", "/setup"])
    tab.type("Time zone", "america/ar")
    expect found + misfits(tab, all_widths, "the zones") == []
  })
}

test "a supervisor's links fit across a tablet" {
  play(() => {
    tab = invited("susanna", :supervisor, stage_id: 1).0.open_tab("/removals")
    expect misfits(tab, [767, 768, 800, 1023, 1024], "the header") == []
  })
}

const long_login: Text = "w".repeat(64)

// A name of the greatest length, which ends in `number`.
fn longest(letters: Str, length: Int, number: Int) -> Text {
  "{letters.repeat((length - 1) / letters.char_count())}{number}"
}

// Gives the depot eight stages and six shifts, all with the longest names. The first shift has only
// just begun. Returns an admin at the first stage, whose name and address are the longest too.
fn crowded_depot(letters: Str) -> TestClient {
  admin = signed_in("admin")
  for stage in admin.send(Server.stages.list()) {
    change = Edit<StageName>.of(stage.name, longest(letters, 40, stage.id))
    _ = admin.send(Server.stages.rename(stage.id, change))
  }

  for id in 4..=8 { admin.send(Server.stages.add(longest(letters, 40, id))) }
  plans = List.filled_by(6, i => ShiftPlan {
    id: i,
    name: longest(letters, 20, i),
    from: rota.hour((9 + 4 * i) % 24),
    to: rota.hour((13 + 4 * i) % 24),
  })

  set_shifts(admin, plans)

  since = checkpoint()
  admin.send(Server.people.invite(longest(letters, 100, 1), "{long_login}@example.com", :admin, 1))
  anonymous().send(Server.reset.set_password(mailed_code(long_login, since), "a-password"))
  signed_in(long_login)
}

test "the longest names and large figures fit every width" {
  set_time_limit(10m)
  play(() => {
    choice: (Str, Bool, List<Int>) = each(
      ("W", true, all_widths),
      ("WWWWWW ", false, all_widths),
      ("W", false, [390, 1100]),
      ("WWWWWWWWWWWW ", false, [390]),
      ("関", false, [390]),
    )

    (letters, is_touched, widths) = choice
    (sue, ann) = (crowded_depot(letters), invited("ann", :supervisor, stage_id: 0).0)
    (name, sue_name) = (longest(letters, 20, 0), longest(letters, 100, 1))
    (shift, title) = ("2027-03-01 {name}", "Mon Mar 1 · {name}")
    tab = open_blank_tab()
    if is_touched { tab.add_touch_screen() }
    tab.visit("/setup")
    sign_in_by_form(tab, long_login, "a-password")
    var found = misfits(tab, widths, "Setup with no tallies")
    tab.click("Remove {longest(letters, 40, 1)}")
    expect tab.has_text(css("#notices"), "People are assigned")
    found += misfits(tab, widths, "a stage that can't be removed")
    tab.click("Rename {longest(letters, 40, 2)}")
    tab.type("End of shift 3", "14:00")
    tab.click("Save shifts")
    expect tab.has_text(css(".form-error"), "overlap")
    found += misfits(tab, widths, "shifts that overlap")

    // A day's chart has a label at each end.
    for number in [0, 1, 2] {
      send_tally(ann, "2027-02-28 {longest(letters, 20, number)}", 300)
    }

    send_tally(ann, shift, 1_000_000)
    found += misfits_on(tab, widths, ["/?span=day"])
    expect tab.texts(css("h1"))
      == ["1,000,900 parcels waiting, with the most at {longest(letters, 40, 1)}"]
    send_tally(ann, "2027-02-28 {longest(letters, 20, 3)}", 300)
    found += misfits_on(tab, widths, ["/?span=day"])

    // A tally opens a gap, until it's withdrawn.
    starts = slot(sue, shift).shift.starts
    send_tally(sue, shift, 1_000_000)
    send_tally(sue, "2027-02-28 {name}", 2000)
    found += misfits_on(tab, widths, ["/setup", "/report", "/shifts/{starts}", "/shifts", "/"])
    expect tab.is_visible("The tallies don't add up")
    withdraw_from(sue, shift)

    // The oldest parcel has waited for two thousand years, and over a hundred million follow it.
    send_tally(ann, "0001-01-02 {name}", 1_000_000)
    for day in 1..=20 {
      for number in 0..6 {
        send_tally(ann, "2027-02-{day.zero_pad(2)} {longest(letters, 20, number)}", 1_000_000)
      }
    }

    send_tally(sue, "2027-02-28 {name}", 100)
    send_tally(sue, shift, 200)
    sue.send(removing(sue, shift, 1, 1_000_000, note: longest(letters, 200, 0)))
    found += misfits_on(tab, widths, ["/", "/?span=day", "/shifts?page=6&page_size=10", "/report"])
    tab.type("Parcels in {title}", "1000000")
    tab.resize(320, 800)
    expect not tab.overflows_horizontally("Parcels in {title}")
    found += misfits_behind(tab, widths, "Replace {title}")
      + misfits_behind(tab, widths, "Withdraw {title}")
    send_tally(sue, shift, 150)
    wait(10s)
    tab.click("Replace {title}")
    found += misfits(tab, widths, "a change from elsewhere")
    tab.click("Use theirs")
    tab.click("Replace {title}")
    found += misfits(tab, widths, "a saved tally's notice")

    // Removals open a gap.
    for _ in 0..2 { sue.send(removing(sue, shift, 8, 1_000_000)) }
    sue.send(cancelling(listed_in(sue, "2027-03")[0], longest(letters, 200, 0)))
    found += misfits_on(tab, widths, ["/", "/shifts", "/removals"])
    found += misfits_behind(tab, widths, "Record a removal")
    tab.click("Record a removal")
    tab.type("Stage", longest(letters, 40, 8))
    found += misfits(tab, widths, "a removal's stage")
    tab.click("Close")
    found += misfits(tab, widths, "cancelling", opener: css(".removals tbody tr:last-child button"))
    found += misfits_on(tab, widths, ["/shifts/{starts}"])
    tab.click("Strike the tally of {sue_name}")
    found += misfits(tab, widths, "striking")
    tab.type("Reason", longest(letters, 200, 0))
    tab.click("Strike it")
    found += misfits_on(tab, widths, [
      "/shifts/{starts}",
      "/report",
      "/report?day=2027-02-10",
      "/people",
    ])
    found += misfits_behind(tab, widths, "Invite someone")

    // Someone who has moved is told which stage they reported for.
    sue.send(Server.people.assign(id_of(sue, long_login), 2))
    found += misfits_on(tab, widths, ["/report"])
    expect tab.is_visible("You reported 100 for {longest(letters, 40, 1)}.")

    sue.send(Server.people.invite("eve", "eve@example.com", :clerk))
    office = signed_in("admin").open_tab("/people")
    found += misfits_behind(office, widths, "Account of {sue_name}")
    office.click("Account of {sue_name}")
    office.click("Disable")
    found += misfits(office, widths, "a withdrawn invitation's notice")
    tab.click("Board")
    expect found + misfits(tab, widths, "an ended session") == []
  })
}
