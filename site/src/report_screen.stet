// Where a clerk reports their shifts.
import icons { Icon }
import router
import time { Date }
import ../../share/line { Stage, arrivals }
import ../../share/shift { Shift }
import ../../src/board
import ../../src/ledger { Pool }
import ../../src/report { Sheet, Strike }
import ./layout { Shell }
import ./pool_cards { PoolCards }
import ./tally_row { StrikeNotice, TallyRow }
import ./words

view ReportScreen(day: Date? = none) at "/report" in Shell {
  live sheet = await Server.report.sheet(day)
  live strikes = await Server.report.recent_strikes()
  live pools = await Server.board.backlogs()

  <title>"Report"</title>
  <OtherStrikes recent={@strikes} sheet={@sheet}/>
  if @sheet.stage is some(stage) {
    <header>
      <hgroup>
        <h1>"Report for {stage.name}"</h1>
        <p>
          {question(stage)} " Count only your own, since colleagues' tallies are added to yours."
        </p>
      </hgroup>
      <DayPicker sheet={@sheet}/>
    </header>
    <div class="sheet">
      <ul class="slots">
        for slot in @sheet.slots key slot.shift.starts {
          <TallyRow slot={slot} stage={stage} title={title_on(@sheet, slot.shift)}/>
        }
      </ul>
      <Effects pools={@pools} stage={stage}/>
    </div>
  } else {
    <h1>"Report"</h1>
    <p class="empty">"You aren't assigned to a stage. A supervisor can assign you, under Team."</p>
  }
}

// A strike whose shift is on the screen is shown there. A clerk with no stage is shown no shifts.
view OtherStrikes(recent: List<Strike>, sheet: Sheet) {
  live strikes = recent.filter(strike => {
    sheet.stage is none or not sheet.slots.any(slot => slot.shift.starts == strike.shift.starts)
  })

  if not @strikes.is_empty() {
    <div class="alert danger">
      <ul class="strikes" aria-label="Your struck tallies">
        for strike in @strikes key strike.shift.starts {
          shift = strike.shift
          <li>
            <a href="/report?day={shift.day}">{words.shift_title(shift)}</a>
            " "
            <small class="muted">"{shift.day.year} · {words.hours(shift)}"</small>
            <StrikeNotice strike={strike}/>
          </li>
        }
      </ul>
    </div>
  }
}

// If two shifts have the same day and name, their hours tell them apart.
fn title_on(sheet: Sheet, shift: Shift) -> Text {
  title = words.shift_title(shift)
  alike = sheet.slots.count(it => it.shift.day == shift.day and it.shift.name == shift.name)
  if alike > 1 { "{title} {words.hours(shift)}" } else { title }
}

fn question(stage: Stage) -> Text {
  if stage.id == arrivals.id { return "How many parcels arrived during your shift?" }
  "How many parcels did you finish during your shift?"
}

// These are the backlogs that the clerk's tallies change, so a slip shows up as soon as it's saved.
view Effects(pools: List<Pool>, stage: Stage) {
  <aside aria-label="What your tallies change">
    <PoolCards
      pools={pools.filter(pool => pool.stage.id == stage.id or pool.source.id == stage.id)}
    />
  </aside>
}

view DayPicker(sheet: Sheet) {
  // A date that's half typed may be any day, so the field is left alone until the clerk moves on.
  var typed = sheet.day
  var is_typing = false

  task follow_sheet {
    run while not @is_typing
    restart on sheet.day

    @typed = sheet.day
  }

  fn leave_field() {
    @is_typing = false
    if @typed > sheet.today { show(sheet.today) }
  }

  fn show(day: Date?) {
    if day is some(chosen) and chosen < sheet.today {
      router.replace("/report?day={chosen}")
    } else {
      router.replace("/report")
    }
  }

  <div class="row day-picker">
    <button class="icon" aria-label="Earlier shifts" on.click={show(sheet.day.plus_days(-1))}>
      <Icon name={icons.chevron_left}/>
    </button>
    <input
      type="date"
      aria-label="Day"
      max={sheet.today}
      value={edit @typed}
      on.change={if @typed <= sheet.today { show(@typed) }}
      on.focus={@is_typing = true}
      on.blur={leave_field()}
    />
    <button
      class="icon"
      aria-label="Later shifts"
      disabled={sheet.day == sheet.today}
      on.click={show(sheet.day.plus_days(1))}
    >
      <Icon name={icons.chevron_right}/>
    </button>
  </div>
}
