// Where a clerk reports their shifts.
import icons { Icon }
import router
import time { Date }
import ../../share/line { Stage, arrivals }
import ../../src/report { Sheet }
import ./layout { Shell }
import ./tally_row { TallyRow }

view ReportScreen(day: Date? = none) at "/report" in Shell {
  live sheet = await Server.report.sheet(day)

  <title>"Report"</title>
  if @sheet.stage is some(stage) {
    <header>
      <hgroup>
        <h1>"Report for {stage.name}"</h1>
        <p>
          {question(stage)} " Count only your own, since colleagues' tallies are added to yours."
        </p>
      </hgroup>
      <DayPicker sheet={@sheet}/>
    </header>
    <ul class="slots">
      for slot in @sheet.slots key slot.shift.starts { <TallyRow slot={slot} stage={stage}/> }
    </ul>
  } else {
    <h1>"Report"</h1>
    <p class="empty">"You aren't assigned to a stage. A supervisor can assign you, under Team."</p>
  }
}

fn question(stage: Stage) -> Text {
  if stage.id == arrivals.id { return "How many parcels arrived during your shift?" }
  "How many parcels did you finish during your shift?"
}

view DayPicker(sheet: Sheet) {
  fn show(day: Date?) {
    if day is some(chosen) and chosen < sheet.today {
      router.replace("/report?day={chosen}")
    } else {
      router.replace("/report")
    }
  }

  <div class="row day-picker">
    <button class="icon" aria-label="Earlier shifts" on.click={show(sheet.day.plus_days(-1))}>
      <Icon name={icons.chevron_left}/>
    </button>
    <input
      type="date"
      aria-label="Day"
      max={sheet.today}
      value={sheet.day}
      on.change={show(value)}
    />
    <button
      class="icon"
      aria-label="Later shifts"
      disabled={sheet.day == sheet.today}
      on.click={show(sheet.day.plus_days(1))}
    >
      <Icon name={icons.chevron_right}/>
    </button>
  </div>
}
