// One shift: its tallies, their history, and how things stood when it ended.
import calls
import icons { Icon }
import locale
import widgets/dialog { Dialog }
import ../../share/shift { Shift }
import ../../src/shift_detail { Event, ListedTally, StageReport }
import ../../src/strikes
import ./layout { Field, Shell }
import ./pool_cards { PoolCards }
import ./words

view ShiftScreen(starts: Moment) at "/shifts/{starts}" in Shell {
  live detail = await Server.shift_detail.get(starts)
  live title = words.shift_title(@detail.shift)

  <title>{@title}</title>
  <header>
    <hgroup>
      <h1>{@title}</h1>
      <p>
        "{locale.date(@detail.shift.day, :long)} · {words.hours(@detail.shift)}"
        if not @detail.sees_everyone { " · You can see each stage's total, and your own tally." }
      </p>
    </hgroup>
    <Neighbors earlier={@detail.earlier} later={@detail.later}/>
  </header>
  <ul class="reports">
    for position, report in @detail.reports key report.stage.id {
      <ReportCard report={report} class="stage-{position}" may_strike={@detail.sees_everyone}/>
    }
  </ul>
  <section class="stack">
    <h2>
      if @detail.is_on_now { "Backlogs so far" } else { "Backlogs when the shift ended" }
    </h2>
    <PoolCards pools={@detail.pools}/>
  </section>
  if not @detail.events.is_empty() {
    <section class="stack">
      <h2>"History"</h2>
      <ul class="list history">
        for i, event in @detail.events key i {
          <li>
            <div>{describe(event)}</div>
            <small class="muted">{locale.date_time(event.at, zone: @detail.zone_name)}</small>
          </li>
        }
      </ul>
    </section>
  }
}

view Neighbors(earlier: Shift?, later: Shift?) {
  <nav class="row" aria-label="Other shifts">
    if earlier is some(shift) {
      <a class="button" href="/shifts/{shift.starts}"><Icon name={icons.chevron_left}/>"Earlier"</a>
    }
    if later is some(shift) {
      <a class="button" href="/shifts/{shift.starts}">"Later"<Icon name={icons.chevron_right}/></a>
    }
  </nav>
}

view ReportCard(report: StageReport, may_strike: Bool, ...li) {
  <li class="card report" ...>
    <h2>{report.stage.name}</h2>
    if report.total is some(total) {
      <p class="total"><strong>{locale.number(total)}</strong>" {words.verb(report.stage)}"</p>
    } else {
      <p class="total"><span class="badge warning">"No tally"</span></p>
    }
    if report.removed > 0 { <p class="removed">{words.removed(report.removed)}</p> }
    for listed in report.tallies key listed.tally.clerk_id {
      <TallyLine listed={listed} may_strike={may_strike}/>
    }
  </li>
}

view TallyLine(listed: ListedTally, may_strike: Bool) {
  var is_striking = false

  <div class="tally">
    <span class="clerk">{listed.clerk}</span>
    <span class="number">{locale.number(listed.tally.count)}</span>
    if may_strike {
      <button
        class="ghost small"
        aria-label="Strike the tally of {listed.clerk}"
        on.click={@is_striking = true}
      >
        "Strike"
      </button>
    }
  </div>
  if @is_striking {
    <StrikeDialog listed={listed} on.close={@is_striking = false}/>
  }
}

view StrikeDialog(listed: ListedTally, on.close) {
  live decision = calls.deciding_on(listed.tally)

  <Dialog aria-label="Strike a tally" on.close={on.close()}>
    <form
      on.submit={
        await Server.strikes.strike(@decision.seen, form)
        on.close()
      }
    >
      <h2>"Strike {listed.clerk}'s tally of {locale.number(listed.tally.count)}?"</h2>
      <p class="muted">
        "It will no longer be counted. They'll see your reason, and can report again."
      </p>
      <Field label="Reason" name="reason" required autocomplete="off" autofocus/>
      <footer>
        <button type="button" on.click={on.close()}>"Cancel"</button>
        <button class="danger">"Strike it"</button>
      </footer>
    </form>
  </Dialog>
}

fn describe(event: Event) -> Text {
  (was, became) = (locale.number(event.was else 0), locale.number(event.became else 0))
  if event.reason is some(reason) {
    return "{event.by} struck {event.clerk}'s {was} for {event.stage_name}: {reason}"
  }

  match (event.was, event.became) {
    (none, _) => "{event.clerk} reported {became} for {event.stage_name}"
    (_, none) => "{event.clerk} withdrew {was} for {event.stage_name}"
    else => "{event.clerk} replaced {was} with {became} for {event.stage_name}"
  }
}
