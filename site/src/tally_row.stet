// One shift on a clerk's report screen.
import calls { Edit }
import editing { Draft }
import form_state
import locale
import widgets/dialog
import widgets/toasts
import ../../share/line { Count, Stage }
import ../../share/shift { too_old_message }
import ../../src/report { OwnTally, Slot, Strike }
import ../../src/slips { Yardstick }
import ./shift_link { ShiftLink }
import ./words

// `title` is what the controls and their messages call the shift.
pub view TallyRow(slot: Slot, stage: Stage, title: Str) {
  <li class="card slot" class.now={slot.is_on_now}>
    <div class="about">
      <h2>
        if slot.is_reported {
          <ShiftLink shift={slot.shift}/>
        } else {
          {words.shift_title(slot.shift)}
        }
        if slot.is_on_now {
          <span class="badge primary">"On now"</span>
        } else if slot.is_reported and slot.stage_total is none {
          <span class="badge warning">"Unreported"</span>
        }
      </h2>
      <small class="muted">"{words.hours(slot.shift)} · {progress(slot)}"</small>
      if slot.strike is some(strike) { <StrikeNotice strike={strike}/> }
    </div>
    if slot.own is some(own) and own.stage.id != stage.id {
      <p class="muted">"You reported {locale.number(own.count)} for {own.stage.name}."</p>
    } else if slot.needs_supervisor {
      <p class="muted">{too_old_message}</p>
    } else {
      <TallyForm slot={slot} stage={stage} title={title} key={stage.id}/>
    }
  </li>
}

pub view StrikeNotice(strike: Strike) {
  <small class="danger strike">
    "{strike.by} struck your tally of {locale.number(strike.count)}: {strike.reason}"
  </small>
}

fn progress(slot: Slot) -> Text {
  total = slot.stage_total else return "No tallies for your stage"
  "Stage total {locale.number(total)}"
}

view TallyForm(slot: Slot, stage: Stage, title: Str) {
  var draft = Draft.of(slot.own?.count)

  fn save(change: Edit<Count?>) {
    if form_state.typed(change) is some(count)
        and await Server.slips.check(slot.shift.starts, stage.id, count) is some(yardstick) {
      question = slip_question(count, yardstick)
      if not await dialog.confirm(question, accept: "Save it", decline: "Change it") { return }
    }

    await Server.report.save(slot.shift, stage.id, change)
    toasts.show("Your tally for {title} is saved.", kind: :success)
  }

  <form
    class.reported={slot.own is not none}
    edits={edit @draft}
    key={slot.shift.starts}
    on.submit={await save(form)}
  >
    <div class="count">
      <input
        aria-label="Parcels in {title}"
        placeholder="Parcels {words.verb(stage)}"
        inputmode="numeric"
        autocomplete="off"
        value={edit @draft}
        required
      />
    </div>
    if slot.own is some(own) {
      <button aria-label="Replace {title}">"Replace"</button>
      <WithdrawButton own={own} title={title}/>
    } else {
      <button class.primary={slot.is_on_now} aria-label="Report {title}">"Report"</button>
    }
  </form>
}

fn slip_question(count: Count, yardstick: Yardstick) -> Text {
  figure = if yardstick.kind is :stage_total { "stage total" } else { "tally" }
  largest = "{locale.number(yardstick.count)}, in {words.shift_title(yardstick.shift)}"
  question = "Save {locale.number(count)}? The largest recent {figure} here is {largest}."
  if yardstick.kind is not :own_tally { return question }
  "{question} That leaves out your colleagues' tallies, which are private."
}

view WithdrawButton(own: OwnTally, title: Str) {
  live decision = calls.deciding_on(own)

  <button
    type="button"
    class="ghost"
    aria-label="Withdraw {title}"
    on.click={
      question = "Withdraw your tally of {locale.number(own.count)} for {title}?"
      if await dialog.confirm(question, accept: "Withdraw it", is_destructive: true) {
        await Server.report.withdraw(@decision.seen)
      }
    }
  >
    "Withdraw"
  </button>
}
