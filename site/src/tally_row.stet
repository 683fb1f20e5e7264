// One shift on a clerk's report screen.
import calls { Edit }
import editing { Draft }
import form_state
import json { Json }
import locale
import storage
import widgets/dialog
import widgets/toasts
import ../../share/line { Count, Stage }
import ../../share/shift { Shift, too_old_message }
import ../../src/report { OwnTally, Slot, Strike }
import ../../src/slips
import ./shift_link { ShiftLink }
import ./words

// `title` is what the controls and their messages call the shift.
pub view TallyRow(slot: Slot, stage: Stage, title: Str) {
  <li class="card slot" class.now={slot.is_on_now}>
    <div class="about">
      <h2>
        if slot.is_reported {
          <ShiftLink shift={slot.shift}/>
        } else {
          {words.shift_title(slot.shift)}
        }
        if slot.is_on_now {
          <span class="badge primary">"On now"</span>
        } else if slot.is_reported and slot.stage_total is none {
          <span class="badge warning">"Unreported"</span>
        }
      </h2>
      <small class="muted">"{words.hours(slot.shift)} · {progress(slot)}"</small>
      if slot.strike is some(strike) { <StrikeNotice strike={strike}/> }
    </div>
    if slot.own is some(own) and own.stage.id != stage.id {
      <p class="muted">"You reported {locale.number(own.count)} for {own.stage.name}."</p>
    } else if slot.needs_supervisor {
      <p class="muted">{too_old_message}</p>
    } else {
      <TallyForm slot={slot} stage={stage} title={title} key={stage.id}/>
    }
  </li>
}

pub view StrikeNotice(strike: Strike) {
  <small class="danger strike">
    "{strike.by} struck your tally of {locale.number(strike.count)}: {strike.reason}"
  </small>
}

fn progress(slot: Slot) -> Text {
  total = slot.stage_total else return "No tallies for your stage"
  "Stage total {locale.number(total)}"
}

// The shifts whose tallies this tab has asked to withdraw, and hasn't yet seen go. On a slow
// network, the clerk may leave the screen or reload it before then.
live withdrawing = storage.slot("withdrawing", Withdrawing {}, area: :session)

data Withdrawing { shifts: List<Moment> = [] }

Withdrawing is Json

fn stop_withdrawing(shift: Moment) {
  @withdrawing.change(it => it.shifts.retain(other => other != shift))
}

view TallyForm(slot: Slot, stage: Stage, title: Str) {
  var draft = Draft.of(slot.own?.count)
  var withdrawals = 0

  // A report would wait behind the withdrawal, and then be refused.
  live is_locked =
    Server.report.withdraw.pending.any(call => call.args.seen.value.shift == slot.shift.starts)

  // The form would take the clerk's own withdrawal for someone else's change, so it gets a new key.
  task start_afresh {
    run while slot.own is none and @withdrawing.value.shifts.has(slot.shift.starts)

    @withdrawals += 1
    stop_withdrawing(slot.shift.starts)
  }

  fn save(change: Edit<Count?>) {
    if form_state.typed(change) is some(count) and not await is_meant(count, slot.shift, stage) {
      return
    }

    await Server.report.save(slot.shift, stage.id, change)
    toasts.show("Your tally for {title} is saved.", kind: :success)
  }

  <form
    class.reported={slot.own is not none}
    edits={edit @draft}
    key="{slot.shift.starts} {@withdrawals}"
    on.submit={await save(form)}
  >
    <div class="count">
      <input
        aria-label="Parcels in {title}"
        placeholder="Parcels {words.verb(stage)}"
        inputmode="numeric"
        autocomplete="off"
        value={edit @draft}
        required
        disabled={@is_locked}
      />
    </div>
    if slot.own is some(own) {
      <button aria-label="Replace {title}" disabled={@is_locked}>"Replace"</button>
      <WithdrawButton own={own} title={title}/>
    } else {
      <button class.primary={slot.is_on_now} aria-label="Report {title}">"Report"</button>
    }
  </form>
}

// Asks about a count that looks like a slip. Any other is taken to be meant.
fn is_meant(count: Count, shift: Shift, stage: Stage) -> Bool {
  // A query alone gives up after 3 seconds of an outage, where a save keeps trying for 30.
  found = await calls.with_retries(
    () => await Server.slips.check(shift.starts, stage.id, count),
    tries: 6,
  )

  yardstick = found else return true

  figure = if yardstick.kind is :stage_total { "stage total" } else { "tally" }
  largest = "{locale.number(yardstick.count)}, in {words.shift_title(yardstick.shift)}"
  await dialog.confirm(
    "Save {locale.number(count)}? The largest recent {figure} here is {largest}.",
    detail: if yardstick.kind is :own_tally { only_own_note } else { "" },
    accept: "Save it",
    decline: "Change it",
  )
}

const only_own_note = "That leaves out your colleagues' tallies, which are private."

view WithdrawButton(own: OwnTally, title: Str) {
  live decision = calls.deciding_on(own)

  <button
    type="button"
    class="ghost"
    aria-label="Withdraw {title}"
    on.click={
      question = "Withdraw your tally of {locale.number(own.count)} for {title}?"
      if await dialog.confirm(question, accept: "Withdraw it", is_destructive: true) {
        @withdrawing.change(it => it.shifts.push(own.shift))
        await Server.report.withdraw(@decision.seen) catch error {
          if error.kind is not :uncertain { stop_withdrawing(own.shift) }
          fail error
        }
      }
    }
  >
    "Withdraw"
  </button>
}
