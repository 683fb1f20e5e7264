// One shift on a clerk's report screen.
import calls { Edit }
import editing { Draft }
import form_state
import locale
import widgets/toasts
import ../../share/line { Count, Stage }
import ../../share/shift { too_old_message }
import ../../src/report { Slot, Strike }
import ./shift_link { ShiftLink }
import ./slip_question { is_meant }
import ./withdrawal { Withdrawal }
import ./words

// `title` is what the controls and their messages call the shift.
pub view TallyRow(slot: Slot, stage: Stage, title: Str) {
  <li class="card slot" class.now={slot.is_on_now}>
    <div class="about">
      <h2>
        if slot.is_reported {
          <ShiftLink shift={slot.shift}/>
        } else {
          {words.shift_title(slot.shift)}
        }
        if slot.is_on_now {
          <span class="badge primary">"On now"</span>
        } else if slot.is_reported and slot.stage_total is none {
          <span class="badge warning">"Unreported"</span>
        }
      </h2>
      <small class="muted">"{words.hours(slot.shift)} · {progress(slot)}"</small>
      if slot.strike is some(strike) { <StrikeNotice strike={strike}/> }
    </div>
    if slot.own is some(own) and own.stage.id != stage.id {
      <p class="muted">"You reported {locale.number(own.count)} for {own.stage.name}."</p>
    } else if slot.needs_supervisor {
      <p class="muted">{too_old_message}</p>
    } else {
      <TallyForm slot={slot} stage={stage} title={title} key={stage.id}/>
    }
  </li>
}

pub view StrikeNotice(strike: Strike) {
  <small class="danger strike">
    "{strike.by} struck your tally of {locale.number(strike.count)}: {strike.reason}"
  </small>
}

fn progress(slot: Slot) -> Text {
  total = slot.stage_total else return "No tallies for your stage"
  "Stage total {locale.number(total)}"
}

view TallyForm(slot: Slot, stage: Stage, title: Str) {
  var draft = Draft.of(slot.own?.count)
  var fresh_starts = 0  // This is part of the form's key, and a new key empties its field.
  live is_locked = withdrawal.is_on_its_way(slot.shift.starts)

  fn save(change: Edit<Count?>) {
    if form_state.typed(change) is some(count) and not await is_meant(count, slot.shift, stage) {
      return
    }

    await Server.report.save(slot.shift, stage.id, change)
    toasts.show("Your tally for {title} is saved.", kind: :success)
  }

  <form
    class.reported={slot.own is not none}
    edits={edit @draft}
    key="{slot.shift.starts} {@fresh_starts}"
    on.submit={await save(form)}
  >
    <div class="count">
      <input
        aria-label="Parcels in {title}"
        placeholder="Parcels {words.verb(stage)}"
        inputmode="numeric"
        autocomplete="off"
        value={edit @draft}
        required
        disabled={@is_locked}
      />
    </div>
    if slot.own is not none {
      <button aria-label="Replace {title}" disabled={@is_locked}>"Replace"</button>
    } else {
      <button class.primary={slot.is_on_now} aria-label="Report {title}">"Report"</button>
    }
    <Withdrawal slot={slot} title={title} on.done={@fresh_starts += 1}/>
  </form>
}
