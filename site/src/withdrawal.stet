// How a clerk withdraws a tally.
//
// A form takes any change to its saved tally for someone else's, and asks what to keep. So the tab
// remembers each withdrawal that it sends, and when that tally goes, has the form start afresh.
import calls
import json { Json }
import locale
import storage
import widgets/dialog
import ../../src/report { OwnTally, Slot }

// Goes in a shift's form, even if there's no tally. The form should start afresh at `on.done`.
pub view Withdrawal(slot: Slot, title: Str, on.done) {
  task notice_when_done {
    run while slot.own is none and is_expected(slot.shift.starts)

    on.done()
    stop_expecting(slot.shift.starts)
  }

  if slot.own is some(own) { <WithdrawButton own={own} title={title}/> }
}

// The form should be locked meanwhile, or a report would wait behind it and then be refused.
pub fn is_on_its_way(shift: Moment) -> Bool {
  Server.report.withdraw.pending.any(call => call.args.seen.value.shift == shift)
}

view WithdrawButton(own: OwnTally, title: Str) {
  live decision = calls.deciding_on(own)

  fn withdraw() {
    question = "Withdraw your tally of {locale.number(own.count)} for {title}?"
    if not await dialog.confirm(question, accept: "Withdraw it", is_destructive: true) { return }

    start_expecting(own.shift)
    await Server.report.withdraw(@decision.seen) catch error {
      // After :uncertain it may have been saved with its reply lost, so the tally may yet go. After
      // any other failure it wasn't, so if the tally goes, that's a change from elsewhere.
      if error.kind is not :uncertain { stop_expecting(own.shift) }
      fail error
    }
  }

  <button type="button" class="ghost" aria-label="Withdraw {title}" on.click={await withdraw()}>
    "Withdraw"
  </button>
}

// The shifts whose tallies this tab has asked to withdraw, and hasn't yet seen go. They're stored,
// since on a slow network the clerk may leave the screen or reload it before then.
live withdrawing = storage.slot("withdrawing", Withdrawing {}, area: :session)

data Withdrawing { shifts: List<Moment> = [] }

Withdrawing is Json

fn is_expected(shift: Moment) -> Bool { @withdrawing.value.shifts.has(shift) }

fn start_expecting(shift: Moment) { @withdrawing.change(it => it.shifts.push(shift)) }

fn stop_expecting(shift: Moment) {
  @withdrawing.change(it => it.shifts.retain(other => other != shift))
}
