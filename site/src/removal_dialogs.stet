// Where a supervisor records a removal, and where they cancel one.
import calls
import time { Date }
import widgets/dialog { Dialog }
import widgets/toasts
import ../../share/line { Stage }
import ../../share/removal { Cause, Note, RemovedCount }
import ../../src/removals { Listed }
import ./layout { Field }
import ./words

// `on.record` is given the day of the removal's shift.
pub view RecordDialog(today: Date, stages: List<Stage>, on.record: Date, on.close) {
  var day = today
  live found = Server.removals.shifts(@day)
  live shifts = @found else []

  fn record(starts: Text, stage_id: Int, count: RemovedCount, cause: Cause, note: Note?) {
    shift = copy (@shifts.first_where(it => "{it.starts}" == starts)
      else fail calls.invalid("Choose a shift.", field: "starts"))
    await Server.removals.record(shift, stage_id, count, cause, note)
    toasts.show("The removal is recorded.", kind: :success)
    await on.record(shift.day)
    await on.close()
  }

  <Dialog aria-label="Record a removal" on.close={on.close()}>
    <form on.submit={await record(form)}>
      <h2>"Record a removal"</h2>
      <label>"Day" <input type="date" max={today} value={edit @day} required/></label>
      <label>
        "Shift"
        <select name="starts" required>
          <option value="">"Choose a shift"</option>
          for shift in @shifts key shift.starts {
            <option value="{shift.starts}">
              "{words.shift_title(shift)} {words.hours(shift)}"
            </option>
          }
        </select>
      </label>
      <label>
        "Stage"
        <select name="stage_id" required>
          <option value="">"Choose a stage"</option>
          for stage in stages { <option value={stage.id}>{stage.name}</option> }
        </select>
      </label>
      <Field label="Parcels" name="count" inputmode="numeric" required autocomplete="off"/>
      <label>
        "Cause"
        <select name="cause" required>
          <option value="">"Choose a cause"</option>
          for cause in Cause.all { <option value={cause.name}>{cause.label}</option> }
        </select>
      </label>
      <Field label="Note (optional)" name="note" autocomplete="off"/>
      <p class="muted">
        "Clerks will see only how many were removed. A removal can be cancelled, but not edited."
      </p>
      <footer>
        <button type="button" on.click={on.close()}>"Close"</button>
        <button class="primary">"Record"</button>
      </footer>
    </form>
  </Dialog>
}

pub view CancelDialog(listed: Listed, on.close) {
  <Dialog aria-label="Cancel a removal" on.close={on.close()}>
    <form
      on.submit={
        await Server.removals.cancel(listed.shift.day.year_month(), listed.number, form)
        on.close()
      }
    >
      <h2>"Cancel {words.removal(listed)}?"</h2>
      <p class="muted">"It will stay in the list, and count for nothing. This can't be undone."</p>
      <Field label="Reason" name="reason" required autocomplete="off" autofocus/>
      <footer>
        <button type="button" on.click={on.close()}>"Keep it"</button>
        <button class="danger">"Cancel it"</button>
      </footer>
    </form>
  </Dialog>
}
