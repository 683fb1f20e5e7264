// How a supervisor records, cancels and lists the parcels that have left the line.
import calls
import fields
import time { Date, YearMonth }
import server/backend { Now, Staff, Tx, User }
import ../share/line { Stage, arrivals }
import ../share/removal { Cause, Note, RemovedCount }
import ../share/shift { Shift }
import ./access
import ./account
import ./offers
import ./roles { Role }
import ./state { Cancellation, Removal, State }

pub type Reason = state.Reason

// These are the shifts that a clerk's sheet has for the day, newest first.
export query shifts(_: Staff, db: State, now: Now, day: Date) -> List<Shift> {
  offers.begun_shifts(db, day, db.rota.day_at(now), now)
}

// allow(mass-assignment): `shift` is only saved if it equals one that the server has worked out.
export mutation record(
  _: Staff,
  edit db: State,
  edit tx: Tx,
  shift: Shift,
  stage_id: Int,
  count: RemovedCount,
  cause: Cause,
  note: Note?,
) {
  // Neither the shift's age nor the size of the backlog makes any difference.
  claim succeeds
    == ((old db).shifts_on(shift.day).has(shift)
      and shift.starts <= tx.now
      and any stage in (old db).stages { stage.id == stage_id }
      and stage_id != arrivals.id)

  claim if succeeds {
    db.saved_removal((shift.day.year_month().first_day(), (old db).removals.size())) is some(saved)
      and (saved.shift, saved.stage.id) == (shift, stage_id)
      and (saved.count, saved.cause, saved.note) == (count, cause, note)
      and db.removed_at((shift.starts, stage_id))
        == (old db).removed_at((shift.starts, stage_id)) + count
  }

  offers.check_is_offered_and_begun(db, shift, tx.now, advice: "Choose one again.")
  if stage_id == arrivals.id { fail calls.invalid("Choose a stage after Arrivals.") }
  stage = copy (db.stages.first_where(it => it.id == stage_id)
    else fail calls.invalid("That stage has been removed."))
  db.add_removal(Removal { shift, stage, count, cause, note, by: tx.user_id, at: tx.now })
}

// A removal is never edited, so its month and number say all that the supervisor saw.
export mutation cancel(
  staff: Staff,
  edit db: State,
  edit tx: Tx,
  month: YearMonth,
  number: Int,
  reason: Reason,
) {
  spec wanted = (month.first_day(), number)
  claim if staff.role >= Role.supervisor.rank() {
    succeeds == ((old db).saved_removal(wanted) is some(had) and had.cancellation is none)
  }

  claim if succeeds { db.saved_removal(wanted)?.cancellation?.reason == reason }

  claim db.removals.differs_only_at((old db).removals, wanted)

  key = (month.first_day(), number)
  found = access.removal(db, User.of_staff(staff), key)
    else fail calls.not_found("There's no such removal.")
  if found.cancellation is some(earlier) {
    fail calls.invalid("{account.name_of(db, earlier.by)} has already cancelled that removal.")
  }

  db.cancel_removal(key, found, Cancellation { by: tx.user_id, at: tx.now, reason })
}

// Here `by` is a person's name.
pub data Cancelled { by: Text, at: Moment, reason: Text }

pub data Listed {
  number: Int,
  shift: Shift,
  stage: Stage,
  count: Int,
  cause: Cause,
  note: Text?,
  by: Text,
  at: Moment,
  cancelled: Cancelled?,
}

pub Listed is fields.Fields

// `by_cause` is in the order of `Cause.all`.
pub data StageTotals { stage: Stage, by_cause: List<Int> }

pub StageTotals is fields.Fields

pub data Listing {
  month: YearMonth,
  today: Date,
  zone_name: Text,
  totals: List<StageTotals>,
  removals: List<Listed>,  // The latest shift is first, and within a shift the latest recorded.
}

// With no `month`, this lists the depot's current one.
export query list(staff: Staff, db: State, now: Now, month: YearMonth?) -> Listing {
  // No removal is left out of its month, whatever has become of it, its stage or its shift.
  claim succeeds and (month is none or result.month == month)
  claim if staff.role >= Role.supervisor.rank() {
    succeeds and every number: Int {
      if db.saved_removal((result.month.first_day(), number)) is some(saved) {
        any it in result.removals { it.is_copy_of(number, saved) }
      }
    }
  }

  today = db.rota.day_at(now)
  shown = month else today.year_month()
  found = access.removals(db, User.of_staff(staff), shown)
  Listing {
    month: shown,
    today,
    zone_name: db.rota.zone_name,
    totals: db.stages.map(stage => totals_of(found, stage)),
    removals: found
      .map(((number, saved)) => listed(db, number, saved))
      .sorted_by(it => (it.shift.starts, it.number))
      .reversed(),
  }
}

fn totals_of(found: [(Int, Removal)], stage: Stage) -> StageTotals {
  by_cause = Cause.all.map(cause => found.sum(((_, it)) => {
    if it.stage.id == stage.id and it.cause == cause { it.parcels() } else { 0 }
  }))

  StageTotals { stage, by_cause }
}

fn listed(db: State, number: Int, saved: Removal) -> Listed {
  claim result.is_copy_of(number, saved)

  Listed {
    number,
    shift: saved.shift,
    stage: db.stages.first_where(it => it.id == saved.stage.id) else saved.stage,
    count: saved.count,
    cause: saved.cause,
    note: saved.note,
    by: account.name_of(db, saved.by),
    at: saved.at,
    cancelled: saved.cancellation.map(it => Cancelled {
      by: account.name_of(db, it.by),
      at: it.at,
      reason: it.reason,
    }),
  }
}

spec fn Listed.is_copy_of(self, number: Int, saved: Removal) -> Bool {
  @number == number
    and @shift == saved.shift
    and @stage.id == saved.stage.id
    and @count == saved.count
    and @cause == saved.cause
    and @note == saved.note
    and @at == saved.at
    and @cancelled?.at == saved.cancellation?.at
    and @cancelled?.reason == saved.cancellation?.reason
}
