// A clerk's own tallies.
import calls { Edit, Seen }
import time { Date }
import server/backend { Now, User }
import ../share/line { Count, Stage }
import ../share/shift { Shift }
import ./access
import ./account
import ./state { Author, State, Tally }

pub data OwnTally { shift: Moment, stage: Stage, count: Count }

// A supervisor has removed the clerk's tally, and they haven't reported it again.
pub data Strike { count: Count, by: Text, reason: Text }

pub data Slot {
  shift: Shift,
  is_on_now: Bool,
  own: OwnTally?,
  strike: Strike?,
  stage_total: Int?,  // This is none if nobody has reported for the clerk's stage.
  has_tallies: Bool,  // Whether anybody has reported, at any stage.
}

// `slots` are the shifts that have begun on `day` and on the day before, newest first.
pub data Sheet { stage: Stage?, day: Date, today: Date, slots: List<Slot> }

export query sheet(user: User, db: State, now: Now, day: Date?) -> Sheet {
  today = db.rota.day_at(now)
  last_day = if day is some(chosen) and chosen < today { chosen } else { today }
  shifts = [last_day.plus_days(-1), some(last_day)]
    .filter_map(it => it)
    .flat_map(it => db.shifts_on(it))
    .filter(it => it.starts <= now)

  stage = db.stage_of(user.id)
  slots = shifts.sorted_by(it => it.starts).reversed().map(it => Slot {
    shift: it,
    is_on_now: now < it.ends,
    own: access.tally(db, user, it.starts, user.id).map(tally => shown(db, tally)),
    strike: strike_in(db, user, it),
    stage_total: stage_total(db, it, stage),
    has_tallies: db.shifts.has(it.starts),
  })

  Sheet { stage, day: last_day, today, slots }
}

fn strike_in(db: State, user: User, shift: Shift) -> Strike? {
  own = access.revisions(db, user, shift.starts).filter(((clerk_id, _)) => clerk_id == user.id)
  (_, latest) = try own.last()
  Strike {
    count: try latest.was,
    by: account.name_of(db, latest.by.id),
    reason: try latest.by.reason,
  }
}

fn stage_total(db: State, shift: Shift, stage: Stage?) -> Int? {
  total = try db.totals.get((shift.starts, (try stage).id))
  total.parcels
}

fn shown(db: State, tally: Tally) -> OwnTally {
  OwnTally { shift: tally.shift, stage: db.stage(tally.stage_id), count: tally.count }
}

// `shift` and `stage_id` are what the clerk's screen showed. The Edit begins from none if they had
// no tally.
// allow(mass-assignment): `shift` is only saved if it equals one that the server has worked out.
export mutation save(
  user: User,
  edit db: State,
  now: Now,
  shift: Shift,
  stage_id: Int,
  change: Edit<Count?>,
) -> Count? {
  access.check_may_report(db, user, stage_id)
  check_is_open(db, shift, now)

  previous = access.tally(db, user, shift.starts, user.id)
  if previous is some(other) and other.stage_id != stage_id {
    name = db.stage(other.stage_id).name
    fail calls.invalid(
      "You've already reported this shift for {name}, and can only have one tally."
    )
  }

  count = change.over(previous?.count) else fail calls.invalid("Enter a number of parcels.")
  if previous?.count != count {
    tally = Tally { shift: shift.starts, stage_id, count }
    db.put_tally(shift, user.id, previous, tally, Author { id: user.id, at: now })
  }

  count
}

fn check_is_open(db: State, shift: Shift, now: Moment) {
  if not db.shifts_on(shift.day).has(shift) {
    fail calls.invalid("The shifts have been changed. Choose yours again.")
  }

  if now < shift.starts { fail calls.invalid("That shift hasn't begun yet.") }
}

// allow(mass-assignment): `seen` is only compared.
export mutation withdraw(user: User, edit db: State, now: Now, seen: Seen<OwnTally>) {
  tally = access.tally(db, user, seen.value.shift, user.id) else return
  access.check_may_report(db, user, tally.stage_id)
  seen.check_unchanged(shown(db, tally))
  db.remove_tally(user.id, tally, Author { id: user.id, at: now })
}
