// A clerk's own tallies.
import calls { Edit, Seen }
import time { Date }
import server/backend { Now, User }
import ../share/line { Count, Stage }
import ../share/shift { Shift, too_old_message }
import ./access
import ./account
import ./offers
import ./roles { Role }
import ./state { Author, Revision, State, Tally }

pub data OwnTally { shift: Moment, stage: Stage, count: Count }

// A supervisor has removed the clerk's tally, and they haven't reported it again.
pub data Strike { shift: Shift, count: Count, by: Text, reason: Text }

pub data Slot {
  shift: Shift,
  is_on_now: Bool,
  own: OwnTally?,
  strike: Strike?,
  stage_total: Int?,       // This is none if nobody has reported for the clerk's stage.
  is_reported: Bool,       // Whether it has a tally or an uncancelled removal, at any stage.
  needs_supervisor: Bool,  // Whether it's too old for this clerk to be the first to report it.
}

// `slots` are the shifts that have begun on `day` and on the day before, newest first. Today's
// sheet also has any that are dated later.
pub data Sheet { stage: Stage?, day: Date, today: Date, slots: List<Slot> }

export query sheet(user: User, db: State, now: Now, day: Date?) -> Sheet {
  // A clerk reads back the count that's saved for them.
  claim if succeeds {
    every slot in result.slots {
      slot.own?.count == db.saved_tally(slot.shift.starts, user.id)?.count
    }
  }

  // The total beside it is that of the stage that they're assigned to.
  claim if succeeds and db.assignments.row(user.id) is some(stage_id) {
    every slot in result.slots {
      slot.stage_total == db.totals.row((slot.shift.starts, stage_id))?.parcels
    }
  }

  // No shift that's on offer on its day, and has begun, is left out.
  claim if succeeds {
    every shift in db.shifts_on(result.day) {
      now < shift.starts or any slot in result.slots { slot.shift == shift }
    }
  }

  // A shift is shown as too old just when a report would be refused for that.
  claim if succeeds {
    every slot in result.slots {
      slot.needs_supervisor == is_too_old(db, user, now, slot.shift)
    }
  }

  today = db.rota.day_at(now)
  last_day = if day is some(chosen) and chosen < today { chosen } else { today }
  slots = offers.begun_shifts(db, last_day, today, now).map(shift => {
    own = access.tally(db, user, shift.starts, user.id)
    slot_of(db, user, shift, own, access.latest_revision(db, user, shift.starts), now, today)
  })

  Sheet { stage: db.stage_of(user.id), day: last_day, today, slots }
}

fn slot_of(
  db: State,
  user: User,
  shift: Shift,
  own: Tally?,
  latest: Revision?,
  now: Moment,
  today: Date,
) -> Slot {
  Slot {
    shift,
    is_on_now: now < shift.ends,
    own: own.map(tally => shown(db, tally)),
    strike: strike_in(db, latest),
    stage_total: stage_total(db, shift, db.stage_of(user.id)),
    is_reported: db.shifts.has(shift.starts),
    needs_supervisor: access.needs_supervisor(db, user, shift, today),
  }
}

const strike_notice_time = 168h

// These are the clerk's own, for shifts of any day. The latest strike is first.
export query recent_strikes(user: User, db: State, now: Now) -> List<Strike> {
  access.unanswered_strikes(db, user)
    .filter(it => now - it.by.at < strike_notice_time)
    .sorted_by(it => it.by.at)
    .reversed()
    .map(it => strike_in(db, it))
    .filter_map(it => it)
}

fn strike_in(db: State, revision: Revision?) -> Strike? {
  latest = try revision
  Strike {
    shift: latest.shift,
    count: try latest.was,
    by: account.name_of(db, latest.by.id),
    reason: try latest.by.reason,
  }
}

fn stage_total(db: State, shift: Shift, stage: Stage?) -> Int? {
  total = try db.totals.get((shift.starts, (try stage).id))
  total.parcels
}

fn shown(db: State, tally: Tally) -> OwnTally {
  OwnTally { shift: tally.shift, stage: db.stage(tally.stage_id), count: tally.count }
}

// `shift` and `stage_id` are what the clerk's screen showed. The Edit begins from none if they had
// no tally.
// allow(mass-assignment): `shift` is only saved if it equals one that the server has worked out.
export mutation save(
  user: User,
  edit db: State,
  now: Now,
  shift: Shift,
  stage_id: Int,
  change: Edit<Count?>,
) -> Count? {
  // A report is accepted just when it's fair, and has a count that was typed over the saved one.
  spec had = (old db).saved_tally(shift.starts, user.id)
  claim succeeds
    == (is_fair(old db, user, now, shift, stage_id) and change.over(had?.count) returns some(_))

  // That count is then the clerk's tally, whatever they had before.
  claim if succeeds {
    change.over(had?.count) returns some(typed)
      and result == typed
      and db.saved_tally(shift.starts, user.id)
        == Tally { shift: shift.starts, stage_id, count: typed }
  }

  claim db.has_other_tallies_of(old db, shift.starts, user.id)

  access.check_may_report(db, user, stage_id)
  access.check_has_saves_left(db, user, now)
  check_is_open(db, user, shift, now)

  previous = access.tally(db, user, shift.starts, user.id)
  if previous is some(other) and other.stage_id != stage_id {
    name = db.stage(other.stage_id).name
    fail calls.invalid(
      "You've already reported this shift for {name}, and can only have one tally."
    )
  }

  count = change.over(previous?.count) else fail calls.invalid("Enter a number of parcels.")
  if previous?.count != count {
    tally = Tally { shift: shift.starts, stage_id, count }
    db.put_tally(shift, user.id, previous, tally, Author { id: user.id, at: now })
  }

  count
}

// Whether it's for the clerk's own stage, and for one of the depot's shifts that has begun, in
// which they haven't reported for another stage. A clerk also has to be within the day's limit, and
// the shift mustn't be too old for them.
spec fn is_fair(db: State, user: User, now: Moment, shift: Shift, stage_id: Int) -> Bool {
  db.assignments.row(user.id) == stage_id
    and db.shifts_on(shift.day).has(shift)
    and shift.starts <= now
    and (db.saved_tally(shift.starts, user.id)?.stage_id else stage_id) == stage_id
    and (user.role >= Role.supervisor.rank() or db.saves_today(user.id, now) < 500)
    and not is_too_old(db, user, now, shift)
}

spec fn is_too_old(db: State, user: User, now: Moment, shift: Shift) -> Bool {
  user.role < Role.supervisor.rank()
    and db.totals.count_under(shift.starts) == 0
    and shift.day.day_number() < db.rota.day_at(now).day_number() - 14
}

// An edit gives back what was typed, unless the tally has changed since the clerk's screen showed
// it.
pub proof fn an_edit_is_what_was_typed(seen: Count?, typed: Count?, saved: Count?) {
  claim if seen == saved { Edit.of(seen, typed).over(saved) returns _ }
  claim if Edit.of(seen, typed).over(saved) returns count { count == typed }
}

fn check_is_open(db: State, user: User, shift: Shift, now: Moment) {
  offers.check_is_offered_and_begun(db, shift, now, advice: "Choose yours again.")
  if access.needs_supervisor(db, user, shift, db.rota.day_at(now)) {
    fail calls.invalid(too_old_message)
  }
}

// allow(mass-assignment): `seen` is only compared.
export mutation withdraw(user: User, edit db: State, now: Now, seen: Seen<OwnTally>) {
  spec starts = seen.value.shift
  claim if (old db).saved_tally(starts, user.id) is some(had) {
    succeeds
      == ((old db).assignments.row(user.id) == had.stage_id
        and seen.check_unchanged(shown(old db, had)) returns _)
  }

  claim if succeeds { db.saved_tally(starts, user.id) is none }
  claim db.has_other_tallies_of(old db, starts, user.id)

  tally = access.tally(db, user, seen.value.shift, user.id) else return
  access.check_may_report(db, user, tally.stage_id)
  seen.check_unchanged(shown(db, tally))
  db.remove_tally(user.id, tally, Author { id: user.id, at: now })
}
