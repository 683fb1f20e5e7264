// The shifts that a tally or a removal can be for: those that are on offer and have begun.
import calls
import time { Date }
import ../share/shift { Shift }
import ./state { State }

// Returns those of this day and the day before, newest first.
pub fn begun_shifts(db: State, day: Date, today: Date, now: Moment) -> List<Shift> {
  claim every shift in db.shifts_on(day) { now < shift.starts or result.has(shift) }

  // A reported shift keeps its day, which a change of time zone can put up to two days after today.
  offsets: List<Int> = if day == today { [-1, 0, 1, 2] } else { [-1, 0] }
  days = offsets.filter_map(offset => day.plus_days(offset))
  prove offsets[1] == 0 and day.plus_days(0) == day
  prove days.has(day)
  offered = days.flat_map(it => db.shifts_on(it))
  prove every shift in db.shifts_on(day) { offered.has(shift) }
  offered.filter(it => it.starts <= now).sorted_by(it => it.starts).reversed()
}

// `advice` is for someone whose screen showed a shift that's no longer on offer.
pub fn check_is_offered_and_begun(db: State, shift: Shift, now: Moment, advice: Str) {
  if not db.shifts_on(shift.day).has(shift) {
    fail calls.invalid("The shifts have been changed. {advice}")
  }

  if now < shift.starts { fail calls.invalid("That shift hasn't begun yet.") }
}
