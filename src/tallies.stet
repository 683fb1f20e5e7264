// The only code that changes tallies. It keeps each stage's total, and the list of reported shifts,
// in step with them.
part of state

// Saves a clerk's tally. `previous` is the one that it replaces, if they had one for this shift.
pub fn State.put_tally(edit self, shift: Shift, clerk_id: Str, previous: Tally?, tally: Tally) {
  if not @shifts.has(shift.starts) { @shifts.insert(shift.starts, shift) }
  @tallies.put((shift.starts, clerk_id), Private(clerk_id, tally))

  var total = @totals.get((shift.starts, tally.stage_id)) else Total {}
  total.parcels += tally.count - (previous?.count else 0)
  if previous is none { total.tallies += 1 }
  @totals.put((shift.starts, tally.stage_id), total)
}

pub fn State.remove_tally(edit self, clerk_id: Str, tally: Tally) {
  @tallies.remove((tally.shift, clerk_id))
  if @tallies.count_under(tally.shift) == 0 { @shifts.remove(tally.shift) }

  key = (tally.shift, tally.stage_id)
  total = @totals.get(key) else panic("every tally is in a total")
  left = Total { parcels: total.parcels - tally.count, tallies: total.tallies - 1 }
  if left == Total {} { @totals.remove(key) } else { @totals.put(key, left) }
}

pub fn State.has_tallies(self) -> Bool { @tallies.size() > 0 }

// Returns the shifts that start on this day, earliest first. Those that have a tally stay as they
// were when it was reported, and the rota fills the time around them.
pub fn State.shifts_on(self, day: Date) -> List<Shift> {
  // No zone is a whole day from UTC, and no shift lasts two.
  midnight = day.start_of_day()
  nearby = @shifts.all().from(midnight - 72h).before(midnight + 96h).values()
  reported = nearby.filter(it => it.day == day)
  planned = @rota.shifts_on(day)
    .filter(plan => not reported.any(it => it.name == plan.name))
    .filter_map(plan => @rota.fit_around(plan, nearby))

  (reported + planned).sorted_by(it => it.starts)
}
