// The only code that changes tallies. It keeps the totals, the history, the reported shifts and the
// day's count of saves in step with them.
part of state

// Saves a clerk's tally. `previous` is the one that it replaces, if they had one for this shift.
pub fn State.put_tally(
  edit self,
  shift: Shift,
  clerk_id: Str,
  previous: Tally?,
  tally: Tally,
  by: Author,
) {
  @check_totals_have_tallies(shift.starts)
  @list_shift(shift)
  @tallies.put((shift.starts, clerk_id), Private(clerk_id, tally))
  prove @tallies.count_in(:under(shift.starts)) > 0  // The rules' proofs use this.
  stage_name = @stage(tally.stage_id).name
  @record(clerk_id, Revision { shift, stage_name, was: previous?.count, became: tally.count, by })

  @saves.put(clerk_id, Saves { day: @rota.day_at(by.at), count: @saves_today(clerk_id, by.at) + 1 })

  key = (shift.starts, tally.stage_id)
  total = @totals.get(key) else Total {}
  @totals.put(key, match previous {
    some(replaced) => Total { ..total, parcels: total.parcels - replaced.count + tally.count }
    none => Total { parcels: total.parcels + tally.count, tallies: total.tallies + 1 }
  })
}

// A clerk is let into an old shift if it has a total, but the 14-day rule asks whether it has a
// tally. The invariants keep those the same, so this never panics. It's here for that rule's proof,
// which starts from any rows at all.
fn State.check_totals_have_tallies(self, starts: Moment) {
  if @has_tally_in(starts) and @tallies.count_under(starts) == 0 {
    panic("a total is only kept while it has a tally")
  }
}

pub fn State.remove_tally(edit self, clerk_id: Str, tally: Tally, by: Author) {
  shift = @shifts.get(tally.shift) else panic("a tally's shift exists")
  if shift.starts != tally.shift { panic("a shift is filed under its start") }
  stage_name = @stage(tally.stage_id).name
  @record(clerk_id, Revision { shift, stage_name, was: tally.count, became: none, by })

  @tallies.remove((tally.shift, clerk_id))
  @unlist_if_empty(tally.shift)

  key = (tally.shift, tally.stage_id)
  total = @totals.get(key) else panic("every tally is in a total")
  left = Total { parcels: total.parcels - tally.count, tallies: total.tallies - 1 }
  if left == Total {} { @totals.remove(key) } else { @totals.put(key, left) }
}

fn State.record(edit self, clerk_id: Str, revision: Revision) {
  starts = revision.shift.starts
  number = @history.count_under((starts, clerk_id))
  @history.insert((starts, clerk_id, number), Private(clerk_id, revision))
}

// A clerk's tally as it's saved. Only claims can use this, so it shows nobody anything.
pub spec fn State.saved_tally(self, shift: Moment, clerk_id: Str) -> Tally? {
  tally_in(@tallies.row((shift, clerk_id)))
}

// Whether every tally but this one is as it was.
pub spec fn State.has_other_tallies_of(self, was: State, shift: Moment, clerk_id: Str) -> Bool {
  every key: (Moment, Text) {
    (key.0 == shift and key.1 == clerk_id) or identical(@tallies.row(key), was.tallies.row(key))
  }
}

// This goes by the totals, since a clerk is told the answer.
pub fn State.has_tally_in(self, shift: Moment) -> Bool { @totals.count_under(shift) > 0 }

// Returns the shifts that start on this day, earliest first. Those that are reported stay as
// they were then, and the rota fills the time around them. A planned shift that has a
// reported one's name and some of its hours is taken to be the same work, and isn't offered again.
pub fn State.shifts_on(self, day: Date) -> List<Shift> {
  // Unless its name holds it back, a planned shift is only dropped if reported ones cover it all.
  claim every plan in @rota.shifts_on(day) {
    every at: Moment {
      if plan.starts <= at < plan.ends and not @is_held_back(plan) and not @is_reported(at) {
        any offered in result { is_part_of(offered, plan) }
      }
    }
  }

  // No zone is a whole day from UTC, and no shift lasts two.
  midnight = day.start_of_day()
  nearby = @shifts.all().from(midnight - 72h).before(midnight + 96h).values()
  reported = nearby.filter(it => it.day == day)
  wanted = @rota.shifts_on(day).filter(plan => not reported.any(it => is_same_work(it, plan)))
  planned = wanted.filter_map(plan => @rota.fit_around(plan, nearby))
  prove every shift in nearby {
    any starts: Moment { identical(@shifts.row(starts), some(shift)) }
  }

  prove every plan in @rota.shifts_on(day) { @is_held_back(plan) or wanted.has(plan) }

  prove every plan in wanted {
    every at: Moment {
      if plan.starts <= at < plan.ends and not @is_reported(at) {
        @rota.fit_around(plan, nearby) is not none
      }
    }
  }

  in_order = (reported + planned).sorted_by(it => it.starts)
  prove every plan in wanted {
    if @rota.fit_around(plan, nearby) is not none {
      any offered in in_order { is_part_of(offered, plan) }
    }
  }

  in_order
}

fn is_same_work(shift: Shift, plan: Shift) -> Bool {
  claim result == (shift.name == plan.name and have_a_time_in_common(shift, plan))

  shift.name == plan.name and rota.share_hours((shift.from, shift.to), (plan.from, plan.to))
}

spec fn State.is_held_back(self, plan: Shift) -> Bool {
  any starts: Moment {
    @shifts.row(starts) is some(shift)
      and shift.day == plan.day
      and shift.name == plan.name
      and have_a_time_in_common(shift, plan)
  }
}

spec fn have_a_time_in_common(first: Shift, second: Shift) -> Bool {
  any at: TimeOfDay { is_in_hours(at, first) and is_in_hours(at, second) }
}

spec fn is_in_hours(at: TimeOfDay, shift: Shift) -> Bool {
  shift.from <= at < shift.to or at < shift.to <= shift.from or shift.to <= shift.from <= at
}

spec fn State.is_reported(self, at: Moment) -> Bool {
  any starts: Moment {
    @shifts.row(starts) is some(shift) and shift.starts <= at < shift.ends
  }
}

spec fn is_part_of(shift: Shift, plan: Shift) -> Bool {
  shift.day == plan.day
    and shift.name == plan.name
    and plan.starts <= shift.starts
    and shift.ends <= plan.ends
}
