// Works out when the daily shifts fall, whatever the depot's clocks do.
import time { Date, TimeOfDay }
import tzdata
import zone { LocalTime, Zone }
import ../share/shift { Shift, ShiftPlan }

pub data Rota { zone_name: Text, plans: List<ShiftPlan> }

pub const round_the_clock = Rota {
  zone_name: "UTC",
  plans: [
    ShiftPlan { id: 1, name: "Early", from: hour(6), to: hour(14) },
    ShiftPlan { id: 2, name: "Late", from: hour(14), to: hour(22) },
    ShiftPlan { id: 3, name: "Night", from: hour(22), to: hour(6) },
  ],
}

pub fn hour(number: time.Hour) -> TimeOfDay {
  TimeOfDay { hour: number, minute: 0, second: 0, ms: 0 }
}

pub fn Rota.zone(self) -> Zone {
  tzdata.load(@zone_name) else panic("a zone is checked before it's saved")
}

pub fn Rota.day_at(self, moment: Moment) -> Date { @zone().to_local(moment).date }

pub fn Rota.shifts_on(self, day: Date) -> List<Shift> {
  claim every shift in result { shift.day == day }

  @shifts_in([day])
}

// Returns the shifts that start on these days, earliest first.
pub fn Rota.shifts_in(self, days: [Date]) -> List<Shift> {
  clocks = @zone()
  shifts = days.flat_map(day => @plans.filter_map(plan => shift_on(day, plan, clocks)))
  shifts.sorted_by(it => it.starts)
}

// Shortens a shift to its last stretch that overlaps none of `fixed`, or returns none if nothing is
// left of it. That's only needed after the rota has changed.
pub fn Rota.fit_around(self, planned: Shift, fixed: [Shift]) -> Shift? {
  claim if result is some(fitted) {
    fitted.day == planned.day
      and fitted.name == planned.name
      and planned.starts <= fitted.starts
      and fitted.ends <= planned.ends
      and every other in fixed { other.ends <= fitted.starts or fitted.ends <= other.starts }
  }

  // A shift that's in nobody's way is left alone.
  claim if every other in fixed { other.ends <= planned.starts or planned.ends <= other.starts } {
    result == planned
  }

  // A reported shift has begun, so whatever is still to be worked comes after them all. It's kept.
  claim every at: Moment {
    if planned.starts <= at < planned.ends and every other in fixed { other.ends <= at } {
      result is some(fitted) and fitted.starts <= at < fitted.ends
    }
  }

  // A shift is only dropped if the others cover all of it.
  claim every at: Moment {
    if result is none and planned.starts <= at < planned.ends {
      any other in fixed { other.starts <= at < other.ends }
    }
  }

  var starts = planned.starts, ends = planned.ends
  in_order = fixed.sorted_by(it => it.ends)
  for i, other in reverse in_order {
    invariant starts == planned.starts
      or (starts < ends and every earlier in in_order[..i + 1] { earlier.ends <= starts })
    invariant every at: Moment {
      if ends <= at < planned.ends {
        any it in fixed { it.starts <= at < it.ends }
      }
    }

    if other.ends <= starts or ends <= other.starts { continue }
    if ends <= other.ends { ends = other.starts } else { starts = other.ends }
  }

  if starts >= ends { return none }
  if (starts, ends) == (planned.starts, planned.ends) { return planned }
  clocks = @zone()
  Shift {
    ..planned,
    starts,
    ends,
    from: clocks.to_local(starts).time,
    to: clocks.to_local(ends).time,
  }
}

// This is none if the clocks jump over the whole shift, or if the calendar ends first.
fn shift_on(day: Date, plan: ShiftPlan, clocks: Zone) -> Shift? {
  last_day = if plan.from < plan.to { day } else { try day.plus_days(1) }
  (starts, ends) = (moment_at(day, plan.from, clocks), moment_at(last_day, plan.to, clocks))
  if starts >= ends { return none }
  Shift { name: plan.name, day, from: plan.from, to: plan.to, starts, ends }
}

// A time that the clocks skip is taken as the moment of the jump, and one that they repeat as its
// first coming. So a later time is never an earlier moment, and shifts can't come to overlap.
fn moment_at(date: Date, time_of_day: TimeOfDay, clocks: Zone) -> Moment {
  match clocks.to_moment(LocalTime { date, time: time_of_day }) {
    :unique(moment) | :ambiguous(moment, _) => moment
    :skipped(earlier, later) => clocks.next_change(earlier) else later
  }
}

// Returns the first two plans that share some of the day.
pub fn find_clash(plans: [ShiftPlan]) -> (ShiftPlan, ShiftPlan)? {
  for position, first in plans {
    for second in plans[position + 1..] {
      if share_hours((first.from, first.to), (second.from, second.to)) { return (first, second) }
    }
  }

  none
}

// Whether some time on the clock is in both, each being a start and an end.
pub fn share_hours(first: (TimeOfDay, TimeOfDay), second: (TimeOfDay, TimeOfDay)) -> Bool {
  covers(first, second.0) or covers(second, first.0)
}

fn covers(hours: (TimeOfDay, TimeOfDay), at: TimeOfDay) -> Bool {
  (from, to) = hours
  if from < to { from <= at < to } else { at >= from or at < to }
}
