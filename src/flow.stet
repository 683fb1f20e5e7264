// The arithmetic of backlogs and waits. Each list of counts has one for every reported shift,
// oldest first.
//
// Parcels are taken to go through in order. So if n of them have left a stage, the oldest that it
// still holds is the one after n others that weren't removed further up. queues.stet finds it.
import ../share/line { Exit }
import ../share/shift { Shift }
import ./queues { has_place, kept_among, total_finished, total_out, total_removed }

// How long a parcel has been in the building. It came at some time during its shift, which gives
// the limits, and `likely` supposes that the shift's parcels came at an even pace.
pub data Wait { at_least_ms: Int, likely_ms: Int, at_most_ms: Int }

pub type Standing =
  | clear
  | waiting(arrived_in: Shift, wait: Wait)
  // More parcels have gone out than came in, so a tally is missing or wrong.
  | gap
  // There's a backlog, but a gap further up means that its oldest parcel was never seen to arrive.
  | untraced

pub data Backlog { total_in: Int, finished: Int, removed: Int, size: Int, standing: Standing }

pub fn Backlog.total_out(self) -> Int { @finished + @removed }

// Measures one stage. `arrived` counts what came into the building. `upstream` has what left each
// stage between Arrivals and this one, and `source` what left the one just before it.
pub fn backlog(
  shifts: [Shift],
  arrived: [Size],
  upstream: [List<Exit>],
  source: [Exit],
  went_out: [Exit],
  now: Moment,
) -> Backlog {
  require shifts.size == arrived.size

  claim result.is_in_minus_out(source, went_out)
  claim result.has_wait_of_oldest(shifts, arrived, upstream, now)

  (finished, removed) = (went_out.sum(it => it.finished), went_out.sum(it => it.removed))
  total_in = source.sum(it => it.finished)
  size = total_in - finished - removed
  standing: Standing = if size < 0 {
    :gap
  } else if size == 0 {
    :clear
  } else if place_after(arrived, queues.trace_back(upstream, finished + removed)) is some(place) {
    shift = shifts[place.position]
    :waiting(shift, wait_of(shift, place.ahead, arrived[place.position], now))
  } else {
    :untraced
  }

  Backlog { total_in, finished, removed, size, standing }
}

// A backlog is exactly the total in minus the total out, and is a gap just when it's negative.
pub spec fn Backlog.is_in_minus_out(self, source: [Exit], went_out: [Exit]) -> Bool {
  @total_in == total_finished(source)
    and @finished == total_finished(went_out)
    and @removed == total_removed(went_out)
    and @size == total_finished(source) - total_out(went_out)
    and (@standing is :gap) == (@size < 0)
    and (@standing is :clear) == (@size == 0)
}

// There's a wait just when the stage holds a parcel that was seen to arrive. It's that of the
// parcel after the last that went out, skipping those that were removed further up. It's never
// negative, and never puts its arrival outside its shift.
pub spec fn Backlog.has_wait_of_oldest(
  self,
  shifts: [Shift],
  arrived: [Size],
  upstream: [List<Exit>],
  now: Moment,
) -> Bool {
  is_held = @size > 0 and @total_out() < kept_among(upstream, arrived.sum())
  :waiting(arrived_in, wait) = @standing else return not is_held
  is_held
    and wait.at_least_ms == max(0, now.ms() - arrived_in.ends.ms())
    and wait.at_most_ms == max(0, now.ms() - arrived_in.starts.ms())
    and wait.at_least_ms <= wait.likely_ms <= wait.at_most_ms
    and any i in 0..shifts.size {
      identical(shifts[i], arrived_in) and any ahead in 0..arrived[i] {
        has_place(upstream, arrived[..i].sum() + ahead, @total_out())
          and is_evenly_paced(wait, ahead, arrived[i])
      }
    }
}

// If `count` parcels come evenly, the one that has `ahead` before it comes (ahead + ½) / count of
// the way through the shift so far. This says that the likely wait puts it there, to within 1 ms.
pub spec fn is_evenly_paced(wait: Wait, ahead: Int, count: Int) -> Bool {
  (so_far, into_shift) = (wait.at_most_ms - wait.at_least_ms, wait.at_most_ms - wait.likely_ms)
  into_shift * 2 * count <= so_far * (2 * ahead + 1) < (into_shift + 1) * 2 * count
}

// Which shift a parcel arrived in, and how many of that shift's parcels were ahead of it.
data Place { position: Size, ahead: Size }

// Finds the parcel that arrived after `passed` others, or returns none if it hasn't.
fn place_after(arrived: [Size], passed: Int) -> Place? {
  require passed >= 0

  claim (result is none) == (arrived.sum() <= passed)
  claim if result is some(place) {
    place.position < arrived.size
      and place.ahead < arrived[place.position]
      and arrived[..place.position].sum() + place.ahead == passed
  }

  var ahead = passed
  for position, count in arrived {
    invariant 0 <= ahead and ahead == passed - arrived[..position].sum()

    if ahead < count { return Place { position, ahead } }
    ahead -= count
  }

  none
}

fn wait_of(shift: Shift, ahead: Size, count: Size, now: Moment) -> Wait {
  require ahead < count

  at_most_ms = max(0, now.ms() - shift.starts.ms())
  at_least_ms = max(0, now.ms() - shift.ends.ms())

  // Each parcel has an equal slice of the shift so far, and is put in the middle of its slice.
  into_shift = (at_most_ms - at_least_ms) * (2 * ahead + 1) / (2 * count)
  Wait { at_least_ms, likely_ms: at_most_ms - into_shift, at_most_ms }
}

// Returns how many of each shift's arrivals a stage holds.
pub fn held_by_shift(
  arrived: [Size],
  upstream: [List<Exit>],
  came_in: Int,
  went_out: Int,
) -> List<Int> {
  claim result.size == arrived.size
  claim every i in 0..arrived.size { 0 <= result[i] <= arrived[i] }

  // The stage holds the parcels whose places in its queue are from `went_out` up to `came_in`. Each
  // shift is given as many of those as it brought.
  claim every i in 0..arrived.size {
    result[i] == held_from(arrived, upstream, i, came_in, went_out)
  }

  // No parcel is lost or counted twice.
  claim if 0 <= went_out <= came_in <= kept_among(upstream, arrived.sum()) {
    result.sum() == came_in - went_out
  }

  kept = queues.kept_totals(arrived, upstream)
  var held = List<Int>()
  for position in 0..arrived.size {
    invariant held.size == position
    invariant every i in 0..position { 0 <= held[i] <= arrived[i] }
    invariant every i in 0..position {
      held[i] == held_from(arrived, upstream, i, came_in, went_out)
    }

    invariant held.sum() == max(0, min(kept[position], came_in) - max(0, went_out))

    held.push(max(0, min(kept[position + 1], came_in) - max(kept[position], went_out)))
  }

  held
}

// How many of shift `i`'s arrivals none of these stages has removed.
pub spec fn kept_from(arrived: [Size], upstream: [List<Exit>], i: Int) -> Int {
  kept_among(upstream, arrived[..i + 1].sum()) - kept_among(upstream, arrived[..i].sum())
}

// How many of shift `i`'s arrivals are among the first `passed` parcels in a stage's queue.
pub spec fn among_first(arrived: [Size], upstream: [List<Exit>], i: Int, passed: Int) -> Int {
  (ahead, kept) = (kept_among(upstream, arrived[..i].sum()), kept_from(arrived, upstream, i))
  if passed <= ahead { 0 } else if passed >= ahead + kept { kept } else { passed - ahead }
}

// How many of shift `i`'s arrivals have come into a stage, and haven't gone out.
pub spec fn held_from(
  arrived: [Size],
  upstream: [List<Exit>],
  i: Int,
  came_in: Int,
  went_out: Int,
) -> Int {
  max(0, among_first(arrived, upstream, i, came_in) - among_first(arrived, upstream, i, went_out))
}

// ## What follows from keeping parcels in order

// No parcel overtakes another. If any of a shift's arrivals have left a stage, it holds none from
// an earlier shift.
pub proof fn oldest_go_first(
  arrived: [Size],
  upstream: [List<Exit>],
  came_in: Size,
  went_out: Size,
  earlier: Size,
  later: Size,
) {
  require earlier < later < arrived.size

  claim if among_first(arrived, upstream, later, went_out) > 0 {
    held_by_shift(arrived, upstream, came_in, went_out)[earlier] == 0
  }
}

// The shift that a stage is said to be handling is the oldest of which it's said to hold any.
pub proof fn handles_the_oldest_held(
  arrived: [Size],
  upstream: [List<Exit>],
  came_in: Size,
  went_out: Size,
  i: Size,
  ahead: Size,
) {
  require i < arrived.size and ahead < arrived[i] and went_out < came_in
  require has_place(upstream, arrived[..i].sum() + ahead, went_out)

  claim held_by_shift(arrived, upstream, came_in, went_out)[i] > 0
  claim every earlier in 0..i {
    held_by_shift(arrived, upstream, came_in, went_out)[earlier] == 0
  }
}

pub spec fn are_in_order(shifts: [Shift]) -> Bool {
  every i in 0..shifts.size {
    every j in i + 1..shifts.size { shifts[i].ends <= shifts[j].starts }
  }
}

// Finishing or removing parcels can't make a stage's oldest one seem older, by any of its three
// figures.
pub proof fn finishing_never_lengthens_a_wait(
  shifts: [Shift],
  arrived: [Size],
  upstream: [List<Exit>],
  source: [Exit],
  fewer: [Exit],
  more: [Exit],
  now: Moment,
) {
  require shifts.size == arrived.size
    and are_in_order(shifts)
    and total_out(fewer) <= total_out(more)

  claim if backlog(shifts, arrived, upstream, source, more, now).standing is :waiting(_, after) {
    backlog(shifts, arrived, upstream, source, fewer, now).standing is :waiting(_, before)
      and after.at_least_ms <= before.at_least_ms
      and after.likely_ms <= before.likely_ms
      and after.at_most_ms <= before.at_most_ms
  }
}

// A stage that more parcels have left is never said to be handling those of an earlier shift.
pub proof fn parcels_stay_in_order(
  arrived: [Size],
  upstream: [List<Exit>],
  fewer: Size,
  more: Size,
) {
  require fewer <= more

  claim if place_after(arrived, queues.trace_back(upstream, more)) is some(later) {
    place_after(arrived, queues.trace_back(upstream, fewer)) is some(earlier)
      and earlier.position <= later.position
  }
}
