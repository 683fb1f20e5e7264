// The arithmetic of backlogs and waits. Each list of counts has one for every reported shift,
// oldest first.
//
// Parcels are taken to go through in order. So if a stage has finished n of them, the oldest that
// it still holds is the one that arrived after n others.
import ../share/shift { Shift }

// How long a parcel has been in the building. It came at some time during its shift, which gives
// the limits, and `likely` supposes that the shift's parcels came at an even pace.
pub data Wait { at_least_ms: Int, likely_ms: Int, at_most_ms: Int }

pub type Standing =
  | clear
  | waiting(arrived_in: Shift, wait: Wait)
  // More parcels have gone out than came in, so a tally is missing or wrong.
  | gap
  // There's a backlog, but a gap further up means that its oldest parcel was never seen to arrive.
  | untraced

// How many parcels left a stage in one shift, each way.
pub data Exit { removed: Size, finished: Size }

pub data Backlog { total_in: Int, finished: Int, removed: Int, size: Int, standing: Standing }

pub fn Backlog.total_out(self) -> Int { @finished + @removed }

// Measures one stage. `arrived` counts what came into the building, and `came_in` what the stage
// before this one finished.
pub fn backlog(
  shifts: [Shift],
  arrived: [Size],
  came_in: [Size],
  went_out: [Exit],
  now: Moment,
) -> Backlog {
  require shifts.size == arrived.size

  claim result.is_in_minus_out(came_in, went_out)
  claim result.has_wait_of_oldest(shifts, arrived, now)

  (finished, removed) = (went_out.sum(it => it.finished), went_out.sum(it => it.removed))
  (total_in, total_out) = (came_in.sum(), finished + removed)
  size = total_in - total_out
  standing: Standing = if size < 0 {
    :gap
  } else if size == 0 {
    :clear
  } else if place_after(arrived, total_out) is some(place) {
    shift = shifts[place.position]
    :waiting(shift, wait_of(shift, place.ahead, arrived[place.position], now))
  } else {
    :untraced
  }

  Backlog { total_in, finished, removed, size, standing }
}

// A backlog is exactly the total in minus the total out, and is a gap just when it's negative.
pub spec fn Backlog.is_in_minus_out(self, came_in: [Size], went_out: [Exit]) -> Bool {
  @total_in == came_in.sum()
    and @finished == went_out.sum(it => it.finished)
    and @removed == went_out.sum(it => it.removed)
    and @size == came_in.sum() - total_out(went_out)
    and (@standing is :gap) == (@size < 0)
    and (@standing is :clear) == (@size == 0)
}

pub spec fn exits_of(finished: [Size], removed: [Size]) -> [Exit] {
  require finished.size == removed.size

  claim result.size == finished.size
  claim result.sum(it => it.finished) == finished.sum()
    and result.sum(it => it.removed) == removed.sum()

  range_list(0, finished.size).map(i => Exit { removed: removed[i], finished: finished[i] })
}

pub spec fn total_out(exits: [Exit]) -> Int {
  exits.sum(it => it.finished) + exits.sum(it => it.removed)
}

// There's a wait just when the stage holds a parcel that was seen to arrive. It's that of the
// parcel after the last that went out. It's never negative, and never puts its arrival outside its
// shift.
pub spec fn Backlog.has_wait_of_oldest(
  self,
  shifts: [Shift],
  arrived: [Size],
  now: Moment,
) -> Bool {
  is_held = @size > 0 and @total_out() < arrived.sum()
  :waiting(arrived_in, wait) = @standing else return not is_held
  is_held
    and wait.at_least_ms == max(0, now.ms() - arrived_in.ends.ms())
    and wait.at_most_ms == max(0, now.ms() - arrived_in.starts.ms())
    and wait.at_least_ms <= wait.likely_ms <= wait.at_most_ms
    and any i in 0..shifts.size {
      identical(shifts[i], arrived_in)
        and brought(arrived, i, @total_out())
        and is_evenly_paced(wait, @total_out() - arrived[..i].sum(), arrived[i])
    }
}

// Whether shift `i` brought the parcel that arrived after `passed` others.
pub spec fn brought(arrived: [Size], i: Int, passed: Int) -> Bool {
  arrived[..i].sum() <= passed < arrived[..i].sum() + arrived[i]
}

// If `count` parcels come evenly, the one that has `ahead` before it comes (ahead + ½) / count of
// the way through the shift so far. This says that the likely wait puts it there, to within 1 ms.
pub spec fn is_evenly_paced(wait: Wait, ahead: Int, count: Int) -> Bool {
  (so_far, into_shift) = (wait.at_most_ms - wait.at_least_ms, wait.at_most_ms - wait.likely_ms)
  into_shift * 2 * count <= so_far * (2 * ahead + 1) < (into_shift + 1) * 2 * count
}

// Which shift a parcel arrived in, and how many of that shift's parcels were ahead of it.
data Place { position: Size, ahead: Size }

// Finds the parcel that arrived after `passed` others, or returns none if it hasn't.
fn place_after(arrived: [Size], passed: Int) -> Place? {
  require passed >= 0

  claim (result is none) == (arrived.sum() <= passed)
  claim if result is some(place) {
    place.position < arrived.size
      and place.ahead < arrived[place.position]
      and arrived[..place.position].sum() + place.ahead == passed
  }

  var ahead = passed
  for position, count in arrived {
    invariant 0 <= ahead and ahead == passed - arrived[..position].sum()

    if ahead < count { return Place { position, ahead } }
    ahead -= count
  }

  none
}

fn wait_of(shift: Shift, ahead: Size, count: Size, now: Moment) -> Wait {
  require ahead < count

  at_most_ms = max(0, now.ms() - shift.starts.ms())
  at_least_ms = max(0, now.ms() - shift.ends.ms())

  // Each parcel has an equal slice of the shift so far, and is put in the middle of its slice.
  into_shift = (at_most_ms - at_least_ms) * (2 * ahead + 1) / (2 * count)
  Wait { at_least_ms, likely_ms: at_most_ms - into_shift, at_most_ms }
}

// Returns how many of each shift's arrivals a stage holds.
pub fn held_by_shift(arrived: [Size], total_in: Int, total_out: Int) -> List<Int> {
  claim result.size == arrived.size
  claim every i in 0..arrived.size { 0 <= result[i] <= arrived[i] }

  // The stage holds the parcels that are numbered from `total_out` up to `total_in`, counting from
  // 0 in the order that they arrived. Each shift is given as many of those as it brought.
  claim every i in 0..arrived.size { result[i] == held_from(arrived, i, total_in, total_out) }

  // No parcel is lost or counted twice.
  claim if 0 <= total_out <= total_in <= arrived.sum() { result.sum() == total_in - total_out }

  var held = List<Int>(), before = 0
  for position, count in arrived {
    invariant before == arrived[..position].sum() and held.size == position
    invariant every i in 0..position { 0 <= held[i] <= arrived[i] }
    invariant every i in 0..position { held[i] == held_from(arrived, i, total_in, total_out) }
    invariant held.sum() == max(0, min(before, total_in) - max(0, total_out))

    held.push(max(0, min(before + count, total_in) - max(before, total_out)))
    before += count
  }

  held
}

// How many of shift `i`'s arrivals are among the first `passed` parcels.
pub spec fn among_first(arrived: [Size], i: Int, passed: Int) -> Int {
  ahead = arrived[..i].sum()
  if passed <= ahead {
    0
  } else if passed >= ahead + arrived[i] {
    arrived[i]
  } else {
    passed - ahead
  }
}

// How many of shift `i`'s arrivals have come into a stage, and haven't gone out.
pub spec fn held_from(arrived: [Size], i: Int, total_in: Int, total_out: Int) -> Int {
  max(0, among_first(arrived, i, total_in) - among_first(arrived, i, total_out))
}

// ## What follows from keeping parcels in order

// No parcel overtakes another. If a stage has finished any of a shift's arrivals, it holds none
// from an earlier shift.
pub proof fn oldest_go_first(
  arrived: [Size],
  total_in: Size,
  total_out: Size,
  earlier: Size,
  later: Size,
) {
  require earlier < later < arrived.size

  claim if among_first(arrived, later, total_out) > 0 {
    held_by_shift(arrived, total_in, total_out)[earlier] == 0
  }
}

// The shift that a stage is said to be handling is the oldest of which it's said to hold any.
pub proof fn handles_the_oldest_held(arrived: [Size], total_in: Size, total_out: Size, i: Size) {
  require i < arrived.size and brought(arrived, i, total_out) and total_out < total_in

  claim held_by_shift(arrived, total_in, total_out)[i] > 0
  claim every earlier in 0..i { held_by_shift(arrived, total_in, total_out)[earlier] == 0 }
}

pub spec fn are_in_order(shifts: [Shift]) -> Bool {
  every i in 0..shifts.size {
    every j in i + 1..shifts.size { shifts[i].ends <= shifts[j].starts }
  }
}

// Finishing parcels can't make the oldest one seem older, by any of its three figures.
pub proof fn finishing_never_lengthens_a_wait(
  shifts: [Shift],
  arrived: [Size],
  came_in: [Size],
  fewer: [Exit],
  more: [Exit],
  now: Moment,
) {
  require shifts.size == arrived.size
    and are_in_order(shifts)
    and total_out(fewer) <= total_out(more)

  claim if backlog(shifts, arrived, came_in, more, now).standing is :waiting(_, after) {
    backlog(shifts, arrived, came_in, fewer, now).standing is :waiting(_, before)
      and after.at_least_ms <= before.at_least_ms
      and after.likely_ms <= before.likely_ms
      and after.at_most_ms <= before.at_most_ms
  }
}

// A stage that has finished more parcels is never said to be handling those of an earlier shift.
pub proof fn parcels_stay_in_order(arrived: [Size], fewer: Size, more: Size) {
  require fewer <= more

  claim if place_after(arrived, more) is some(later) {
    place_after(arrived, fewer) is some(earlier) and earlier.position <= later.position
  }
}
