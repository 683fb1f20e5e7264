// The arithmetic of backlogs and waits. Each list of counts has one for every reported shift,
// oldest first.
//
// Parcels are taken to go through in order. So if a stage has finished n of them, the oldest that
// it still holds is the one that arrived after n others.
import ../share/shift { Shift }

// How long a parcel has been in the building. It came at some time during its shift, which gives
// the limits, and `likely` supposes that the shift's parcels came at an even pace.
pub data Wait { at_least_ms: Int, likely_ms: Int, at_most_ms: Int }

pub type Standing =
  | clear
  | waiting(arrived_in: Shift, wait: Wait)
  // More parcels have gone out than came in, so a tally is missing or wrong.
  | gap
  // There's a backlog, but a gap further up means that its oldest parcel was never seen to arrive.
  | untraced

pub data Backlog { total_in: Int, total_out: Int, size: Int, standing: Standing }

// Measures one stage. `arrived` counts what came into the building, and `came_in` what the stage
// before this one finished.
pub fn backlog(
  shifts: [Shift],
  arrived: [Size],
  came_in: [Size],
  went_out: [Size],
  now: Moment,
) -> Backlog {
  require shifts.size == arrived.size

  claim result.total_in == came_in.sum() and result.total_out == went_out.sum()
  claim result.size == came_in.sum() - went_out.sum()
  claim (result.standing is :gap) == (result.size < 0)
  claim (result.standing is :clear) == (result.size == 0)
  claim (result.standing is :waiting(_, _)) == (result.size > 0 and went_out.sum() < arrived.sum())
  claim if result.standing is :waiting(arrived_in, _) {
    any i in 0..shifts.size {
      identical(shifts[i], arrived_in)
        and arrived[..i].sum() <= went_out.sum() < arrived[..i].sum() + arrived[i]
    }
  }

  // A wait is never negative, and never puts the parcel's arrival outside its shift.
  claim if result.standing is :waiting(arrived_in, wait) {
    wait.at_least_ms == max(0, now.ms() - arrived_in.ends.ms())
      and wait.at_most_ms == max(0, now.ms() - arrived_in.starts.ms())
      and wait.at_least_ms <= wait.likely_ms <= wait.at_most_ms
  }

  (total_in, total_out) = (came_in.sum(), went_out.sum())
  size = total_in - total_out
  standing: Standing = if size < 0 {
    :gap
  } else if size == 0 {
    :clear
  } else if place_after(arrived, total_out) is some(place) {
    shift = shifts[place.position]
    :waiting(shift, wait_of(shift, place.ahead, arrived[place.position], now))
  } else {
    :untraced
  }

  Backlog { total_in, total_out, size, standing }
}

// Which shift a parcel arrived in, and how many of that shift's parcels were ahead of it.
data Place { position: Size, ahead: Size }

// Finds the parcel that arrived after `passed` others, or returns none if it hasn't.
fn place_after(arrived: [Size], passed: Int) -> Place? {
  require passed >= 0

  claim (result is none) == (arrived.sum() <= passed)
  claim if result is some(place) {
    place.position < arrived.size
      and place.ahead < arrived[place.position]
      and arrived[..place.position].sum() + place.ahead == passed
  }

  var ahead = passed
  for position, count in arrived {
    invariant 0 <= ahead and ahead == passed - arrived[..position].sum()

    if ahead < count { return Place { position, ahead } }
    ahead -= count
  }

  none
}

fn wait_of(shift: Shift, ahead: Size, count: Size, now: Moment) -> Wait {
  require ahead < count

  at_most_ms = max(0, now.ms() - shift.starts.ms())
  at_least_ms = max(0, now.ms() - shift.ends.ms())

  // Each parcel has an equal slice of the shift so far, and is put in the middle of its slice.
  into_shift = (at_most_ms - at_least_ms) * (2 * ahead + 1) / (2 * count)
  Wait { at_least_ms, likely_ms: at_most_ms - into_shift, at_most_ms }
}

// Returns how many of each shift's arrivals a stage holds.
pub fn held_by_shift(arrived: [Size], total_in: Int, total_out: Int) -> List<Int> {
  claim result.size == arrived.size
  claim every i in 0..arrived.size { 0 <= result[i] <= arrived[i] }

  // No parcel is lost or counted twice.
  claim if 0 <= total_out <= total_in <= arrived.sum() { result.sum() == total_in - total_out }

  var held = List<Int>(), before = 0
  for position, count in arrived {
    invariant before == arrived[..position].sum() and held.size == position
    invariant every i in 0..position { 0 <= held[i] <= arrived[i] }
    invariant held.sum() == max(0, min(before, total_in) - max(0, total_out))

    held.push(max(0, min(before + count, total_in) - max(before, total_out)))
    before += count
  }

  held
}

// A stage that has finished more parcels is never said to be handling older ones. So a parcel can't
// seem to overtake another, and finishing parcels can't make the oldest one older.
pub proof fn parcels_stay_in_order(arrived: [Size], fewer: Size, more: Size) {
  require fewer <= more

  claim if place_after(arrived, more) is some(later) {
    place_after(arrived, fewer) is some(earlier) and earlier.position <= later.position
  }
}
