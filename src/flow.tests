import time { Date }
import ./rota { round_the_clock }

// Monday's Early, Late and Night, and so on.
fn shifts_from_monday(count: Int) -> List<Shift> {
  monday = Date { year: 2027, month: 3, day: 1 }
  days = monday.through(monday.plus_days(count / 3) else never)
  var shifts = round_the_clock.shifts_in(days)
  shifts.truncate(count)
  shifts
}

fn hours(count: Int) -> Int { count * 3_600_000 }

fn finishing(counts: [Size]) -> List<Exit> { counts.map(finished => Exit { finished }) }

// It's the end of the Night shift. 4 parcels arrived in Early, none in Late and 2 in Night.
fn standing_of(came_in: Size, went_out: Size) -> Standing {
  shifts = shifts_from_monday(3)
  backlog(
    shifts,
    [4, 0, 2],
    [],
    finishing([came_in, 0, 0]),
    finishing([0, 0, went_out]),
    shifts[2].ends,
  ).standing
}

test "the oldest parcel is the one after the last that went out" {
  shifts = shifts_from_monday(3)
  in_early = Wait { at_least_ms: hours(16), likely_ms: hours(23), at_most_ms: hours(24) }
  expect standing_of(6, 0) == :waiting(shifts[0], in_early)
  expect standing_of(6, 3) == :waiting(shifts[0], Wait { ..in_early, likely_ms: hours(17) })

  in_night = Wait { at_least_ms: 0, likely_ms: hours(6), at_most_ms: hours(8) }
  expect standing_of(6, 4) == :waiting(shifts[2], in_night)
}

test "there's no wait when a stage is clear, in a gap, or ahead of the arrivals" {
  expect standing_of(3, 3) is :clear
  expect standing_of(3, 4) is :gap
  expect standing_of(9, 6) is :untraced
  expect backlog([], [], [], [], [], Moment.epoch()).standing is :clear
}

test "a shift that's still on spreads its arrivals over the time so far" {
  shifts = shifts_from_monday(1)
  expect backlog(shifts, [1], [], finishing([1]), finishing([0]), shifts[0].starts + 2h).standing
    == :waiting(shifts[0], Wait { at_least_ms: 0, likely_ms: hours(1), at_most_ms: hours(2) })
}

type Few = Int where 0 <= it <= 5

test "the sums agree with queues of single parcels" (work: List<(Few, Few, Few)>) {
  var first = Deque<Int>(), second = Deque<Int>()
  var arrived = List<Size>(), passed = List<Size>(), released = List<Size>()
  for position, (arriving, first_can_do, second_can_do) in work {
    for _ in 0..arriving { first.push_back(position) }
    arrived.push(arriving)
    passed.push(min(first_can_do, first.size))
    for _ in 0..passed[position] { second.push_back(first.pop_front() else never) }
    released.push(min(second_can_do, second.size))
    for _ in 0..released[position] { _ = second.pop_front() }
  }

  shifts = shifts_from_monday(work.size)
  source = finishing(passed)
  measured = backlog(shifts, arrived, [source], source, finishing(released), Moment.epoch())
  expect measured.size == second.size

  var held = List.filled(work.size, 0)
  while second.pop_front() is some(position) { held[position] += 1 }
  expect held_by_shift(arrived, [source], measured.total_in, measured.total_out()) == held
  match held.find_where(count => count > 0) {
    some(oldest) => expect measured.standing is :waiting(shift, _) and shift == shifts[oldest]
    none => expect measured.standing is :clear
  }
}
