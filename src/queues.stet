// Follows parcels past the stages that removed some of them. Each stage has a queue, and a parcel's
// place in it is how many were ever ahead of it there. In each shift a stage removes the parcels at
// the front, and then finishes the next ones. Only those join the next stage's queue.
//
// `exits` has one for every reported shift, oldest first. `upstream` has such a list for each of
// the first few stages after Arrivals.
part lemmas/queues

import ../share/line { Exit }

// Finds the parcel that has `place` in the queue after these stages, and returns how many arrived
// before it.
pub fn trace_back(upstream: [List<Exit>], place: Int) -> Int {
  require place >= 0

  claim result >= 0 and has_place(upstream, result, place)

  var ahead = place
  for at, exits in reverse upstream {
    invariant ahead >= 0
    invariant every passed: Int {
      if has_place(upstream[..at], passed, ahead) { has_place(upstream, passed, place) }
    }

    ahead = place_before(exits, ahead)
  }

  ahead
}

// Returns the place that a parcel had in this stage's queue, given the one that it has in the next.
fn place_before(exits: [Exit], next_place: Int) -> Int {
  require next_place >= 0

  claim result - removed_among(exits, result) == next_place
  claim removed_among(exits, result + 1) == removed_among(exits, result)

  var place = next_place, gone = 0
  for i, exit in exits {
    invariant gone == total_out(exits[..i])
    invariant place - removed_among(exits[..i], place) == next_place
    invariant removed_among(exits[..i], place + 1) == removed_among(exits[..i], place)

    if place >= gone { place += exit.removed }
    gone += exit.removed + exit.finished
  }

  place
}

// Returns how many arrivals these stages haven't removed, out of those of no shifts, of the first
// shift, of the first two, and so on.
pub fn kept_totals(arrived: [Size], upstream: [List<Exit>]) -> List<Int> {
  claim result.size == arrived.size + 1
  claim every i in 0..result.size { result[i] == kept_among(upstream, arrived[..i].sum()) }

  var totals: List<Int> = [0]
  for i, count in arrived {
    invariant totals.size == i + 1 and every done in 0..=i { totals[done] == arrived[..done].sum() }

    totals.push(totals[i] + count)
  }

  for at, exits in upstream {
    invariant totals.size == arrived.size + 1
    invariant every i in 0..totals.size {
      totals[i] == kept_among(upstream[..at], arrived[..i].sum())
    }

    totals = without_removed(totals, exits)
  }

  totals
}

// For each total, returns how many of that many parcels at the queue's front weren't removed. The
// totals never fall, so one pass through the exits serves them all.
fn without_removed(totals: [Int], exits: [Exit]) -> List<Int> {
  proved require every total in totals { total >= 0 }
  proved require every i in 1..totals.size { totals[i - 1] <= totals[i] }

  claim result.size == totals.size
  claim every i in 0..totals.size { result[i] == totals[i] - removed_among(exits, totals[i]) }

  var kept = List<Int>(), next = 0, gone = 0, removed = 0
  for at, total in totals {
    invariant kept.size == at and 0 <= next <= exits.size
    invariant every i in 0..at { kept[i] == totals[i] - removed_among(exits, totals[i]) }
    invariant gone == total_out(exits[..next]) and removed == exits[..next].sum(it => it.removed)
    invariant gone <= if at == 0 { 0 } else { totals[at - 1] }

    while exits.get(next) is some(exit) and gone + exit.removed + exit.finished <= total {
      invariant 0 <= next <= exits.size and gone <= total
      invariant gone == total_out(exits[..next]) and removed == exits[..next].sum(it => it.removed)

      gone += exit.removed + exit.finished
      removed += exit.removed
      next += 1
    }

    if next < exits.size {
      proof later_shifts_remove_later_parcels(exits, next + 1, total)
    }

    kept.push(total - removed - min(total - gone, exits.get(next)?.removed else 0))
  }

  kept
}

// ## What the claims above mean

pub spec fn total_finished(exits: [Exit]) -> Int { exits.sum(it => it.finished) }
pub spec fn total_removed(exits: [Exit]) -> Int { exits.sum(it => it.removed) }
pub spec fn total_out(exits: [Exit]) -> Int { total_finished(exits) + total_removed(exits) }

// How many of the first `count` parcels in a stage's queue were removed there. Each shift removed
// those that came straight after the ones that had left in earlier shifts.
pub spec fn removed_among(exits: [Exit], count: Int) -> Int {
  claim 0 <= result <= min(max(0, count), exits.sum(it => it.removed))
  claim if count >= total_out(exits) { result == exits.sum(it => it.removed) }

  last = exits.last() else return 0
  earlier = exits[..exits.size - 1]
  removed_among(earlier, count) + max(0, min(count - total_out(earlier), last.removed))
}

// How many of the first `count` arrivals none of these stages has removed.
pub spec fn kept_among(upstream: [List<Exit>], count: Int) -> Int {
  claim if count >= 0 { 0 <= result <= count }

  last = upstream.last() else return count
  queued = kept_among(upstream[..upstream.size - 1], count)
  queued - removed_among(last, queued)
}

// Whether the parcel that arrived after `passed` others wasn't removed at any of these stages, and
// has `place` in the queue after them.
pub spec fn has_place(upstream: [List<Exit>], passed: Int, place: Int) -> Bool {
  kept_among(upstream, passed) == place and kept_among(upstream, passed + 1) == place + 1
}
