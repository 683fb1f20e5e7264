// What each figure should be, in terms of the saved totals. The queries claim to give these. None
// of this is run, and it calls none of the code that it judges.
import ../share/line { Stage, arrivals }
import ../share/shift { Shift }
import ./ledger { Pool }
import ./state { State }

// The oldest is first.
pub spec fn reported_shifts(db: State) -> [Shift] { db.shifts.entries().map(entry => entry.1) }

pub spec fn reported_through(db: State, last: Shift) -> [Shift] {
  reported_shifts(db).filter(shift => shift.starts <= last.starts)
}

// Arrivals is at position 0.
pub spec fn stage_at(db: State, position: Int) -> Stage {
  if position == 0 { arrivals } else { db.stages[position - 1] }
}

pub spec fn saved_count(db: State, shift: Shift, position: Int) -> Size? {
  db.totals.row((shift.starts, stage_at(db, position).id))?.parcels
}

pub spec fn saved_counts(db: State, shifts: [Shift], position: Int) -> [Size] {
  require 0 <= position <= db.stages.size

  claim result.size == shifts.size

  shifts.map(shift => saved_count(db, shift, position) else 0)
}

// Whether there's a pool for each stage, with the backlog and the wait that these shifts leave it.
pub spec fn are_pools(pools: [Pool], db: State, shifts: [Shift], now: Moment) -> Bool {
  pools.size == db.stages.size and every i, pool in pools {
    pool.position == i + 1
      and identical(pool.source, stage_at(db, i))
      and identical(pool.stage, stage_at(db, i + 1))
      and pool.backlog.is_in_minus_out(saved_counts(db, shifts, i), saved_counts(db, shifts, i + 1))
      and pool.backlog.has_wait_of_oldest(shifts, saved_counts(db, shifts, 0), now)
  }
}
