// What each figure should be, in terms of the saved totals. The queries claim to give these. None
// of this is run, and it calls none of the code that it judges.
import extra/data_table { Query }
import ../share/curves { Curves }
import ../share/line { Exit, Stage, arrivals }
import ../share/shift { Shift }
import ./ledger { Pool }
import ./queues { total_finished, total_out, total_removed }
import ./shift_log { Row }
import ./state { State }

// The oldest is first.
pub spec fn reported_shifts(db: State) -> [Shift] { db.shifts.entries().map(entry => entry.1) }

pub spec fn reported_through(db: State, last: Shift) -> [Shift] {
  reported_shifts(db).filter(shift => shift.starts <= last.starts)
}

pub spec fn stage_at(db: State, position: Int) -> Stage {
  if position == 0 { arrivals } else { db.stages[position - 1] }
}

// Whether these are the names to put on figures that go by position.
pub spec fn are_stages(stages: [Stage], db: State) -> Bool {
  stages.size == db.stages.size + 1
    and every position, stage in stages { identical(stage, stage_at(db, position)) }
}

pub spec fn saved_count(db: State, shift: Shift, position: Int) -> Size? {
  db.totals.row((shift.starts, stage_at(db, position).id))?.parcels
}

pub spec fn saved_exit(db: State, shift: Shift, position: Int) -> Exit {
  Exit {
    finished: saved_count(db, shift, position) else 0,
    removed: db.removed.row((shift.starts, stage_at(db, position).id)) else 0,
  }
}

// What left one stage, shift by shift.
pub spec fn saved_exits(db: State, shifts: [Shift], position: Int) -> [Exit] {
  require 0 <= position <= db.stages.size

  claim result.size == shifts.size

  shifts.map(shift => saved_exit(db, shift, position))
}

pub spec fn saved_columns(db: State, shifts: [Shift]) -> [[Exit]] {
  range_list(0, db.stages.size + 1).map(position => saved_exits(db, shifts, position))
}

pub spec fn saved_arrivals(db: State, shifts: [Shift]) -> [Size] {
  saved_exits(db, shifts, 0).map(it => it.finished)
}

// Whether there's a pool for each stage, with the backlog and the wait that these shifts leave it.
pub spec fn are_pools(pools: [Pool], db: State, shifts: [Shift], now: Moment) -> Bool {
  (arrived, exits) = (saved_arrivals(db, shifts), saved_columns(db, shifts))
  pools.size == db.stages.size and every i, pool in pools {
    pool.position == i + 1
      and identical(pool.stage, stage_at(db, pool.position))
      and identical(pool.source, stage_at(db, pool.position - 1))
      and pool.backlog.is_in_minus_out(exits[pool.position - 1], exits[pool.position])
      and pool.backlog.has_wait_of_oldest(shifts, arrived, exits[1..pool.position], now)
  }
}

// Whether every parcel that arrived is waiting, or was removed, or has finished the last stage.
pub spec fn count_each_parcel_once(pools: [Pool], db: State) -> Bool {
  arrived = saved_arrivals(db, reported_shifts(db)).sum()
  cleared = pools.last()?.backlog.finished else arrived
  arrived == pools.sum(it => it.backlog.size) + pools.sum(it => it.backlog.removed) + cleared
}

// What left a stage in each of the first `shift_count` of the reported shifts.
pub spec fn first_exits(db: State, position: Int, shift_count: Int) -> [Exit] {
  saved_exits(db, reported_shifts(db), position)[..shift_count]
}

// A stage's backlog after the `i`th reported shift.
pub spec fn backlog_after(db: State, position: Int, i: Int) -> Int {
  total_finished(first_exits(db, position - 1, i + 1)) - total_out(first_exits(db, position, i + 1))
}

pub spec fn are_running_totals(totals: [Exit], db: State, shift_count: Int) -> Bool {
  totals.size == db.stages.size + 1 and every position, total in totals {
    total.finished == total_finished(first_exits(db, position, shift_count))
      and total.removed == total_removed(first_exits(db, position, shift_count))
  }
}

// Whether the curves open with the totals of the shifts that had ended by `from`, and go on through
// all the rest.
pub spec fn are_curves(curves: Curves, db: State, from: Moment) -> Bool {
  left_out = reported_shifts(db).count(shift => shift.ends <= from)
  curves.steps.size == reported_shifts(db).size - left_out
    and are_running_totals(curves.opening, db, left_out)
    and every i, step in curves.steps {
      identical(step.shift, reported_shifts(db)[left_out + i])
        and are_running_totals(step.totals, db, left_out + i + 1)
    }
}

// Whether a stage's backlog went negative in this shift, and has been so after every one since.
pub spec fn is_gap_since(db: State, position: Int, since: Shift) -> Bool {
  any first in 0..reported_shifts(db).size {
    identical(since, reported_shifts(db)[first])
      and (first == 0 or not has_gap_after(db, position, first - 1))
      and every i in first..reported_shifts(db).size { has_gap_after(db, position, i) }
  }
}

pub spec fn has_gap_after(db: State, position: Int, i: Int) -> Bool {
  backlog_after(db, position, i) < 0
}

// Whether this row of the Shifts table has the counts and the backlogs of the `i`th reported shift.
pub spec fn is_row(row: Row, db: State, i: Int) -> Bool {
  identical(row.shift, reported_shifts(db)[i])
    and row.cells.size == db.stages.size + 1
    and row.cells[0].backlog is none
    and every position, cell in row.cells { cell.count == saved_count(db, row.shift, position) }
    and every position, cell in row.cells {
      cell.removed == saved_exit(db, row.shift, position).removed
    }
    and every position in 1..row.cells.size {
      row.cells[position].backlog == some(backlog_after(db, position, i))
    }
    and (row.status is :gap) == any position in 1..row.cells.size { has_gap_after(db, position, i) }
}

// Whether the Shifts table lists the `i`th reported shift, with this query's filters.
pub spec fn is_listed(db: State, i: Int, query: Query, now: Moment) -> Bool {
  filters = query.filter_values("status")
  shift = reported_shifts(db)[i]
  has_gap = any position in 1..db.stages.size + 1 { has_gap_after(db, position, i) }
  lacks_tally = any position in 0..db.stages.size + 1 { saved_count(db, shift, position) is none }
  has_ended = shift.ends <= now
  filters.is_empty()
    or (filters.has("gap") and has_gap)
    or (filters.has("on_now") and not has_ended)
    or (filters.has("unreported") and has_ended and lacks_tally)
    or (filters.has("complete") and has_ended and not lacks_tally and not has_gap)
}
