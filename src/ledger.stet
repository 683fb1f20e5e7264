// Every stage's total for every reported shift, which is all that the figures are worked out from.
import ../share/curves { Curves, Step }
import ../share/line { Exit, Stage, arrivals }
import ../share/shift { Shift }
import ./figures
import ./flow { Backlog }
import ./queues { total_finished, total_removed }
import ./state { State }

// What left one stage in one shift. If it has no tally, it's taken to have finished none.
pub data StageFigures { exit: Exit, has_tally: Bool }

pub fn StageFigures.new(tallied: Size?, removed: Size = 0) -> StageFigures {
  StageFigures { exit: Exit { finished: tallied else 0, removed }, has_tally: tallied is not none }
}

pub fn StageFigures.tallied(self) -> Size? {
  if @has_tally { @exit.finished } else { none }
}

pub data ShiftFigures { shift: Shift, stages: List<StageFigures> }

// Both kinds of `stages` go by position. `reported` begins with the oldest shift.
pub data Ledger { stages: List<Stage>, reported: List<ShiftFigures> }
  where stages.size > 0 and reported.all(it => it.stages.size == stages.size)

// The parcels that have left `source` and haven't left `stage`. Arrivals has no pool, so a list of
// them doesn't go by position, and each says what its own is.
pub data Pool { key position: Int, stage: Stage, source: Stage, backlog: Backlog }

pub fn Ledger.new(db: State) -> Ledger {
  claim result.is_copy_of(db, figures.reported_shifts(db))

  stages = db.stages_with_arrivals()

  // Reading one table and then the other is about a tenth faster than taking turns.
  reported = db.shifts.all().values().map(shift => ShiftFigures {
    shift,
    stages: stages
      .map(stage => (stage.id, db.totals.get((shift.starts, stage.id))?.parcels))
      .map(((id, tallied)) => StageFigures(tallied, removed: db.removed_at((shift.starts, id)))),
  })

  Ledger { stages, reported }
}

// Returns the ledger as it would be if no later shift had been reported.
pub fn Ledger.through(self, last: Shift) -> Ledger {
  claim identical(result.stages, @stages)
  claim identical(result.reported, @reported.filter(it => it.shift.starts <= last.starts))

  Ledger { stages: @stages, reported: @reported.filter(it => it.shift.starts <= last.starts) }
}

// Returns how many parcels arrived, shift by shift.
pub fn Ledger.arrived(self) -> List<Size> {
  claim identical(result, @arrivals_column())

  @reported.map(it => it.stages[0].exit.finished)
}

// Returns what left each stage, shift by shift.
pub fn Ledger.exits(self) -> List<List<Exit>> {
  claim identical(result, @columns())

  List.filled_by(@stages.size, position => @reported.map(it => it.stages[position].exit))
}

pub fn Ledger.pools(self, now: Moment) -> List<Pool> {
  claim @has_pools(result, now)

  (shifts, arrived, exits) = (@reported.map(it => it.shift), @arrived(), @exits())
  var pools = List<Pool>()
  for position in 1..@stages.size {
    invariant are_in_line(pools, position)
    invariant every pool in pools { @has_pool(pool, now) }

    (upstream, source) = (exits[1..position], exits[position - 1])
    backlog = flow.backlog(shifts, arrived, upstream, source, exits[position], now)
    pools.push(Pool { position, stage: @stages[position], source: @stages[position - 1], backlog })
  }

  pools
}

// Returns a step for each reported shift.
pub fn Ledger.steps(self) -> List<Step> {
  claim result.size == @reported.size
  claim every i in 0..result.size { @has_step(result[i], i) }

  var totals = List.filled(@stages.size, Exit {}), steps = List<Step>()
  for i, it in @reported {
    invariant steps.size == i and @has_totals(totals, i)
    invariant every done in 0..i { @has_step(steps[done], done) }

    totals =
      List.filled_by(@stages.size, position => totals[position].plus(it.stages[position].exit))
    steps.push(Step { shift: it.shift, totals })
  }

  steps
}

// Returns the stages that have no tally for this shift.
pub fn Ledger.missing_from(self, reported: ShiftFigures) -> List<Stage> {
  var missing = List<Stage>()
  for position, stage in @stages {
    if not reported.stages[position].has_tally { missing.push(stage) }
  }

  missing
}

// ## What the claims above mean

pub spec fn Ledger.shifts(self) -> [Shift] { @reported.map(it => it.shift) }

pub spec fn Ledger.column(self, position: Int) -> [Exit] {
  @reported.map(it => it.stages.get(position)?.exit else Exit {})
}

pub spec fn Ledger.columns(self) -> [[Exit]] {
  range_list(0, @stages.size).map(position => @column(position))
}

pub spec fn Ledger.arrivals_column(self) -> [Size] { @column(0).map(it => it.finished) }

// Whether this has the saved totals of these shifts, and nothing else.
pub spec fn Ledger.is_copy_of(self, db: State, shifts: [Shift]) -> Bool {
  identical(@stages, [arrivals] + db.stages)
    and identical(@shifts(), shifts)
    and every it in @reported {
      every position, stage in it.stages {
        stage.exit == figures.saved_exit(db, it.shift, position)
          and stage.has_tally == (figures.saved_count(db, it.shift, position) is not none)
      }
    }
}

pub proof fn columns_are_saved_counts(ledger: Ledger, db: State, shifts: [Shift]) {
  require ledger.is_copy_of(db, shifts)

  claim every position in 0..ledger.stages.size {
    identical(ledger.column(position), figures.saved_exits(db, shifts, position))
  }

  claim identical(ledger.columns(), figures.saved_columns(db, shifts))
  claim identical(ledger.arrivals_column(), figures.saved_arrivals(db, shifts))
}

// Whether there's a pool for each position after Arrivals and before `end`, in order.
pub spec fn are_in_line(pools: [Pool], end: Int) -> Bool {
  pools.size == end - 1 and every i, pool in pools { pool.position == i + 1 }
}

pub spec fn Ledger.has_pools(self, pools: [Pool], now: Moment) -> Bool {
  are_in_line(pools, @stages.size) and every pool in pools { @has_pool(pool, now) }
}

spec fn Ledger.has_pool(self, pool: Pool, now: Moment) -> Bool {
  (position, exits) = (pool.position, @columns())
  identical(pool.stage, @stages[position])
    and identical(pool.source, @stages[position - 1])
    and pool.backlog.is_in_minus_out(exits[position - 1], exits[position])
    and pool.backlog.has_wait_of_oldest(@shifts(), @arrivals_column(), exits[1..position], now)
}

pub spec fn Ledger.has_totals(self, totals: [Exit], shift_count: Int) -> Bool {
  totals.size == @stages.size and every position, total in totals {
    total.finished == total_finished(@column(position)[..shift_count])
      and total.removed == total_removed(@column(position)[..shift_count])
  }
}

pub spec fn Ledger.has_step(self, step: Step, i: Int) -> Bool {
  identical(step.shift, @reported[i].shift) and @has_totals(step.totals, i + 1)
}

pub spec fn Ledger.has_curves(self, curves: Curves, from: Moment) -> Bool {
  left_out = @shifts().count(shift => shift.ends <= from)
  curves.steps.size == @reported.size - left_out
    and @has_totals(curves.opening, left_out)
    and every i, step in curves.steps { @has_step(step, left_out + i) }
}
