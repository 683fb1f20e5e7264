// Every stage's total for every reported shift, which is all that the figures are worked out from.
import ../share/curves { Curves, Step }
import ../share/line { Stage, arrivals }
import ../share/shift { Shift }
import ./figures
import ./flow { Backlog }
import ./queues { Exit }
import ./state { State }

// There's a count for each of the ledger's stages, which is none if nobody reported for it.
// `removed` has a number for each too.
pub data Line { shift: Shift, counts: List<Size?>, removed: List<Size> }

// `stages` begins with Arrivals, and `lines` with the oldest shift.
pub data Ledger { stages: List<Stage>, lines: List<Line> }
  where stages.size > 0
    and lines.all(line => line.counts.size == stages.size and line.removed.size == stages.size)

// The parcels that have left `source` and haven't left `stage`. `position` is the stage's place in
// the line, where Arrivals is 0.
pub data Pool { key position: Int, stage: Stage, source: Stage, backlog: Backlog }

pub fn Ledger.new(db: State) -> Ledger {
  claim result.is_copy_of(db, figures.reported_shifts(db))

  stages = db.stages_with_arrivals()
  lines = db.shifts.all().values().map(shift => Line {
    shift,
    counts: stages.map(stage => db.totals.get((shift.starts, stage.id))?.parcels),
    removed: stages.map(stage => db.removed_at((shift.starts, stage.id))),
  })

  Ledger { stages, lines }
}

// Returns the ledger as it would be if no later shift had been reported.
pub fn Ledger.through(self, last: Shift) -> Ledger {
  claim identical(result.stages, @stages)
  claim identical(result.lines, @lines.filter(line => line.shift.starts <= last.starts))

  Ledger { stages: @stages, lines: @lines.filter(line => line.shift.starts <= last.starts) }
}

pub fn Ledger.counts_at(self, position: Int) -> List<Size> {
  require 0 <= position < @stages.size

  claim identical(result, @column(position))

  @lines.map(line => line.counts[position] else 0)
}

// Returns what left each stage after Arrivals, shift by shift.
pub fn Ledger.exits(self) -> List<List<Exit>> {
  claim identical(result, @exit_columns())

  List.filled_by(@stages.size - 1, i => @lines.map(line => Exit {
    removed: line.removed[i + 1],
    finished: line.counts[i + 1] else 0,
  }))
}

pub fn Ledger.pools(self, now: Moment) -> List<Pool> {
  claim result.size == @stages.size - 1
  claim every i in 0..result.size { @has_pool(result[i], i + 1, now) }

  (shifts, arrived, exits) = (@lines.map(line => line.shift), @counts_at(0), @exits())
  var pools = List<Pool>()
  for position in 1..@stages.size {
    invariant pools.size == position - 1
    invariant every i in 0..pools.size { @has_pool(pools[i], i + 1, now) }

    (upstream, went_out) = (exits[..position - 1], exits[position - 1])
    backlog = flow.backlog(shifts, arrived, upstream, @counts_at(position - 1), went_out, now)
    pools.push(Pool { position, stage: @stages[position], source: @stages[position - 1], backlog })
  }

  pools
}

// Returns a step for each line.
pub fn Ledger.steps(self) -> List<Step> {
  claim result.size == @lines.size
  claim every i in 0..result.size { @has_step(result[i], i) }

  var totals = List.filled(@stages.size, 0), removed = List.filled(@stages.size, 0)
  var steps = List<Step>()
  for i, line in @lines {
    invariant steps.size == i and @has_totals(totals, removed, i)
    invariant every done in 0..i { @has_step(steps[done], done) }

    totals = List.filled_by(@stages.size, at => totals[at] + (line.counts[at] else 0))
    removed = List.filled_by(@stages.size, at => removed[at] + line.removed[at])
    steps.push(Step { shift: line.shift, totals, removed })
  }

  steps
}

// Returns the stages that have no tally for this shift.
pub fn Ledger.missing_from(self, line: Line) -> List<Stage> {
  var missing = List<Stage>()
  for position, stage in @stages {
    if line.counts[position] is none { missing.push(stage) }
  }

  missing
}

// ## What the claims above mean

pub spec fn Ledger.shifts(self) -> [Shift] { @lines.map(line => line.shift) }

pub spec fn Ledger.column(self, position: Int) -> [Size] {
  @lines.map(line => if 0 <= position < line.counts.size {
    line.counts[position] else 0
  } else {
    0
  })
}

pub spec fn Ledger.removed_column(self, position: Int) -> [Size] {
  @lines.map(line => line.removed.get(position) else 0)
}

pub spec fn Ledger.exit_columns(self) -> [[Exit]] {
  range_list(1, @stages.size).map(at => queues.exits_of(@column(at), @removed_column(at)))
}

// Whether this has the saved totals of these shifts, and nothing else.
pub spec fn Ledger.is_copy_of(self, db: State, shifts: [Shift]) -> Bool {
  identical(@stages, [arrivals] + db.stages)
    and identical(@shifts(), shifts)
    and every line in @lines {
      every position in 0..@stages.size {
        line.counts[position] == figures.saved_count(db, line.shift, position)
          and line.removed[position] == figures.removed_count(db, line.shift, position)
      }
    }
}

pub proof fn columns_are_saved_counts(ledger: Ledger, db: State, shifts: [Shift]) {
  require ledger.is_copy_of(db, shifts)

  claim every position in 0..ledger.stages.size {
    identical(ledger.column(position), figures.saved_counts(db, shifts, position))
      and identical(ledger.removed_column(position), figures.removed_counts(db, shifts, position))
  }

  claim identical(ledger.exit_columns(), figures.saved_exits(db, shifts))
}

pub spec fn Ledger.has_pool(self, pool: Pool, position: Int, now: Moment) -> Bool {
  pool.position == position
    and identical(pool.stage, @stages[position])
    and identical(pool.source, @stages[position - 1])
    and pool.backlog.is_in_minus_out(@column(position - 1), @exit_columns()[position - 1])
    and pool.backlog.has_wait_of_oldest(@shifts(), @column(0), @exit_columns()[..position - 1], now)
}

pub spec fn Ledger.has_totals(self, totals: [Int], removed: [Int], line_count: Int) -> Bool {
  totals.size == @stages.size
    and removed.size == @stages.size
    and every position, total in removed { total == @removed_column(position)[..line_count].sum() }
    and every position, total in totals { total == @column(position)[..line_count].sum() }
}

pub spec fn Ledger.has_step(self, step: Step, i: Int) -> Bool {
  identical(step.shift, @lines[i].shift) and @has_totals(step.totals, step.removed, i + 1)
}

pub spec fn Ledger.has_curves(self, curves: Curves, from: Moment) -> Bool {
  left_out = @shifts().count(shift => shift.ends <= from)
  curves.steps.size == @lines.size - left_out
    and @has_totals(curves.opening, curves.opening_removed, left_out)
    and every i, step in curves.steps { @has_step(step, left_out + i) }
}
