// Every stage's total for every reported shift, which is all that the figures are worked out from.
import ../share/curves { Step }
import ../share/line { Stage }
import ../share/shift { Shift }
import ./flow { Backlog }
import ./state { State }

// There's a count for each of the ledger's stages, which is none if nobody reported for it.
pub data Line { shift: Shift, counts: List<Size?> }

// `stages` begins with Arrivals, and `lines` with the oldest shift.
pub data Ledger { stages: List<Stage>, lines: List<Line> }

// The parcels that have left `source` and haven't left `stage`. `position` is the stage's place in
// the line, where Arrivals is 0.
pub data Pool { key position: Int, stage: Stage, source: Stage, backlog: Backlog }

pub fn Ledger.new(db: State) -> Ledger {
  stages = db.line()
  lines = db.shifts.all().values().map(shift => Line {
    shift,
    counts: stages.map(stage => db.totals.get((shift.starts, stage.id))?.parcels),
  })

  Ledger { stages, lines }
}

// Returns the ledger as it would be if no later shift had been reported.
pub fn Ledger.through(self, last: Shift) -> Ledger {
  Ledger { stages: @stages, lines: @lines.filter(line => line.shift.starts <= last.starts) }
}

pub fn Ledger.counts_at(self, position: Int) -> List<Size> {
  @lines.map(line => line.counts[position] else 0)
}

pub fn Ledger.pools(self, now: Moment) -> List<Pool> {
  (shifts, arrived) = (@lines.map(line => line.shift), @counts_at(0))
  var pools = List<Pool>()
  for position in 1..@stages.size {
    backlog = flow.backlog(shifts, arrived, @counts_at(position - 1), @counts_at(position), now)
    pools.push(Pool { position, stage: @stages[position], source: @stages[position - 1], backlog })
  }

  pools
}

// Returns a step for each line.
pub fn Ledger.steps(self) -> List<Step> {
  var totals = List.filled(@stages.size, 0), steps = List<Step>()
  for line in @lines {
    for position, count in line.counts { totals[position] += count else 0 }
    steps.push(Step { shift: line.shift, totals })
  }

  steps
}

// Returns the stages that have no tally for this shift.
pub fn Ledger.missing_from(self, line: Line) -> List<Stage> {
  var missing = List<Stage>()
  for position, stage in @stages {
    if line.counts[position] is none { missing.push(stage) }
  }

  missing
}
