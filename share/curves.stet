// The running totals that the chart draws, and the periods that it can cover.
import ./shift { Shift }

pub table Span | label: Str | length: Duration {
  day          | "24 hours" | 24h
  three_days   | "3 days"   | 72h
  week         | "7 days"   | 168h
  month        | "30 days"  | 720h
}

// How many parcels each stage had finished when a shift ended, and how many had been removed there.
// Arrivals is first.
pub data Step { shift: Shift, totals: List<Int>, removed: List<Int> }

pub fn Step.backlog_at(self, position: Int) -> Int {
  @totals[position - 1] - @totals[position] - @removed[position]
}

// The openings have the running totals at `from`, and `steps` the shifts that were reported since.
pub data Curves {
  from: Moment,
  to: Moment,
  opening: List<Int>,
  opening_removed: List<Int>,
  steps: List<Step>,
}

// Returns the height of each stage's curve, which also counts what was removed there or further up.
pub fn heights(totals: [Int], removed: [Int]) -> List<Int> {
  require totals.size == removed.size

  // The top curve counts the arrivals, and each band below it is as high as its stage's backlog.
  claim result.size == totals.size and result.first() == totals.first()
  claim every at in 1..result.size {
    result[at - 1] - result[at] == totals[at - 1] - totals[at] - removed[at]
  }

  List.filled_by(totals.size, at => totals[at] + removed[1..at + 1].sum())
}

// Keeps the last `span` of the steps, and goes a little further back so as not to split a shift.
pub fn Curves.new(steps: [Step], stage_count: Int, span: Span, now: Moment) -> Curves {
  // Whatever the span, the steps are the latest ones, and the opening is where the others left off.
  spec left_out = steps.count(step => step.shift.ends <= now - span.length)
  claim identical(result.steps, steps[left_out..])
  claim if left_out > 0 {
    result.opening == steps[left_out - 1].totals
      and result.opening_removed == steps[left_out - 1].removed
  } else {
    result.opening.size == stage_count
      and result.opening_removed == result.opening
      and every total in result.opening { total == 0 }
  }

  var from = now - span.length
  hidden = steps.count(step => step.shift.ends <= from)
  if steps.get(hidden) is some(first) {
    from = if hidden == 0 { first.shift.starts } else { min(from, first.shift.starts) }
  }

  Curves {
    from,
    to: max(now, from + 1m),
    opening: steps[..hidden].last()?.totals else List.filled(stage_count, 0),
    opening_removed: steps[..hidden].last()?.removed else List.filled(stage_count, 0),
    steps: steps[hidden..],
  }
}
