// The running totals that the chart draws, and the periods that it can cover.
import ./shift { Shift }

pub table Span | label: Str | length: Duration {
  day          | "24 hours" | 24h
  three_days   | "3 days"   | 72h
  week         | "7 days"   | 168h
  month        | "30 days"  | 720h
}

// Every stage's running total when a shift ended. Arrivals is first.
pub data Step { shift: Shift, totals: List<Int> }

pub fn Step.backlog_at(self, position: Int) -> Int { @totals[position - 1] - @totals[position] }

// `opening` has the running totals at `from`, and `steps` the shifts that were reported since.
pub data Curves { from: Moment, to: Moment, opening: List<Int>, steps: List<Step> }

// Keeps the last `span` of the steps, and goes a little further back so as not to split a shift.
pub fn Curves.new(steps: [Step], stage_count: Int, span: Span, now: Moment) -> Curves {
  // Whatever the span, the steps are the latest ones, and the opening is where the others left off.
  spec left_out = steps.count(step => step.shift.ends <= now - span.length)
  claim identical(result.steps, steps[left_out..])
  claim if left_out > 0 {
    result.opening == steps[left_out - 1].totals
  } else {
    result.opening.size == stage_count and every total in result.opening { total == 0 }
  }

  var from = now - span.length
  hidden = steps.count(step => step.shift.ends <= from)
  if steps.get(hidden) is some(first) {
    from = if hidden == 0 { first.shift.starts } else { min(from, first.shift.starts) }
  }

  Curves {
    from,
    to: max(now, from + 1m),
    opening: steps[..hidden].last()?.totals else List.filled(stage_count, 0),
    steps: steps[hidden..],
  }
}
