// The running totals that the chart draws, and the periods that it can cover.
import ./line { Exit }
import ./shift { Shift }

pub table Span | label: Str | length: Duration {
  day          | "24 hours" | 24h
  three_days   | "3 days"   | 72h
  week         | "7 days"   | 168h
  month        | "30 days"  | 720h
}

// All that had left each stage when a shift ended.
pub data Step { shift: Shift, totals: List<Exit> }

pub fn Step.backlog_at(self, position: Int) -> Int {
  @totals[position - 1].finished - @totals[position].finished - @totals[position].removed
}

// `opening` has the running totals at `from`, and `steps` the shifts that were reported since.
pub data Curves { from: Moment, to: Moment, opening: List<Exit>, steps: List<Step> }

// Returns the height of each stage's curve, which also counts what was removed there or further up.
pub fn heights(totals: [Exit]) -> List<Int> {
  // The top curve counts the arrivals, and each band below it is as high as its stage's backlog.
  claim result.size == totals.size and result.first() == totals.first()?.finished
  claim every at in 1..result.size {
    result[at - 1] - result[at]
      == totals[at - 1].finished - totals[at].finished - totals[at].removed
  }

  List.filled_by(totals.size, at => totals[at].finished + totals[1..=at].sum(it => it.removed))
}

// Keeps the last `span` of the steps, and goes a little further back so as not to split a shift.
pub fn Curves.new(steps: [Step], stage_count: Int, span: Span, now: Moment) -> Curves {
  // Whatever the span, the steps are the latest ones, and the opening is where the others left off.
  spec left_out = steps.count(step => step.shift.ends <= now - span.length)
  claim identical(result.steps, steps[left_out..])
  claim if left_out > 0 {
    result.opening == steps[left_out - 1].totals
  } else {
    result.opening.size == stage_count and every total in result.opening { total == Exit {} }
  }

  var from = now - span.length
  hidden = steps.count(step => step.shift.ends <= from)
  if steps.get(hidden) is some(first) {
    from = if hidden == 0 { first.shift.starts } else { min(from, first.shift.starts) }
  }

  Curves {
    from,
    to: max(now, from + 1m),
    opening: steps[..hidden].last()?.totals else List.filled(stage_count, Exit {}),
    steps: steps[hidden..],
  }
}
