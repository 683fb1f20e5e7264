// Turns running totals into shapes. Both x and y go from 0 to 100, and y grows downward.
import ../../share/curves { Curves, heights }

// `backlogs` takes the lowest curve off them all, which leaves the gaps as they were but makes them
// easier to compare.
pub table Mode | label: Str {
  totals       | "Running totals"
  backlogs     | "Backlogs only"
}

// A place where the curves bend, with the height of each.
data Corner { x: F64, ys: List<F64> }

// `ticks` are the values that are marked, from the bottom edge to the top.
pub type Plot { from: Moment, to: Moment, pub readonly ticks: List<Int>, corners: List<Corner> }

pub fn Plot.new(curves: Curves, mode: Mode) -> Plot {
  bends = bends_of(curves).map(((at, totals)) => {
    floor = if mode is :backlogs { totals.last() else 0 } else { 0 }
    (at, totals.map(total => total - floor))
  })

  values = bends.flat_map(((_, totals)) => totals)
  ticks = round_ticks(values.min() else 0, values.max() else 0)
  frame = Plot { from: curves.from, to: curves.to, ticks, corners: [] }
  corners =
    bends.map(((at, totals)) => Corner { x: frame.x(at), ys: totals.map(it => frame.y(it)) })
  Plot { ..frame, corners }
}

// A curve rises evenly through each reported shift, and is level at other times.
fn bends_of(curves: Curves) -> List<(Moment, List<Int>)> {
  var at = curves.from, totals = heights(curves.opening)
  var bends: List<(Moment, List<Int>)> = [(at, totals)]
  for step in curves.steps {
    if step.shift.starts > at { bends.push((step.shift.starts, totals)) }
    (at, totals) = (min(step.shift.ends, curves.to), heights(step.totals))
    bends.push((at, totals))
  }

  if curves.to > at { bends.push((curves.to, totals)) }
  bends
}

// Returns a few round numbers that are evenly spaced, and that enclose `low` and `high`.
fn round_ticks(low: Int, high: Int) -> List<Int> {
  var power = 1
  while power * 30 < high - low { power *= 10 }
  step = [power, power * 2].first_where(it => it * 6 >= high - low) else power * 5
  first = low.floor_div(step)
  List.filled_by(max(1, high.ceil_div(step) - first) + 1, i => (first + i) * step)
}

// A moment that's outside the plot is put on its edge.
pub fn Plot.x(self, at: Moment) -> F64 {
  100.0 * F64((max(@from, min(at, @to)) - @from).ms()) / F64((@to - @from).ms())
}

pub fn Plot.y(self, value: Int) -> F64 {
  (bottom, top) = (@ticks[0], @ticks[@ticks.size - 1])
  100.0 * F64(top - value) / F64(top - bottom)
}

// Where a stage's curve meets the right edge.
pub fn Plot.last_y(self, position: Int) -> F64 { @corners[@corners.size - 1].ys[position] }

// The points of one stage's curve.
pub fn Plot.curve(self, position: Int) -> Text {
  @corners.map(corner => point(corner.x, corner.ys[position])).join(" ")
}

// The outline of a stage's backlog, which lies between its curve and the one above.
pub fn Plot.backlog(self, position: Int) -> Text { @area_where_above(position - 1, position) }

// The outline of where a stage's curve has crossed the one that should be above it.
pub fn Plot.gap(self, position: Int) -> Text { @area_where_above(position, position - 1) }

// Wherever `upper` isn't really above `lower`, the outline has no thickness.
fn Plot.area_where_above(self, upper: Int, lower: Int) -> Text {
  var top = List<Text>(), bottom = List<Text>()
  for i, corner in @corners {
    if i > 0 and crossing(@corners[i - 1], corner, upper, lower) is some(crossed) {
      top.push(crossed)
      bottom.push(crossed)
    }

    top.push(point(corner.x, min(corner.ys[upper], corner.ys[lower])))
    bottom.push(point(corner.x, corner.ys[lower]))
  }

  if top == bottom { "" } else { (top + bottom.reversed()).join(" ") }
}

fn crossing(left: Corner, right: Corner, upper: Int, lower: Int) -> Text? {
  (before, after) = (left.ys[lower] - left.ys[upper], right.ys[lower] - right.ys[upper])
  if before * after >= 0.0 { return none }
  part = before / (before - after)
  point(
    left.x + part * (right.x - left.x),
    left.ys[lower] + part * (right.ys[lower] - left.ys[lower]),
  )
}

fn point(x: F64, y: F64) -> Text { "{x.to_fixed(2)},{y.to_fixed(2)}" }
