import time
import ../../share/curves { Step }
import ../../share/line { Exit }
import ../../share/shift { Shift }

const start = Moment.epoch()

// The line has Arrivals and one stage. Only a shift's start and end matter to a plot.
fn step(from_hour: Int, to_hour: Int, arrived: Size, finished: Size, removed: Size = 0) -> Step {
  (starts, ends) = (start + 1h * from_hour, start + 1h * to_hour)
  (from, to) = (time.time_of_day(starts), time.time_of_day(ends))
  Step {
    shift: Shift { name: "Any", day: time.date(starts), from, to, starts, ends },
    totals: [Exit { finished: arrived }, Exit { finished, removed }],
  }
}

fn plot_at(hour: Int, steps: [Step], mode: Mode = :totals) -> Plot {
  Plot(Curves(steps, 2, :day, start + 1h * hour), mode)
}

test "a curve is level between shifts, and a shift that's still on ends now" {
  plot = plot_at(10, [step(0, 4, 40, 10), step(6, 14, 100, 50)])
  expect plot.ticks == [0, 20, 40, 60, 80, 100]
  expect plot.curve(0) == "0.00,100.00 40.00,60.00 60.00,60.00 100.00,0.00"
  expect plot.curve(1) == "0.00,100.00 40.00,90.00 60.00,90.00 100.00,50.00"
  expect plot.gap(1) == ""
}

test "where the curves cross, the backlog ends and the gap begins" {
  plot = plot_at(10, [step(0, 5, 40, 20), step(5, 10, 40, 100)])
  lower_curve = "100.00,0.00 62.50,60.00 50.00,80.00 0.00,100.00"
  expect plot.backlog(1) == "0.00,100.00 50.00,60.00 62.50,60.00 100.00,0.00 {lower_curve}"
  expect plot.gap(1)
    == "0.00,100.00 50.00,60.00 62.50,60.00 100.00,0.00 100.00,60.00 62.50,60.00 50.00,60.00 0.00,100.00"
}

test "earlier shifts are left out of the plot, but not out of its totals" {
  steps = [step(0, 8, 1000, 900), step(24, 32, 1400, 1100)]
  expect plot_at(40, steps).ticks == [900, 1000, 1100, 1200, 1300, 1400]
  expect plot_at(40, steps).curve(0) == "0.00,80.00 33.33,80.00 66.67,0.00 100.00,0.00"
  expect plot_at(40, steps, :backlogs).ticks == [0, 50, 100, 150, 200, 250, 300]
  expect plot_at(99, steps).curve(1) == "0.00,100.00 100.00,100.00"
}

test "removed parcels narrow a band, including those from before the plot" {
  steps = [step(0, 8, 100, 20, removed: 30), step(24, 32, 150, 40, removed: 90)]

  // The band is 50 high, and then 20. The first plot goes from 40 to 160, and the second to 50.
  expect plot_at(40, steps).curve(0) == "0.00,50.00 33.33,50.00 66.67,8.33 100.00,8.33"
  expect plot_at(40, steps).curve(1) == "0.00,91.67 33.33,91.67 66.67,25.00 100.00,25.00"
  expect plot_at(40, steps, :backlogs).curve(0) == "0.00,0.00 33.33,0.00 66.67,60.00 100.00,60.00"
}

test "a tally of zero in a shift's first minute can be drawn" {
  expect plot_at(0, [step(0, 8, 0, 0)]).curve(0) == "0.00,100.00 100.00,100.00"
}

test "the ticks enclose any values, and there are only a few" (low: i32, range: u32) {
  ticks = round_ticks(low, Int(low) + range)
  expect 2 <= ticks.size <= 8 and ticks[0] <= low and ticks[ticks.size - 1] >= Int(low) + range
}
