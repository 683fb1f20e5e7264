// The running totals as layered curves, whose gaps are the backlogs. The shapes stretch to fit the
// window, so the words are laid over them and aren't part of the drawing.
import locale
import time { TimeOfDay }
import ../../share/curves { Curves, Step }
import ../../share/line { Stage }
import ../../src/board { Board }
import ../../src/ledger { Pool }
import ./plot { Mode, Plot }
import ./words

pub view Chart(board: Board, mode: Mode) {
  live steps = board.curves.steps
  live plot = Plot(board.curves, mode)
  live scale_chars = @plot.ticks.map(tick => words.signed(tick).char_count()).max() else 0
  var picked_shift: Moment? = none
  live picked = @steps.find_where(step => @picked_shift == step.shift.starts) else @steps.size - 1

  <div class="chart">
    <div class="plot" style.--scale-chars={@scale_chars}>
      for tick in @plot.ticks key tick {
        <span class="y-tick" style.top="{@plot.y(tick)}%"><span>{words.signed(tick)}</span></span>
      }
      for i, (at, label) in time_marks(board.curves, board.zone_name) key i {
        <span class="x-tick" class.wide-only={i % 2 == 1} style.--x={@plot.x(at)}>
          <span>{label}</span>
        </span>
      }
      <Layers plot={@plot} stage_count={board.stages.size}/>
      if mode is :totals {
        <WaitLines plot={@plot} pools={board.pools} now={board.now}/>
      }
      for i, step in @steps key step.shift.starts {
        left = @plot.x(step.shift.starts)
        <div
          class="column"
          class.picked={i == @picked and @picked_shift is not none}
          style.left="{left}%"
          style.width="{@plot.x(step.shift.ends) - left}%"
          on.pointerenter={@picked_shift = step.shift.starts}
        ></div>
      }
    </div>
    if @steps.get(@picked) is some(step) {
      <div class="readout">
        <Readout step={step} stages={board.stages} now={board.now}/>
        if @steps.size > 1 {
          <input
            type="range"
            aria-label="Shift to read"
            aria-valuetext={words.shift_title(step.shift)}
            min="0"
            max={@steps.size - 1}
            value={@picked}
            on.input={@picked_shift = @steps.get(value)?.shift.starts}
          />
        }
      </div>
    } else {
      <p class="readout muted">"Nothing was reported in this time."</p>
    }
  </div>
}

view Layers(plot: Plot, stage_count: Int) {
  <svg
    viewBox="0 0 100 100"
    preserveAspectRatio="none"
    role="img"
    aria-label="Running totals by stage"
  >
    for position in 1..stage_count {
      <polygon class="backlog stage-{position}" points={plot.backlog(position)}/>
    }
    for position in 1..stage_count { <polygon class="gap" points={plot.gap(position)}/> }
    for position in reverse 0..stage_count {
      <polyline class="curve stage-{position}" points={plot.curve(position)}/>
    }
  </svg>
}

// Each line runs back from the end of a stage's curve to when its oldest parcel arrived, so its
// length is that parcel's wait.
view WaitLines(plot: Plot, pools: List<Pool>, now: Moment) {
  for pool in pools {
    :waiting(_, wait) = pool.backlog.standing else continue
    left = plot.x(now - Duration.from_ms(wait.likely_ms))
    <span
      class="wait-line stage-{pool.position}"
      class.cut={left == 0.0}
      class.long={left < 25.0}
      style.top="{plot.last_y(pool.position)}%"
      style.left="{left}%"
    >
      if has_room(plot, pools, pool, wait.likely_ms) { <span>{words.about(wait.likely_ms)}</span> }
    </span>
  }
}

// If two lines are close, the label goes to the longer wait, or in a tie to the earlier stage.
fn has_room(plot: Plot, pools: [Pool], pool: Pool, wait_ms: Int) -> Bool {
  pools.all(other => {
    :waiting(_, other_wait) = other.backlog.standing else return true
    (other_wait.likely_ms, -other.position) <= (wait_ms, -pool.position)
      or (plot.last_y(other.position) - plot.last_y(pool.position)).abs() > 5.0
  })
}

// This is also the chart's legend.
view Readout(step: Step, stages: List<Stage>, now: Moment) {
  <div>
    <small class="muted">
      if now < step.shift.ends { "So far in" } else { "At the end of" }
    </small>
    <h3>{words.shift_title(step.shift)}</h3>
  </div>
  <ul>
    for position, stage in stages {
      total = step.totals[position]
      <li class="stage-{position}">
        <b>{stage.name}</b>
        <span class="muted">"{locale.number(total.finished)} {words.verb(stage)} in all"</span>
        if total.removed > 0 {
          <span class="muted">"{words.removed(total.removed)} in all"</span>
        }
        if position > 0 {
          backlog = step.backlog_at(position)
          <span class.danger={backlog < 0}>{words.backlog(backlog)}</span>
        }
      </li>
    }
  </ul>
}

// Marks each shift of a short period, and up to eight midnights of a longer one.
fn time_marks(curves: Curves, zone_name: Str) -> List<(Moment, Text)> {
  if curves.to - curves.from < 36h {
    return curves.steps.map(step => (step.shift.starts, words.start_of(step.shift)))
  }

  first = locale.local_date(curves.from, zone_name) else return []
  days = first.through(locale.local_date(curves.to, zone_name) else first)
  days.filter(day => day.day_number().floor_mod(days.size.ceil_div(9)) == 0).filter_map(day => {
    midnight = try locale.moment_at(day, TimeOfDay.from_ms_since_midnight(0), zone_name)
    if midnight < curves.from { none } else { some((midnight, words.day(day))) }
  })
}
