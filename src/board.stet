// What the board shows. Everyone who is signed in sees the same one.
import server/backend { Now, User }
import ../share/curves { Curves, Span, Step }
import ../share/line { Stage }
import ../share/shift { Shift }
import ./batches { Batch }
import ./example
import ./figures
import ./ledger { Ledger, Pool }
import ./state { State }

// A pool whose backlog has been negative ever since this shift.
pub data Gap { pool: Pool, since: Shift }

// A shift that has ended with no tally from some stages.
pub data Unreported { shift: Shift, stages: List<Stage> }

pub data Board {
  now: Moment,
  zone_name: Text,
  stages: List<Stage>,
  pools: List<Pool>,
  curves: Curves,
  batches: List<Batch>,
  latest_shift: Shift?,
  gaps: List<Gap>,
  unreported: List<Unreported>,
}

// A stage may simply not work at night, so the board stops asking after this long.
const reminder_time = 24h

export query current(_user: User, db: State, now: Now, span: Span) -> Board {
  claim succeeds and result.now == to_the_minute(now)
  claim succeeds and figures.are_pools(result.pools, db, figures.reported_shifts(db), result.now)
  claim succeeds and figures.count_each_parcel_once(result.pools, db)
  claim succeeds and figures.are_curves(result.curves, db, result.now - span.length)
  claim succeeds and figures.are_stages(result.stages, db)
  claim succeeds and result.latest_shift == figures.reported_shifts(db).last()
  claim succeeds and result.flags_every_gap()
  claim succeeds
    and every gap in result.gaps { figures.is_gap_since(db, gap.pool.position, gap.since) }

  claim succeeds and batches.add_up(result.batches, result.pools)
  claim succeeds and every batch in result.batches {
    any i in 0..Ledger(db).reported.size { batches.is_batch(batch, Ledger(db), result.pools, i) }
  }

  saved = Ledger(db)
  proof ledger.columns_are_saved_counts(saved, db, figures.reported_shifts(db))
  shown = Board(saved, db.rota.zone_name, span, to_the_minute(now))
  proof batches.none_is_lost(shown.pools, saved.columns(), shown.pools.size)
  prove every gap in shown.gaps { figures.is_gap_since(db, gap.pool.position, gap.since) } by {
    date_is_that_of_saved_totals(gap, saved.steps(), db)
  }

  shown
}

export query backlogs(_user: User, db: State, now: Now) -> List<Pool> {
  claim succeeds and figures.are_pools(result, db, figures.reported_shifts(db), to_the_minute(now))

  saved = Ledger(db)
  proof ledger.columns_are_saved_counts(saved, db, figures.reported_shifts(db))
  saved.pools(to_the_minute(now))
}

export query made_up(_user: User, db: State, now: Now, span: Span) -> Board {
  (minute, zone_name) = (to_the_minute(now), db.rota.zone_name)
  Board(example.ledger_at(minute, zone_name), zone_name, span, minute)
}

// An open board is sent again whenever it changes, which is then once a minute at most.
pub fn to_the_minute(now: Moment) -> Moment {
  claim if now >= Moment.epoch() { result.micros() == now.micros() / 60_000_000 * 60_000_000 }

  now.round_down(1m)
}

pub fn Board.new(ledger: Ledger, zone_name: Str, span: Span, now: Moment) -> Board {
  claim result.now == now and ledger.has_pools(result.pools, now)
  claim identical(result.stages, ledger.stages) and result.latest_shift == ledger.shifts().last()
  claim ledger.has_curves(result.curves, now - span.length)

  // The cards and the chart work their backlogs out separately, and never disagree.
  claim if result.curves.steps.last() is some(latest) {
    every pool in result.pools { latest.backlog_at(pool.position) == pool.backlog.size }
  }

  claim result.flags_every_gap() and batches.add_up(result.batches, result.pools)
  claim every gap in result.gaps { gap.is_dated_by(ledger.steps()) }
  claim every batch in result.batches {
    any i in 0..ledger.reported.size { batches.is_batch(batch, ledger, result.pools, i) }
  }

  (pools, steps) = (ledger.pools(now), ledger.steps())
  prove every pool in pools { ends_in_gap(steps, pool) == (pool.backlog.size < 0) }

  Board {
    now,
    zone_name,
    stages: ledger.stages,
    pools,
    curves: Curves(steps, ledger.stages.size, span, now),
    batches: batches.still_here(ledger, pools),
    latest_shift: ledger.reported.last()?.shift,
    gaps: gaps_in(pools, steps),
    unreported: lately_unreported(ledger, now),
  }
}

// Every negative backlog is flagged, and nothing else is.
spec fn Board.flags_every_gap(self) -> Bool {
  identical(@gaps.map(gap => gap.pool), @pools.filter(pool => pool.backlog.size < 0))
}

fn gaps_in(pools: [Pool], steps: [Step]) -> List<Gap> {
  proved require every pool in pools {
    every step in steps { 0 < pool.position < step.totals.size }
  }

  claim identical(result.map(gap => gap.pool), pools.filter(pool => ends_in_gap(steps, pool)))
  claim every gap in result { gap.is_dated_by(steps) }

  pools.filter_map(pool => gap_in(pool, steps))
}

fn gap_in(pool: Pool, steps: [Step]) -> Gap? {
  proved require every step in steps { 0 < pool.position < step.totals.size }

  claim (result is not none) == ends_in_gap(steps, pool)
  claim if result is some(gap) { identical(gap.pool, pool) and gap.is_dated_by(steps) }

  last_sound = steps.find_last_where(step => step.backlog_at(pool.position) >= 0)
  first_negative = try steps.get((last_sound else -1) + 1)
  Gap { pool, since: first_negative.shift }
}

// A gap dates from when the backlog last went negative.
spec fn Gap.is_dated_by(self, steps: [Step]) -> Bool {
  any first in 0..steps.size {
    identical(@since, steps[first].shift)
      and (first == 0 or not is_gap(steps[first - 1], @pool))
      and every i in first..steps.size { is_gap(steps[i], @pool) }
  }
}

proof fn date_is_that_of_saved_totals(gap: Gap, steps: [Step], db: State) {
  require gap.is_dated_by(steps) and 0 < gap.pool.position <= db.stages.size
  require steps.size == figures.reported_shifts(db).size
  require every i, step in steps {
    identical(step.shift, figures.reported_shifts(db)[i])
      and figures.are_running_totals(step.totals, db, i + 1)
  }

  claim figures.is_gap_since(db, gap.pool.position, gap.since)

  prove every i, step in steps {
    is_gap(step, gap.pool) == figures.has_gap_after(db, gap.pool.position, i)
  }
}

spec fn is_gap(step: Step, pool: Pool) -> Bool {
  (source, own) = (step.totals[pool.position - 1], step.totals[pool.position])
  source.finished < own.finished + own.removed
}

spec fn ends_in_gap(steps: [Step], pool: Pool) -> Bool {
  steps.last() is some(latest) and is_gap(latest, pool)
}

fn lately_unreported(ledger: Ledger, now: Moment) -> List<Unreported> {
  ledger.reported
    .filter(it => now - reminder_time < it.shift.ends <= now)
    .map(it => Unreported { shift: it.shift, stages: ledger.missing_from(it) })
    .filter(it => not it.stages.is_empty())
    .reversed()
}
