// Where each shift's arrivals have got to.
part lemmas/batches

import ../share/shift { Shift }
import ./flow
import ./ledger { Ledger, Pool }
import ./queues { Exit, kept_among, total_out }

// The parcels that arrived in one shift. `held` says how many are at each stage, in order, and
// `removed` how many left the line at any of them. The rest have been cleared.
pub data Batch { shift: Shift, arrived: Int, held: List<Int>, removed: Int }

// Returns the batches that have parcels waiting, oldest first. A gap would put some parcels at two
// stages at once, so there are none while any stage has one.
pub fn still_here(ledger: Ledger, pools: [Pool]) -> List<Batch> {
  proved require follow_on(pools, ledger.column(0).sum(), ledger.exit_columns())

  claim add_up(result, pools)
  claim every batch in result {
    any i in 0..ledger.lines.size { is_batch(batch, ledger, pools, i) }
  }

  if pools.any(pool => pool.backlog.standing is :gap) { return [] }

  (arrived, exits) = (ledger.counts_at(0), ledger.exits())
  by_stage = List.filled_by(pools.size, at => {
    flow.held_by_shift(
      arrived,
      exits[..at],
      pools[at].backlog.total_in,
      pools[at].backlog.total_out(),
    )
  })

  kept = queues.kept_totals(arrived, exits)
  proof totals_only_fall(pools, arrived.sum(), exits, pools.size)
  prove every at, pool in pools { by_stage[at].sum() == pool.backlog.size }
  var batches = List<Batch>()
  for position, line in ledger.lines {
    invariant every batch in batches {
      any i in 0..position { is_batch(batch, ledger, pools, i) }
    }

    invariant every batch in batches { batch.is_sound(pools) }
    invariant every at in 0..pools.size { held_at(batches, at) == by_stage[at][..position].sum() }

    held = by_stage.map(counts => counts[position])
    proof held_in_all(held, arrived, exits, position, pools, pools.size)
    prove every count in held { 0 <= count <= held.sum() }
    if held.sum() > 0 {
      removed = arrived[position] - (kept[position + 1] - kept[position])
      batches.push(Batch { shift: line.shift, arrived: arrived[position], held, removed })
    }
  }

  batches
}

// ## What the claims above mean

// Unless there's a gap, the parcels that are shown at a stage come to exactly its backlog.
pub spec fn add_up(batches: [Batch], pools: [Pool]) -> Bool {
  if pools.any(pool => pool.backlog.size < 0) { return batches.is_empty() }
  every batch in batches { batch.is_sound(pools) }
    and every at, pool in pools { held_at(batches, at) == pool.backlog.size }
}

// A batch that's shown has some parcels left, and none of them is also shown as removed.
pub spec fn Batch.is_sound(self, pools: [Pool]) -> Bool {
  @held.size == pools.size and 0 < @held.sum() <= @arrived - @removed and @removed >= 0
}

pub spec fn held_at(batches: [Batch], at: Int) -> Int {
  batches.sum(batch => batch.held.get(at) else 0)
}

// Whether this says where the arrivals of the ledger's `i`th shift are, if parcels keep their
// order.
pub spec fn is_batch(batch: Batch, ledger: Ledger, pools: [Pool], i: Int) -> Bool {
  identical(batch.shift, ledger.lines[i].shift)
    and batch.arrived == ledger.column(0)[i]
    and batch.removed == batch.arrived - flow.kept_from(ledger.column(0), ledger.exit_columns(), i)
    and batch.held.size == pools.size
    and every at, pool in pools {
      batch.held[at] == flow.held_from(
        ledger.column(0),
        ledger.exit_columns()[..at],
        i,
        pool.backlog.total_in,
        pool.backlog.total_out(),
      )
    }
}

// Each stage takes in what the one before it has finished, and the first takes in what arrived.
pub spec fn follow_on(pools: [Pool], arrived: Int, exits: [List<Exit>]) -> Bool {
  exits.size == pools.size and every at, pool in pools {
    pool.backlog.total_in == finished_by(pools, arrived, at)
      and pool.backlog.finished == exits[at].sum(it => it.finished)
      and pool.backlog.removed == exits[at].sum(it => it.removed)
      and pool.backlog.size == pool.backlog.total_in - pool.backlog.total_out()
      and (pool.backlog.standing is :gap) == (pool.backlog.size < 0)
  }
}

pub spec fn finished_by(pools: [Pool], arrived: Int, stage_count: Int) -> Int {
  if stage_count == 0 { arrived } else { pools[stage_count - 1].backlog.finished }
}
