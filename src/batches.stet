// Where each shift's arrivals have got to.
part lemmas/batches

import ../share/shift { Shift }
import ./flow
import ./ledger { Ledger, Pool }

// The parcels that arrived in one shift. `held` says how many are at each stage, in order.
pub data Batch { shift: Shift, arrived: Int, held: List<Int> }

// Returns the batches that haven't been cleared, oldest first. A gap would put some parcels at two
// stages at once, so there are none while any stage has one.
pub fn still_here(ledger: Ledger, pools: [Pool]) -> List<Batch> {
  proved require follow_on(pools, ledger.column(0).sum())

  claim add_up(result, pools)
  claim every batch in result {
    any i in 0..ledger.lines.size { is_batch(batch, ledger, pools, i) }
  }

  if pools.any(pool => pool.backlog.standing is :gap) { return [] }

  arrived = ledger.counts_at(0)
  by_stage =
    pools.map(it => flow.held_by_shift(arrived, it.backlog.total_in, it.backlog.total_out()))
  proof totals_only_fall(pools, arrived.sum(), pools.size)
  prove every at, pool in pools { by_stage[at].sum() == pool.backlog.size }
  var batches = List<Batch>()
  for position, line in ledger.lines {
    invariant every batch in batches {
      any i in 0..position { is_batch(batch, ledger, pools, i) }
    }

    invariant every batch in batches { batch.is_sound(pools) }
    invariant every at in 0..pools.size { held_at(batches, at) == by_stage[at][..position].sum() }

    held = by_stage.map(counts => counts[position])
    proof held_in_all(held, arrived, position, pools, pools.size)
    prove every count in held { 0 <= count <= held.sum() }
    if held.sum() > 0 {
      batches.push(Batch { shift: line.shift, arrived: arrived[position], held })
    }
  }

  batches
}

// ## What the claims above mean

// Unless there's a gap, the parcels that are shown at a stage come to exactly its backlog.
pub spec fn add_up(batches: [Batch], pools: [Pool]) -> Bool {
  if pools.any(pool => pool.backlog.size < 0) { return batches.is_empty() }
  every batch in batches { batch.is_sound(pools) }
    and every at, pool in pools { held_at(batches, at) == pool.backlog.size }
}

// A batch that's shown has some parcels left, and never more than arrived.
pub spec fn Batch.is_sound(self, pools: [Pool]) -> Bool {
  @held.size == pools.size and 0 < @held.sum() <= @arrived
}

pub spec fn held_at(batches: [Batch], at: Int) -> Int {
  batches.sum(batch => batch.held.get(at) else 0)
}

// Whether this says where the arrivals of the ledger's `i`th shift are, if parcels keep their
// order.
pub spec fn is_batch(batch: Batch, ledger: Ledger, pools: [Pool], i: Int) -> Bool {
  identical(batch.shift, ledger.lines[i].shift)
    and batch.arrived == ledger.column(0)[i]
    and batch.held.size == pools.size
    and every at, pool in pools {
      batch.held[at]
        == flow.held_from(ledger.column(0), i, pool.backlog.total_in, pool.backlog.total_out())
    }
}

// Each stage takes in what the one before it has finished, and the first takes in what arrived.
pub spec fn follow_on(pools: [Pool], arrived: Int) -> Bool {
  every at, pool in pools {
    pool.backlog.total_in == finished_by(pools, arrived, at)
      and pool.backlog.total_out() >= 0
      and pool.backlog.size == pool.backlog.total_in - pool.backlog.total_out()
      and (pool.backlog.standing is :gap) == (pool.backlog.size < 0)
  }
}

pub spec fn finished_by(pools: [Pool], arrived: Int, stage_count: Int) -> Int {
  if stage_count == 0 { arrived } else { pools[stage_count - 1].backlog.total_out() }
}
