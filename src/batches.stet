// Where each shift's arrivals have got to.
part lemmas/batches

import ../share/line { Exit }
import ../share/shift { Shift }
import ./flow
import ./ledger { Ledger, Pool, are_in_line }
import ./queues { kept_among, total_finished, total_out }

// The parcels that arrived in one shift. `held` says how many are in each of the board's pools,
// and `removed` how many left the line at any stage. The rest have been cleared.
pub data Batch { shift: Shift, arrived: Int, held: List<Int>, removed: Int }

// Returns the batches that have parcels waiting, oldest first. A gap would put some parcels at two
// stages at once, so there are none while any stage has one.
pub fn still_here(ledger: Ledger, pools: [Pool]) -> List<Batch> {
  proved require follow_on(pools, ledger.columns())

  claim add_up(result, pools)
  claim every batch in result {
    any i in 0..ledger.reported.size { is_batch(batch, ledger, pools, i) }
  }

  if pools.any(pool => pool.backlog.standing is :gap) { return [] }

  (arrived, exits) = (ledger.arrived(), ledger.exits())
  by_pool = pools.map(pool => {
    upstream = exits[1..pool.position]
    flow.held_by_shift(arrived, upstream, pool.backlog.total_in, pool.backlog.total_out())
  })

  kept = queues.kept_totals(arrived, exits[1..])
  proof totals_only_fall(pools, exits, pools.size)
  prove every at, pool in pools { by_pool[at].sum() == pool.backlog.size }
  var batches = List<Batch>()
  for i, it in ledger.reported {
    invariant every batch in batches {
      any done in 0..i { is_batch(batch, ledger, pools, done) }
    }

    invariant every batch in batches { batch.is_sound(pools) }
    invariant every at in 0..pools.size { held_at(batches, at) == by_pool[at][..i].sum() }

    held = by_pool.map(counts => counts[i])
    proof held_in_all(held, arrived, exits, i, pools, pools.size)
    prove every count in held { 0 <= count <= held.sum() }
    if held.sum() > 0 {
      removed = arrived[i] - (kept[i + 1] - kept[i])
      batches.push(Batch { shift: it.shift, arrived: arrived[i], held, removed })
    }
  }

  batches
}

// ## What the claims above mean

// Unless there's a gap, the parcels that are shown at a stage come to exactly its backlog.
pub spec fn add_up(batches: [Batch], pools: [Pool]) -> Bool {
  if pools.any(pool => pool.backlog.size < 0) { return batches.is_empty() }
  every batch in batches { batch.is_sound(pools) }
    and every at, pool in pools { held_at(batches, at) == pool.backlog.size }
}

// A batch that's shown has some parcels left, and none of them is also shown as removed.
pub spec fn Batch.is_sound(self, pools: [Pool]) -> Bool {
  @held.size == pools.size and 0 < @held.sum() <= @arrived - @removed and @removed >= 0
}

pub spec fn held_at(batches: [Batch], at: Int) -> Int {
  batches.sum(batch => batch.held.get(at) else 0)
}

// Whether this says where the arrivals of the ledger's `i`th shift are, if parcels keep their
// order.
pub spec fn is_batch(batch: Batch, ledger: Ledger, pools: [Pool], i: Int) -> Bool {
  (arrived, exits) = (ledger.arrivals_column(), ledger.columns())
  identical(batch.shift, ledger.reported[i].shift)
    and batch.arrived == arrived[i]
    and batch.removed == batch.arrived - flow.kept_from(arrived, exits[1..], i)
    and batch.held.size == pools.size
    and every at, pool in pools { batch.held[at] == held_in(pool, arrived, exits, i) }
}

// How many of the `i`th shift's arrivals are in a pool.
pub spec fn held_in(pool: Pool, arrived: [Size], exits: [List<Exit>], i: Int) -> Int {
  upstream = exits[1..pool.position]
  flow.held_from(arrived, upstream, i, pool.backlog.total_in, pool.backlog.total_out())
}

// Each stage takes in what the one before it has finished.
pub spec fn follow_on(pools: [Pool], exits: [List<Exit>]) -> Bool {
  are_in_line(pools, exits.size) and every pool in pools {
    pool.backlog.is_in_minus_out(exits[pool.position - 1], exits[pool.position])
  }
}
