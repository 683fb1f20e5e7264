// Where each shift's arrivals have got to.
import ../share/shift { Shift }
import ./flow
import ./ledger { Ledger, Pool }

// The parcels that arrived in one shift. `held` says how many are at each stage, in order.
pub data Batch { shift: Shift, arrived: Int, held: List<Int> }

// Returns the batches that haven't been cleared, oldest first. A gap would put some parcels at two
// stages at once, so there are none while any stage has one.
pub fn still_here(ledger: Ledger, pools: [Pool]) -> List<Batch> {
  if pools.any(pool => pool.backlog.standing is :gap) { return [] }

  arrived = ledger.counts_at(0)
  by_stage = pools.map(it => flow.held_by_shift(arrived, it.backlog.total_in, it.backlog.total_out))
  var batches = List<Batch>()
  for position, line in ledger.lines {
    held = by_stage.map(counts => counts[position])
    if held.sum() > 0 {
      batches.push(Batch { shift: line.shift, arrived: arrived[position], held })
    }
  }

  batches
}
