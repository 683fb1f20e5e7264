// A bar for each shift's arrivals, divided by the stage that they've reached.
import locale
import ../../src/batches { Batch }
import ../../src/ledger { Pool }
import ./words

const usual_rows = 8

pub view BatchBars(batches: List<Batch>, pools: List<Pool>) {
  var shows_all = false
  live shown = if @shows_all { batches } else { batches[..min(usual_rows, batches.size)] }
  live largest = @shown.map(batch => batch.arrived).max() else 1

  <section class="stack">
    <hgroup>
      <h2>"Where each shift's arrivals are now"</h2>
      <p>
        "The oldest come first. This supposes that parcels go through in the order they arrived."
      </p>
    </hgroup>
    <ol>
      for batch in @shown key batch.shift.starts {
        <BatchBar batch={batch} pools={pools} largest={@largest}/>
      }
    </ol>
    if @shown.size < batches.size {
      <button class="link" on.click={@shows_all = true}>"Show all {batches.size} shifts"</button>
    }
  </section>
}

view BatchBar(batch: Batch, pools: List<Pool>, largest: Int) {
  live cleared = batch.arrived - batch.held.sum() - batch.removed

  <li class="batch">
    <div>
      <b>{words.shift_title(batch.shift)}</b>
      <small class="muted">"{locale.number(batch.arrived)} arrived"</small>
    </div>
    <div>
      <div class="bar" aria-hidden="true" style.width="{batch.arrived * 100 / largest}%">
        for i, count in batch.held if count > 0 key i {
          <span class="stage-{pools[i].position}" style.flex-grow={count}></span>
        }
        if batch.removed > 0 {
          <span class="removed" style.flex-grow={batch.removed}></span>
        }
        if @cleared > 0 { <span class="cleared" style.flex-grow={@cleared}></span> }
      </div>
      <small class="parts">
        for i, count in batch.held if count > 0 key i {
          pool = pools[i]
          <span class="stage-{pool.position}">"{locale.number(count)} at {pool.stage.name}"</span>
        }
        if batch.removed > 0 {
          <span class="removed">{words.removed(batch.removed)}</span>
        }
        if @cleared > 0 {
          <span class="cleared">"{locale.number(@cleared)} cleared"</span>
        }
      </small>
    </div>
  </li>
}
