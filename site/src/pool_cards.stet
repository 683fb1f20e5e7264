// A card for each stage, with its backlog and how long its oldest parcel has waited.
import icons { Icon }
import locale
import ../../src/flow { Standing }
import ../../src/ledger { Pool }
import ./words

pub view PoolCards(pools: List<Pool>) {
  live deepest = pools.map(pool => pool.backlog.size).max() else 0

  <ol class="pools" aria-label="Backlogs">
    for pool in pools { <PoolCard pool={pool} deepest={@deepest}/> }
  </ol>
}

// The card fills like a tank, to a level that's measured against the `deepest` backlog.
pub view PoolCard(pool: Pool, deepest: Int) {
  live backlog = pool.backlog
  live level = if @backlog.size > 0 { max(3, @backlog.size * 100 / deepest) } else { 0 }

  <li class="card pool stage-{pool.position}" class.gap={@backlog.standing is :gap}>
    <div class="tank" aria-hidden="true"><div style.height="{@level}%"></div></div>
    <div class="figures">
      <h2>{pool.stage.name}</h2>
      <p class="size">
        <strong>{words.signed(@backlog.size)}</strong>
        if @backlog.size >= 0 { " waiting" }
      </p>
      <p class="sum muted">
        "{locale.number(@backlog.total_in)} in − {locale.number(@backlog.finished)} finished"
        if @backlog.removed > 0 { " − {words.removed(@backlog.removed)}" }
      </p>
      <div class="standing">
        <StandingLines standing={@backlog.standing} has_removed={@backlog.removed > 0}/>
      </div>
    </div>
  </li>
}

view StandingLines(standing: Standing, has_removed: Bool) {
  match standing {
    :waiting(arrived_in, wait) => {
      <p>
        <Icon name={icons.clock}/>
        <b>"Oldest: {words.about(wait.likely_ms)}"</b>
        <span class="muted">"({words.limits(wait)})"</span>
      </p>
      <p class="muted">
        "Handling arrivals of "<span class="shift">{words.shift_title(arrived_in)}</span>
      </p>
    }
    :clear => {
      <p class="success"><Icon name={icons.check}/><b>"Clear"</b></p>
      <p class="muted">
        "Everything that reached it is "
        if has_removed { "finished or removed." } else { "finished." }
      </p>
    }
    :gap => {
      <p class="danger"><Icon name={icons.triangle_alert}/><b>"Reporting gap"</b></p>
      <p class="muted">"More went out than came in, so there's no waiting time."</p>
    }
    :untraced => {
      <p class="warning"><Icon name={icons.circle_question_mark}/><b>"Wait unknown"</b></p>
      <p class="muted">"These parcels haven't been reported as arriving."</p>
    }
  }
}
