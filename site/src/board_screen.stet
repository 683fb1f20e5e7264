// The first screen, which shows where parcels are piling up.
import locale
import ../../share/curves { Span }
import ../../src/account
import ../../src/board { Board, Gap, Unreported }
import ../../src/ledger { Pool }
import ./batch_bars { BatchBars }
import ./chart_section { ChartSection }
import ./layout { Shell }
import ./pool_cards { PoolCards }
import ./shift_link { ShiftLink }
import ./words

view BoardScreen(edit span: Span = :three_days) at "/" in Shell {
  live current = await Server.board.current(@span)
  live me = await Server.account.me()

  <title>"Where the Parcels Pool"</title>
  if @current.latest_shift is some(latest) {
    <header>
      <hgroup>
        <h1>{headline(@current.pools)}</h1>
        <p>"Counting every tally up to "<ShiftLink shift={latest}/>"."</p>
      </hgroup>
      if @me.stage_id is not none {
        <a class="button primary" href="/report">"Report my shift"</a>
      }
    </header>
    <Figures current={@current} span={edit @span}/>
  } else {
    <FirstSteps me={@me}/>
  }
}

view ExampleScreen(edit span: Span = :three_days) at "/example" in Shell {
  live made_up = await Server.board.made_up(@span)

  <title>"An example"</title>
  <header>
    <hgroup>
      <h1>"An example: {headline(@made_up.pools)}"</h1>
      <p>
        "These figures are made up. Declaration has been short of hands, so its band is widening."
      </p>
    </hgroup>
    <a class="button" href="/">"Back to your board"</a>
  </header>
  <Figures current={@made_up} span={edit @span}/>
}

fn headline(pools: [Pool]) -> Text {
  // A gap makes its neighbors look deeper than they are, so no stage is blamed while there's one.
  if pools.any(pool => pool.backlog.standing is :gap) { return "The tallies don't add up" }

  most = pools.map(pool => pool.backlog.size).max() else 0
  if most == 0 { return "Every stage is clear" }
  deepest = pools.filter(pool => pool.backlog.size == most).map(pool => pool.stage)
  total = pools.sum(pool => pool.backlog.size)
  "{words.parcels(total)} waiting, with the most at {words.names(deepest)}"
}

view Figures(current: Board, edit span: Span) {
  <div class="summary">
    for gap in current.gaps key gap.pool.position { <GapNotice gap={gap}/> }
    <PoolCards pools={current.pools}/>
    if not current.unreported.is_empty() { <Reminders unreported={current.unreported}/> }
  </div>
  <ChartSection board={current} span={edit @span}/>
  if not current.batches.is_empty() {
    <BatchBars batches={current.batches} pools={current.pools}/>
  }
}

view GapNotice(gap: Gap) {
  <div class="alert danger">
    <span>
      <b>"Reporting gap. "</b>
      "{explain_gap(gap.pool)} The gap opened in "
      <ShiftLink shift={gap.since}/>
      "."
    </span>
  </div>
}

fn explain_gap(pool: Pool) -> Text {
  Pool { stage, source, backlog, .. } = pool
  excess = "{words.parcels(-backlog.size)} more than {source.name} has reported"
  if backlog.removed == 0 {
    return "{stage.name} has finished {excess}. A tally is missing or wrong."
  }

  went_out =
    "has finished {locale.number(backlog.finished)} and had {words.removed(backlog.removed)}"
  "{stage.name} {went_out}, which is {excess}. A tally is missing, or a tally or a removal is wrong."
}

view Reminders(unreported: List<Unreported>) {
  <div class="alert warning">
    <ul class="reminders">
      for it in unreported key it.shift.starts {
        <li>"No tally from {words.names(it.stages)} for "<ShiftLink shift={it.shift}/>"."</li>
      }
    </ul>
  </div>
}

view FirstSteps(me: account.Me) {
  <header>
    <hgroup>
      <h1>"No tallies yet"</h1>
      <p>"The board fills in as soon as the first shift is reported."</p>
    </hgroup>
    <a class="button" href="/example">"See an example"</a>
  </header>
  <ol class="first-steps">
    if me.is_supervisor {
      <li class="card">
        <a href="/setup">"Name the stages and set the shifts"</a>
        <p>"Do this first, since the stages' order is fixed once there's a tally."</p>
      </li>
      <li class="card">
        <a href="/people">"Invite the clerks"</a>
        <p>"Assign someone to Arrivals, and someone to each stage."</p>
      </li>
    }
    <li class="card">
      <a href="/report">"Report the first shift"</a>
      <p>
        "Count the parcels that are already in the building too: as arrived, and as finished by each stage that they've passed."
      </p>
    </li>
  </ol>
}
