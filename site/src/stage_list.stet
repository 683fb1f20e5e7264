// The stages, for a supervisor to name and put in order.
import calls
import editing { Draft }
import icons { Icon }
import extra/sortable { Sortable }
import ../../share/line { Stage }
import ../../src/stages

pub view StageList(all_stages: List<Stage>, is_order_fixed: Bool) {
  <section class="stack">
    <hgroup>
      <h2>"Stages"</h2>
      <p>"After it arrives, every parcel passes these in order."</p>
    </hgroup>
    if is_order_fixed {
      <ol class="list">
        for stage in all_stages { <li><StageRow stage={stage} may_remove={false}/></li> }
      </ol>
      <p class="muted">"There are tallies or removals, so the stages can now only be renamed."</p>
    } else {
      <StageArranger all_stages={all_stages}/>
    }
  </section>
}

view StageArranger(all_stages: List<Stage>) {
  // A stage that's been dragged is drawn in its new place while the move is being saved.
  live in_order = {
    var moved = copy all_stages
    for call in Server.stages.move.pending {
      from = moved.find_where(stage => stage.id == call.args.id) else continue
      stage = moved.remove(from)
      moved.insert(moved.find_where(next => call.args.next_id == next.id) else moved.size, stage)
    }

    moved
  }

  <Sortable
    items={@in_order}
    id={stage => stage.id}
    name={stage => stage.name}
    label="Stages"
    by_handle_only
    on.move={Server.stages.move(value.id, value.before)}
  >
    view row(stage) { <StageRow stage={stage} may_remove/> }
  </Sortable>
  <form
    class="row"
    on.submit={
      await Server.stages.add(form)
      form.reset()
    }
  >
    <div><input name="name" aria-label="New stage" placeholder="New stage" required/></div>
    <button>"Add stage"</button>
  </form>
}

view StageRow(stage: Stage, may_remove: Bool) {
  live decision = calls.deciding_on(stage)
  var is_renaming = false

  if @is_renaming {
    <RenameForm stage={stage} on.close={@is_renaming = false}/>
  } else {
    <div class="row stage-row">
      <strong>{stage.name}</strong>
      <button class="ghost end" aria-label="Rename {stage.name}" on.click={@is_renaming = true}>
        "Rename"
      </button>
      if may_remove {
        <button
          class="ghost icon"
          aria-label="Remove {stage.name}"
          on.click={await Server.stages.remove(@decision.seen)}
        >
          <Icon name={icons.trash_2}/>
        </button>
      }
    </div>
  }
}

view RenameForm(stage: Stage, on.close) {
  var draft = Draft.of(stage.name)

  <form
    class="row stage-row"
    edits={edit @draft}
    key={stage.id}
    on.submit={
      await Server.stages.rename(stage.id, form)
      on.close()
    }
  >
    <div><input aria-label="Stage name" value={edit @draft} required autofocus/></div>
    <button class="primary">"Save name"</button>
    <button type="button" on.click={on.close()}>"Cancel"</button>
  </form>
}
