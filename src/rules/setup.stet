// The rules about the stages, the rota and who works where.
part of state

fn setup_rules(before: State, after: State, edit tx: saved_state.Tx) {
  State { stages, last_stage_id, rota, assignments, .. } = after

  setup_is_same = stages == before.stages
    and last_stage_id == before.last_stage_id
    and rota == before.rota
    and assignments.all_changes(before.assignments, (_, _, _) => false)
  kept_setup_for_supervisors =
    tx.keeps_rule("only a supervisor changes the setup", is_by_supervisor(tx) or setup_is_same)
  proved require kept_setup_for_supervisors

  order_is_open_or_same = (before.tallies.size() == 0 and before.removed.size() == 0)
    or have_same_order(stages, before.stages)
  kept_stage_order = tx.keeps_rule(
    "the stages keep their order while there are tallies or removals",
    order_is_open_or_same,
  )
  proved require kept_stage_order

  ids_are_new = last_stage_id >= before.last_stage_id
    and stages.all(stage => before.has_stage(stage.id) or stage.id > before.last_stage_id)
  kept_ids_new = tx.keeps_rule("a removed stage's id is never used again", ids_are_new)
  proved require kept_ids_new
}

fn setup_invariants(after: State, edit checks: saved_state.Checks) {
  State { stages, last_stage_id, assignments, .. } = after

  checks.guard_rule("there are from one to eight stages", 1 <= stages.size <= max_stages)

  // Two stages with one id would share their totals.
  ids_differ = Set.of(stages.map(stage => stage.id)).size == stages.size
    and stages.all(stage => arrivals.id < stage.id <= last_stage_id)
  checks.guard_rule("each stage has an id of its own", ids_differ)

  stages_exist = assignments.all().values().all(id => after.has_stage(id))
  checks.guard_rule("people are only assigned to stages that exist", stages_exist)
}

fn have_same_order(first: [Stage], second: [Stage]) -> Bool {
  first.map(stage => stage.id) == second.map(stage => stage.id)
}
