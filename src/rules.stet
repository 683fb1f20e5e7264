// The rules run after every change, whichever mutation made it. If one is broken, nothing is saved.
// `stet prove` shows that no mutation can break those that have a `proved require`.
part of state

pub State is saved_state.Stored {
  keeps_members = true
  keeps_jobs = true
  staff_role = Role.supervisor.rank()  // The lowest rank for an export that takes `Staff`.

  fn rules(before: State, after: State, edit tx: saved_state.Tx) {
    // A new table won't compile until it's listed here.
    State { names, stages, last_stage_id: _, rota, assignments } = after
    is_supervisor = tx.role >= Role.supervisor.rank()

    only_own_name = names.all_changes(before.names, (member_id, _, _) => member_id == tx.user_id)
    tx.guard_rule("only a supervisor sets someone else's name", only_own_name or is_supervisor)

    same_setup = stages == before.stages
      and rota == before.rota
      and assignments.all_changes(before.assignments, (_, _, _) => false)
    kept_setup = tx.keeps_rule("only a supervisor changes the setup", is_supervisor or same_setup)
    proved require kept_setup
  }

  // These are also tested on the rows that a new release starts with.
  fn invariants(_before: State, after: State, edit checks: saved_state.Checks) {
    stages_exist = after.assignments.all().values().all(id => after.has_stage(id))
    checks.guard_rule("people are only assigned to stages that exist", stages_exist)
  }
}
