// The rules run after every change, whichever mutation made it. If one is broken, nothing is saved.
// Each subject's are in a file of rules/. `stet prove` shows that no mutation can break those that
// have a `proved require`.
part of state

pub State is saved_state.Stored {
  keeps_members = true
  keeps_jobs = true
  staff_role = Role.supervisor.rank()  // The lowest rank for an export that takes `Staff`.

  // These say how the rows may change.
  fn rules(before: State, after: State, edit tx: saved_state.Tx) {
    // A new table won't compile until it's listed here, so that it isn't left with no rules.
    State {
      names: _,
      senders: _,
      stages: _,
      last_stage_id: _,
      rota: _,
      assignments: _,
      shifts: _,
      tallies: _,
      totals: _,
      history: _,
      removals: _,
      removed: _,
      saves: _,
    } = after

    name_rules(before, after, edit tx)
    invitation_rules(before, after, edit tx)
    setup_rules(before, after, edit tx)
    tally_rules(before, after, edit tx)
    shift_rules(before, after, edit tx)
    history_rules(before, after, edit tx)
    removal_rules(before, after, edit tx)

    // Only a function that has such a line passes on those of the functions that it calls. Without
    // it, they'd have to be proved here, for any two states, and not for what each mutation does.
    proved require true
  }

  // These say how the rows agree. They're also tested on the rows that a new release starts with.
  fn invariants(before: State, after: State, edit checks: saved_state.Checks) {
    setup_invariants(after, edit checks)
    tally_invariants(before, after, edit checks)
    shift_invariants(before, after, edit checks)
    removal_invariants(before, after, edit checks)

    proved require true  // This is needed for the same reason as in `rules`.
  }
}

// This doesn't ask access.stet, or a mistake there would change the rules along with the code.
fn is_by_supervisor(tx: saved_state.Tx) -> Bool { tx.role >= Role.supervisor.rank() }

// The rules have to look at everyone's rows. main.stet claims that nothing else uses this.
fn inside<T>(stored: Private<T>) -> read T {
  from stored

  claim never panics

  stored.read(private_rows.read_as(stored.owner)) else never
}
