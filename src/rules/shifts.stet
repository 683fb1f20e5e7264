// The rules about the reported shifts, which are those with a tally or an uncancelled removal.
part of state

fn shift_rules(before: State, after: State, edit tx: saved_state.Tx) {
  shifts_stay = after.shifts.all_changes(before.shifts, (starts, old_shift, new_shift) => {
    old_shift is none or (new_shift is none and not after.has_reports_in(starts))
  })

  kept_shifts_unchanged = tx.keeps_rule("a reported shift never changes", shifts_stay)
  proved require kept_shifts_unchanged
}

fn shift_invariants(before: State, after: State, edit checks: saved_state.Checks) {
  State { shifts, tallies, removed, .. } = after

  list_matches_reports = shifts.all_changes(
    before.shifts,
    (starts, _, _) => after.is_listed_if_reported(starts),
  )
    and tallies.all_changes(before.tallies, (key, _, _) => after.is_listed_if_reported(key.0))
    and removed.all_changes(before.removed, (key, _, _) => after.is_listed_if_reported(key.0))
  kept_shifts_listed = checks.keeps_rule(
    "a shift is listed just while it has a tally or an uncancelled removal",
    list_matches_reports,
  )
  proved require kept_shifts_listed

  shifts_are_apart = shifts.all_changes(before.shifts, (starts, _, row) => {
    added = row else return true
    earlier = shifts.all().before(starts).reversed().limit(1).values()
    later = shifts.all().after(starts).limit(1).values()
    starts == added.starts and not (earlier + later).any(other => other.overlaps(added))
  })

  checks.guard_rule("reported shifts don't overlap", shifts_are_apart)
}

fn State.is_listed_if_reported(self, starts: Moment) -> Bool {
  @shifts.has(starts) == @has_reports_in(starts)
}

fn State.has_reports_in(self, starts: Moment) -> Bool {
  @tallies.count_under(starts) > 0 or @removed.count_under(starts) > 0
}
