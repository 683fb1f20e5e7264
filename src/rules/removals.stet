// The rules about recording and cancelling removals, and about their totals.
part of state

fn removal_rules(before: State, after: State, edit tx: saved_state.Tx) {
  removals_are_same = after.removals.all_changes(before.removals, (_, _, _) => false)
  kept_removals_for_supervisors = tx.keeps_rule(
    "only a supervisor records or cancels a removal",
    is_by_supervisor(tx) or removals_are_same,
  )
  proved require kept_removals_for_supervisors

  new_removals_are_valid = after.removals.all_changes(before.removals, (key, old_row, new_row) => {
    stored = new_row else return true
    stored.owner == nobody
      and (old_row is not none
        or is_valid_new_removal(inside(stored), key.0, after, tx.user_id, tx.now))
  })

  kept_new_removals_valid = tx.keeps_rule(
    "a new removal is signed, and is for a stage and a shift that has begun",
    new_removals_are_valid,
  )
  proved require kept_new_removals_valid

  edits_only_cancel = after.removals.all_changes(before.removals, (_, old_row, new_row) => {
    was = old_row else return true
    new_row is some(became) and is_cancelling(inside(was), inside(became), tx.user_id, tx.now)
  })

  kept_removals_unedited = tx.keeps_rule(
    "a removal is never edited or deleted, and is cancelled at most once",
    edits_only_cancel,
  )
  proved require kept_removals_unedited
}

fn removal_invariants(before: State, after: State, edit checks: saved_state.Checks) {
  State { removals, removed, .. } = after

  removals_add_up = removals.totals_match(
    before.removals,
    key: stored => removed_key(stored),
    amount: stored => removed_in(stored),
    totals: removed,
    totals_before: before.removed,
    total: parcels => parcels,
  )
  kept_sum_of_removals =
    checks.keeps_rule("what's removed is the sum of the uncancelled removals", removals_add_up)
  proved require kept_sum_of_removals

  // A total of 0 would keep its shift on the board.
  no_total_is_zero = removed.all_new_values(before.removed, it => it, parcels => parcels > 0)
  kept_no_zero_total =
    checks.keeps_rule("a total is only kept while it has a removal", no_total_is_zero)
  proved require kept_no_zero_total
}

// `month` is the one that it's filed under. Arrivals isn't among `stages`.
fn is_valid_new_removal(
  added: Removal,
  month: Date,
  after: State,
  user_id: Str,
  now: Moment,
) -> Bool {
  added.shift.day.year_month().first_day() == month
    and added.shift.starts <= now
    and after.shifts.get(added.shift.starts) == added.shift
    and after.stages.has(added.stage)
    and added.by == user_id
    and added.at == now
    and added.cancellation is none
}

// Whether all that has happened to a removal is that this user has now cancelled it.
fn is_cancelling(was: Removal, became: Removal, user_id: Str, now: Moment) -> Bool {
  cancellation = became.cancellation else return false
  was.cancellation is none
    and became == Removal { ..was, cancellation }
    and cancellation.by == user_id
    and cancellation.at == now
}

fn removed_key(stored: Private<Removal>) -> (Moment, Int) {
  (inside(stored).shift.starts, inside(stored).stage.id)
}

fn removed_in(stored: Private<Removal>) -> Int {
  if inside(stored).cancellation is none { inside(stored).count } else { 0 }
}
