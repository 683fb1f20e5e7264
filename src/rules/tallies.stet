// The rules about who may change a tally and when, and about the totals of the tallies.
part of state

fn tally_rules(before: State, after: State, edit tx: saved_state.Tx) {
  State { rota, shifts, tallies, saves, .. } = after
  is_supervisor = is_by_supervisor(tx)

  assigned = before.assignments.get(tx.user_id)
  only_own_tallies = tallies.all_changes(before.tallies, (key, old_row, new_row) => {
    if new_row is none and is_supervisor { return true }
    key.1 == tx.user_id
      and is_own_tally(old_row, tx.user_id, assigned)
      and is_own_tally(new_row, tx.user_id, assigned)
  })

  kept_to_own_tallies =
    tx.keeps_rule("clerks change only their own tally, at their stage", only_own_tallies)
  proved require kept_to_own_tallies

  shifts_have_begun =
    tallies.all_changes(before.tallies, (key, _, row) => row is none or key.0 <= tx.now)
  kept_to_begun_shifts =
    tx.keeps_rule("nobody reports for a shift that hasn't begun", shifts_have_begun)
  proved require kept_to_begun_shifts

  shifts_are_open = tallies.all_changes(before.tallies, (key, _, row) => {
    if row is none or is_supervisor or before.tallies.count_under(key.0) > 0 { return true }
    shifts.get(key.0) is some(opened) and time.days_between(opened.day, rota.day_at(tx.now)) <= 14
  })

  kept_old_shifts_closed =
    tx.keeps_rule("only a supervisor opens a shift that's over 14 days old", shifts_are_open)
  proved require kept_old_shifts_closed

  // Removing a tally isn't counted, since there can't be more of those than saves.
  saves_are_counted = tallies.all_changes(before.tallies, (key, _, row) => {
    row is none or counts_one_save(before, after, key.1, tx.now, is_supervisor)
  })
    and saves.all_changes(before.saves, (id, _, _) => {
      id == tx.user_id and counts_one_save(before, after, id, tx.now, is_supervisor)
    })

  kept_daily_limit =
    tx.keeps_rule("a clerk saves tallies at most 500 times a day", saves_are_counted)
  proved require kept_daily_limit
}

fn tally_invariants(before: State, after: State, edit checks: saved_state.Checks) {
  State { shifts, tallies, totals, .. } = after

  tallies_are_filed = tallies.all_changes(before.tallies, (key, _, row) => {
    stored = row else return true
    key == (inside(stored).shift, stored.owner)
      and shifts.has(key.0)
      and after.has_stage(inside(stored).stage_id)
  })

  kept_tallies_filed = checks.keeps_rule(
    "a tally is filed under its clerk, and its shift and stage exist",
    tallies_are_filed,
  )
  proved require kept_tallies_filed

  // The board would show an empty total as a report of 0.
  no_total_is_empty = totals.all_new_values(before.totals, it => it.tallies, count => count > 0)
  checks.guard_rule("a total is only kept while it has a tally", no_total_is_empty)

  parcels_add_up = tallies.totals_match(
    before.tallies,
    key: stored => total_key(stored),
    amount: stored => count_in(stored),
    totals: totals,
    totals_before: before.totals,
    total: total => total.parcels,
  )
  kept_sum_of_parcels =
    checks.keeps_rule("a stage's total is the sum of its tallies", parcels_add_up)
  proved require kept_sum_of_parcels

  tallies_add_up = tallies.totals_match(
    before.tallies,
    key: stored => total_key(stored),
    amount: _ => 1,
    totals: totals,
    totals_before: before.totals,
    total: total => total.tallies,
  )
  kept_count_of_tallies =
    checks.keeps_rule("a stage's total counts each tally once", tallies_add_up)
  proved require kept_count_of_tallies
}

// This is also true if there's no tally.
fn is_own_tally(row: Private<Tally>?, user_id: Str, assigned: Int?) -> Bool {
  stored = row else return true
  stored.owner == user_id and assigned == inside(stored).stage_id
}

fn counts_one_save(
  before: State,
  after: State,
  user_id: Str,
  now: Moment,
  is_supervisor: Bool,
) -> Bool {
  count = after.saves_today(user_id, now)
  count - 1 == before.saves_today(user_id, now) and (is_supervisor or count <= max_saves_a_day)
}

fn total_key(stored: Private<Tally>) -> (Moment, Int) {
  (inside(stored).shift, inside(stored).stage_id)
}

fn count_in(stored: Private<Tally>) -> Int { inside(stored).count }
