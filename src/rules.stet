// The rules run after every change, whichever mutation made it. If one is broken, nothing is saved.
// `stet prove` shows that no mutation can break those that have a `proved require`.
part of state

pub State is saved_state.Stored {
  keeps_members = true
  keeps_jobs = true
  staff_role = Role.supervisor.rank()  // The lowest rank for an export that takes `Staff`.

  fn rules(before: State, after: State, edit tx: saved_state.Tx) {
    // A new table won't compile until it's listed here. The invariants cover the totals.
    State {
      names,
      senders,
      stages,
      last_stage_id,
      rota,
      assignments,
      shifts,
      tallies,
      totals: _,
      history,
      removals,
      removed: _,
      saves,
    } = after

    is_supervisor = tx.role >= Role.supervisor.rank()

    only_own_name = names.all_changes(before.names, (member_id, _, _) => member_id == tx.user_id)
    tx.guard_rule("only a supervisor sets someone else's name", only_own_name or is_supervisor)

    are_senders_true = senders.all_changes(before.senders, (id, _, sender_id) => {
      if sender_id is none { tx.members.get(id)?.invited != true } else { sender_id == tx.user_id }
    })

    tx.guard_rule("an invitation keeps its true sender until it ends", are_senders_true)

    // A change to an account isn't among State's rows, so this has to look at every invitation.
    are_senders_staff = senders.all().values().all(id => {
      tx.members.get(id) is some(sender)
        and not sender.disabled
        and sender.role >= Role.supervisor.rank()
    })

    tx.guard_rule("an invitation's sender is neither disabled nor a clerk", are_senders_staff)

    same_setup = stages == before.stages
      and last_stage_id == before.last_stage_id
      and rota == before.rota
      and assignments.all_changes(before.assignments, (_, _, _) => false)
    kept_setup = tx.keeps_rule("only a supervisor changes the setup", is_supervisor or same_setup)
    proved require kept_setup

    is_order_kept = (before.tallies.size() == 0 and before.removed.size() == 0)
      or have_same_order(stages, before.stages)
    kept_order = tx.keeps_rule(
      "the stages keep their order while there are tallies or removals",
      is_order_kept,
    )
    proved require kept_order

    ids_are_new = last_stage_id >= before.last_stage_id
      and stages.all(stage => before.has_stage(stage.id) or stage.id > before.last_stage_id)
    kept_ids = tx.keeps_rule("a removed stage's id is never used again", ids_are_new)
    proved require kept_ids

    assigned = before.assignments.get(tx.user_id)
    only_own_tallies = tallies.all_changes(before.tallies, (key, old_row, new_row) => {
      if new_row is none and is_supervisor { return true }
      key.1 == tx.user_id
        and is_own_tally(old_row, tx.user_id, assigned)
        and is_own_tally(new_row, tx.user_id, assigned)
    })

    kept_own = tx.keeps_rule("clerks change only their own tally, at their stage", only_own_tallies)
    proved require kept_own

    have_begun =
      tallies.all_changes(before.tallies, (key, _, row) => row is none or key.0 <= tx.now)
    kept_begun = tx.keeps_rule("nobody reports for a shift that hasn't begun", have_begun)
    proved require kept_begun

    are_recent = tallies.all_changes(before.tallies, (key, _, row) => {
      if row is none or is_supervisor or before.tallies.count_under(key.0) > 0 { return true }
      shifts.get(key.0) is some(opened) and time.days_between(opened.day, rota.day_at(tx.now)) <= 14
    })

    kept_recent =
      tx.keeps_rule("only a supervisor opens a shift that's over 14 days old", are_recent)
    proved require kept_recent

    shifts_stay = shifts.all_changes(before.shifts, (starts, old_shift, new_shift) => {
      old_shift is none or (new_shift is none and not after.has_reports_in(starts))
    })

    kept_shifts = tx.keeps_rule("a reported shift never changes", shifts_stay)
    proved require kept_shifts

    // Removing someone else's tally takes a reason too.
    are_recorded = tallies.all_changes(before.tallies, (key, _, row) => {
      added = history.get((key.0, key.1, before.history.count_under(key)))
      revision = added else return false
      records(inside(revision), row, tx.user_id)
        and (key.1 == tx.user_id or inside(revision).by.reason is not none)
    })

    kept_recorded = tx.keeps_rule("every change to a tally is on record", are_recorded)
    proved require kept_recorded

    // With the rule above, this gives each change exactly one revision, and nothing else gets one.
    are_true = history.all_changes(before.history, (key, _, row) => {
      stored = row else return true
      (starts, clerk_id, number) = key
      number == before.history.count_under((starts, clerk_id))
        and stored.owner == clerk_id
        and describes_change(inside(stored), before, after, starts, clerk_id)
        and is_signed(inside(stored), tx.user_id, tx.now, is_supervisor)
    })

    kept_true = tx.keeps_rule("the record says only what happened", are_true)
    proved require kept_true

    history_stays = history.all_old_rows(before.history, _ => false)
    kept_history = tx.keeps_rule("the record is never altered", history_stays)
    proved require kept_history

    // Removing a tally isn't counted, since there can't be more of those than saves.
    are_counted = tallies.all_changes(before.tallies, (key, _, row) => {
      row is none or counts_one_save(before, after, key.1, tx.now, is_supervisor)
    })
      and saves.all_changes(before.saves, (id, _, _) => {
        id == tx.user_id and counts_one_save(before, after, id, tx.now, is_supervisor)
      })

    kept_limit = tx.keeps_rule("a clerk saves tallies at most 500 times a day", are_counted)
    proved require kept_limit

    same_removals = removals.all_changes(before.removals, (_, _, _) => false)
    kept_removers = tx.keeps_rule(
      "only a supervisor records or cancels a removal",
      is_supervisor or same_removals,
    )
    proved require kept_removers

    are_sound = removals.all_changes(before.removals, (key, old_row, new_row) => {
      stored = new_row else return true
      stored.owner == nobody
        and (old_row is not none
          or is_sound_removal(inside(stored), key.0, after, tx.user_id, tx.now))
    })

    kept_sound = tx.keeps_rule(
      "a new removal is signed, and is for a stage and a shift that has begun",
      are_sound,
    )
    proved require kept_sound

    removals_stay = removals.all_changes(before.removals, (_, old_row, new_row) => {
      was = old_row else return true
      new_row is some(became) and is_cancelling(inside(was), inside(became), tx.user_id, tx.now)
    })

    kept_removals = tx.keeps_rule(
      "a removal is never edited or deleted, and is cancelled at most once",
      removals_stay,
    )
    proved require kept_removals
  }

  // These are also tested on the rows that a new release starts with.
  fn invariants(before: State, after: State, edit checks: saved_state.Checks) {
    State { stages, last_stage_id, assignments, shifts, tallies, totals, removals, removed, .. } =
      after

    checks.guard_rule("there are from one to eight stages", 1 <= stages.size <= max_stages)

    // Two stages with one id would share their totals.
    ids_differ = Set.of(stages.map(stage => stage.id)).size == stages.size
      and stages.all(stage => arrivals.id < stage.id <= last_stage_id)
    checks.guard_rule("each stage has an id of its own", ids_differ)

    stages_exist = assignments.all().values().all(id => after.has_stage(id))
    checks.guard_rule("people are only assigned to stages that exist", stages_exist)

    are_filed = tallies.all_changes(before.tallies, (key, _, row) => {
      stored = row else return true
      key == (inside(stored).shift, stored.owner)
        and shifts.has(key.0)
        and after.has_stage(inside(stored).stage_id)
    })

    kept_filed = checks.keeps_rule(
      "a tally is filed under its clerk, and its shift and stage exist",
      are_filed,
    )
    proved require kept_filed

    are_reported = shifts.all_changes(
      before.shifts,
      (starts, _, _) => after.is_listed_if_reported(starts),
    )
      and tallies.all_changes(before.tallies, (key, _, _) => after.is_listed_if_reported(key.0))
      and removed.all_changes(before.removed, (key, _, _) => after.is_listed_if_reported(key.0))
    kept_reported = checks.keeps_rule(
      "a shift is listed just while it has a tally or an uncancelled removal",
      are_reported,
    )
    proved require kept_reported

    // The board would show an empty total as a report of 0.
    none_empty = totals.all_new_values(before.totals, total => total.tallies, count => count > 0)
    checks.guard_rule("a total is only kept while it has a tally", none_empty)

    are_apart = shifts.all_changes(before.shifts, (starts, _, row) => {
      added = row else return true
      earlier = shifts.all().before(starts).reversed().limit(1).values()
      later = shifts.all().after(starts).limit(1).values()
      starts == added.starts and not (earlier + later).any(other => other.overlaps(added))
    })

    checks.guard_rule("reported shifts don't overlap", are_apart)

    parcels_add_up = tallies.totals_match(
      before.tallies,
      key: stored => total_key(stored),
      amount: stored => count_in(stored),
      totals: totals,
      totals_before: before.totals,
      total: total => total.parcels,
    )
    kept_parcels = checks.keeps_rule("a stage's total is the sum of its tallies", parcels_add_up)
    proved require kept_parcels

    tallies_add_up = tallies.totals_match(
      before.tallies,
      key: stored => total_key(stored),
      amount: _ => 1,
      totals: totals,
      totals_before: before.totals,
      total: total => total.tallies,
    )
    kept_tallies = checks.keeps_rule("a stage's total counts each tally once", tallies_add_up)
    proved require kept_tallies

    removals_add_up = removals.totals_match(
      before.removals,
      key: stored => removed_key(stored),
      amount: stored => removed_in(stored),
      totals: removed,
      totals_before: before.removed,
      total: parcels => parcels,
    )
    kept_removed =
      checks.keeps_rule("what's removed is the sum of the uncancelled removals", removals_add_up)
    proved require kept_removed

    // A total of 0 would keep its shift on the board.
    none_zero = removed.all_new_values(before.removed, parcels => parcels, parcels => parcels > 0)
    kept_nonzero = checks.keeps_rule("a total is only kept while it has a removal", none_zero)
    proved require kept_nonzero
  }
}

fn State.is_listed_if_reported(self, starts: Moment) -> Bool {
  @shifts.has(starts) == @has_reports_in(starts)
}

fn State.has_reports_in(self, starts: Moment) -> Bool {
  @tallies.count_under(starts) > 0 or @removed.count_under(starts) > 0
}

fn have_same_order(first: [Stage], second: [Stage]) -> Bool {
  first.map(stage => stage.id) == second.map(stage => stage.id)
}

// This is also true if there's no tally.
fn is_own_tally(row: Private<Tally>?, user_id: Str, assigned: Int?) -> Bool {
  stored = row else return true
  stored.owner == user_id and assigned == inside(stored).stage_id
}

// Whether a revision says what the tally became and who did it.
fn records(revision: Revision, row: Private<Tally>?, user_id: Str) -> Bool {
  became = if row is some(stored) { some(inside(stored).count) } else { none }
  revision.became == became and revision.by.id == user_id
}

// Whether this clerk's tally for this shift has changed, in just the way that the revision says.
fn describes_change(
  revision: Revision,
  before: State,
  after: State,
  starts: Moment,
  clerk_id: Str,
) -> Bool {
  was = tally_in(before.tallies.get((starts, clerk_id)))
  became = tally_in(after.tallies.get((starts, clerk_id)))
  tally = became else was else return false
  revision.was == was?.count
    and revision.became == became?.count
    and revision.was != revision.became
    and revision.shift == (after.shifts.get(starts) else before.shifts.get(starts))
    and after.line().has(Stage { id: tally.stage_id, name: revision.stage_name })
}

// A revision that has a reason is shown as a supervisor's strike, so nothing else may have one.
fn is_signed(revision: Revision, user_id: Str, now: Moment, is_supervisor: Bool) -> Bool {
  revision.by.id == user_id
    and revision.by.at == now
    and (revision.by.reason is none or (is_supervisor and revision.became is none))
}

// `month` is the one that it's filed under. Arrivals isn't among `stages`.
fn is_sound_removal(added: Removal, month: Date, after: State, user_id: Str, now: Moment) -> Bool {
  added.shift.day.year_month().first_day() == month
    and added.shift.starts <= now
    and after.shifts.get(added.shift.starts) == added.shift
    and after.stages.has(added.stage)
    and added.by == user_id
    and added.at == now
    and added.cancellation is none
}

// Whether all that has happened to a removal is that this user has now cancelled it.
fn is_cancelling(was: Removal, became: Removal, user_id: Str, now: Moment) -> Bool {
  cancellation = became.cancellation else return false
  was.cancellation is none
    and became == Removal { ..was, cancellation }
    and cancellation.by == user_id
    and cancellation.at == now
}

fn counts_one_save(
  before: State,
  after: State,
  user_id: Str,
  now: Moment,
  is_supervisor: Bool,
) -> Bool {
  count = after.saves_today(user_id, now)
  count - 1 == before.saves_today(user_id, now) and (is_supervisor or count <= max_saves_a_day)
}

fn tally_in(row: Private<Tally>?) -> Tally? {
  stored = try row
  copy inside(stored)
}

fn total_key(stored: Private<Tally>) -> (Moment, Int) {
  (inside(stored).shift, inside(stored).stage_id)
}

fn count_in(stored: Private<Tally>) -> Int { inside(stored).count }

fn removed_key(stored: Private<Removal>) -> (Moment, Int) {
  (inside(stored).shift.starts, inside(stored).stage.id)
}

fn removed_in(stored: Private<Removal>) -> Int {
  if inside(stored).cancellation is none { inside(stored).count } else { 0 }
}

// The rules have to look at everyone's rows. main.stet claims that nothing else uses this.
fn inside<T>(stored: Private<T>) -> read T {
  from stored

  claim never panics

  stored.read(private_rows.read_as(stored.owner)) else never
}
