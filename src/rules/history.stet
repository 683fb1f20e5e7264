// The rules about the record of changes to tallies. Together they give each change exactly one
// revision, and nothing else gets one.
part of state

fn history_rules(before: State, after: State, edit tx: saved_state.Tx) {
  State { tallies, history, .. } = after

  // Removing someone else's tally takes a reason too.
  changes_are_recorded = tallies.all_changes(before.tallies, (key, _, row) => {
    added = history.get((key.0, key.1, before.history.count_under(key)))
    revision = added else return false
    records(inside(revision), row, tx.user_id)
      and (key.1 == tx.user_id or inside(revision).by.reason is not none)
  })

  kept_record_whole = tx.keeps_rule("every change to a tally is on record", changes_are_recorded)
  proved require kept_record_whole

  revisions_match_changes = history.all_changes(before.history, (key, _, row) => {
    stored = row else return true
    (starts, clerk_id, number) = key
    number == before.history.count_under((starts, clerk_id))
      and stored.owner == clerk_id
      and describes_change(inside(stored), before, after, starts, clerk_id)
      and is_signed(inside(stored), tx.user_id, tx.now, is_by_supervisor(tx))
  })

  kept_record_truthful =
    tx.keeps_rule("the record says only what happened", revisions_match_changes)
  proved require kept_record_truthful

  revisions_stay = history.all_old_rows(before.history, _ => false)
  kept_record_unaltered = tx.keeps_rule("the record is never altered", revisions_stay)
  proved require kept_record_unaltered
}

// Whether a revision says what the tally became and who did it.
fn records(revision: Revision, row: Private<Tally>?, user_id: Str) -> Bool {
  became = if row is some(stored) { some(inside(stored).count) } else { none }
  revision.became == became and revision.by.id == user_id
}

// Whether this clerk's tally for this shift has changed, in just the way that the revision says.
fn describes_change(
  revision: Revision,
  before: State,
  after: State,
  starts: Moment,
  clerk_id: Str,
) -> Bool {
  was = tally_in(before.tallies.get((starts, clerk_id)))
  became = tally_in(after.tallies.get((starts, clerk_id)))
  tally = became else was else return false
  revision.was == was?.count
    and revision.became == became?.count
    and revision.was != revision.became
    and revision.shift == (after.shifts.get(starts) else before.shifts.get(starts))
    and after.stages_with_arrivals().has(Stage { id: tally.stage_id, name: revision.stage_name })
}

// A revision that has a reason is shown as a supervisor's strike, so nothing else may have one.
fn is_signed(revision: Revision, user_id: Str, now: Moment, is_supervisor: Bool) -> Bool {
  revision.by.id == user_id
    and revision.by.at == now
    and (revision.by.reason is none or (is_supervisor and revision.became is none))
}

fn tally_in(row: Private<Tally>?) -> Tally? {
  stored = try row
  copy inside(stored)
}
