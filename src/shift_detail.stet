// One shift: its tallies, their history, and how things stood when it ended.
import calls
import server/backend { Now, User }
import ../share/line { Stage }
import ../share/shift { Shift }
import ./access
import ./account
import ./board
import ./figures
import ./ledger { Ledger, Pool }
import ./state { Revision, State, Tally }
import ./strikes { SeenTally }

pub data ListedTally { tally: SeenTally, clerk: Text }

// `total` includes any tallies that the user may not see, and is none if there are none at all.
pub data StageReport { stage: Stage, total: Int?, removed: Int, tallies: List<ListedTally> }

pub data Event {
  at: Moment,
  clerk: Text,
  stage_name: Text,
  was: Int?,
  became: Int?,
  by: Text,
  reason: Text?,
}

pub data ShiftDetail {
  shift: Shift,
  is_on_now: Bool,
  zone_name: Text,
  earlier: Shift?,
  later: Shift?,
  pools: List<Pool>,
  reports: List<StageReport>,
  events: List<Event>,  // The newest is first.
  sees_everyone: Bool,
}

export query get(user: User, db: State, now: Now, starts: Moment) -> ShiftDetail {
  // The backlogs count this shift and those before it, and the waits run to its end at the latest.
  claim if succeeds {
    figures.are_pools(
      result.pools,
      db,
      figures.reported_through(db, result.shift),
      min(board.to_the_minute(now), result.shift.ends),
    )
  }

  claim if db.shifts.row(starts) is some(saved) { succeeds and identical(result.shift, saved) }
  claim if succeeds {
    result.reports.size == db.stages.size + 1 and every position, report in result.reports {
      identical(report.stage, figures.stage_at(db, position))
        and report.total == db.totals.row((starts, report.stage.id))?.parcels
        and report.removed == (db.removed.row((starts, report.stage.id)) else 0)
    }
  }

  (tallies, revisions) = (access.tallies(db, user, starts), access.revisions(db, user, starts))
  detail_of(db, user, now, starts, tallies, revisions)
}

// `visible` and `revisions` are the only tallies and history that this reads.
fn detail_of(
  db: State,
  user: User,
  now: Moment,
  starts: Moment,
  visible: [(Text, Tally)],
  revisions: [(Text, Revision)],
) -> ShiftDetail {
  // If a shift is no longer reported, only its history remembers it.
  shift = db.shifts.get(starts)
    else revisions.max_by(((_, revision)) => revision.by.at)?.1.shift
    else fail calls.not_found("Nothing has been reported for that shift.")

  tallies = visible.map(((clerk_id, tally)) => ListedTally {
    tally: SeenTally { shift: starts, clerk_id, stage_id: tally.stage_id, count: tally.count },
    clerk: account.name_of(db, clerk_id),
  })

  ShiftDetail {
    shift,
    is_on_now: now < shift.ends,
    zone_name: db.rota.zone_name,
    earlier: copy db.shifts.all().before(starts).reversed().limit(1).values().first(),
    later: copy db.shifts.all().after(starts).limit(1).values().first(),
    pools: pools_after(db, shift, min(board.to_the_minute(now), shift.ends)),
    reports: db.stages_with_arrivals().map(stage => StageReport {
      stage,
      total: db.totals.get((starts, stage.id))?.parcels,
      removed: db.removed_at((starts, stage.id)),
      tallies: tallies.filter(it => it.tally.stage_id == stage.id).sorted_by(it => it.clerk[..]),
    }),
    events: revisions
      .map(((clerk_id, revision)) => event_of(db, clerk_id, revision))
      .sorted_by(event => event.at)
      .reversed(),
    sees_everyone: access.is_supervisor(user),
  }
}

fn pools_after(db: State, shift: Shift, at: Moment) -> List<Pool> {
  claim figures.are_pools(result, db, figures.reported_through(db, shift), at)

  so_far = Ledger(db).through(shift)
  proof ledger.columns_are_saved_counts(so_far, db, figures.reported_through(db, shift))
  so_far.pools(at)
}

fn event_of(db: State, clerk_id: Str, revision: Revision) -> Event {
  Event {
    at: revision.by.at,
    clerk: account.name_of(db, clerk_id),
    stage_name: revision.stage_name,
    was: revision.was,
    became: revision.became,
    by: account.name_of(db, revision.by.id),
    reason: revision.by.reason,
  }
}
