// One shift: its tallies, their history, and how things stood when it ended.
import calls
import server/backend { Now, User }
import ../share/line { Stage }
import ../share/shift { Shift }
import ./access
import ./account
import ./board
import ./ledger { Ledger, Pool }
import ./state { State }
import ./strikes { SeenTally }

pub data ListedTally { tally: SeenTally, clerk: Text }

// `total` includes any tallies that the user may not see, and is none if there are none at all.
pub data StageReport { stage: Stage, total: Int?, tallies: List<ListedTally> }

pub data Event {
  at: Moment,
  clerk: Text,
  stage_name: Text,
  was: Int?,
  became: Int?,
  by: Text,
  reason: Text?,
}

pub data ShiftDetail {
  shift: Shift,
  is_on_now: Bool,
  zone_name: Text,
  earlier: Shift?,
  later: Shift?,
  pools: List<Pool>,
  reports: List<StageReport>,
  events: List<Event>,  // The newest is first.
  sees_everyone: Bool,
}

export query get(user: User, db: State, now: Now, starts: Moment) -> ShiftDetail {
  // If all of a shift's tallies have been removed, only its history remembers it.
  revisions = access.revisions(db, user, starts)
  shift = db.shifts.get(starts)
    else revisions.last()?.1.shift
    else fail calls.not_found("Nothing has been reported for that shift.")

  tallies = access.tallies(db, user, starts).map(((clerk_id, tally)) => ListedTally {
    tally: SeenTally { shift: starts, clerk_id, stage_id: tally.stage_id, count: tally.count },
    clerk: account.name_of(db, clerk_id),
  })

  ShiftDetail {
    shift,
    is_on_now: now < shift.ends,
    zone_name: db.rota.zone_name,
    earlier: copy db.shifts.all().before(starts).reversed().limit(1).values().first(),
    later: copy db.shifts.all().after(starts).limit(1).values().first(),
    pools: Ledger(db).through(shift).pools(min(board.to_the_minute(now), shift.ends)),
    reports: db.line().map(stage => StageReport {
      stage,
      total: db.totals.get((starts, stage.id))?.parcels,
      tallies: tallies.filter(it => it.tally.stage_id == stage.id).sorted_by(it => it.clerk[..]),
    }),
    events: revisions
      .map(((clerk_id, revision)) => event_of(db, clerk_id, revision))
      .sorted_by(event => event.at)
      .reversed(),
    sees_everyone: access.is_supervisor(user),
  }
}

fn event_of(db: State, clerk_id: Str, revision: state.Revision) -> Event {
  Event {
    at: revision.by.at,
    clerk: account.name_of(db, clerk_id),
    stage_name: revision.stage_name,
    was: revision.was,
    became: revision.became,
    by: account.name_of(db, revision.by.id),
    reason: revision.by.reason,
  }
}
