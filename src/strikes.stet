// How a supervisor removes a tally that's wrong, as when its clerk has left.
import calls { Seen }
import server/backend { Staff, Tx, User }
import ../share/line { Count }
import ./access
import ./roles { Role }
import ./state { State }

pub type Reason = state.Reason

// A tally as the supervisor saw it.
pub data SeenTally { shift: Moment, clerk_id: Text, stage_id: Int, count: Count }

export mutation strike(
  staff: Staff,
  edit db: State,
  edit tx: Tx,
  seen: Seen<SeenTally>,
  reason: Reason,
) {
  // It removes the tally that the supervisor was looking at, and no other.
  spec wanted = seen.value
  claim if succeeds {
    (old db).saved_tally(wanted.shift, wanted.clerk_id)
        == state.Tally { shift: wanted.shift, stage_id: wanted.stage_id, count: wanted.count }
      and db.saved_tally(wanted.shift, wanted.clerk_id) is none
  }

  // A supervisor can always strike a tally that hasn't changed since they saw it.
  claim if staff.role >= Role.supervisor.rank()
      and (old db).saved_tally(wanted.shift, wanted.clerk_id) is some(had)
      and (had.stage_id, had.count) == (wanted.stage_id, wanted.count) {
    succeeds
  }

  claim db.has_other_tallies_of(old db, wanted.shift, wanted.clerk_id)

  SeenTally { shift, clerk_id, .. } = copy seen.value
  tally = access.tally(db, User.of_staff(staff), shift, clerk_id)
    else fail calls.not_found("That tally has already been removed.")
  seen.check_unchanged(SeenTally { shift, clerk_id, stage_id: tally.stage_id, count: tally.count })
  db.remove_tally(clerk_id, tally, state.Author { id: tx.user_id, at: tx.now, reason })
}
