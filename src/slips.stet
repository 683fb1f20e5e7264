// Whether a count looks like a slip, such as 6,000 for 600. The report screen asks just before it
// saves one. This is only advice, and saving takes no notice of it.
import server/backend { User }
import ../share/line { Count }
import ../share/shift { Shift }
import ./access
import ./state { State }

const least_questioned = 100
const recent_time = 168h

// The recent figure that a count is compared with.
pub data Yardstick { count: Int, shift: Shift }

// Returns what the count is too far above, or none if it needs no question. It's for the shift that
// `starts` then.
export query check(
  user: User,
  db: State,
  starts: Moment,
  stage_id: Int,
  count: Count,
) -> Yardstick? {
  if count < least_questioned { return none }
  largest = try yardstick(db, user, starts, stage_id)
  if count > 3 * largest.count { largest } else { none }
}

// Returns the largest of the stage's recent tallies that `user` may see.
fn yardstick(db: State, user: User, starts: Moment, stage_id: Int) -> Yardstick? {
  recent = db.shifts.all().from(starts - recent_time).before(starts).values()
  tallies = recent.flat_map(shift => {
    counts_in(db, user, shift, stage_id).map(count => Yardstick { count, shift })
  })

  copy tallies.max_by(it => (it.count, it.shift.starts))
}

fn counts_in(db: State, user: User, shift: Shift, stage_id: Int) -> List<Int> {
  access.tallies(db, user, shift.starts)
    .filter(it => it.1.stage_id == stage_id)
    .map(it => Int(it.1.count))
}
