// Whether a count looks like a slip, such as 6,000 for 600. The report screen asks just before it
// saves one. This is only advice, and saving takes no notice of it.
import server/backend { User }
import ../share/line { Count }
import ../share/shift { Shift }
import ./access
import ./state { State }

const least_questioned = 100
const recent_time = 168h

// The recent figure that a count is compared with.
pub data Yardstick { count: Int, shift: Shift, kind: Kind }

// A clerk may not see a colleague's tally, so it mustn't even decide whether they're asked.
pub type Kind =
  | tally        // The largest recent tally at the stage.
  | own_tally    // The largest of the clerk's own, where a colleague's may have been larger.
  | stage_total  // The largest recent total, for a clerk who has no recent tally there.

// Returns what the count is too far above, or none if it needs no question. It's for the shift that
// `starts` then.
export query check(
  user: User,
  db: State,
  starts: Moment,
  stage_id: Int,
  count: Count,
) -> Yardstick? {
  if count < least_questioned { return none }
  largest = try yardstick(recent_reports(db, user, starts, stage_id))
  if count > 3 * largest.count { largest } else { none }
}

// A stage's total for one shift, and those of its tallies that the user may see.
data Report { shift: Shift, total: Int?, counts: List<Int> }

fn recent_reports(db: State, user: User, starts: Moment, stage_id: Int) -> List<Report> {
  db.shifts.all().from(starts - recent_time).before(starts).values().map(shift => Report {
    shift,
    total: db.totals.get((shift.starts, stage_id))?.parcels,
    counts: access.tallies(db, user, shift.starts)
      .filter(it => it.1.stage_id == stage_id)
      .map(it => Int(it.1.count)),
  })
}

fn yardstick(reports: [Report]) -> Yardstick? {
  tallies = reports.flat_map(report => {
    report.counts.map(count => Yardstick { count, shift: report.shift, kind: :tally })
  })

  if largest_of(tallies) is some(largest) {
    may_hide_larger = reports.any(it => (it.total else 0) - it.counts.sum() > largest.count)
    return Yardstick { ..largest, kind: if may_hide_larger { :own_tally } else { :tally } }
  }

  largest_of(reports.filter_map(it => {
    some(Yardstick { count: try it.total, shift: it.shift, kind: :stage_total })
  }))
}

// A tie goes to the latest shift.
fn largest_of(figures: [Yardstick]) -> Yardstick? {
  copy figures.max_by(it => (it.count, it.shift.starts))
}
