// Whether a count looks like a slip, such as 6,000 for 600. The report screen asks just before it
// saves one. This is only advice, and saving takes no notice of it.
import server/backend { User }
import ../share/line { Count }
import ../share/shift { Shift }
import ./access
import ./state { State }

const least_questioned = 100
const recent_time = 168h

// The recent figure that a count is compared with.
pub data Yardstick { count: Int, shift: Shift, kind: Kind }

// A clerk may not see a colleague's tally, so it mustn't even decide whether they're asked.
pub type Kind =
  | tally        // The largest recent tally at the stage.
  | own_tally    // The largest of the clerk's own, where a colleague's may have been larger.
  | stage_total  // The largest recent total, for a clerk who has no recent tally there.

// Returns what the count is too far above, or none if it needs no question. It's for the shift that
// `starts` then.
export query check(
  user: User,
  db: State,
  starts: Moment,
  stage_id: Int,
  count: Count,
) -> Yardstick? {
  claim succeeds

  // A question is only about a count of 100 or more that's over three times the figure it gives.
  claim if succeeds and result is some(given) { count >= 100 and count > 3 * given.count }

  // That figure is a recent tally that the user may see, or else a recent total.
  claim if succeeds and result is some(given) {
    if given.kind is :stage_total {
      is_recent(db, given.shift, starts)
        and db.totals.row((given.shift.starts, stage_id))?.parcels == given.count
    } else {
      is_known(db, user, starts, stage_id, given.shift, given.count)
    }
  }

  // If they may see any recent tally, the largest decides, or in a tie the latest.
  claim every shift: Shift {
    every tally: Int {
      if succeeds and is_known(db, user, starts, stage_id, shift, tally) {
        if result is some(given) {
          given.kind is not :stage_total and is_within(tally, shift, given)
        } else {
          count < 100 or any other: Shift {
            any near: Int {
              is_known(db, user, starts, stage_id, other, near) and count <= 3 * near
            }
          }
        }
      }
    }
  }

  if count < least_questioned { return none }
  reports = recent_reports(db, user, starts, stage_id)
  proof reports_are_recent(db, user, starts, stage_id, reports)
  largest = try yardstick(reports)
  if count > 3 * largest.count { largest } else { none }
}

// A stage's total for one shift, and those of its tallies that the user may see.
data Report { shift: Shift, total: Int?, counts: List<Int> }

fn recent_reports(db: State, user: User, starts: Moment, stage_id: Int) -> List<Report> {
  recent_shifts(db, starts).map(shift => Report {
    shift,
    total: db.totals.get((shift.starts, stage_id))?.parcels,
    counts: counts_in(db, user, shift, stage_id),
  })
}

fn recent_shifts(db: State, starts: Moment) -> List<Shift> {
  db.shifts.all().from(starts - recent_time).before(starts).values()
}

fn counts_in(db: State, user: User, shift: Shift, stage_id: Int) -> List<Int> {
  claim every count in result { is_seen(db, user, shift, stage_id, count) }
  claim every count: Int {
    if is_seen(db, user, shift, stage_id, count) { result.has(count) }
  }

  // privacy.stet uses this.
  claim if not access.is_supervisor(user) {
    if access.seen_tally(db, user, shift.starts, user.id) is some(own)
        and own.stage_id == stage_id {
      result.size == 1 and result[0] == own.count
    } else {
      result.is_empty()
    }
  }

  access.tallies(db, user, shift.starts)
    .filter(it => it.1.stage_id == stage_id)
    .map(it => Int(it.1.count))
}

fn yardstick(reports: [Report]) -> Yardstick? {
  claim if result is some(given) {
    any report in reports {
      identical(report.shift, given.shift)
        and if given.kind is :stage_total {
          report.total == given.count
        } else {
          report.counts.has(given.count)
        }
    }
  }

  claim every report in reports {
    every count in report.counts {
      result is some(given)
        and given.kind is not :stage_total
        and is_within(count, report.shift, given)
    }
  }

  tallies = reports.flat_map(report => {
    report.counts.map(count => Yardstick { count, shift: report.shift, kind: :tally })
  })

  if largest_of(tallies) is some(largest) {
    may_hide_larger = reports.any(it => (it.total else 0) - it.counts.sum() > largest.count)
    return Yardstick { ..largest, kind: if may_hide_larger { :own_tally } else { :tally } }
  }

  largest_of(reports.filter_map(it => {
    some(Yardstick { count: try it.total, shift: it.shift, kind: :stage_total })
  }))
}

// A tie goes to the latest shift.
fn largest_of(figures: [Yardstick]) -> Yardstick? {
  copy figures.max_by(it => (it.count, it.shift.starts))
}

// ## What the claims above mean

spec fn is_recent(db: State, shift: Shift, starts: Moment) -> Bool {
  any at: Moment {
    identical(db.shifts.row(at), some(shift)) and starts - 168h <= at < starts
  }
}

spec fn is_known(
  db: State,
  user: User,
  starts: Moment,
  stage_id: Int,
  shift: Shift,
  count: Int,
) -> Bool {
  is_recent(db, shift, starts) and is_seen(db, user, shift, stage_id, count)
}

// Whether the user may see such a tally.
spec fn is_seen(db: State, user: User, shift: Shift, stage_id: Int, count: Int) -> Bool {
  any clerk_id: Text {
    access.seen_tally(db, user, shift.starts, clerk_id) is some(tally)
      and tally.stage_id == stage_id
      and tally.count == count
  }
}

// Whether a figure is smaller than the one that's given, or is equal and no later.
spec fn is_within(count: Int, shift: Shift, given: Yardstick) -> Bool {
  count < given.count or (count == given.count and shift.starts <= given.shift.starts)
}

proof fn reports_are_recent(
  db: State,
  user: User,
  starts: Moment,
  stage_id: Int,
  reports: [Report],
) {
  require identical(reports, recent_reports(db, user, starts, stage_id))

  claim every report in reports {
    is_recent(db, report.shift, starts)
      and report.total == db.totals.row((report.shift.starts, stage_id))?.parcels
      and every count in report.counts { is_seen(db, user, report.shift, stage_id, count) }
  }

  claim every shift: Shift {
    every count: Int {
      if is_known(db, user, starts, stage_id, shift, count) {
        any report in reports { identical(report.shift, shift) and report.counts.has(count) }
      }
    }
  }

  shifts = recent_shifts(db, starts)
  prove every shift in shifts { is_recent(db, shift, starts) }
  prove every shift: Shift {
    if is_recent(db, shift, starts) {
      any found in shifts { identical(found, shift) }
    }
  }
}
