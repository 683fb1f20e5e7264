// Who may see and do what. Queries and mutations ask these functions, and don't test the user
// themselves. An export that only supervisors may call takes `Staff`.
import calls
import time
import server/backend { Staff, User }
import server/members { Member }
import server/private_rows { Private }
import ../share/shift { Shift, max_days_back }
import ./roles { Role }
import ./state { Removal, Revision, State, Tally, max_saves_a_day }

pub fn is_supervisor(user: User) -> Bool { user.role >= Role.supervisor.rank() }
pub fn is_admin(user: User) -> Bool { user.role >= Role.admin.rank() }

// ## Tallies and removals

// What one clerk reported says how fast they work, so it's only for them and the supervisors. A
// removal has no owner, so it's only for the supervisors.
pub fn open<T>(user: User, stored: Private<T>) -> read T? {
  from stored

  claim (result is not none) == (stored.owner == user.id or user.role >= Role.supervisor.rank())

  stored.read(private_rows.read_as(if is_supervisor(user) { stored.owner } else { user.id }))
}

// Returns a clerk's tally for a shift, or none if there isn't one that `user` may see.
pub fn tally(db: State, user: User, shift: Moment, clerk_id: Str) -> Tally? {
  claim if clerk_id == user.id { (result is none) == (not db.tallies.has((shift, clerk_id))) }
  claim if result is some(found) { found.shift == shift }
  claim result
    == if clerk_id == user.id or user.role >= Role.supervisor.rank() {
      db.saved_tally(shift, clerk_id)
    } else {
      none
    }

  stored = try db.tallies.get((shift, clerk_id))
  if stored.owner != clerk_id { panic("a tally is filed under its clerk") }
  found = try open(user, stored)
  if found.shift != shift { panic("a tally is filed under its shift") }
  copy found
}

// Returns the tallies for a shift that `user` may see, each with its clerk's id.
pub fn tallies(db: State, user: User, shift: Moment) -> List<(Text, Tally)> {
  claim every found in result {
    any clerk_id: Text { seen_tally(db, user, shift, clerk_id) == found.1 }
  }

  claim every clerk_id: Text {
    if seen_tally(db, user, shift, clerk_id) is some(seen) {
      any found in result { found.1 == seen }
    }
  }

  if is_supervisor(user) {
    rows = db.tallies.all().under(shift).to_list()
    prove every row in rows { seen_tally(db, user, shift, row.0.1) == open(user, row.1) }
    prove every row in rows {
      any clerk_id: Text { seen_tally(db, user, shift, clerk_id) == open(user, row.1) }
    }

    prove every clerk_id: Text {
      if db.tallies.row((shift, clerk_id)) is some(stored) {
        any row in rows { identical(row.1, stored) }
      }
    }

    opened = visible(user, rows.map(row => copy row.1))
    prove every row in rows {
      any found in opened { found.1 == open(user, row.1) }
    }

    return opened
  }

  own = db.tallies.get((shift, user.id)) else return []
  visible(user, [own])
}

// A clerk's tally as it's saved, if it's the user's own or they're a supervisor.
pub spec fn seen_tally(db: State, user: User, shift: Moment, clerk_id: Str) -> Tally? {
  is_own = clerk_id == user.id and db.tallies.row((shift, clerk_id))?.owner == user.id
  if is_own or user.role >= Role.supervisor.rank() { db.saved_tally(shift, clerk_id) } else { none }
}

// Returns the changes to a shift's tallies that `user` may see, each with its clerk's id. One
// clerk's are in the order that they were made.
pub fn revisions(db: State, user: User, shift: Moment) -> List<(Text, Revision)> {
  if is_supervisor(user) { return visible(user, db.history.all().under(shift).values()) }
  count = db.history.count_under((shift, user.id))
  rows = List.filled_by(count, number => db.history.get((shift, user.id, number)))
  visible(user, rows.filter_map(row => row))
}

// Returns the last change to the user's own tally for a shift.
pub fn latest_revision(db: State, user: User, shift: Moment) -> Revision? {
  stored = try db.history.get((shift, user.id, db.history.count_under((shift, user.id)) - 1))
  copy try open(user, stored)
}

// Returns the strikes on the user's own tallies that they haven't reported again.
pub fn unanswered_strikes(db: State, user: User) -> List<Revision> {
  keys = db.history.all_with_key(it => it.strikes, user.id).keys()
  keys.map(key => revision_if_latest(db, user, key.0, key.2)).filter_map(it => it)
}

pub fn revision_if_latest(db: State, user: User, shift: Moment, number: Int) -> Revision? {
  if number != db.history.count_under((shift, user.id)) - 1 { return none }
  latest_revision(db, user, shift)
}

fn visible<T: Copy + Owned>(user: User, rows: [Private<T>]) -> List<(Text, T)> {
  rows.filter_map(stored => some((copy stored.owner, copy try open(user, stored))))
}

// Returns a removal, or none if there isn't one that `user` may see.
pub fn removal(db: State, user: User, key: (time.Date, Int)) -> Removal? {
  claim if is_supervisor(user) or result is not none { identical(result, db.saved_removal(key)) }

  stored = try db.removals.get(key)
  copy try open(user, stored)
}

// Returns the removals that `user` may see for a month's shifts, each with its number.
pub fn removals(db: State, user: User, month: time.YearMonth) -> List<(Int, Removal)> {
  claim every number: Int {
    if is_supervisor(user) and db.saved_removal((month.first_day(), number)) is some(saved) {
      any found in result { found.0 == number and identical(found.1, saved) }
    }
  }

  rows = db.removals.all().under(month.first_day()).to_list()
  prove every number: Int {
    if db.removals.row((month.first_day(), number)) is some(stored) {
      any row in rows { row.0.1 == number and identical(row.1, stored) }
    }
  }

  opened = rows.filter_map(((key, stored)) => some((key.1, copy try open(user, stored))))
  prove every row in rows {
    if open(user, row.1) is some(saved) {
      any found in opened { found.0 == row.0.1 and identical(found.1, saved) }
    }
  }

  opened
}

pub fn check_may_report(db: State, user: User, stage_id: Int) {
  claim succeeds == (db.assignments.get(user.id) == stage_id)

  assigned = db.assignments.get(user.id)
    else fail calls.forbidden("You aren't assigned to a stage. Ask a supervisor to assign you.")
  if assigned != stage_id {
    fail calls.forbidden(
      "You're assigned to {db.stage(assigned).name}, and can only report for that."
    )
  }
}

// A supervisor has no limit, so that they can type in old records.
pub fn check_has_saves_left(db: State, user: User, now: Moment) {
  if not is_supervisor(user) and db.saves_today(user.id, now) >= max_saves_a_day {
    fail calls.invalid(
      "You've saved {max_saves_a_day} tallies today, which is the limit. You can go on tomorrow."
    )
  }
}

// A slip in the date would otherwise add its whole length to every wait.
pub fn needs_supervisor(db: State, user: User, shift: Shift, today: time.Date) -> Bool {
  not is_supervisor(user)
    and not db.has_tally_in(shift.starts)
    and time.days_between(shift.day, today) > max_days_back
}

// ## Accounts

// Staff can change the accounts of a lower rank, and admins can also demote or disable each other.
// Nobody can change their own, so an admin is always left. server/members enforces that, and this
// tells the page.
pub fn may_change_account(staff: Staff, member: Member) -> Bool {
  member.role < staff.role
    or (member.role == staff.role and staff.role >= Role.admin.rank() and member.id != staff.id)
}

pub fn would_demote(member: Member, role: Role) -> Bool { role.rank() < member.role }

pub fn may_invite(sender: Role, given: Role) -> Bool { sender.rank() >= least_sender(given).rank() }

pub fn check_may_invite(staff: Staff, given: Role) { check_at_least(staff, least_sender(given)) }
pub fn check_may_give_roles(staff: Staff) { check_at_least(staff, :admin) }

// The lowest role that may invite someone to this one.
table least_sender(given: Role) -> Role {
  :clerk                => :supervisor
  :supervisor or :admin => :admin
}

fn check_at_least(staff: Staff, least: Role) {
  if staff.role < least.rank() { fail calls.forbidden("You aren't allowed to do that.") }
}
