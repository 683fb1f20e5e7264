// Proves that what a clerk is sent doesn't depend on a colleague's tally or its history, or on a
// removal, other than through the totals. Each function asks, changes such a row, and asks again.
// Nothing calls them. When you add a query that a clerk may call, add it here.
import time { Date }
import extra/data_table { Query }
import server/backend { Now, User }
import server/private_rows { Private }
import ../share/curves { Span }
import ../share/line { Count }
import ./access
import ./account
import ./board
import ./report
import ./roles { Role }
import ./shift_detail
import ./shift_log
import ./slips
import ./state { Removal, Revision, State, Tally }

// A colleague's tally, one of its revisions, or a removal. It's added or replaced, or removed if
// it's none.
pub data Secret { shift: Moment, clerk_id: Text, row: Row }

pub type Row =
  | tally(Tally?)
  | revision(number: Int, revision: Revision?)
  | removal(key: (Date, Int), removal: Removal?)

pub fn sheet_keeps_secret(
  edit db: State,
  user: User,
  now: Now,
  day: Date?,
  secret: Secret,
) -> ProofOnly<Bool> fails nothing {
  claim result

  if may_know(user, secret) { return proof_only(true) }
  before = outcome(() => report.sheet(user, db, now, day))
  change(edit db, secret)
  after = outcome(() => report.sheet(user, db, now, day))
  proof_only(identical(before, after))
}

pub fn strikes_keep_secret(edit db: State, user: User, now: Now, secret: Secret) -> ProofOnly<Bool>
    fails nothing {
  claim result

  if may_know(user, secret) { return proof_only(true) }
  before = outcome(() => report.recent_strikes(user, db, now))

  // The list of strikes is made from these, so the proof shows first that they are unchanged.
  keys_before = db.history.all_with_key(it => it.strikes, user.id).keys()
  latest_before = keys_before.map(key => access.revision_if_latest(db, user, key.0, key.2))
  strikes_before = access.unanswered_strikes(db, user)
  change(edit db, secret)
  keys_after = db.history.all_with_key(it => it.strikes, user.id).keys()
  prove every key in keys_before { keys_after.has(key) }
  prove every key in keys_after { keys_before.has(key) }
  proof same_members_sorted(keys_before, keys_after, (first, second) => first < second)
  latest_after = keys_after.map(key => access.revision_if_latest(db, user, key.0, key.2))
  prove identical(latest_before, latest_after)
  strikes_after = access.unanswered_strikes(db, user)
  prove identical(strikes_before, strikes_after)
  after = outcome(() => report.recent_strikes(user, db, now))
  proof_only(identical(before, after))
}

pub fn shift_keeps_secret(
  edit db: State,
  user: User,
  now: Now,
  starts: Moment,
  secret: Secret,
) -> ProofOnly<Bool> fails nothing {
  claim result

  if may_know(user, secret) { return proof_only(true) }
  before = outcome(() => shift_detail.get(user, db, now, starts))

  // The rest of the reply is made from these, so the proof shows first that they are unchanged.
  rows_before = (access.tallies(db, user, starts), access.revisions(db, user, starts))
  change(edit db, secret)
  rows_after = (access.tallies(db, user, starts), access.revisions(db, user, starts))
  prove identical(rows_before.0, rows_after.0)
  prove identical(rows_before.1, rows_after.1)
  after = outcome(() => shift_detail.get(user, db, now, starts))
  proof_only(identical(before, after))
}

pub fn question_keeps_secret(
  edit db: State,
  user: User,
  starts: Moment,
  stage_id: Int,
  count: Count,
  secret: Secret,
) -> ProofOnly<Bool> fails nothing {
  claim result

  if may_know(user, secret) { return proof_only(true) }
  before = outcome(() => slips.check(user, db, starts, stage_id, count))
  change(edit db, secret)
  after = outcome(() => slips.check(user, db, starts, stage_id, count))
  proof_only(identical(before, after))
}

pub fn other_queries_keep_secret(
  edit db: State,
  user: User,
  now: Now,
  span: Span,
  query: Query,
  secret: Secret,
) -> ProofOnly<Bool> fails nothing {
  claim result

  if may_know(user, secret) { return proof_only(true) }
  before = (
    outcome(() => account.me(user, db)),
    outcome(() => board.current(user, db, now, span)),
    outcome(() => board.made_up(user, db, now, span)),
    outcome(() => board.backlogs(user, db, now)),
    outcome(() => shift_log.list(user, db, now, query)),
    shift_log.spreadsheet(db, now),
  )

  change(edit db, secret)
  after = (
    outcome(() => account.me(user, db)),
    outcome(() => board.current(user, db, now, span)),
    outcome(() => board.made_up(user, db, now, span)),
    outcome(() => board.backlogs(user, db, now)),
    outcome(() => shift_log.list(user, db, now, query)),
    shift_log.spreadsheet(db, now),
  )

  proof_only(identical(before, after))
}

type Outcome<T, E> = replied(T) | refused(E)

fn outcome<T, E>(ask: fn() -> T fails E) -> Outcome<T, E> {
  :replied(ask() catch failure { return :refused(failure) })
}

// This doesn't ask access.stet, or a mistake there would change the rule along with the code.
fn may_know(user: User, secret: Secret) -> Bool {
  (user.id == secret.clerk_id and secret.row is not :removal(_, _))
    or user.role >= Role.supervisor.rank()
}

fn change(edit db: State, secret: Secret) {
  claim every at: Moment {
    every id: Text {
      (id == secret.clerk_id and secret.row is not :removal(_, _))
        or db.history.count_under((at, id)) == (old db).history.count_under((at, id))
    }
  }

  claim every id: Text {
    every key: (Moment, Text, Int) {
      (id == secret.clerk_id and secret.row is not :removal(_, _))
        or identical(
          db.history.rows_with(it => it.strikes, id).get(key),
          (old db).history.rows_with(it => it.strikes, id).get(key),
        )
    }
  }

  Secret { shift, clerk_id, row } = secret
  match row {
    :tally(some(tally)) => db.tallies.put((shift, clerk_id), Private(clerk_id, tally))
    :tally(none) => db.tallies.remove((shift, clerk_id))
    :revision(number, some(revision)) =>
      db.history.put((shift, clerk_id, number), Private(clerk_id, revision))
    :revision(number, none) => db.history.remove((shift, clerk_id, number))
    :removal(key, some(removal)) => db.removals.put(key, Private(clerk_id, removal))
    :removal(key, none) => db.removals.remove(key)
  }
}
