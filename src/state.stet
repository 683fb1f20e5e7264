// What the server saves. Rows are held in memory, and each change is synced to a log on disk before
// the reply is sent. rules/ has the rules that every change has to follow.
part rules
part rules/history
part rules/people
part rules/removals
part rules/setup
part rules/shifts
part rules/tallies
part saved_removals
part saved_tallies

import time { Date, TimeOfDay }
import server/members
import server/private_rows { Private }
import server/saved_state
import server/store
import ../share/line { Count, Stage, StageName, arrivals, max_stages, usual_stages }
import ../share/removal { Cause, Note, RemovedCount }
import ../share/shift { Shift }
import ./roles { Role }
import ./rota { Rota, round_the_clock }

// A form shows the message that follows each `where`.
pub type UserName = Text
  where not it.is_blank() and it.char_count() <= 100, "Enter a name of up to 100 characters."

pub type Reason = Text
  where not it.is_blank() and it.char_count() <= 200, "Give a reason, in up to 200 characters."

// `shift` is the moment at which the shift starts, which is how shifts are known throughout.
pub data Tally { shift: Moment, stage_id: Int, count: Count }

// What all of one stage's clerks have reported for one shift, and in how many tallies.
pub data Total { parcels: Size = 0, tallies: Size = 0 }

// Who changed a tally, and when. Only a supervisor's strike has a reason.
pub data Author { id: Text, at: Moment, reason: Reason? = none }

// One change to a tally, whose count is none before it's reported and after it's removed. It has
// its own copy of the shift and of the stage's name, since it may outlast them.
pub data Revision { shift: Shift, stage_name: StageName, was: Count?, became: Count?, by: Author }

// `strikes` finds the strikes on a clerk's tallies, by the clerk's id.
pub data HistoryIndexes { strikes: store.Index<Text> }

pub HistoryIndexes is store.Indexes<(Moment, Text, Int), Private<Revision>> {
  fn add_keys(edit self, key: (Moment, Text, Int), stored: Private<Revision>) {
    if stored.read_for_index(@strikes).by.reason is not none { @strikes.add(key.1) }
  }
}

// Parcels that left the line at a stage, without finishing it. It has its own copy of the shift and
// of the stage, since once it's cancelled it may outlast them. `by` is a user's id.
pub data Removal {
  shift: Shift,
  stage: Stage,
  count: RemovedCount,
  cause: Cause,
  note: Note?,
  by: Text,
  at: Moment,
  cancellation: Cancellation? = none,
}

pub data Cancellation { by: Text, at: Moment, reason: Reason }

// The owner of every removal, so that it's closed to its author if they stop being a supervisor.
const nobody = ""

// How many times someone saved a tally, on the last day that they saved any.
pub data Saves { day: Date, count: Size }

// Each one is kept for good, so with no limit a single clerk could swamp the board.
pub const max_saves_a_day = 500

pub type State {
  // By user id. These are shown to others, and email addresses aren't.
  pub names: store.Table<Text, UserName> = store.Table(),

  // Who last sent each invitation that isn't accepted yet, by the invited person's id. One from
  // before senders were saved has no row.
  pub senders: store.Table<Text, Text> = store.Table(),

  // The stages that follow Arrivals, in order.
  pub stages: List<Stage> = usual_stages,

  // An id is never used twice, so an old screen can't mistake one stage for another.
  pub last_stage_id: Int = 3,

  pub rota: Rota = round_the_clock,

  // The id of the stage that each person reports for, by user id.
  pub assignments: store.Table<Text, Int> = store.Table(),

  // The reported shifts, by their start. Those are the ones with a tally or an uncancelled removal.
  pub shifts: store.Table<Moment, Shift> = store.Table(),

  // By shift and clerk, so nobody can have two for one shift.
  pub tallies: store.Table<(Moment, Text), Private<Tally>> = store.Table(),

  // By shift and stage id. The board is drawn from these, and never from anyone's tally.
  pub totals: store.Table<(Moment, Int), Total> = store.Table(),

  // By shift, clerk and number, which counts from 0. A revision belongs to the tally's clerk.
  pub history: store.Table<(Moment, Text, Int), Private<Revision>, store.InMemory, HistoryIndexes> =
    store.Table(),

  // By the first day of the shift's month, and a number that goes up with each one that's recorded.
  pub removals: store.Table<(Date, Int), Private<Removal>> = store.Table(),

  // What the uncancelled removals come to, by shift and stage id. The board is drawn from these.
  pub removed: store.Table<(Moment, Int), Size> = store.Table(),

  // By user id. A restart empties this, which a clerk can't bring about.
  saves: store.Table<Text, Saves, store.Unsaved> = store.Table(),
}

pub State is store.Tables

pub const database = saved_state.Database<State>.new()

// Users sign in with an email address that they've shown is theirs. Their session is in a cookie.
pub const store_options: saved_state.Options = saved_state.Options {
  members: members.Options {
    token_transport: :cookie,
    names: :confirmed_emails,
    // So that an admin who leaves can be removed by another.
    top_role: Role.admin.rank(),
  },
}

// This is everything that a clerk can be assigned to.
pub fn State.stages_with_arrivals(self) -> List<Stage> { [arrivals] + @stages }

pub fn State.has_stage(self, id: Int) -> Bool {
  id == arrivals.id or @stages.any(stage => stage.id == id)
}

pub fn State.stage(self, id: Int) -> Stage {
  claim @has_stage(id) and result.id == id and @stages_with_arrivals().has(result)

  copy (@stages_with_arrivals().first_where(stage => stage.id == id)
    else panic("a stage that's in use stays"))
}

// A stage that came later would owe every parcel that had already passed.
pub fn State.is_order_fixed(self) -> Bool { @tallies.size() > 0 or @removed.size() > 0 }

fn State.list_shift(edit self, shift: Shift) {
  if not @shifts.has(shift.starts) { @shifts.insert(shift.starts, shift) }
  if @shifts.get(shift.starts) != shift {
    panic("a reported shift is only offered as it was saved")
  }
}

fn State.unlist_if_empty(edit self, starts: Moment) {
  if @tallies.count_under(starts) == 0 and @removed.count_under(starts) == 0 {
    @shifts.remove(starts)
  }
}

pub fn State.stage_of(self, user_id: Str) -> Stage? { @stage(try @assignments.get(user_id)) }

pub fn State.saves_today(self, user_id: Str, now: Moment) -> Size {
  latest = @saves.get(user_id) else return 0
  if latest.day == @rota.day_at(now) { latest.count } else { 0 }
}
