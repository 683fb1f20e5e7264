// The whole server is compared with plain lists of tallies and removals, after each of some
// generated steps. This covers what lies around the proofs: the routes, a restart, and the
// spreadsheet's text.
import calls { Edit, Seen }
import csv
import time { YearMonth }
import server/scenarios { TestClient, kill, start }
import ../share/line { Count, usual_stages }
import ./account { signed_in }
import ./board
import ./helpers { last_shift, slot, striking, this_shift }
import ./main { play }
import ./people { invited }
import ./removals
import ./report { OwnTally }
import ./shift_detail
import ./slips { Yardstick }

// There are few of each, so that steps often meet. Stage 3 has nobody, and is always unreported.
type Clerk = Int where 0 <= it < 3
type StageId = Int where 0 <= it < 3
type ShiftNumber = Int where 0 <= it < 3
type Few = Int where 0 <= it <= 4

type Action =
  | report(Clerk, ShiftNumber, Few)
  | report_for(Clerk, ShiftNumber, Few, StageId)
  | withdraw(Clerk, ShiftNumber)
  | strike(Clerk, ShiftNumber)
  | assign(Clerk, StageId?)
  | remove(ShiftNumber, StageId, Few)
  | cancel(Few)
  | restart

type Actions = List<Action> where it.size <= 24

data Entry { clerk: Int, shift: Int, stage: Int, count: Int }

data Loss { shift: Int, stage: Int, count: Int, is_cancelled: Bool = false }

// `changes` has each shift's history, oldest first.
type Model {
  posts: List<Int?> = [0, 1, 1],
  entries: List<Entry> = [],
  losses: List<Loss> = [],
  changes: List<List<Text>> = [[], [], []],
}

fn Model.entry(self, clerk: Int, shift: Int) -> Entry? {
  copy @entries.first_where(it => it.clerk == clerk and it.shift == shift)
}

fn Model.set(edit self, clerk: Int, shift: Int, entry: Entry?, by: Str) {
  was = @entry(clerk, shift)
  if was == entry { return }
  @changes[shift].push(change_text(names[clerk], was?.count, entry?.count, by))
  @entries.retain(it => it.clerk != clerk or it.shift != shift)
  if entry is some(added) { @entries.push(added) }
}

fn Model.total(self, stage: Int, through: Int = 2) -> Int {
  @entries.filter(it => it.stage == stage and it.shift <= through).sum(it => it.count)
}

fn Model.removed(self, stage: Int, shift: Int) -> Int {
  @losses
    .filter(it => it.stage == stage and it.shift == shift and not it.is_cancelled)
    .sum(it => it.count)
}

fn Model.backlog(self, stage: Int, through: Int = 2) -> Int {
  removed = List.filled_by(through + 1, shift => @removed(stage, shift)).sum()
  @total(stage - 1, through: through) - @total(stage, through: through) - removed
}

// Lines the parcels up in the order that they arrived, takes out those that each earlier stage
// removed, and looks at the first that hasn't left this one.
fn Model.standing(self, stage: Int) -> Text {
  if @backlog(stage) <= 0 {
    return if @backlog(stage) < 0 { "gap" } else { "clear" }
  }

  var queue =
    @entries.filter(it => it.stage == 0).flat_map(it => List.filled(it.count, it.shift)).sorted()
  for earlier in 1..stage {
    for shift in 0..3 {
      front = @total(earlier, through: shift - 1)
      for _ in 0..@removed(earlier, shift) {
        if front < queue.size { _ = queue.remove(front) }
      }
    }
  }

  oldest = copy queue.get(@total(stage - 1) - @backlog(stage)) else return "untraced"
  titles[oldest]
}

fn Model.spreadsheet_row(self, shift: Int) -> List<Text>? {
  removed = [1, 2, 3].map(stage => @removed(stage, shift))
  if not @entries.any(it => it.shift == shift) and removed.sum() == 0 { return none }
  is_gap = [1, 2, 3].any(stage => @backlog(stage, through: shift) < 0)
  status = if is_gap { "Reporting gap" } else if shift == 2 { "On now" } else { "Tally missing" }
  var cells: List<Text> = [titles[shift][..10], titles[shift][11..], status]
  for stage in 0..4 {
    here = @entries.filter(it => it.shift == shift and it.stage == stage)
    cells.push(if here.is_empty() { "" } else { "{here.sum(it => it.count)}" })
    if stage > 0 { cells.push("{@backlog(stage, through: shift)}") }
  }

  cells + removed.map(count => "{count}")
}

// What a huge count is questioned with. `clerk` is none for a supervisor, who may see everyone's
// tallies. All three shifts are within a week.
fn Model.yardstick(self, clerk: Int?, stage: Int, shift: Int, shifts: [Shift]) -> Yardstick? {
  recent = @entries.filter(it => it.stage == stage and it.shift < shift)
  known = recent.filter(it => clerk is none or it.clerk == clerk)
  if known.map(it => (it.count, it.shift)).sorted().last() is some((count, at)) {
    others = recent.filter(it => not known.has(it))
    may_be_larger = others.any(it => sum_in(others, it.shift) > count)
    kind: slips.Kind = if may_be_larger { :own_tally } else { :tally }
    return Yardstick { count, shift: shifts[at], kind }
  }

  (count, at) = try recent.map(it => (sum_in(recent, it.shift), it.shift)).sorted().last()
  Yardstick { count, shift: shifts[at], kind: :stage_total }
}

fn sum_in(entries: [Entry], shift: Int) -> Int {
  entries.filter(it => it.shift == shift).sum(it => it.count)
}

fn change_text(clerk: Str, was: Int?, became: Int?, by: Str) -> Text {
  "{by} took {clerk} from {was else -1} to {became else -1}"
}

const names: List<Text> = ["ann", "bo", "cy"]
const titles: List<Text> = ["2027-02-28 Late", last_shift, this_shift]

type Depot { admin: TestClient, clerks: List<(TestClient, Text)>, shifts: List<Shift> }

fn Depot.take_step(self, edit model: Model, action: Action) {
  match action {
    :report(clerk, shift, count) => {
      @report(edit model, Entry { clerk, shift, stage: model.posts[clerk] else 0, count })
    }
    :report_for(clerk, shift, count, stage) => {
      @report(edit model, Entry { clerk, shift, stage, count })
    }
    :withdraw(clerk, shift) => if model.entry(clerk, shift) is some(had) {
      stage = ([arrivals] + usual_stages)[had.stage]
      seen = Seen.of(OwnTally { shift: @shifts[shift].starts, stage, count: had.count })
      is_fair = model.posts[clerk] == had.stage
      status = @clerks[clerk].0.post_call(Server.report.withdraw(seen)).status()
      expect status == if is_fair { 200 } else { 403 }
      if is_fair { model.set(clerk, shift, none, names[clerk]) }
    }
    :strike(clerk, shift) => if model.entry(clerk, shift) is some(had) {
      @admin.send(striking(@admin, names[clerk], titles[shift], had.stage, had.count, "Wrong"))
      model.set(clerk, shift, none, "Admin")
    }
    :assign(clerk, stage) => {
      @admin.send(Server.people.assign(@clerks[clerk].1, stage))
      model.posts[clerk] = stage
    }
    :remove(shift, source, less_one) => {
      (stage, count) = (source + 1, less_one + 1)
      @admin.send(Server.removals.record(@shifts[shift], stage, count, :seized, none))
      model.losses.push(Loss { shift, stage, count })
    }
    :cancel(number) => if edit model.losses.get(number) is some(loss) {
      call = Server.removals.cancel(@shifts[loss.shift].day.year_month(), number, "Wrong")
      expect @admin.post_call(call).status() == if loss.is_cancelled { 400 } else { 200 }
      loss.is_cancelled = true
    }
    :restart => {
      kill()
      start([])
    }
  }
}

fn Depot.report(self, edit model: Model, entry: Entry) {
  Entry { clerk, shift, stage, count } = entry
  had = model.entry(clerk, shift)
  call = Server.report.save(@shifts[shift], stage, Edit<Count?>.of(had?.count, count))
  status = @clerks[clerk].0.post_call(call).status()
  if model.posts[clerk] != stage {
    expect status == 403
  } else if had is some(other) and other.stage != stage {
    expect status == 400
  } else {
    expect status == 200
    model.set(clerk, shift, entry, names[clerk])
  }
}

fn Depot.compare_with(self, model: Model) {
  board = @clerks[0].0.send(Server.board.current(:day))
  expect board.pools.map(it => it.backlog.size) == [1, 2, 3].map(it => model.backlog(it))
  expect board.pools.map(it => standing_text(it.backlog)) == [1, 2, 3].map(it => model.standing(it))

  rows = csv.rows(@admin.get("/shifts.csv").body, ',')
  expect rows[1..] == [0, 1, 2].filter_map(shift => model.spreadsheet_row(shift))

  listed = [2, 3].flat_map(month => {
    @admin.send(Server.removals.list(YearMonth { year: 2027, month })).removals.reversed()
  })

  expect listed.map(it => Loss {
    shift: @shifts.find(it.shift) else -1,
    stage: it.stage.id,
    count: it.count,
    is_cancelled: it.cancelled is not none,
  }) == model.losses.sorted_by(it => it.shift)

  for shift, changes in model.changes {
    if changes.is_empty() { continue }
    events = @admin.send(Server.shift_detail.get(@shifts[shift].starts)).events
    expect events.reversed().map(it => change_text(it.clerk, it.was, it.became, it.by)) == changes
  }
}

fn Depot.compare_questions_with(self, model: Model) {
  for shift, starts in @shifts.map(it => it.starts) + [@shifts[2].ends] {
    for stage in 0..3 {
      call = Server.slips.check(starts, stage, 1_000_000)
      expect @admin.send(call) == model.yardstick(none, stage, shift, @shifts)
      for clerk in 0..3 {
        expect @clerks[clerk].0.send(call) == model.yardstick(clerk, stage, shift, @shifts)
      }
    }
  }
}

fn standing_text(backlog: Backlog) -> Text {
  match backlog.standing {
    :waiting(shift, _) => "{shift.day} {shift.name}"
    :gap => "gap"
    :clear => "clear"
    :untraced => "untraced"
  }
}

fn compare_after_each(actions: [Action]) {
  play(() => {
    var model = Model {}
    admin = signed_in("admin")
    clerks = List.filled_by(3, i => invited(names[i], stage_id: model.posts[i]))
    depot = Depot { admin, clerks, shifts: titles.map(title => slot(admin, title).shift) }
    for action in actions {
      depot.take_step(edit model, action)
      depot.compare_with(model)
    }

    depot.compare_questions_with(model)
  })
}

test "the server agrees with a plain list of tallies" (actions: Actions) with scenarios {
  set_time_limit(2m)
  compare_after_each(actions)
}

test "it agrees through a gap, a move, a strike and a restart" with scenarios {
  compare_after_each([
    :report(1, 2, 3),
    :report(0, 0, 2),
    :report(0, 1, 4),
    :report(2, 2, 1),
    :report(1, 2, 1),
    :assign(2, 2),
    :report(2, 2, 4),
    :withdraw(2, 2),
    :report(2, 1, 2),
    :strike(2, 2),
    :restart,
    :report(2, 2, 0),
    :withdraw(0, 0),
    :assign(0, none),
    :report(0, 1, 1),
  ])
}

test "it agrees through removals that come before their parcels, and outlast the tallies"
    with scenarios {
  compare_after_each([
    :remove(0, 0, 1),
    :report(1, 1, 3),
    :report(0, 0, 2),
    :report(0, 1, 1),
    :remove(1, 0, 0),
    :report(0, 2, 4),
    :assign(2, 2),
    :remove(2, 1, 0),
    :report(2, 2, 1),
    :withdraw(0, 0),
    :restart,
    :cancel(0),
    :cancel(0),
    :cancel(2),
  ])
}
