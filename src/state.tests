// These tests break each rule on purpose. The mutations never do, so nothing else would notice if a
// rule were weakened or removed.
import zone { Zone }
import ../share/shift { ShiftPlan }

const monday = Date { year: 2027, month: 3, day: 1 }

// It's Monday's Late shift. 0 is Early, 1 is Late and 2 is Night.
fn shift_number(number: Int) -> Shift { copy round_the_clock.shifts_on(monday)[number] }

fn tally_of(count: Count, stage_id: Int = 1, number: Int = 0) -> Tally {
  Tally { shift: shift_number(number).starts, stage_id, count }
}

// Only "sue" is a supervisor, and she gives a reason.
fn by(user_id: Str) -> Author {
  Author {
    id: user_id,
    at: shift_number(1).starts,
    reason: if user_id == "sue" { "Wrong" } else { none },
  }
}

// Ann and Bo are at stage 1, and Ann has reported 10 for Early. So had Cy, who has since moved.
fn sample_state() -> State {
  var db = State {}
  for (id, stage_id) in [("ann", 1), ("bo", 1), ("cy", 2), ("sue", 1)] {
    db.assignments.put(id, stage_id)
  }

  for id in ["ann", "cy"] {
    db.put_tally(shift_number(0), id, none, tally_of(10), by(id))
  }

  db
}

// Returns the name of the first rule that stops this person from making the edit.
fn rule_against(user_id: Str, make_edit: fn(edit State)) -> Text? {
  rule_against_from(sample_state(), user_id, make_edit)
}

fn rule_against_from(before: State, user_id: Str, make_edit: fn(edit State)) -> Text? {
  now = shift_number(1).starts
  role = if user_id == "sue" { Role.supervisor } else { Role.clerk }
  var after = copy before, tx = saved_state.fake_tx(user_id, now, role.rank())
  make_edit(edit after)
  saved_state.run_rules(before, after, edit tx)
  tx.broken_rule.map(broken => "{broken.text()}")
}

fn is_allowed(user_id: Str, make_edit: fn(edit State)) -> Bool {
  rule_against(user_id, make_edit) is none
}

test "only a supervisor sets someone else's name" {
  expect is_allowed(each("ann", "sue"), db => db.names.put("ann", "Ann"))
  expect not is_allowed("bo", db => db.names.put("ann", "Ann"))
}

// Al has this role, and Eve is invited. The edit is Al's, and is given their two ids.
fn rule_against_al(role: Role, is_disabled: Bool, make_edit: fn(edit State, Str, Str)) -> Text? {
  var tx = saved_state.fake_tx("", shift_number(1).starts)
  al = members.add_account(edit tx, "al", members.no_password(), database)
  eve = members.add_account(edit tx, "eve", members.no_password(), database)
  for id in [al.id, eve.id] {
    members.set_role(edit tx, id, Role.admin.rank(), members.allowed_by_app(), database)
  }

  members.set_role(edit tx, al.id, role.rank(), members.allowed_by_app(), database)
  if is_disabled {
    members.disable(edit tx, al.id, members.allowed_by_app(), database)
  }

  saved_state.act_as(edit tx, al.id)

  var before = State {}
  before.senders.put(eve.id, al.id)
  var after = copy before
  make_edit(edit after, al.id, eve.id)
  saved_state.run_rules(before, after, edit tx)
  tx.broken_rule.map(broken => "{broken.text()}")
}

test "an invitation's sender is neither disabled nor a clerk" {
  (role, is_disabled) = (each(Role.clerk, :supervisor, :admin), each(false, true))
  broken = rule_against_al(role, is_disabled, (_, _, _) => {})
  expect (broken is none) == (role is not :clerk and not is_disabled)
}

test "an invitation keeps its true sender until it ends" {
  expect rule_against_al(:admin, false, (db, al, _) => db.senders.put("fay", al)) is none
  expect rule_against_al(:admin, false, (db, _, eve) => db.senders.put("fay", eve)) is not none
  expect rule_against_al(:admin, false, (db, _, eve) => db.senders.remove(eve)) is not none
}

test "only a supervisor changes the setup" {
  user_id = each("ann", "sue")
  expect is_allowed(user_id, db => db.stages[0].name = "Papers") == (user_id == "sue")
  expect is_allowed(user_id, db => db.rota.zone_name = "Asia/Tokyo") == (user_id == "sue")
  expect is_allowed(user_id, db => db.assignments.put("ann", 2)) == (user_id == "sue")
}

test "people are only assigned to stages that exist" {
  expect not is_allowed("sue", db => db.assignments.put("ann", 9))
}

test "the stages keep their order while there are tallies" {
  expect not is_allowed("sue", db => db.stages.swap(0, 1))
  expect not is_allowed("sue", db => {
    db.last_stage_id = 4
    db.stages.push(Stage { id: 4, name: "Delivery" })
  })
}

test "each stage has an id of its own, and one that has been used is never used again" {
  expect not is_allowed("ann", db => db.last_stage_id += 1)
  expect rule_against_from(State { last_stage_id: 4 }, "sue", db => db.last_stage_id = 3)
    is not none

  // With no tallies, the order is open. Stage 2 has been removed.
  var empty = State {}
  _ = empty.stages.remove(1)
  id = each(-1, 0, 1, 2, 3, 4, 5)
  broken = rule_against_from(empty, "sue", db => {
    db.last_stage_id = 4
    db.stages.push(Stage { id, name: "X-ray" })
  })

  expect (broken is none) == (id == 4)
}

test "there are from one to eight stages" {
  count = each(0, 1, 8, 9)
  broken = rule_against_from(State {}, "sue", db => {
    db.stages = List.filled_by(count, i => Stage { id: 4 + i, name: "Stage {i}" })
    db.last_stage_id = 20
  })

  expect (broken is none) == (count is 1 | 8)
}

test "clerks change only their own tally, at their stage" {
  (early, ten) = (shift_number(0), tally_of(10))
  user_id = each("ann", "bo", "sue")
  expect is_allowed(user_id, db => db.put_tally(early, "ann", ten, tally_of(5), by(user_id)))
    == (user_id == "ann")
  expect is_allowed(user_id, db => db.remove_tally("ann", ten, by(user_id))) == (user_id != "bo")
  expect not is_allowed(
    "bo",
    db => db.put_tally(early, "bo", none, tally_of(5, stage_id: 2), by("bo")),
  )
  expect not is_allowed("di", db => db.put_tally(early, "di", none, tally_of(5), by("di")))
  expect not is_allowed("cy", db => db.remove_tally("cy", ten, by("cy")))
  expect not is_allowed("cy", db => {
    db.remove_tally("cy", ten, by("cy"))
    db.put_tally(early, "cy", none, tally_of(10, stage_id: 2), by("cy"))
  })
}

test "nobody reports for a shift that hasn't begun" {
  number = each(1, 2)
  tally = tally_of(5, number: number)
  expect is_allowed("bo", db => db.put_tally(shift_number(number), "bo", none, tally, by("bo")))
    == (number == 1)
}

test "only a supervisor gives the first tally to a shift that's over 14 days old" {
  (user_id, age, has_tally) = (each("bo", "sue"), each(14, 15, 365), each(false, true))
  shift = copy round_the_clock.shifts_on(monday.plus_days(-age) else never)[2]
  tally = Tally { ..tally_of(5), shift: shift.starts }
  var before = sample_state()
  if has_tally { before.put_tally(shift, "ann", none, tally, by("ann")) }
  broken = rule_against_from(before, user_id, db => {
    db.put_tally(shift, user_id, none, tally, Author { ..by(user_id), reason: none })
  })

  expect (broken is none) == (age == 14 or has_tally or user_id == "sue")
}

test "a shift that has a tally never changes, and no other overlaps it" {
  early = shift_number(0)
  expect not is_allowed("sue", db => db.shifts.put(early.starts, Shift { ..early, name: "Dawn" }))
  expect not is_allowed("sue", db => db.shifts.remove(early.starts))

  starts = early.starts + each(-1, 1) * 1h
  (overlapping, tally) = (Shift { ..early, starts }, Tally { ..tally_of(5), shift: starts })
  expect rule_against("bo", db => db.put_tally(overlapping, "bo", none, tally, by("bo")))
    == "reported shifts don't overlap"
}

test "a tally's shift exists" {
  expect not is_allowed("bo", db => {
    db.put_tally(shift_number(1), "bo", none, tally_of(5, number: 1), by("bo"))
    db.shifts.remove(shift_number(1).starts)
  })
}

test "a tally is filed under its own shift, so nobody has two for one" {
  expect rule_against("ann", db => {
    db.put_tally(shift_number(1), "ann", none, tally_of(5, number: 0), by("ann"))
  }) == "a tally is filed under its clerk, and its shift and stage exist"
}

test "a stage's total is the sum of its tallies, and counts each once" {
  wrong = each(Total { parcels: 21, tallies: 2 }, Total { parcels: 20, tallies: 3 })
  expect not is_allowed("sue", db => db.totals.put((shift_number(0).starts, 1), wrong))
}

// Either would be shown as a report that nobody made.
test "no shift or total is kept without a tally" {
  (early, late) = (shift_number(0), shift_number(1))
  expect not is_allowed(each("bo", "sue"), db => db.shifts.put(late.starts, late))
  expect not is_allowed("bo", db => db.totals.put((early.starts, 2), Total {}))
  expect not is_allowed("sue", db => {
    for id in ["ann", "cy"] { db.remove_tally(id, tally_of(10), by("sue")) }
    db.shifts.put(early.starts, early)
  })
}

test "every change to a tally is on record, and a strike has a reason" {
  (early, ten) = (shift_number(0), tally_of(10))
  expect not is_allowed("ann", db => db.remove_tally("ann", ten, by("bo")))
  expect not is_allowed("sue", db => db.remove_tally("ann", ten, Author {
    ..by("sue"),
    reason: none,
  }))

  expect not is_allowed("ann", db => {
    db.put_tally(early, "ann", ten, tally_of(5), by("ann"))
    db.history.remove((early.starts, "ann", 1))
  })
}

const only_truth = "the record says only what happened"

// What the record should say when Ann replaces her 10 with 5.
fn anns_correction() -> Revision {
  Revision {
    shift: shift_number(0),
    stage_name: "Document checks",
    was: 10,
    became: 5,
    by: by("ann"),
  }
}

// Ann makes that correction, and this is what's recorded of it.
fn rule_against_recording(recorded: Private<Revision>) -> Text? {
  rule_against("ann", db => {
    db.put_tally(shift_number(0), "ann", tally_of(10), tally_of(5), by("ann"))
    db.history.put((shift_number(0).starts, "ann", 1), recorded)
  })
}

test "every part of a revision has to be true" {
  truth = anns_correction()
  expect rule_against_recording(Private("ann", truth)) is none

  for lie in [
    Revision { ..truth, was: 9 },
    Revision { ..truth, was: none },
    Revision { ..truth, shift: shift_number(1) },
    Revision { ..truth, shift: Shift { ..truth.shift, name: "Dawn" } },
    Revision { ..truth, stage_name: "Release" },
    Revision { ..truth, by: Author { ..truth.by, at: truth.by.at - 1ms } },
    Revision { ..truth, by: Author { ..truth.by, reason: "Struck" } },
  ] {
    expect rule_against_recording(Private("ann", lie)) == only_truth
  }

  // These would leave the real change with no record.
  for lie in [Revision { ..truth, became: 6 }, Revision { ..truth, by: by("bo") }] {
    expect rule_against_recording(Private("ann", lie)) == "every change to a tally is on record"
  }
}

test "a revision belongs to the tally's clerk, so that it's opened for nobody else" {
  expect rule_against_recording(Private("bo", anns_correction())) == only_truth
}

test "nothing is recorded unless a tally changes, and then just once" {
  (early, ten) = (shift_number(0), tally_of(10))
  strike = Revision { ..anns_correction(), became: none, by: by("sue") }
  expect rule_against(each("bo", "sue"), db => db.record("ann", strike)) == only_truth
  expect rule_against("ann", db => db.put_tally(early, "ann", ten, ten, by("ann"))) == only_truth
  expect rule_against("ann", db => {
    db.put_tally(early, "ann", ten, tally_of(5), by("ann"))
    db.record("ann", anns_correction())
  }) == only_truth
}

test "a clerk's own withdrawal isn't recorded as a strike" {
  striking = Author { ..by("ann"), reason: "Wrong" }
  expect rule_against("ann", db => db.remove_tally("ann", tally_of(10), striking)) == only_truth
}

test "the record is never altered" {
  expect not is_allowed("sue", db => db.history.remove((shift_number(0).starts, "ann", 0)))
}

test "a clerk's saves are limited each day, and can't go uncounted" {
  (early, user_id, so_far) = (shift_number(0), each("bo", "sue"), each(499, 500))
  var before = sample_state()
  before.saves.put(user_id, Saves { day: monday, count: so_far })
  broken = rule_against_from(before, user_id, db => {
    db.put_tally(early, user_id, none, tally_of(5), Author { ..by(user_id), reason: none })
  })

  expect (broken is none) == (so_far == 499 or user_id == "sue")
  expect rule_against_from(before, user_id, db => db.saves.remove(user_id)) is not none
  expect not is_allowed("bo", db => db.saves.put("di", Saves { day: monday, count: 1 }))
  expect not is_allowed("bo", db => {
    db.put_tally(early, "bo", none, tally_of(5), by("bo"))
    db.saves.remove("bo")
  })
}

// ## Removals

// Sue removes 5 parcels at Declaration.
fn removal_in(shift: Shift) -> Removal {
  Removal {
    shift,
    stage: usual_stages[1],
    count: 5,
    cause: :seized,
    note: none,
    by: "sue",
    at: shift_number(1).starts,
  }
}

fn cancelled_by(user_id: Str) -> Cancellation {
  Cancellation { by: user_id, at: shift_number(1).starts, reason: "Typo" }
}

// There are no tallies, and Sue has recorded a removal for Early.
fn state_with_removal() -> State {
  var db = State {}
  db.add_removal(removal_in(shift_number(0)))
  db
}

test "only a supervisor records or cancels a removal" {
  (user_id, saved) = (each("ann", "sue"), removal_in(shift_number(0)))
  expected = if user_id == "sue" {
    none
  } else {
    some("only a supervisor records or cancels a removal")
  }

  expect rule_against(user_id, db => db.add_removal(Removal { ..saved, by: user_id })) == expected
  expect rule_against_from(state_with_removal(), user_id, db => {
    db.cancel_removal((monday, 0), saved, cancelled_by(user_id))
  }) == expected
}

test "a new removal is signed, and is for a stage and a shift that has begun" {
  rule = "a new removal is signed, and is for a stage and a shift that has begun"
  truth = removal_in(shift_number(1))
  expect is_allowed("sue", db => db.add_removal(truth))
  for lie in [
    Removal { ..truth, shift: shift_number(2) },
    Removal { ..truth, stage: arrivals },
    Removal { ..truth, stage: Stage { id: 9, name: "Declaration" } },
    Removal { ..truth, by: "ann" },
    Removal { ..truth, at: truth.at - 1ms },
    Removal { ..truth, cancellation: cancelled_by("sue") },
    Removal { ..truth, shift: Shift { ..truth.shift, name: "Dusk" } },
  ] {
    expect rule_against("sue", db => {
      db.add_removal(truth)
      db.removals.put((monday, 0), Private(nobody, lie))
    }) == rule
  }

  // The first would be in another month's list, and the second open to a clerk.
  for (day, owner) in [(monday.plus_months(1) else never, nobody), (monday, "ann")] {
    expect rule_against("sue", db => {
      db.add_removal(truth)
      db.removals.remove((monday, 0))
      db.removals.put((day, 0), Private(owner, truth))
    }) == rule
  }
}

test "a removal is never edited or deleted, and is cancelled at most once" {
  rule = "a removal is never edited or deleted, and is cancelled at most once"
  key = (monday, 0)
  (saved, hers) = (removal_in(shift_number(0)), cancelled_by("sue"))
  var before = state_with_removal()
  expect rule_against_from(before, "sue", db => db.removals.remove(key)) == rule
  for lie in [
    Removal { ..saved, cause: :abandoned },
    Removal { ..saved, note: "Added", cancellation: hers },
    Removal { ..saved, cancellation: cancelled_by("ann") },
    Removal { ..saved, cancellation: Cancellation { ..hers, at: hers.at - 1ms } },
  ] {
    expect rule_against_from(before, "sue", db => db.removals.put(key, Private(nobody, lie)))
      == rule
  }

  before.cancel_removal(key, saved, hers)
  expect rule_against_from(before, "sue", db => db.removals.remove(key)) == rule
  for lie in [saved, Removal { ..saved, cancellation: Cancellation { ..hers, reason: "Wrong" } }] {
    expect rule_against_from(before, "sue", db => db.removals.put(key, Private(nobody, lie)))
      == rule
  }
}

test "what's removed is the sum of the uncancelled removals, and isn't kept at 0" {
  starts = shift_number(0).starts
  (stage_id, parcels) = each((2, 6), (1, 5), (1, 0))
  expect rule_against_from(state_with_removal(), "sue", db => {
    db.removed.put((starts, stage_id), parcels)
  }) is not none
}

test "a removal fixes its shift and the stages' order, until it's cancelled" {
  (early, before) = (shift_number(0), state_with_removal())
  expect rule_against_from(before, "sue", db => db.stages.swap(0, 1)) is not none
  expect rule_against_from(before, "sue", db => db.shifts.remove(early.starts)) is not none
  expect rule_against_from(before, "sue", db => {
    db.cancel_removal((monday, 0), removal_in(early), cancelled_by("sue"))
    db.shifts.put(early.starts, early)
  }) == "a shift is listed just while it has a tally or an uncancelled removal"

  var after = copy before
  after.cancel_removal((monday, 0), removal_in(early), cancelled_by("sue"))
  expect after.shifts.size() == 0
    and rule_against_from(after, "sue", db => db.stages.swap(0, 1)) is none
}

test "a removal doesn't open an old shift to a clerk" {
  age = each(14, 15)
  shift = copy round_the_clock.shifts_on(monday.plus_days(-age) else never)[2]
  var before = sample_state()
  before.add_removal(removal_in(shift))
  broken = rule_against_from(before, "bo", db => {
    db.put_tally(shift, "bo", none, Tally { ..tally_of(5), shift: shift.starts }, by("bo"))
  })

  expect (broken is none) == (age == 14)
}

// ## Reporting across changes of the rota

type Hour = Int where 0 <= it < 24
type Pick = Int where 0 <= it < 8
type Depot = utc | berlin | kiritimati | pago_pago
type Event = report(Pick) | new_rota(Depot, Hour, Hour, is_renamed: Bool)

table zone_of(depot: Depot) -> Str {
  :utc        => "UTC"
  :berlin     => "Europe/Berlin"
  :kiritimati => "Pacific/Kiritimati"
  :pago_pago  => "Pacific/Pago_Pago"
}

// Two shifts that fill the day, or one if they'd start together.
fn rota_of(depot: Depot, first: Hour, second: Hour, is_renamed: Bool) -> Rota {
  (from, to) = (rota.hour(first), rota.hour(second))
  var plans: List<ShiftPlan> = [
    ShiftPlan { id: 1, name: if is_renamed { "Dawn" } else { "Early" }, from, to },
  ]
  if from != to {
    plans.push(ShiftPlan { id: 2, name: "Late", from: to, to: from })
  }

  Rota { zone_name: zone_of(depot), plans }
}

// Berlin's clocks go forward in the middle of these days.
const spring_days: List<Date> = [26, 27, 28, 29].map(day => Date { year: 2027, month: 3, day })

fn on_offer(db: State) -> List<Shift> { spring_days.flat_map(day => db.shifts_on(day)) }

// These count on past midnight, so 22:00 to 01:00 is 22, 23 and 24.
fn clock_hours(from: TimeOfDay, to: TimeOfDay) -> List<Int> {
  List.filled_by((to.hour - from.hour + 23) % 24 + 1, i => from.hour + i)
}

// Works out, an hour at a time, when a plan's shift should start and end, if it's offered at all.
fn expected_span(plan: ShiftPlan, day: Date, clocks: Zone, reported: [Shift]) -> (Moment, Moment)? {
  hours = clock_hours(plan.from, plan.to)
  for namesake in reported.filter(it => it.day == day and it.name == plan.name) {
    for taken in clock_hours(namesake.from, namesake.to) {
      if hours.any(hour => hour % 24 == taken % 24) { return none }
    }
  }

  free = List.filled_by(96, i => day.start_of_day() + 1h * (i - 24)).filter(at => {
    local = clocks.to_local(at)
    hours.has(24 * time.days_between(day, local.date) + local.time.hour)
      and not reported.any(it => it.starts <= at < it.ends)
  })

  (try free.last_where(at => not free.has(at - 1h)), (try free.last()) + 1h)
}

fn check_offers_after_each(events: [Event]) {
  var db = State {}, reported = List<Shift>()
  for event in events {
    match event {
      :report(pick) => if on_offer(db).get(pick) is some(shift) and not reported.has(shift) {
        db.put_tally(shift, "ann", none, Tally { ..tally_of(1), shift: shift.starts }, by("ann"))
        reported.push(shift)
      }
      :new_rota(depot, first, second, is_renamed) =>
        db.rota = rota_of(depot, first, second, is_renamed)
    }

    offered = on_offer(db).sorted_by(it => it.starts)
    expect reported.all(shift => offered.has(shift))
    expect every i in 1..offered.size { offered[i - 1].ends <= offered[i].starts }

    (unreported, clocks) = (offered.filter(it => not reported.has(it)), db.rota.zone())
    expected = spring_days.flat_map(day => db.rota.plans.filter_map(plan => {
      some((try expected_span(plan, day, clocks, reported), "{day} {plan.name}"))
    }))

    expect unreported.map(it => ((it.starts, it.ends), "{it.day} {it.name}")) == expected.sorted()
  }
}

test "whatever the rota becomes, the reported shifts stay, and the planned ones fill the rest" (
  events: List<Event>,
) {
  check_offers_after_each(events)
}

// Drawn hours seldom meet exactly, so this tries every way for them to match, touch or cross.
test "they do so for every pair of new hours, around a day shift and around a night" {
  set_time_limit(2m)
  (pick, depot, is_renamed) = (each(3, 5), each(Depot.utc, :kiritimati), each(false, true))
  for first in 0..24 {
    for second in 0..24 {
      check_offers_after_each([:report(pick), :new_rota(depot, first, second, is_renamed)])
    }
  }
}
