// What the scenes share. They start on Monday 2027-03-01 just after 09:00, in the Early shift.
import calls { Edit, ExportCall, Seen }
import time { Date, YearMonth }
import server/scenarios { TestClient }
import ../share/line { Count }
import ../share/removal { Cause, Note, RemovedCount }
import ../share/shift { ShiftPlan }
import ./people { id_of, invited }
import ./removals { Listed, Reason }
import ./report { Slot }
import ./schedule { Schedule }
import ./strikes { SeenTally }

// Returns a clerk who is assigned to a stage. 0 is Arrivals, and 1 to 3 are the usual stages.
pub fn clerk(name: Str, stage_id: Int) -> TestClient { invited(name, stage_id: stage_id).0 }

// Finds a shift that has begun by its day and name, as in "2027-02-28 Night".
pub fn slot(client: TestClient, shift: Str) -> Slot {
  (day, name) = shift.cut(' ')
  slots = client.send(Server.report.sheet(Date.parse(day))).slots
  copy (slots.first_where(it => name == it.shift.name) else panic("there's no {shift}"))
}

// Returns the call that the clerk's screen would now send.
pub fn reporting(client: TestClient, shift: Str, count: Count) -> ExportCall<Count?> {
  seen = slot(client, shift)
  stage_id = client.send(Server.report.sheet(none)).stage?.id else 0
  Server.report.save(seen.shift, stage_id, Edit.of(seen.own?.count, some(count)))
}

pub fn send_tally(client: TestClient, shift: Str, count: Count) {
  _ = client.send(reporting(client, shift, count))
}

pub fn withdraw_from(client: TestClient, shift: Str) {
  client.send(Server.report.withdraw(Seen.of(slot(client, shift).own else panic("no tally"))))
}

pub const this_shift = "2027-03-01 Early"
pub const last_shift = "2027-02-28 Night"

// What the report screen calls this shift, and its field.
pub const early_title = "Mon Mar 1 · Early"
pub const early_field: Text = "Parcels in {early_title}"

// Returns a clerk for Arrivals, and one for each of the usual stages.
pub fn full_team() -> List<TestClient> {
  List.filled_by(4, stage_id => clerk(["ann", "bo", "cy", "di"][stage_id], stage_id))
}

// Has each of the team report a shift, apart from those whose count is none.
pub fn report_shift(team: [TestClient], shift: Str, counts: [Count?]) {
  for position, count in counts {
    if count is some(parcels) { send_tally(team[position], shift, parcels) }
  }
}

// Reports three shifts, after which the running totals are 1,200, 1,000, 480 and 350.
pub fn busy_depot() -> List<TestClient> {
  team = full_team()
  report_shift(team, "2027-02-28 Late", [400, 300, 100, 50])
  report_shift(team, last_shift, [200, 250, 200, none])
  report_shift(team, this_shift, [600, 450, 180, 300])
  team
}

// Sue has no stage.
pub fn supervisor() -> TestClient { invited("sue", :supervisor).0 }

// Reads the schedule, edits it and saves it, as Setup does.
pub fn change_schedule(staff: TestClient, change: fn(edit Schedule)) {
  seen = staff.send(Server.schedule.current())
  var wanted = copy seen
  change(edit wanted)
  _ = staff.send(Server.schedule.save(Edit.of(seen, wanted)))
}

pub fn move_depot(staff: TestClient, zone_name: Str) {
  change_schedule(staff, it => it.zone_name = zone_name)
}

pub fn set_shifts(staff: TestClient, plans: [ShiftPlan]) {
  change_schedule(staff, it => it.plans = plans)
}

// Returns the call that strikes the named clerk's tally, if it has this stage and count.
pub fn striking(
  staff: TestClient,
  name: Str,
  shift: Str,
  stage_id: Int,
  count: Count,
  reason: Reason,
) -> ExportCall<()> {
  (starts, clerk_id) = (slot(staff, shift).shift.starts, id_of(staff, name))
  Server.strikes.strike(Seen.of(SeenTally { shift: starts, clerk_id, stage_id, count }), reason)
}

pub fn removing(
  staff: TestClient,
  shift: Str,
  stage_id: Int,
  count: RemovedCount,
  cause: Cause = :seized,
  note: Note? = none,
) -> ExportCall<()> {
  Server.removals.record(slot(staff, shift).shift, stage_id, count, cause, note)
}

pub fn remove(
  staff: TestClient,
  shift: Str,
  stage_id: Int,
  count: RemovedCount,
  cause: Cause = :seized,
) {
  staff.send(removing(staff, shift, stage_id, count, cause: cause))
}

pub fn cancelling(listed: Listed, reason: Reason) -> ExportCall<()> {
  Server.removals.cancel(listed.shift.day.year_month(), listed.number, reason)
}

// A month is written as "2027-03".
pub fn listed_in(staff: TestClient, month: Str) -> List<Listed> {
  staff.send(Server.removals.list(YearMonth.parse(month) else panic("not a month"))).removals
}
