// These tests break each rule on purpose. The mutations never do, so nothing else would notice if a
// rule were weakened or removed.

// Returns whether the rules let this person make the edit. Only "sue" is a supervisor.
fn is_allowed(user_id: Str, make_edit: fn(edit State)) -> Bool {
  before = State {}
  role = if user_id == "sue" { Role.supervisor } else { Role.clerk }
  var after = copy before, tx = saved_state.fake_tx(user_id, Moment.epoch(), role.rank())
  make_edit(edit after)
  saved_state.run_rules(before, after, edit tx)
  tx.broken_rule is none
}

test "only a supervisor sets someone else's name" {
  expect is_allowed(each("ann", "sue"), db => db.names.put("ann", "Ann"))
  expect not is_allowed("bo", db => db.names.put("ann", "Ann"))
}

test "only a supervisor changes the setup" {
  user_id = each("ann", "sue")
  expect is_allowed(user_id, db => db.stages[0].name = "Papers") == (user_id == "sue")
  expect is_allowed(user_id, db => db.rota.zone_name = "Asia/Tokyo") == (user_id == "sue")
  expect is_allowed(user_id, db => db.assignments.put("ann", 2)) == (user_id == "sue")
}

test "people are only assigned to stages that exist" {
  expect not is_allowed("sue", db => db.assignments.put("ann", 9))
}
