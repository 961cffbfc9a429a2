// These break a rule on purpose. The routes never do, so nothing else would notice if it were
// weakened.
test "a regional manager can't change a hotel's staff" {
  var before = State {}
  before.staff.put(("seaview", "rita"), :regional_manager)
  var after = copy before, tx = saved_state.fake_tx("rita", Moment.epoch())
  after.staff.put(("seaview", "ann"), :sales)
  saved_state.run_rules(before, after, edit tx)
  expect tx.broken_rule is some(rule) and "{rule}".contains("only an admin")
}

test "a hotel can't be created without a regional manager" {
  before = State {}
  var after = copy before, tx = saved_state.fake_tx("admin", Moment.epoch(), access.admin_role)
  after.hotels.put("seaview", Hotel { name: "Seaview" })
  saved_state.run_rules(before, after, edit tx)
  expect tx.broken_rule is some(rule) and "{rule}".contains("needs a regional manager")
}
