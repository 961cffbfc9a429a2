// These tests break the rules in `State.rules` on purpose. The routes never do, so nothing else
// would notice if a rule were weakened.

// Returns whether the rules let `member` make this edit, at a hotel where Rita is the regional
// manager and Ann is a revenue manager.
fn is_allowed(member: Str, make_edit: fn(edit State)) -> Bool {
  var before = State {}
  before.hotels.put("seaview", Hotel { name: "Seaview" })
  before.staff.put(("seaview", "rita"), :regional_manager)
  before.staff.put(("seaview", "ann"), :revenue_manager)
  var after = copy before, tx = saved_state.fake_tx(member, Moment.epoch())
  make_edit(edit after)
  saved_state.run_rules(before, after, edit tx)
  tx.broken_rule is none
}

test "only a regional manager changes a hotel's staff" {
  expect is_allowed("rita", state => state.staff.put(("seaview", "ann"), :regional_manager))
  expect not is_allowed("ann", state => state.staff.put(("seaview", "ann"), :regional_manager))
}
