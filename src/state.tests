// These tests break each rule in `State.rules` on purpose. The routes never do, so nothing else
// would notice if a rule were weakened or removed.

fn is_allowed(before: State, user_id: Str, make_edit: fn(edit State), role: Int = 0) -> Bool {
  var after = copy before, tx = saved_state.fake_tx(user_id, Moment.epoch(), role)
  make_edit(edit after)
  saved_state.run_rules(before, after, edit tx)
  tx.broken_rule is none
}

test "only the administrator gives out jobs" {
  expect is_allowed(State {}, "boss", state => state.staff.put("ann", :handler), admin_role)
  expect not is_allowed(State {}, "ann", state => state.staff.put("ann", :handler))
}
