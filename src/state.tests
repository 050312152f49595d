// These tests break each rule in rules.stet on purpose. The mutations never do, so nothing else
// would notice if a rule were weakened or removed.

// Lee is a lead, and everyone else is an auditor.
fn is_allowed(before: State, user_id: Str, make_edit: fn(edit State)) -> Bool {
  role: Role = if user_id == "lee" { :lead } else { :auditor }
  var after = copy before, tx = saved_state.fake_tx(user_id, Moment.epoch(), role.rank())
  make_edit(edit after)
  saved_state.run_rules(before, after, edit tx)
  tx.broken_rule is none
}

test "only a lead can set someone else's name" {
  expect is_allowed(State {}, each("ann", "lee"), db => db.names.put("ann", "Ann"))
  expect not is_allowed(State {}, "bo", db => db.names.put("ann", "Ann"))
}

test "only a lead sets up audits" {
  user = each("lee", "ann")
  expect is_allowed(State {}, user, db => db.audits.put("shop", Audit { name: "Shop" }))
    == (user == "lee")
}
