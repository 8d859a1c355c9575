// These tests break each rule in `State.rules` on purpose. The routes never do, so nothing else
// would notice if a rule were weakened or removed.

// Returns whether the rules let this person make this edit.
fn is_allowed(before: State, user_id: Str, make_edit: fn(edit State)) -> Bool {
  role = if user_id == "admin" { admin_role } else { 0 }
  var after = copy before, tx = saved_state.fake_tx(user_id, Moment.epoch(), role)
  make_edit(edit after)
  saved_state.run_rules(before, after, edit tx)
  tx.broken_rule is none
}

const linguist = Person { name: "lena", is_statistician: false, is_linguist: true, advises: [] }

test "only the admin appoints the panel" {
  expect is_allowed(State {}, "admin", state => state.panel.put("lena", linguist))
  expect not is_allowed(State {}, "lena", state => state.panel.put("lena", linguist))
}
