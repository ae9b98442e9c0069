// Returns whether the rules let Ann save a row of hidden sites with this key and owner.
fn ann_may_save(key: Str, owner: Str) -> Bool {
  var after = State {}, tx = saved_state.fake_tx("ann", Moment.epoch())
  after.hidden_sites.put(key, Private(owner, HiddenSites { sites: Set<Text>() }))
  saved_state.run_rules(State {}, after, edit tx)
  tx.broken_rule is none
}

test "a member can change only their own hidden sites" {
  expect ann_may_save("ann", "ann")
  expect not ann_may_save("bo", each("ann", "bo"))
  expect not ann_may_save("ann", "bo")
}

test "not even an admin can record an admin's password" {
  var after = State {}, tx = saved_state.fake_tx("admin", Moment.epoch(), role: 2)
  after.admin_passwords.put("admin", "a hash")
  saved_state.run_rules(State {}, after, edit tx)
  expect tx.broken_rule is not none
}
