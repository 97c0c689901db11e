// These tests break each rule in `State.rules` on purpose. The routes never do, so nothing else
// would notice if a rule were weakened or removed.

// Returns whether the rules let `user_id` make this edit to `before`.
fn allows(before: State, user_id: Str, make_edit: fn(edit State)) -> Bool {
  rank = if user_id == "publisher" { publisher_rank } else { 0 }
  var after = copy before, tx = saved_state.fake_tx(user_id, Moment.epoch(), rank)
  make_edit(edit after)
  saved_state.run_rules(before, after, edit tx)
  tx.broken_rule is none
}

test "only the publisher manages people" {
  user = each("publisher", "ed")
  person = Person { name: "Ann", token_hash: none }
  expect allows(State {}, user, state => state.people.put("ann", person)) == (user == "publisher")
}
