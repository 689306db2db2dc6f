// These tests break each rule in `State.rules` on purpose. The routes never do, so nothing else
// would notice if a rule were weakened or removed.

fn with_hamlet() -> State {
  var state = State {}
  state.add_play("hamlet", "Hamlet", "ann")
  state
}

// Returns whether the rules let `user_id` make this edit to `with_hamlet()`.
fn is_allowed(user_id: Str, make_edit: fn(edit State)) -> Bool {
  before = with_hamlet()
  var after = copy before, tx = saved_state.fake_tx(user_id, Moment.epoch())
  make_edit(edit after)
  saved_state.run_rules(before, after, edit tx)
  tx.broken_rule is none
}

test "only its owner changes a play or its crew" {
  expect is_allowed("ann", state => state.plays.remove("hamlet"))
  expect not is_allowed("bo", state => state.plays.remove("hamlet"))
  expect not is_allowed("bo", state => state.add_play("lear", "Lear", "ann"))
}

test "a member owns at most 200 plays" {
  expect is_allowed("bo", state => for i in 0..200 { state.add_play("{i}", "Lear", "bo") })
  expect not is_allowed("bo", state => for i in 0..201 { state.add_play("{i}", "Lear", "bo") })
}
