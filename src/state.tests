// These tests break each rule in `State.rules` on purpose. The routes never do, so nothing else
// would notice if a rule were weakened or removed.
import ./story { Details }

fn ghost() -> Description {
  details = Details { label: "Ghost", position: 1, importance: 5, earliest_ms: 0, latest_ms: 9 }
  Description { details }
}

fn issue(edit state: State, name: Str, seconds: Int = 0, owner: Str = "hamlet") {
  issued = IssuedList {
    issued_at: Moment.from_seconds(seconds),
    plan: plan.fit([], Rehearsal.empty()),
  }

  state.lists.put(("hamlet", name), Private(owner, issued))
}

fn with_hamlet() -> State {
  var state = State {}
  state.add_play("hamlet", "Hamlet", "ann")
  state.set_role("hamlet", "sam", :stage_manager)
  state.set_role("hamlet", "dee", :describer)
  state.set_role("hamlet", "opal", :operator)
  issue(edit state, "preview")
  state.add_play("othello", "Othello", "ann")
  state
}

// Returns whether the rules let `user_id` make this edit to `with_hamlet()`.
fn is_allowed(user_id: Str, make_edit: fn(edit State)) -> Bool {
  before = with_hamlet()
  var after = copy before, tx = saved_state.fake_tx(user_id, Moment.epoch())
  make_edit(edit after)
  saved_state.run_rules(before, after, edit tx)
  tx.broken_rule is none
}

test "only its owner changes a play, except by leaving it" {
  expect is_allowed("ann", state => state.plays.remove("othello"))
  expect not is_allowed("bo", state => state.plays.remove("othello"))
  expect not is_allowed("bo", state => state.add_play("lear", "Lear", "ann"))
  expect not is_allowed("bo", state => state.set_role("hamlet", "bo", :owner))
  expect is_allowed("dee", state => state.remove_from_crew("hamlet", "dee"))
  expect not is_allowed("dee", state => state.remove_from_crew("hamlet", "sam"))
}

test "a member owns at most 200 plays" {
  expect is_allowed("bo", state => for i in 0..200 { state.add_play("{i}", "Lear", "bo") })
  expect not is_allowed("bo", state => for i in 0..201 { state.add_play("{i}", "Lear", "bo") })
}

test "a crew has at most 200 people" {
  expect is_allowed("ann", state => for i in 4..200 { state.set_role("hamlet", "{i}", :operator) })
  expect not is_allowed(
    "ann",
    state => for i in 4..201 { state.set_role("hamlet", "{i}", :operator) },
  )
}

test "only a stage manager or the owner changes the pauses" {
  member = each("ann", "sam", "dee", "opal", "bo", "")
  allowed =
    is_allowed(member, state => state.pauses.put("hamlet", Private("hamlet", Rehearsal.empty())))
  expect allowed == (member is "ann" | "sam")
}

test "a row belongs to the play in its key" {
  expect not is_allowed("ann", state => issue(edit state, "opening", owner: "lear"))
  expect not is_allowed(
    "ann",
    state => state.pauses.put("hamlet", Private("lear", Rehearsal.empty())),
  )
  expect not is_allowed(
    "ann",
    state => state.descriptions.put(("hamlet", "1"), Private("lear", ghost())),
  )
}

test "only a describer or the owner changes a description" {
  member = each("ann", "sam", "dee", "opal", "bo", "")
  allowed = is_allowed(member, state => state.save_description("hamlet", "1", ghost()))
  expect allowed == (member is "ann" | "dee")
}

test "a play has at most 1,000 descriptions" {
  count = each(1_000, 1_001)
  allowed = is_allowed(
    "dee",
    state => for i in 0..count { state.save_description("hamlet", "{i}", ghost()) },
  )
  expect allowed == (count == 1_000)
}

test "an issued list is never changed or removed" {
  expect not is_allowed("ann", state => issue(edit state, "preview", seconds: 1))
  expect not is_allowed("ann", state => state.lists.remove(("hamlet", "preview")))
}

test "only an operator, a stage manager or the owner issues a list" {
  member = each("ann", "sam", "dee", "opal", "bo", "")
  expect is_allowed(member, state => issue(edit state, "opening"))
    == (member is "ann" | "sam" | "opal")
}

test "a play has at most 2,000 lists" {
  count = each(2_000, 2_001)
  expect is_allowed("opal", state => for i in 1..count { issue(edit state, "{i}") })
    == (count == 2_000)
}

test "a play that has an issued list is never removed" {
  expect not is_allowed("ann", state => state.remove_play("hamlet"))
}

test "removing a play removes its rows, and no others" {
  var state = with_hamlet()
  for play in ["hamlet", "othello"] {
    state.save_description(play, "1", ghost())
    state.pauses.put(play, Private(play, Rehearsal.empty()))
  }

  state.remove_play("othello")
  expect state.pauses.all().keys() == ["hamlet"]
  expect state.descriptions.all().keys() == [("hamlet", "1")]
}

test "a receipt lasts for a day, and a later one then clears it away" {
  var state = State {}
  state.add_receipt(("ann", "a"), "hash", Moment.epoch())
  state.add_receipt(("ann", "b"), "hash", Moment.epoch() + 1ms)
  tomorrow = Moment.epoch() + 24h
  expect state.receipt(("ann", "a"), tomorrow) is none
  expect state.receipt(("ann", "b"), tomorrow) is not none

  state.add_receipt(("bo", "a"), "hash", tomorrow)
  expect state.receipts.all().keys() == [("ann", "b"), ("bo", "a")]
}
