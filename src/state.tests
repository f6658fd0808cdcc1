// These tests break each rule in `State.rules` on purpose. The routes never do, so nothing else
// would notice if a rule were weakened or removed.

// Returns the rule that this edit breaks, or "" if it's allowed.
fn broken_rule(before: State, role: Int, make_edit: fn(edit State)) -> Text {
  var after = copy before, tx = saved_state.fake_tx("someone", Moment.epoch(), role)
  make_edit(edit after)
  saved_state.run_rules(before, after, edit tx)
  if tx.broken_rule is some(broken) { "{broken.text()}" } else { "" }
}

fn add_rooms(edit state: State, count: Int) {
  for number in 0..count { state.rooms.put("r{number}", Room { seats: 1 }) }
}

test "only the exams officer changes the school's records" {
  expect broken_rule(State {}, 1, state => add_rooms(edit state, 1)) == ""
  expect broken_rule(State {}, 0, state => add_rooms(edit state, 1)).contains("exams officer")
}

test "a school has at most 200 rooms" {
  expect broken_rule(State {}, 1, state => add_rooms(edit state, 200)) == ""
  expect broken_rule(State {}, 1, state => add_rooms(edit state, 201)).contains("200 rooms")
}
