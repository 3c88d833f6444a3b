// These tests break each rule in `State.rules` on purpose. The routes never do, so nothing else
// would notice if a rule were weakened or removed.

// Returns the name of a rule that the edit breaks, if there is one.
fn broken_rule(before: State, role: Int, make_edit: fn(edit State)) -> Text? {
  var after = copy before, tx = saved_state.fake_tx("ani", Moment.epoch(), role)
  make_edit(edit after)
  saved_state.run_rules(before, after, edit tx)
  tx.broken_rule.map(rule => "{rule.text()}")
}

fn draw_district(edit state: State) {
  state.districts.put("siak", District { area: Area { min_x: 0, min_y: 0, max_x: 9, max_y: 9 } })
}

test "only a commander draws a district" {
  expect broken_rule(State {}, commander_role, draw_district) is none
  expect broken_rule(State {}, 0, draw_district) == "only a commander draws a district"
}
