// The routes never break a rule, so these do it on purpose.

const noon = Moment.from_seconds(43_200)

fn feeding_by(member: Str) -> Feeding {
  Feeding { recipe: Recipe { starter_g: 50, flour_g: 50, water_g: 50, flour: "rye" }, by: member }
}

// Returns whether the rules allow this edit to a State that has an entry at noon in each table.
fn is_allowed(make_edit: fn(edit State), role: Int = member_role) -> Bool {
  var before = State {}
  before.feedings.insert(noon, feeding_by("ann"))
  before.moves.insert(noon, Move { to: :fridge, by: "ann" })
  before.readings.insert(noon, Reading { height: 50, temperature: 24 })
  var after = copy before, tx = saved_state.fake_tx("ann", noon, role)
  make_edit(edit after)
  saved_state.run_rules(before, after, edit tx)
  tx.broken_rule is none
}

test "an entry is never overwritten" {
  expect is_allowed(state => state.feedings.put(noon + 1s, feeding_by("bo")))
  expect not is_allowed(state => state.feedings.put(noon, feeding_by("bo")))
  expect not is_allowed(state => state.moves.put(noon, Move { to: :counter, by: "ann" }))
  expect not is_allowed(state => state.readings.put(noon, Reading { height: 51, temperature: 24 }))
}

test "a reading is never removed" {
  expect is_allowed(state => state.feedings.remove(noon))
  expect not is_allowed(state => state.readings.remove(noon))
}

test "only a member deletes an entry" {
  role = each(0, member_role)
  expect is_allowed(state => state.feedings.remove(noon), role) == (role == member_role)
  expect is_allowed(state => state.moves.remove(noon), role) == (role == member_role)
}
