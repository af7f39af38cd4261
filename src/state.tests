fn pattern_of(rows: Str) -> Pattern { Pattern(1, rows.size, rows.bytes) }

// Returns whether the rules allow this edit, starting from a State with "bath" on order.
fn is_allowed(make_edit: fn(edit State)) -> Bool {
  var before = State {}
  for design in ["bath", "hand"] { before.add_revision(design, 1, pattern_of("ab")) }
  before.add_order("hotel", "bath", 1)

  var after = copy before, tx = saved_state.fake_tx("", Moment.epoch())
  make_edit(edit after)
  saved_state.run_rules(before, after, edit tx)
  tx.broken_rule is none
}

test "a revision can't be changed, or be removed while it's on order" {
  expect is_allowed(state => state.patterns.put(("bath", 2), pattern_of("ba")))
  expect is_allowed(state => state.patterns.remove(("hand", 1)))
  expect not is_allowed(state => state.patterns.put(("hand", 1), pattern_of("ba")))
  expect not is_allowed(state => state.patterns.remove(("bath", 1)))
}
