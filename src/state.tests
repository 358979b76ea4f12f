// These tests break each rule in `State.rules` on purpose. The routes never do, so nothing else
// would notice if a rule were weakened or removed.

// Returns whether the rules let `player` make this edit.
fn is_allowed(before: State, player: Str, make_edit: fn(edit State)) -> Bool {
  var after = copy before, tx = saved_state.fake_tx(player, Moment.epoch())
  make_edit(edit after)
  saved_state.run_rules(before, after, edit tx)
  tx.broken_rule is none
}

test "a player can change only their own garden" {
  expect is_allowed(State {}, "ann", state => state.gardens.put("ann", Garden("ann")))
  expect not is_allowed(State {}, "bo", state => state.gardens.put("ann", Garden("ann")))
}
