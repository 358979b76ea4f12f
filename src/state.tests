// These tests break each rule in `State.rules` on purpose. The routes never do, so nothing else
// would notice if a rule were weakened or removed.
import ./layout { Layout, Patrol }
import ./raid { Orders }
import ./snails { Basket, Wave }

// Returns whether the rules let `player` make this edit.
fn is_allowed(before: State, player: Str, make_edit: fn(edit State)) -> Bool {
  var after = copy before, tx = saved_state.fake_tx(player, Moment.epoch())
  make_edit(edit after)
  saved_state.run_rules(before, after, edit tx)
  tx.broken_rule is none
}

test "a player can change only their own garden" {
  expect is_allowed(State {}, "ann", state => state.gardens.put("ann", Garden("ann")))
  expect not is_allowed(State {}, "bo", state => state.gardens.put("ann", Garden("ann")))
}

fn ann_and_bo() -> State {
  var state = State {}
  for name in ["ann", "bo"] { state.gardens.put(name, Garden(name)) }
  state
}

fn anns_orders() -> Orders {
  Orders {
    raider: "ann",
    defender: "bo",
    sent_at: Moment.epoch(),
    due_at: Moment.epoch() + 3h,
    layout: Layout.bare(),
    lettuces: 12,
    basket: Basket([Wave { kind: :garden, count: 1, start: 0 }]),
  }
}

test "a raid keeps the bed as it stood when sent" {
  (before, orders) = (ann_and_bo(), anns_orders())
  expect is_allowed(before, "ann", state => state.raids.put("1", Raid { orders }))
  expect not is_allowed(before, "bo", state => state.raids.put("1", Raid { orders }))

  var sent = copy before
  sent.raids.put("1", Raid { orders })
  expect not is_allowed(sent, "ann", state => state.raids.remove("1"))

  guarded = Layout(orders.layout.ground, [Patrol { from: 1, to: 2 }])
  for forged in [Orders { ..orders, layout: guarded }, Orders { ..orders, lettuces: 11 }] {
    expect not is_allowed(before, "ann", state => state.raids.put("1", Raid { orders: forged }))
    expect not is_allowed(sent, "ann", state => state.raids.put("1", Raid { orders: forged }))
  }
}
