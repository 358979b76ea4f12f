// These tests break each rule in `State.rules` on purpose. The routes never do, so nothing else
// would notice if a rule were weakened or removed.
import ./layout { Layout, Patrol }
import ./raid { Orders }
import ./raiding
import ./snails { Basket, Wave }

// Returns the name of the first rule that `player` would break with this edit, or "" if there's
// none.
fn broken_by(before: State, player: Str, make_edit: fn(edit State), at: Duration = 0s) -> Text {
  var after = copy before, tx = saved_state.fake_tx(player, Moment.epoch() + at)
  make_edit(edit after)
  saved_state.run_rules(before, after, edit tx)
  tx.broken_rule.map(rule => "{rule.text()}") else ""
}

fn is_allowed(before: State, player: Str, make_edit: fn(edit State), at: Duration = 0s) -> Bool {
  broken_by(before, player, make_edit, at) == ""
}

test "a player can change only their own garden" {
  expect is_allowed(
    State {},
    "ann",
    state => state.gardens.put("ann", Garden("ann", Moment.epoch())),
  )
  expect not is_allowed(
    State {},
    "bo",
    state => state.gardens.put("ann", Garden("ann", Moment.epoch())),
  )
}

fn ann_and_bo() -> State {
  var state = State {}
  for name in ["ann", "bo"] { state.gardens.put(name, Garden(name, Moment.epoch())) }
  state
}

fn anns_orders() -> Orders {
  Orders {
    raider: "ann",
    defender: "bo",
    sent_at: Moment.epoch(),
    due_at: Moment.epoch() + 3h,
    layout: Layout.bare(),
    lettuces: 12,
    basket: Basket([Wave { kind: :garden, count: 1, start: 0 }]),
  }
}

test "a raid keeps the bed as it stood when sent" {
  (before, orders) = (ann_and_bo(), anns_orders())
  expect is_allowed(before, "ann", state => state.raids.put("1", Raid { orders }))
  expect not is_allowed(before, "bo", state => state.raids.put("1", Raid { orders }))

  var sent = copy before
  sent.raids.put("1", Raid { orders })
  expect not is_allowed(sent, "ann", state => state.raids.remove("1"))

  guarded = Layout(orders.layout.ground, [Patrol { from: 1, to: 2 }])
  for forged in [Orders { ..orders, layout: guarded }, Orders { ..orders, lettuces: 11 }] {
    expect not is_allowed(before, "ann", state => state.raids.put("1", Raid { orders: forged }))
    expect not is_allowed(sent, "ann", state => state.raids.put("1", Raid { orders: forged }))
  }
}

test "a new raid is due within a day" {
  (sent, due, is_fair) =
    each((0s, 1ms, true), (0s, 24h, true), (0s, 0s, false), (0s, 24h + 1ms, false), (1h, 3h, false))

  orders = Orders { ..anns_orders(), sent_at: Moment.epoch() + sent, due_at: Moment.epoch() + due }
  expect broken_by(ann_and_bo(), "ann", state => state.raids.put("1", Raid { orders }))
    == if is_fair { "" } else { "a new raid is due within a day" }
}

fn edit_bo(edit state: State, change: fn(edit Garden)) { _ = state.gardens.update("bo", change) }

test "only its owner can change a layout or spend seeds" {
  guarded = Layout(Layout.bare().ground, [Patrol { from: 1, to: 2 }])
  var before = ann_and_bo()
  edit_bo(edit before, bo => bo.lay_out(guarded) catch _ { panic("he can afford it") })
  for player in ["bo", "ann", ""] {
    is_cleared = is_allowed(before, player, state => {
      edit_bo(edit state, bo => bo.lay_out(Layout.bare()) catch _ { panic("it's free") })
    })

    expect is_cleared == (player == "bo")
    expect not is_allowed(before, player, state => state.gardens.remove("bo"))
  }
}

test "only a player's own move ends their absence" {
  var before = ann_and_bo()
  edit_bo(edit before, bo => if bo.at_risk() >= 2 { bo.lose(2) })
  for player in ["bo", "ann", ""] {
    is_back = is_allowed(before, player, state => edit_bo(edit state, bo => bo.come_back()))
    expect is_back == (player == "bo")
  }
}

test "a raid happens once, not before its night, and pays what its report shows" {
  (orders, night) = (anns_orders(), 3h)
  var sent = ann_and_bo()
  sent.raids.put("1", Raid { orders })
  expect is_allowed(sent, "", state => raiding.settle(edit state, "1", orders.due_at), at: night)
  expect not is_allowed(sent, "", state => raiding.settle(edit state, "1", orders.due_at))

  unpaid = Raid { orders, outcome: orders.carry_out(12, 0) }
  for player in ["", "ann"] {
    expect not is_allowed(sent, player, state => state.raids.put("1", unpaid), at: night)
  }

  expect not is_allowed(sent, "", state => edit_bo(edit state, bo => bo.earn(1)), at: night)

  var settled = copy sent
  raiding.settle(edit settled, "1", orders.due_at)
  for again in [Raid { orders }, unpaid] {
    expect not is_allowed(settled, "ann", state => state.raids.put("1", again), at: night)
  }
}
