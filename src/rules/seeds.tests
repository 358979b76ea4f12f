import /src/layout { Layout, Patrol }
import /src/raid { Raid }
import ./breaking { anns_orders, broken_by, dusk, edit_bo, is_allowed, raid_sent, settle }

// Saves a report that gives Ann 3 seeds and Bo 2, and takes one of his lettuces. Then it does what
// the arguments say, in place of what the report does.
fn settle_by_hand(edit state: State, seeds: [(Str, Int)], eaten: [(Str, Int)]) {
  orders = anns_orders()
  state.raids.put("1", Raid { orders, outcome: orders.carry_out(12, 5) })
  for (name, count) in seeds { _ = state.gardens.update(name, own => own.earn(count)) }
  for (name, count) in eaten {
    _ = state.gardens.update(name, own => if count <= own.at_risk() { own.lose(count) })
  }
}

test "a garden loses just what its reports show" {
  rule = "a garden loses just what its reports show"
  pay = [("ann", 3), ("bo", 2)]
  expect is_allowed(raid_sent(), "", state => settle_by_hand(edit state, pay, [("bo", 1)]), dusk)

  wrong: List<List<(Str, Int)>> = [
    [],
    [("bo", 2)],
    [("ann", 1)],
    [("cy", 1)],
    [("bo", 1), ("cy", 1)],
  ]
  for eaten in wrong {
    expect broken_by(raid_sent(), "", state => settle_by_hand(edit state, pay, eaten), dusk) == rule
  }

  // Nor can a lettuce go with no raid at all, even in a move of its owner's.
  for player in ["", "bo"] {
    expect broken_by(raid_sent(), player, state => {
      edit_bo(edit state, bo => if bo.at_risk() >= 1 { bo.lose(1) })
    }) == rule
  }
}

// Puts a new lettuce in place of each of Bo's `count` oldest.
fn replant_bo(edit state: State, count: Int) {
  for _ in 0..count {
    edit_bo(edit state, bo => if bo.at_risk() >= 1 {
      bo.lose(1)
      bo.plant(1) catch _ { panic("he can pay") }
    })
  }
}

test "a garden tallies each lettuce that's eaten" {
  expect broken_by(raid_sent(), "bo", state => replant_bo(edit state, 1))
    == "a garden tallies each lettuce that's eaten"
}

test "a raid eats nothing planted after it was sent" {
  (replanted, broken) = each((11, ""), (12, "a raid eats nothing planted after it was sent"))
  var before = raid_sent()
  replant_bo(edit before, replanted)
  expect broken == broken_by(before, "", at: dusk, state => {
    settle_by_hand(edit state, [("ann", 3), ("bo", 2)], [("bo", 1)])
  })
}

test "only its owner gathers a harvest, and not early" {
  var before = State {}
  before.gardens.put("bo", Garden("bo", Moment.epoch() + dusk))
  (player, at, next, is_fair) = each(
    ("bo", dusk, dusk + 24h, true),
    ("", dusk, dusk + 24h, false),
    ("bo", dusk - 1ms, dusk + 24h, false),
    ("bo", dusk + 1h, dusk + 1h, false),
    ("bo", dusk, dusk + 24h + 1ms, false),
    ("bo", dusk - 48h, dusk - 24h, false),
    ("bo", dusk - 48h - 1ms, dusk - 48h, true),
  )

  broken = broken_by(before, player, at: at, state => {
    edit_bo(edit state, bo => bo.tend(Moment.epoch() + dusk, Moment.epoch() + next))
  })

  expect broken == if is_fair { "" } else { "only its owner gathers a harvest, and not early" }
}

test "a night pays each player just what its reports show" {
  rule = "each player's seeds are accounted for"
  wrong: List<List<(Str, Int)>> = [
    [],
    [("bo", 2)],
    [("ann", 3)],
    [("ann", 2), ("bo", 3)],
    [("cy", 3), ("bo", 2)],
    [("ann", 3), ("bo", 2), ("cy", 1)],
  ]

  for pay in wrong {
    expect broken_by(raid_sent(), "", state => settle_by_hand(edit state, pay, [("bo", 1)]), dusk)
      == rule
  }

  unpaid = Raid { orders: anns_orders(), outcome: anns_orders().carry_out(12, 0) }
  for player in ["", "ann"] {
    expect broken_by(raid_sent(), player, state => state.raids.put("1", unpaid), dusk) == rule
  }
}

test "a move pays for what it gets, and no seed comes from nowhere" {
  rule = "each player's seeds are accounted for"
  var before = raid_sent()
  settle(edit before)
  for player in ["", "bo"] {
    expect broken_by(before, player, state => edit_bo(edit state, bo => bo.earn(1))) == rule
  }

  guarded = Layout(Layout.bare().ground, [Patrol { from: 1, to: 2 }])
  refund = each(0, 1)
  expected = if refund == 0 { "" } else { rule }
  for buys_duck in [false, true] {
    expect expected == broken_by(before, "bo", state => edit_bo(edit state, bo => {
      (if buys_duck { bo.lay_out(guarded) } else { bo.plant(1) }) catch _ { panic("he can pay") }
      bo.earn(refund)
    }))
  }
}
