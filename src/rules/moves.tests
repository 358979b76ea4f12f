import /src/garden { Garden }
import /src/raid { Names, Orders, Raid }
import ./breaking {
  ann_and_bo, anns_orders, broken_by, dusk, edit_bo, is_allowed, raid_sent, rename_bo, settle,
}

test "only a player's own move ends their absence" {
  var before = ann_and_bo()
  edit_bo(edit before, bo => if bo.at_risk() >= 2 { bo.lose(2) })
  for player in ["bo", "ann", ""] {
    is_back =
      is_allowed(before, player, state => edit_bo(edit state, bo => bo.come_back(Moment.epoch())))
    expect is_back == (player == "bo")
  }

  expect broken_by(before, "", state => edit_bo(edit state, bo => bo.come_back(Moment.epoch())))
    == "only a player's own move ends their absence"
}

test "only its owner dates a garden's last move" {
  rule = "only its owner dates a garden's last move"
  (player, dated) = (each("bo", "ann", ""), each(0ms, 1ms, 2ms))
  is_dated = is_allowed(ann_and_bo(), player, at: 1ms, state => {
    edit_bo(edit state, bo => bo.come_back(Moment.epoch() + dated))
  })

  expect is_dated == (player == "bo" and dated == 1ms)

  // Joining isn't a move.
  var newcomer = Garden("di", Moment.epoch())
  newcomer.come_back(Moment.epoch())
  expect broken_by(State {}, "di", state => state.gardens.put("di", newcomer)) == rule
}

test "a move comes after its player's overdue raids" {
  rule = "a move comes after its player's overdue raids"
  (player, at, is_settled) =
    (each("ann", "bo", "cy"), each(dusk - 1ms, dusk, dusk + 72h), each(false, true))

  var before = raid_sent()
  if is_settled { settle(edit before) }
  expected = if player == "cy" or at < dusk or is_settled { "" } else { rule }

  now = Moment.epoch() + at
  expect expected == broken_by(before, player, at: at, state => {
    state.make_move(player, now, own => own.tend(now, now + 24h))
  })

  orders = Orders {
    ..anns_orders(),
    raider: player,
    defender: "cy",
    names: Names { raider: player, defender: "cy" },
    sent_at: now,
    due_at: now + 1h,
  }

  expect expected == broken_by(before, player, state => state.raids.put("2", Raid { orders }), at)
  expect is_allowed(before, player, _ => {}, at)  // as when they log in
  expect is_allowed(before, "bo", state => rename_bo(edit state, at), at)
}
