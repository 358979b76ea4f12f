import /src/garden { Garden }
import /src/layout { Layout, Patrol }
import /src/raid { Names, Outcome, Raid }
import ./breaking { ann_and_bo, anns_orders, broken_by, dusk, is_allowed, raid_sent, settle }

test "a raid keeps the bed as it stood when sent" {
  (before, orders) = (ann_and_bo(), anns_orders())
  expect is_allowed(before, "ann", state => state.raids.put("1", Raid { orders }))
  expect not is_allowed(before, "bo", state => state.raids.put("1", Raid { orders }))

  var sent = copy before
  sent.raids.put("1", Raid { orders })
  expect broken_by(sent, "ann", state => state.raids.remove("1"))
    == "a raid keeps the bed as it stood when sent"

  guarded = Layout(orders.layout.ground, [Patrol { from: 1, to: 2 }])
  for forged in [
    Orders { ..orders, layout: guarded },
    Orders { ..orders, lettuces: 11 },
    Orders { ..orders, ever_eaten: 1 },
  ] {
    expect not is_allowed(before, "ann", state => state.raids.put("1", Raid { orders: forged }))
    expect not is_allowed(sent, "ann", state => state.raids.put("1", Raid { orders: forged }))
  }
}

test "a raid is sent under its players' names" {
  forged: List<Names?> = [
    none,
    Names { raider: "cy", defender: "bo" },
    Names { raider: "ann", defender: "cy" },
  ]
  for names in forged {
    raid = Raid { orders: Orders { ..anns_orders(), names } }
    expect broken_by(ann_and_bo(), "ann", state => state.raids.put("1", raid))
      == "a raid is sent under its players' names"
  }
}

test "a new raid is due within a day" {
  (sent, due, is_fair) =
    each((0s, 1ms, true), (0s, 24h, true), (0s, 0s, false), (0s, 24h + 1ms, false), (1h, 3h, false))

  orders = Orders { ..anns_orders(), sent_at: Moment.epoch() + sent, due_at: Moment.epoch() + due }
  expect broken_by(ann_and_bo(), "ann", state => state.raids.put("1", Raid { orders }))
    == if is_fair { "" } else { "a new raid is due within a day" }
}

fn anns_raid_on(defender: Str, due: Duration = dusk) -> Raid {
  names = Names { raider: "ann", defender }
  Raid { orders: Orders { ..anns_orders(), defender, names, due_at: Moment.epoch() + due } }
}

test "a player sends three raids for a night, and one to each rival, even once they're settled" {
  (earlier, rival, due, broken) = each(
    (2, "ed", dusk, ""),
    (3, "ed", dusk, "a player sends three raids for a night"),
    (2, "bo", dusk, "a player raids a rival once a night"),
    (3, "bo", dusk + 1h, ""),
  )

  var before = State {}
  for name in ["ann", "bo", "cy", "di", "ed"] {
    before.gardens.put(name, Garden(name, Moment.epoch()))
  }

  is_settled = each(false, true)
  for name in ["bo", "cy", "di"][..earlier] {
    var raid = anns_raid_on(name)
    if is_settled { raid.outcome = raid.orders.carry_out(12, 0) }
    before.raids.put(name, raid)
  }

  expect broken_by(before, "ann", state => state.raids.put("1", anns_raid_on(rival, due))) == broken
}

test "a raid happens once, and not before its night" {
  (sent, orders) = (raid_sent(), anns_orders())
  rule = "a raid happens once, and not before its night"
  expect is_allowed(sent, "", settle, at: dusk)
  expect broken_by(sent, "", settle, at: dusk - 1ms) == rule

  var settled = copy sent
  settle(edit settled)
  for again in [Raid { orders }, Raid { orders, outcome: orders.carry_out(12, 0) }] {
    expect broken_by(settled, "ann", state => state.raids.put("1", again), at: dusk) == rule
  }
}

test "a bed's raids happen in order" {
  (id, defender, due, is_ahead) = each(
    ("0", "bo", dusk, true),
    ("2", "bo", dusk, false),
    ("2", "bo", dusk - 1ms, true),
    ("0", "bo", dusk + 1ms, false),
    ("0", "cy", dusk - 1ms, false),
  )

  var before = raid_sent(), other = anns_raid_on(defender, due)
  is_settled = each(false, true)
  if is_settled { other.outcome = other.orders.carry_out(12, 0) }
  before.raids.put(id, other)
  expect broken_by(before, "", settle, at: dusk)
    == if is_ahead and not is_settled { "a bed's raids happen in order" } else { "" }
}

test "a report's score follows from its replay" {
  orders = anns_orders()
  fair = orders.carry_out(12, 5)
  outcome = each(
    Outcome { ..fair, eaten: 2 },
    Outcome { ..fair, raider_seeds: 4 },
    Outcome { ..fair, defender_seeds: 1 },
    Outcome { ..fair, points: 1 },
  )

  expect broken_by(raid_sent(), "", state => state.raids.put("1", Raid { orders, outcome }), dusk)
    == "a report's score follows from its replay"
}
