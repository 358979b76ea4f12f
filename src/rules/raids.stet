// The rules on sending and settling raids. What a raid eats and pays is in seeds.stet, and whether
// it's ranked is in weeks.stet.
import server/saved_state { Tx }
import /src/night
import /src/raid { Orders }
import /src/state { State }

pub inline fn enforce_sending(before: State, after: State, edit tx: Tx) {
  as_it_stood = after.raids.all_changes(before.raids, (_, old_raid, new_raid) => {
    orders = new_raid?.orders else return false
    if old_raid is some(sent) { return orders == sent.orders }
    bed = before.gardens.get(orders.defender) else return false
    orders.raider == tx.user_id
      and orders.layout == bed.layout
      and orders.lettuces == bed.lettuces
      and orders.ever_eaten == bed.ever_eaten
  })

  kept_as_it_stood = tx.keeps_rule("a raid keeps the bed as it stood when sent", as_it_stood)
  proved require kept_as_it_stood

  is_named = after.raids.all_changes(before.raids, (_, old_raid, new_raid) => {
    (none, some(raid)) = (old_raid, new_raid) else return true
    names = raid.orders.names else return false
    before.gardens.get(raid.orders.raider)?.name == some(names.raider)
      and before.gardens.get(raid.orders.defender)?.name == some(names.defender)
  })

  kept_is_named = tx.keeps_rule("a raid is sent under its players' names", is_named)
  proved require kept_is_named

  // Otherwise a raid could be sent with its night already past, or never to come.
  is_tonight = after.raids.all_changes(before.raids, (_, old_raid, new_raid) => {
    (none, some(raid)) = (old_raid, new_raid) else return true
    raid.orders.sent_at == tx.now and tx.now < raid.orders.due_at <= tx.now + 24h
  })

  kept_is_tonight = tx.keeps_rule("a new raid is due within a day", is_tonight)
  proved require kept_is_tonight

  // `three_a_night` and `one_each` count settled raids too, and don't look at the clock.
  three_a_night = after.raids.all_changes(before.raids, (_, old_raid, new_raid) => {
    (none, some(raid)) = (old_raid, new_raid) else return true
    after.raids.count_by(it => it.sent_for, (raid.orders.raider, raid.orders.due_at)) <= 3
  })

  kept_three_a_night = tx.keeps_rule("a player sends three raids for a night", three_a_night)
  proved require kept_three_a_night

  one_each = after.raids.all_changes(before.raids, (id, old_raid, new_raid) => {
    (none, some(raid)) = (old_raid, new_raid) else return true
    not has_twin(after, id, raid.orders)
  })

  kept_one_each = tx.keeps_rule("a player raids a rival once a night", one_each)
  proved require kept_one_each
}

// Returns whether another raid has the same raider, rival and night.
fn has_twin(state: State, id: Str, orders: Orders) -> Bool {
  claim result == any other: Text {
    other != id
      and state.raids.row(other) is some(raid)
      and raid.orders.raider == orders.raider
      and raid.orders.defender == orders.defender
      and raid.orders.due_at == orders.due_at
  }

  state.raids
    .all_with_key(it => it.sent_for, (orders.raider, orders.due_at))
    .any(row => row.key() != id and row.value().orders.defender == orders.defender)
}

pub inline fn enforce_settling(before: State, after: State, edit tx: Tx) {
  happens_once = after.raids.all_changes(before.raids, (_, old_raid, new_raid) => {
    raid = new_raid else return false
    if old_raid?.outcome is not none { return raid.outcome == old_raid?.outcome }
    raid.outcome is none or tx.now >= raid.orders.due_at
  })

  kept_happens_once = tx.keeps_rule("a raid happens once, and not before its night", happens_once)
  proved require kept_happens_once

  // Otherwise what a night eats could depend on which raid the server got to first.
  in_order = after.raids.all_changes(before.raids, (id, old_raid, new_raid) => {
    (none, some(raid)) = (old_raid?.outcome, new_raid) else return true
    raid.outcome is none or before.first_in_line(raid.orders.defender) == some(id)
  })

  kept_in_order = tx.keeps_rule("a bed's raids happen in order", in_order)
  proved require kept_in_order

  is_scored = after.raids.all_changes(before.raids, (_, _, new_raid) => {
    (some(orders), some(outcome)) = (new_raid?.orders, new_raid?.outcome) else return true
    arrivals = outcome.replay.arrivals()
    outcome.eaten <= min(arrivals, orders.lettuces)
      and outcome.raider_seeds == 2 + arrivals
      and outcome.defender_seeds == 2 + outcome.replay.tracks.size - arrivals
      and outcome.points == if orders.is_ranked { outcome.replay.places_arrived() } else { 0 }
  })

  kept_is_scored = tx.keeps_rule("a report's score follows from its replay", is_scored)
  proved require kept_is_scored

  // A replay is of its own raid. That's only proved, since checking it would play each night twice.
  if not tx.skips_proof {
    proved require every id: Text {
      if after.raids.row(id) is some(raid)
          and raid.outcome is some(outcome)
          and before.raids.row(id)?.outcome is none {
        outcome.replay == night.play(raid.orders.layout, raid.orders.basket)
      }
    }
  }
}
