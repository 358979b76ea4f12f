// Sending raids, and settling them when their night comes.
import error
import ./raid { Orders, Raid }
import ./snails { Basket }
import ./state { State }

const raids_a_night = 3

// Saves a raid on the defender's bed as it stands now.
pub fn send(
  edit state: State,
  id: Str,
  raider: Str,
  defender: Str,
  take basket: Basket,
  now: Moment,
  due_at: Moment,
) -> Raid {
  if raider == defender {
    fail error.bad_request("you can't raid your own bed", code: "own_bed")
  }

  waiting = state.raids.all_with_key(it => it.waiting_from, raider).values()
  if waiting.any(raid => raid.orders.defender == defender) {
    fail error.conflict("your snails are already at that gate", code: "already_raiding")
  }

  if waiting.size >= raids_a_night {
    fail error.conflict("you can send {raids_a_night} raids a night", code: "too_many_raids")
  }

  bed = state.garden_of(defender)
  orders = Orders {
    raider,
    defender,
    sent_at: now,
    due_at,
    layout: bed.layout,
    lettuces: bed.lettuces,
    basket,
  }

  raid = Raid { orders }
  state.raids.insert(id, raid)
  _ = state.make_move(raider, _ => {})
  raid
}

// Plays the raid out, takes the lettuces, pays both players and saves the report, all in one
// change.
pub fn settle(edit state: State, id: Str, now: Moment) {
  var raid = state.raids.get(id) else panic("a raid is never removed")
  orders = raid.orders
  if raid.outcome is not none or now < orders.due_at { return }

  var defender = state.garden_of(orders.defender)
  outcome = orders.carry_out(defender.lettuces, defender.at_risk())
  defender.lose(outcome.eaten)
  defender.earn(outcome.defender_seeds)
  state.gardens.put(orders.defender, defender)

  var raider = state.garden_of(orders.raider)
  raider.earn(outcome.raider_seeds)
  state.gardens.put(orders.raider, raider)

  raid.outcome = outcome
  state.raids.put(id, raid)
}
