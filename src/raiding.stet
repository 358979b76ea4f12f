// Sending raids, and settling them when their night comes.
import error
import ./night
import ./raid { Names, Orders, Outcome, Raid }
import ./raid_limits
import ./ranking
import ./snails { Basket }
import ./state { State }
import ./week { Week }

// Saves a raid on the defender's bed as it stands now.
pub fn send(
  edit state: State,
  id: Str,
  raider: Str,
  defender: Str,
  take basket: Basket,
  now: Moment,
  due_at: Moment,
) -> Raid {
  claim if fails { identical(state, old state) }
  claim if succeeds {
    state.raids.row(id) == some(result)
      and result.outcome is none
      and (result.orders.raider, result.orders.defender) == (raider, defender)
      and result.orders.basket == basket
  }

  // Whatever the clock has done, it's just the next 24 hours' raids that stand in a player's way.
  claim fails
    == (raider == defender
      or raid_limits.is_raiding(old state, raider, defender, now)
      or raid_limits.has_sent_three(old state, raider, now))

  if raider == defender {
    fail error.bad_request("you can't raid your own bed", code: "own_bed")
  }

  raid_limits.check(state, raider, defender, now)
  proof raid_limits.night_has_room(state, raider, defender, now, due_at)

  bed = state.garden_of(defender)
  orders = Orders {
    raider,
    defender,
    sent_at: now,
    due_at,
    layout: bed.layout,
    lettuces: bed.lettuces,
    basket,
    ever_eaten: bed.ever_eaten,
    is_ranked: ranking.is_ranked(state, defender, due_at),
    names: Names { raider: state.garden_of(raider).name, defender: bed.name },
  }

  raid = Raid { orders }
  state.raids.insert(id, raid)
  if raid.orders.is_ranked { state.open_week(Week.of(due_at)) }
  state.make_move(raider, now, _ => {})
  raid
}

// Settles whichever raid is first in line at this one's bed, since the job comes to due raids in no
// fixed order. If that's another, this one counts the turn that it gave up, and RaidIndexes brings
// the job back to it.
pub fn take_turn(edit state: State, id: Str, now: Moment) {
  var raid = state.raids.get(id) else panic("a raid is never removed")
  if raid.outcome is not none or now < raid.orders.due_at { return }

  first = state.first_in_line(raid.orders.defender) else panic("this raid is in that line")
  settle(edit state, first, now)
  if first != id {
    raid.turns_given += 1
    state.raids.put(id, raid)
  }
}

// Plays the raid out, takes the lettuces, pays both players and saves the report, all in one
// change.
pub fn settle(edit state: State, id: Str, now: Moment) {
  claim if (old state).raids.row(id) is some(sent) {
    if sent.outcome is none and now >= sent.orders.due_at {
      state.raids.row(id)?.outcome is some(outcome)
        and outcome.replay == night.play(sent.orders.layout, sent.orders.basket)
        and is_eaten_in_full(old state, sent.orders, outcome)
        and (sent.orders.raider == sent.orders.defender
          or has_happened(old state, state, sent.orders, outcome))
    } else {
      identical(state, old state)
    }
  }

  var raid = state.raids.get(id) else panic("a raid is never removed")
  orders = raid.orders
  if raid.outcome is not none or now < orders.due_at { return }

  var defender = state.garden_of(orders.defender)
  edible = min(orders.lettuces_to_find(defender.ever_eaten), defender.at_risk())
  outcome = orders.carry_out(defender.lettuces, edible)
  defender.lose(outcome.eaten)
  defender.earn(outcome.defender_seeds)
  state.gardens.put(orders.defender, defender)

  var raider = state.garden_of(orders.raider)
  raider.earn(outcome.raider_seeds)
  state.gardens.put(orders.raider, raider)

  raid.outcome = outcome
  state.raids.put(id, raid)
}

// Whether each snail that arrived ate a lettuce, for as long as there was one that had stood when
// the raid was sent, still stood, and wouldn't be the sixth to go in this absence.
spec fn is_eaten_in_full(before: State, orders: Orders, outcome: Outcome) -> Bool {
  bed = before.gardens.row(orders.defender) else return false
  arrived = outcome.replay.tracks.count(track => track.fate is :reached_lettuce)
  already_lost = bed.left_with - bed.lettuces
  newest_met = orders.ever_eaten + orders.lettuces
  still_standing = min(max(newest_met - bed.ever_eaten, 0), bed.lettuces)
  outcome.eaten == min(min(arrived, still_standing), 5 - already_lost)
}

// Whether each player's garden has changed by just what the report says. `send` refuses a raid on
// one's own bed, so these are two gardens.
spec fn has_happened(before: State, after: State, orders: Orders, outcome: Outcome) -> Bool {
  before.gardens.row(orders.raider) is some(raider_was)
    and before.gardens.row(orders.defender) is some(defender_was)
    and after.gardens.row(orders.raider) is some(raider)
    and after.gardens.row(orders.defender) is some(defender)
    and raider.seeds == raider_was.seeds + outcome.raider_seeds
    and raider.lettuces == raider_was.lettuces
    and defender.seeds == defender_was.seeds + outcome.defender_seeds
    and defender.lettuces == defender_was.lettuces - outcome.eaten
    and defender.lettuces == outcome.lettuces_left
}
