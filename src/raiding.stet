// Sending raids, and settling them when their night comes.
import error
import ./night
import ./raid { Names, Orders, Outcome, Raid }
import ./ranking
import ./snails { Basket }
import ./state { State }
import ./week { Week }

const raids_a_night = 3

// Saves a raid on the defender's bed as it stands now.
pub fn send(
  edit state: State,
  id: Str,
  raider: Str,
  defender: Str,
  take basket: Basket,
  now: Moment,
  due_at: Moment,
) -> Raid {
  claim if fails { identical(state, old state) }
  claim if succeeds {
    state.raids.row(id) == some(result)
      and result.outcome is none
      and (result.orders.raider, result.orders.defender) == (raider, defender)
      and result.orders.basket == basket
  }

  // Whatever the clock has done, it's just the next 24 hours' raids that stand in a player's way.
  claim fails
    == (raider == defender
      or is_raiding(old state, raider, defender, now)
      or has_sent_three(old state, raider, now))

  if raider == defender {
    fail error.bad_request("you can't raid your own bed", code: "own_bed")
  }

  rivals = rivals_tonight(state, raider, now)
  if rivals.has(defender) {
    fail error.conflict("your snails are already at that gate", code: "already_raiding")
  }

  if rivals.size >= raids_a_night {
    fail error.conflict("you can send {raids_a_night} raids a night", code: "too_many_raids")
  }

  proof night_has_room(state, raider, defender, now, due_at)
  bed = state.garden_of(defender)
  orders = Orders {
    raider,
    defender,
    sent_at: now,
    due_at,
    layout: bed.layout,
    lettuces: bed.lettuces,
    basket,
    ever_eaten: bed.ever_eaten,
    is_ranked: ranking.is_ranked(state, defender, due_at),
    names: Names { raider: state.garden_of(raider).name, defender: bed.name },
  }

  raid = Raid { orders }
  state.raids.insert(id, raid)
  if raid.orders.is_ranked { state.open_week(Week.of(due_at)) }
  state.make_move(raider, now, _ => {})
  raid
}

// Returns the defender of each of tonight's raids.
fn rivals_tonight(state: State, raider: Str, now: Moment) -> List<Text> {
  claim every rival: Text { result.has(rival) == is_raiding(state, raider, rival, now) }
  claim (result.size >= 3) == has_sent_three(state, raider, now)

  ids = raids_tonight(state, raider, now).keys()
  rivals = ids.map(
    id => state.raids.read(id, it => it.orders.defender) else panic("the index just gave it")
  )
  prove every at, id in ids { rival_tonight(state, raider, now, id) == some(rivals[at]) }
  prove if ids.size >= 3 {
    are_three_tonight(state, raider, now, ids[0], ids[1], ids[2])
  }

  rivals
}

// Returns the raider's raids that are due in the next 24 hours. If the clock has been set back, one
// of those may be settled already, and others may be due much later. It's a Set because a proof
// doesn't know that the index gives each raid once.
fn raids_tonight(state: State, raider: Str, now: Moment) -> Set<Text> {
  claim every id: Text {
    result.has(id) == (rival_tonight(state, raider, now, id) is not none)
  }

  ids = state.raids
    .all_by(it => it.sent_for)
    .after((raider, now))
    .through((raider, now + 24h))
    .keys()
  prove every id in ids {
    state.raids.row(id) is some(raid)
      and raid.orders.raider == raider
      and now < raid.orders.due_at <= now + 24h
  }

  prove every id: Text, night: Moment {
    if state.raids.rows_with(it => it.sent_for, (raider, night)).get(id) is not none
        and now < night <= now + 24h {
      ids.has(id)
    }
  }

  prove every id: Text {
    if rival_tonight(state, raider, now, id) is not none { ids.has(id) }
  } by {
    if state.raids.row(id) is some(raid) {
      prove state.raids.rows_with(it => it.sent_for, (raider, raid.orders.due_at)).get(id)
        is not none
    }
  }

  Set.of(ids)
}

// The limits on the next 24 hours keep each night in them to the rules in rules/raids.stet.
proof fn night_has_room(state: State, raider: Str, rival: Str, now: Moment, due_at: Moment) {
  require not is_raiding(state, raider, rival, now), not has_sent_three(state, raider, now)
  claim if now < due_at <= now + 24h {
    state.raids.rows_with(it => it.sent_for, (raider, due_at)).size() < 3
  }

  claim every id: Text {
    if state.raids.row(id) is some(raid)
        and raid.orders.raider == raider
        and now < raid.orders.due_at <= now + 24h {
      raid.orders.defender != rival
    }
  } by {
    prove rival_tonight(state, raider, now, id) != some(rival)
  }

  ids = state.raids.rows_with(it => it.sent_for, (raider, due_at)).keys()
  if now < due_at <= now + 24h and ids.size >= 3 {
    prove are_three_tonight(state, raider, now, ids[0], ids[1], ids[2])
  }
}

spec fn is_raiding(state: State, raider: Str, rival: Str, now: Moment) -> Bool {
  any id: Text {
    rival_tonight(state, raider, now, id) is some(raided) and raided == rival
  }
}

spec fn has_sent_three(state: State, raider: Str, now: Moment) -> Bool {
  any a: Text, b: Text, c: Text { are_three_tonight(state, raider, now, a, b, c) }
}

spec fn are_three_tonight(state: State, raider: Str, now: Moment, a: Str, b: Str, c: Str) -> Bool {
  a != b
    and a != c
    and b != c
    and rival_tonight(state, raider, now, a) is not none
    and rival_tonight(state, raider, now, b) is not none
    and rival_tonight(state, raider, now, c) is not none
}

// Returns the raid's defender, if it's the raider's and is due in the next 24 hours.
spec fn rival_tonight(state: State, raider: Str, now: Moment, id: Str) -> Text? {
  orders = try state.raids.row(id)?.orders
  if orders.raider == raider and now < orders.due_at <= now + 24h { orders.defender } else { none }
}

// Settles whichever raid is first in line at this one's bed, since the job comes to due raids in no
// fixed order. If that's another, this one gets a new time in the job's index, to have another
// turn. That time goes by `due_at`, since `now` may be from a clock that's far ahead.
pub fn take_turn(edit state: State, id: Str, now: Moment) {
  var raid = state.raids.get(id) else panic("a raid is never removed")
  if raid.outcome is not none or now < raid.orders.due_at { return }

  first = state.first_in_line(raid.orders.defender) else panic("this raid is in that line")
  settle(edit state, first, now)
  if first != id {
    raid.turns_given += 1
    state.raids.put(id, raid)
  }
}

// Plays the raid out, takes the lettuces, pays both players and saves the report, all in one
// change.
pub fn settle(edit state: State, id: Str, now: Moment) {
  claim if (old state).raids.row(id) is some(sent) {
    if sent.outcome is none and now >= sent.orders.due_at {
      state.raids.row(id)?.outcome is some(outcome)
        and outcome.replay == night.play(sent.orders.layout, sent.orders.basket)
        and is_eaten_in_full(old state, sent.orders, outcome)
        and (sent.orders.raider == sent.orders.defender
          or has_happened(old state, state, sent.orders, outcome))
    } else {
      identical(state, old state)
    }
  }

  var raid = state.raids.get(id) else panic("a raid is never removed")
  orders = raid.orders
  if raid.outcome is not none or now < orders.due_at { return }

  var defender = state.garden_of(orders.defender)
  edible = min(orders.lettuces_to_find(defender.ever_eaten), defender.at_risk())
  outcome = orders.carry_out(defender.lettuces, edible)
  defender.lose(outcome.eaten)
  defender.earn(outcome.defender_seeds)
  state.gardens.put(orders.defender, defender)

  var raider = state.garden_of(orders.raider)
  raider.earn(outcome.raider_seeds)
  state.gardens.put(orders.raider, raider)

  raid.outcome = outcome
  state.raids.put(id, raid)
}

// Whether each snail that arrived ate a lettuce, for as long as there was one that had stood when
// the raid was sent, still stood, and wouldn't be the sixth to go in this absence.
spec fn is_eaten_in_full(before: State, orders: Orders, outcome: Outcome) -> Bool {
  bed = before.gardens.row(orders.defender) else return false
  arrived = outcome.replay.tracks.count(track => track.fate is :reached_lettuce)
  already_lost = bed.left_with - bed.lettuces
  newest_met = orders.ever_eaten + orders.lettuces
  still_standing = min(max(newest_met - bed.ever_eaten, 0), bed.lettuces)
  outcome.eaten == min(min(arrived, still_standing), 5 - already_lost)
}

// Whether each player's garden has changed by just what the report says. `send` refuses a raid on
// one's own bed, so these are two gardens.
spec fn has_happened(before: State, after: State, orders: Orders, outcome: Outcome) -> Bool {
  before.gardens.row(orders.raider) is some(raider_was)
    and before.gardens.row(orders.defender) is some(defender_was)
    and after.gardens.row(orders.raider) is some(raider)
    and after.gardens.row(orders.defender) is some(defender)
    and raider.seeds == raider_was.seeds + outcome.raider_seeds
    and raider.lettuces == raider_was.lettuces
    and defender.seeds == defender_was.seeds + outcome.defender_seeds
    and defender.lettuces == defender_was.lettuces - outcome.eaten
    and defender.lettuces == outcome.lettuces_left
}
