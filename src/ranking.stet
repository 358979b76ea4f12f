// Which raids count in the league.
import ./state { State }
import ./week { Week }

// Returns whether a raid on the defender would be ranked, if it were sent now and due at `due_at`.
pub fn is_ranked(state: State, defender: Str, due_at: Moment) -> Bool {
  claim if result {
    state.gardens.row(defender)?.last_move is some(moved)
      and moved < due_at <= moved + 48h
      and not state.is_closed(Week.of(due_at))
  }

  // With this raid, the absence still has at most two nights of ranked raids.
  claim if result and state.gardens.row(defender)?.last_move is some(moved) {
    every first: Text, second: Text {
      if night_of(state, defender, moved, first) is some(one)
          and night_of(state, defender, moved, second) is some(other) {
        one == other or one == due_at or other == due_at
      }
    }
  }

  // So long as nights are a day apart, it's only the 48 hours that decide.
  claim if state.gardens.row(defender)?.last_move is some(moved)
      and moved < due_at <= moved + 48h
      and not state.is_closed(Week.of(due_at))
      and every id: Text {
        if night_of(state, defender, moved, id) is some(night) {
          night - due_at == 0s or night - due_at == 24h or due_at - night == 24h
        }
      } {
    result
  }

  last_move = state.garden_of(defender).last_move else return false
  if due_at > last_move + 48h { return false }

  // These can happen only if the clock has been set back.
  if due_at <= last_move or state.is_closed(Week.of(due_at)) { return false }

  // Those 48 hours hold two nights, unless NIGHTFALL has been changed. A third is never ranked.
  other_nights = ranked_nights(state, defender, last_move).filter(night => night != due_at)
  other_nights.all(night => night == other_nights[0])
}

// Returns the night of each ranked raid on the defender in the 48 hours after their last move.
fn ranked_nights(state: State, defender: Str, last_move: Moment) -> List<Moment> {
  claim every id: Text {
    if night_of(state, defender, last_move, id) is some(night) { result.has(night) }
  }

  claim every night in result {
    any id: Text { night_of(state, defender, last_move, id) == some(night) }
  }

  ids = state.raids
    .all_by(it => it.ranked_on)
    .after((defender, last_move))
    .through((defender, last_move + 48h))
    .keys()

  // The range has no other raids. Without this, nothing ties a night that's read to `night_of`.
  prove every id in ids {
    state.raids.row(id) is some(raid)
      and raid.orders.is_ranked
      and raid.orders.defender == defender
      and last_move < raid.orders.due_at <= last_move + 48h
  }

  // The next three steps show that it misses none. The prover can find that by itself today, but
  // not once RaidIndexes has another index. First, the range has all that's under each of its
  // nights.
  prove every id: Text, night: Moment {
    if state.raids.rows_with(it => it.ranked_on, (defender, night)).get(id) is not none
        and last_move < night <= last_move + 48h {
      ids.has(id)
    }
  }

  // Second, the index has each ranked raid under its own night.
  prove every id: Text {
    if night_of(state, defender, last_move, id) is some(night) {
      state.raids.rows_with(it => it.ranked_on, (defender, night)).get(id) is not none
    }
  }

  // So the range has each ranked raid whose night is in it.
  prove every id: Text {
    if state.raids.row(id) is some(raid)
        and raid.orders.is_ranked
        and raid.orders.defender == defender
        and last_move < raid.orders.due_at <= last_move + 48h {
      ids.has(id)
    }
  }

  nights =
    ids.map(id => state.raids.read(id, it => it.orders.due_at) else panic("the index just gave it"))

  // This names the raid that each night came from, which the second claim says exists.
  prove every at, id in ids { night_of(state, defender, last_move, id) == some(nights[at]) }
  nights
}

// Returns the raid's night, if it's a ranked raid on the defender in the 48 hours after their last
// move.
spec fn night_of(state: State, defender: Str, moved: Moment, id: Str) -> Moment? {
  orders = try state.raids.row(id)?.orders
  is_counted = orders.is_ranked and orders.defender == defender
  if is_counted and moved < orders.due_at <= moved + 48h { orders.due_at } else { none }
}

// `tonight` is the next nightfall.
pub fn is_resting(state: State, player: Str, tonight: Moment) -> Bool {
  not is_ranked(state, player, tonight)
}
