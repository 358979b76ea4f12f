// Which raids count in the league.
import ./state { State }
import ./week { Week }

// Returns whether a raid on the defender would be ranked, if it were sent now and due at `due_at`.
pub fn is_ranked(state: State, defender: Str, due_at: Moment) -> Bool {
  last_move = state.garden_of(defender).last_move else return false
  rests_after = last_move + 48h
  if due_at > rests_after { return false }

  // These can happen only if the clock has been set back.
  if due_at <= last_move or state.is_closed(Week.of(due_at)) { return false }

  // Those 48 hours hold two nights, unless NIGHTFALL has been changed. A third is never ranked.
  other_nights = state.raids
    .all_by(it => it.ranked_on)
    .after((defender, last_move))
    .through((defender, rests_after))
    .map(row => row.value().orders.due_at)
    .filter(night => night != due_at)

  other_nights.all(night => night == other_nights[0])
}

// `tonight` is the next nightfall.
pub fn is_resting(state: State, player: Str, tonight: Moment) -> Bool {
  not is_ranked(state, player, tonight)
}
