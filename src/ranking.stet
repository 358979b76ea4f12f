// Which raids count in the league.
import ./state { State }

// Returns whether a raid on the defender would be ranked, if it were sent now and due at `due_at`.
pub fn is_ranked(state: State, defender: Str, due_at: Moment) -> Bool {
  last_move = state.garden_of(defender).last_move else return false

  // A raid can be due before the last move only if the clock has been set back.
  last_move < due_at <= last_move + 48h
}

// `tonight` is the next nightfall.
pub fn is_resting(state: State, player: Str, tonight: Moment) -> Bool {
  not is_ranked(state, player, tonight)
}
