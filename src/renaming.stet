// What a change of name does to the game.
import ./league
import ./state { State }

// A week may be final and not yet closed. That comes first, so its table keeps the old name.
pub fn rename_garden(edit state: State, player: Str, name: Str, now: Moment) {
  for week in state.weeks_to_close(now) { league.close(edit state, week, now) }
  state.gardens.put(player, state.garden_of(player).with_name(name))
}
