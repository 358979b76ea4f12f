// What a change of name does to the game.
import ./league
import ./state { State }
import ./week { Week }

// A week may be final and not yet closed. That comes first, so its table keeps the old name.
pub fn rename_garden(edit state: State, player: Str, name: Str, now: Moment) {
  claim (old state).gardens.row(player) is some(was)
    and state.gardens.row(player) is some(own)
    and own.name == name
    and own.with_name(was.name) == was
  claim state.gardens.differs_only_at(old state.gardens, player)
  claim identical(state.raids, old state.raids)
  claim every week: Week {
    if (old state).weeks.row(week) is some(:open(_)) and (old state).is_final(week, now) {
      state.weeks.row(week) is some(:closed_with(rows, _))
        and rows == league.table_for(old state, week)
    } else {
      state.weeks.row(week) == (old state).weeks.row(week)
    }
  }

  league.close_final_weeks(edit state, now)
  state.gardens.put(player, state.garden_of(player).with_name(name))
}
