// What a change of name does to the game.
import error
import ./league
import ./state { State, names_a_night }
import ./week { Week }

// A week may be final and not yet closed. That comes first, so its table keeps the old name.
// `tonight` is the next nightfall.
pub fn rename_garden(edit state: State, player: Str, name: Str, now: Moment, tonight: Moment) {
  require now < tonight <= now + 24h
  claim if fails { identical(state, old state) }
  claim if (old state).gardens.row(player)?.name == some(name) { succeeds }
  claim if succeeds {
    (old state).gardens.row(player) is some(was)
      and state.gardens.row(player) is some(own)
      and own.name == name
      and own.with_name(was.name) == was
  }

  claim state.gardens.differs_only_at(old state.gardens, player)
  claim identical(state.raids, old state.raids)
  claim if succeeds {
    every week: Week {
      if (old state).weeks.row(week) is some(:open(_)) and (old state).is_final(week, now) {
        state.weeks.row(week) is some(:closed_with(rows, _))
          and rows == league.table_for(old state, week)
      } else {
        state.weeks.row(week) == (old state).weeks.row(week)
      }
    }
  }

  own = state.garden_of(player)
  is_change = name != own.name
  if is_change and changes_today(state, player, now) >= names_a_night {
    fail error.conflict("you can take {names_a_night} new names a day", code: "too_many_names")
  }

  league.close_final_weeks(edit state, now)
  if not is_change { return }
  state.gardens.put(player, own.with_name(name))
  state.name_changes.put((player, tonight), (state.name_changes.get((player, tonight)) else 0) + 1)
}

// The next 24 hours have just one count, unless NIGHTFALL has been changed.
fn changes_today(state: State, player: Str, now: Moment) -> Int {
  state.name_changes.all().after((player, now)).through((player, now + 24h)).values().sum()
}
