// A change of name: its limit, what it does to the game, and the count of those under way.
// accounts.stet has its route, and rules/names.stet the rules that it has to keep.
import error
import server/http { Response }
import ./league
import ./state { State }
import ./week { Week }

// The limit runs from one nightfall to the next, which a player is told is "a day".
const changes_a_night = 3

// How often a player changed their name before one nightfall.
pub type NameChanges = Int where 1 <= it <= changes_a_night

// A week may be final and not yet closed. That comes first, so its table keeps the old name.
// `tonight` is the next nightfall.
pub fn rename_garden(edit state: State, player: Str, name: Str, now: Moment, tonight: Moment) {
  require now < tonight <= now + 24h
  claim if fails { identical(state, old state) }
  claim if (old state).gardens.row(player)?.name == some(name) { succeeds }
  claim if succeeds {
    (old state).gardens.row(player) is some(was)
      and state.gardens.row(player) is some(own)
      and own.name == name
      and own.with_name(was.name) == was
  }

  claim state.gardens.differs_only_at(old state.gardens, player)
  claim identical(state.raids, old state.raids)
  claim if succeeds {
    every week: Week {
      if (old state).weeks.row(week) is some(:open(_)) and (old state).is_final(week, now) {
        state.weeks.row(week) is some(:closed_with(rows, _))
          and rows == league.table_for(old state, week)
      } else {
        state.weeks.row(week) == (old state).weeks.row(week)
      }
    }
  }

  own = state.garden_of(player)
  is_change = name != own.name
  if is_change and changes_tonight(state, player, now) >= changes_a_night {
    fail error.conflict("you can take {changes_a_night} new names a day", code: "too_many_names")
  }

  league.close_final_weeks(edit state, now)
  if not is_change { return }
  state.gardens.put(player, own.with_name(name))
  state.name_changes.put((player, tonight), (state.name_changes.get((player, tonight)) else 0) + 1)
}

// The next 24 hours have just one count, unless NIGHTFALL has been changed.
fn changes_tonight(state: State, player: Str, now: Moment) -> Int {
  state.name_changes.all().after((player, now)).through((player, now + 24h)).values().sum()
}

// Counts the changes of name that may be on their way to the disk, by the week in which they began.
// looks.stet waits for them before it calls that week final.
pub locked port Renames = RenamesUnderWay

pub port type RenamesUnderWay { counts: Map<Week, Int> = Map() }

pub fn RenamesUnderWay.new() -> RenamesUnderWay { RenamesUnderWay {} }

internal fn RenamesUnderWay.add(edit self, week: Week, count: Int) {
  @counts.get_or_insert(week, 0) += count
}

internal fn RenamesUnderWay.any_in(self, week: Week) -> Bool { (@counts.get(week) else 0) > 0 }

// Runs a write that changes a name. If its outcome isn't known, it stays counted.
pub fn while_under_way(write: fn() -> Response fails error.Error) -> Response {
  week = Week.of(Clock.now())
  Renames.add(week, 1)
  response = write() catch e {
    if e.had_no_effect() { Renames.add(week, -1) }
    fail e
  }

  Renames.add(week, -1)
  response
}
