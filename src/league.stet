// The weekly league. Until a week is closed, its table is worked out from its reports at each look.
import ./standings { Counted, Row, Totals }
import ./state { State, WeekStatus }
import ./week { Week }

fn raids_that_count(state: State, week: Week) -> List<Counted> {
  state.raids.all_with_key(it => it.counted_in, week).map(row => {
    raid = row.value()
    Counted {
      raider: raid.orders.raider,
      defender: raid.orders.defender,
      night: raid.orders.due_at,
      points: raid.outcome?.points else panic("only a settled raid counts"),
    }
  })
}

fn work_out_table(state: State, week: Week, name_of: fn(Str) -> Text) -> List<Row> {
  totals = standings.totals_of(raids_that_count(state, week))
  standings.table_of(totals.map(it => Totals { ..it, player: name_of(it.player) }))
}

fn present_table(state: State, week: Week) -> List<Row> {
  work_out_table(state, week, player => state.garden_of(player).name)
}

pub fn table_for(state: State, week: Week) -> List<Row> {
  claim if state.weeks.row(week) is some(:closed_with(rows, _)) { result == rows }

  match state.weeks.get(week) {
    none | some(:open(_)) => present_table(state, week)
    some(:closed_with(rows, _)) => rows
    some(:legacy_closed(_)) => work_out_table(state, week, player => state.legacy_name_of(player))
  }
}

// Returns the ids of a present table's winners.
fn winners_in(state: State, rows: [Row]) -> List<Text> {
  rows
    .filter(row => row.rank == 1)
    .map(row => state.player_named(row.name) else panic("the table has their present name"))
}

fn closing_of(state: State, week: Week) -> WeekStatus {
  claim result is :closed_with(rows, _) and rows == present_table(state, week)

  rows = present_table(state, week)
  winners = winners_in(state, rows)
  :closed_with(rows, winners)
}

// Closes the week if it's final, and otherwise leaves its last raids a second to be settled.
pub fn close(edit state: State, week: Week, now: Moment) {
  claim if (old state).is_final(week, now) and not (old state).is_closed(week) {
    state.weeks.row(week) is some(:closed_with(rows, winners))
      and rows == table_for(old state, week)
      and winners == winners_in(old state, rows)
  }

  if state.is_closed(week) { return }
  if state.is_final(week, now) {
    state.weeks.put(week, closing_of(state, week))
  } else {
    state.weeks.put(week, :open(now + 1s))
  }
}

// Closes each week that's final, with the table that it shows.
pub fn close_final_weeks(edit state: State, now: Moment) {
  claim identical(state.gardens, old state.gardens) and identical(state.raids, old state.raids)
  claim every week: Week {
    if (old state).weeks.row(week) is some(:open(_)) and (old state).is_final(week, now) {
      state.weeks.row(week) == some(closing_of(old state, week))
    } else {
      state.weeks.row(week) == (old state).weeks.row(week)
    }
  }

  weeks = state.weeks_to_close(now)
  closings = weeks.map(week => closing_of(state, week))
  for done, week in weeks {
    invariant every other: Week {
      state.weeks.row(other)
        == if weeks[..done].has(other) {
          some(closing_of(old state, other))
        } else {
          (old state).weeks.row(other)
        }
    }

    state.weeks.put(week, closings[done])
  }
}

// Returns the winners of the weeks that are final, but have yet to be closed. There are usually
// none.
pub fn unsaved_winners(state: State, now: Moment) -> List<Text> {
  open_weeks = state.weeks.all_by(it => it.closes.index).keys()
  open_weeks
    .filter(week => state.is_final(week, now))
    .flat_map(week => winners_in(state, present_table(state, week)))
}

pub fn rosettes(state: State, player: Str, unsaved_winners: [Text]) -> Int {
  legacy_name = state.garden_of(player).legacy_name
  (legacy_name.map(name => state.weeks.count_by(it => it.legacy_winner, name)) else 0)
    + state.weeks.count_by(it => it.winner, player)
    + unsaved_winners.count(winner => winner == player)
}
