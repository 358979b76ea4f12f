// The weekly league. A table is never saved, but worked out from its week's reports at each look.
import ./standings { Counted, Row, Totals }
import ./state { State }
import ./week { Week }

fn raids_that_count(state: State, week: Week) -> List<Counted> {
  state.raids.all_with_key(it => it.counted_in, week).map(row => {
    raid = row.value()
    Counted {
      raider: raid.orders.raider,
      defender: raid.orders.defender,
      night: raid.orders.due_at,
      points: raid.outcome?.points else panic("only a settled raid counts"),
    }
  })
}

pub fn table_for(state: State, week: Week) -> List<Row> {
  totals = standings.totals_of(raids_that_count(state, week))
  standings.table_of(totals.map(it => Totals { ..it, player: state.garden_of(it.player).name }))
}

fn winners_of(state: State, week: Week) -> List<Text> {
  table_for(state, week).filter(row => row.rank == 1).map(row => row.name)
}

// Closes the week if it's final, and otherwise leaves its last raids a second to be settled.
pub fn close(edit state: State, week: Week, now: Moment) {
  claim if (old state).is_final(week, now) and not (old state).is_closed(week) {
    state.weeks.row(week) is some(:closed(winners)) and winners == winners_of(old state, week)
  }

  if state.is_closed(week) { return }
  if state.is_final(week, now) {
    state.weeks.put(week, :closed(winners_of(state, week)))
  } else {
    state.weeks.put(week, :open(now + 1s))
  }
}

// Returns the winners of the weeks that are final, but have yet to be closed. There are usually
// none.
pub fn unsaved_winners(state: State, now: Moment) -> List<Text> {
  open_weeks = state.weeks.all_by(it => it.closes.index).keys()
  open_weeks.filter(week => state.is_final(week, now)).flat_map(week => winners_of(state, week))
}

pub fn rosettes(state: State, name: Str, unsaved_winners: [Text]) -> Int {
  state.weeks.count_by(it => it.winner, name) + unsaved_winners.count(winner => winner == name)
}
