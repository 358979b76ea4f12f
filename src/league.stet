// The weekly league. A table is never saved, but worked out from its week's reports at each look.
import ./standings { Counted, Row, Totals }
import ./state { State }
import ./week { Week }

fn raids_that_count(state: State, week: Week) -> List<Counted> {
  state.raids.all_with_key(it => it.counted_in, week).map(row => {
    raid = row.value()
    Counted {
      raider: raid.orders.raider,
      defender: raid.orders.defender,
      night: raid.orders.due_at,
      points: raid.outcome?.points else panic("only a settled raid counts"),
    }
  })
}

pub fn table_for(state: State, week: Week) -> List<Row> {
  totals = standings.totals_of(raids_that_count(state, week))
  standings.table_of(totals.map(it => Totals { ..it, player: state.garden_of(it.player).name }))
}
