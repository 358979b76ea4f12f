// The stored data. tables/ has each table's indexes and queries, and rules/ has the rules that
// every change follows.
part tables/gardens, tables/raids, tables/weeks

import server/saved_state { Tx }
import server/store
import ./garden { Garden }
import ./raid { Raid }
import ./renaming { NameChanges }
import ./rules/gardens as garden_rules
import ./rules/moves as move_rules
import ./rules/names as name_rules
import ./rules/raids as raid_rules
import ./rules/seeds as seed_rules
import ./rules/weeks as week_rules
import ./standings { Row }
import ./week { Week }

pub type State {
  // A garden's key is its player's id.
  pub gardens: store.Table<Text, Garden, store.InMemory, GardenIndexes> = store.Table(),
  pub raids: store.Table<Text, Raid, store.InMemory, RaidIndexes> = store.Table(),
  pub weeks: store.Table<Week, WeekStatus, store.InMemory, WeekIndexes> = store.Table(),

  // By player, and the nightfall that came next. Every night's count is kept, since a clock that
  // was wrong may come back to any of them.
  pub name_changes: store.Table<(Text, Moment), NameChanges> = store.Table(),
}

pub State is store.Tables

pub const database = saved_state.Database<State>.new()

pub State is saved_state.Stored {
  keeps_members = true

  // So even a week with no raids is closed. Closing one is a change, which opens the next.
  fn add_to_change(_before: State, edit after: State, edit tx: Tx) {
    after.open_week(Week.of(tx.now))
  }

  // A change that breaks several rules is logged under the first, which their tests rely on.
  fn rules(before: State, after: State, edit tx: Tx) {
    // A new table won't compile until it's listed here.
    State { gardens: _, raids: _, weeks: _, name_changes: _ } = after

    // The rules are proved of each route and job that gets here. A function passes the `proved
    // require` lines of those it calls on to its own callers only if it has one itself.
    proved require true

    garden_rules.enforce(before, after, edit tx)
    name_rules.enforce(before, after, edit tx)
    raid_rules.enforce_sending(before, after, edit tx)
    raid_rules.enforce_settling(before, after, edit tx)
    seed_rules.enforce_lettuces(before, after, edit tx)
    seed_rules.enforce_seeds(before, after, edit tx)
    week_rules.enforce(before, after, edit tx)
    move_rules.enforce(before, after, edit tx)
  }
}
