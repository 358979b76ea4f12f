// The stored data, and the rules that every change to it follows.
import server/saved_state { Tx }
import server/store
import ./garden { Garden }

pub type State {
  pub gardens: store.Table<Text, Garden> = store.Table(),  // by the player's id
}

pub State is store.Tables

pub const database = saved_state.Database<State>.new()

pub fn State.garden_of(self, player: Str) -> Garden {
  @gardens.get(player) else panic("a player gets a garden on joining, and never loses it")
}

pub State is saved_state.Stored {
  keeps_members = true

  fn rules(before: State, after: State, edit tx: Tx) {
    State { gardens } = after  // A new table won't compile until it's listed here.

    only_own = gardens.all_changes(before.gardens, (owner, _, _) => owner == tx.user_id)
    tx.guard_rule("a player can change only their own garden", only_own)
  }
}
