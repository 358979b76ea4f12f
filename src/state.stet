// The stored data, and the rules that every change to it follows.
import server/saved_state { Tx }
import server/store
import ./garden { Garden }

pub data GardenIndexes { name: store.Index<Text> }

pub GardenIndexes is store.Indexes<Text, Garden> {
  fn add_keys(edit self, _player: Text, garden: Garden) { @name.add_unique(garden.name) }
}

pub type State {
  // A garden's key is its player's id.
  pub gardens: store.Table<Text, Garden, store.InMemory, GardenIndexes> = store.Table(),
}

pub State is store.Tables

pub const database = saved_state.Database<State>.new()

pub fn State.garden_of(self, player: Str) -> Garden {
  @gardens.get(player) else panic("a player gets a garden on joining, and never loses it")
}

pub fn State.player_named(self, name: Str) -> Text? {
  (player, _) = try @gardens.find(it => it.name, name)
  player
}

pub State is saved_state.Stored {
  keeps_members = true

  fn rules(before: State, after: State, edit tx: Tx) {
    State { gardens } = after  // A new table won't compile until it's listed here.

    only_own = gardens.all_changes(before.gardens, (owner, _, _) => owner == tx.user_id)
    tx.guard_rule("a player can change only their own garden", only_own)
  }
}
