// The stored data, and the rules that every change to it follows.
import server/saved_state { Tx }
import server/store
import ./garden { Garden }
import ./raid { Raid }

pub data GardenIndexes { name: store.Index<Text> }

pub GardenIndexes is store.Indexes<Text, Garden> {
  fn add_keys(edit self, _player: Text, garden: Garden) { @name.add_unique(garden.name) }
}

pub data RaidIndexes { player: store.Index<Text>, waiting_from: store.Index<Text> }

pub RaidIndexes is store.Indexes<Text, Raid> {
  fn add_keys(edit self, _id: Text, raid: Raid) {
    @player.add(raid.orders.raider)
    @player.add(raid.orders.defender)
    @waiting_from.add(raid.orders.raider)
  }
}

pub type State {
  // A garden's key is its player's id.
  pub gardens: store.Table<Text, Garden, store.InMemory, GardenIndexes> = store.Table(),
  pub raids: store.Table<Text, Raid, store.InMemory, RaidIndexes> = store.Table(),
}

pub State is store.Tables

pub const database = saved_state.Database<State>.new()

pub fn State.garden_of(self, player: Str) -> Garden {
  @gardens.get(player) else panic("a player gets a garden on joining, and never loses it")
}

pub fn State.player_named(self, name: Str) -> Text? {
  (player, _) = try @gardens.find(it => it.name, name)
  player
}

pub State is saved_state.Stored {
  keeps_members = true

  fn rules(before: State, after: State, edit tx: Tx) {
    State { gardens, raids } = after  // A new table won't compile until it's listed here.

    only_own = gardens.all_changes(before.gardens, (owner, _, _) => owner == tx.user_id)
    tx.guard_rule("a player can change only their own garden", only_own)

    as_it_stood = raids.all_changes(before.raids, (_, old_raid, new_raid) => {
      orders = new_raid?.orders else return false
      if old_raid is some(sent) { return orders == sent.orders }
      bed = before.gardens.get(orders.defender) else return false
      orders.raider == tx.user_id
        and orders.layout == bed.layout
        and orders.lettuces == bed.lettuces
    })

    kept_as_it_stood = tx.keeps_rule("a raid keeps the bed as it stood when sent", as_it_stood)
    proved require kept_as_it_stood
  }
}
