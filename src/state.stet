// The stored data, and the rules that every change to it follows.
import server/saved_state { Tx }
import server/store
import ./garden { Garden }
import ./raid { Raid }

pub data GardenIndexes { name: store.Index<Text> }

pub GardenIndexes is store.Indexes<Text, Garden> {
  fn add_keys(edit self, _player: Text, garden: Garden) { @name.add_unique(garden.name) }
}

pub data RaidIndexes { player: store.Index<Text>, waiting_from: store.Index<Text>, due: store.Due }

pub RaidIndexes is store.Indexes<Text, Raid> {
  fn add_keys(edit self, _id: Text, raid: Raid) {
    @player.add(raid.orders.raider)
    @player.add(raid.orders.defender)
    if raid.outcome is none {
      @waiting_from.add(raid.orders.raider)
      @due.add(raid.orders.due_at)
    }
  }
}

pub type State {
  // A garden's key is its player's id.
  pub gardens: store.Table<Text, Garden, store.InMemory, GardenIndexes> = store.Table(),
  pub raids: store.Table<Text, Raid, store.InMemory, RaidIndexes> = store.Table(),
}

pub State is store.Tables

pub const database = saved_state.Database<State>.new()

pub fn State.garden_of(self, player: Str) -> Garden {
  @gardens.get(player) else panic("a player gets a garden on joining, and never loses it")
}

// Every move that a player makes goes through here, since any of them counts as returning.
pub inline fn State.make_move<E>(edit self, player: Str, move: fn(edit Garden) fails E) -> Garden
    fails E {
  var own = @garden_of(player)
  move(edit own)
  own.come_back()
  @gardens.put(player, own)
  own
}

pub fn State.player_named(self, name: Str) -> Text? {
  (player, _) = try @gardens.find(it => it.name, name)
  player
}

pub State is saved_state.Stored {
  keeps_members = true

  fn rules(before: State, after: State, edit tx: Tx) {
    State { gardens, raids } = after  // A new table won't compile until it's listed here.

    // A change that's made for nobody is a night's work, which may take lettuces and give seeds.
    only_own = gardens.all_changes(before.gardens, (owner, old_garden, new_garden) => {
      now = new_garden else return false
      if owner == tx.user_id { return true }
      was = old_garden else return false
      tx.user_id == ""
        and now.name == was.name
        and now.layout == was.layout
        and now.seeds >= was.seeds
    })

    kept_only_own = tx.keeps_rule("only its owner can change a layout or spend seeds", only_own)
    proved require kept_only_own

    // A Garden's own claim keeps its lettuces within 5 of `left_with`.
    stays_away = gardens.all_changes(before.gardens, (owner, old_garden, new_garden) => {
      if owner == tx.user_id { return true }
      (some(was), some(now)) = (old_garden, new_garden) else return false
      now.left_with == was.left_with and now.lettuces <= was.lettuces
    })

    kept_stays_away = tx.keeps_rule("only a player's own move ends their absence", stays_away)
    proved require kept_stays_away

    as_it_stood = raids.all_changes(before.raids, (_, old_raid, new_raid) => {
      orders = new_raid?.orders else return false
      if old_raid is some(sent) { return orders == sent.orders }
      bed = before.gardens.get(orders.defender) else return false
      orders.raider == tx.user_id
        and orders.layout == bed.layout
        and orders.lettuces == bed.lettuces
    })

    kept_as_it_stood = tx.keeps_rule("a raid keeps the bed as it stood when sent", as_it_stood)
    proved require kept_as_it_stood

    happens_once = raids.all_changes(before.raids, (_, old_raid, new_raid) => {
      raid = new_raid else return false
      if old_raid?.outcome is not none { return raid.outcome == old_raid?.outcome }
      raid.outcome is none or tx.now >= raid.orders.due_at
    })

    kept_happens_once = tx.keeps_rule("a raid happens once, and not before its night", happens_once)
    proved require kept_happens_once

    // Otherwise a raid could be sent with its night already past, or never to come.
    is_tonight = raids.all_changes(before.raids, (_, old_raid, new_raid) => {
      (none, some(raid)) = (old_raid, new_raid) else return true
      raid.orders.sent_at == tx.now and tx.now < raid.orders.due_at <= tx.now + 24h
    })

    kept_is_tonight = tx.keeps_rule("a new raid is due within a day", is_tonight)
    proved require kept_is_tonight

    // A player's own move may spend or gather seeds, if it changes no report.
    reported = raids.total_change(before.raids, raid => raid.outcome?.raider_seeds else 0)
      + raids.total_change(before.raids, raid => raid.outcome?.defender_seeds else 0)
    is_paid = (gardens.has(tx.user_id) and reported == 0)
      or gardens.total_change(before.gardens, garden => garden.seeds) == reported
    kept_is_paid = tx.keeps_rule("a night pays just the seeds that its reports show", is_paid)
    proved require kept_is_paid
  }
}
