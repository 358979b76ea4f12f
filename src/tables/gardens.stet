// The index and the queries of the table of gardens.
part of state

pub data GardenIndexes { name: store.Index<Text> }

pub GardenIndexes is store.Indexes<Text, Garden> {
  fn add_keys(edit self, _player: Text, garden: Garden) { @name.add_unique(garden.name) }
}

pub fn State.garden_of(self, player: Str) -> Garden {
  @gardens.get(player) else panic("a player gets a garden on joining, and never loses it")
}

pub fn State.legacy_name_of(self, player: Str) -> Text {
  @garden_of(player).legacy_name else panic("only a legacy player is in an old raid or week")
}

pub fn State.player_named(self, name: Str) -> Text? {
  (player, _) = try @gardens.find(it => it.name, name)
  player
}

// Every move that a player makes goes through here, since any of them counts as returning.
pub inline fn State.make_move<E>(edit self, player: Str, now: Moment, move: fn(edit Garden) fails E)
    fails E {
  claim if succeeds { @gardens.row(player)?.last_move == some(now) }

  var own = @garden_of(player)
  move(edit own)
  own.come_back(now)
  @gardens.put(player, own)
}
