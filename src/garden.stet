// One player's garden.
import server/store
import ./layout { Layout, price_of_change }

pub const max_lettuces = 12
pub const starting_seeds = 60
pub const most_lost_while_away = 5
pub const lettuce_price = 4

pub type Lettuces = Int where 0 <= it <= max_lettuces
pub type Seeds = Int where it >= 0
pub type Tally = Int where it >= 0

// Snails eat the oldest lettuces first. So if they're numbered as they're planted, those up to
// `ever_eaten` are gone, and the next `lettuces` of them stand.
pub type Garden {
  pub readonly name: Text,
  pub readonly layout: Layout,
  pub readonly lettuces: Lettuces,
  pub readonly seeds: Seeds,
  pub readonly left_with: Lettuces,  // the lettuces that stood after the player's last move
  pub readonly next_harvest: Moment,
  pub readonly ever_eaten: Tally = 0,
  pub readonly last_move: Moment? = none,

  // The name that the player had before names could change, if they'd joined by then. The raids and
  // the weeks that were saved in those days go by it.
  pub readonly legacy_name: Text? = none,
}
  claim @left_with - most_lost_while_away <= @lettuces <= @left_with

pub Garden is store.Row {
  version = 2
  fn upgrade(take old: GardenV1) -> Garden {
    Garden {
      name: old.name,
      layout: old.layout,
      lettuces: old.lettuces,
      seeds: old.seeds,
      left_with: old.left_with,
      next_harvest: old.next_harvest,
      ever_eaten: old.ever_eaten,
      last_move: old.last_move,
      legacy_name: old.name,
    }
  }
}

// A garden as it was saved before names could change.
type GardenV1 {
  name: Text,
  layout: Layout,
  lettuces: Lettuces,
  seeds: Seeds,
  left_with: Lettuces,
  next_harvest: Moment,
  ever_eaten: Tally = 0,
  last_move: Moment? = none,
} where left_with - most_lost_while_away <= lettuces <= left_with

pub GardenV1 is store.Row

pub type Refusal = too_few_seeds(price: Int, seeds: Int) | no_room(room: Int)

pub fn Garden.new(name: Str, first_harvest: Moment) -> Garden {
  Garden {
    name,
    layout: Layout.bare(),
    lettuces: max_lettuces,
    seeds: starting_seeds,
    left_with: max_lettuces,
    next_harvest: first_harvest,
  }
}

pub fn Garden.with_name(self, name: Str) -> Garden {
  claim result.name == name and Garden { ..result, name: @name } == self

  Garden { ..self, name }
}

// Returns how many more lettuces can be eaten before the player returns.
pub fn Garden.at_risk(self) -> Lettuces {
  // This spells out the limit, so that a slip in the constant can't move it.
  claim @lettuces - result == max(@left_with - 5, 0)

  min(@lettuces, most_lost_while_away - (@left_with - @lettuces))
}

pub fn Garden.lose(edit self, eaten: Lettuces) {
  proved require eaten <= @at_risk()

  @lettuces -= eaten
  @ever_eaten += eaten
}

pub fn Garden.earn(edit self, seeds: Seeds) { @seeds += seeds }

// Ends the player's absence, which puts their lettuces at risk again, and makes raids on them
// ranked.
pub fn Garden.come_back(edit self, now: Moment) {
  @left_with = @lettuces
  @last_move = now
}

pub fn Garden.lay_out(edit self, take wanted: Layout) {
  claim fails == (price_of_change(old @layout, old wanted) > old @seeds)
  claim if fails { self == old self }
  claim if succeeds {
    @layout == old wanted and @seeds == old @seeds - price_of_change(old @layout, old wanted)
  }

  @pay(price_of_change(@layout, wanted))
  @layout = wanted
}

pub fn Garden.plant(edit self, count: Lettuces) {
  claim fails == (old @lettuces + count > max_lettuces or count * lettuce_price > old @seeds)
  claim if fails { self == old self }
  claim if succeeds {
    @lettuces == old @lettuces + count and @seeds == old @seeds - count * lettuce_price
  }

  room = max_lettuces - @lettuces
  if count > room { fail Refusal.no_room(room) }
  @pay(count * lettuce_price)
  @lettuces += count
  @left_with = @lettuces
}

fn Garden.pay(edit self, price: Int) {
  if price > @seeds { fail Refusal.too_few_seeds(price, @seeds) }
  @seeds -= price
}

// Gathers a seed from each lettuce, once between one night and the next. A harvest that's more than
// 48 hours ahead was dated by a wrong clock, and counts as due.
pub fn Garden.tend(edit self, now: Moment, next_night: Moment) {
  // Whatever the clock has done, a player who tends waits at most 48 hours for their next harvest.
  claim if now < next_night <= now + 24h { now < @next_harvest <= now + 48h }
  claim if now < old @next_harvest <= now + 48h {
    self == old self
  } else {
    @seeds == old @seeds + @lettuces and @next_harvest == next_night
  }

  if now < @next_harvest <= now + 48h { return }
  @seeds += @lettuces
  @next_harvest = next_night
}
