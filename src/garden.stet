// One player's garden.
import server/store
import ./layout { Layout, price_of_change }

pub const max_lettuces = 12
pub const starting_seeds = 60
pub const most_lost_while_away = 5

pub type Lettuces = Int where 0 <= it <= max_lettuces
pub type Seeds = Int where it >= 0

pub type Garden {
  pub readonly name: Text,
  pub readonly layout: Layout,
  pub readonly lettuces: Lettuces,
  pub readonly seeds: Seeds,
  pub readonly left_with: Lettuces,  // the lettuces that stood after the player's last move
}
  claim @left_with - most_lost_while_away <= @lettuces <= @left_with

pub Garden is store.Row

pub data TooFewSeeds { price: Int, seeds: Int }

pub fn Garden.new(name: Str) -> Garden {
  Garden {
    name,
    layout: Layout.bare(),
    lettuces: max_lettuces,
    seeds: starting_seeds,
    left_with: max_lettuces,
  }
}

// Returns how many more lettuces can be eaten before the player returns.
pub fn Garden.at_risk(self) -> Lettuces {
  min(@lettuces, most_lost_while_away - (@left_with - @lettuces))
}

pub fn Garden.lose(edit self, eaten: Lettuces) {
  proved require eaten <= @at_risk()

  @lettuces -= eaten
}

pub fn Garden.earn(edit self, seeds: Seeds) { @seeds += seeds }

// Ends the player's absence, which puts their lettuces at risk again.
pub fn Garden.come_back(edit self) { @left_with = @lettuces }

pub fn Garden.lay_out(edit self, take wanted: Layout) {
  claim fails == (price_of_change(old @layout, old wanted) > old @seeds)
  claim if fails { self == old self }
  claim if succeeds {
    @layout == old wanted and @seeds == old @seeds - price_of_change(old @layout, old wanted)
  }

  price = price_of_change(@layout, wanted)
  if price > @seeds { fail TooFewSeeds { price, seeds: @seeds } }
  @seeds -= price
  @layout = wanted
}
