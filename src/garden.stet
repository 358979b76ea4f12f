// One player's garden.
import server/store
import ./layout { Layout, price_of_change }

pub const max_lettuces = 12
pub const starting_seeds = 60

pub type Lettuces = Int where 0 <= it <= max_lettuces
pub type Seeds = Int where it >= 0

pub type Garden {
  pub readonly name: Text,
  pub readonly layout: Layout,
  pub readonly lettuces: Lettuces,
  pub readonly seeds: Seeds,
}

pub Garden is store.Row

pub data TooFewSeeds { price: Int, seeds: Int }

pub fn Garden.new(name: Str) -> Garden {
  Garden { name, layout: Layout.bare(), lettuces: max_lettuces, seeds: starting_seeds }
}

pub fn Garden.lay_out(edit self, take wanted: Layout) {
  claim fails == (price_of_change(old @layout, old wanted) > old @seeds)
  claim if fails { self == old self }
  claim if succeeds {
    @layout == old wanted and @seeds == old @seeds - price_of_change(old @layout, old wanted)
  }

  price = price_of_change(@layout, wanted)
  if price > @seeds { fail TooFewSeeds { price, seeds: @seeds } }
  @seeds -= price
  @layout = wanted
}
