// One player's garden.
import server/store

pub const max_lettuces = 12
pub const starting_seeds = 60

pub type Lettuces = Int where 0 <= it <= max_lettuces
pub type Seeds = Int where it >= 0

pub type Garden {
  pub readonly name: Text,
  pub readonly lettuces: Lettuces,
  pub readonly seeds: Seeds,
}

pub Garden is store.Row

pub fn Garden.new(name: Str) -> Garden {
  Garden { name, lettuces: max_lettuces, seeds: starting_seeds }
}
