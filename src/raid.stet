// A raid: what was sent, and what came of it.
import ./garden { Lettuces, Seeds, Tally }
import ./layout { Layout }
import ./night { Replay }
import ./snails { Basket, basket_room }

// Both players get this many seeds, and each snail then earns one more for one side or the other.
const seeds_for_playing = 2

pub type Points = Int where 0 <= it <= basket_room

pub data Names { raider: Text, defender: Text }

// Everything that's fixed when a raid is sent. `layout`, `lettuces` and `ever_eaten` are the
// defender's, as they stood then.
pub data Orders {
  raider: Text,
  defender: Text,
  sent_at: Moment,
  due_at: Moment,
  layout: Layout,
  lettuces: Lettuces,
  basket: Basket,
  ever_eaten: Tally = 0,
  is_ranked: Bool = false,
  names: Names? = none,  // none if it was sent before names could change
}

// The replay is saved, so that a later change to the game can't rewrite an old night.
pub data Outcome {
  replay: Replay,
  eaten: Lettuces,
  lettuces_left: Lettuces,
  raider_seeds: Seeds,
  defender_seeds: Seeds,
  points: Points = 0,
}

pub data Raid {
  orders: Orders,
  outcome: Outcome? = none,
  turns_given: Tally = 0,  // how often the job has come to it, and settled an earlier raid instead
}

// Returns the seeds that this raid's report gives the player.
pub fn Raid.seeds_for(self, player: Str) -> Int {
  outcome = @outcome else return 0
  as_raider = if player == @orders.raider { outcome.raider_seeds } else { 0 }
  as_defender = if player == @orders.defender { outcome.defender_seeds } else { 0 }
  as_raider + as_defender
}

// Returns the lettuces that this raid's report takes from the player.
pub fn Raid.eaten_from(self, player: Str) -> Lettuces {
  if player == @orders.defender { @outcome?.eaten else 0 } else { 0 }
}

// Returns how many of the lettuces that this raid met are left, now that the defender's tally is
// `ever_eaten`. Other raids may have got there first.
pub fn Orders.lettuces_to_find(self, ever_eaten: Tally) -> Lettuces {
  require ever_eaten >= @ever_eaten

  max(@lettuces - (ever_eaten - @ever_eaten), 0)
}

// `edible` is how many of the defender's `standing` lettuces this raid may eat. Nothing else about
// their garden as it is now is passed in, so nothing else can sway the night.
pub fn Orders.carry_out(self, standing: Lettuces, edible: Lettuces) -> Outcome {
  require edible <= standing
  claim result.replay == night.play(@layout, @basket)
  claim result.eaten == min(result.replay.arrivals(), edible)
  claim result.lettuces_left == standing - result.eaten
  claim result.raider_seeds == 2 + result.replay.arrivals()
  claim result.defender_seeds == 2 + result.replay.tracks.size - result.replay.arrivals()
  claim result.points == if @is_ranked { result.replay.places_arrived() } else { 0 }

  replay = night.play(@layout, @basket)
  arrivals = replay.arrivals()
  eaten = min(arrivals, edible)
  Outcome {
    eaten,
    lettuces_left: standing - eaten,
    raider_seeds: seeds_for_playing + arrivals,
    defender_seeds: seeds_for_playing + replay.tracks.size - arrivals,
    points: if @is_ranked { replay.places_arrived() } else { 0 },
    replay,
  }
}
