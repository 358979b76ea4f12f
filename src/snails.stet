// The kinds of snail, how slime helps them, and how waves fill a basket.
import error
import json { Json }
import server/store
import ./layout { Ground }
import ./paths { Toll }

// A night is counted in ticks, and ends at dawn.
pub const dawn = 300
pub const basket_room = 12

pub type Tick = Int where 0 <= it < dawn

pub const thickest_slime = 3
pub type Slime = Int where 0 <= it <= thickest_slime

// - `room` is how much of the basket it takes.
// - `pace` is the ticks that it takes to cross dry soil, and `dread` the extra ones for bare
//   copper.
// - `grit` is the number of stings that make it give up.
// - `slime` is how much it leaves on each cell.
// - `mouthful` is the ticks that a duck takes to swallow it.
//
// No bed should be unbeatable. So a Roman snail outlasts all of a bed's copper and fills a duck for
// the night, and a basket holds one more of them than a bed has ducks.
pub table Kind | room: Int | pace: Int | dread: Int | grit: Int | slime: Int | mouthful: Int {
  garden       | 1         | 5         | 24         | 1         | 1          | 6
  grove        | 2         | 3         | 24         | 4         | 2          | 12
  roman        | 3         | 5         | 3          | 7         | 3          | 300
}

// Returns the ticks that a snail takes to cross a cell, or none if it can't.
pub fn Kind.toll(self, ground: Ground, slime: Slime) -> Toll? {
  claim (result is none) == (ground is :edging)

  crawl = max(@pace - slime, 1)
  match ground {
    :soil => Toll(crawl)
    :copper => Toll(crawl + @dread * (thickest_slime - slime) / thickest_slime)
    :edging => none
  }
}

// More slime never slows a snail, and the first slime on a cell always speeds it up.
pub proof fn slime_helps(kind: Kind, ground: Ground, less: Slime, more: Slime) {
  require less < more
  claim if kind.toll(ground, less) is some(before) {
    kind.toll(ground, more) is some(after) and after <= before and (less > 0 or after < before)
  }
}

// Copper stings until the slime on it is as thick as it gets.
pub fn stings(ground: Ground, slime: Slime) -> Bool { ground is :copper and slime < thickest_slime }

type Count = Int where 1 <= it <= basket_room
type Gap = Int where 1 <= it < dawn

// `count` snails, of which the first passes the gate at tick `start`, and the rest `gap` ticks
// apart.
pub data Wave is Json { kind: Kind, count: Count, start: Tick, gap: Gap = 1 }

pub data Snail { kind: Kind, start: Tick }

// The snails of one raid, in the order that they pass the gate.
pub type Basket { pub readonly snails: List<Snail> }
pub Basket is store.Row, Equal

// Fails with a 400 that says what's wrong.
pub fn Basket.new(waves: [Wave]) -> Basket {
  room = waves.sum(wave => wave.count * wave.kind.room)
  if not (1 <= room <= basket_room) {
    fail refuse("a basket holds 1 to {basket_room} places' worth of snails, and these take {room}")
  }

  var snails = List<Snail>()
  for wave in waves {
    for i in 0..wave.count {
      start = Tick.of(wave.start + i * wave.gap) else fail refuse("dawn comes at tick {dawn}")
      if snails.any(snail => snail.start == start) {
        fail refuse("two snails can't both pass the gate at tick {start}")
      }

      snails.push(Snail { kind: wave.kind, start })
    }
  }

  snails.sort_by(snail => snail.start)
  Basket { snails }
}

fn refuse(take why: error.Sentence) -> error.Error { error.bad_request(why, code: "bad_waves") }
