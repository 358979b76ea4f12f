// A plain model of the night, written from README.md and NOTES.md. It has its own copy of every
// number, and must never read the program's. It shares only `paths.cheapest`, which is proved.
import ./grid { Cell }
import ./layout { Ground, Layout, Patrol }
import ./night { Replay, Step, Track }
import ./paths { Toll, Tolls }
import ./snails { Basket, Kind }

// A row of README.md's table of snails. None stands for "never" and "all night".
data Numbers { on_soil: Int, on_copper: Int, last_sting: Int?, layers: Int, to_swallow: Int? }

table numbers(kind: Kind) -> Numbers {
  :garden => Numbers { on_soil: 5, on_copper: 24, last_sting: 1, layers: 1, to_swallow: 6 }
  :grove  => Numbers { on_soil: 3, on_copper: 24, last_sting: 4, layers: 2, to_swallow: 12 }
  :roman  => Numbers { on_soil: 5, on_copper: 3, last_sting: none, layers: 3, to_swallow: none }
}

fn ticks_to_cross(kind: Kind, ground: Ground, layers: Int) -> Toll {
  var crawl = numbers(kind).on_soil
  var extra = if ground is :copper { numbers(kind).on_copper } else { 0 }
  third = extra / 3
  for _ in 0..min(layers, 3) {
    if crawl > 1 { crawl -= 1 }
    extra -= third
  }

  Toll(crawl + extra)
}

data Snail { track: Track, ahead: List<Cell>, at: Cell, ticks_left: Int = 0, stings: Int = 0 }

fn Snail.is_out(self) -> Bool { @track.ended == 300 }

fn Snail.enter_next_cell(edit self, bed: Layout, edit slime: [Int], tick: Int) {
  kind = @track.kind
  @at = @ahead.remove(0)
  @track.steps.push(Step { tick, cell: @at })
  @ticks_left = ticks_to_cross(kind, bed.ground[@at], slime[@at])
  if bed.ground[@at] is :copper and slime[@at] < 3 { @stings += 1 }

  if @ahead.is_empty() {
    @track = Track { ..@track, fate: :reached_lettuce, ended: tick }
  } else if numbers(kind).last_sting == some(@stings) {
    slime[@at] += numbers(kind).layers
    @track = Track { ..@track, fate: :stung, ended: tick }
  }
}

// `swallowing` is the ticks that are left until it can eat again, or none if it's full for the
// night.
data Duck { at: Int, from: Int, to: Int, swallowing: Int? = 0 }

fn Duck.waddle(edit self) {
  if @at == @to { (@from, @to) = (@to, @from) }
  @at += (@to - @at).sign() * if @at / 11 == @to / 11 { 1 } else { 11 }
}

pub fn plain_night(bed: Layout, basket: Basket) -> Replay {
  var slime = [0; 77], snails = List<Snail>()
  var ducks = bed.ducks.map(patrol => Duck { at: patrol.from, from: patrol.from, to: patrol.to })
  for tick in 0..300 {
    for edit snail in snails {
      snail.ticks_left -= 1
      if not snail.is_out() or snail.ticks_left > 0 { continue }
      slime[snail.at] += numbers(snail.track.kind).layers
      snail.enter_next_cell(bed, edit slime, tick)
    }

    for sent in basket.snails {
      if sent.start != tick { continue }
      var tolls: Tolls = [none; 77]
      for cell, ground in bed.ground {
        if ground is not :edging { tolls[cell] = ticks_to_cross(sent.kind, ground, slime[cell]) }
      }

      track = Track { kind: sent.kind, steps: [], fate: :caught_by_dawn, ended: 300 }
      var snail = Snail { track, ahead: paths.cheapest(tolls) else panic("no path"), at: 33 }
      snail.enter_next_cell(bed, edit slime, tick)
      snails.push(snail)
    }

    for edit duck in ducks {
      if tick > 0 and tick % 2 == 0 { duck.waddle() }
      duck.swallowing = duck.swallowing.map(left => max(left - 1, 0))
      for edit snail in snails {
        if duck.swallowing == some(0) and snail.is_out() and snail.at == duck.at {
          snail.track = Track { ..snail.track, fate: :swallowed, ended: tick }
          duck.swallowing = numbers(snail.track.kind).to_swallow
        }
      }
    }
  }

  Replay { tracks: snails.map(snail => snail.track) }
}
