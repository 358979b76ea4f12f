// A replay drawn as a strip of text frames, to read in a terminal.
import ./grid { Cell }
import ./layout { Layout }
import ./night { Fate, Replay, Track, duck_at }
import ./plan
import ./snails { Kind, Tick, dawn }

const ticks_per_frame = 5
const frames_per_line = 6
const legend = "g garden, v grove, r roman, 2-9 a crowd, D duck, ~ slime, + slimed copper"

table letter(kind: Kind) -> u8 {
  :garden => 'g'
  :grove  => 'v'
  :roman  => 'r'
}

table ending(fate: Fate) -> Str {
  :reached_lettuce => "reaches the lettuce"
  :stung           => "is stung by copper and gives up"
  :swallowed       => "is swallowed by a duck"
  :caught_by_dawn  => "is caught by the dawn"
}

fn is_on(track: Track, cell: Cell, tick: Tick) -> Bool {
  tick < track.ended and track.steps.last_where(step => step.tick <= tick)?.cell == some(cell)
}

fn has_slimed(track: Track, cell: Cell, tick: Tick) -> Bool {
  at = track.steps.find_where(step => step.cell == cell) else return false
  if track.steps.get(at + 1) is some(next) {
    next.tick <= tick
  } else {
    track.fate is :stung and track.ended <= tick
  }
}

fn symbol_at(bed: Layout, replay: Replay, cell: Cell, tick: Tick) -> u8 {
  if bed.ducks.any(duck => duck_at(duck, tick) == cell) { return 'D' }
  crowd = replay.tracks.count(track => is_on(track, cell, tick))
  if crowd > 1 { return u8('0' + min(crowd, 9)) }
  if replay.tracks.first_where(track => is_on(track, cell, tick)) is some(track) {
    return letter(track.kind)
  }

  if cell != grid.gate and replay.tracks.any(track => has_slimed(track, cell, tick)) {
    return if bed.ground[cell] is :copper { '+' } else { '~' }
  }

  plan.symbol_at(bed.ground, cell)
}

fn frame(bed: Layout, replay: Replay, tick: Tick) -> List<Text> {
  var lines: List<Text> = ["tick {tick}".pad_end(grid.width)]
  lines.append(plan.draw(cell => symbol_at(bed, replay, cell, tick)))
  lines
}

pub fn film(bed: Layout, replay: Replay) -> Text {
  // Frames with no snail in them are left out, apart from one after each snail's end.
  var frames = List<List<Text>>()
  for tick in 0..dawn by ticks_per_frame {
    if replay.tracks.any(it => it.steps[0].tick <= tick < it.ended + ticks_per_frame) {
      frames.push(frame(bed, replay, tick))
    }
  }

  var text = "{legend}\n\n"
  for strip in frames.chunks(frames_per_line) {
    for line in 0..=grid.height {
      text.add("{strip.map(it => it[line]).join("  ").trim_end()}\n")
    }

    text.add("\n")
  }

  for track in replay.tracks.sorted_by(it => it.ended) {
    spot = plan.spot_of(track.steps[track.steps.size - 1].cell)
    snail = "the {track.kind.name} snail of tick {track.steps[0].tick}"
    text.add("tick {track.ended}: {snail} {ending(track.fate)} at x {spot.x}, y {spot.y}\n")
  }

  text.add("{replay.arrivals()} of {replay.tracks.size} reached the lettuce.\n")
  text
}
