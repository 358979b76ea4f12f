// What `play` claims of a replay. It's all worked out from the tracks, as a player could do.
part of night

// The layers that a snail has left on a cell by the end of `tick`, by moving on from it.
spec fn slime_behind(kind: Kind, steps: [Step], cell: Cell, tick: Int) -> Int {
  claim result >= 0

  last = steps.size - 1
  if last < 1 { return 0 }
  has_left = steps[last - 1].cell == cell and steps[last].tick <= tick
  slime_behind(kind, steps[..last], cell, tick) + if has_left { kind.slime } else { 0 }
}

// The same, with the layers that it left by giving up there.
spec fn slime_left(track: Track, cell: Cell, tick: Int) -> Int {
  claim result >= 0

  gave_up = track.fate is :stung and track.ended <= tick and track.steps.last()?.cell == some(cell)
  slime_behind(track.kind, track.steps, cell, tick) + if gave_up { track.kind.slime } else { 0 }
}

spec fn all_slime(tracks: [Track], cell: Cell, tick: Int) -> Int {
  claim result >= 0

  tracks.sum(track => slime_left(track, cell, tick))
}

spec fn are_trails_of(trails: Trails, tracks: [Track], tick: Int) -> Bool {
  every cell: Cell { trails[cell] == min(all_slime(tracks, cell, tick), 3) }
}

spec fn start_of(track: Track) -> Int { track.steps.first()?.tick else dawn }

// Each snail's kind, and the tick at which it passed the gate.
spec fn snails_in(tracks: [Track]) -> [(Kind, Int)] {
  tracks.map(track => (track.kind, start_of(track)))
}

// The same, for the snails that a basket sends before the tick `end`, one in each tick at most.
spec fn let_in_before(basket: Basket, end: Int) -> [(Kind, Int)] {
  if end <= 0 { return [] }
  earlier = let_in_before(basket, end - 1)
  snail = basket.snails.first_where(it => it.start == end - 1) else return earlier
  earlier + [(snail.kind, end - 1)]
}

spec fn is_cheapest(path: [Cell], kind: Kind, ground: Grounds, trails: Trails) -> Bool {
  opaque

  tolls = tolls_for(kind, ground, trails)
  paths.is_path(tolls, path) and every other: [Cell] {
    if paths.is_path(tolls, other) { paths.cost(tolls, path) <= paths.cost(tolls, other) }
  }
}

spec fn keeps_to(steps: [Step], path: [Cell]) -> Bool {
  steps.size <= path.size and every i, step in steps { step.cell == path[i] }
}

// Whether this snail kept, for as far as it got, to a path that was cheapest for it over the slime
// that the `earlier` snails had left when it passed the gate.
pub spec fn took_a_cheapest_path(track: Track, ground: Grounds, earlier: [Track]) -> Bool {
  track.steps.size > 0 and any trails: Trails, path: [Cell] {
    are_trails_of(trails, earlier, start_of(track))
      and is_cheapest(path, track.kind, ground, trails)
      and keeps_to(track.steps, path)
  }
}
