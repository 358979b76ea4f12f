// Why `play` keeps its claim. A snail's choice depends only on what had happened before it passed
// the gate, and nothing that happens later changes that.
part of night

spec fn tracks_of(crawlers: [Crawler]) -> [Track] { crawlers.map(crawler => crawler.track) }

// Whether it has kept to its path so far, and has done nothing later than `tick`.
spec fn Crawler.is_on_course(self, tick: Int) -> Bool {
  keeps_to(@track.steps, @path)
    and (@track.fate is :reached_lettuce) == (@track.steps.last()?.cell == some(lettuce))
    and (every step in @track.steps { step.tick <= tick })
    and (if @track.fate is :stung { @track.ended <= tick })
}

spec fn chose_well(crawler: Crawler, ground: Grounds, earlier: [Track]) -> Bool {
  crawler.track.steps.size > 0
    and is_cheapest(crawler.path, crawler.track.kind, ground, crawler.found)
    and are_trails_of(crawler.found, earlier, start_of(crawler.track))
}

// What holds of the whole night, up to the end of `tick`.
spec fn is_sound(crawlers: [Crawler], ground: Grounds, trails: Trails, tick: Int) -> Bool {
  are_trails_of(trails, tracks_of(crawlers), tick) and every snail, crawler in crawlers {
    crawler.is_on_course(tick) and chose_well(crawler, ground, tracks_of(crawlers)[..snail])
  }
}

// Whether `now` is the same snail as `was`, with the same past before the tick `since`.
spec fn has_grown(was: Crawler, now: Crawler, since: Int) -> Bool {
  now.path == was.path
    and identical(now.found, was.found)
    and now.track.kind == was.track.kind
    and (was.track.steps.is_empty() or start_of(now.track) == start_of(was.track))
    and every cell: Cell, past: Int {
      if past < since {
        slime_left(now.track, cell, past) == slime_left(was.track, cell, past)
      }
    }
}

// Whether the trails have thickened by just what this snail has added to its track.
spec fn has_slimed(was: Crawler, now: Crawler, before: Trails, after: Trails, tick: Int) -> Bool {
  every cell: Cell {
    added = slime_left(now.track, cell, tick) - slime_left(was.track, cell, tick)
    added >= 0 and after[cell] == min(before[cell] + added, 3)
  }
}

proof fn time_passes(crawlers: [Crawler], ground: Grounds, trails: Trails, tick: Tick) {
  require is_sound(crawlers, ground, trails, tick - 1)
  claim is_sound(crawlers, ground, trails, tick)

  tracks = tracks_of(crawlers)
  prove every cell: Cell {
    all_slime(tracks, cell, tick) == all_slime(tracks, cell, tick - 1)
  }
}

proof fn one_track_differs(before: [Track], after: [Track], snail: Int, cell: Cell, tick: Int) {
  require before.size == after.size and snail >= 0
  require every other in 0..before.size { other == snail or after[other] == before[other] }
  claim all_slime(after, cell, tick) - all_slime(before, cell, tick)
    == if snail < before.size {
      slime_left(after[snail], cell, tick) - slime_left(before[snail], cell, tick)
    } else {
      0
    }

  last = before.size - 1
  if last >= 0 {
    one_track_differs(before[..last], after[..last], snail, cell, tick)
  }
}

// One snail has moved or been swallowed. All of them had picked their paths before `since`.
proof fn one_changed(
  before: [Crawler],
  after: [Crawler],
  snail: Int,
  ground: Grounds,
  old_trails: Trails,
  trails: Trails,
  tick: Tick,
  since: Int,
) {
  require is_sound(before, ground, old_trails, tick)
  require 0 <= snail < before.size and after.size == before.size
  require every other in 0..before.size { other == snail or identical(after[other], before[other]) }
  require every crawler in before { start_of(crawler.track) < since }
  require after[snail].is_on_course(tick) and after[snail].track.steps.size > 0
  require has_grown(before[snail], after[snail], since)
  require has_slimed(before[snail], after[snail], old_trails, trails, tick)
  claim is_sound(after, ground, trails, tick)

  (was, now) = (tracks_of(before), tracks_of(after))
  prove every cell: Cell { trails[cell] == min(all_slime(now, cell, tick), 3) } by {
    one_track_differs(was, now, snail, cell, tick)
  }

  prove every other in 0..after.size { chose_well(after[other], ground, now[..other]) } by {
    start = start_of(before[other].track)
    prove every cell: Cell {
      all_slime(now[..other], cell, start) == all_slime(was[..other], cell, start)
    } by {
      one_track_differs(was[..other], now[..other], snail, cell, start)
    }
  }
}

proof fn one_added(
  crawlers: [Crawler],
  new: Crawler,
  ground: Grounds,
  old_trails: Trails,
  trails: Trails,
  tick: Tick,
) {
  require is_sound(crawlers, ground, old_trails, tick)
  require new.is_on_course(tick) and chose_well(new, ground, tracks_of(crawlers))
  require every cell: Cell {
    trails[cell] == min(old_trails[cell] + slime_left(new.track, cell, tick), 3)
  }

  claim is_sound(crawlers + [new], ground, trails, tick)

  tracks = tracks_of(crawlers)
  prove tracks_of(crawlers + [new]) == tracks + [new.track]
}

proof fn at_dawn(crawlers: [Crawler], ground: Grounds, trails: Trails) {
  require is_sound(crawlers, ground, trails, dawn - 1)
  claim every snail, track in tracks_of(crawlers) {
    took_a_cheapest_path(track, ground, tracks_of(crawlers)[..snail])
  }
}
