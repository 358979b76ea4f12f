// Plays out one night: a basket of snails against a layout. Nothing here is left to chance.
part night_rules, proofs/night

import ./grid { Cell, cell_count, lettuce }
import ./layout { Grounds, Layout, Patrol }
import ./paths { Tolls }
import ./snails { Basket, Kind, Slime, Snail, Tick, dawn, stings, thickest_slime }

const duck_pace = 2  // ticks on each cell

// The snail entered `cell` at `tick`.
pub data Step { tick: Tick, cell: Cell }

pub type Fate = reached_lettuce | stung | swallowed | caught_by_dawn

// What one snail did. `ended` is the tick at which it met its fate.
pub data Track { kind: Kind, steps: List<Step>, fate: Fate, ended: Int }

// There's a track for each snail, in the order that they passed the gate.
pub data Replay { tracks: List<Track> }

pub fn Replay.arrivals(self) -> Size { @tracks.count(track => track.fate is :reached_lettuce) }

// Returns the basket places of the snails that arrived.
pub fn Replay.places_arrived(self) -> Int {
  // This spells out the places, so that a slip in the table of snails can't move them.
  claim result == @tracks.sum(track => match (track.fate, track.kind) {
    (:reached_lettuce, :garden) => 1
    (:reached_lettuce, :grove) => 2
    (:reached_lettuce, :roman) => 3
    else => 0
  })

  @tracks.sum(track => if track.fate is :reached_lettuce { track.kind.room } else { 0 })
}

// Ducks keep to their patrols even as they swallow, so a raider can time a wave against them.
pub fn duck_at(patrol: Patrol, tick: Tick) -> Cell {
  cells = patrol.cells() else panic("a layout's patrols have been checked")
  last = cells.size - 1
  phase = tick / duck_pace % (2 * last)
  cells[if phase <= last { phase } else { 2 * last - phase }]
}

pub type Trails = [Slime; cell_count]

// Returns the path that's cheapest for this kind of snail, over the slime that there is now.
fn choose_path(kind: Kind, ground: Grounds, trails: Trails) -> List<Cell> {
  claim paths.is_path(tolls_for(kind, ground, trails), result)
  claim every other: [Cell] {
    tolls = tolls_for(kind, ground, trails)
    if paths.is_path(tolls, other) { paths.cost(tolls, result) <= paths.cost(tolls, other) }
  }

  paths.cheapest(tolls_for(kind, ground, trails)) else panic("every layout has a way in")
}

fn tolls_for(kind: Kind, ground: Grounds, trails: Trails) -> Tolls {
  claim every cell: Cell { result[cell] == kind.toll(ground[cell], trails[cell]) }

  var tolls: Tolls = [none; cell_count]
  for cell in 0..cell_count { tolls[cell] = kind.toll(ground[cell], trails[cell]) }
  tolls
}

// A snail that has passed the gate. Until something else happens to it, its track says that dawn
// will catch it. `found` is the slime that there was when it picked its path.
type Crawler { track: Track, path: List<Cell>, grit: Int, moves_at: Int, found: ProofOnly<Trails> }

fn Crawler.is_crawling(self) -> Bool { @track.fate is :caught_by_dawn }

fn Crawler.cell(self) -> Cell { @path[@track.steps.size - 1] }

fn Crawler.end(edit self, fate: Fate, tick: Tick) {
  @track.fate = fate
  @track.ended = tick
}

fn Crawler.leave_slime(self, edit trails: Trails) {
  trails[@cell()] = Slime(min(trails[@cell()] + @track.kind.slime, thickest_slime))
}

// Moves into the next cell of the path.
fn Crawler.advance(edit self, ground: Grounds, edit trails: Trails, tick: Tick) {
  proved require @is_crawling() and @is_on_course(tick)
  claim @is_on_course(tick) and @track.steps.size > 0
  claim has_grown(old self, self, tick) and has_slimed(old self, self, old trails, trails, tick)
  claim if (old self).track.steps.is_empty() { @track.steps[0].tick == tick }

  if not @track.steps.is_empty() { @leave_slime(edit trails) }
  cell = @path[@track.steps.size]
  @track.steps.push(Step { tick, cell })
  if cell == lettuce { return @end(:reached_lettuce, tick) }

  if stings(ground[cell], trails[cell]) { @grit -= 1 }
  if @grit == 0 {
    @leave_slime(edit trails)  // So even a snail that gives up helps those behind it.
    return @end(:stung, tick)
  }

  toll = @track.kind.toll(ground[cell], trails[cell]) else panic("a path has no edging")
  @moves_at = tick + toll
}

fn set_off(snail: Snail, ground: Grounds, trails: Trails) -> Crawler {
  Crawler {
    track: Track { kind: snail.kind, steps: [], fate: :caught_by_dawn, ended: dawn },
    path: choose_path(snail.kind, ground, trails),
    grit: snail.kind.grit,
    moves_at: snail.start,
    found: proof_only(trails),
  }
}

// Moves each snail that has had time to cross its cell, oldest first.
fn crawl(edit crawlers: List<Crawler>, ground: Grounds, edit trails: Trails, tick: Tick) {
  proved require is_sound(crawlers, ground, trails, tick - 1)
  claim is_sound(crawlers, ground, trails, tick)
  claim snails_in(tracks_of(crawlers)) == snails_in(tracks_of(old crawlers))

  proof time_passes(crawlers, ground, trails, tick)
  for snail in 0..crawlers.size {
    // They all picked their paths in earlier ticks, so no move in this one bears on their choices.
    invariant every crawler in crawlers { start_of(crawler.track) < tick }

    if crawlers[snail].is_crawling() and crawlers[snail].moves_at == tick {
      spec (before, old_trails) = (crawlers, trails)
      crawlers[snail].advance(ground, edit trails, tick)
      proof one_changed(before, crawlers, snail, ground, old_trails, trails, tick, tick)
    }
  }
}

fn let_in(
  edit crawlers: List<Crawler>,
  snail: Snail,
  ground: Grounds,
  edit trails: Trails,
  tick: Tick,
) {
  proved require is_sound(crawlers, ground, trails, tick)
  claim is_sound(crawlers, ground, trails, tick)
  claim snails_in(tracks_of(crawlers)) == snails_in(tracks_of(old crawlers)) + [(snail.kind, tick)]

  var crawler = set_off(snail, ground, trails)
  crawler.advance(ground, edit trails, tick)
  proof one_added(crawlers, crawler, ground, old trails, trails, tick)
  crawlers.push(crawler)
}

// In each tick the snails move, oldest first, then one may pass the gate, and then the ducks peck.
pub fn play(bed: Layout, basket: Basket) -> Replay {
  claim snails_in(result.tracks) == let_in_before(basket, dawn)
  claim every snail, track in result.tracks {
    took_a_cheapest_path(track, bed.ground, result.tracks[..snail])
      and (track.fate is :reached_lettuce) == (track.steps.last()?.cell == some(lettuce))
  }

  var trails: Trails = [0; cell_count], crawlers = List<Crawler>()
  var hungry_at = List.filled(bed.ducks.size, 0)
  for tick in 0..dawn {
    invariant is_sound(crawlers, bed.ground, trails, tick - 1)
    invariant snails_in(tracks_of(crawlers)) == let_in_before(basket, tick)

    crawl(edit crawlers, bed.ground, edit trails, tick)
    if basket.snails.first_where(snail => snail.start == tick) is some(snail) {
      let_in(edit crawlers, snail, bed.ground, edit trails, tick)
    }

    for duck, patrol in bed.ducks {
      invariant is_sound(crawlers, bed.ground, trails, tick)
      invariant snails_in(tracks_of(crawlers)) == let_in_before(basket, tick + 1)

      if tick < hungry_at[duck] { continue }
      beak = duck_at(patrol, tick)
      prey = crawlers.find_where(it => it.is_crawling() and it.cell() == beak) else continue
      spec before = crawlers
      crawlers[prey].end(:swallowed, tick)
      proof one_changed(before, crawlers, prey, bed.ground, trails, trails, tick, tick + 1)
      hungry_at[duck] = tick + crawlers[prey].track.kind.mouthful
    }
  }

  proof at_dawn(crawlers, bed.ground, trails)
  Replay { tracks: crawlers.map(crawler => crawler.track) }
}
