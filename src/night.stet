// Plays out one night: a basket of snails against a layout. Nothing here is left to chance.
import ./grid { Cell, cell_count, lettuce }
import ./layout { Grounds, Layout, Patrol }
import ./paths { Tolls }
import ./snails { Basket, Kind, Slime, Snail, Tick, dawn, stings, thickest_slime }

const duck_pace = 2  // ticks on each cell

// The snail entered `cell` at `tick`.
pub data Step { tick: Tick, cell: Cell }

pub type Fate = reached_lettuce | stung | swallowed | caught_by_dawn

// What one snail did. `ended` is the tick at which it met its fate.
pub data Track { kind: Kind, steps: List<Step>, fate: Fate, ended: Int }

// There's a track for each snail, in the order that they passed the gate.
pub data Replay { tracks: List<Track> }

pub fn Replay.arrivals(self) -> Size { @tracks.count(track => track.fate is :reached_lettuce) }

// Ducks keep to their patrols even as they swallow, so a raider can time a wave against them.
pub fn duck_at(patrol: Patrol, tick: Tick) -> Cell {
  cells = patrol.cells() else panic("a layout's patrols have been checked")
  last = cells.size - 1
  phase = tick / duck_pace % (2 * last)
  cells[if phase <= last { phase } else { 2 * last - phase }]
}

pub type Trails = [Slime; cell_count]

// Returns the path that's cheapest for this kind of snail, over the slime that there is now.
fn choose_path(kind: Kind, ground: Grounds, trails: Trails) -> List<Cell> {
  claim paths.is_path(tolls_for(kind, ground, trails), result)
  claim every other: [Cell] {
    tolls = tolls_for(kind, ground, trails)
    if paths.is_path(tolls, other) { paths.cost(tolls, result) <= paths.cost(tolls, other) }
  }

  paths.cheapest(tolls_for(kind, ground, trails)) else panic("every layout has a way in")
}

fn tolls_for(kind: Kind, ground: Grounds, trails: Trails) -> Tolls {
  claim every cell: Cell { result[cell] == kind.toll(ground[cell], trails[cell]) }

  var tolls: Tolls = [none; cell_count]
  for cell in 0..cell_count { tolls[cell] = kind.toll(ground[cell], trails[cell]) }
  tolls
}

// A snail that has passed the gate. Until something else happens to it, its track says that dawn
// will catch it.
type Crawler { track: Track, path: List<Cell>, grit: Int, moves_at: Int }

fn Crawler.is_crawling(self) -> Bool { @track.fate is :caught_by_dawn }

fn Crawler.cell(self) -> Cell { @path[@track.steps.size - 1] }

fn Crawler.end(edit self, fate: Fate, tick: Tick) {
  @track.fate = fate
  @track.ended = tick
}

fn Crawler.leave_slime(self, edit trails: Trails) {
  trails[@cell()] = Slime(min(trails[@cell()] + @track.kind.slime, thickest_slime))
}

// Moves into the next cell of the path.
fn Crawler.advance(edit self, ground: Grounds, edit trails: Trails, tick: Tick) {
  if not @track.steps.is_empty() { @leave_slime(edit trails) }
  cell = @path[@track.steps.size]
  @track.steps.push(Step { tick, cell })
  if cell == lettuce { return @end(:reached_lettuce, tick) }

  if stings(ground[cell], trails[cell]) { @grit -= 1 }
  if @grit == 0 {
    @leave_slime(edit trails)  // So even a snail that gives up helps those behind it.
    return @end(:stung, tick)
  }

  toll = @track.kind.toll(ground[cell], trails[cell]) else panic("a path has no edging")
  @moves_at = tick + toll
}

fn set_off(snail: Snail, ground: Grounds, trails: Trails) -> Crawler {
  Crawler {
    track: Track { kind: snail.kind, steps: [], fate: :caught_by_dawn, ended: dawn },
    path: choose_path(snail.kind, ground, trails),
    grit: snail.kind.grit,
    moves_at: snail.start,
  }
}

// In each tick the snails move, oldest first, then one may pass the gate, and then the ducks peck.
pub fn play(bed: Layout, basket: Basket) -> Replay {
  var trails: Trails = [0; cell_count], crawlers = List<Crawler>()
  var hungry_at = List.filled(bed.ducks.size, 0)
  for tick in 0..dawn {
    for edit crawler in crawlers {
      if crawler.is_crawling() and crawler.moves_at == tick {
        crawler.advance(bed.ground, edit trails, tick)
      }
    }

    if basket.snails.first_where(snail => snail.start == tick) is some(snail) {
      var crawler = set_off(snail, bed.ground, trails)
      crawler.advance(bed.ground, edit trails, tick)
      crawlers.push(crawler)
    }

    for duck, patrol in bed.ducks {
      if tick < hungry_at[duck] { continue }
      beak = duck_at(patrol, tick)
      edit prey = crawlers.first_where(it => it.is_crawling() and it.cell() == beak) else continue
      prey.end(:swallowed, tick)
      hungry_at[duck] = tick + prey.track.kind.mouthful
    }
  }

  Replay { tracks: crawlers.map(crawler => crawler.track) }
}
