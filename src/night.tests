import random
import ./layout { Ground }
import ./night_model { plain_night }
import ./plan { Plan }
import ./snails { Wave }

fn bed_of(take rows: List<Text>, take ducks: List<Patrol> = []) -> Layout {
  Layout(Plan { rows, ducks: [] }.to_layout().ground, ducks)
}

// A bed whose third column can only be crossed in the middle row.
fn corridor(middle: Str, take ducks: List<Patrol> = []) -> Layout {
  wall = "..#........"
  bed_of([wall, wall, wall, middle, wall, wall, wall], ducks)
}

fn one(kind: Kind, start: Tick) -> Wave { Wave { kind, count: 1, start } }

fn fates(bed: Layout, waves: [Wave]) -> List<Fate> {
  play(bed, Basket(waves)).tracks.map(track => track.fate)
}

test "each snail's slime speeds up the next, until it's as thick as it gets" {
  replay = play(Layout.bare(), Basket([Wave { kind: :garden, count: 5, start: 0, gap: 50 }]))
  expect replay.tracks.map(track => track.ended - track.steps[0].tick) == [50, 40, 30, 20, 20]
  expect replay.arrivals() == 5
}

test "snails that copper stings pave it for those behind" {
  expect fates(corridor("G.=.......L"), [Wave { kind: :garden, count: 4, start: 0, gap: 20 }])
    == [:stung, :stung, :stung, :reached_lettuce]
}

test "a Roman snail's slime opens a short cut over copper, but only once it has passed" {
  wall = "..#........"
  bed = bed_of([wall, "...........", wall, "G.=.......L", wall, wall, wall])
  replay = play(bed, Basket([one(:roman, 0), one(:garden, 1), one(:garden, 60)]))
  expect replay.tracks.map(track => track.steps.size) == [11, 15, 11]
  expect replay.arrivals() == 3
}

test "a duck waddles there and back" {
  patrol = Patrol { from: 14, to: 36 }
  expect List.filled_by(10, tick => duck_at(patrol, Tick(tick)))
    == [14, 14, 25, 25, 36, 36, 25, 25, 14, 14]
}

test "a duck takes every straggler, but a bunch gets past while it swallows" {
  bed = corridor("G.........L", [Patrol { from: 35, to: 36 }])
  expect play(bed, Basket([Wave { kind: :garden, count: 2, start: 0, gap: 30 }])).arrivals() == 0
  expect play(bed, Basket([Wave { kind: :garden, count: 12, start: 0 }])).arrivals() > 6
  expect fates(bed, [one(:roman, 0), one(:garden, 100)]) == [:swallowed, :reached_lettuce]
}

test "a duck takes the oldest snail in its cell, and two ducks take one each" {
  duck = Patrol { from: 35, to: 36 }
  three = Basket([Wave { kind: :garden, count: 3, start: 0 }])  // All meet the duck at tick 12.
  (ducks, taken) = each((1, [true, false, false]), (2, [true, true, false]))
  replay = play(corridor("G.........L", List.filled(ducks, duck)), three)
  expect replay.tracks.map(track => track.fate is :swallowed and track.ended == 12) == taken
}

test "a duck swallows a garden snail in 6 ticks, a grove snail in 12, and a Roman one all night" {
  bed = corridor("G.........L", [Patrol { from: 35, to: 36 }])
  (kind, meals) =
    each((Kind.garden, [12, 18][..]), (Kind.grove, [8, 20][..]), (Kind.roman, [12][..]))
  queue = Wave { kind: :garden, count: 9, start: 2, gap: 2 }
  eaten = play(bed, Basket([one(kind, 0), queue])).tracks.filter(it => it.fate is :swallowed)
  expect eaten.map(track => track.ended).sorted().first_items(2) == meals
}

test "a duck that took a Roman snail is still full at dawn" {
  bed = corridor("G.........L", [Patrol { from: 35, to: 36 }])
  last_few = Wave { kind: :garden, count: 9, start: 287 }
  expect fates(bed, [one(:roman, 0), last_few]).count(fate => fate is :swallowed) == 1
}

test "a garden snail gives up at its first sting, a grove snail at its fourth, and a Roman never" {
  wall = "#######...."
  open = "..........."
  bed = bed_of([open, open, wall, "G======...L", wall, open, open])
  (kind, fate, ended) = each(
    (Kind.garden, Fate.stung, 5),
    (Kind.grove, Fate.stung, 3 + 3 * 27),
    (Kind.roman, Fate.reached_lettuce, 4 * 5 + 6 * 8),
  )

  track = play(bed, Basket([one(kind, 0)])).tracks[0]
  expect (track.fate, track.ended) == (fate, ended)
}

test "dawn catches a snail that sets off too late" {
  expect fates(Layout.bare(), [one(:garden, 249)]) == [:reached_lettuce]
  expect fates(Layout.bare(), [one(:garden, 250)]) == [:caught_by_dawn]
  expect fates(Layout.bare(), [one(:garden, 299)]) == [:caught_by_dawn]
}

const four_romans = Wave { kind: :roman, count: 4, start: 0 }

test "a Roman snail gets through the slowest maze that a long search found" {
  rows: List<Text> = [
    "......#=...",
    "..##.#.=#=.",
    "#=.#.=.#..#",
    "G#..#.#..#L",
    "..#..#=.#..",
    "...#.#.#...",
    ".....#.....",
  ]

  duck = Patrol { from: 44, to: 45 }
  expect fates(bed_of(rows, [duck, duck, duck]), [four_romans]).sorted_by(fate => fate.name)
    == [:reached_lettuce, :swallowed, :swallowed, :swallowed]
}

type Piece = cover(Cell, Ground) | duck_across(Cell) | duck_down(Cell)

// Builds a bed from those pieces that are allowed.
fn bed_from(pieces: [Piece]) -> Layout {
  var bed = Layout.bare()
  for piece in pieces {
    var ground = copy bed.ground, ducks = copy bed.ducks
    match piece {
      :cover(cell, kind) => ground[cell] = kind
      :duck_across(from) => ducks.push(Patrol { from, to: Cell.of(from + 2) else continue })
      :duck_down(from) => ducks.push(Patrol { from, to: Cell.of(from + 11) else continue })
    }

    bed = Layout(ground, ducks) catch _ { continue }
  }

  bed
}

// Fills a basket from those waves that fit.
fn basket_from(waves: [Wave]) -> Basket {
  var kept: List<Wave> = [one(:garden, 7)]
  for wave in waves {
    _ = Basket(kept + [wave]) catch _ { continue }
    kept.push(wave)
  }

  Basket(kept)
}

test "no bed keeps out four Roman snails" (pieces: [Piece; 60]) {
  expect play(bed_from(pieces), Basket([four_romans])).arrivals() >= 1
}

// Works out from a replay alone what slime this snail found on a cell at a tick. Within a tick,
// it finds only what the snails before it left.
fn slime_found(replay: Replay, snail: Int, cell: Cell, tick: Int) -> Slime {
  var total = 0
  for other, track in replay.tracks {
    for i, step in track.steps {
      if step.cell != cell { continue }
      left = track.steps.get(i + 1)?.tick else if track.fate is :stung { step.tick } else { dawn }
      if left < tick or (left == tick and other < snail) { total += track.kind.slime }
    }
  }

  Slime(min(total, 3))
}

test "every snail keeps to its cheapest path, at the pace that the slime allows" (
  pieces: [Piece; 60],
  waves: [Wave; 12],
) {
  (bed, basket) = (bed_from(pieces), basket_from(waves))
  replay = play(bed, basket)
  expect replay.tracks.map(it => Snail { kind: it.kind, start: it.steps[0].tick }) == basket.snails
  for snail, track in replay.tracks {
    var tolls: Tolls = [none; cell_count]
    for cell in 0..cell_count {
      found = slime_found(replay, snail, cell, track.steps[0].tick)
      tolls[cell] = track.kind.toll(bed.ground[cell], found)
    }

    path = paths.cheapest(tolls) else panic("there's no path")
    expect track.steps.map(step => step.cell) == path.first_items(track.steps.size)
    expect (track.fate is :reached_lettuce) == (track.steps.size == path.size)

    var stings_felt = 0
    for i, step in track.steps {
      found = slime_found(replay, snail, step.cell, step.tick)
      if bed.ground[step.cell] is :copper and found < 3 { stings_felt += 1 }
      due = step.tick + (track.kind.toll(bed.ground[step.cell], found) else panic("it's on edging"))
      if track.steps.get(i + 1) is some(next) {
        expect next.tick == due
      } else {
        expect track.ended <= due
      }
    }

    expect stings_felt <= track.kind.grit
    expect (track.fate is :stung) == (stings_felt == track.kind.grit)
    if track.fate is :swallowed {
      last = track.steps[track.steps.size - 1].cell
      expect bed.ducks.any(duck => duck_at(duck, Tick(track.ended)) == last)
    }
  }
}

test "any night goes as the plain model says" (pieces: [Piece; 60], waves: [Wave; 12]) {
  (bed, basket) = (bed_from(pieces), basket_from(waves))
  expect play(bed, basket) == plain_night(bed, basket)
}

// Snails that are drawn from the whole night seldom meet each other or a duck. These set off close
// together, over copper and through patrols that lie across their way.
fn busy_night(edit rng: random.Rng) -> (Layout, Basket) {
  var bed = corridor("G.........L")
  for _ in 0..12 {
    var ground = copy bed.ground, ducks = copy bed.ducks
    cell = Cell(23 + rng.below(9) + 11 * rng.below(3))
    reach = (1 + rng.below(4)) * [1, -1, 11, -11][rng.below(4)]
    if rng.below(2) == 0 {
      ground[cell] = :copper
    } else {
      ducks.push(Patrol { from: cell, to: Cell.of(cell + reach) else continue })
    }

    bed = Layout(ground, ducks) catch _ { continue }
  }

  (first, spread) = (rng.below(2) * rng.below(240), 12 + rng.below(48))
  waves = List.filled_by(20, _ => one(Kind.all[rng.below(3)], Tick(first + rng.below(spread))))
  (bed, basket_from(waves))
}

test "a busy night goes as the plain model says" (seed: u64) {
  var rng = random.new(seed)
  for _ in 0..5 {
    (bed, basket) = busy_night(edit rng)
    expect play(bed, basket) == plain_night(bed, basket)
  }
}
