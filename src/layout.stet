// How a bed is laid out, which layouts are allowed, and what a change costs.
import server/store
import ./grid { Cell, cell_count, column_of, gate, lettuce, row_of, touch }
import ./paths

// What a cell is covered with. A layout may have up to `most` cells of each.
pub table Ground | symbol: u8 | price: Int | most: Int {
  soil           | '.'        | 0          | 77
  edging         | '#'        | 1          | 20
  copper         | '='        | 3          | 6
}

pub type Grounds = [Ground; cell_count]

pub const duck_price = 10
pub const max_ducks = 3
pub const longest_patrol = 5

// A duck starts the night at `from`, and waddles to `to` and back until dawn.
pub data Patrol { from: Cell, to: Cell }

// Returns the cells from one end to the other, or none unless they're a row or a column of a length
// that's allowed.
pub fn Patrol.cells(self) -> List<Cell>? {
  across = column_of(@to) - column_of(@from)
  down = row_of(@to) - row_of(@from)
  length = across.abs() + down.abs() + 1
  if (across != 0 and down != 0) or not (2 <= length <= longest_patrol) { return none }
  stride = across.sign() + down.sign() * grid.width
  List.filled_by(length, i => Cell(@from + i * stride))
}

// Only `Layout.new` makes one, so every layout has passed its checks.
pub type Layout { pub readonly ground: Grounds, pub readonly ducks: List<Patrol> }
pub Layout is store.Row, Equal

pub type Refusal =
  | covers_gate_or_lettuce
  | too_much(Ground)
  | too_many_ducks
  | bad_patrol
  | blocked_patrol
  | no_path

// Whether a snail could crawl along these cells from the gate to the lettuce.
pub spec fn is_way_in(ground: Grounds, path: [Cell]) -> Bool {
  path.size > 0
    and path[0] == gate
    and path[path.size - 1] == lettuce
    and (every cell in path { ground[cell] is not :edging })
    and (every i in 1..path.size { touch(path[i - 1], path[i]) })
}

fn has_way_in(ground: Grounds) -> Bool {
  claim result == any path: [Cell] { is_way_in(ground, path) }

  var tolls: paths.Tolls = [none; cell_count]
  for cell in 0..cell_count {
    tolls[cell] = if ground[cell] is :edging { none } else { some(1) }
  }

  paths.cheapest(tolls) is not none
}

pub fn Layout.new(ground: Grounds, take ducks: List<Patrol>) -> Layout {
  claim if succeeds { result.ground == ground and result.ducks == ducks }
  claim if succeeds {
    any path: [Cell] { is_way_in(result.ground, path) }
  }

  claim if fails Refusal.no_path {
    every path: [Cell] { not is_way_in(ground, path) }
  }

  // So it doesn't pass by refusing everything. Where ducks may walk is left to the tests.
  claim if ducks.is_empty() {
    succeeds
      == (ground[gate] is :soil
        and ground[lettuce] is :soil
        and ground.count(it => it == :edging) <= 20
        and ground.count(it => it == :copper) <= 6
        and any path: [Cell] { is_way_in(ground, path) })
  }

  if ground[gate] is not :soil or ground[lettuce] is not :soil {
    fail Refusal.covers_gate_or_lettuce
  }

  if not has_way_in(ground) { fail Refusal.no_path }
  for kind in Ground.all {
    if ground.count(it => it == kind) > kind.most { fail Refusal.too_much(kind) }
  }

  if ducks.size > max_ducks { fail Refusal.too_many_ducks }
  for duck in ducks {
    cells = duck.cells() else fail Refusal.bad_patrol
    if cells.any(cell => cell == gate or cell == lettuce or ground[cell] is :edging) {
      fail Refusal.blocked_patrol
    }
  }

  Layout { ground, ducks }
}

pub fn Layout.bare() -> Layout {
  Layout([:soil; cell_count], []) catch _ { panic("bare soil is allowed") }
}

// The price of the edging and copper that's new in the cells before `end`.
spec fn price_of_ground(before: Grounds, after: Grounds, end: Int) -> Int {
  if not (0 < end <= cell_count) { return 0 }
  price_of_ground(before, after, end - 1) + match (before[end - 1], after[end - 1]) {
    (:soil | :copper, :edging) => 1
    (:soil | :edging, :copper) => 3
    else => 0
  }
}

// Each piece that's in a new place is paid for. Taking one away is free, and brings no refund.
pub fn price_of_change(before: Layout, after: Layout) -> Int {
  claim result >= 0
  claim if before == after { result == 0 }

  // A duck costs 10 if its patrol is new, and so does each that's beyond the old number.
  spec for_ground = price_of_ground(before.ground, after.ground, cell_count)
  claim result <= for_ground + 10 * after.ducks.size
  claim result >= for_ground + 10 * after.ducks.count(duck => not before.ducks.has(duck))
  claim result >= for_ground + 10 * (after.ducks.size - before.ducks.size)

  var price = 0
  for cell, ground in after.ground {
    invariant price == price_of_ground(before.ground, after.ground, cell)

    if ground != before.ground[cell] { price += ground.price }
  }

  // Two ducks may share a patrol, so each old one accounts for just one new one.
  var unmatched = copy before.ducks
  for done, duck in after.ducks {
    invariant if before == after { price == 0 and unmatched == after.ducks[done..] }
    invariant price == for_ground + 10 * (done - (before.ducks.size - unmatched.size))
    invariant unmatched.size <= before.ducks.size and every it in unmatched { before.ducks.has(it) }
    invariant price >= for_ground + 10 * after.ducks[..done].count(it => not before.ducks.has(it))

    match unmatched.find(duck) {
      some(at) => _ = unmatched.remove(at)
      none => price += duck_price
    }
  }

  price
}
