// Finding the cheapest path from the gate to the lettuce.
import ./grid { Cell, cell_count, gate, lettuce, neighbors, touch }

// What it costs to cross a cell, in ticks. A blocked cell has no toll.
pub type Toll = Int where 1 <= it <= 99
pub type Tolls = [Toll?; cell_count]

// Whether these cells are all open, and lead side by side to the lettuce.
pub spec fn leads_to_lettuce(tolls: Tolls, path: [Cell]) -> Bool {
  path.size > 0
    and path[path.size - 1] == lettuce
    and (every cell in path { tolls[cell] is not none })
    and (every i in 1..path.size { touch(path[i - 1], path[i]) })
}

pub spec fn is_path(tolls: Tolls, path: [Cell]) -> Bool {
  leads_to_lettuce(tolls, path) and path[0] == gate
}

spec fn toll_at(tolls: Tolls, cell: Cell) -> Int { tolls[cell] else 0 }

pub spec fn cost(tolls: Tolls, path: [Cell]) -> Int { path.sum(cell => toll_at(tolls, cell)) }

// The best way that's known from a cell to the lettuce. Its cost includes the tolls at both ends.
data Way { cost: Int, next: Cell }
type Ways = [Way?; cell_count]

// Whether this cell's way can really be followed, for no more than it says.
spec fn is_real(tolls: Tolls, ways: Ways, cell: Cell) -> Bool {
  way = ways[cell] else return true
  toll = tolls[cell] else return false
  if cell == lettuce { return way.cost == toll }
  touch(cell, way.next) and ways[way.next] is some(rest) and way.cost >= toll + rest.cost
}

// Whether going by `next` would be no better than this cell's way.
spec fn is_no_better(tolls: Tolls, ways: Ways, cell: Cell, next: Cell) -> Bool {
  toll = tolls[cell] else return true
  rest = ways[next] else return true
  cell == lettuce or (ways[cell] is some(way) and way.cost <= toll + rest.cost)
}

spec fn is_settled(tolls: Tolls, ways: Ways, cell: Cell) -> Bool {
  every next: Cell {
    if touch(cell, next) { is_no_better(tolls, ways, cell, next) }
  }
}

// Returns a cheaper way from this cell than the one it has, if a neighbor offers one.
fn better_way(tolls: Tolls, ways: Ways, cell: Cell) -> Way? {
  claim if result is none { is_settled(tolls, ways, cell) }
  claim if result is some(better) {
    cell != lettuce
      and touch(cell, better.next)
      and tolls[cell] is some(toll)
      and ways[better.next] is some(rest)
      and better.cost == toll + rest.cost
      and (if ways[cell] is some(way) { better.cost < way.cost })
  }

  if cell == lettuce { return none }
  toll = try tolls[cell]
  for next in neighbors(cell) {
    rest = ways[next] else continue
    if ways[cell] is some(way) and way.cost <= toll + rest.cost { continue }
    return Way { cost: toll + rest.cost, next }
  }

  none
}

// Improves the ways until none can be improved (Bellman and Ford's method).
fn best_ways(tolls: Tolls, last_toll: Toll) -> Ways {
  require tolls[lettuce] == some(last_toll)
  claim result[lettuce] is not none
  claim every cell: Cell {
    is_real(tolls, result, cell) and is_settled(tolls, result, cell)
  }

  var ways: Ways = [none; cell_count]
  ways[lettuce] = Way { cost: last_toll, next: lettuce }
  loop {
    invariant ways[lettuce] is not none and every cell: Cell { is_real(tolls, ways, cell) }

    var improved = false
    for cell in reverse 0..cell_count {
      invariant improved or every done in cell..cell_count { is_settled(tolls, ways, done) }

      ways[cell] = better_way(tolls, ways, cell) else continue
      improved = true
    }

    if not improved { return ways }
  }
}

// No path is cheaper than the settled way from its first cell.
proof fn no_path_is_cheaper(tolls: Tolls, ways: Ways, path: [Cell]) {
  require ways[lettuce] is not none
  require every cell: Cell { is_real(tolls, ways, cell) and is_settled(tolls, ways, cell) }
  require leads_to_lettuce(tolls, path)
  claim ways[path[0]] is some(way) and way.cost <= cost(tolls, path)

  if path.size > 1 { no_path_is_cheaper(tolls, ways, path[1..]) }
}

// Returns a cheapest path from the gate to the lettuce, or none if there's no path at all.
pub fn cheapest(tolls: Tolls) -> List<Cell>? {
  claim if result is some(path) { is_path(tolls, path) }
  claim every other: [Cell] {
    if is_path(tolls, other) {
      result is some(path) and cost(tolls, path) <= cost(tolls, other)
    }
  }

  ways = best_ways(tolls, try tolls[lettuce])
  prove every other: [Cell] {
    if is_path(tolls, other) { ways[gate] is some(way) and way.cost <= cost(tolls, other) }
  } by {
    no_path_is_cheaper(tolls, ways, other)
  }

  whole = try ways[gate]
  var path = List<Cell>(), at = gate
  loop {
    invariant ways[at] is some(rest) and cost(tolls, path) + rest.cost <= whole.cost
    invariant every cell in path { tolls[cell] is not none }
    invariant every i in 1..path.size { touch(path[i - 1], path[i]) }
    invariant if path.is_empty() {
      at == gate
    } else {
      path[0] == gate and touch(path[path.size - 1], at)
    }

    path.push(at)
    if at == lettuce { return path }
    at = ways[at]?.next else panic("a way leads only to cells that have one")
  }
}
