import ./grid { Column, Row, cell_at }

fn covered(kind: Ground, cells: [Cell]) -> Grounds {
  var ground: Grounds = [:soil; cell_count]
  for cell in cells { ground[cell] = kind }
  ground
}

fn with_ducks(take ducks: List<Patrol>) -> Layout { Layout(covered(:soil, []), ducks) }

fn patrol(x: Column, y: Row, to_x: Column, to_y: Row) -> Patrol {
  Patrol { from: cell_at(x, y), to: cell_at(to_x, to_y) }
}

test "edging may not shut in the gate or the lettuce, but copper may" {
  ring = grid.neighbors(each(gate, lettuce))
  expect Layout(covered(:edging, ring), []) fails Refusal.no_path
  expect Layout(covered(:edging, ring[1..]), []).ducks == []
  expect Layout(covered(:copper, ring), []).ducks == []
}

test "nothing covers the gate or the lettuce" {
  ground = covered(each(Ground.edging, Ground.copper), [each(gate, lettuce)])
  expect Layout(ground, []) fails Refusal.covers_gate_or_lettuce
}

test "a bed has room for 20 edgings, 6 copper strips and 3 ducks" {
  (kind, most) = each((Ground.edging, 20), (Ground.copper, 6))
  _ = Layout(covered(kind, List.filled_by(most, i => Cell(i))), [])
  expect Layout(covered(kind, List.filled_by(most + 1, i => Cell(i))), []) fails Refusal.too_much(_)

  duck = patrol(1, 1, 2, 1)
  expect with_ducks([duck, duck, duck]).ducks.size == 3
  expect with_ducks([duck, duck, duck, duck]) fails Refusal.too_many_ducks
}

test "a patrol is a straight run of 2 to 5 open cells" {
  expect patrol(1, 0, 5, 0).cells() == some([1, 2, 3, 4, 5])
  expect patrol(1, 2, 1, 0).cells() == some([23, 12, 1])
  for bad in [patrol(1, 1, 1, 1), patrol(1, 0, 6, 0), patrol(1, 1, 2, 2), patrol(10, 0, 0, 1)] {
    expect with_ducks([bad]) fails Refusal.bad_patrol
  }

  expect with_ducks([patrol(0, 2, 0, 4)]) fails Refusal.blocked_patrol
  expect with_ducks([patrol(9, 3, 10, 3)]) fails Refusal.blocked_patrol
  expect Layout(covered(:edging, [2]), [patrol(1, 0, 3, 0)]) fails Refusal.blocked_patrol
  expect Layout(covered(:copper, [2]), [patrol(1, 0, 3, 0)]).ducks.size == 1
}

test "only pieces in new places are paid for" {
  fenced = Layout(covered(:edging, [1, 2, 3]), [])
  expect price_of_change(Layout.bare(), fenced) == 3
  expect price_of_change(fenced, fenced) == 0
  expect price_of_change(fenced, Layout.bare()) == 0
  expect price_of_change(fenced, Layout(covered(:edging, [2, 3, 4]), [])) == 1
  expect price_of_change(fenced, Layout(covered(:copper, [2, 3]), [])) == 6

  (a, b) = (patrol(1, 1, 2, 1), patrol(4, 4, 4, 6))
  expect price_of_change(with_ducks([a, b]), with_ducks([b, a])) == 0
  expect price_of_change(with_ducks([a, b]), with_ducks([a, a])) == 10
  expect price_of_change(Layout.bare(), with_ducks([a, b, b])) == 30
}
