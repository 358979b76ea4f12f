fn even_ground() -> Tolls { [some(4); cell_count] }

test "over even ground the path is straight" {
  expect cheapest(even_ground()) == some([33, 34, 35, 36, 37, 38, 39, 40, 41, 42, 43])
}

test "a dear cell is skirted only if the detour costs less" {
  var tolls = even_ground()
  tolls[38] = 11  // The detour is two cells longer, so the tie is at 12.
  expect cheapest(tolls)?.size == 11
  tolls[38] = 13
  expect cheapest(tolls) is some(path) and path.size == 13 and not path.has(38)
}

test "a wall from top to bottom leaves no path, even if it's diagonal" {
  var tolls = even_ground()
  slant = each(0, 1)
  for y in 0..grid.height { tolls[grid.cell_at(2 + y * slant, y)] = none }
  expect cheapest(tolls) is none
}

// The claims say what's returned. This shows that the search ends.
test "the search ends on any ground" (changes: List<(Cell, Toll?)>) {
  var tolls = even_ground()
  for (cell, toll) in changes { tolls[cell] = toll }
  if cheapest(tolls) is some(path) { expect path.size <= cell_count }
}
